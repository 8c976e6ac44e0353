import tasks
import test_tabs { css }
import server/scenarios { wait }
import ./cast { Cast }
import ./helpers { invited, signed_in }
import ./main { play }
import ./people

with scenarios

test "a resident asks for a mediator, who takes the request up" with test_tabs {
  play(() => {
    cast = Cast()
    (ann, bo) = (cast.ann.open_tab("/"), cast.bo.open_tab("/"))
    ann.click("Ask for a mediator")
    expect ann.screen().contains("If your neighbor is on the staff, they may see it")
    ann.type("Who is it with, and what is it about?", "Bo is a slob.")
    ann.click("Send to the staff")
    mia = cast.mia.open_tab("/")
    mia.click("Take this up")
    mia.type("The other resident", "bo")
    mia.click("bo (bo@example.com)")
    mia.type(css("[name=topic]"), "The kitchen")
    mia.click("Open mediation")
    wait(3s)
    expect mia.texts(css("hgroup > *")) == ["The kitchen", "Between ann and bo"]
    expect ann.texts(css(".mediations h2")) == ["The kitchen", "Noise"]
    expect not ann.is_visible("Bo is a slob.") and not bo.received_text().contains("slob")
  })
}

test "requests are listed oldest first, until they're handled or taken back" with test_tabs {
  play(() => {
    var cast = Cast()
    cast.bo.send(Server.requests.ask("The dog"))
    wait(1h)
    cast = cast.signed_in_again()
    cast.ann.send(Server.requests.ask("The smoke"))
    expect cast.ann.send(Server.requests.ask("Again")) fails e
      and e.message.starts_with("You've already asked")
    mia = cast.mia.open_tab("/")
    expect mia.texts(css(".request .words")) == ["The dog", "The smoke"]

    cast.bo.open_tab("/").click("Take it back")
    wait(3s)
    mia.click("Mark as handled")
    mia.click("Yes, it's handled")
    expect mia.count(css(".request")) == 0 and cast.ann.send(Server.requests.mine()) is none
  })
}

test "of two mediators who take up one request at once, just one gets it" {
  play(() => {
    simulate(only: [], () => {
      Cast { mia, ann, bo_id, .. } = Cast()
      ann.send(Server.requests.ask("The smoke"))
      taking = Server.requests.take_up(Seen.of(mia.send(Server.requests.list())[0]), "Smoke", bo_id)
      staff = [mia, signed_in("admin")]
      replies = tasks.map_index(2, i => staff[i].post_call(taking))
      expect replies.count(reply => reply.contains("someone else has dealt with it")) == 1
      expect ann.send(Server.mediations.mine()).map(it => it.topic) == ["Smoke", "Noise"]
    })
  })
}

test "a neighbor on the staff can't read or dismiss a request, even once their mediation is closed" {
  play(() => {
    (cast, (cy, cy_id)) = (Cast(), invited("cy"))
    Cast { id, mia, ann, bo, .. } = cast
    if each(true, false) { cast.close(none) }
    ann.send(Server.requests.ask("Bo smokes."))
    cy.send(Server.requests.ask("The dog"))
    cast.promote_bo(each(:mediator, :coordinator))
    expect bo.send(Server.requests.list()).map(it => it.text) == ["The dog"]

    seen = Seen.of(mia.send(Server.requests.list())[0])
    expect seen.value.text == "Bo smokes."
    for reply in [
      bo.post_call(Server.requests.mark_handled(seen)),
      bo.post_call(Server.requests.take_up(seen, "Smoke", cy_id)),
    ] {
      expect reply.contains("That request has been taken back")
    }

    mia.send(Server.requests.mark_handled(seen))
  })
}

test "taking up the request of someone who is no longer an active resident says so, and leaves it to be handled"
    with test_tabs {
  play(() => {
    (_, (max, _), (cy, cy_id)) = (Cast(), invited("max", :mediator), invited("cy"))
    cy.send(Server.requests.ask("The dog"))
    signed_in("admin")
      .send(each(Server.people.set_disabled(cy_id, true), Server.people.set_role(cy_id, :mediator)))
    tab = max.open_tab("/")
    tab.click("Take this up")
    tab.type("The other resident", "bo")
    tab.click("bo (bo@example.com)")
    tab.type(css("[name=topic]"), "Barking")
    tab.click("Open mediation")
    expect tab.texts(css("dialog [role=alert]"))
      == ["cy is no longer an active resident. You can mark the request as handled."]

    tab.click("Cancel")
    expect tab.texts(css(".request .words")) == ["The dog"]
    tab.click("Mark as handled")
    tab.click("Yes, it's handled")
    expect max.send(Server.requests.list()).is_empty()
  })
}
