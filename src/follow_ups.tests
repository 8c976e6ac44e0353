import test_tabs { css }
import server/scenarios { checkpoint, wait }
import ./account { signed_in }
import ./cast { Cast, Loss }
import ./main { play }
import ./mediations
import ./nudges { nudged }
import ./oversight
import ./people { invited }

with scenarios

// ## Setting a check-in

test "Mia closes with the check-in that's offered, and both residents see its date" with test_tabs {
  play(() => {
    cast = Cast.agreeing()
    mia = cast.open(cast.mia)
    mia.click("Close mediation")
    expect mia.value("Days until the check-in") == "14"
    mia.click("Follow up with a check-in")
    mia.click("Close it")
    for person in [cast.ann, cast.bo] {
      tab = person.open_tab("/")
      expect tab.texts(css(".mediations small")) == ["Being followed up · Check-in Mar 15, 2027"]
      tab.visit("/mediations/{cast.id}?part=agreement")
      expect tab.texts(css(".alert")) == [
        "This mediation was closed on March 1, 2027, and is being followed up, with a check-in on March 15, 2027.",
      ]
      expect tab.texts(css(".agreement .check-in")) == ["We'll check in on March 15, 2027."]
      expect tab.count(css("main > header button")) == 0
    }
  })
}

test "closing sets no check-in unless it's asked for, and one can be set and ended later"
    with test_tabs {
  play(() => {
    cast = Cast.agreeing()
    (mia, ann) = (cast.open(cast.mia), cast.ann.open_tab("/"))
    mia.click("Close mediation")
    mia.click("Close it")
    wait(3s)
    expect ann.texts(css(".mediations small")) == ["Closed Mar 1, 2027"]

    mia.click("Set a check-in")
    for days in ["0", "91", "1.5"] {
      mia.type("Days until the check-in", days)
      mia.click("Set it")
      expect mia.count(css(".field-error")) == 1 and cast.check_in_at() is none
    }

    mia.type("Days until the check-in", "30")
    mia.click("Set it")
    wait(3s)
    expect ann.texts(css(".mediations small")) == ["Being followed up · Check-in Mar 31, 2027"]

    mia.click("End follow-up")
    mia.click("End it")
    wait(3s)
    expect ann.texts(css(".mediations small")) == ["Closed Mar 1, 2027"]
  })
}

test "a check-in is 1 to 90 days of 24 hours ahead" {
  play(() => {
    cast = Cast.followed_up()
    for (days, is_taken) in [(0, false), (91, false), (-1, false), (1, true), (90, true)] {
      (earlier, sent_at) = (cast.check_in_at(), checkpoint().at)
      reply = cast.mia.post(
        "/_calls/follow_ups/set_check_in",
        "\{\"id\": \"{cast.id}\", \"days\": {days}}",
      )
      at = cast.check_in_at() else panic("no check-in")
      if is_taken {
        expect reply.status() == 200 and sent_at <= (at - 24h * days).ms() <= checkpoint().at
      } else {
        expect reply.contains("from 1 to 90") and at == earlier
      }
    }
  })
}

test "a check-in takes a closed mediation with an agreed term, and a refusal leaves it open" {
  play(() => {
    cast = Cast()
    Cast { id, mia, ann, .. } = cast
    cast.propose("No guests")
    cast.answer(ann, 1, :accepted)
    expect mia.send(Server.follow_ups.set_check_in(id, 14)) fails e
      and e.message == "Only a closed mediation can have a check-in."

    refusal = "Nothing has been agreed, so there's nothing to check in on."
    expect cast.close(14) fails e and e.message == refusal
    expect ann.send(Server.mediations.one(id)).closed_at is none
    cast.close(none)
    expect mia.send(Server.follow_ups.set_check_in(id, 14)) fails e and e.message == refusal
  })
}

test "Mia is told if the agreement changes while she's choosing a check-in" with test_tabs {
  play(() => {
    cast = Cast.agreeing()
    mia = cast.open(cast.mia)
    mia.click("Close mediation")
    mia.click("Follow up with a check-in")
    cast.answer(cast.bo, 2, :declined(none))
    wait(3s)
    mia.click("Close it")
    expect mia.screen().contains("The agreement has just changed.")
    expect cast.ann.send(Server.mediations.one(cast.id)).closed_at is none
  })
}

test "reopening ends a follow-up, and a late call doesn't end a newer one" {
  play(() => {
    cast = Cast.followed_up()
    late_end = Server.follow_ups.end(cast.id, Seen.of(cast.check_in_at() else never))
    cast.mia.send(Server.mediations.reopen(cast.id))
    expect cast.check_in_at() is none
    cast.close(7)
    expect cast.mia.send(late_end) fails e and e.code == "changed_elsewhere"
  })
}

test "followed-up mediations are listed between the open and the closed, by date" with test_tabs {
  play(() => {
    cast = Cast.followed_up()
    _ = cast.with_another("Open")
    cast.with_another("Sooner").close(3)
    cast.with_another("Later").close(30)
    cast.with_another("Done").close(none)
    for person in [cast.ann, cast.mia] {
      expect person.open_tab("/").texts(css(".mediations h2"))
        == ["Open", "Sooner", "Noise", "Later", "Done"]
    }
  })
}

// ## A lost mediator

test "a follow-up that loses its mediator needs one, and a handover keeps its date" with test_tabs {
  play(() => {
    (cast, (_, max_id)) = (Cast.followed_up(), invited("max", :mediator))
    cast.with_another("Parking").close(none)
    check_in_at = cast.check_in_at()
    wait(48h)
    (since, coordinator) = (checkpoint(), signed_in("admin"))
    cast.lose_mia(each(Loss.disabled, :demoted))
    expect nudged(since) == ["admin"]
    expect coordinator.open_tab("/").texts(css(".alert")) == ["1 mediation needs a mediator"]
    office = coordinator.open_tab("/oversight")
    expect office.texts(css("tbody .badge")) == ["Closed", "Needs a mediator"]
    for name in ["ann", "bo"] {
      tab = signed_in(name).open_tab("/")
      expect tab.texts(css(".mediations .status")) == ["This has no mediator right now."]
      tab.click("Noise")
      expect tab.screen().contains("This mediation has no mediator right now.")
    }

    coordinator.send(Server.oversight.hand_over(cast.id, Seen.of(cast.mia_id), max_id))
    wait(3s)
    expect office.texts(css("tbody .badge")) == ["Closed", "Being followed up"]
    expect office.texts(css("tbody .check-in")) == ["Check-in Mar 15, 2027"]
    expect signed_in("max").send(Server.mediations.one(cast.id)).check_in?.at == check_in_at
  })
}
