import test_tabs { css }
import server/scenarios { wait }
import ./cast { Cast }
import ./helpers { invited, signed_in }
import ./main { play, save_as_coordinator }
import ./relay
import ./threads

with scenarios

test "a handover lets the new mediator in, shuts the old one out, and is shown to residents"
    with test_tabs {
  play(() => {
    (cast, (max, _)) = (Cast(), invited("max", :mediator))
    _ = cast.ann_writes("Shut up!")
    (office, mia) = (signed_in("admin").open_tab("/oversight"), cast.open(cast.mia))
    office.click("Hand over Noise")
    office.type("New mediator", "max")
    office.click("Hand it over")
    wait(3s)

    expect office.texts(css("tbody td"))
      == ["Noise", "ann and bo", "max", "Open", "Mar 1, 2027", "Hand over"]
    expect not office.received_text().contains("Shut up")
    expect mia.is_visible("That isn't one of your mediations.") and not mia.is_visible("Shut up!")
    expect cast.open(max).is_visible("Shut up!")
    expect cast.open(cast.bo).screen().contains("max took over from mia on March 1, 2027")
  })
}

test "a mediation whose mediator has left is pointed out" with test_tabs {
  play(() => {
    (cast, coordinator) = (Cast(), signed_in("admin"))
    cast.befall_mia(each(:disabled, :demoted))
    expect coordinator.open_tab("/oversight").texts(css("tbody .badge")) == ["Needs a mediator"]
  })
}

test "a coordinator's first screen counts the open mediations that need a mediator" with test_tabs {
  play(() => {
    (cast, (max, max_id), coordinator) = (Cast(), invited("max", :mediator), signed_in("admin"))
    Cast { mia, ann_id, bo_id, .. } = cast
    [closed_id, other_id] = ["Parking", "The dog"].map(
      topic => mia.send(Server.mediations.open(topic, ann_id, bo_id))
    ) else never
    mia.send(Server.mediations.close(closed_id, Seen.of([]), Map()))
    home = coordinator.open_tab("/")
    expect home.count(css(".alert")) == 0

    cast.befall_mia(each(:disabled, :demoted))
    wait(3s)
    expect home.texts(css(".alert")) == ["2 mediations need a mediator"]
    for person in [max, cast.ann] { expect person.open_tab("/").count(css(".alert")) == 0 }
    Cast { ..cast, id: other_id }.hand_over(max_id)
    wait(3s)
    expect home.texts(css(".alert")) == ["1 mediation needs a mediator"]
    cast.hand_over(max_id)
    wait(3s)
    expect home.count(css(".alert")) == 0
  })
}

test "one whose mediator has become a neighbor is pointed out, until it's handed over"
    with test_tabs {
  play(() => {
    (cast, (_, max_id), coordinator) = (Cast(), invited("max", :mediator), signed_in("admin"))
    cast.befall_mia(:neighbor_of_ann)
    office = coordinator.open_tab("/oversight")
    expect office.texts(css("tbody .badge")) == ["Open", "Needs a mediator"]
    cast.hand_over(max_id)
    wait(3s)
    expect office.texts(css("tbody .badge")) == ["Open", "Open"]
  })
}

test "a handover takes a coordinator who is up to date, and staff who aren't in the dispute" {
  play(() => {
    cast = Cast()
    Cast { mia, ann, ann_id, .. } = cast
    (coordinator, (_, max_id), (_, cy_id)) =
      (signed_in("admin"), invited("max", :mediator), invited("cy"))
    save_as_coordinator(ann_id)
    for (caller, to_id, refusal) in [
      (mia, max_id, "Only a coordinator can do that."),
      (ann, max_id, "Only a coordinator can do that."),
      (coordinator, ann_id, "Nobody can mediate their own dispute."),
      (coordinator, cy_id, "Choose someone who is on the staff now."),
    ] {
      expect caller.send(cast.handover(to_id)) fails e and e.message == refusal
    }

    to_max = cast.handover(max_id)
    coordinator.send(to_max)
    expect coordinator.send(to_max) fails e and e.code == "changed_elsewhere"
  })
}

test "a neighbor on the staff can't become the mediator of a resident's other dispute" {
  play(() => {
    (cast, (_, cy_id), (_, di_id)) = (Cast(), invited("cy"), invited("di"))
    Cast { mia, bo, ann_id, bo_id, .. } = cast
    cast.promote_bo(:coordinator)
    (first_id, second_id) = each((ann_id, cy_id), (cy_id, ann_id))
    refusal = "Nobody can mediate for someone they've had a dispute with."
    expect bo.send(Server.mediations.open("Parking", first_id, second_id)) fails e
      and e.message == refusal

    id = mia.send(Server.mediations.open("Parking", first_id, second_id))
    to_bo = Cast { ..cast, id }.handover(bo_id)
    expect signed_in("admin").send(to_bo) fails e and e.message == refusal
    expect bo.send(to_bo) fails e and e.message == "Only a coordinator can do that."

    _ = bo.send(Server.mediations.open("The dog", cy_id, di_id))
  })
}

test "after a handover, what the first mediator held back isn't put down to the second"
    with test_tabs {
  play(() => {
    (cast, (_, max_id)) = (Cast(), invited("max", :mediator))
    number = cast.ann_writes("You'll be sorry.")
    cast.mia.send(Server.relay.hold(cast.id, cast.ann_id, number, Seen.of(:needs_draft), "No."))
    cast.hand_over(max_id)
    expect cast.open(cast.ann).texts(css(".draft p"))
      == ["This was held back. Nothing was sent.", "“No.”"]
  })
}

type Past = confided | noted | approved | withdrawn | held

test "a handover doesn't change what a thread says has happened" with test_tabs {
  play(() => {
    (cast, (max, max_id)) = (Cast(), invited("max", :mediator))
    Cast { id, mia, ann, ann_id, .. } = cast
    match Past.all[each(0..Past.all.size)] {
      :confided => ann.send(Server.threads.write(id, ann_id, "I'm afraid.", :keep_private))
      :noted => mia.send(Server.threads.write(id, ann_id, "How are you?"))
      :approved => cast.carry(ann, "Shut up!", "Quieter, please.")
      :withdrawn => ann.send(Server.relay.withdraw(id, cast.ann_writes("Shut up!")))
      :held => mia.send(
        Server.relay.hold(id, ann_id, cast.ann_writes("Shut up!"), Seen.of(:needs_draft), "No.")
      )
    }

    // A byline says "You" to its author, so that does differ between the two mediators.
    told = css(".message > :not(.byline)")
    before = [ann, mia].map(person => cast.open(person).texts(told))
    cast.hand_over(max_id)
    expect [ann, max].map(person => cast.open(person).texts(told)) == before
  })
}
