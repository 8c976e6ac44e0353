import tasks
import test_tabs { css }
import server/scenarios { TestClient, anonymous, checkpoint, wait }
import ./account
import ./cast { Cast }
import ./helpers { id_of, invited, mailed_code, signed_in }
import ./main { play, save_as_coordinator }
import ./mediations
import ./oversight
import ./people
import ./reset
import ./roles { Role }
import ./threads

test "a coordinator invites someone as a mediator, demotes them, and disables them"
    with scenarios, test_tabs {
  play(() => {
    (office, since) = (signed_in("admin").open_tab("/account"), checkpoint())
    office.click("People")
    office.click("Invite someone")
    office.type("Their name", "ann")
    office.type("Their email", "ann@example.com")
    office.type("Their role", "mediator")
    office.click("Invite")
    anonymous().send(Server.reset.set_password(mailed_code("ann", since), "a-password"))

    ann = signed_in("ann")
    expect ann.send(Server.people.list()).size == 2
    wait(3s)
    office.click("Change ann@example.com")
    office.click("Make resident")
    expect ann.send(Server.people.list()) fails e and e.kind is :forbidden
    office.click("Change ann@example.com")
    office.click("Disable account")
    expect office.texts(css("tbody td"))[..4] == ["ann", "ann@example.com", "resident", "Disabled"]
    expect ann.send(Server.people.list()) fails e and e.kind is :signed_out
  })
}

test "a mediator can't give a role, or change their equals or a coordinator" with scenarios {
  play(() => {
    ((ann, _), _) = (invited("ann", :mediator), invited("bo", :mediator))
    inviting = Server.people.invite("cy", "cy@example.com", :mediator)
    expect ann.send(inviting) fails e and e.kind is :forbidden
    for person in ann.send(Server.people.list()) {
      expect ann.send(Server.people.set_disabled(person.id, true)) fails e and e.kind is :forbidden
    }
  })
}

test "a coordinator can disable another, even the first, but not themselves" with scenarios {
  play(() => {
    ((ann, ann_id), first) = (invited("ann", :coordinator), signed_in("admin"))
    ann.send(Server.people.set_disabled(id_of(ann, "admin"), true))
    expect first.send(Server.people.list()) fails e and e.kind is :signed_out
    expect ann.send(Server.people.set_disabled(ann_id, true)) fails e and e.kind is :forbidden
  })
}

test "a mediator renames a resident but not other staff, and residents rename nobody"
    with scenarios, test_tabs {
  play(() => {
    ((mia, _), (ann, ann_id)) = (invited("mia", :mediator), invited("ann"))
    tab = mia.open_tab("/people")
    tab.click("Change ann@example.com")
    tab.click("Rename")
    tab.type("New name", "Ann Lee")
    tab.click("Save")
    expect ann.send(Server.account.me()).name == "Ann Lee"
    expect ann.send(Server.people.rename(ann_id, Edit.of("Ann Lee", "Turn it down"))) fails e
      and e.kind is :forbidden
    expect mia.send(
      Server.people.rename(id_of(mia, "admin"), Edit.of("Coordinator", "Boss"))
    ) fails e and e.kind is :forbidden
  })
}

test "a neighbor on the staff can't send a message by changing a name" with scenarios {
  play(() => {
    cast = Cast()
    Cast { bo, mia, .. } = cast
    mia.send(Server.people.invite("cy", "cy@example.com", :resident))
    cast.promote_bo(:coordinator)
    for reply in [
      bo.post_call(Server.people.rename(cast.bo_id, Edit.of("bo", "Move out"))),
      bo.post_call(Server.people.rename(cast.ann_id, Edit.of("ann", "Move out"))),
      bo.post_call(Server.people.rename(cast.mia_id, Edit.of("mia", "Move out"))),
      bo.post_call(Server.people.invite("Move out", "cy@example.com", :resident)),
    ] {
      expect reply.contains("someone else on the staff has to change names")
    }

    // He can still invite people, and send an invitation again.
    for name in ["cy", "di"] {
      bo.send(Server.people.invite(name, "{name}@example.com", :resident))
    }
  })
}

test "a neighbor who is a coordinator can't put a second account of his own on the staff"
    with scenarios {
  play(() => {
    (cast, (pat, pat_id)) = (Cast(), invited("pat"))
    cast.promote_bo(:coordinator)
    role: Role = each(:mediator, :coordinator)
    for reply in [
      cast.bo.post_call(Server.people.invite("Sam", "sam@example.com", role)),
      cast.bo.post_call(Server.people.set_role(pat_id, role)),
    ] {
      expect reply.contains("Only a coordinator can do that.")
    }

    expect pat.send(Server.account.me()).role is :resident
    signed_in("admin").send(Server.people.set_role(pat_id, role))
  })
}

test "a neighbor on the staff can't lock the other resident out" with scenarios {
  play(() => {
    cast = Cast()
    cast.propose("No TV")
    cast.both_accept(1)
    cast.promote_bo(each(:mediator, :coordinator))
    expect cast.bo.send(Server.people.set_disabled(cast.ann_id, true)) fails e
      and e.kind is :forbidden

    cast.answer(cast.ann, 1, :declined(none))
    expect cast.agreed().is_empty()
  })
}

test "no staff call changes a neighbor's account, though others may make each one" with scenarios {
  play(() => {
    Cast { mia, bo, bo_id, .. } = Cast()
    admin = signed_in("admin")
    mia.send(Server.people.invite("cy", "cy@example.com", :resident))
    cy_id = id_of(mia, "cy")
    _ = mia.send(Server.mediations.open("The dog", bo_id, cy_id))
    save_as_coordinator(bo_id)
    if each(false, true) { admin.send(Server.people.set_role(cy_id, :mediator)) }
    call = [
      Server.people.invite("cy", "cy@example.com", :resident),
      Server.people.set_disabled(cy_id, true),
      Server.people.set_disabled(cy_id, false),
      Server.people.set_role(cy_id, :resident),
    ][each(0..4)]
    expect bo.send(call) fails e and e.kind is :forbidden
    expect not bo.send(Server.people.list()).any(it => it.may_change)
    admin.send(call)
  })
}

test "an invitation can't be withdrawn once its resident is in a mediation, but can be sent again"
    with scenarios {
  play(() => {
    cast = Cast()
    var mia = cast.mia
    for name in ["cy", "di"] {
      mia.send(Server.people.invite(name, "{name}@example.com", :resident))
    }

    cy_id = id_of(mia, "cy")
    _ = mia.send(Server.mediations.open("The dog", cast.ann_id, cy_id))
    wait(200h)
    mia = signed_in("mia")
    expect mia.send(Server.people.withdraw(cy_id)) fails e
      and e.message.starts_with("They're in a mediation")
    expect invited("cy").0.send(Server.mediations.mine()).map(it => it.topic) == ["The dog"]

    mia.send(Server.people.withdraw(id_of(mia, "di")))
    expect not mia.send(Server.people.list()).any(it => it.name == "di")
  })
}

test "withdrawing doesn't tell other staff which of the residents who have joined are in a mediation"
    with scenarios {
  play(() => {
    (cast, (max, _), (_, cy_id)) = (Cast(), invited("max", :mediator), invited("cy"))
    for id in [cast.ann_id, cy_id, "nobody"] {
      expect max.send(Server.people.withdraw(id)) fails e
        and e.message == "That invitation has already been accepted or withdrawn."
    }
  })
}

const never_a_coordinator =
  "They've been a resident in a mediation, so they can be a mediator, but never a coordinator."

test "someone who has had a mediation can be made a mediator, but not a coordinator"
    with scenarios, test_tabs {
  play(() => {
    (cast, (cy, cy_id), admin) = (Cast(), invited("cy"), signed_in("admin"))
    cast.close(none)
    office = admin.open_tab("/people")
    office.click("Change bo@example.com")
    office.click("Make coordinator")
    expect office.screen().contains(never_a_coordinator)
    expect cast.bo.send(Server.account.me()).role is :resident

    cast.promote_bo(:mediator)
    expect admin.send(Server.people.set_role(cast.bo_id, :coordinator)) fails e
      and e.message == never_a_coordinator
    admin.send(Server.people.set_role(cy_id, :coordinator))
    expect cy.send(Server.account.me()).role is :coordinator
  })
}

test "nor can they be invited as one" with scenarios {
  play(() => {
    (Cast { mia, ann_id, .. }, admin) = (Cast(), signed_in("admin"))
    mia.send(Server.people.invite("cy", "cy@example.com", :resident))
    _ = mia.send(Server.mediations.open("The dog", ann_id, id_of(mia, "cy")))
    name = each("cy", "bo")
    expect admin.send(Server.people.invite(name, "{name}@example.com", :coordinator)) fails e
      and e.message == never_a_coordinator
    expect admin.send(Server.people.list()).count(it => it.role is :coordinator) == 1
  })
}

test "a neighbor who was saved as a coordinator has only a mediator's powers"
    with scenarios, test_tabs {
  play(() => {
    (cast, (_, max_id), (_, cy_id)) = (Cast(), invited("max", :mediator), invited("cy"))
    Cast { bo, mia, mia_id, ann_id, .. } = cast
    other_id = mia.send(Server.mediations.open("Parking", ann_id, cy_id))
    signed_in("admin").send(Server.people.invite("sam", "sam@example.com", :mediator))
    cast.promote_bo(:coordinator)
    for reply in [
      bo.post_call(Server.oversight.list()),
      bo.post_call(Cast { ..cast, id: other_id }.handover(max_id)),
      bo.post_call(Server.people.set_disabled(mia_id, true)),
      bo.post_call(Server.people.set_disabled(mia_id, false)),
      bo.post_call(Server.people.set_disabled(id_of(bo, "admin"), true)),
      bo.post_call(Server.people.set_role(mia_id, :resident)),
      bo.post_call(Server.people.set_role(cy_id, :resident)),
      bo.post_call(Server.people.invite("sam", "sam@example.com", :resident)),
      bo.post_call(Server.people.withdraw(id_of(bo, "sam"))),
    ] {
      expect reply.contains("Only a coordinator can do that.")
    }

    everyone = bo.send(Server.people.list())
    expect everyone.filter(it => it.role is :coordinator).map(it => it.name) == ["Coordinator"]
    expect everyone.filter(it => it.may_change).map(it => it.name) == ["cy"]
    expect bo.open_tab("/").texts(css("nav a")) == ["Home", "People", "Account"]
    bo.send(Server.people.set_disabled(cy_id, true))
  })
}

// ## A shared mailbox

fn invite_to_desk(staff: TestClient, name: Str) {
  staff.send(Server.people.invite(name, "desk@example.com", :resident))
}

fn invited_as(name: Str) -> Text {
  "That address has already been invited, for {name}. Each person needs an address of their own."
}

test "inviting Hal at Gus's address is refused, and leaves Gus his account and his link"
    with scenarios, test_tabs {
  play(() => {
    (Cast { mia, bo_id, .. }, (max, _), admin) =
      (Cast(), invited("max", :mediator), signed_in("admin"))
    start = checkpoint()
    invite_to_desk(mia, "Gus")
    (code, gus_id) = (mailed_code("desk", start), id_of(mia, "desk"))
    id = mia.send(Server.mediations.open("The dog", gus_id, bo_id))
    mia.send(Server.threads.write(id, gus_id, "Gus, about your relapse"))
    wait(10m)

    since = checkpoint()
    for staff in [max, admin] {
      for email in ["desk@example.com", "DESK@example.com"] {
        tab = staff.open_tab("/people")
        tab.click("Invite someone")
        tab.type("Their name", "Hal")
        tab.type("Their email", email)
        tab.click("Invite")
        expect tab.is_visible(invited_as("Gus"))
        tab.click("Cancel")
        expect tab.texts(css("tbody tr", showing: "desk@"))
          == ["Gus desk@example.com resident Invited"]
        tab.close()
      }
    }

    wait(10m)
    expect since.outgoing_calls("MAIL desk@example.com").is_empty()
    anonymous().send(Server.reset.set_password(code, "a-password"))
    expect signed_in("desk").send(Server.account.me()).name == "Gus"
  })
}

test "an address is invited again only under its present name, until that's withdrawn"
    with scenarios {
  play(() => {
    ((mia, _), start) = (invited("mia", :mediator), checkpoint())
    invite_to_desk(mia, "Gus")
    (first_code, gus_id) = (mailed_code("desk", start), id_of(mia, "desk"))
    expect invite_to_desk(mia, "Hal") fails e and e.message == invited_as("Gus")
    since = checkpoint()
    invite_to_desk(mia, "Gus")
    expect mailed_code("desk", since) != first_code

    _ = mia.send(Server.people.rename(gus_id, Edit.of("Gus", "Gustav")))
    invite_to_desk(mia, "Gustav")
    expect invite_to_desk(mia, "Gus") fails e and e.message == invited_as("Gustav")

    wait(1m)
    mia.send(Server.people.withdraw(gus_id))
    withdrawn = checkpoint()
    invite_to_desk(mia, "Hal")
    anonymous().send(Server.reset.set_password(mailed_code("desk", withdrawn), "a-password"))
    hal = signed_in("desk")
    me = hal.send(Server.account.me())
    expect me.name == "Hal" and me.id != gus_id and hal.send(Server.mediations.mine()).is_empty()
  })
}

test "the refusal says whose address it is, whatever else would have stopped the invitation"
    with scenarios {
  play(() => {
    (Cast { mia, bo_id, .. }, admin) = (Cast(), signed_in("admin"))
    invite_to_desk(mia, "Gus")
    gus_id = id_of(mia, "desk")
    match each(0..3) {
      0 => _ = mia.send(Server.mediations.open("The dog", gus_id, bo_id))
      1 => admin.send(Server.people.set_role(gus_id, :mediator))
      else => admin.send(Server.people.set_disabled(gus_id, true))
    }

    for (staff, role) in [(mia, Role.resident), (admin, Role.mediator), (admin, Role.coordinator)] {
      expect staff.send(Server.people.invite("Hal", "desk@example.com", role)) fails e
        and e.message == invited_as("Gus")
    }
  })
}

test "Bo isn't told whose an invited address is, as Mia is" with scenarios {
  play(() => {
    (cast, admin) = (Cast(), signed_in("admin"))
    Cast { mia, bo, bo_id, .. } = cast
    for (name, role) in [("cy", Role.resident), ("di", Role.resident), ("sam", Role.mediator)] {
      admin.send(Server.people.invite(name, "{name}@example.com", role))
    }

    _ = mia.send(Server.mediations.open("The dog", id_of(mia, "cy"), bo_id))
    cast.promote_bo(:mediator)
    wait(10m)
    since = checkpoint()
    taken = "That name or email address already has an account."
    for (name, told_to_bo) in [
      ("cy", "You've had a mediation with them, so someone else has to do that."),
      ("sam", "You don't have permission to do that."),
      (
        "di",
        "You've had a mediation of your own, so someone else on the staff has to change names.",
      ),
      ("ann", taken),
    ] {
      inviting = Server.people.invite("Hal", "{name}@example.com", :resident)
      expect bo.send(inviting) fails e and e.message == told_to_bo
      expect mia.send(inviting) fails e
        and e.message == if name == "ann" { taken } else { invited_as(name) }
    }

    wait(10m)
    expect since.outgoing_calls("MAIL").is_empty()
  })
}

test "a mediator who asks for a role that she can't give is told of that, or of the address"
    with scenarios {
  play(() => {
    Cast { mia, .. } = Cast()
    (only_coordinator, bad_address) =
      ("Only a coordinator can do that.", "That isn't a valid name or email address.")
    for (email, role, refusal) in [
      ("ann@example.com", Role.coordinator, only_coordinator),
      ("ann@example.com", Role.mediator, "That name or email address already has an account."),
      ("new@example.com", Role.coordinator, only_coordinator),
      ("new@example.com", Role.mediator, only_coordinator),
      ("nonsense", Role.coordinator, bad_address),
      ("nonsense", Role.mediator, bad_address),
    ] {
      expect mia.send(Server.people.invite("ann", email, role)) fails e and e.message == refusal
    }
  })
}

test "of two mediators who invite different people to one address at once, just one does"
    with scenarios {
  play(() => {
    simulate(only: [], () => {
      (staff, names) = ([invited("mia", :mediator).0, invited("max", :mediator).0], ["Gus", "Hal"])
      replies = tasks.map_index(
        2,
        i => staff[i].post_call(Server.people.invite(names[i], "desk@example.com", :resident)),
      )
      winner = if replies[0].status() == 200 { 0 } else { 1 }
      expect replies[1 - winner].contains(invited_as(names[winner]))
      expect staff[0].send(Server.people.list()).filter(it => it.is_invited).map(it => it.name)
        == [names[winner]]
    })
  })
}
