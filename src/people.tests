import test_tabs { css }
import server/scenarios { TestClient, anonymous, checkpoint, wait }
import ./account { mailed_code, signed_in }
import ./cast { Cast }
import ./main { play }
import ./people
import ./reset
import ./roles { Role }
import ./mediations

// Returns someone whom the coordinator has invited, and their account's id.
pub fn invited(name: Str, role: Role = :resident) -> (TestClient, Text) {
  (admin, since) = (signed_in("admin"), checkpoint())
  admin.send(Server.people.invite(name, "{name}@example.com", role))
  anonymous().send(Server.reset.set_password(mailed_code(name, since), "a-password"))
  (signed_in(name), id_of(admin, name))
}

fn id_of(staff: TestClient, name: Str) -> Text {
  everyone = staff.send(Server.people.list())
  copy (everyone.first_where(it => it.email == "{name}@example.com") else panic("not listed")).id
}

test "a coordinator invites someone as a mediator, demotes them, and disables them"
    with scenarios, test_tabs {
  play(() => {
    (office, since) = (signed_in("admin").open_tab("/account"), checkpoint())
    office.click("People")
    office.click("Invite someone")
    office.type("Their name", "ann")
    office.type("Their email", "ann@example.com")
    office.type("Their role", "mediator")
    office.click("Invite")
    anonymous().send(Server.reset.set_password(mailed_code("ann", since), "a-password"))

    ann = signed_in("ann")
    expect ann.send(Server.people.list()).size == 2
    wait(3s)
    office.click("Change ann@example.com")
    office.click("Make resident")
    expect ann.send(Server.people.list()) fails e and e.kind is :forbidden
    office.click("Change ann@example.com")
    office.click("Disable account")
    expect office.texts(css("tbody td"))[..4] == ["ann", "ann@example.com", "resident", "Disabled"]
    expect ann.send(Server.people.list()) fails e and e.kind is :signed_out
  })
}

test "a mediator can't give a role, or change their equals or a coordinator" with scenarios {
  play(() => {
    ((ann, _), _) = (invited("ann", :mediator), invited("bo", :mediator))
    inviting = Server.people.invite("cy", "cy@example.com", :mediator)
    expect ann.send(inviting) fails e and e.kind is :forbidden
    for person in ann.send(Server.people.list()) {
      expect ann.send(Server.people.set_disabled(person.id, true)) fails e and e.kind is :forbidden
    }
  })
}

test "a coordinator can disable another, even the first, but not themselves" with scenarios {
  play(() => {
    ((ann, ann_id), first) = (invited("ann", :coordinator), signed_in("admin"))
    ann.send(Server.people.set_disabled(id_of(ann, "admin"), true))
    expect first.send(Server.people.list()) fails e and e.kind is :signed_out
    expect ann.send(Server.people.set_disabled(ann_id, true)) fails e and e.kind is :forbidden
  })
}

test "a mediator renames a resident but not other staff, and residents rename nobody"
    with scenarios, test_tabs {
  play(() => {
    ((mia, _), (ann, ann_id)) = (invited("mia", :mediator), invited("ann"))
    tab = mia.open_tab("/people")
    tab.click("Change ann@example.com")
    tab.click("Rename")
    tab.type("New name", "Ann Lee")
    tab.click("Save")
    expect ann.send(Server.account.me()).name == "Ann Lee"
    expect ann.send(Server.people.rename(ann_id, Edit.of("Ann Lee", "Turn it down"))) fails e
      and e.kind is :forbidden
    expect mia.send(
      Server.people.rename(id_of(mia, "admin"), Edit.of("Coordinator", "Boss"))
    ) fails e and e.kind is :forbidden
  })
}

test "a neighbor on the staff can't send a message by changing a name" with scenarios {
  play(() => {
    cast = Cast()
    Cast { bo, mia, .. } = cast
    mia.send(Server.people.invite("cy", "cy@example.com", :resident))
    cast.promote_bo(:coordinator)
    for reply in [
      bo.post_call(Server.people.rename(cast.bo_id, Edit.of("bo", "Move out"))),
      bo.post_call(Server.people.rename(cast.ann_id, Edit.of("ann", "Move out"))),
      bo.post_call(Server.people.rename(cast.mia_id, Edit.of("mia", "Move out"))),
      bo.post_call(Server.people.invite("Move out", "cy@example.com", :resident)),
    ] {
      expect reply.contains("someone else on the staff has to change names")
    }

    // He can still invite people, and send an invitation again.
    for name in ["cy", "di"] {
      bo.send(Server.people.invite(name, "{name}@example.com", :resident))
    }
  })
}

test "a neighbor who is a coordinator can't put a second account of his own on the staff"
    with scenarios {
  play(() => {
    (cast, (pat, pat_id)) = (Cast(), invited("pat"))
    cast.promote_bo(:coordinator)
    role: Role = each(:mediator, :coordinator)
    for reply in [
      cast.bo.post_call(Server.people.invite("Sam", "sam@example.com", role)),
      cast.bo.post_call(Server.people.set_role(pat_id, role)),
    ] {
      expect reply.contains("another coordinator has to appoint staff")
    }

    expect pat.send(Server.account.me()).role is :resident
    signed_in("admin").send(Server.people.set_role(pat_id, role))
  })
}

test "a neighbor on the staff can't lock the other resident out" with scenarios {
  play(() => {
    cast = Cast()
    cast.propose("No TV")
    cast.both_accept(1)
    cast.promote_bo(each(:mediator, :coordinator))
    expect cast.bo.send(Server.people.set_disabled(cast.ann_id, true)) fails e
      and e.kind is :forbidden

    cast.answer(cast.ann, 1, :declined(none))
    expect cast.agreed().is_empty()
  })
}

test "no staff call changes a neighbor's account, though others may make each one" with scenarios {
  play(() => {
    Cast { mia, bo, bo_id, .. } = Cast()
    admin = signed_in("admin")
    mia.send(Server.people.invite("cy", "cy@example.com", :resident))
    cy_id = id_of(mia, "cy")
    _ = mia.send(Server.mediations.open("The dog", bo_id, cy_id))
    admin.send(Server.people.set_role(bo_id, :coordinator))
    if each(false, true) { admin.send(Server.people.set_role(cy_id, :mediator)) }
    call = [
      Server.people.invite("cy", "cy@example.com", :resident),
      Server.people.set_disabled(cy_id, true),
      Server.people.set_disabled(cy_id, false),
      Server.people.set_role(cy_id, :resident),
    ][each(0..4)]
    expect bo.send(call) fails e and e.kind is :forbidden
    expect bo.send(Server.people.list()).filter(it => it.may_change).map(it => it.name)
      == ["Coordinator", "mia"]
    admin.send(call)
  })
}

test "an invitation can't be withdrawn once its resident is in a mediation, but can be sent again"
    with scenarios {
  play(() => {
    Cast { mia, ann_id, .. } = Cast()
    for name in ["cy", "di"] {
      mia.send(Server.people.invite(name, "{name}@example.com", :resident))
    }

    cy_id = id_of(mia, "cy")
    _ = mia.send(Server.mediations.open("The dog", ann_id, cy_id))
    wait(200h)
    expect mia.send(Server.people.withdraw(cy_id)) fails e
      and e.message.starts_with("They're in a mediation")
    expect invited("cy").0.send(Server.mediations.mine()).map(it => it.topic) == ["The dog"]

    mia.send(Server.people.withdraw(id_of(mia, "di")))
    expect not mia.send(Server.people.list()).any(it => it.name == "di")
  })
}

test "withdrawing doesn't tell other staff which of the residents who have joined are in a mediation"
    with scenarios {
  play(() => {
    (cast, (max, _), (_, cy_id)) = (Cast(), invited("max", :mediator), invited("cy"))
    for id in [cast.ann_id, cy_id, "nobody"] {
      expect max.send(Server.people.withdraw(id)) fails e
        and e.message == "That invitation has already been accepted or withdrawn."
    }
  })
}
