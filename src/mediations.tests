import test_tabs { css }
import server/scenarios { anonymous }
import ./account { signed_in }
import ./cast { Cast }
import ./people { invited }
import ./main { play }

test "a newcomer has no mediations, and a visitor is asked to sign in" with scenarios {
  play(() => {
    expect invited("ann").0.send(Server.mediations.mine()).is_empty()
    expect anonymous().send(Server.mediations.mine()) fails e and e.kind is :signed_out
  })
}

test "a mediator opens a mediation, and each resident finds it" with scenarios, test_tabs {
  play(() => {
    ((mia, _), (ann, _), (bo, _)) = (invited("mia", :mediator), invited("ann"), invited("bo"))
    office = mia.open_tab("/")
    office.click("New mediation")
    office.type("One resident", "bo")
    office.click("bo (bo@example.com)")
    office.type("The other resident", "ann")
    office.click("ann (ann@example.com)")
    office.type(css("[name=topic]"), "The kitchen")
    office.click("Open mediation")
    expect office.texts(css("hgroup > *")) == ["The kitchen", "Between ann and bo"]

    for (resident, neighbor) in [(ann, "bo"), (bo, "ann")] {
      tab = resident.open_tab("/")
      tab.click("The kitchen")
      expect tab.texts(css("hgroup > *")) == ["The kitchen", "With {neighbor}, through mia"]
    }
  })
}

test "only staff open a mediation, and only between two current residents" with scenarios {
  play(() => {
    Cast { mia, ann, mia_id, ann_id, bo_id, .. } = Cast()
    expect ann.send(Server.mediations.open("Noise", ann_id, bo_id)) fails e and e.kind is :forbidden
    expect mia.send(Server.mediations.open("Noise", ann_id, ann_id)) fails e
      and e.message == "Choose two different residents."

    mia.send(Server.people.set_disabled(bo_id, true))
    for other_id in [mia_id, bo_id, "nobody"] {
      expect mia.send(Server.mediations.open("Noise", ann_id, other_id)) fails e
        and e.message == "Choose someone who is a resident now."
    }
  })
}

test "nobody else can see a mediation, even if they're staff" with scenarios {
  play(() => {
    Cast { id, .. } = Cast()
    for stranger in [invited("cy").0, invited("max", :mediator).0, signed_in("admin")] {
      expect stranger.send(Server.mediations.mine()).is_empty()
      expect stranger.send(Server.mediations.one(id)) fails e and e.kind is :not_found
    }
  })
}

test "a mediator who stops being staff loses their mediations" with scenarios {
  play(() => {
    Cast { id, mia, mia_id, .. } = Cast()
    signed_in("admin").send(Server.people.set_role(mia_id, :resident))
    expect mia.send(Server.mediations.mine()).is_empty()
    expect mia.send(Server.mediations.one(id)) fails e and e.kind is :not_found
  })
}
