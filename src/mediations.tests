import calls { Edit }
import tasks
import test_tabs { css }
import server/scenarios { TestClient, anonymous, checkpoint, wait }
import ./cast { Cast, Fate, each_loss }
import ./helpers { invited, signed_in }
import ./main { play }
import ./people
import ./relay
import ./terms
import ./threads

test "a newcomer has no mediations, and a visitor is asked to sign in" with scenarios {
  play(() => {
    expect invited("ann").0.send(Server.mediations.mine()).is_empty()
    expect anonymous().send(Server.mediations.mine()) fails e and e.kind is :signed_out
  })
}

test "a mediator opens a mediation, and each resident finds it" with scenarios, test_tabs {
  play(() => {
    ((mia, _), (ann, _), (bo, _)) = (invited("mia", :mediator), invited("ann"), invited("bo"))
    office = mia.open_tab("/")
    office.click("New mediation")
    office.type("One resident", "bo")
    office.click("bo (bo@example.com)")
    office.type("The other resident", "ann")
    office.click("ann (ann@example.com)")
    office.type(css("[name=topic]"), "The kitchen")
    office.click("Open mediation")
    expect office.texts(css("hgroup > *")) == ["The kitchen", "Between ann and bo"]

    for (resident, neighbor) in [(ann, "bo"), (bo, "ann")] {
      tab = resident.open_tab("/")
      tab.click("The kitchen")
      expect tab.texts(css("hgroup > *")) == ["The kitchen", "With {neighbor}, through mia"]
    }
  })
}

test "only staff open a mediation, and only between two current residents" with scenarios {
  play(() => {
    Cast { mia, ann, mia_id, ann_id, bo_id, .. } = Cast()
    expect ann.send(Server.mediations.open("Noise", ann_id, bo_id)) fails e and e.kind is :forbidden
    expect mia.send(Server.mediations.open("Noise", ann_id, ann_id)) fails e
      and e.message == "Choose two different residents."

    mia.send(Server.people.set_disabled(bo_id, true))
    for other_id in [mia_id, bo_id, "nobody"] {
      expect mia.send(Server.mediations.open("Noise", ann_id, other_id)) fails e
        and e.message == "Choose someone who is a resident now."
    }
  })
}

test "nobody else can see a mediation, even if they're staff" with scenarios {
  play(() => {
    Cast { id, .. } = Cast()
    for stranger in [invited("cy").0, invited("max", :mediator).0, signed_in("admin")] {
      expect stranger.send(Server.mediations.mine()).is_empty()
      expect stranger.send(Server.mediations.one(id)) fails e and e.kind is :not_found
    }
  })
}

test "a mediator who stops being staff loses their mediations" with scenarios {
  play(() => {
    Cast { id, mia, mia_id, .. } = Cast()
    signed_in("admin").send(Server.people.set_role(mia_id, :resident))
    expect mia.send(Server.mediations.mine()).is_empty()
    expect mia.send(Server.mediations.one(id)) fails e and e.kind is :not_found
  })
}

test "a mediator who has since had a dispute with a resident doesn't get their mediation back"
    with scenarios {
  play(() => {
    cast = Cast()
    Cast { id, mia, .. } = cast
    cast.befall_mia(each(:neighbor_of_ann, :neighbor_of_bo))
    _ = cast.ann_writes("Mia's dog scares me.")
    expect mia.send(Server.threads.list(id)) fails e and e.kind is :not_found
    expect mia.send(Server.terms.propose(id, "Move out")) fails e and e.kind is :not_found
    expect mia.send(Server.mediations.mine()).map(it => it.topic) == ["The dog"]
  })
}

test "the order of the residents doesn't tell which was named first" with scenarios {
  play(() => {
    Cast { mia, bo, ann_id, bo_id, .. } = Cast()
    _ = mia.send(Server.mediations.open("Parking", bo_id, ann_id))
    for mediation in bo.send(Server.mediations.mine()) {
      expect mediation.residents.map(it => it.name) == ["ann", "bo"]
    }
  })
}

test "Bo is a resident on his own mediation's screen, and the mediator on one that he opens"
    with scenarios, test_tabs {
  play(() => {
    (cast, (_, cy_id), (_, di_id)) = (Cast(), invited("cy"), invited("di"))
    cast.promote_bo(:mediator)
    dog_id = cast.bo.send(Server.mediations.open("The dog", cy_id, di_id))

    own = cast.open(cast.bo)
    expect own.texts(css("hgroup > *")) == ["Noise", "With ann, through mia"]
    expect own.texts(css("[role=tab]")) == ["Private", "Shared", "Terms", "Agreement"]
    expect own.is_visible("Keep this between us") and not own.is_visible("Close mediation")

    dog = cast.bo.open_tab("/mediations/{dog_id}")
    expect dog.texts(css("hgroup > *")) == ["The dog", "Between cy and di"]
    expect dog.texts(css("[role=tab]")) == ["cy", "di", "Shared", "Terms", "Agreement"]
    expect dog.is_visible("Close mediation") and not dog.is_visible("Keep this between us")
  })
}

// ## Closing

test "a closed mediation can be read but not changed, until it's reopened"
    with scenarios, test_tabs {
  play(() => {
    cast = Cast()
    _ = cast.mia_drafts(cast.ann_writes("Shut up!"), "Quieter, please.")
    (mia, ann) = (cast.open(cast.mia), cast.open(cast.ann))
    mia.click("Close mediation")
    mia.click("Close it")
    wait(3s)
    expect ann.is_visible("Shut up!")
      and ann.is_visible("This wasn't sent before the mediation closed.")
    expect not ann.is_visible("Approve and send") and not ann.is_visible("Send to mia")
    mia.click("Reopen")
    wait(3s)
    expect ann.is_visible("Approve and send") and ann.is_visible("Send to mia")
  })
}

test "a closed mediation opens at its agreement, and its terms have no buttons"
    with scenarios, test_tabs {
  play(() => {
    var cast = Cast()
    cast.propose("No TV")
    cast.both_accept(1)
    wait(48h)
    cast = cast.signed_in_again()
    cast.close(none)
    for person in [cast.ann, cast.mia] {
      tab = person.open_tab("/")
      expect tab.texts(css(".mediations small")) == ["Closed Mar 3, 2027"]
      tab.click("Noise")
      expect tab.texts(css(".agreement dd")) == ["No TV"]
      tab.click(css("[role=tab]", text: "Terms"))
      expect tab.count(css(".term")) == 1 and tab.count(css(".panel:not([hidden]) button")) == 0
    }
  })
}

test "the server refuses each change to a closed mediation" with scenarios {
  play(() => {
    cast = Cast()
    Cast { id, mia, ann, ann_id, .. } = cast
    draft = cast.mia_drafts(cast.ann_writes("Shut up!"), "Quieter, please.")
    cast.propose("No TV")
    question = cast.question(ann, 1)
    cast.close(none)
    replies = [
      ann.post_call(Server.threads.write(id, ann_id, "Wait!")),
      ann.post_call(Server.relay.approve(id, 1, draft)),
      ann.post_call(Server.relay.send_back(id, 1, draft, "No.")),
      ann.post_call(Server.relay.withdraw(id, 1)),
      ann.post_call(Server.terms.answer(id, Seen.of(question), :accepted)),
      mia.post_call(Server.relay.draft(id, ann_id, 1, draft, "Hush.")),
      mia.post_call(Server.relay.hold(id, ann_id, 1, draft, "No.")),
      mia.post_call(Server.terms.propose(id, "No guests")),
      mia.post_call(Server.terms.reword(id, 1, Edit.of("No TV", "No radio"))),
      mia.post_call(Server.terms.remove(id, Seen.of(question.proposal))),
    ]
    for reply in replies { expect reply.contains("This mediation has been closed.") }
    expect ann.send(Server.mediations.reopen(id)) fails e and e.kind is :forbidden
  })
}

test "a mediation isn't closed on an agreement that a resident has just left" with scenarios {
  play(() => {
    cast = Cast()
    cast.propose("No TV")
    cast.both_accept(1)
    seen = Seen.of(cast.mia.send(Server.agreement.terms(cast.id)))
    cast.answer(cast.bo, 1, :declined(none))
    expect cast.mia.send(Server.mediations.close(cast.id, seen, Map())) fails e
      and e.message.starts_with("The agreement has just changed.")
  })
}

const new_message =
  "A resident has sent a message since you were asked, so this is still open. Please read it first."

test "a message that comes while Mia is asked about closing stops it, until she's asked again"
    with scenarios, test_tabs {
  set_time_limit(2m)
  play(() => {
    cast = Cast.agreeing()
    wait(10m)
    (mia, bo, since) = (cast.open(cast.mia), cast.open(cast.bo), checkpoint())
    bos_screen = bo.screen()
    mia.click("Close mediation")
    expect not mia.screen().contains("draft from you")
    mia.click("Follow up with a check-in")
    _ = cast.ann_writes("He has a knife")
    wait(each(0s, 3s))
    mia.click("Close it")
    expect mia.texts(css("[role=alert]")) == [new_message] and mia.is_visible("He has a knife")
    expect mia.texts(css("[role=tab]"))[..2] == ["ann 1 waiting", "bo"]
    expect cast.ann.send(Server.mediations.one(cast.id)).closed_at is none
    expect cast.check_in_at() is none
    wait(10m)
    expect bo.screen() == bos_screen
    for name in ["ann", "bo"] {
      expect since.outgoing_calls("MAIL {name}@example.com").is_empty()
    }

    mia.click("Close mediation")
    expect mia.is_visible("1 message still needs a draft from you.")
    cast.bo.send(Server.threads.write(cast.id, cast.bo_id, "I'm afraid.", :keep_private))
    wait(3s)
    mia.click("Close it")
    expect mia.is_visible(new_message)
    expect mia.texts(css("[role=tab]"))[..2] == ["ann 1 waiting", "bo 1 waiting"]

    mia.click("Close mediation")
    mia.click("Close it")
    expect mia.is_visible("Reopen") and not mia.is_visible(new_message)
  })
}

test "if a message comes and the agreement changes too, Mia is told only of the message"
    with scenarios, test_tabs {
  play(() => {
    cast = Cast()
    cast.propose("No TV")
    cast.both_accept(1)
    mia = cast.open(cast.mia)
    mia.click("Close mediation")
    expect mia.screen().contains("The agreement has 1 term.")
    expect mia.is_visible("Follow up with a check-in")
    _ = cast.ann_writes("Wait!")
    cast.answer(cast.bo, 1, :declined(none))
    wait(3s)
    mia.click("Close it")
    expect mia.texts(css("[role=alert]")) == [new_message]
    expect not mia.screen().contains("has just changed")

    mia.click("Close mediation")
    expect mia.screen().contains("The agreement has 0 terms.")
    expect not mia.is_visible("Follow up with a check-in")
    mia.click("Close it")
    expect mia.is_visible("Reopen")
  })
}

test "a message that races the closing is either refused, or keeps the mediation open"
    with scenarios {
  play(() => {
    simulate(only: [], () => {
      Cast { id, mia, ann, ann_id, .. } = Cast()
      racers = [
        (mia, Server.mediations.close(id, Seen.of([]), Map())),
        (ann, Server.threads.write(id, ann_id, "He has a knife", :pass_on)),
      ]
      replies = tasks.map_index(2, i => racers[i].0.post_call(racers[i].1))
      expect replies.count(reply => reply.status() == 200) == 1
      expect replies[0].contains(new_message) or replies[1].contains("has been closed")
    })
  })
}

// What may happen in a resident's thread, which begins with a draft for them to approve.
table Meanwhile | is_message: Bool | new_drafts: Int {
  nothing       | false            | 0
  to_pass_on    | true             | 1
  confided      | true             | 0
  withdrawn     | true             | 0
  drafted       | true             | 0
  answered      | true             | 0
  from_mia      | false            | 0
  sent_back     | false            | 1
  approved      | false            | 0
}

fn Meanwhile.happen(self, cast: Cast, resident: TestClient, resident_id: Str) {
  Cast { id, mia, .. } = cast
  if @is_message {
    purpose: threads.Purpose = if self is :confided | :answered { :keep_private } else { :pass_on }
    resident.send(Server.threads.write(id, resident_id, "Wait!", purpose))
  }

  match self {
    :nothing | :to_pass_on | :confided => {}
    :withdrawn => resident.send(Server.relay.withdraw(id, 2))
    :drafted => mia.send(Server.relay.draft(id, resident_id, 2, Seen.of(:needs_draft), "Please."))
    :answered | :from_mia => mia.send(Server.threads.write(id, resident_id, "I see."))
    :sent_back => resident.send(Server.relay.send_back(id, 1, Seen.of(:drafted("Hush.")), "No."))
    :approved => resident.send(Server.relay.approve(id, 1, Seen.of(:drafted("Hush."))))
  }
}

test "closing is refused just when a resident has written since the question, whatever came of it"
    with scenarios, test_tabs {
  set_time_limit(3m)
  play(() => {
    cast = Cast()
    residents = [(cast.ann, cast.ann_id), (cast.bo, cast.bo_id)]
    for (resident, resident_id) in residents {
      resident.send(Server.threads.write(cast.id, resident_id, "Ugh.", :pass_on))
      cast.mia.send(Server.relay.draft(cast.id, resident_id, 1, Seen.of(:needs_draft), "Hush."))
    }

    ((resident, resident_id), meanwhile) =
      (residents[each(0..2)], Meanwhile.all[each(0..Meanwhile.all.size)])
    is_after_asking = each(true, false)
    if not is_after_asking { meanwhile.happen(cast, resident, resident_id) }
    tab = cast.open(cast.mia)
    tab.click("Close mediation")
    if is_after_asking { meanwhile.happen(cast, resident, resident_id) }
    wait(3s)
    drafts_line = tab.texts(css("dialog .alert"))
    tab.click("Close it")

    is_open = cast.ann.send(Server.mediations.one(cast.id)).closed_at is none
    expect is_open == (is_after_asking and meanwhile.is_message)
    expect tab.is_visible(new_message) == is_open
    expect drafts_line
      == List.filled(meanwhile.new_drafts, "1 message still needs a draft from you.")
  })
}

// ## A lost mediator

const no_mediator = "This mediation has no mediator right now. You can carry on, and the next mediator will read what you write."

const no_mediator_on_card = "This has no mediator right now."

test "both residents see that there's no mediator, in the same words, until a handover"
    with scenarios, test_tabs {
  play(() => {
    (cast, (max, max_id)) = (Cast(), invited("max", :mediator))
    _ = cast.ann_writes("Shut up!")
    screens = [cast.ann, cast.bo].map(person => cast.open(person))
    homes = [cast.ann, cast.bo].map(person => person.open_tab("/"))
    screens[0].type("Write to mia", "Slob!")
    cast.befall_mia(each_loss())
    wait(3s)
    for tab in screens { expect tab.texts(css(".alert")) == [no_mediator] }
    for tab in homes {
      expect tab.texts(css(".mediations .status")) == [no_mediator_on_card]
    }

    expect screens[0].is_visible("Waiting for a draft from the next mediator")
    screens[0].click("Send to the next mediator")

    cast.hand_over(max_id)
    wait(3s)
    for tab in screens + homes { expect not tab.screen().contains("no mediator") }
    expect screens[0].texts(css(".draft .status")) == List.filled(2, "Waiting for a draft from max")
    expect max.open_tab("/").texts(css(".to-do .badge")) == ["2 drafts to write"]
  })
}

test "nothing on a resident's screens names a lost mediator, and they can still take each step"
    with scenarios, test_tabs {
  play(() => {
    cast = Cast()
    Cast { id, ann, .. } = cast
    cast.carry(ann, "Ugh.", "Please.")
    _ = cast.ann_writes("Ugh.")
    drafts = [3, 4].map(number => cast.mia_drafts(cast.ann_writes("Ugh {number}."), "Hush."))
    for wording in ["No TV", "No guests"] { cast.propose(wording) }
    cast.both_accept(1)
    cast.befall_mia(each(:disabled, :demoted))
    ann.send(Server.relay.send_back(id, 3, drafts[0], "Too soft."))
    cast.answer(ann, 2, :accepted)
    for person in [ann, cast.bo] {
      tab = person.open_tab("/")
      expect not tab.screen().contains("mia")
      for part in ["private", "shared", "terms", "agreement"] {
        tab.visit("/mediations/{id}?part={part}")
        expect tab.is_visible(no_mediator) and not tab.screen().contains("mia")
      }
    }

    ann.send(Server.relay.withdraw(id, 2))
    ann.send(Server.relay.approve(id, 4, drafts[1]))
    expect cast.what_bo_reads() == ["Please.", "Hush."]
  })
}

test "the notice goes when the mediator is back, and is never on a closed mediation"
    with scenarios, test_tabs {
  play(() => {
    (cast, (cy, _), coordinator) = (Cast(), invited("cy"), signed_in("admin"))
    Cast { id, mia, ann, mia_id, ann_id, bo_id, .. } = cast
    closed_id = mia.send(Server.mediations.open("Parking", ann_id, bo_id))
    mia.send(Server.mediations.close(closed_id, Seen.of([]), Map()))
    (loss, return_of_mia) = each(
      (Fate.demoted, Server.people.set_role(mia_id, :mediator)),
      (Fate.disabled, Server.people.set_disabled(mia_id, false)),
    )
    cast.befall_mia(loss)
    for person in [ann, coordinator] {
      expect person.send(Server.mediations.stranded_ids()) == [id]
    }

    for person in [cy, invited("max", :mediator).0] {
      expect person.send(Server.mediations.stranded_ids()).is_empty()
    }

    expect not ann.open_tab("/mediations/{closed_id}").screen().contains("no mediator")
    (home, tab) = (ann.open_tab("/"), cast.open(ann))
    expect home.count(css(".mediations .status")) == 1 and tab.is_visible(no_mediator)
    coordinator.send(return_of_mia)
    wait(3s)
    expect home.count(css(".mediations .status")) == 0 and tab.count(css(".alert")) == 0
    expect tab.is_visible("Send to mia")
  })
}
