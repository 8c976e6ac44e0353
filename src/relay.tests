import tasks
import test_tabs { css }
import server/scenarios { kill, start, wait }
import ./cast { Cast }
import ./main { play }
import ./threads

with scenarios

test "a draft crosses over when its sender approves it, and not before" {
  play(() => {
    cast = Cast()
    seen = cast.mia_drafts(cast.ann_writes("Shut up!"), "Quieter, please.")
    approval = Server.relay.approve(cast.id, 1, seen)
    expect cast.mia.send(approval) fails e
      and e.message == "Residents have to decide that for themselves."
    expect cast.bo.send(approval) fails e and e.message == "There's no such message."
    expect cast.what_bo_reads().is_empty()

    cast.ann.send(approval)
    expect cast.ann.send(approval) fails e and e.message == "That message has already crossed over."
    expect cast.ann.send(Server.relay.withdraw(cast.id, 1)) fails e
      and e.message == "That message has already crossed over."
    kill()
    start([])
    expect cast.what_bo_reads() == ["Quieter, please."]
  })
}

test "a resident can't get their own words across without the mediator" {
  play(() => {
    cast = Cast()
    Cast { id, ann, ann_id, .. } = cast
    number = cast.ann_writes("Shut up!")
    forged = Server.relay.approve(id, number, Seen.of(:drafted("Shut up!")))
    expect ann.send(forged) fails e and e.message == "The mediator is still working on a draft."
    expect ann.send(
      Server.relay.draft(id, ann_id, number, Seen.of(:needs_draft), "Shut up!")
    ) fails e and e.message == "Only the mediator can do that."

    _ = cast.mia_drafts(number, "Quieter, please.")
    expect ann.send(forged) fails e and e.code == "changed_elsewhere"
    expect cast.what_bo_reads().is_empty()
  })
}

test "the mediator can't pass on what's private, or start a message for a resident" {
  play(() => {
    Cast { id, mia, ann, ann_id, .. } = Cast()
    ann.send(Server.threads.write(id, ann_id, "I have nightmares.", :keep_private))
    expect mia.send(
      Server.relay.draft(id, ann_id, 1, Seen.of(:private), "Ann sleeps badly.")
    ) fails e and e.message == "That message is private, and can't be passed on."
    expect mia.send(Server.threads.write(id, ann_id, "I'm sorry.", :pass_on)) fails e
      and e.kind is :forbidden
  })
}

test "an old screen can't approve a draft that's been replaced, sent back, withdrawn or held" {
  play(() => {
    cast = Cast()
    Cast { id, mia, ann, ann_id, .. } = cast
    seen = cast.mia_drafts(cast.ann_writes("Shut up!"), "Quieter, please.")
    (person, call, refusal) = [
      (mia, Server.relay.draft(id, ann_id, 1, seen, "I'm sorry."), "has changed since you read it"),
      (ann, Server.relay.send_back(id, 1, seen, "Too soft."), "still working on a draft"),
      (ann, Server.relay.withdraw(id, 1), "has been withdrawn"),
      (mia, Server.relay.hold(id, ann_id, 1, seen, "Let's talk."), "held that message back"),
    ][each(0..4)]
    person.send(call)
    expect ann.send(Server.relay.approve(id, 1, seen)) fails e and e.message.contains(refusal)
    expect cast.what_bo_reads().is_empty()
  })
}

test "the mediator can't overwrite a request for changes unread" {
  play(() => {
    cast = Cast()
    seen = cast.mia_drafts(cast.ann_writes("Shut up!"), "Quieter, please.")
    cast.ann.send(Server.relay.send_back(cast.id, 1, seen, "Too soft."))
    expect cast.mia.send(Server.relay.draft(cast.id, cast.ann_id, 1, seen, "Please?")) fails e
      and e.code == "changed_elsewhere"
  })
}

test "if an approval races a new draft, just one wins, and the new words never cross" {
  play(() => {
    simulate(only: [], () => {
      cast = Cast()
      seen = cast.mia_drafts(cast.ann_writes("Shut up!"), "Quieter, please.")
      racing = [
        cast.ann.new_call(Server.relay.approve(cast.id, 1, seen)),
        cast.mia.new_call(Server.relay.draft(cast.id, cast.ann_id, 1, seen, "I'm sorry.")),
      ]
      won = tasks.map_index(2, i => racing[i].send().status() == 200)
      expect won[0] != won[1]
      expect cast.what_bo_reads() == if won[0] { ["Quieter, please."] } else { [] }
    })
  })
}

test "a message crosses once, even if the server crashes or its disk fails" {
  play(() => {
    cast = Cast()
    approval =
      Server.relay.approve(cast.id, 1, cast.mia_drafts(cast.ann_writes("Shut up!"), "Hush."))
    same_call = cast.ann.with_header("idempotency-key", "approval")
    _ = simulate(() => same_call.post_call(approval))
    same_call.send(approval)
    expect cast.what_bo_reads() == ["Hush."] and cast.stage(1) == :approved("Hush.")
  })
}

// ## Through the page

test "a message is written, drafted, sent back, redrafted, approved and read" with test_tabs {
  play(() => {
    cast = Cast()
    (ann, bo, mia) = (cast.open(cast.ann), cast.open(cast.bo), cast.open(cast.mia))
    bo.click(css("[role=tab]", text: "Shared"))
    ann.type("Write to mia", "Shut up!")
    ann.click("Send to mia")
    wait(3s)
    mia.click("Write a draft")
    mia.type("A calmer version, for bo to read", "Quieter, please.")
    mia.click("Ask for approval")
    wait(3s)
    ann.click("Ask for changes")
    ann.type("What should be different?", "Say when.")
    ann.click("Ask for a new draft")
    wait(3s)

    expect mia.is_visible("ann asked: “Say when.”")
    mia.click("Revise the draft")
    expect mia.value("A calmer version, for bo to read") == "Quieter, please."
    mia.type("A calmer version, for bo to read", "Could it be quiet after ten?")
    mia.click("Ask for approval")
    wait(3s)
    expect ann.texts(css(".wording")) == ["Could it be quiet after ten?"]
    expect bo.is_visible("Nothing has crossed over yet.")
    ann.click("Approve and send")
    ann.click("Yes, send it")
    wait(3s)

    expect ann.is_visible("Sent to bo in these words")
      and mia.is_visible("Approved, and sent to bo")
    expect bo.texts(css(".words")) == ["Could it be quiet after ten?"]
    for secret in ["Shut up", "Quieter", "Say when"] {
      expect not bo.received_text().contains(secret)
    }
  })
}

test "a draft that's swapped while its sender is confirming doesn't cross" with test_tabs {
  play(() => {
    cast = Cast()
    _ = cast.mia_drafts(cast.ann_writes("Shut up!"), "Quieter, please.")
    tab = cast.open(cast.ann)
    tab.click("Approve and send")
    _ = cast.mia_drafts(1, "It's all my fault.")
    wait(3s)
    tab.click("Yes, send it")
    expect tab.screen().contains("changed since") and cast.what_bo_reads().is_empty()
  })
}

test "a message can be kept private, withdrawn or held back" with test_tabs {
  play(() => {
    cast = Cast()
    ann = cast.open(cast.ann)
    ann.type("Write to mia", "I have nightmares.")
    ann.click("Keep this between us")
    ann.click("Send to mia")
    _ = cast.ann_writes("Shut up!")
    wait(3s)
    ann.click("Withdraw")
    ann.click("Yes, withdraw it")
    _ = cast.ann_writes("You'll be sorry.")
    mia = cast.open(cast.mia)
    mia.click("Hold back")
    mia.type("Tell ann why you won't carry this", "It's a threat.")
    mia.click("Hold it back for good")
    wait(3s)
    expect [1, 2, 3].map(number => cast.stage(number))
      == [:private, :withdrawn, :held("It's a threat.")]
    expect ann.is_visible("“It's a threat.”")
    for tab in [ann, mia] {
      expect tab.texts(css(".message .badge")) == ["Not to be passed on"]
    }
  })
}

test "after a private message, Ann's choice goes back to asking for a draft" with test_tabs {
  play(() => {
    cast = Cast()
    ann = cast.open(cast.ann)
    ann.click("Keep this between us")
    for text in ["One", "Two"] {
      ann.type("Write to mia", text)
      ann.click("Send to mia")
    }

    expect [1, 2].map(number => cast.stage(number)) == [:private, :needs_draft]
    expect ann.texts(css(".draft .status")) == ["Waiting for a draft from mia"]
  })
}

test "shared messages are in the order that they crossed, under their senders' names"
    with test_tabs {
  play(() => {
    cast = Cast()
    written_first = cast.mia_drafts(cast.ann_writes("Ugh."), "Third")
    cast.carry(cast.ann, "Ugh.", "First")
    cast.carry(cast.bo, "Ugh.", "Second")
    cast.ann.send(Server.relay.approve(cast.id, 1, written_first))
    tab = cast.bo.open_tab("/mediations/{cast.id}?part=shared")
    expect tab.texts(css("article.crossed .words")) == ["First", "Second", "Third"]
    expect tab.texts(css("article.crossed strong")) == ["ann", "You", "ann"]
    tab.click("Write through the mediator")
    expect tab.is_focused("Write to mia")
  })
}
