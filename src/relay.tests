import tasks
import server/scenarios { kill, start }
import ./cast { Cast }
import ./main { play }
import ./threads

with scenarios

test "a draft crosses over when its sender approves it, and not before" {
  play(() => {
    cast = Cast()
    seen = cast.mia_drafts(cast.ann_writes("Shut up!"), "Quieter, please.")
    approval = Server.relay.approve(cast.id, 1, seen)
    expect cast.mia.send(approval) fails e
      and e.message == "Residents have to decide that for themselves."
    expect cast.bo.send(approval) fails e and e.message == "There's no such message."
    expect cast.what_bo_reads().is_empty()

    cast.ann.send(approval)
    expect cast.ann.send(approval) fails e and e.message == "That message has already crossed over."
    expect cast.ann.send(Server.relay.withdraw(cast.id, 1)) fails e
      and e.message == "That message has already crossed over."
    kill()
    start([])
    expect cast.what_bo_reads() == ["Quieter, please."]
  })
}

test "a resident can't get their own words across without the mediator" {
  play(() => {
    cast = Cast()
    Cast { id, ann, ann_id, .. } = cast
    number = cast.ann_writes("Shut up!")
    forged = Server.relay.approve(id, number, Seen.of(:drafted("Shut up!")))
    expect ann.send(forged) fails e and e.message == "The mediator is still working on a draft."
    expect ann.send(
      Server.relay.draft(id, ann_id, number, Seen.of(:needs_draft), "Shut up!")
    ) fails e and e.message == "Only the mediator can do that."

    _ = cast.mia_drafts(number, "Quieter, please.")
    expect ann.send(forged) fails e and e.code == "changed_elsewhere"
    expect cast.what_bo_reads().is_empty()
  })
}

test "the mediator can't pass on what's private, or start a message for a resident" {
  play(() => {
    Cast { id, mia, ann, ann_id, .. } = Cast()
    ann.send(Server.threads.write(id, ann_id, "I have nightmares.", :keep_private))
    expect mia.send(
      Server.relay.draft(id, ann_id, 1, Seen.of(:private), "Ann sleeps badly.")
    ) fails e and e.message == "That message is private, and can't be passed on."
    expect mia.send(Server.threads.write(id, ann_id, "I'm sorry.", :pass_on)) fails e
      and e.kind is :forbidden
  })
}

test "an old screen can't approve a draft that's been replaced, sent back, withdrawn or held" {
  play(() => {
    cast = Cast()
    Cast { id, mia, ann, ann_id, .. } = cast
    seen = cast.mia_drafts(cast.ann_writes("Shut up!"), "Quieter, please.")
    (person, call, refusal) = [
      (mia, Server.relay.draft(id, ann_id, 1, seen, "I'm sorry."), "has changed since you read it"),
      (ann, Server.relay.send_back(id, 1, seen, "Too soft."), "still working on a draft"),
      (ann, Server.relay.withdraw(id, 1), "has been withdrawn"),
      (mia, Server.relay.hold(id, ann_id, 1, seen, "Let's talk."), "held that message back"),
    ][each(0..4)]
    person.send(call)
    expect ann.send(Server.relay.approve(id, 1, seen)) fails e and e.message.contains(refusal)
    expect cast.what_bo_reads().is_empty()
  })
}

test "the mediator can't overwrite a request for changes unread" {
  play(() => {
    cast = Cast()
    seen = cast.mia_drafts(cast.ann_writes("Shut up!"), "Quieter, please.")
    cast.ann.send(Server.relay.send_back(cast.id, 1, seen, "Too soft."))
    expect cast.mia.send(Server.relay.draft(cast.id, cast.ann_id, 1, seen, "Please?")) fails e
      and e.code == "changed_elsewhere"
  })
}

test "if an approval races a new draft, just one wins, and the new words never cross" {
  play(() => {
    simulate(only: [], () => {
      cast = Cast()
      seen = cast.mia_drafts(cast.ann_writes("Shut up!"), "Quieter, please.")
      racing = [
        cast.ann.new_call(Server.relay.approve(cast.id, 1, seen)),
        cast.mia.new_call(Server.relay.draft(cast.id, cast.ann_id, 1, seen, "I'm sorry.")),
      ]
      won = tasks.map_index(2, i => racing[i].send().status() == 200)
      expect won[0] != won[1]
      expect cast.what_bo_reads() == if won[0] { ["Quieter, please."] } else { [] }
    })
  })
}

test "a message crosses once, even if the server crashes or its disk fails" {
  play(() => {
    cast = Cast()
    approval =
      Server.relay.approve(cast.id, 1, cast.mia_drafts(cast.ann_writes("Shut up!"), "Hush."))
    same_call = cast.ann.with_header("idempotency-key", "approval")
    _ = simulate(() => same_call.post_call(approval))
    same_call.send(approval)
    expect cast.what_bo_reads() == ["Hush."] and cast.stage(1) == :approved("Hush.")
  })
}
