import calls { Seen }
import server/scenarios { checkpoint, kill, set_peer, start, wait }
import ./cast { Cast, each_fate }
import ./helpers { invited, nudged, signed_in }
import ./main { play }
import ./mediations
import ./people
import ./relay
import ./requests
import ./terms
import ./threads

with scenarios

test "each step of a message nudges just whoever is next" {
  play(() => {
    cast = Cast()
    wait(10m)
    var since = checkpoint()
    number = cast.ann_writes("Shut up!")
    expect nudged(since) == ["mia"]

    since = checkpoint()
    seen = cast.mia_drafts(number, "Quieter, please.")
    expect nudged(since) == ["ann"]

    since = checkpoint()
    cast.ann.send(Server.relay.approve(cast.id, number, seen))
    expect nudged(since) == ["bo"]
    for word in ["Shut up", "Quieter", "Noise"] { expect since.places_reached(word).is_empty() }
  })
}

test "none of Ann's private steps nudges Bo, even if he has joined the staff" {
  play(() => {
    cast = Cast()
    Cast { id, mia, ann, ann_id, .. } = cast
    if each(false, true) { cast.promote_bo(:coordinator) }
    seen = cast.mia_drafts(cast.ann_writes("Shut up!"), "Quieter, please.")
    for wording in ["No TV", "No guests"] { cast.propose(wording) }
    cast.answer(cast.bo, 2, :accepted)
    (unanswered, bo_accepts) = (Seen.of(cast.question(ann, 1)), Seen.of(cast.question(ann, 2)))
    (person, call, expected) = [
      (ann, Server.threads.write(id, ann_id, "I'm afraid.", :keep_private), "mia"),
      (mia, Server.threads.write(id, ann_id, "How are you?"), "ann"),
      (ann, Server.relay.send_back(id, 1, seen, "Too soft."), "mia"),
      (ann, Server.relay.withdraw(id, 1), ""),
      (mia, Server.relay.hold(id, ann_id, 1, seen, "No."), "ann"),
      (ann, Server.terms.answer(id, unanswered, :accepted), "mia"),
      (ann, Server.terms.answer(id, bo_accepts, :declined("Unfair.")), "mia"),
    ][each(0..7)]
    wait(10m)
    since = checkpoint()
    person.send(call)
    expect nudged(since).join(" ") == expected
  })
}

test "a former mediator who is now Ann's neighbor isn't emailed when she writes" {
  play(() => {
    cast = Cast()
    cast.mia_falls_out_with(cast.ann_id, each(:resident, :mediator))
    wait(10m)
    since = checkpoint()
    _ = cast.ann_writes("Mia's dog scares me.")
    expect nudged(since).is_empty()
  })
}

test "whatever a resident does, the staff who are emailed are just those who can open the mediation" {
  play(() => {
    cast = Cast()
    Cast { id, ann, ann_id, .. } = cast
    seen = cast.mia_drafts(cast.ann_writes("Shut up!"), "Quieter, please.")
    cast.propose("No TV")
    cast.befall_mia(each_fate())
    (call, is_for_mediator) = [
      (Server.threads.write(id, ann_id, "I'm afraid.", :keep_private), true),
      (Server.threads.write(id, ann_id, "Slob!", :pass_on), true),
      (Server.relay.send_back(id, 1, seen, "Too soft."), true),
      (Server.terms.answer(id, Seen.of(cast.question(ann, 1)), :accepted), true),
      (Server.relay.approve(id, 1, seen), false),
      (Server.relay.withdraw(id, 1), false),
    ][each(0..6)]
    wait(10m)
    since = checkpoint()
    ann.send(call)
    emailed = nudged(since)
    for (name, person) in [("admin", signed_in("admin")), ("mia", cast.mia)] {
      can_open = person.post_call(Server.mediations.one(id)).status() == 200
      expect emailed.has(name) == (is_for_mediator and can_open)
    }
  })
}

test "a burst of terms makes one email each, even across a restart, and an answer nudges only the mediator" {
  play(() => {
    cast = Cast()
    wait(10m)
    var since = checkpoint()
    for wording in ["One", "Two", "Three"] {
      cast.propose(wording)
      wait(1m)
    }

    kill()
    start([])
    expect nudged(since) == ["ann", "bo"]

    since = checkpoint()
    cast.answer(cast.ann, 1, :declined(none))
    expect nudged(since) == ["mia"]
  })
}

test "a request nudges the staff, apart from any who have left" {
  play(() => {
    cast = Cast()
    cast.befall_mia(:disabled)
    wait(10m)
    since = checkpoint()
    cast.ann.send(Server.requests.ask("The smoke"))
    expect nudged(since) == ["admin"]
  })
}

test "a request doesn't nudge a neighbor who has joined the staff" {
  play(() => {
    cast = Cast()
    cast.promote_bo(each(:mediator, :coordinator))
    wait(10m)
    since = checkpoint()
    cast.ann.send(Server.requests.ask("Bo smokes."))
    expect nudged(since) == ["admin", "mia"]
  })
}

test "a neighbor is nudged when a term enters or leaves the agreement" {
  play(() => {
    cast = Cast()
    cast.propose("No TV")
    cast.answer(cast.bo, 1, :accepted)
    wait(10m)
    for choice in [rows.Choice.accepted, :declined(none)] {
      since = checkpoint()
      cast.answer(cast.ann, 1, choice)
      expect nudged(since) == ["bo", "mia"]
    }
  })
}

// ## A lost mediator

test "each coordinator gets one email when mediations lose their mediator, and nobody else does" {
  play(() => {
    (cast, _, _) = (Cast(), invited("cora", :coordinator), invited("max", :mediator))
    _ = cast.mia.send(Server.mediations.open("Parking", cast.ann_id, cast.bo_id))
    cast.promote_bo(:coordinator)
    wait(10m)
    since = checkpoint()
    cast.befall_mia(each(:disabled, :demoted))
    _ = cast.ann_writes("Shut up!")
    expect nudged(since) == ["admin"]
    expect since.outgoing_calls("MAIL cora@example.com").size == 1
    expect since.outgoing_calls("MAIL").size == 2
  })
}

test "a change to an account emails the coordinator just when a mediation newly needs a mediator" {
  set_time_limit(2m)
  play(() => {
    (cast, coordinator) = (Cast(), signed_in("admin"))
    cast.propose("No TV")
    cast.both_accept(1)
    if each(false, true) { cast.close(each(none, some(14))) }
    cast.befall_mia(each_fate())
    wait(10m)
    (since, before) = (checkpoint(), coordinator.send(Server.mediations.stranded_ids()))
    coordinator.send(
      [
        Server.people.set_disabled(cast.mia_id, true),
        Server.people.set_disabled(cast.mia_id, false),
        Server.people.set_role(cast.mia_id, :resident),
        Server.people.set_role(cast.mia_id, :mediator),
        Server.people.set_disabled(cast.ann_id, true),
      ][each(0..5)]
    )
    is_newly_lost = coordinator.send(Server.mediations.stranded_ids()).any(id => not before.has(id))
    expect nudged(since).join(" ") == if is_newly_lost { "admin" } else { "" }
  })
}

// ## The log

const late_warning = "the oldest pending item"

test "an email goes out after five minutes, with no warning in the log" {
  play(() => {
    cast = Cast()
    wait(10m)
    since = checkpoint()
    _ = cast.ann_writes("Shut up!")
    wait(295s)
    expect since.outgoing_calls("MAIL").is_empty()
    wait(10s)
    expect since.outgoing_calls("MAIL mia@example.com").size == 1
    expect nudged(since) == ["mia"]
    expect not since.was_logged(late_warning)
  })
}

test "the log does warn while the relay is down, and one email comes once it's back" {
  play(() => {
    cast = Cast()
    wait(10m)
    since = checkpoint()
    set_peer("smtp", :down)
    for _ in 0..3 {
      _ = cast.ann_writes("Shut up!")
      wait(5m)
    }

    expect since.was_logged(late_warning)
    set_peer("smtp", :ok)
    wait(10m)
    expect nudged(since) == ["mia"]
  })
}
