// Each of these plays a scene twice, changing only a secret. The outsiders then make every call,
// and the test fails if any reply differs by a byte.
import calls { Seen }
import server/scenarios { Reply, wait }
import server/two_worlds
import ./cast { Cast }
import ./helpers { signed_in }
import ./main { play }
import ./reports
import ./requests

with scenarios

type Step = writing | confiding | drafting | sending_back | withdrawing | holding | asking

fn take_step(cast: Cast, step: Step) -> Reply {
  Cast { id, mia, ann, ann_id, .. } = cast
  seen = Seen<rows.Stage>.of(:drafted("Quieter, please."))
  match step {
    :writing => ann.post_call(Server.threads.write(id, ann_id, "Move out!", :pass_on))
    :confiding => ann.post_call(Server.threads.write(id, ann_id, "I'm afraid.", :keep_private))
    :drafting => mia.post_call(Server.relay.draft(id, ann_id, 1, seen, "Hush."))
    :sending_back => ann.post_call(Server.relay.send_back(id, 1, seen, "Too soft."))
    :withdrawing => ann.post_call(Server.relay.withdraw(id, 1))
    :holding => mia.post_call(Server.relay.hold(id, ann_id, 1, seen, "No."))
    :asking => ann.post_call(Server.requests.ask("Bo smokes."))
  }
}

// He makes each guess at how many messages Ann has.
fn bo_tries_to_close(cast: Cast) {
  for ann_size in 0..=3 {
    sizes = Map<Text, Size>.of([(cast.bo_id, 1), (cast.ann_id, ann_size)], it => it)
    _ = cast.bo.post_call(Server.mediations.close(cast.id, Seen.of([]), sizes))
  }
}

// Bo sends each of a sender's calls, for a draft of his own and for the numbers of Ann's messages.
fn bo_probes(cast: Cast) {
  Cast { id, mia, bo, bo_id, .. } = cast
  seen = Seen<rows.Stage>.of(:drafted("Quieter, please."))
  bo.send(Server.threads.write(id, bo_id, "Nag!", :pass_on))
  mia.send(Server.relay.draft(id, bo_id, 1, Seen.of(:needs_draft), "Quieter, please."))
  for number in 1..=3 {
    _ = bo.post_call(Server.relay.send_back(id, number, seen, "No."))
    _ = bo.post_call(Server.relay.withdraw(id, number))
    _ = bo.post_call(Server.relay.approve(id, number, seen))
  }

  bo_tries_to_close(cast)
  cast.carry(bo, "Nag!", "I will.")
}

test "Bo can't tell what passes between Ann and the staff, even once a later message crosses" {
  set_time_limit(5m)
  step = Step.all[each(0..Step.all.size)]
  two_worlds.run(play, worlds => {
    cast = Cast()
    _ = cast.mia_drafts(cast.ann_writes("Shut up!"), "Quieter, please.")
    _ = worlds.secretly(owner: cast.ann, outsiders: [cast.bo], () => take_step(cast, step))
    cast.carry(cast.ann, "Slob!", "Please wash up.")
    bo_probes(cast)

    // A nudge that's pending in just one world shifts the simulated random numbers, and so Bo's
    // next session token. This lets the nudges go out first.
    wait(10m)
  })
}

test "Bo can't tell that Ann has declined, even by accepting" {
  set_time_limit(5m)
  two_worlds.run(play, worlds => {
    cast = Cast()
    cast.propose("No TV")
    no = Server.terms.answer(cast.id, Seen.of(cast.question(cast.ann, 1)), :declined("Unfair."))
    _ = worlds.secretly(owner: cast.ann, outsiders: [cast.bo], () => cast.ann.post_call(no))
    cast.answer(cast.bo, 1, :accepted)
    bo_tries_to_close(cast)
  })
}

test "Bo can't tell that Ann has accepted, unless he accepts too" {
  set_time_limit(5m)
  two_worlds.run(
    play,
    worlds => {
      cast = Cast()
      cast.propose("No TV")
      yes = Server.terms.answer(cast.id, Seen.of(cast.question(cast.ann, 1)), :accepted)
      _ = worlds.secretly(owner: cast.ann, outsiders: [cast.bo], () => cast.ann.post_call(yes))
      cast.answer(cast.bo, 1, :declined(none))
      bo_tries_to_close(cast)
    },
    except: ["POST /_calls/terms/answer"],
  )
}

// ## Reports

test "neither Bo nor a coordinator can tell that Ann has reported, with or without a mediator" {
  set_time_limit(5m)
  have_roles_changed = each(false, true)
  two_worlds.run(play, worlds => {
    cast = Cast.followed_up()
    if have_roles_changed {
      cast.promote_bo(:mediator)
      cast.befall_mia(:disabled)
    }

    wait(10m)
    report = Server.reports.add(cast.id, 1, "Quiet after ten", :not_working, "TV until 2 AM again")
    outsiders = [copy cast.bo, signed_in("admin")]
    _ = worlds.secretly(owner: cast.ann, outsiders: outsiders, () => cast.ann.post_call(report))
    cast.report(cast.bo, 1, :working)
    _ = cast.bo.post_call(Server.reports.add(cast.id, 3, "No guests", :working))
    wait(10m)
  })
}

test "nor can they tell that her report has finished the check-in" {
  set_time_limit(5m)
  two_worlds.run(play, worlds => {
    var cast = Cast.agreeing()
    cast.close(1)
    wait(25h)
    cast = cast.signed_in_again()
    for number in [1, 2] { cast.report(cast.bo, number, :working) }
    cast.report(cast.ann, 1, :working)
    wait(10m)
    report = Server.reports.add(cast.id, 2, "Wash pans the same day", :working)
    outsiders = [copy cast.bo, signed_in("admin")]
    _ = worlds.secretly(owner: cast.ann, outsiders: outsiders, () => cast.ann.post_call(report))
    wait(10m)
  })
}

// ## A neighbor who has since joined the staff

test "on the staff, Bo still can't tell what Ann has written or answered" {
  set_time_limit(5m)
  role: Role = each(:mediator, :coordinator)
  two_worlds.run(play, worlds => {
    cast = Cast()
    cast.propose("No TV")
    _ = cast.mia_drafts(cast.ann_writes("Shut up!"), "Quieter, please.")
    cast.promote_bo(role)
    _ = worlds.secretly(owner: cast.ann, outsiders: [cast.bo], () => {
      cast.answer(cast.ann, 1, :declined("Unfair."))
      for step in [Step.writing, :confiding, :sending_back] {
        expect take_step(cast, step).status() == 200
      }

      take_step(cast, :withdrawing)
    })

    cast.answer(cast.bo, 1, :accepted)
    cast.carry(cast.ann, "Slob!", "Please wash up.")
    bo_probes(cast)
    wait(10m)
  })
}

test "on the staff, Bo still can't tell that Ann has asked for a mediator" {
  set_time_limit(5m)
  role: Role = each(:mediator, :coordinator)
  two_worlds.run(play, worlds => {
    cast = Cast()
    cast.promote_bo(role)
    _ = worlds.secretly(owner: cast.ann, outsiders: [cast.bo], () => take_step(cast, :asking))
    guess = Seen.of(requests.Request {
      resident_id: cast.ann_id,
      resident: "ann",
      text: "Bo smokes.",
      asked_at: Moment.epoch(),
    })

    _ = cast.bo.post_call(Server.requests.mark_handled(guess))
    _ = cast.bo.post_call(Server.requests.take_up(guess, "Smoke", cast.bo_id))
    bo_tries_to_close(cast)
    wait(10m)
  })
}
