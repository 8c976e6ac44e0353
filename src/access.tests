import calls { Edit, Seen }
import server/access_test { Customer }
import server/scenarios { Reply, TestClient, anonymous }
import server/two_worlds
import ./agreement
import ./cast { Cast }
import ./follow_ups
import ./helpers { invited, signed_in }
import ./main { play }
import ./mediations
import ./people
import ./relay
import ./reports
import ./requests
import ./rows { Note, Stage, Wording, Words }
import ./terms { Proposal, Question }
import ./threads
import ./waiting

// This fails if a user can see or change what's another's, or use what's only for staff. It finds
// each export by itself.
test "each route keeps users apart" with scenarios {
  set_time_limit(5m)
  access_test.run(play, set_up_users, [:shared("/_calls/reset/*")])
}

test "only staff can tell what a member's email address is" with scenarios {
  set_time_limit(5m)
  two_worlds.run(play, worlds => {
    (admin, (bo, _)) = (signed_in("admin"), invited("bo"))
    _ = worlds.secretly_either(
      owner: admin,
      outsiders: [bo, anonymous()],
      () => admin.post_call(Server.people.invite("Ann", "ann@example.com", :resident)),
      () => admin.post_call(Server.people.invite("Ann", "amy@example.com", :resident)),
    )
  })
}

// The first test lets staff see everything, so these two try the people whom it leaves out.
test "staff who aren't its mediator get nothing from a mediation" with scenarios {
  play(() => {
    cast = under_way(Cast(), "ours")
    for stranger in [invited("max", :mediator).0, signed_in("admin"), invited("cy").0] {
      for reply in mediator_calls(cast, stranger)
          + resident_calls(cast, stranger)
          + common_calls(cast, stranger) {
        expect reply.contains("That isn't one of your mediations.")
      }
    }
  })
}

test "a resident can't do the mediator's part, nor the mediator a resident's" with scenarios {
  play(() => {
    cast = under_way(Cast(), "ours")
    for reply in mediator_calls(cast, cast.ann) + mediator_calls(cast, cast.bo) {
      expect reply.contains("Only the mediator can do that.")
    }

    for reply in resident_calls(cast, cast.mia) {
      expect reply.contains("Residents have to decide that for themselves.")
    }
  })
}

const draft: Stage = :drafted("We have to talk.")
const proposal = Proposal { number: 2, wording: "No TV", revision: 1 }

fn mediator_calls(cast: Cast, caller: TestClient) -> List<Reply> {
  [
    caller.post_call(Server.relay.draft(cast.id, cast.ann_id, 2, Seen.of(draft), "Hush.")),
    caller.post_call(Server.relay.hold(cast.id, cast.ann_id, 2, Seen.of(draft), "No.")),
    caller.post_call(Server.terms.propose(cast.id, "No guests")),
    caller.post_call(Server.terms.reword(cast.id, 2, Edit.of("No TV", "No radio"))),
    caller.post_call(Server.terms.remove(cast.id, Seen.of(proposal))),
    caller.post_call(Server.mediations.close(cast.id, Seen.of([]), Map())),
    caller.post_call(Server.mediations.reopen(cast.id)),
    caller.post_call(Server.follow_ups.set_check_in(cast.id, 14)),
    caller.post_call(Server.follow_ups.end(cast.id, Seen.of(Moment.epoch()))),
    caller.post_call(Server.waiting.mark_reports_read(cast.id, 1)),
  ]
}

fn resident_calls(cast: Cast, caller: TestClient) -> List<Reply> {
  question = Seen.of(Question { proposal, choice: none })
  [
    caller.post_call(Server.relay.approve(cast.id, 2, Seen.of(draft))),
    caller.post_call(Server.relay.send_back(cast.id, 2, Seen.of(draft), "No.")),
    caller.post_call(Server.relay.withdraw(cast.id, 2)),
    caller.post_call(Server.terms.answer(cast.id, question, :accepted)),
    caller.post_call(Server.reports.add(cast.id, 2, "No TV", :working)),
  ]
}

fn common_calls(cast: Cast, caller: TestClient) -> List<Reply> {
  [
    caller.post_call(Server.mediations.one(cast.id)),
    caller.post_call(Server.threads.list(cast.id)),
    caller.post_call(Server.threads.write(cast.id, cast.ann_id, "Hello.")),
    caller.post_call(Server.relay.crossed(cast.id)),
    caller.post_call(Server.terms.list(cast.id)),
    caller.post_call(Server.agreement.terms(cast.id)),
    caller.post_call(Server.reports.list(cast.id)),
    caller.post_call(Server.waiting.mark_read(cast.id, none, 1)),
  ]
}

// Gives a mediation one of each kind of row. A leak is recognized by the `name` in its text.
fn under_way(cast: Cast, name: Str) -> Cast {
  cast.carry(cast.ann, "Shut up, {name}!", Words.of("Quieter, {name}.") else never)
  seen = cast.mia_drafts(cast.ann_writes("Move out, {name}!"), "Let's talk, {name}.")
  cast.ann.send(Server.relay.send_back(cast.id, 2, seen, "Too soft, {name}."))
  _ = cast.mia_drafts(2, "We have to talk.")
  cast.propose("Quiet after ten, {name}")
  cast.both_accept(1)
  cast.propose("No TV")
  cast.ann.send(Server.requests.ask("Bo smokes, {name}."))
  cast
}

// List what a lower role may use after `except`, so that a route that's added later is refused too.
const only_for_coordinators = """
  /_calls/oversight/* /_calls/people/* except /_calls/people/list /_calls/people/invite
  /_calls/people/withdraw /_calls/people/set_disabled /_calls/people/rename
  """

const only_for_staff: [Str] = [
  "people/*", "oversight/*", "requests/list", "requests/take_up", "requests/mark_handled",
  "mediations/open", "mediations/close", "mediations/reopen", "relay/draft", "relay/hold",
  "terms/propose", "terms/reword", "terms/remove", "follow_ups/*", "waiting/mark_reports_read",
]

// A customer here is one mediation's people. Two of them share a server.
fn set_up_users(name: Str) -> Customer {
  (coordinator, (signed_out, _)) = (signed_in("admin"), invited("old-{name}"))
  expect signed_out.post("/_calls/sign_out", "").status() == 204
  ((ann, ann_id), (bo, bo_id)) = (invited("ann-{name}"), invited("bo-{name}"))
  ((mia, mia_id), (leaver, leaver_id)) =
    (invited("mia-{name}", :mediator), invited("left-{name}", :mediator))
  id = mia.send(Server.mediations.open("Noise, {name}", ann_id, bo_id))
  cast = under_way(Cast { id, mia, ann, bo, mia_id, ann_id, bo_id }, name)

  followed_up = cast.with_another("The kitchen, {name}")
  followed_up.close(14)
  followed_up.end_follow_up()
  mia.send(Server.follow_ups.set_check_in(followed_up.id, 30))
  followed_up.report(ann, 1, :partly, note: Note.of("Greasy pans, {name}."))
  _ = ann.send(Server.reports.list(followed_up.id))

  (absent, absent_id) = invited("away-{name}", :mediator)
  _ = absent.send(Server.mediations.open("The dog, {name}", ann_id, bo_id))
  coordinator.send(Server.people.set_disabled(absent_id, true))

  // The test can't make these calls up by itself, so they're here for it to copy.
  coordinator.send(Server.people.set_role(invited("boss-{name}").1, :coordinator))
  old_id = leaver.send(Server.mediations.open("Parking, {name}", ann_id, bo_id))
  leaver.send(Server.mediations.close(old_id, Seen.of([]), Map()))
  coordinator.send(Cast { ..cast, id: old_id }.handover(mia_id, from_id: leaver_id))
  mia.send(Server.relay.draft(cast.id, ann_id, 2, Seen.of(draft), "Can we talk, {name}?"))
  threat = cast.ann_writes("You'll be sorry, {name}.")
  mia.send(Server.relay.hold(cast.id, ann_id, threat, Seen.of(:needs_draft), "No, {name}."))
  Customer {
    people: [ann, bo],
    staff: [copy mia, copy coordinator],
    staff_only: only_for_staff.map(route => "/_calls/{route}"),
    refused: [(signed_out, "/_calls/account/me"), (mia, only_for_coordinators)],
    leavers: [(leaver, coordinator.new_call(Server.people.set_disabled(leaver_id, true)))],
  }
}
