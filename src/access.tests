import server/access_test { Customer }
import server/scenarios { anonymous }
import server/two_worlds
import ./account { signed_in }
import ./cast { Cast }
import ./rows { Words }
import ./main { play }
import ./people { invited }
import ./mediations
import ./relay

// This fails if a user can see or change what's another's, or use what's only for staff. It finds
// each export by itself.
test "each route keeps users apart" with scenarios {
  set_time_limit(5m)
  access_test.run(play, set_up_users, [:shared("/_calls/reset/*")])
}

// The test above lets a `:shared` route send anything. This one plays a scene twice, changing only
// a secret, and fails if any route then sends an outsider something different. Copy it for each
// thing that your app hides, such as a private title or a bid.
test "only staff can tell what a member's email address is" with scenarios {
  set_time_limit(5m)
  two_worlds.run(play, worlds => {
    (admin, (bo, _)) = (signed_in("admin"), invited("bo"))
    _ = worlds.secretly_either(
      owner: admin,
      outsiders: [bo, anonymous()],
      () => admin.post_call(Server.people.invite("Ann", "ann@example.com", :resident)),
      () => admin.post_call(Server.people.invite("Ann", "amy@example.com", :resident)),
    )
  })
}

// List what a lower role may use after `except`, so that a route that's added later is refused too.
const only_for_coordinators = """
  /_calls/oversight/* /_calls/people/* except /_calls/people/list /_calls/people/invite /_calls/people/withdraw
  /_calls/people/set_disabled /_calls/people/rename
  """

// A customer here is one mediation's people. Two of them share a server.
fn set_up_users(name: Str) -> Customer {
  (coordinator, (signed_out, _)) = (signed_in("admin"), invited("old-{name}"))
  expect signed_out.post("/_calls/sign_out", "").status() == 204
  ((ann, ann_id), (bo, bo_id)) = (invited("ann-{name}"), invited("bo-{name}"))
  ((mia, mia_id), (leaver, leaver_id)) =
    (invited("mia-{name}", :mediator), invited("left-{name}", :mediator))
  _ = leaver.send(Server.mediations.open("Parking, {name}", ann_id, bo_id))
  id = mia.send(Server.mediations.open("Noise, {name}", ann_id, bo_id))
  cast = Cast { id, mia, ann, bo, mia_id, ann_id, bo_id }
  cast.carry(ann, "Shut up, {name}!", Words.of("Quieter, {name}.") else never)
  seen = cast.mia_drafts(cast.ann_writes("Move out, {name}!"), "Let's talk, {name}.")
  ann.send(Server.relay.send_back(id, 2, seen, "Too soft, {name}."))
  _ = cast.mia_drafts(2, "We have to talk, {name}.")
  Customer {
    people: [ann, bo],
    staff: [copy coordinator, copy mia],
    staff_only: [
      "/_calls/people/*", "/_calls/oversight/*", "/_calls/requests/list",
      "/_calls/requests/take_up", "/_calls/requests/mark_handled", "/_calls/mediations/open",
      "/_calls/relay/draft", "/_calls/relay/hold",
    ],
    refused: [(signed_out, "/_calls/account/me"), (mia, only_for_coordinators)],
    leavers: [(leaver, coordinator.new_call(Server.people.set_disabled(leaver_id, true)))],
  }
}
