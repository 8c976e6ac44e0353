// Following up on a closed mediation's agreement, from when the mediator sets a check-in until she
// ends the follow-up or reopens the mediation.
import calls { Seen }
import server/backend { Tx, User }
import ./access
import ./agreement
import ./rows { CheckIn, CheckInDays, Mediation }
import ./state { State }

// Begins a follow-up, or replaces its check-in.
export mutation set_check_in(user: User, edit db: State, edit tx: Tx, id: Text, days: CheckInDays) {
  seat = access.seat(db, user, id)
  seat.check_mediator()
  if seat.mediation.closed_at is none {
    fail calls.invalid("Only a closed mediation can have a check-in.")
  }

  if agreement.gather(db, seat).is_empty() {
    fail calls.invalid("Nothing has been agreed, so there's nothing to check in on.")
  }

  check_in = CheckIn { at: tx.now + 24h * days }
  var mediation = Mediation { ..seat.mediation, check_in }
  if seat.mediation.check_in is none { mediation.follow_up_count += 1 }
  db.mediations.put(id, mediation)
}

// `seen` is the check-in's time, so that a late call can't end a newer follow-up.
export mutation end(user: User, edit db: State, id: Text, seen: Seen<Moment>) {
  seat = access.seat(db, user, id)
  seat.check_mediator()
  seen.check_unchanged(seat.check_followed_up().at)
  db.mediations.put(id, Mediation { ..seat.mediation, check_in: none })
}
