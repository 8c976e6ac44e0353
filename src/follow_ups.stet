// Following up on a closed mediation's agreement, from when the mediator sets a check-in until she
// ends the follow-up or reopens the mediation.
import calls { Seen }
import server/backend { Tx, User }
import server/jobs
import ./access
import ./agreement
import ./nudges { nudge, nudge_residents }
import ./rows { CheckIn, CheckInDays, Mediation }
import ./seats
import ./state { database, State }
import ./waiting

// Begins a follow-up, or replaces its check-in.
export mutation set_check_in(user: User, edit db: State, edit tx: Tx, id: Text, days: CheckInDays) {
  // Residents are never asked to check in on an agreement that has nothing in it.
  claim if succeeds {
    any number: Int { access.both_accept(old db, id, number) }
  }

  // The new check-in is that many days of 24 hours ahead, whatever stage the old one had reached.
  claim if succeeds {
    db.mediations.row(id)?.check_in is some(set)
      and set.at.ms() == (old tx).now.ms() + days * 86_400_000
      and set.stage is :ahead
  }

  seat = seats.seat(db, user, id)
  seat.check_mediator()
  if seat.mediation.closed_at is none {
    fail calls.invalid("Only a closed mediation can have a check-in.")
  }

  if agreement.gather(db, seat).is_empty() {
    fail calls.invalid("Nothing has been agreed, so there's nothing to check in on.")
  }

  check_in = CheckIn { at: tx.now + 24h * days }
  var mediation = Mediation { ..seat.mediation, check_in }
  if seat.mediation.check_in is none { mediation.follow_up_count += 1 }
  db.mediations.put(id, mediation)
  nudge_residents(edit db, tx, mediation)
}

// `seen` is the check-in's time, so that a late call can't end a newer follow-up.
export mutation end(user: User, edit db: State, edit tx: Tx, id: Text, seen: Seen<Moment>) {
  seat = seats.seat(db, user, id)
  seat.check_mediator()
  seen.check_unchanged(seat.check_followed_up().at)
  db.mediations.put(id, Mediation { ..seat.mediation, check_in: none })
  nudge_residents(edit db, tx, seat.mediation)
}

// Takes each check-in to its next stage as the time comes, until the server stops.
pub fn run_check_ins() {
  jobs.when_due(database, db => db.mediations.times(it => it.check_in), move_on)
}

pub fn move_on(edit db: State, edit tx: Tx, id: Str) {
  mediation = db.mediations.get(id) else panic("a row that's due is there")
  check_in = mediation.check_in else panic("a row that's due has a check-in")
  due_at = check_in.next_stage_at() else panic("a check-in that's due has a next stage")
  if tx.now < due_at { return }  // The clock has been put back, and this will be tried again.

  if check_in.stage is :ahead {
    nudge_residents(edit db, tx, mediation)
  } else {
    remind(edit db, tx, id, mediation.first_id)
    remind(edit db, tx, id, mediation.second_id)
  }

  moved = CheckIn {
    ..check_in,
    stage: if check_in.stage is :ahead { :come } else { :past_reminder },
  }

  db.mediations.put(id, Mediation { ..mediation, check_in: moved })
}

pub fn remind(edit db: State, tx: Tx, id: Str, resident_id: Str) {
  seat = seats.seat_of_resident(db, id, resident_id) else panic("they're one of its residents")
  if waiting.in_follow_up(db, seat).to_report > 0 { nudge(edit db, tx, resident_id) }
}
