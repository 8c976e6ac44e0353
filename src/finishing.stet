// Proofs about when a check-in is shown as finished. Nothing calls these functions.
part of reports

import ./waiting

// ## What the owner means

// When a resident made the report that has this number, if it's on this term and counts toward the
// check-in.
spec fn counted_at(db: State, id: Str, resident_id: Str, term_number: Int, number: Int) -> Moment? {
  mediation = try db.mediations.row(id)
  check_in = try mediation.check_in
  report = try access.saved_report(db, (id, resident_id, number))
  counts = check_in.stage is not :ahead
    and report.follow_up == mediation.follow_up_count
    and report.term_number == term_number
    and report.wording == db.terms.row((id, term_number))?.wording
    and report.reported_at >= check_in.at
  if counts { report.reported_at } else { none }
}

// The time of the first that counts, among their first `count` reports.
spec fn first_counted(
  db: State,
  id: Str,
  resident_id: Str,
  term_number: Int,
  count: Int,
) -> Moment? {
  claim (result is none)
    == every number in 1..=count { counted_at(db, id, resident_id, term_number, number) is none }

  if count <= 0 { return none }
  earlier = first_counted(db, id, resident_id, term_number, count - 1)
  if earlier is none { counted_at(db, id, resident_id, term_number, count) } else { earlier }
}

spec fn checked_in(db: State, id: Str, resident_id: Str, term_number: Int) -> Moment? {
  first_counted(db, id, resident_id, term_number, db.reports.count_under((id, resident_id)))
}

// The mediator waits for both residents, and a resident only for themselves.
spec fn is_wanted(db: State, seat: Seat, resident_id: Str, term_number: Int) -> Bool {
  access.both_accept(db, seat.id, term_number)
    and seat.mediation.has_resident(resident_id)
    and (seat.is_mediator or resident_id == seat.user_id)
}

// Every report that's wanted had come by `time`, and one of them came just then.
spec fn is_finished_at(db: State, seat: Seat, time: Moment) -> Bool {
  have_all_come = every resident_id: Text {
    every term_number: Int {
      if is_wanted(db, seat, resident_id, term_number) {
        checked_in(db, seat.id, resident_id, term_number) is some(at) and at <= time
      }
    }
  }

  have_all_come and any resident_id: Text {
    any term_number: Int {
      is_wanted(db, seat, resident_id, term_number)
        and checked_in(db, seat.id, resident_id, term_number) == time
    }
  }
}

// ## What's sent

// The proofs below are about `in_follow_up`, which is what each card and screen is sent.
pub proof fn is_what_is_sent(db: State, user: User, id: Text) {
  claim if mediations.one(user, db, id) returns screen and seats.seat(db, user, id) returns seat {
    screen.waiting.follow_up == waiting.in_follow_up(db, seat)
  }

  claim if mediations.mine(user, db) returns cards {
    every card in cards {
      any seat in seats.seats(db, user) {
        seat.id == card.id and card.waiting.follow_up == waiting.in_follow_up(db, seat)
      }
    }
  }
}

// A card or a screen is told that a check-in is finished just when it is, and with the right time.
pub proof fn finishes_on_time(db: State, seat: Seat, time: Moment) {
  require db.mediations.row(seat.id) == seat.mediation
  claim if waiting.in_follow_up(db, seat) returns sent {
    (sent.finished_at == time) == is_finished_at(db, seat, time)
  }

  if followed_terms(db, seat) returns terms {
    standings_are_wanted(db, seat, terms)
    finished_with_last(terms)
    prove if finished_at(terms) == time { is_finished_at(db, seat, time) }
    prove if is_finished_at(db, seat, time) { finished_at(terms) == time }
  }
}

// Nobody is told both that it's finished, and that they have a term to report on.
pub proof fn leaves_nothing(db: State, seat: Seat) {
  claim if waiting.in_follow_up(db, seat) returns sent {
    sent.finished_at is none or sent.to_report == 0
  }
}

// `b` is a later State of the same check-in. It may have any more reports, dated at any time, and
// another mediator. `State.rules` keeps the rest as it is.
spec fn goes_on(a: State, b: State, id: Str) -> Bool {
  (some(was), some(now)) = (a.mediations.row(id), b.mediations.row(id)) else return false
  now.first_id == was.first_id
    and now.second_id == was.second_id
    and now.follow_up_count == was.follow_up_count
    and now.check_in?.at == was.check_in?.at
    and now.check_in?.stage is not some(:ahead)
    and every number: Int {
      a.terms.row((id, number)) == b.terms.row((id, number))
        and access.both_accept(a, id, number) == access.both_accept(b, id, number)
    }
    and every resident_id: Text {
      count = a.reports.count_under((id, resident_id))
      count <= b.reports.count_under((id, resident_id)) and every number in 1..=count {
        access.saved_report(a, (id, resident_id, number))
          == access.saved_report(b, (id, resident_id, number))
      }
    }
}

// A finished check-in stays finished, with the same time, for each resident and for whoever
// mediates.
pub proof fn stays_finished(a: State, b: State, seat: Seat, later: Seat, time: Moment) {
  require a.mediations.row(seat.id) == seat.mediation
    and b.mediations.row(seat.id) == later.mediation
  require later.id == seat.id and later.is_mediator == seat.is_mediator
  require seat.is_mediator or later.user_id == seat.user_id
  require goes_on(a, b, seat.id)
  claim if waiting.in_follow_up(a, seat) returns before
      and waiting.in_follow_up(b, later) returns after
      and before.finished_at == time {
    after.finished_at == time
  }

  finishes_on_time(a, seat, time)
  finishes_on_time(b, later, time)
  prove every resident_id: Text {
    every term_number: Int {
      if checked_in(a, seat.id, resident_id, term_number) is some(at) {
        checked_in(b, seat.id, resident_id, term_number) == at
      }
    }
  } by {
    if seat.mediation.check_in?.stage is not some(:ahead) {
      first_stays(
        a,
        b,
        seat.id,
        resident_id,
        term_number,
        b.reports.count_under((seat.id, resident_id)),
      )
    }
  }
}

// ## The steps

proof fn first_stays(a: State, b: State, id: Str, resident_id: Str, term_number: Int, count: Int) {
  require goes_on(a, b, id) and a.mediations.row(id)?.check_in?.stage is not some(:ahead)

  spec in_a = first_counted(
    a,
    id,
    resident_id,
    term_number,
    min(count, a.reports.count_under((id, resident_id))),
  )
  claim if in_a is not none or count <= a.reports.count_under((id, resident_id)) {
    first_counted(b, id, resident_id, term_number, count) == in_a
  }

  if count > 0 { first_stays(a, b, id, resident_id, term_number, count - 1) }
}

proof fn standings_are_wanted(db: State, seat: Seat, terms: [FollowedTerm]) {
  require db.mediations.row(seat.id) == seat.mediation
  require followed_terms(db, seat) returns _ and identical(followed_terms(db, seat), terms)
  claim every followed in terms {
    every theirs in followed.standings {
      is_wanted(db, seat, theirs.resident.id, followed.term.number)
        and theirs.checked_in_at
          == checked_in(db, seat.id, theirs.resident.id, followed.term.number)
        and theirs.is_awaited
          == (seat.mediation.check_in?.stage is not some(:ahead) and theirs.checked_in_at is none)
    }
  }

  claim every resident_id: Text {
    every term_number: Int {
      if seat.mediation.check_in is not none and is_wanted(db, seat, resident_id, term_number) {
        any followed in terms {
          followed.term.number == term_number
            and any theirs in followed.standings { theirs.resident.id == resident_id }
        }
      }
    }
  }

  if seat.mediation.check_in is not none and readable(db, seat) returns all {
    prove every term_number: Int {
      if access.both_accept(db, seat.id, term_number) {
        any term in agreement.gather(db, seat) { term.number == term_number }
      }
    }

    prove every resident_id: Text {
      if seat.is_trusted_by(resident_id) {
        any resident in mediations.confiding_in(db, seat) { resident.id == resident_id }
      }
    }

    prove every term in agreement.gather(db, seat) {
      every resident in mediations.confiding_in(db, seat) {
        standing(seat, term, resident, all).checked_in_at
          == checked_in(db, seat.id, resident.id, term.number)
      }
    } by {
      standing_is_first(db, seat, term, resident, all)
    }
  }
}

proof fn finished_with_last(terms: [FollowedTerm]) {
  claim if finished_at(terms) is some(time) {
    every followed in terms {
      every theirs in followed.standings {
        not theirs.is_awaited and if theirs.checked_in_at is some(at) { at <= time }
      }
    }
  }

  claim if finished_at(terms) is some(time) {
    any followed in terms {
      any theirs in followed.standings { theirs.checked_in_at == time }
    }
  }

  claim if finished_at(terms) is none {
    (any followed in terms {
      any theirs in followed.standings { theirs.is_awaited }
    })
      or every followed in terms {
        every theirs in followed.standings { theirs.checked_in_at is none }
      }
  }
}

proof fn standing_is_first(
  db: State,
  seat: Seat,
  term: AgreedTerm,
  resident: Resident,
  all: [ShownReport],
) {
  require db.mediations.row(seat.id) == seat.mediation and seat.is_trusted_by(resident.id)
  require db.terms.row((seat.id, term.number))?.wording == term.wording
  require readable(db, seat) returns _ and identical(readable(db, seat), all)
  claim standing(seat, term, resident, all).checked_in_at
    == checked_in(db, seat.id, resident.id, term.number)

  if seat.mediation.check_in is some(check_in) and check_in.stage is not :ahead {
    firsts = made_by(db, seat, seat.mediation.first_id)
    seconds = made_by(db, seat, seat.mediation.second_id)
    first_is_counted(
      db,
      seat,
      term,
      resident.id,
      check_in,
      access.report_numbers(db, seat, resident.id),
    )
    first_of_joined(all, firsts, seconds, seat, term, resident.id, check_in.at)
  }
}

proof fn first_is_counted(
  db: State,
  seat: Seat,
  term: AgreedTerm,
  resident_id: Str,
  check_in: CheckIn,
  numbers: [Int],
) {
  require db.mediations.row(seat.id) == seat.mediation and seat.is_trusted_by(resident_id)
  require db.terms.row((seat.id, term.number))?.wording == term.wording
  require seat.mediation.check_in == check_in and check_in.stage is not :ahead
  require every index, number in numbers { number == index + 1 }

  spec made = numbers.filter_map(number => shown(db, seat, resident_id, number))
  claim first_since(made, seat, term, resident_id, check_in.at)
    == first_counted(db, seat.id, resident_id, term.number, numbers.size)

  if numbers.size > 0 {
    earlier = numbers[..numbers.size - 1]
    first_is_counted(db, seat, term, resident_id, check_in, earlier)
    if shown(db, seat, resident_id, numbers.size) is some(last) {
      first_of_joined(
        made,
        earlier.filter_map(number => shown(db, seat, resident_id, number)),
        [last],
        seat,
        term,
        resident_id,
        check_in.at,
      )
    }
  }
}

proof fn first_of_joined(
  all: [ShownReport],
  front: [ShownReport],
  back: [ShownReport],
  seat: Seat,
  term: AgreedTerm,
  resident_id: Str,
  since: Moment,
) {
  require identical(all, front + back)

  spec in_front = first_since(front, seat, term, resident_id, since)
  claim first_since(all, seat, term, resident_id, since)
    == if in_front is none { first_since(back, seat, term, resident_id, since) } else { in_front }
}
