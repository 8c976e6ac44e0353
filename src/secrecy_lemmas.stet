// The steps of the proofs in secrecy.stet. The first shows that access.stet reads the same from two
// States that look alike, and the rest carry that through each list that a query builds.
part of secrecy

spec fn alike_from_seat(a: State, b: State, user: User, seat: Seat) -> Bool {
  look_alike(a, b, user)
    and seat.user_id == user.id
    and a.mediations.row(seat.id) == seat.mediation
    and (not seat.is_mediator or seats.is_mediating(a, user.id, user.role, seat.mediation))
}

proof fn same_reads(a: State, b: State, user: User, seat: Seat) {
  require alike_from_seat(a, b, user, seat)
  claim every resident_id: Text {
    identical(
      access.message_numbers(a, seat, resident_id),
      access.message_numbers(b, seat, resident_id),
    )
  }

  claim every resident_id: Text {
    every number: Int {
      identical(
        access.message(a, seat, resident_id, number),
        access.message(b, seat, resident_id, number),
      )
    }
  }

  claim every resident_id: Text {
    every number: Int {
      identical(
        access.answer(a, seat, number, resident_id),
        access.answer(b, seat, number, resident_id),
      )
    }
  }

  claim every number: Int {
    identical(access.agreed_at(a, seat, number), access.agreed_at(b, seat, number))
  }

  claim every reading: Reading {
    access.read_count(a, seat, reading) == access.read_count(b, seat, reading)
  }
}

proof fn same_waiting(a: State, b: State, user: User, seat: Seat) {
  require alike_from_seat(a, b, user, seat)
  claim identical(waiting.for_seat(a, seat), waiting.for_seat(b, seat))

  prove every resident in mediations.confiding_in(a, seat) {
    identical(waiting.in_thread(a, seat, resident.id), waiting.in_thread(b, seat, resident.id))
  } by {
    same_reads(a, b, user, seat)
  }

  prove every number in access.term_numbers(a, seat) {
    waiting.term_waits(a, seat, number) == waiting.term_waits(b, seat, number)
  } by {
    same_reads(a, b, user, seat)
  }

  prove identical(waiting.in_follow_up(a, seat), waiting.in_follow_up(b, seat)) by {
    same_follow_up(a, b, user, seat)
  }
}

proof fn same_threads(a: State, b: State, user: User, seat: Seat) {
  require alike_from_seat(a, b, user, seat)
  claim every resident: mediations.Resident {
    if threads.thread(a, seat, resident) returns in_a
        and threads.thread(b, seat, resident) returns in_b {
      identical(in_a, in_b)
    }
  }

  same_reads(a, b, user, seat)  // A thread reads messages only through access.stet.
}

proof fn same_terms(a: State, b: State, user: User, seat: Seat) {
  require alike_from_seat(a, b, user, seat)

  spec numbers = access.term_numbers(a, seat)
  claim identical(
    numbers.filter_map(number => terms.listed(a, seat, number)),
    numbers.filter_map(number => terms.listed(b, seat, number)),
  )

  same_reads(a, b, user, seat)

  filter_map_same(
    numbers,
    number => terms.listed(a, seat, number),
    number => terms.listed(b, seat, number),
  )
}

proof fn same_agreement(a: State, b: State, user: User, seat: Seat) {
  require alike_from_seat(a, b, user, seat)
  claim identical(agreement.gather(a, seat), agreement.gather(b, seat))

  same_reads(a, b, user, seat)  // The agreement reads answers only through `agreed_at`.

  filter_map_same(
    access.term_numbers(a, seat),
    number => agreement.agreed_term(a, seat, number),
    number => agreement.agreed_term(b, seat, number),
  )
}

proof fn same_follow_up(a: State, b: State, user: User, seat: Seat) {
  require alike_from_seat(a, b, user, seat)
  claim identical(reports.readable(a, seat), reports.readable(b, seat))
  claim identical(reports.followed_terms(a, seat), reports.followed_terms(b, seat))

  same_made_by(a, b, user, seat, seat.mediation.first_id)
  same_made_by(a, b, user, seat, seat.mediation.second_id)  // Each has a list of their own.
  same_agreement(a, b, user, seat)
}

proof fn same_made_by(a: State, b: State, user: User, seat: Seat, resident_id: Str) {
  require alike_from_seat(a, b, user, seat)
  claim identical(reports.made_by(a, seat, resident_id), reports.made_by(b, seat, resident_id))

  filter_map_same(
    access.report_numbers(a, seat, resident_id),
    number => reports.shown(a, seat, resident_id, number),
    number => reports.shown(b, seat, resident_id, number),
  )
}

proof fn filter_map_same<T: Exact + Owned + Copy>(
  numbers: [Int],
  f: fn(Int) -> T?,
  g: fn(Int) -> T?,
) {
  require every number in numbers { identical(f(number), g(number)) }
  claim identical(numbers.filter_map(f), numbers.filter_map(g))

  if numbers.size > 0 { filter_map_same(numbers[..numbers.size - 1], f, g) }
}
