// The agreement isn't saved. It's gathered from the answers each time, so it can't fall behind
// them.
import server/backend { User }
import ./access
import ./seats { Seat }
import ./state { State }

pub data AgreedTerm { key number: Int, wording: Text, agreed_at: Moment }

pub fn agreed_term(db: State, seat: Seat, number: Int) -> AgreedTerm? {
  term = try access.term(db, seat, number)
  AgreedTerm { number, wording: term.wording, agreed_at: try access.agreed_at(db, seat, number) }
}

pub fn gather(db: State, seat: Seat) -> List<AgreedTerm> {
  access.term_numbers(db, seat).filter_map(number => agreed_term(db, seat, number))
}

export query terms(user: User, db: State, id: Text) -> List<AgreedTerm> {
  // A term appears only while both residents accept its current wording.
  claim if succeeds {
    every shown in result {
      db.terms.row((id, shown.number))?.wording == shown.wording
        and access.both_accept(db, id, shown.number)
    }
  }

  // And none that they both accept is left out.
  claim if succeeds {
    every number: Int {
      if access.both_accept(db, id, number) {
        any shown in result { shown.number == number }
      }
    }
  }

  gather(db, seats.seat(db, user, id))
}
