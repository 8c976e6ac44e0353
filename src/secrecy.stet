// Proofs that nobody's screens depend on a secret that isn't theirs, whatever their role. Each runs
// a query on two States that differ only in such secrets, and compares the replies. Nothing calls
// these functions. secrecy.tests tries the same on the whole server.
part secrecy_lemmas

import server/backend { User }
import ./access { Seat }
import ./agreement
import ./mediations
import ./relay
import ./roles { Role }
import ./rows { AnswerKey, MessageKey, ReadKey }
import ./state { State }
import ./terms
import ./threads
import ./waiting

// ## What someone may know

// The two States agree on all that the user may know. In everything else, they can differ in any
// way.
spec fn look_alike(a: State, b: State, user: User) -> Bool {
  identical(a.names, b.names)
    and identical(a.mediations, b.mediations)
    and identical(a.deliveries, b.deliveries)
    and identical(a.terms, b.terms)
    and same_messages(a, b, user)
    and same_answers(a, b, user)
    and same_reading(a, b, user)
}

// This doesn't ask for a Seat, or a mistake there would change the rule along with the code.
spec fn may_know(db: State, user: User, id: Str, resident_id: Str) -> Bool {
  user.id == resident_id
    or (db.mediations.row(id)?.mediator_id == user.id and user.role >= Role.mediator.rank())
}

spec fn same_messages(a: State, b: State, user: User) -> Bool {
  every key: MessageKey {
    if may_know(a, user, key.0, key.1) { identical(a.messages.row(key), b.messages.row(key)) }
  }
    and every thread: (Text, Text) {
      if may_know(a, user, thread.0, thread.1) {
        a.messages.count_in(:under(thread)) == b.messages.count_in(:under(thread))
      }
    }
}

// A neighbor's answer is known only while its term is in the agreement.
spec fn same_answers(a: State, b: State, user: User) -> Bool {
  every key: AnswerKey {
    (id, number, resident_id) = key
    is_agreed = access.both_accept(a, id, number) or access.both_accept(b, id, number)
    if is_agreed or may_know(a, user, id, resident_id) {
      identical(a.answers.row(key), b.answers.row(key))
    }
  }
}

spec fn same_reading(a: State, b: State, user: User) -> Bool {
  every key: ReadKey {
    if key.1 == user.id { a.read_counts.row(key) == b.read_counts.row(key) }
  }
}

// ## No query shows any more

// A refusal could give a secret away too, so it's compared like any reply.
type Outcome<T, E> = replied(T) | refused(E)

fn outcome<T: Owned, E: Owned>(db: State, ask: fn(State) -> T fails E) -> Outcome<T, E> {
  :replied(ask(db) catch refusal { return :refused(refusal) })
}

fn same_outcome<T: Owned + Copy, E: Owned + Copy>(
  a: State,
  b: State,
  ask: fn(State) -> T fails E,
) -> ProofOnly<Bool> {
  (in_a, in_b) = (outcome(a, ask), outcome(b, ask))
  proof_only(identical(in_a, in_b))
}

pub fn hidden_from_home(a: State, b: State, user: User) -> ProofOnly<Bool> fails nothing {
  proved require look_alike(a, b, user)
  claim result

  seats = access.seats(a, user)
  prove every seat in seats {
    if waiting.for_seat(a, seat) returns in_a and waiting.for_seat(b, seat) returns in_b {
      identical(in_a, in_b)
    }
  } by {
    same_waiting(a, b, user, seat)
  }

  same_outcome(a, b, db => mediations.mine(user, db))
}

pub fn hidden_from_overview(a: State, b: State, user: User, id: Text) -> ProofOnly<Bool>
    fails nothing {
  proved require look_alike(a, b, user)
  claim result

  proof if access.seat(a, user, id) returns seat { same_waiting(a, b, user, seat) }
  same_outcome(a, b, db => mediations.one(user, db, id))
}

pub fn hidden_from_threads(a: State, b: State, user: User, id: Text) -> ProofOnly<Bool>
    fails nothing {
  proved require look_alike(a, b, user)
  claim result

  proof if access.seat(a, user, id) returns seat { same_reads(a, b, user, seat) }
  same_outcome(a, b, db => threads.list(user, db, id))
}

pub fn hidden_from_crossed(a: State, b: State, user: User, id: Text) -> ProofOnly<Bool>
    fails nothing {
  proved require look_alike(a, b, user)
  claim result

  same_outcome(a, b, db => relay.crossed(user, db, id))
}

pub fn hidden_from_terms(a: State, b: State, user: User, id: Text) -> ProofOnly<Bool>
    fails nothing {
  proved require look_alike(a, b, user)
  claim result

  proof if access.seat(a, user, id) returns seat { same_terms(a, b, user, seat) }
  same_outcome(a, b, db => terms.list(user, db, id))
}

pub fn hidden_from_agreement(a: State, b: State, user: User, id: Text) -> ProofOnly<Bool>
    fails nothing {
  proved require look_alike(a, b, user)
  claim result

  proof if access.seat(a, user, id) returns seat { same_agreement(a, b, user, seat) }
  same_outcome(a, b, db => agreement.terms(user, db, id))
}
