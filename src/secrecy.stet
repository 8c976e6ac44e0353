// Proofs that a resident's private thread makes no difference to what their neighbor is sent. Each
// runs a query, adds or replaces a message with any other at all, and runs the query again. That
// covers originals, drafts and their stages. Nothing calls these functions. The other queries, and
// the other secrets, are tested in secrecy.tests.
import server/backend { User }
import server/private_rows { Private }
import ./agreement
import ./mediations
import ./relay
import ./rows { Message, MessageKey }
import ./state { State }
import ./terms
import ./threads

pub data Secret { key: MessageKey, message: Private<Message> }

// A refusal could give a secret away too, so it's compared like any reply.
type Outcome<T, E> = replied(T) | refused(E)

fn outcome<T: Owned, E: Owned>(db: State, ask: fn(State) -> T fails E) -> Outcome<T, E> {
  :replied(ask(db) catch refusal { return :refused(refusal) })
}

fn hides<T: Owned + Copy, E: Owned + Copy>(
  edit db: State,
  user: User,
  id: Str,
  secret: Secret,
  ask: fn(State) -> T fails E,
) -> ProofOnly<Bool> {
  (_, resident_id, _) = secret.key
  may_know = user.id == resident_id or db.mediations.get(id)?.mediator_id == user.id
  if may_know { return proof_only(true) }

  before = outcome(db, ask)
  db.messages.put(secret.key, secret.message)
  after = outcome(db, ask)
  proof_only(identical(before, after))
}

pub fn hidden_from_threads(edit db: State, user: User, id: Text, secret: Secret) -> ProofOnly<Bool>
    fails nothing {
  claim result

  hides(edit db, user, id, secret, now => threads.list(user, now, id))
}

pub fn hidden_from_crossed(edit db: State, user: User, id: Text, secret: Secret) -> ProofOnly<Bool>
    fails nothing {
  claim result

  hides(edit db, user, id, secret, now => relay.crossed(user, now, id))
}

pub fn hidden_from_terms(edit db: State, user: User, id: Text, secret: Secret) -> ProofOnly<Bool>
    fails nothing {
  claim result

  hides(edit db, user, id, secret, now => terms.list(user, now, id))
}

pub fn hidden_from_agreement(
  edit db: State,
  user: User,
  id: Text,
  secret: Secret,
) -> ProofOnly<Bool> fails nothing {
  claim result

  hides(edit db, user, id, secret, now => agreement.terms(user, now, id))
}
