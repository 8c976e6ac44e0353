// Proofs that nobody's screens depend on a secret that isn't theirs, whatever their role. Each runs
// a query on two States that differ only in such secrets, and compares the replies. Nothing calls
// these functions. secrecy.tests tries the same on the whole server.
part secrecy_lemmas

import calls { Seen }
import server/backend { Tx, User }
import server/members { Members }
import ./access
import ./agreement
import ./follow_ups
import ./mediations
import ./relay
import ./reports
import ./requests
import ./roles { Role }
import ./rows {
  AnswerKey, Choice, MessageKey, Note, ReadKey, Reading, Reason, ReportKey, Stage, Verdict, Wording,
  Words,
}
import ./seats { Seat }
import ./state { State }
import ./stranded
import ./terms
import ./threads
import ./waiting

// ## What someone may know

// The two States agree on all that the user may know. In everything else, they can differ in any
// way.
spec fn look_alike(a: State, b: State, user: User) -> Bool {
  identical(a.names, b.names)
    and identical(a.mediations, b.mediations)
    and identical(a.deliveries, b.deliveries)
    and identical(a.terms, b.terms)
    and same_messages(a, b, user)
    and same_answers(a, b, user)
    and same_reports(a, b, user)
    and same_reading(a, b, user)
    and identical(a.requests.row(user.id), b.requests.row(user.id))
}

// This doesn't ask for a Seat, or a mistake there would change the rule along with the code.
spec fn may_know(db: State, user: User, id: Str, resident_id: Str) -> Bool {
  user.id == resident_id
    or (db.mediations.row(id) is some(mediation)
      and mediation.mediator_id == user.id
      and user.role >= Role.mediator.rank()
      and not db.are_neighbors(user.id, mediation.first_id)
      and not db.are_neighbors(user.id, mediation.second_id))
}

spec fn same_messages(a: State, b: State, user: User) -> Bool {
  every key: MessageKey {
    if may_know(a, user, key.0, key.1) { identical(a.messages.row(key), b.messages.row(key)) }
  }
    and every id: Text {
      every resident_id: Text {
        if may_know(a, user, id, resident_id) {
          a.messages.count_in(:under((id, resident_id)))
            == b.messages.count_in(:under((id, resident_id)))
        }
      }
    }
}

// A neighbor's answer is known only while its term is in the agreement.
spec fn same_answers(a: State, b: State, user: User) -> Bool {
  every key: AnswerKey {
    (id, number, resident_id) = key
    is_agreed = access.both_accept(a, id, number) or access.both_accept(b, id, number)
    if is_agreed or may_know(a, user, id, resident_id) {
      identical(a.answers.row(key), b.answers.row(key))
    }
  }
}

spec fn same_reports(a: State, b: State, user: User) -> Bool {
  every key: ReportKey {
    if may_know(a, user, key.0, key.1) { identical(a.reports.row(key), b.reports.row(key)) }
  }
    and every id: Text {
      every resident_id: Text {
        if may_know(a, user, id, resident_id) {
          a.reports.count_in(:under((id, resident_id)))
            == b.reports.count_in(:under((id, resident_id)))
        }
      }
    }
}

spec fn same_reading(a: State, b: State, user: User) -> Bool {
  every key: ReadKey {
    if key.1 == user.id { a.read_counts.row(key) == b.read_counts.row(key) }
  }
}

// ## A private step changes nothing else
// So none can copy a secret into a row that an outsider may know.

pub type PrivateStep =
  | write(text: Words, purpose: threads.Purpose)
  | draft(number: Int, seen: Seen<Stage>, wording: Words)
  | hold(number: Int, seen: Seen<Stage>, reason: Reason)
  | send_back(number: Int, seen: Seen<Stage>, reason: Reason)
  | withdraw(number: Int)
  | mark_read(thread_id: Text?, arrived: Size)
  | ask(text: Words)
  | take_back

pub fn step_is_hidden(
  edit db: State,
  edit tx: Tx,
  caller: User,
  id: Text,
  resident_id: Text,
  step: PrivateStep,
  outsider: User,
) {
  claim if outsider.id != caller.id and not may_know(old db, outsider, id, resident_id) {
    look_alike(old db, db, outsider)
  }

  make_call(edit db, edit tx, caller, id, resident_id, step)
}

fn make_call(
  edit db: State,
  edit tx: Tx,
  caller: User,
  id: Text,
  resident_id: Text,
  step: PrivateStep,
) {
  match step {
    :write(text, purpose) =>
      threads.write(caller, edit db, edit tx, id, resident_id, text, purpose: purpose)
    :draft(number, seen, wording) =>
      relay.draft(caller, edit db, edit tx, id, resident_id, number, seen, wording)
    :hold(number, seen, reason) =>
      relay.hold(caller, edit db, edit tx, id, resident_id, number, seen, reason)
    :send_back(number, seen, reason) =>
      relay.send_back(caller, edit db, edit tx, id, number, seen, reason)
    :withdraw(number) => relay.withdraw(caller, edit db, id, number)
    :mark_read(thread_id, arrived) => waiting.mark_read(caller, edit db, id, thread_id, arrived)
    :ask(text) => requests.ask(caller, edit db, edit tx, text)
    :take_back => requests.take_back(caller, edit db)
  }
}

// An answer shows only if its term was in the agreement, or is now.
pub fn answer_is_hidden(
  edit db: State,
  edit tx: Tx,
  caller: User,
  id: Text,
  seen: Seen<terms.Question>,
  choice: Choice,
  outsider: User,
) {
  spec number = seen.value.proposal.number
  claim if not may_know(old db, outsider, id, caller.id)
      and not access.both_accept(old db, id, number)
      and not access.both_accept(db, id, number) {
    look_alike(old db, db, outsider)
  }

  terms.answer(caller, edit db, edit tx, id, seen, choice)
}

// Even a no that takes a term out of the agreement looks the same, whatever its reason.
pub fn reason_is_hidden(
  edit a: State,
  edit b: State,
  edit tx: Tx,
  caller: User,
  id: Text,
  seen: Seen<terms.Question>,
  reasons: (Reason?, Reason?),
  outsider: User,
) {
  proved require identical(a, b)
  claim if succeeds and not may_know(old a, outsider, id, caller.id) { look_alike(a, b, outsider) }

  terms.answer(caller, edit a, edit tx, id, seen, :declined(reasons.0))
  terms.answer(caller, edit b, edit tx, id, seen, :declined(reasons.1))
}

pub type FollowUpStep =
  | report(term_number: Int, wording: Wording, verdict: Verdict, note: Note?)
  | mark_read(arrived: Size)

// Nor does a step in a follow-up start or put off an outsider's email.
pub fn follow_up_step_is_hidden(
  edit db: State,
  edit tx: Tx,
  caller: User,
  id: Text,
  step: FollowUpStep,
  outsider: User,
) {
  claim if not may_know(old db, outsider, id, caller.id) { look_alike(old db, db, outsider) }
  claim if (old db).mediations.row(id)?.mediator_id != outsider.id {
    db.nudges.row(outsider.id) == (old db).nudges.row(outsider.id)
  }

  make_follow_up_call(edit db, edit tx, caller, id, step)
}

fn make_follow_up_call(edit db: State, edit tx: Tx, caller: User, id: Text, step: FollowUpStep) {
  match step {
    :report(term_number, wording, verdict, note) =>
      reports.add(caller, edit db, edit tx, id, term_number, wording, verdict, note: note)
    :mark_read(arrived) => waiting.mark_reports_read(caller, edit db, id, arrived)
  }
}

// A check-in's stage goes by the clock, whatever the private rows hold. All else that it changes is
// who gets an email.
pub fn check_in_is_hidden(edit a: State, edit b: State, edit tx: Tx, id: Text) {
  proved require identical(a.mediations, b.mediations)
  claim identical(a.mediations, b.mediations)
  claim identical(a, State { ..old a, mediations: a.mediations, nudges: a.nudges })

  follow_ups.move_on(edit a, edit tx, id)
  follow_ups.move_on(edit b, edit tx, id)
}

// And nobody's email depends on a report that they may not know.
pub fn reminder_is_hidden(edit a: State, edit b: State, edit tx: Tx, id: Text, user: User) {
  proved require look_alike(a, b, user) and a.nudges.row(user.id) == b.nudges.row(user.id)
  claim a.nudges.row(user.id) == b.nudges.row(user.id)

  proof if seats.seat_of_resident(a, id, user.id) is some(seat) { same_follow_up(a, b, user, seat) }

  follow_ups.move_on(edit a, edit tx, id)
  follow_ups.move_on(edit b, edit tx, id)
}

// ## No query shows any more

// A refusal could give a secret away too, so it's compared like any reply.
type Outcome<T, E> = replied(T) | refused(E)

fn outcome<T: Owned, E: Owned>(call: fn() -> T fails E) -> Outcome<T, E> {
  :replied(call() catch refusal { return :refused(refusal) })
}

fn same_outcome<T: Owned + Copy, E: Owned + Copy>(
  a: State,
  b: State,
  ask: fn(State) -> T fails E,
) -> ProofOnly<Bool> {
  (in_a, in_b) = (outcome(() => ask(a)), outcome(() => ask(b)))
  proof_only(identical(in_a, in_b))
}

pub fn hidden_from_home(a: State, b: State, user: User) -> ProofOnly<Bool> fails nothing {
  proved require look_alike(a, b, user)
  claim result

  own_seats = seats.seats(a, user)
  prove every seat in own_seats {
    if waiting.for_seat(a, seat) returns in_a and waiting.for_seat(b, seat) returns in_b {
      identical(in_a, in_b)
    }
  } by {
    same_waiting(a, b, user, seat)
  }

  same_outcome(a, b, db => mediations.mine(user, db))
}

pub fn hidden_from_overview(a: State, b: State, user: User, id: Text) -> ProofOnly<Bool>
    fails nothing {
  proved require look_alike(a, b, user)
  claim result

  proof if seats.seat(a, user, id) returns seat { same_waiting(a, b, user, seat) }
  same_outcome(a, b, db => mediations.one(user, db, id))
}

pub fn hidden_from_threads(a: State, b: State, user: User, id: Text) -> ProofOnly<Bool>
    fails nothing {
  proved require look_alike(a, b, user)
  claim result

  proof if seats.seat(a, user, id) returns seat { same_threads(a, b, user, seat) }
  same_outcome(a, b, db => threads.list(user, db, id))
}

pub fn hidden_from_crossed(a: State, b: State, user: User, id: Text) -> ProofOnly<Bool>
    fails nothing {
  proved require look_alike(a, b, user)
  claim result

  same_outcome(a, b, db => relay.crossed(user, db, id))
}

pub fn hidden_from_terms(a: State, b: State, user: User, id: Text) -> ProofOnly<Bool>
    fails nothing {
  proved require look_alike(a, b, user)
  claim result

  proof if seats.seat(a, user, id) returns seat { same_terms(a, b, user, seat) }
  same_outcome(a, b, db => terms.list(user, db, id))
}

pub fn hidden_from_agreement(a: State, b: State, user: User, id: Text) -> ProofOnly<Bool>
    fails nothing {
  proved require look_alike(a, b, user)
  claim result

  proof if seats.seat(a, user, id) returns seat { same_agreement(a, b, user, seat) }
  same_outcome(a, b, db => agreement.terms(user, db, id))
}

pub fn hidden_from_reports(a: State, b: State, user: User, id: Text) -> ProofOnly<Bool>
    fails nothing {
  proved require look_alike(a, b, user)
  claim result

  proof if seats.seat(a, user, id) returns seat { same_follow_up(a, b, user, seat) }
  same_outcome(a, b, db => reports.list(user, db, id))
}

pub fn hidden_from_stranded(a: State, b: State, accounts: Members, user: User) -> ProofOnly<Bool>
    fails nothing {
  proved require look_alike(a, b, user)
  claim result

  same_outcome(a, b, db => stranded.stranded_ids(db, accounts, user))
}

pub fn hidden_from_own_request(a: State, b: State, user: User) -> ProofOnly<Bool> fails nothing {
  proved require look_alike(a, b, user)
  claim result

  same_outcome(a, b, db => requests.mine(user, db))
}

// `look_alike` lets anyone know the terms and what has crossed over, so this keeps strangers from
// them.
pub fn hidden_from_strangers(db: State, user: User, id: Text) -> Bool fails nothing {
  proved require db.mediations.row(id) is some(mediation)
    and not may_know(db, user, id, mediation.first_id)
    and not may_know(db, user, id, mediation.second_id)
  claim result

  outcome(() => mediations.one(user, db, id)) is :refused(_)
    and outcome(() => threads.list(user, db, id)) is :refused(_)
    and outcome(() => relay.crossed(user, db, id)) is :refused(_)
    and outcome(() => terms.list(user, db, id)) is :refused(_)
    and outcome(() => agreement.terms(user, db, id)) is :refused(_)
    and outcome(() => reports.list(user, db, id)) is :refused(_)
}

// ## Nor does a refused step

pub fn hidden_from_steps(
  edit a: State,
  edit b: State,
  edit tx: Tx,
  user: User,
  id: Text,
  resident_id: Text,
  step: PrivateStep,
) -> ProofOnly<Bool> fails nothing {
  proved require look_alike(a, b, user)
  claim result

  in_a = outcome(() => make_call(edit a, edit tx, user, id, resident_id, step))
  in_b = outcome(() => make_call(edit b, edit tx, user, id, resident_id, step))

  // The proof is far shorter if it takes the harder steps one at a time.
  prove if step is :write(_, _) { identical(in_a, in_b) }
  prove if step is :draft(_, _, _) { identical(in_a, in_b) }
  prove if step is :hold(_, _, _) { identical(in_a, in_b) }
  prove if step is :send_back(_, _, _) { identical(in_a, in_b) }
  prove if step is :withdraw(_) { identical(in_a, in_b) }
  prove if step is :mark_read(_, _) { identical(in_a, in_b) }
  proof_only(identical(in_a, in_b))
}

pub fn hidden_from_answering(
  edit a: State,
  edit b: State,
  edit tx: Tx,
  user: User,
  id: Text,
  seen: Seen<terms.Question>,
  choice: Choice,
) -> ProofOnly<Bool> fails nothing {
  proved require look_alike(a, b, user)
  claim result

  in_a = outcome(() => terms.answer(user, edit a, edit tx, id, seen, choice))
  in_b = outcome(() => terms.answer(user, edit b, edit tx, id, seen, choice))
  proof_only(identical(in_a, in_b))
}

pub fn hidden_from_approving(
  edit a: State,
  edit b: State,
  edit tx: Tx,
  user: User,
  id: Text,
  number: Int,
  seen: Seen<Stage>,
) -> ProofOnly<Bool> fails nothing {
  proved require look_alike(a, b, user)
  claim result

  in_a = outcome(() => relay.approve(user, edit a, edit tx, id, number, seen))
  in_b = outcome(() => relay.approve(user, edit b, edit tx, id, number, seen))
  proof_only(identical(in_a, in_b))
}

pub fn hidden_from_follow_up_steps(
  edit a: State,
  edit b: State,
  edit tx: Tx,
  user: User,
  id: Text,
  step: FollowUpStep,
) -> ProofOnly<Bool> fails nothing {
  proved require look_alike(a, b, user)
  claim result

  in_a = outcome(() => make_follow_up_call(edit a, edit tx, user, id, step))
  in_b = outcome(() => make_follow_up_call(edit b, edit tx, user, id, step))
  proof_only(identical(in_a, in_b))
}
