// The terms that the mediator proposes, and each resident's private answers.
import calls { Edit, Seen }
import server/backend { Tx, User }
import server/private_rows { Private }
import ./access
import ./mediations { Resident }
import ./nudges { nudge, nudge_mediator, nudge_residents }
import ./rows { Answer, Choice, Term, Wording }
import ./seats { Seat }
import ./state { State }

pub data Proposal { number: Int, wording: Wording, revision: Int }

// `choice` is none until the resident answers.
pub data Stance { resident: Resident, choice: Choice? }

// A resident gets only their own stance, and the mediator gets both.
pub data ListedTerm {
  proposal: Proposal,
  earlier_wording: Text?,
  stances: List<Stance>,
  is_agreed: Bool,
}

// A removed term's words aren't shown, so that the mediator can take back one that said too much.
pub data TermList { current: List<ListedTerm>, removed_numbers: List<Int> }

fn Proposal.new(number: Int, term: Term) -> Proposal {
  Proposal { number, wording: term.wording, revision: term.revision }
}

pub fn listed(db: State, seat: Seat, number: Int) -> ListedTerm? {
  term = try access.term(db, seat, number)
  if term.is_removed { return none }
  ListedTerm {
    proposal: Proposal(number, term),
    earlier_wording: term.earlier_wording,
    stances: mediations.confiding_in(db, seat).map(resident => Stance {
      resident,
      choice: access.answer(db, seat, number, resident.id)?.choice,
    }),
    is_agreed: is_agreed(db, seat, number),
  }
}

export query list(user: User, db: State, id: Text) -> TermList {
  // Each term has its current wording, and is marked as agreed just while both accept that.
  claim if succeeds {
    every shown in result.current {
      db.terms.row((id, shown.proposal.number)) is some(term)
        and not term.is_removed
        and shown.proposal.wording == term.wording
        and shown.is_agreed == access.both_accept(db, id, shown.proposal.number)
    }
  }

  // A resident couldn't take back their yes to a term that was left out.
  claim if succeeds {
    every number: Int {
      if db.terms.row((id, number))?.is_removed == false {
        any shown in result.current { shown.proposal.number == number }
      }
    }
  }

  seat = seats.seat(db, user, id)
  numbers = access.term_numbers(db, seat)
  TermList {
    current: numbers.filter_map(number => listed(db, seat, number)),
    removed_numbers: numbers.filter(number => access.term(db, seat, number)?.is_removed == true),
  }
}

// ## The mediator's part

export mutation propose(user: User, edit db: State, edit tx: Tx, id: Text, wording: Wording) {
  seat = seats.open_seat(db, user, id)
  seat.check_mediator()
  db.terms.insert((id, db.terms.count_under(id) + 1), Term { wording })
  nudge_residents(edit db, tx, seat.mediation)
}

export mutation reword(
  user: User,
  edit db: State,
  edit tx: Tx,
  id: Text,
  number: Int,
  change: Edit<Wording>,
) -> Wording {
  seat = seats.open_seat(db, user, id)
  seat.check_mediator()
  term = current_term(db, seat, number)
  wording = change.over(term.wording)
  if wording != term.wording {
    replace_term(edit db, edit tx, seat, number, Term {
      wording,
      revision: term.revision + 1,
      earlier_wording: term.wording,
    })
  }

  wording
}

export mutation remove(user: User, edit db: State, edit tx: Tx, id: Text, seen: Seen<Proposal>) {
  seat = seats.open_seat(db, user, id)
  seat.check_mediator()
  number = seen.value.number
  term = current_term(db, seat, number)
  seen.check_unchanged(Proposal(number, term))
  replace_term(edit db, edit tx, seat, number, Term { ..term, is_removed: true })
}

fn replace_term(edit db: State, edit tx: Tx, seat: Seat, number: Int, term: Term) {
  db.terms.put((seat.id, number), term)
  db.answers.remove((seat.id, number, seat.mediation.first_id))
  db.answers.remove((seat.id, number, seat.mediation.second_id))
  nudge_residents(edit db, tx, seat.mediation)
}

// ## A resident's part

// What a resident saw as they answered. It has their answer so far, so that a slow yes from one
// device can't undo a later no from another.
pub data Question { proposal: Proposal, choice: Choice? }

const out_of_date =
  "This term, or your answer to it, has changed since you read it. Please look again."

export mutation answer(
  user: User,
  edit db: State,
  edit tx: Tx,
  id: Text,
  seen: Seen<Question>,
  choice: Choice,
) {
  // Nobody is recorded as accepting what they declined, or words that they weren't looking at.
  claim if succeeds {
    shown = seen.value.proposal
    db.terms.row((id, shown.number))?.wording == shown.wording
      and access.accepts(db, id, shown.number, user.id) == (choice is :accepted)
  }

  // While the mediation is open, nobody is held to a yes that they want to take back.
  claim if seats.is_in_open_mediation(old db, user, id) {
    shown = seen.value.proposal
    term = (old db).terms.row((id, shown.number))
    is_up_to_date = term?.wording == shown.wording
      and term?.revision == shown.revision
      and seen.value.choice is some(:accepted)
    if is_up_to_date and access.accepts(old db, id, shown.number, user.id) { succeeds }
  }

  seat = seats.open_seat(db, user, id)
  seat.check_resident()
  number = seen.value.proposal.number
  term = current_term(db, seat, number)
  so_far = access.answer(db, seat, number, user.id)?.choice
  seen.check_unchanged(
    Question { proposal: Proposal(number, term), choice: so_far },
    message: out_of_date,
  )
  given = Answer { choice, wording: term.wording, answered_at: tx.now }
  was_agreed = is_agreed(db, seat, number)
  db.answers.put((id, number, user.id), Private(user.id, given))
  nudge_mediator(edit db, tx, seat.mediation)

  // A nudge for any other answer would tell the neighbor that there had been one.
  if is_agreed(db, seat, number) != was_agreed {
    nudge(edit db, tx, seat.mediation.neighbor_of(user.id))
  }
}

fn is_agreed(db: State, seat: Seat, number: Int) -> Bool {
  access.agreed_at(db, seat, number) is not none
}

fn current_term(db: State, seat: Seat, number: Int) -> Term {
  term = access.term(db, seat, number) else fail calls.not_found("There's no such term.")
  if term.is_removed { fail calls.invalid("The mediator has removed that term.") }
  term
}
