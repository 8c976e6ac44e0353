// The rows that someone may read. Only this file opens a private row for a caller, and main.stet
// lists each function here that does. Those about a mediation take a Seat, from seats.stet.
import server/backend { Staff, User }
import server/private_rows
import ./rows {
  Answer, Delivery, HelpRequest, Message, MessageKey, ReadKey, Reading, Report, ReportKey, Term,
}
import ./seats { Seat }
import ./state { State }

// ## What both residents see

// Each delivery with its message's key, in the order that they crossed over.
pub fn deliveries(db: State, seat: Seat) -> List<(MessageKey, Delivery)> {
  found = db.deliveries.all().under(seat.id).to_list()
  found.sorted_by(((_, delivery)) => delivery.position)
}

pub fn term(db: State, seat: Seat, number: Int) -> Term? { db.terms.get((seat.id, number)) }

pub fn term_numbers(db: State, seat: Seat) -> List<Int> {
  claim every number: Int {
    result.has(number) == (db.terms.row((seat.id, number)) is not none)
  }

  db.terms.keys_in(:under(seat.id)).map(((_, number)) => number)
}

// Returns when the second resident accepted a term, or none if it isn't in the agreement. This is
// all that a resident ever learns of their neighbor's answer.
pub fn agreed_at(db: State, seat: Seat, number: Int) -> Moment? {
  claim (result is not none)
    == (accepts(db, seat.id, number, seat.mediation.first_id)
      and accepts(db, seat.id, number, seat.mediation.second_id))

  first = try accepted_at(db, seat, number, seat.mediation.first_id)
  second = try accepted_at(db, seat, number, seat.mediation.second_id)
  max(first, second)
}

fn accepted_at(db: State, seat: Seat, number: Int, resident_id: Str) -> Moment? {
  proposed = try term(db, seat, number)
  stored = try db.answers.get((seat.id, number, resident_id))
  given = try stored.read(private_rows.read_as(resident_id))
  if proposed.is_removed or given.wording != proposed.wording { return none }
  if given.choice is :accepted { given.answered_at } else { none }
}

// What the brief means by a term's being in the agreement.
pub spec fn both_accept(db: State, id: Str, number: Int) -> Bool {
  db.mediations.row(id) is some(mediation)
    and accepts(db, id, number, mediation.first_id)
    and accepts(db, id, number, mediation.second_id)
}

// What the brief means by accepting a term's current wording.
pub spec fn accepts(db: State, id: Str, number: Int, resident_id: Str) -> Bool {
  db.terms.row((id, number)) is some(current)
    and not current.is_removed
    and db.answers.row((id, number, resident_id)) is some(stored)
    and stored.read(private_rows.read_as(resident_id)) is some(given)
    and given.choice is :accepted
    and given.wording == current.wording
}

// ## What's between one resident and the mediator

pub fn message(db: State, seat: Seat, resident_id: Str, number: Int) -> Message? {
  claim if result is not none {
    seat.is_mediator or db.messages.row((seat.id, resident_id, number))?.owner == seat.user_id
  }

  if not seat.is_trusted_by(resident_id) { return none }
  stored = try db.messages.get((seat.id, resident_id, number))
  stored.read(private_rows.read_as(resident_id))
}

// What's inside a saved message, for claims to speak of.
pub spec fn saved_message(db: State, key: MessageKey) -> Message? {
  stored = try db.messages.row(key)
  stored.read(private_rows.read_as(key.1))
}

// The numbers of the messages in a resident's thread, oldest first.
pub fn message_numbers(db: State, seat: Seat, resident_id: Str) -> List<Int> {
  if not seat.is_trusted_by(resident_id) { return [] }
  List.filled_by(db.messages.count_under((seat.id, resident_id)), index => index + 1)
}

pub fn answer(db: State, seat: Seat, number: Int, resident_id: Str) -> Answer? {
  claim if result is not none {
    seat.is_mediator or db.answers.row((seat.id, number, resident_id))?.owner == seat.user_id
  }

  if not seat.is_trusted_by(resident_id) { return none }
  stored = try db.answers.get((seat.id, number, resident_id))
  stored.read(private_rows.read_as(resident_id))
}

pub fn report(db: State, seat: Seat, resident_id: Str, number: Int) -> Report? {
  claim if result is not none {
    seat.is_mediator or db.reports.row((seat.id, resident_id, number))?.owner == seat.user_id
  }

  if not seat.is_trusted_by(resident_id) { return none }
  stored = try db.reports.get((seat.id, resident_id, number))
  stored.read(private_rows.read_as(resident_id))
}

// What's inside a saved report, for claims to speak of.
pub spec fn saved_report(db: State, key: ReportKey) -> Report? {
  stored = try db.reports.row(key)
  stored.read(private_rows.read_as(key.1))
}

// How many of a resident's reports the user may read.
pub fn report_count(db: State, seat: Seat, resident_id: Str) -> Size {
  if seat.is_trusted_by(resident_id) { db.reports.count_under((seat.id, resident_id)) } else { 0 }
}

// The numbers of a resident's reports, oldest first.
pub fn report_numbers(db: State, seat: Seat, resident_id: Str) -> List<Int> {
  List.filled_by(report_count(db, seat, resident_id), index => index + 1)
}

// ## What has been read

// Nobody is told what anyone else has read, so this is always the user's own.
pub fn read_key(seat: Seat, reading: Reading) -> ReadKey {
  (seat.id, seat.user_id, reading.saved_name())
}

pub fn read_count(db: State, seat: Seat, reading: Reading) -> Size {
  db.read_counts.get(read_key(seat, reading)) else 0
}

// ## Requests for a mediator
// Each is for its resident and the staff to read, apart from a neighbor who has joined the staff.

pub fn own_request(db: State, user: User) -> HelpRequest? {
  claim if result is not none { db.requests.row(user.id)?.owner == user.id }

  stored = try db.requests.get(user.id)
  stored.read(private_rows.read_as(user.id))
}

pub fn request(db: State, staff: Staff, resident_id: Str) -> HelpRequest? {
  claim if db.are_neighbors(staff.id, resident_id) { result is none }

  if db.are_neighbors(staff.id, resident_id) { return none }
  stored = try db.requests.get(resident_id)
  stored.read(private_rows.read_as(resident_id))
}

pub fn requester_ids(db: State, _: Staff) -> List<Text> { db.requests.all().keys() }
