// Who may see and do what. Queries and mutations get their rows from these functions, and don't
// test the user themselves.
import calls
import server/backend { Staff, Tx, User }
import server/members { Members }
import server/private_rows
import ./powers
import ./roles { Role }
import ./rows {
  Answer, CheckIn, Delivery, HelpRequest, Mediation, Message, MessageKey, Report, ReportKey, Term,
}
import ./state { State }

// Someone's place in one mediation, as its mediator or as one of its two residents. Only this
// module can make one, so an export can't skip the check.
pub check Seat {
  pub readonly id: Text,  // the mediation's
  pub readonly mediation: Mediation,
  pub readonly user_id: Text,
  pub readonly is_mediator: Bool,
}

// A mediator reads both residents' own words, so a neighbor of either can't be theirs.
fn is_impartial(db: State, mediator_id: Str, mediation: Mediation) -> Bool {
  not db.are_neighbors(mediator_id, mediation.first_id)
    and not db.are_neighbors(mediator_id, mediation.second_id)
}

// Whoever is recorded as the mediator may since have left the staff, or become a neighbor.
pub fn is_mediating(db: State, user_id: Str, rank: Int, mediation: Mediation) -> Bool {
  // Claims and the code that they check both call this, so it has a claim of its own.
  claim result
    == (mediation.mediator_id == user_id
      and rank >= Role.mediator.rank()
      and not db.are_neighbors(user_id, mediation.first_id)
      and not db.are_neighbors(user_id, mediation.second_id))

  mediation.mediator_id == user_id and roles.is_staff(rank) and is_impartial(db, user_id, mediation)
}

// Whether a mediation is open or followed up, and has nobody who can mediate it right now.
pub fn needs_mediator(db: State, accounts: Members, mediation: Mediation) -> Bool {
  // Claims and the code that they check both call this, so it has a claim of its own.
  claim result
    == ((mediation.closed_at is none or mediation.check_in is not none)
      and (accounts.get(mediation.mediator_id) is not some(member)
        or member.disabled
        or member.role < Role.mediator.rank()
        or db.are_neighbors(mediation.mediator_id, mediation.first_id)
        or db.are_neighbors(mediation.mediator_id, mediation.second_id)))

  if not mediation.is_under_way() { return false }
  member = accounts.get(mediation.mediator_id) else return true
  member.disabled or not is_mediating(db, mediation.mediator_id, member.role, mediation)
}

fn find_seat(db: State, user: User, id: Str) -> Seat? {
  mediation = try db.mediations.get(id)
  is_mediator = is_mediating(db, user.id, user.role, mediation)
  if not is_mediator and not mediation.has_resident(user.id) { return none }
  Seat { id, mediation, user_id: user.id, is_mediator }
}

// A stranger gets the same answer as they would for a mediation that doesn't exist.
pub fn seat(db: State, user: User, id: Str) -> Seat {
  claim succeeds
    == (db.mediations.row(id) is some(saved)
      and (saved.has_resident(user.id) or is_mediating(db, user.id, user.role, saved)))
  claim if succeeds {
    result.id == id
      and result.user_id == user.id
      and db.mediations.row(id) == result.mediation
      and result.is_mediator == (result.mediation.mediator_id == user.id)
  }

  find_seat(db, user, id) else fail calls.not_found("That isn't one of your mediations.")
}

// The same, for a change that a closed mediation doesn't allow.
pub fn open_seat(db: State, user: User, id: Str) -> Seat {
  found = seat(db, user, id)
  if found.mediation.closed_at is not none { fail calls.invalid("This mediation has been closed.") }
  found
}

// For the server's own use, when nobody has called. main.stet says what may ask for one.
pub fn seat_of_resident(db: State, id: Str, resident_id: Str) -> Seat? {
  mediation = try db.mediations.get(id)
  if not mediation.has_resident(resident_id) { return none }
  Seat { id, mediation, user_id: resident_id, is_mediator: false }
}

// Whether the user is one of this mediation's two residents, and it isn't closed.
pub spec fn is_in_open_mediation(db: State, user: User, id: Str) -> Bool {
  db.mediations.row(id) is some(saved) and saved.has_resident(user.id) and saved.closed_at is none
}

// The user's seat in each of their mediations, newest first.
pub fn seats(db: State, user: User) -> List<Seat> {
  claim every found in result {
    found.user_id == user.id
      and db.mediations.row(found.id) == found.mediation
      and if found.is_mediator {
        is_mediating(db, user.id, user.role, found.mediation)
      } else {
        found.mediation.has_resident(user.id)
      }
  }

  ids = db.mediations.all_with_key(it => it.person, user.id).reversed().keys()
  ids.filter_map(id => find_seat(db, user, id))
}

pub fn Seat.check_mediator(self) {
  if not @is_mediator { fail calls.forbidden("Only the mediator can do that.") }
}

pub fn Seat.check_resident(self) {
  if @is_mediator {
    fail calls.forbidden("Residents have to decide that for themselves.")
  }
}

pub fn Seat.check_followed_up(self) -> ignorable CheckIn {
  @mediation.check_in else fail calls.invalid("This mediation isn't being followed up.")
}

pub fn check_impartial(db: State, mediator_id: Str, mediation: Mediation) {
  if not is_impartial(db, mediator_id, mediation) {
    fail calls.invalid("Nobody can mediate for someone they've had a dispute with.")
  }
}

// ## Requests for a mediator
// Each is for its resident and the staff to read, apart from a neighbor who has joined the staff.

pub fn own_request(db: State, user: User) -> HelpRequest? {
  claim if result is not none { db.requests.row(user.id)?.owner == user.id }

  stored = try db.requests.get(user.id)
  stored.read(private_rows.read_as(user.id))
}

pub fn request(db: State, staff: Staff, resident_id: Str) -> HelpRequest? {
  claim if db.are_neighbors(staff.id, resident_id) { result is none }

  if db.are_neighbors(staff.id, resident_id) { return none }
  stored = try db.requests.get(resident_id)
  stored.read(private_rows.read_as(resident_id))
}

pub fn requester_ids(db: State, _: Staff) -> List<Text> { db.requests.all().keys() }

// ## What a coordinator sees
// These give no Seat, and so no way to anything that's written in a mediation.

pub fn all_mediations(db: State, staff: Staff) -> List<(Text, Mediation)> {
  powers.check_coordinator(db, staff.id, staff.role)
  db.mediations.all().reversed().to_list()
}

// The ids of the mediations that need a mediator. A coordinator gets them all, and anyone else just
// those that they're a resident in.
pub fn stranded_ids(db: State, accounts: Members, user: User) -> List<Text> {
  claim every id: Text {
    result.has(id)
      == (db.mediations.row(id) is some(saved)
        and needs_mediator(db, accounts, saved)
        and (saved.has_resident(user.id) or powers.has_coordinators_powers(db, user.id, user.role)))
  }

  sees_all = powers.role_of(db, user.id, user.role) is :coordinator
  ids = if sees_all {
    db.mediations.all().keys()
  } else {
    db.mediations.all_with_key(it => it.person, user.id).keys()
  }

  ids.filter(id => {
    db.mediations.get(id) is some(mediation)
      and (sees_all or mediation.has_resident(user.id))
      and needs_mediator(db, accounts, mediation)
  })
}

pub fn mediation_to_hand_over(db: State, tx: Tx, id: Str) -> Mediation {
  powers.check_coordinator(db, tx.user_id, tx.role)
  db.mediations.get(id) else fail calls.not_found("There's no such mediation.")
}

// ## What both residents see

// Each delivery with its message's key, in the order that they crossed over.
pub fn deliveries(db: State, seat: Seat) -> List<(MessageKey, Delivery)> {
  found = db.deliveries.all().under(seat.id).to_list()
  found.sorted_by(((_, delivery)) => delivery.position)
}

pub fn term(db: State, seat: Seat, number: Int) -> Term? { db.terms.get((seat.id, number)) }

pub fn term_numbers(db: State, seat: Seat) -> List<Int> {
  claim every number: Int {
    result.has(number) == (db.terms.row((seat.id, number)) is not none)
  }

  db.terms.keys_in(:under(seat.id)).map(((_, number)) => number)
}

// Returns when the second resident accepted a term, or none if it isn't in the agreement. This is
// all that a resident ever learns of their neighbor's answer.
pub fn agreed_at(db: State, seat: Seat, number: Int) -> Moment? {
  claim (result is not none)
    == (accepts(db, seat.id, number, seat.mediation.first_id)
      and accepts(db, seat.id, number, seat.mediation.second_id))

  first = try accepted_at(db, seat, number, seat.mediation.first_id)
  second = try accepted_at(db, seat, number, seat.mediation.second_id)
  max(first, second)
}

fn accepted_at(db: State, seat: Seat, number: Int, resident_id: Str) -> Moment? {
  proposed = try term(db, seat, number)
  stored = try db.answers.get((seat.id, number, resident_id))
  given = try stored.read(private_rows.read_as(resident_id))
  if proposed.is_removed or given.wording != proposed.wording { return none }
  if given.choice is :accepted { given.answered_at } else { none }
}

// What the brief means by a term's being in the agreement.
pub spec fn both_accept(db: State, id: Str, number: Int) -> Bool {
  db.mediations.row(id) is some(mediation)
    and accepts(db, id, number, mediation.first_id)
    and accepts(db, id, number, mediation.second_id)
}

// What the brief means by accepting a term's current wording.
pub spec fn accepts(db: State, id: Str, number: Int, resident_id: Str) -> Bool {
  db.terms.row((id, number)) is some(current)
    and not current.is_removed
    and db.answers.row((id, number, resident_id)) is some(stored)
    and stored.read(private_rows.read_as(resident_id)) is some(given)
    and given.choice is :accepted
    and given.wording == current.wording
}

// ## What's between one resident and the mediator

pub fn Seat.is_trusted_by(self, resident_id: Str) -> Bool {
  @mediation.has_resident(resident_id) and (@is_mediator or resident_id == @user_id)
}

pub fn Seat.check_trusted_by(self, resident_id: Str) {
  if not @is_trusted_by(resident_id) { fail calls.forbidden("That isn't your conversation.") }
}

pub fn message(db: State, seat: Seat, resident_id: Str, number: Int) -> Message? {
  claim if result is not none {
    seat.is_mediator or db.messages.row((seat.id, resident_id, number))?.owner == seat.user_id
  }

  if not seat.is_trusted_by(resident_id) { return none }
  stored = try db.messages.get((seat.id, resident_id, number))
  stored.read(private_rows.read_as(resident_id))
}

// What's inside a saved message, for claims to speak of.
pub spec fn saved_message(db: State, key: MessageKey) -> Message? {
  stored = try db.messages.row(key)
  stored.read(private_rows.read_as(key.1))
}

// The numbers of the messages in a resident's thread, oldest first.
pub fn message_numbers(db: State, seat: Seat, resident_id: Str) -> List<Int> {
  if not seat.is_trusted_by(resident_id) { return [] }
  List.filled_by(db.messages.count_under((seat.id, resident_id)), index => index + 1)
}

pub fn answer(db: State, seat: Seat, number: Int, resident_id: Str) -> Answer? {
  claim if result is not none {
    seat.is_mediator or db.answers.row((seat.id, number, resident_id))?.owner == seat.user_id
  }

  if not seat.is_trusted_by(resident_id) { return none }
  stored = try db.answers.get((seat.id, number, resident_id))
  stored.read(private_rows.read_as(resident_id))
}

pub fn report(db: State, seat: Seat, resident_id: Str, number: Int) -> Report? {
  claim if result is not none {
    seat.is_mediator or db.reports.row((seat.id, resident_id, number))?.owner == seat.user_id
  }

  if not seat.is_trusted_by(resident_id) { return none }
  stored = try db.reports.get((seat.id, resident_id, number))
  stored.read(private_rows.read_as(resident_id))
}

// What's inside a saved report, for claims to speak of.
pub spec fn saved_report(db: State, key: ReportKey) -> Report? {
  stored = try db.reports.row(key)
  stored.read(private_rows.read_as(key.1))
}

// How many of a resident's reports the user may read.
pub fn report_count(db: State, seat: Seat, resident_id: Str) -> Size {
  if seat.is_trusted_by(resident_id) { db.reports.count_under((seat.id, resident_id)) } else { 0 }
}

// The numbers of a resident's reports, oldest first.
pub fn report_numbers(db: State, seat: Seat, resident_id: Str) -> List<Int> {
  List.filled_by(report_count(db, seat, resident_id), index => index + 1)
}

// Nobody is told what anyone else has read.
pub fn read_count(db: State, seat: Seat, thread_id: Text?) -> Size {
  db.read_counts.get((seat.id, seat.user_id, thread_id else "")) else 0
}
