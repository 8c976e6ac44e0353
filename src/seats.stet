// Who has a place in a mediation. An export about one begins by getting a Seat here, and then reads
// its rows through access.stet.
import calls
import server/backend { User }
import ./roles { Role }
import ./rows { CheckIn, Mediation }
import ./state { State }

// Someone's place in one mediation, as its mediator or as one of its two residents. Only this
// module can make one, so an export can't skip the check.
pub check Seat {
  pub readonly id: Text,  // the mediation's
  pub readonly mediation: Mediation,
  pub readonly user_id: Text,
  pub readonly is_mediator: Bool,
}

// A mediator reads both residents' own words, so a neighbor of either can't be theirs.
fn is_impartial(db: State, mediator_id: Str, mediation: Mediation) -> Bool {
  not db.are_neighbors(mediator_id, mediation.first_id)
    and not db.are_neighbors(mediator_id, mediation.second_id)
}

// Whoever is recorded as the mediator may since have left the staff, or become a neighbor.
pub fn is_mediating(db: State, user_id: Str, rank: Int, mediation: Mediation) -> Bool {
  // Claims and the code that they check both call this, so it has a claim of its own.
  claim result
    == (mediation.mediator_id == user_id
      and rank >= Role.mediator.rank()
      and not db.are_neighbors(user_id, mediation.first_id)
      and not db.are_neighbors(user_id, mediation.second_id))

  mediation.mediator_id == user_id and roles.is_staff(rank) and is_impartial(db, user_id, mediation)
}

fn find_seat(db: State, user: User, id: Str) -> Seat? {
  mediation = try db.mediations.get(id)
  is_mediator = is_mediating(db, user.id, user.role, mediation)
  if not is_mediator and not mediation.has_resident(user.id) { return none }
  Seat { id, mediation, user_id: user.id, is_mediator }
}

// A stranger gets the same answer as they would for a mediation that doesn't exist.
pub fn seat(db: State, user: User, id: Str) -> Seat {
  claim succeeds
    == (db.mediations.row(id) is some(saved)
      and (saved.has_resident(user.id) or is_mediating(db, user.id, user.role, saved)))
  claim if succeeds {
    result.id == id
      and result.user_id == user.id
      and db.mediations.row(id) == result.mediation
      and result.is_mediator == (result.mediation.mediator_id == user.id)
  }

  find_seat(db, user, id) else fail calls.not_found("That isn't one of your mediations.")
}

// The same, for a change that a closed mediation doesn't allow.
pub fn open_seat(db: State, user: User, id: Str) -> Seat {
  found = seat(db, user, id)
  if found.mediation.closed_at is not none { fail calls.invalid("This mediation has been closed.") }
  found
}

// For the server's own use, when nobody has called. main.stet says what may ask for one.
pub fn seat_of_resident(db: State, id: Str, resident_id: Str) -> Seat? {
  mediation = try db.mediations.get(id)
  if not mediation.has_resident(resident_id) { return none }
  Seat { id, mediation, user_id: resident_id, is_mediator: false }
}

// Whether the user is one of this mediation's two residents, and it isn't closed.
pub spec fn is_in_open_mediation(db: State, user: User, id: Str) -> Bool {
  db.mediations.row(id) is some(saved) and saved.has_resident(user.id) and saved.closed_at is none
}

// The user's seat in each of their mediations, newest first.
pub fn seats(db: State, user: User) -> List<Seat> {
  claim every found in result {
    found.user_id == user.id
      and db.mediations.row(found.id) == found.mediation
      and if found.is_mediator {
        is_mediating(db, user.id, user.role, found.mediation)
      } else {
        found.mediation.has_resident(user.id)
      }
  }

  ids = db.mediations.all_with_key(it => it.person, user.id).reversed().keys()
  ids.filter_map(id => find_seat(db, user, id))
}

pub fn Seat.check_mediator(self) {
  if not @is_mediator { fail calls.forbidden("Only the mediator can do that.") }
}

pub fn Seat.check_resident(self) {
  if @is_mediator {
    fail calls.forbidden("Residents have to decide that for themselves.")
  }
}

// Whether the user may read what's private to this resident.
pub fn Seat.is_trusted_by(self, resident_id: Str) -> Bool {
  @mediation.has_resident(resident_id) and (@is_mediator or resident_id == @user_id)
}

pub fn Seat.check_trusted_by(self, resident_id: Str) {
  if not @is_trusted_by(resident_id) { fail calls.forbidden("That isn't your conversation.") }
}

pub fn Seat.check_followed_up(self) -> ignorable CheckIn {
  @mediation.check_in else fail calls.invalid("This mediation isn't being followed up.")
}

pub fn check_impartial(db: State, mediator_id: Str, mediation: Mediation) {
  if not is_impartial(db, mediator_id, mediation) {
    fail calls.invalid("Nobody can mediate for someone they've had a dispute with.")
  }
}
