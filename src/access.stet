// Who may see and do what. Queries and mutations get their rows from these functions, and don't
// test the user themselves.
import calls
import server/backend { User }
import ./roles { Role }
import ./rows { Mediation }
import ./state { State }

// Someone's place in one mediation, as its mediator or as one of its two residents. Only this
// module can make one, so an export can't skip the check.
pub check Seat {
  pub readonly id: Text,  // the mediation's
  pub readonly mediation: Mediation,
  pub readonly user_id: Text,
  pub readonly is_mediator: Bool,
}

fn find_seat(db: State, user: User, id: Str) -> Seat? {
  mediation = try db.mediations.get(id)
  is_mediator = mediation.mediator_id == user.id and user.role >= Role.mediator.rank()
  if not is_mediator and not mediation.has_resident(user.id) { return none }
  Seat { id, mediation, user_id: user.id, is_mediator }
}

// A stranger gets the same answer as they would for a mediation that doesn't exist.
pub fn seat(db: State, user: User, id: Str) -> Seat {
  claim succeeds
    == (db.mediations.row(id) is some(saved)
      and (saved.has_resident(user.id)
        or (saved.mediator_id == user.id and user.role >= Role.mediator.rank())))
  claim if succeeds {
    result.id == id
      and result.user_id == user.id
      and db.mediations.row(id) == result.mediation
      and result.is_mediator == (result.mediation.mediator_id == user.id)
  }

  find_seat(db, user, id) else fail calls.not_found("That isn't one of your mediations.")
}

// The user's seat in each of their mediations, newest first.
pub fn seats(db: State, user: User) -> List<Seat> {
  ids = db.mediations.all_with_key(it => it.person, user.id).reversed().keys()
  ids.filter_map(id => find_seat(db, user, id))
}
