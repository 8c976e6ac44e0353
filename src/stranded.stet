// Mediations that have lost their mediator. Nothing here gives a Seat, and so nothing leads to
// what's written in one.
import server/backend { Tx, User }
import server/members { Members }
import ./powers
import ./roles { Role }
import ./rows { Mediation }
import ./seats
import ./state { State }

// Whether a mediation is open or followed up, and has nobody who can mediate it right now.
pub fn needs_mediator(db: State, accounts: Members, mediation: Mediation) -> Bool {
  // Claims and the code that they check both call this, so it has a claim of its own.
  claim result
    == ((mediation.closed_at is none or mediation.check_in is not none)
      and (accounts.get(mediation.mediator_id) is not some(member)
        or member.disabled
        or member.role < Role.mediator.rank()
        or db.are_neighbors(mediation.mediator_id, mediation.first_id)
        or db.are_neighbors(mediation.mediator_id, mediation.second_id)))

  if not mediation.is_under_way() { return false }
  member = accounts.get(mediation.mediator_id) else return true
  member.disabled or not seats.is_mediating(db, mediation.mediator_id, member.role, mediation)
}

// The ids of the mediations that need a mediator. A coordinator gets them all, and anyone else just
// those that they're a resident in.
pub fn stranded_ids(db: State, accounts: Members, user: User) -> List<Text> {
  claim every id: Text {
    result.has(id)
      == (db.mediations.row(id) is some(saved)
        and needs_mediator(db, accounts, saved)
        and (saved.has_resident(user.id) or powers.has_coordinators_powers(db, user.id, user.role)))
  }

  sees_all = powers.role_of(db, user.id, user.role) is :coordinator
  ids = if sees_all {
    db.mediations.all().keys()
  } else {
    db.mediations.all_with_key(it => it.person, user.id).keys()
  }

  ids.filter(id => {
    db.mediations.get(id) is some(mediation)
      and (sees_all or mediation.has_resident(user.id))
      and needs_mediator(db, accounts, mediation)
  })
}

// Whether some mediation would need a mediator if this person left. Nobody loses one by becoming a
// neighbor, since they have to leave the staff first.
pub fn is_mediating_any(db: State, tx: Tx, id: Str) -> Bool {
  db.mediations.all_with_key(it => it.person, id).values().any(mediation => {
    mediation.mediator_id == id
      and mediation.is_under_way()
      and not needs_mediator(db, tx.members, mediation)
  })
}
