// What the staff may do to accounts, and who has a coordinator's powers.
import calls
import server/backend { Staff, Tx }
import server/members { Member }
import ./roles { Role }
import ./state { State }

// An earlier release let a neighbor be saved as a coordinator. They count as a mediator.
pub fn role_of(db: State, user_id: Str, rank: Int) -> Role {
  claim (result is :coordinator) == has_coordinators_powers(db, user_id, rank)
  claim (result is :resident) == (rank < Role.mediator.rank())

  saved = roles.with_rank(rank)
  if saved is :coordinator and db.has_neighbor(user_id) { :mediator } else { saved }
}

// Who the owner means to have them.
pub spec fn has_coordinators_powers(db: State, user_id: Str, rank: Int) -> Bool {
  rank >= Role.coordinator.rank() and not db.has_neighbor(user_id)
}

pub fn check_coordinator(db: State, user_id: Str, rank: Int) {
  if role_of(db, user_id, rank) is not :coordinator {
    fail calls.forbidden("Only a coordinator can do that.")
  }
}

pub fn may_manage(db: State, staff: Staff, member: Member) -> Bool {
  if db.are_neighbors(staff.id, member.id) or member.id == staff.id { return false }
  not roles.is_staff(member.role) or role_of(db, staff.id, staff.role) is :coordinator
}

// What staff need in order to change the account that has this id.
pub fn power_over(db: State, tx: Tx, staff: Staff, id: Str) -> members.Permission {
  spec is_staff = tx.members.get(id) is some(member) and member.role >= Role.mediator.rank()
  claim fails
    == (db.are_neighbors(staff.id, id)
      or (is_staff and not has_coordinators_powers(db, staff.id, staff.role)))

  if db.are_neighbors(staff.id, id) {
    fail calls.forbidden("You've had a mediation with them, so someone else has to do that.")
  }

  // The permission itself goes by the rank that was saved, which may be too high.
  if tx.members.get(id) is some(member) and roles.is_staff(member.role) {
    check_coordinator(db, staff.id, staff.role)
  }

  members.as_staff(staff)
}

pub fn check_may_appoint(db: State, staff: Staff, id: Str, role: Role) {
  check_coordinator(db, staff.id, staff.role)
  if role is :coordinator and db.has_neighbor(id) {
    fail calls.invalid(
      "They've been a resident in a mediation, so they can be a mediator, but never a coordinator."
    )
  }
}

// A new name reaches a neighbor's screen without anyone's approval.
pub fn check_may_rename(db: State, user_id: Str) {
  if db.has_neighbor(user_id) { fail cannot_change_names() }
}

// What staff who have a neighbor are told, if they give an account a name other than its own.
pub fn cannot_change_names() -> calls.CallError {
  calls.forbidden(
    "You've had a mediation of your own, so someone else on the staff has to change names."
  )
}
