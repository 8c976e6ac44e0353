// What staff do to other people's accounts. Each can change those of a lower rank, and coordinators
// can also demote or disable each other. Nobody can change a neighbor's. Staff may rename
// themselves, but can't change their own role or disable themselves, so a coordinator is always
// left.
//
// Nothing here sets a password or an address, since whoever can do that can sign in as anyone, and
// read what's private to them. People choose their own passwords, by a link that's mailed to them.
import calls { Edit }
import server/backend { After, Staff, Tx }
import server/members
import server/password_reset
import ./account { UserName }
import ./account_mail
import ./nudges { nudge_coordinators }
import ./powers
import ./roles { Role }
import ./state { database, State }
import ./stranded

// If the role went to whoever joined first, a stranger could take over a new server. If none
// can sign in, a new ADMIN_EMAIL adds another, who can then disable the old ones.
pub fn add_first_coordinator() {
  members.add_admin_from_env_with(
    "ADMIN_EMAIL",
    "ADMIN_PASSWORD",
    database,
    Role.coordinator.rank(),
    (draft, admin) => { draft.state.names.insert(admin.id, "Coordinator") },
  )
}

pub data Person {
  key id: Text,
  name: UserName,
  email: Text,
  role: Role,
  is_invited: Bool,
  is_disabled: Bool,
  may_change: Bool,
}

export query list(staff: Staff) -> List<Person> {
  database.members().list().items.map(member => Person {
    id: member.id,
    name: account.name_of(database.state(), member.id),
    email: member.name,
    role: powers.role_of(database.state(), member.id, member.role),
    is_invited: member.invited,
    is_disabled: member.disabled,
    may_change: powers.may_manage(database.state(), staff, member),
  })
}

// Adds a member, and mails them a link. Until they've used it, inviting them again by the same name
// sends a new one.
//
// Checking the mail settings needs a port, which a transaction can't use. So this returns `After`,
// and Invitation's `save` is the transaction.
export mutation invite(_: Staff, name: UserName, email: Text, role: Role) -> After<Invitation, ()> {
  account_mail.check_can_send()
  After(Invitation { name, email, role })
}

data Invitation { name: UserName, email: Text, role: Role }

Invitation is backend.Change {
  fn save(self, staff: Staff, edit db: State, edit tx: Tx) {
    // An invitation never changes whose account it is. Its link is to an account that's new, or
    // that already had the name that was given, and everyone keeps the name that they had.
    claim if succeeds {
      every mail_invitation returned member {
        ((old db).names.row(member.id) else @name) == @name and db.names.row(member.id) == @name
      }
    }

    claim if succeeds {
      every id: Text {
        if (old db).names.row(id) is some(saved) { db.names.row(id) == saved }
      }
    }

    if tx.members.by_name(@email) is some(holder) { @refuse_with_reason(db, staff, holder) }
    member = mail_invitation(staff, edit tx, @email)
    give_role(staff, edit db, edit tx, member.id, @role)
    name_account(edit db, member.id, @name)
  }
}

// The two cases in which an address's account stops an invitation, and staff are told why. This
// only chooses the words, since the rest of `save` would refuse each of them too, less helpfully.
fn Invitation.refuse_with_reason(self, db: State, staff: Staff, holder: members.Member) {
  // Staff who have a neighbor are only told what they may not do.
  may_be_told_whose = holder.invited and not db.has_neighbor(staff.id)
  if may_be_told_whose and db.names.get(holder.id) is some(saved) and saved != @name {
    fail calls.invalid(
      "That address has already been invited, for {saved}. Each person needs an address of their own.",
      field: "email",
    )
  }

  // A bar on being a coordinator is for good, so it matters more than that the address is taken.
  if @role is :coordinator { powers.check_may_appoint(db, staff, holder.id, @role) }
}

// People may share a mailbox, and whoever follows the link gets all that's in the account. So one
// that has a name keeps it. Only staff who may not be told whose it is get this refusal.
fn name_account(edit db: State, id: Str, name: UserName) {
  match db.names.get(id) {
    none => db.names.insert(id, name)
    some(saved) => if saved != name { fail powers.cannot_change_names() }
  }
}

// This refuses an address that isn't valid, is taken, or was invited at the caller's rank or above.
// If they have no power over its account for another reason, `give_role` then fails, and nothing is
// saved or mailed.
fn mail_invitation(staff: Staff, edit tx: Tx, email: Str) -> members.Member {
  password_reset.invite(edit tx, email, members.as_staff(staff), database)
}

// Removes someone who hasn't accepted, which ends their link and frees their address.
export mutation withdraw(staff: Staff, edit db: State, edit tx: Tx, id: Text) {
  // A mediation is never left with a resident who has no account.
  claim before members.withdraw_invitation(_, removed_id, _, _) {
    not (old db).has_neighbor(removed_id)
  }

  // This comes first, or the last refusal would tell any of the staff who has had a mediation.
  if tx.members.get(id)?.invited != true {
    fail calls.invalid("That invitation has already been accepted or withdrawn.")
  }

  permission = powers.power_over(db, tx, staff, id)
  if db.has_neighbor(id) {
    fail calls.invalid(
      "They're in a mediation, so their account has to stay. Invite them again to send a new link, or disable the account if its address is wrong."
    )
  }

  members.withdraw_invitation(edit tx, id, permission, database)
}

export mutation rename(
  staff: Staff,
  edit db: State,
  edit tx: Tx,
  id: Text,
  change: Edit<UserName>,
) -> UserName {
  (some(member), some(saved)) =
    (tx.members.get(id), db.names.get(id)) else fail calls.not_found("There's no such person.")
  powers.check_may_rename(db, tx.user_id)
  if id != staff.id and not powers.may_manage(db, staff, member) {
    fail calls.forbidden("Only a coordinator can rename other staff.")
  }

  name = change.over(saved)
  db.names.put(id, name)
  name
}

export mutation set_role(staff: Staff, edit db: State, edit tx: Tx, id: Text, role: Role) {
  powers.check_coordinator(db, staff.id, staff.role)
  give_role(staff, edit db, edit tx, id, role)
}

fn give_role(staff: Staff, edit db: State, edit tx: Tx, id: Str, role: Role) {
  // Only a coordinator who is nobody's neighbor puts anyone on the staff.
  claim before members.set_role(_, _, rank, _, _) {
    rank < Role.mediator.rank() or powers.has_coordinators_powers(old db, staff.id, staff.role)
  }

  // Nobody who has been a resident in a mediation is made a coordinator.
  claim before members.set_role(_, given_id, rank, _, _) {
    rank < Role.coordinator.rank() or not (old db).has_neighbor(given_id)
  }

  if roles.is_staff(role.rank()) { powers.check_may_appoint(db, staff, id, role) }
  permission = powers.power_over(db, tx, staff, id)
  was_mediating = stranded.is_mediating_any(db, tx, id)
  members.set_role(edit tx, id, role.rank(), permission, database)
  if was_mediating and not stranded.is_mediating_any(db, tx, id) { nudge_coordinators(edit db, tx) }
}

// For someone who has left. They're signed out and can't sign in, and their rows stay.
export mutation set_disabled(
  staff: Staff,
  edit db: State,
  edit tx: Tx,
  id: Text,
  is_disabled: Bool,
) {
  permission = powers.power_over(db, tx, staff, id)
  if is_disabled {
    if stranded.is_mediating_any(db, tx, id) { nudge_coordinators(edit db, tx) }
    members.disable(edit tx, id, permission, database)
  } else {
    members.enable(edit tx, id, permission, database)
  }
}
