// A coordinator's list of all the mediations, from which they give one a new mediator. They
// get no Seat here, and so no way to anything that's written in one.
import calls { Seen }
import server/backend { Staff, Tx }
import ./account { name_of }
import ./mediations { Resident }
import ./nudges { nudge, nudge_residents }
import ./powers
import ./roles
import ./rows { Handover, Mediation }
import ./seats
import ./state { State }

pub data Assignment {
  key id: Text,
  topic: Text,
  residents: List<Resident>,
  mediator_id: Text,
  mediator: Text,
  opened_at: Moment,
  is_closed: Bool,
  check_in_at: Moment?,  // none unless it's being followed up
}

export query list(staff: Staff, db: State) -> List<Assignment> {
  claim if succeeds { powers.has_coordinators_powers(db, staff.id, staff.role) }

  powers.check_coordinator(db, staff.id, staff.role)
  db.mediations.all().reversed().to_list().map(((id, mediation)) => Assignment {
    id,
    topic: mediation.topic,
    residents: mediations.residents_of(db, mediation),
    mediator_id: mediation.mediator_id,
    mediator: name_of(db, mediation.mediator_id),
    opened_at: mediation.opened_at,
    is_closed: mediation.closed_at is not none,
    check_in_at: mediation.check_in?.at,
  })
}

export mutation hand_over(
  _: Staff,
  edit db: State,
  edit tx: Tx,
  id: Text,
  seen_mediator_id: Seen<Text>,
  to_id: Text,
) {
  powers.check_coordinator(db, tx.user_id, tx.role)
  mediation = db.mediations.get(id) else fail calls.not_found("There's no such mediation.")
  seen_mediator_id.check_unchanged(mediation.mediator_id)
  if to_id == mediation.mediator_id {
    fail calls.invalid("They're already its mediator.", field: "to_id")
  }

  if mediation.has_resident(to_id) {
    fail calls.invalid("Nobody can mediate their own dispute.", field: "to_id")
  }

  if not can_mediate(tx, to_id) {
    fail calls.invalid("Choose someone who is on the staff now.", field: "to_id")
  }

  seats.check_impartial(db, to_id, mediation)
  var handovers = copy mediation.handovers
  handovers.push(Handover { from_id: mediation.mediator_id, to_id, at: tx.now })
  db.mediations.put(id, Mediation { ..mediation, mediator_id: to_id, handovers })
  nudge_residents(edit db, tx, mediation)
  nudge(edit db, tx, to_id)
}

fn can_mediate(tx: Tx, user_id: Str) -> Bool {
  member = tx.members.get(user_id) else return false
  roles.is_staff(member.role) and not member.disabled and not member.invited
}
