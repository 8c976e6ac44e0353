// A resident's request for a mediator, which only the staff are told of.
import calls { Seen }
import server/backend { Staff, Tx, User }
import server/private_rows { Private }
import ./access
import ./account { name_of }
import ./mediations
import ./nudges { nudge_staff }
import ./rows { HelpRequest, Topic, Words }
import ./state { State }

pub data Request { key resident_id: Text, resident: Text, text: Text, asked_at: Moment }

fn shown(db: State, resident_id: Str, saved: HelpRequest?) -> Request? {
  HelpRequest { text, asked_at } = try saved
  Request { resident_id, resident: name_of(db, resident_id), text, asked_at }
}

// ## A resident's part

export query mine(user: User, db: State) -> Request? {
  shown(db, user.id, access.own_request(db, user))
}

export mutation ask(user: User, edit db: State, edit tx: Tx, text: Words) {
  if db.requests.has(user.id) {
    fail calls.invalid("You've already asked, and the staff have your request.")
  }

  db.requests.insert(user.id, Private(user.id, HelpRequest { text, asked_at: tx.now }))
  nudge_staff(edit db, tx, user.id)
}

export mutation take_back(user: User, edit db: State) { db.requests.remove(user.id) }

// ## The staff's part

fn find(db: State, staff: Staff, resident_id: Str) -> Request? {
  shown(db, resident_id, access.request(db, staff, resident_id))
}

// Whoever has waited longest comes first.
export query list(staff: Staff, db: State) -> List<Request> {
  claim if succeeds {
    every request in result { not db.are_neighbors(staff.id, request.resident_id) }
  }

  found = access.requester_ids(db, staff).filter_map(id => find(db, staff, id))
  found.sorted_by(request => request.asked_at)
}

// Opens a mediation in the request's place, so two mediators can't both take it up. Returns its id.
export mutation take_up(
  staff: Staff,
  edit db: State,
  edit tx: Tx,
  seen: Seen<Request>,
  topic: Topic,
  second_id: Text,
) -> Text {
  // A refusal only asks for another choice where the form has one to make.
  claim if fails calls.CallError(refusal) { refusal.field is none or refusal.field == "second_id" }

  remove(staff, edit db, seen)
  Request { resident_id, resident, .. } = seen.value
  if not mediations.is_active_resident(tx, resident_id) {
    fail calls.invalid(
      "{resident} is no longer an active resident. You can mark the request as handled."
    )
  }

  mediations.add(edit db, edit tx, topic, resident_id, second_id)
}

export mutation mark_handled(staff: Staff, edit db: State, seen: Seen<Request>) {
  remove(staff, edit db, seen)
}

fn remove(staff: Staff, edit db: State, seen: Seen<Request>) {
  claim if (old db).are_neighbors(staff.id, seen.value.resident_id) { fails }

  resident_id = seen.value.resident_id
  saved = find(db, staff, resident_id)
    else fail calls.invalid("That request has been taken back, or someone else has dealt with it.")
  seen.check_unchanged(saved)
  db.requests.remove(resident_id)
}
