// Mediations, each of which has two residents and the mediator who goes between them.
import calls { Seen }
import server/backend { Staff, Tx, User }
import ./access
import ./account { name_of }
import ./agreement { AgreedTerm }
import ./follow_ups
import ./nudges { nudge_residents }
import ./roles
import ./rows { CheckIn, CheckInDays, Mediation, Topic }
import ./seats { Seat }
import ./state { database, State }
import ./stranded
import ./waiting { Waiting }

pub data Resident { key id: Text, name: Text }

pub data MediatorChange { from: Text, to: Text, at: Moment }

pub data Overview {
  key id: Text,
  topic: Text,
  residents: List<Resident>,
  mediator: Text,
  neighbor: Text?,  // the other resident's name, or none if the user is the mediator
  opened_at: Moment,
  closed_at: Moment?,
  check_in: CheckIn?,     // none unless it's being followed up
  was_followed_up: Bool,  // now or earlier
  handovers: List<MediatorChange>,
  waiting: Waiting,
}

// These go by name, since the order in which they were picked may tell who complained.
pub fn residents_of(db: State, mediation: Mediation) -> List<Resident> {
  both = [mediation.first_id, mediation.second_id].map(id => Resident { id, name: name_of(db, id) })
  both.sorted_by(resident => (resident.name[..], resident.id[..]))
}

// The residents whose private words the user may read: themselves, or for the mediator, both.
pub fn confiding_in(db: State, seat: Seat) -> List<Resident> {
  residents_of(db, seat.mediation).filter(resident => seat.is_trusted_by(resident.id))
}

fn overview(db: State, seat: Seat) -> Overview {
  mediation = seat.mediation
  Overview {
    id: seat.id,
    topic: mediation.topic,
    residents: residents_of(db, mediation),
    mediator: name_of(db, mediation.mediator_id),
    neighbor: if seat.is_mediator {
      none
    } else {
      name_of(db, mediation.neighbor_of(seat.user_id))
    },
    opened_at: mediation.opened_at,
    closed_at: mediation.closed_at,
    check_in: mediation.check_in,
    was_followed_up: mediation.follow_up_count > 0,
    waiting: waiting.for_seat(db, seat),
    handovers: mediation.handovers.map(it => MediatorChange {
      from: name_of(db, it.from_id),
      to: name_of(db, it.to_id),
      at: it.at,
    }),
  }
}

export query mine(user: User, db: State) -> List<Overview> {
  seats.seats(db, user).map(seat => overview(db, seat))
}

export query one(user: User, db: State, id: Text) -> Overview {
  overview(db, seats.seat(db, user, id))
}

// This is apart from the Overview, since a query that takes `db` can't read the accounts.
export query stranded_ids(user: User) -> List<Text> {
  stranded.stranded_ids(database.state(), database.members(), user)
}

// Whoever opens a mediation is its mediator. Returns its id.
export mutation open(
  _: Staff,
  edit db: State,
  edit tx: Tx,
  topic: Topic,
  first_id: Text,
  second_id: Text,
) -> Text {
  add(edit db, edit tx, topic, first_id, second_id)
}

pub fn add(edit db: State, edit tx: Tx, topic: Topic, first_id: Str, second_id: Str) -> Text {
  check_is_resident(tx, first_id, "first_id")
  check_is_resident(tx, second_id, "second_id")
  if first_id == second_id {
    fail calls.invalid("Choose two different residents.", field: "second_id")
  }

  if tx.user_id == first_id or tx.user_id == second_id {
    fail calls.invalid("Nobody can mediate their own dispute.")
  }

  id = tx.new_id()
  mediation = Mediation { topic, first_id, second_id, mediator_id: tx.user_id, opened_at: tx.now }
  seats.check_impartial(db, tx.user_id, mediation)
  db.mediations.insert(id, mediation)
  nudge_residents(edit db, tx, mediation)
  id
}

pub fn is_active_resident(tx: Tx, user_id: Str) -> Bool {
  tx.members.get(user_id) is some(member)
    and not roles.is_staff(member.role)
    and not member.disabled
}

fn check_is_resident(tx: Tx, user_id: Str, field: Str) {
  if not is_active_resident(tx, user_id) {
    fail calls.invalid("Choose someone who is a resident now.", field: field)
  }
}

// Closing fixes the agreement, so it's refused if that isn't the one that the mediator saw. It's
// also refused if a resident has written since she was asked, since nothing might then point her to
// that message. `thread_sizes` has how many messages each thread then had, by its resident's id.
export mutation close(
  user: User,
  edit db: State,
  edit tx: Tx,
  id: Text,
  seen: Seen<List<AgreedTerm>>,
  thread_sizes: Map<Text, Size>,
  check_in_days: CheckInDays? = none,
) {
  // A mediation never closes over a resident's message that came after its mediator was asked.
  claim if succeeds {
    (old db).mediations.row(id) is some(saved)
      and has_nothing_new(old db, id, saved.first_id, thread_sizes)
      and has_nothing_new(old db, id, saved.second_id, thread_sizes)
  }

  seat = seats.open_seat(db, user, id)
  seat.check_mediator()
  check_nothing_new(db, seat, seat.mediation.first_id, thread_sizes)
  check_nothing_new(db, seat, seat.mediation.second_id, thread_sizes)
  seen.check_unchanged(
    agreement.gather(db, seat),
    message: "The agreement has just changed. Please look at it before you close.",
  )
  db.mediations.put(id, Mediation { ..seat.mediation, closed_at: tx.now })
  if check_in_days is some(days) { follow_ups.set_check_in(user, edit db, edit tx, id, days) }
  nudge_residents(edit db, tx, seat.mediation)
}

// Whether each message that the resident has written was in their thread when it had that size.
spec fn has_nothing_new(
  db: State,
  id: Str,
  resident_id: Str,
  thread_sizes: Map<Text, Size>,
) -> Bool {
  every number in 1..=db.messages.count_in(:under((id, resident_id))) {
    if access.saved_message(db, (id, resident_id, number))?.author_id == resident_id {
      number <= (thread_sizes.get(resident_id) else 0)
    }
  }
}

fn check_nothing_new(db: State, seat: Seat, resident_id: Str, thread_sizes: Map<Text, Size>) {
  claim if seat.is_trusted_by(resident_id) {
    succeeds == has_nothing_new(db, seat.id, resident_id, thread_sizes)
  }

  shown = thread_sizes.get(resident_id) else 0
  for number in (shown + 1)..=access.message_numbers(db, seat, resident_id).size {
    if access.message(db, seat, resident_id, number)?.author_id == resident_id {
      fail calls.invalid(
        "A resident has sent a message since you were asked, so this is still open. Please read it first."
      )
    }
  }
}

export mutation reopen(user: User, edit db: State, edit tx: Tx, id: Text) {
  seat = seats.seat(db, user, id)
  seat.check_mediator()
  db.mediations.put(id, Mediation { ..seat.mediation, closed_at: none, check_in: none })
  nudge_residents(edit db, tx, seat.mediation)
}
