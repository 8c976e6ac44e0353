// Each resident's private conversation with the mediator.
import calls
import server/backend { Tx, User }
import server/private_rows { Private }
import ./access
import ./account { name_of }
import ./mediations { Resident }
import ./nudges { nudge, nudge_mediator }
import ./rows { Message, Stage, Words }
import ./seats { Seat }
import ./state { State }

// This is far more than a dispute needs, and keeps one person from flooding the mediator's screen.
const max_messages = 500

pub data Entry {
  key number: Int,
  author: Text,
  is_mine: Bool,
  is_from_resident: Bool,
  text: Text,
  written_at: Moment,
  stage: Stage,
}

pub data Thread { resident: Resident, entries: List<Entry> }

fn entry(db: State, seat: Seat, resident_id: Str, number: Int) -> Entry {
  message =
    access.message(db, seat, resident_id, number) else panic("a thread's numbers have no gaps")
  Entry {
    number,
    author: name_of(db, message.author_id),
    is_mine: message.author_id == seat.user_id,
    is_from_resident: message.author_id == resident_id,
    text: message.text,
    written_at: message.written_at,
    stage: message.stage,
  }
}

pub fn thread(db: State, seat: Seat, resident: Resident) -> Thread {
  numbers = access.message_numbers(db, seat, resident.id)
  Thread { resident, entries: numbers.map(number => entry(db, seat, resident.id, number)) }
}

// A resident gets their own thread, and the mediator gets both.
export query list(user: User, db: State, id: Text) -> List<Thread> {
  // A thread has all of its messages, each with its own words, author and stage.
  claim if succeeds {
    every shown in result {
      shown.entries.size == db.messages.count_in(:under((id, shown.resident.id)))
        and every index, line in shown.entries {
          line.number == index + 1
            and access.saved_message(db, (id, shown.resident.id, line.number)) is some(saved)
            and line.text == saved.text
            and line.stage == saved.stage
            and line.author == (db.names.row(saved.author_id) else "Someone")
            and line.is_mine == (saved.author_id == user.id)
            and line.is_from_resident == (saved.author_id == shown.resident.id)
        }
    }
  }

  seat = seats.seat(db, user, id)
  if seat.is_mediator {
    mediations.residents_of(db, seat.mediation).map(resident => thread(db, seat, resident))
  } else {
    [thread(db, seat, Resident { id: user.id, name: name_of(db, user.id) })]
  }
}

pub type Purpose = pass_on | keep_private

export mutation write(
  user: User,
  edit db: State,
  edit tx: Tx,
  id: Text,
  resident_id: Text,
  text: Words,
  purpose: Purpose = :keep_private,
) {
  spec size = (old db).messages.count_in(:under((id, resident_id)))

  // A resident can always write in their own thread, while it's open and has room.
  claim if seats.is_in_open_mediation(old db, user, id) and resident_id == user.id and size < 500 {
    succeeds
  }

  // The message is saved as it was written, and is private unless its writer chose to pass it on.
  claim if succeeds {
    key = (id, resident_id, size + 1)
    db.messages.differs_only_at((old db).messages, key)
      and access.saved_message(db, key) is some(saved)
      and saved.text == text
      and saved.author_id == user.id
      and if purpose is :keep_private {
        saved.stage is :private
      } else {
        saved.stage is :needs_draft
      }
  }

  seat = seats.open_seat(db, user, id)
  seat.check_trusted_by(resident_id)
  if purpose is :pass_on { seat.check_resident() }

  count = db.messages.count_under((id, resident_id))
  if count >= max_messages {
    fail calls.invalid("This conversation is full. The mediator can open a new mediation to go on.")
  }

  stage: Stage = if purpose is :pass_on { :needs_draft } else { :private }
  message = Message { author_id: user.id, text, written_at: tx.now, stage }
  db.messages.insert((id, resident_id, count + 1), Private(resident_id, message))
  if seat.is_mediator {
    nudge(edit db, tx, resident_id)
  } else {
    nudge_mediator(edit db, tx, seat.mediation)
  }
}
