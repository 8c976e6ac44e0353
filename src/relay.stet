// Carrying a message across. The mediator drafts a calmer version, and its sender decides.
import calls { Seen }
import server/backend { Tx, User }
import server/private_rows { Private }
import ./access
import ./account { name_of }
import ./nudges { nudge, nudge_mediator }
import ./rows { Delivery, Message, MessageKey, Reason, Stage, Words }
import ./seats { Seat }
import ./state { State }

pub data Crossed {
  key position: Int,
  sender_id: Text,
  sender: Text,
  is_mine: Bool,
  wording: Text,
  delivered_at: Moment,
}

export query crossed(user: User, db: State, id: Text) -> List<Crossed> {
  // Each is a delivery in this mediation, word for word, and is shown under its sender's name.
  claim if succeeds {
    every shown in result {
      shown.sender == (db.names.row(shown.sender_id) else "Someone")
        and shown.is_mine == (shown.sender_id == user.id)
        and any key: MessageKey { key.0 == id and shows(db, shown, key) }
    }
  }

  // None is left out or shown twice, and they're in the order that they crossed.
  claim if succeeds {
    every key: MessageKey {
      if key.0 == id and db.deliveries.row(key) is not none {
        any shown in result { shows(db, shown, key) }
      }
    }
  }

  claim if succeeds { result.size == db.deliveries.count_in(:under(id)) }
  claim if succeeds {
    every i in 1..result.size { result[i - 1].position <= result[i].position }
  }

  access.deliveries(db, seats.seat(db, user, id)).map((((_, sender_id, _), delivery)) => Crossed {
    position: delivery.position,
    sender_id,
    sender: name_of(db, sender_id),
    is_mine: sender_id == user.id,
    wording: delivery.wording,
    delivered_at: delivery.delivered_at,
  })
}

spec fn shows(db: State, shown: Crossed, key: MessageKey) -> Bool {
  db.deliveries.row(key) is some(delivery)
    and shown.sender_id == key.1
    and shown.wording == delivery.wording
    and shown.position == delivery.position
    and shown.delivered_at == delivery.delivered_at
}

// ## The mediator's part

// `seen` keeps a draft from replacing a request for changes that the mediator hasn't read.
export mutation draft(
  user: User,
  edit db: State,
  edit tx: Tx,
  id: Text,
  sender_id: Text,
  number: Int,
  seen: Seen<Stage>,
  wording: Words,
) {
  claim if succeeds {
    has_moved(old db, db, (id, sender_id, number), :drafted(wording))
  }

  seat = seats.open_seat(db, user, id)
  seat.check_mediator()
  message = on_its_way(db, seat, sender_id, number)
  seen.check_unchanged(message.stage)
  move(edit db, seat, sender_id, number, message, :drafted(wording))
  nudge(edit db, tx, sender_id)
}

export mutation hold(
  user: User,
  edit db: State,
  edit tx: Tx,
  id: Text,
  sender_id: Text,
  number: Int,
  seen: Seen<Stage>,
  reason: Reason,
) {
  claim if succeeds {
    has_moved(old db, db, (id, sender_id, number), :held(reason))
  }

  seat = seats.open_seat(db, user, id)
  seat.check_mediator()
  message = on_its_way(db, seat, sender_id, number)
  seen.check_unchanged(message.stage)
  move(edit db, seat, sender_id, number, message, :held(reason))
  nudge(edit db, tx, sender_id)
}

// ## The sender's part

const redrafted = "This draft has changed since you read it. Please read it again."

export mutation approve(
  user: User,
  edit db: State,
  edit tx: Tx,
  id: Text,
  number: Int,
  seen: Seen<Stage>,
) {
  // What crosses over is word for word what the sender was looking at.
  claim if succeeds {
    seen.value is :drafted(shown) and db.deliveries.row((id, user.id, number))?.wording == shown
  }

  // A sender can always approve the draft that's waiting, while the mediation is open.
  claim if seats.is_in_open_mediation(old db, user, id)
      and seen.value is :drafted(_)
      and access.saved_message(old db, (id, user.id, number))?.stage == seen.value {
    succeeds
  }

  seat = seats.open_seat(db, user, id)
  (message, wording) = draft_to_decide(db, seat, number, seen)
  move(edit db, seat, user.id, number, message, :approved(wording))
  position = db.deliveries.count_under(id) + 1
  db.deliveries.insert((id, user.id, number), Delivery { wording, position, delivered_at: tx.now })
  nudge(edit db, tx, seat.mediation.neighbor_of(user.id))
}

export mutation send_back(
  user: User,
  edit db: State,
  edit tx: Tx,
  id: Text,
  number: Int,
  seen: Seen<Stage>,
  reason: Reason,
) {
  claim if succeeds {
    seen.value is :drafted(shown)
      and has_moved(old db, db, (id, user.id, number), :sent_back(shown, reason))
  }

  seat = seats.open_seat(db, user, id)
  (message, wording) = draft_to_decide(db, seat, number, seen)
  move(edit db, seat, user.id, number, message, :sent_back(wording, reason))
  nudge_mediator(edit db, tx, seat.mediation)
}

// This takes no Seen, since a newer draft is no reason to keep what its sender wants dropped.
export mutation withdraw(user: User, edit db: State, id: Text, number: Int) {
  // Until a message's fate is settled, nothing but closing can keep its sender from withdrawing it.
  claim succeeds
    == (seats.is_in_open_mediation(old db, user, id)
      and access.saved_message(old db, (id, user.id, number))?.stage
        is some(:needs_draft | :drafted(_) | :sent_back(_, _)))
  claim if succeeds { has_moved(old db, db, (id, user.id, number), :withdrawn) }

  seat = seats.open_seat(db, user, id)
  seat.check_resident()
  message = on_its_way(db, seat, user.id, number)
  move(edit db, seat, user.id, number, message, :withdrawn)
}

// Returns the user's message and its draft, if that's still the one that they saw.
fn draft_to_decide(db: State, seat: Seat, number: Int, seen: Seen<Stage>) -> (Message, Words) {
  seat.check_resident()
  message = on_its_way(db, seat, seat.user_id, number)
  :drafted(wording) =
    message.stage else fail calls.invalid("The mediator is still working on a draft.")
  seen.check_unchanged(message.stage, message: redrafted)
  (message, wording)
}

// ## For both

// Returns a message that can still be acted on, or else says what has become of it.
fn on_its_way(db: State, seat: Seat, sender_id: Str, number: Int) -> Message {
  message = access.message(db, seat, sender_id, number)
    else fail calls.not_found("There's no such message.")
  match message.stage {
    :needs_draft | :drafted(_) | :sent_back(_, _) => message
    :private => fail calls.invalid("That message is private, and can't be passed on.")
    :approved(_) => fail calls.invalid("That message has already crossed over.")
    :withdrawn => fail calls.invalid("That message has been withdrawn.")
    :held(_) => fail calls.invalid("The mediator has held that message back.")
  }
}

fn move(edit db: State, seat: Seat, sender_id: Str, number: Int, message: Message, stage: Stage) {
  db.messages.put((seat.id, sender_id, number), Private(sender_id, Message { ..message, stage }))
}

// The message at `key` is now at `stage`, and no other has changed.
spec fn has_moved(before: State, after: State, key: MessageKey, stage: Stage) -> Bool {
  after.messages.differs_only_at(before.messages, key)
    and access.saved_message(after, key)?.stage == stage
}
