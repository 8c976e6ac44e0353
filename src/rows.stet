// The rows that the server saves. A form shows the message that follows each `where`.

pub type UserName = Text
  where not it.is_blank() and it.char_count() <= 100, "Enter a name of up to 100 characters."

// ## Mediations

pub type Topic = Text
  where not it.is_blank() and it.char_count() <= 80, "Enter a topic of up to 80 characters."

pub data Mediation {
  topic: Topic,
  first_id: Text,
  second_id: Text,
  mediator_id: Text,
  opened_at: Moment,
} where first_id != second_id and mediator_id != first_id and mediator_id != second_id

pub fn Mediation.has_resident(self, user_id: Str) -> Bool {
  // The rules and the code that they check both call this, so it has a claim of its own.
  claim result == [@first_id, @second_id].has(user_id)

  user_id == @first_id or user_id == @second_id
}

pub fn Mediation.neighbor_of(self, resident_id: Str) -> Text {
  if resident_id == @first_id { @second_id } else { @first_id }
}

// ## Messages

pub type Words = Text
  where not it.is_blank() and it.char_count() <= 4_000,
    "Write something, in up to 4,000 characters."

// Each resident has a private thread with the mediator. A message's key is the mediation's id, that
// resident's id and its number in the thread. A shared counter would tell, by its gaps, how much a
// neighbor had written.
pub type MessageKey = (Text, Text, Int)

pub data Message { author_id: Text, text: Words, written_at: Moment }
