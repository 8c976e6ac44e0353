// The rows that the server saves. A form shows the message that follows each `where`.

pub type UserName = Text
  where not it.is_blank() and it.char_count() <= 100, "Enter a name of up to 100 characters."

// ## Mediations

pub type Topic = Text
  where not it.is_blank() and it.char_count() <= 80, "Enter a topic of up to 80 characters."

pub data Handover { from_id: Text, to_id: Text, at: Moment }

pub type CheckInDays = Int where 1 <= it <= 90, "Enter a whole number of days, from 1 to 90."

// Both residents see this, so it moves on at the same times whether or not anyone has reported.
pub type CheckInStage = ahead | come | past_reminder

pub data CheckIn { at: Moment, stage: CheckInStage = :ahead }

pub fn CheckIn.next_stage_at(self) -> Moment? {
  match @stage {
    :ahead => @at
    :come => @at + 72h
    :past_reminder => none
  }
}

pub data Mediation {
  topic: Topic,
  first_id: Text,
  second_id: Text,
  mediator_id: Text,
  opened_at: Moment,
  closed_at: Moment? = none,
  handovers: List<Handover> = [],
  check_in: CheckIn? = none,  // It's being followed up for as long as it has one.
  follow_up_count: Int = 0,   // how many have begun, which is also the latest one's number
}
  where first_id != second_id
    and mediator_id != first_id
    and mediator_id != second_id
    and (check_in is none or closed_at is not none)

pub fn Mediation.has_resident(self, user_id: Str) -> Bool {
  // The rules and the code that they check both call this, so it has a claim of its own.
  claim result == [@first_id, @second_id].has(user_id)

  user_id == @first_id or user_id == @second_id
}

// Whether it's open or being followed up, and so has to have a mediator.
pub fn Mediation.is_under_way(self) -> Bool { @closed_at is none or @check_in is not none }

pub fn Mediation.neighbor_of(self, resident_id: Str) -> Text {
  if resident_id == @first_id { @second_id } else { @first_id }
}

// ## Messages

pub type Words = Text
  where not it.is_blank() and it.char_count() <= 4_000,
    "Write something, in up to 4,000 characters."

// Each resident has a private thread with the mediator. A message's key is the mediation's id, that
// resident's id and its number in the thread. A shared counter would tell, by its gaps, how much a
// neighbor had written.
pub type MessageKey = (Text, Text, Int)

pub type Reason = Text
  where not it.is_blank() and it.char_count() <= 1_000, "Give a reason of up to 1,000 characters."

// How far a message has got on its way to the neighbor.
pub type Stage =
  | private  // It isn't meant for the neighbor at all.
  | needs_draft
  | drafted(wording: Words)
  | sent_back(wording: Words, reason: Reason)
  | approved(wording: Words)
  | withdrawn
  | held(reason: Reason)  // The mediator won't carry it.

pub data Message { author_id: Text, text: Words, written_at: Moment, stage: Stage }

// A message that has crossed over, which is all that a neighbor ever gets of it. It's saved under
// the message's key, so none can cross twice. `position` is its place among those that both can
// read.
pub data Delivery { wording: Words, position: Int, delivered_at: Moment }

// ## Terms

pub type Wording = Text
  where not it.is_blank() and it.char_count() <= 300, "Write the term in up to 300 characters."

// A term's key is its mediation's id and its number there. One that's removed keeps its number.
pub type TermKey = (Text, Int)

// `revision` counts the wordings, which tells one apart from the same words proposed again later.
pub data Term {
  wording: Wording,
  revision: Int = 1,
  earlier_wording: Wording? = none,
  is_removed: Bool = false,
}

// An answer's key is its term's, and then the resident's id.
pub type AnswerKey = (Text, Int, Text)

pub type Choice = accepted | declined(reason: Reason?)

// `wording` is what the resident was answering.
pub data Answer { choice: Choice, wording: Wording, answered_at: Moment }

// ## Reports

// The mediation's id, the resident's, and the report's number among that resident's. A shared
// counter would tell, by its gaps, that a neighbor had reported.
pub type ReportKey = (Text, Text, Int)

pub type Verdict = working | partly | not_working

pub type Note = Text where it.char_count() <= 1_000, "Keep the note to 1,000 characters."

// `follow_up` is the number of the one that it was made in, and `wording` is the term's at the
// time.
pub data Report {
  follow_up: Int,
  term_number: Int,
  wording: Wording,
  verdict: Verdict,
  note: Note?,
  reported_at: Moment,
}

// ## Asking for a mediator

pub data HelpRequest { text: Words, asked_at: Moment }

// ## What has been read

// The parts of a mediation in which each person has their own count of what they've read.
pub type Reading = thread(resident_id: Text) | shared | reports

// The mediation's id, the reader's, and the Reading's `saved_name`.
pub type ReadKey = (Text, Text, Text)

// A key can't hold a case, so each is saved as text. These are on disk, and so can't change. No
// resident's id is either of the last two.
pub table Reading.saved_name(self) -> Text {
  :thread(resident_id) => resident_id
  :shared              => ""
  :reports             => "reports"
}
