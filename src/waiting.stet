// What's waiting for someone in a mediation. It's all counted from the rows that they may see.
import server/backend { User }
import ./access
import ./mediations
import ./reports
import ./rows { Message, Reading, Stage }
import ./seats { Seat }
import ./state { State }

// `arrived` is how much has ever come for the user to read. They pass it back once they have.
pub data Inbox { arrived: Size, unread: Int }

fn Inbox.new(arrived: Size, read_count: Size) -> Inbox {
  Inbox { arrived, unread: max(0, arrived - read_count) }
}

// `drafts` are to write if the user is the mediator, and to approve if they're the resident.
pub data ThreadWaiting { resident_id: Text, inbox: Inbox, drafts: Int }

// The reports that have come, and the terms where either latest one is "Not working", are counted
// only for the mediator. The terms to report on since the check-in are counted only for a resident.
// `finished_at` goes by both residents' reports for the mediator, and by their own for a resident.
pub data FollowUpWaiting { inbox: Inbox, not_working: Int, to_report: Int, finished_at: Moment? }

// `terms` are those that a resident hasn't answered, or for the mediator, those that were declined.
pub data Waiting {
  threads: List<ThreadWaiting>,
  shared: Inbox,
  terms: Int,
  follow_up: FollowUpWaiting,
}

// Private rows are fetched with `map`, and counted afterward, so that secrecy.stet can follow them.
pub fn for_seat(db: State, seat: Seat) -> Waiting {
  threads = mediations.confiding_in(db, seat).map(resident => in_thread(db, seat, resident.id))
  waits = access.term_numbers(db, seat).map(number => term_waits(db, seat, number))
  Waiting {
    threads,
    shared: shared_inbox(db, seat),
    terms: waits.count(it => it),
    follow_up: in_follow_up(db, seat),
  }
}

pub fn in_thread(db: State, seat: Seat, resident_id: Str) -> ThreadWaiting {
  numbers = access.message_numbers(db, seat, resident_id)
  found = numbers.map(number => access.message(db, seat, resident_id, number))
  count_thread(seat, resident_id, found, access.read_count(db, seat, :thread(resident_id)))
}

fn count_thread(
  seat: Seat,
  resident_id: Str,
  found: [Message?],
  read_count: Size,
) -> ThreadWaiting {
  messages = found.filter_map(message => message)
  is_open = seat.mediation.closed_at is none
  ThreadWaiting {
    resident_id,
    inbox: Inbox(messages.count(message => is_news(seat, message)), read_count),
    drafts: messages.count(it => is_open and is_their_turn(it.stage, seat.is_mediator)),
  }
}

table is_their_turn(stage: Stage, is_mediator: Bool) -> Bool {
  :needs_draft or :sent_back(_, _) | true  => true
  :drafted(_)                      | false => true
  _                                | _     => false
}

pub fn term_waits(db: State, seat: Seat, number: Int) -> Bool {
  if seat.mediation.closed_at is not none { return false }
  if access.term(db, seat, number)?.is_removed != false { return false }
  if not seat.is_mediator { return access.answer(db, seat, number, seat.user_id) is none }
  [seat.mediation.first_id, seat.mediation.second_id].any(resident_id => {
    access.answer(db, seat, number, resident_id)?.choice is some(:declined(_))
  })
}

fn shared_inbox(db: State, seat: Seat) -> Inbox {
  arrived = access.deliveries(db, seat).count((((_, sender_id, _), _)) => sender_id != seat.user_id)
  Inbox(arrived, access.read_count(db, seat, :shared))
}

pub fn in_follow_up(db: State, seat: Seat) -> FollowUpWaiting {
  terms = reports.followed_terms(db, seat)
  standings = terms.map(followed => followed.standings)
  FollowUpWaiting {
    inbox: reports_inbox(db, seat),
    not_working: standings.count(
      both => seat.is_mediator and both.any(it => it.latest?.verdict is some(:not_working))
    ),
    to_report: standings.count(own => not seat.is_mediator and own.any(it => it.is_awaited)),
    finished_at: reports.finished_at(terms),
  }
}

fn reports_inbox(db: State, seat: Seat) -> Inbox {
  if not seat.is_mediator { return Inbox(0, 0) }
  arrived = access.report_count(db, seat, seat.mediation.first_id)
    + access.report_count(db, seat, seat.mediation.second_id)
  Inbox(arrived, access.read_count(db, seat, :reports))
}

// Only final stages count, so an inbox never shrinks. A message on its way is counted as a draft.
fn is_news(seat: Seat, message: Message) -> Bool {
  match message.stage {
    :private => message.author_id != seat.user_id
    :held(_) => not seat.is_mediator
    else => false
  }
}

// `thread_id` is the id of the thread's resident, or none for the messages that have crossed over.
export mutation mark_read(user: User, edit db: State, id: Text, thread_id: Text?, arrived: Size) {
  reading: Reading = if thread_id is some(resident_id) { :thread(resident_id) } else { :shared }
  mark(edit db, seats.seat(db, user, id), reading, arrived)
}

export mutation mark_reports_read(user: User, edit db: State, id: Text, arrived: Size) {
  seat = seats.seat(db, user, id)
  seat.check_mediator()
  mark(edit db, seat, :reports, arrived)
}

// `arrived` is the count that was on the screen, so that whatever has come since stays unread.
fn mark(edit db: State, seat: Seat, reading: Reading, arrived: Size) {
  inbox = match reading {
    :thread(resident_id) => in_thread(db, seat, resident_id).inbox
    :shared => shared_inbox(db, seat)
    :reports => reports_inbox(db, seat)
  }

  count = min(arrived, inbox.arrived)
  if count > access.read_count(db, seat, reading) {
    db.read_counts.put(access.read_key(seat, reading), count)
  }
}
