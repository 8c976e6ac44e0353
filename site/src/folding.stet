// How much of a long thread is folded away as it appears.
import ../../src/threads { Entry }
import ./facts { is_on_its_way }

const always_shown = 4

// A thread begins at its last few messages, or earlier, at the first that's on its way or may be
// unread.
pub fn count_to_fold(entries: [Entry], unread: Int) -> Int {
  first_shown = min(
    max(0, entries.size - always_shown),
    entries.find_where(it => is_on_its_way(it.stage)) else entries.size,
  )
  if unread == 0 { first_shown } else { min(first_shown, first_maybe_unread(entries, unread)) }
}

// Returns a position. The server saves how many pieces of news were read, and not which, so this
// errs toward showing a message. News is one of two things (`is_news` in src/waiting.stet):
// - A private message from the other person. Those come in order, so any that are unread are among
//   the last `unread` of them. If there aren't that many, the whole thread is shown.
// - One's own message being held back. That can happen long after it was written, so its place says
//   nothing of whether it's unread.
fn first_maybe_unread(entries: [Entry], unread: Int) -> Int {
  received = entries.filter(it => it.stage is :private and not it.is_mine)
  first_received = received.get(received.size - unread).map(it => it.number - 1) else 0
  first_held = entries.find_where(it => it.stage is :held(_)) else entries.size
  min(first_received, first_held)
}
