// Whether the person who signed in is still at the computer.
//
// The server ends a session that has made no call for `idle_limit`, not counting those that keep a
// screen up to date. So each use has to make a call, and nothing else may.
import ../../src/account

// Uses that are closer together than this count as one.
const moment = 5s

var has_account = false

// Any call that the page makes by itself has to wait for this.
pub var is_in_use = false

// Called as someone's screens appear, since opening the app counts as using it.
pub action begin() {
  @has_account = true
  note_use()
}

// Dictation comes with no key, and a screen reader's click with no pointer.
task hear_events {
  run while @has_account

  loop {
    await Window.wait_for(["pointerdown", "click", "input"])
    note_use()
  }
}

// A key in a dialog never reaches the window. This hears it, and scrolling too, which doesn't count
// since news can cause it.
task hear_keys {
  run while @has_account

  loop {
    is_key = await Window.wait_for_input(false)
    if is_key { note_use() }
  }
}

action note_use() {
  restart if running

  tell_server()
  @is_in_use = true
  await sleep(moment)
  @is_in_use = false
}

action tell_server() {
  skip if running

  // The page reports an outage or an ended session by itself, and the next use tries again.
  _ = await Server.account.me() catch _ { return }
  await sleep(moment)
}
