// Whether the person who signed in is still at the computer.
//
// The server ends a session that has made no call for `idle_limit`, not counting those that keep a
// screen up to date. So each use has to make a call, and nothing else may.
import tab
import ../../share/sessions
import ../../src/account

// Uses that are closer together than this count as one.
const moment = 5s

var has_account = false

// Any call that the page makes by itself has to wait for this.
pub var is_in_use = false

var last_use_ms = 0  // when the server last heard of a use in this tab
var is_idle = false

// A page that's offline or hidden doesn't hear that its session has ended, so it keeps time too.
pub live is_locked = Server.session_ended or @is_idle

// Called when a screen that needs an account appears.
pub action begin() {
  if @has_account { return }
  record_use()
  @has_account = true
}

// The account's other tabs share its session, so they need to know too.
fn record_use() {
  @last_use_ms = Clock.now().ms()
  _ = Storage.set(:local, "last_use_ms", "{@last_use_ms}")
}

// This goes by the clock, since a timer stands still while the computer sleeps.
task keep_time {
  run while @has_account
  restart on tab.visible, @last_use_ms

  loop {
    in_any_tab = Storage.get(:local, "last_use_ms")?.to_int() else @last_use_ms
    @is_idle = Clock.now().ms() - max(@last_use_ms, in_any_tab) >= sessions.idle_limit.ms()
    await sleep(1s)
  }
}

// Opening the app counts as using it, and so does signing in again.
task arrive {
  run while @has_account and not Server.session_ended

  note_use()
}

// Dictation comes with no key, and a screen reader's click with no pointer.
task hear_events {
  run while @has_account

  loop {
    await Window.wait_for(["pointerdown", "click", "input"])
    note_use()
  }
}

// A key in a dialog never reaches the window. This hears it, and scrolling too, which doesn't count
// since news can cause it.
task hear_keys {
  run while @has_account

  loop {
    is_key = await Window.wait_for_input(false)
    if is_key { note_use() }
  }
}

action note_use() {
  restart if running

  tell_server()
  @is_in_use = true
  await sleep(moment)
  @is_in_use = false
}

action tell_server() {
  skip if running

  // The page reports an outage or an ended session by itself, and the next use tries again.
  _ = await Server.account.me() catch _ { return }
  record_use()
  await sleep(moment)
}
