// What becomes of words that haven't been sent, in each box that people write in.
import test_tabs { BrowserTab, css }
import server/scenarios { wait }
import ./cast { Cast }
import ./helpers { is_signed_out, limit_notice, sign_in_by_form }
import ./main { play }
import ./threads

with scenarios

table Writing | writer: Str | page: Str   | button: Str          | label: Str {
  message     | "ann"       | "private"   | ""                   | "Write to mia"
  send_back   | "ann"       | "private"   | "Ask for changes"    | "What should be different?"
  decline     | "ann"       | "terms"     | "Decline, term 1"    | "What would work better? (optional)"
  request     | "ann"       | ""          | "Ask for a mediator" | "Who is it with, and what is it about?"
  report      | "ann"       | "follow_up" | "Report on term 1"   | "Note (optional)"
  reply       | "mia"       | "private"   | ""                   | "Write to ann"
  draft       | "mia"       | "private"   | "Revise the draft"   | "A calmer version, for bo to read"
  hold        | "mia"       | "private"   | "Hold back"          | "Tell ann why you won't carry this"
  term        | "mia"       | "terms"     | ""                   | "Propose a term"
  rewording   | "mia"       | "terms"     | "Reword term 1"      | "New wording"
}

fn each_writing() -> Writing { Writing.all[each(0..Writing.all.size)] }

fn Writing.is_in_dialog(self) -> Bool { self is :request | :report }

// Opens a tab that shows the box. It gets there by a link, so that Back stays in the app.
fn Writing.open(self) -> BrowserTab {
  cast = Cast()
  _ = cast.mia_drafts(cast.ann_writes("Shut up!"), "Quieter, please.")
  cast.propose("No TV")
  if self is :report {
    cast.both_accept(1)
    cast.close(14)
  }

  tab = (if @writer == "ann" { cast.ann } else { cast.mia }).open_tab("/account")
  tab.click("Home")
  if @page != "" { tab.click("Noise") }
  if @page == "terms" { tab.click(css("[role=tab]", showing: "Terms")) }
  if @button != "" { tab.click(@button) }
  tab
}

const words = "It started in March."

// ## Leaving

type WayOut = sign_out | home_link | back

fn try_to_leave(tab: BrowserTab, way: WayOut) {
  match way {
    :sign_out => tab.click("Sign out")
    :home_link => tab.click("Home")
    :back => tab.back()
  }
}

const leaving_question = "What you've written hasn't been sent. Leave and lose it?"

test "every box that people write in asks before its words are lost, and only then" with test_tabs {
  set_time_limit(2m)
  play(() => {
    writing = each_writing()
    (tab, has_typed) = (writing.open(), each(true, false))
    if has_typed { tab.type(writing.label, words) }
    tab.reload()
    expect tab.browser_messages().has("Leave site?") == has_typed
  })
}

test "from every box, each way out asks on the page, and loses the words only on a yes"
    with test_tabs {
  set_time_limit(3m)
  play(() => {
    writing = each_writing()
    way = if writing.is_in_dialog() { WayOut.back } else { WayOut.all[each(0..WayOut.all.size)] }
    tab = writing.open()
    tab.type(writing.label, words)
    wait(1s)  // Steps take no time, and Stet quotes back text that's typed in the instant it goes.
    address = tab.address()
    try_to_leave(tab, way)
    expect tab.browser_messages().is_empty() and tab.is_visible(leaving_question)
    tab.click("Stay")
    expect tab.address() == address and tab.value(writing.label) == words

    try_to_leave(tab, way)
    tab.click("Leave and lose it")
    wait(1s)
    expect if way is :sign_out { tab.is_visible("Sign in") } else { tab.address() != address }
    expect not tab.screen().contains(words) and not tab.is_visible(leaving_question)
    if way is :home_link { tab.back() }
    if way is :back { tab.forward() }
    expect not tab.screen().contains(words) and tab.browser_messages().is_empty()
  })
}

test "a link doesn't throw away an unsent message without asking" with test_tabs {
  play(() => {
    cast = Cast()
    tab = cast.open(cast.ann)
    tab.type("Write to mia", "It started in March.")
    tab.click("Home")
    tab.click("Stay")
    expect tab.address().starts_with("/mediations/")
    expect tab.value("Write to mia") == "It started in March."

    tab.click("Send to mia")
    tab.click("Home")
    expect tab.address() == "/"
  })
}

// test/shared_computer.sh checks that the browser leaves none in its own files either.
test "a reload doesn't bring unsent words back" with test_tabs {
  play(() => {
    cast = Cast()
    tab = cast.open(cast.ann)
    tab.type("Write to mia", "nightmares")
    wait(10s)
    tab.reload()
    expect tab.value("Write to mia") == "" and not tab.screen().contains("nightmares")
  })
}

// ## Dialogs

const discarding_question = "What you've written hasn't been sent. Close and lose it?"

fn click_beside_dialog(tab: BrowserTab) {
  tab.point_at(css("dialog"), -20.0, 20.0)
  tab.pointer_down()
  tab.pointer_up()
}

test "a stray click and Escape leave Ann her request, or her report's note, to send"
    with test_tabs {
  set_time_limit(2m)
  play(() => {
    (writing, text, button) = each(
      (Writing.request, "Bo and his TV", "Send to the staff"),
      (Writing.report, "Still loud", "Send report"),
    )
    tab = writing.open()
    if writing is :report { tab.click("Partly") }
    tab.type(writing.label, text)
    click_beside_dialog(tab)
    for _ in 0..each(1..=4) {
      was_asked = tab.is_visible(discarding_question)
      tab.press("escape")
      expect tab.is_visible(discarding_question) != was_asked
    }

    if tab.is_visible(discarding_question) { tab.click("Keep writing") }
    expect tab.value(writing.label) == text
    tab.click(button)
    expect tab.count(css("dialog")) == 0 and tab.count(css(".words"), showing: text) == 1
  })
}

test "no box loses its words to Escape or a click beside its dialog, unless its writer agrees"
    with test_tabs {
  set_time_limit(3m)
  play(() => {
    writing = each_writing()
    tab = writing.open()
    is_click = tab.count(css("dialog")) > 0 and each(false, true)
    tab.type(writing.label, words)
    wait(1s)
    if is_click { click_beside_dialog(tab) } else { tab.press("escape") }

    // A report's dialog takes no notice of such a click.
    is_asked = if is_click { writing is :request } else { writing.is_in_dialog() }
    expect tab.is_visible(discarding_question) == is_asked and tab.browser_messages().is_empty()
    if is_asked { tab.click("Keep writing") }
    expect tab.value(writing.label) == words
    if not is_asked { return }

    wait(1s)
    tab.press("escape")
    tab.click("Close and lose it")
    expect tab.count(css("dialog")) == 0 and not tab.screen().contains(words)
  })
}

test "Cancel closes a dialog at once, and so does Escape if it's empty" with test_tabs {
  play(() => {
    writing: Writing = each(:request, :report)
    tab = writing.open()
    tab.press("escape")
    expect tab.count(css("dialog")) == 0
    tab.click(writing.button)
    tab.type(writing.label, words)
    tab.type(writing.label, "")
    tab.press("escape")
    expect tab.count(css("dialog")) == 0
    tab.click(writing.button)
    tab.type(writing.label, words)
    tab.click("Cancel")
    expect tab.count(css("dialog")) == 0 and not tab.screen().contains(words)
  })
}

// ## Locking

test "half an hour after Ann walks away she's signed out, and only she gets her half message back"
    with test_tabs {
  set_time_limit(2m)
  play(() => {
    cast = Cast()
    tab = cast.open(cast.ann)
    tab.type("Write to mia", "It started in")
    wait(20m)
    cast.mia.send(Server.threads.write(cast.id, cast.ann_id, "How are you?"))
    wait(9m)
    expect tab.is_visible("How are you?")
    wait(2m)
    expect tab.is_visible(limit_notice) and is_signed_out(cast.ann)
    for word in ["Noise", "How are", "It started"] { expect not tab.screen().contains(word) }

    name = each("ann", "bo")
    sign_in_by_form(tab, name, "a-password")
    expect tab.value("Write to mia") == if name == "ann" { "It started in" } else { "" }
    expect tab.is_visible("How are you?") == (name == "ann")
    expect tab.screen().contains("It started") == (name == "ann")
    expect tab.browser_messages().is_empty()
  })
}

test "whoever sits down next isn't told of unsent words, and can't go back to Ann's screens"
    with test_tabs {
  set_time_limit(2m)
  play(() => {
    cast = Cast()
    _ = cast.ann_writes("Shut up!")
    tab = cast.open(cast.ann)
    tab.click("Home")
    tab.click("Noise")
    tab.type("Write to mia", "It started in")
    wait(31m)
    if each(true, false) { tab.click("Start over") }
    sign_in_by_form(tab, "bo", "a-password")
    for step in 0..3 {
      if step > 0 { tab.back() }
      for secret in ["It started", "Shut up", "With bo"] {
        expect not tab.screen().contains(secret)
      }
    }

    expect tab.browser_messages().is_empty()
  })
}

test "a page locks while it's asking Ann about leaving, and keeps her words for her alone"
    with test_tabs {
  set_time_limit(3m)
  play(() => {
    cast = Cast()
    tab = cast.ann.open_tab("/")
    tab.click("Noise")
    tab.type("Write to mia", "half a thought")
    try_to_leave(tab, WayOut.all[each(0..WayOut.all.size)])

    // A real page stands still while the browser asks, though a scene's tab answers at once.
    expect tab.browser_messages().is_empty()
    wait(29m)
    expect tab.is_visible(leaving_question)
    wait(2m)
    expect tab.is_visible(limit_notice) and is_signed_out(cast.ann)
    for secret in ["half a", "written", "Leave", "Noise"] {
      expect not tab.screen().contains(secret)
    }

    name = each("ann", "bo")
    sign_in_by_form(tab, name, "a-password")
    expect tab.value("Write to mia") == if name == "ann" { "half a thought" } else { "" }
    expect not tab.is_visible(leaving_question) and tab.browser_messages().is_empty()
    expect tab.screen().contains("half a") == (name == "ann")
  })
}

test "a page locks while it's asking about closing a dialog, and keeps the words" with test_tabs {
  set_time_limit(2m)
  play(() => {
    writing: Writing = each(:request, :report)
    tab = writing.open()
    tab.type(writing.label, words)
    tab.press("escape")
    wait(31m)
    for _ in 0..3 { tab.press("escape") }
    expect tab.title() == "Sign in again"
    for secret in [words, "written"] { expect not tab.screen().contains(secret) }
    sign_in_by_form(tab, "ann", "a-password")
    expect not tab.is_visible(discarding_question) and tab.value(writing.label) == words
  })
}
