import calls { Seen }
import test_tabs { BrowserTab, css, open_tab }
import server/scenarios { kill, start, wait }
import ./cast { Cast }
import ./helpers { invited, is_signed_out, limit_notice, sign_in_by_form, signed_in }
import ./main { play }
import ./people
import ./relay
import ./requests
import ./threads

test "signing in takes the right password, which its owner can change" with scenarios, test_tabs {
  play(() => {
    (_, tab) = (invited("ann"), open_tab("/"))
    sign_in_by_form(tab, "ann", "a-wrong-one")
    expect tab.is_visible("Those details don't match an account.")
    sign_in_by_form(tab, "ann", "a-password")
    tab.visit("/account")
    tab.type("Current password", "a-password")
    tab.type("New password", "another-password")
    tab.click("Change password")
    expect tab.is_visible("Your password has been changed.")
  })
}

// ## Walking away
// unsent.tests has what becomes of unsent words then.

test "typing for an hour keeps Ann signed in, and closing the browser doesn't"
    with scenarios, test_tabs {
  set_time_limit(2m)
  play(() => {
    cast = Cast()
    (tab, words) = (cast.open(cast.ann), "one two three four five six seven".split(' ').list())
    for count in 1..=7 {
      if count > 1 { wait(10m) }
      tab.type("Write to mia", words[..count].join(" "))
    }

    tab.click("Send to mia")
    expect tab.texts(css(".message .words")) == [words.join(" ")]
    tab.close()
    wait(31m)
    expect cast.open(cast.ann).is_visible(limit_notice)
  })
}

type Use = key | click | touch | typing_in_dialog | key_in_dialog

test "any key, click or touch starts the half hour again" with scenarios, test_tabs {
  set_time_limit(3m)
  play(() => {
    cast = Cast()
    (tab, use) = (cast.ann.open_tab("/"), Use.all[each(0..Use.all.size)])
    if use is :typing_in_dialog | :key_in_dialog { tab.click("Ask for a mediator") }
    wait(29m)
    match use {
      :key | :key_in_dialog => tab.press("left")
      :click => tab.click(css("h1"))
      :touch => tab.tap(css("h1"))
      :typing_in_dialog => tab.type("Who is it with, and what is it about?", "Bo")
    }

    wait(29m)
    expect not tab.is_visible("Sign in")
    wait(2m)
    expect tab.is_visible("Sign in") and is_signed_out(cast.ann)
  })
}

test "news that came while Ann was away is unread until she's back" with scenarios, test_tabs {
  play(() => {
    cast = Cast()
    tab = cast.open(cast.ann)
    wait(1m)
    cast.mia.send(Server.threads.write(cast.id, cast.ann_id, "How are you?"))
    wait(1m)
    expect tab.texts(css(".count")) == ["1"]
    tab.press("shift")
    expect tab.count(css(".count")) == 0
  })
}

type Event = news | hidden_and_shown | outage | restart | lost_and_regained | use_elsewhere

test "nothing that happens with nobody at the computer keeps its session alive"
    with scenarios, test_tabs {
  set_time_limit(2m)
  play(() => {
    cast = Cast()
    Cast { id, mia, mia_id, ann, ann_id, .. } = cast
    tab = mia.open_tab(
      ["/", "/people", "/mediations/{id}", "/mediations/{id}?part=shared"][each(0..4)]
    )
    seen = cast.mia_drafts(cast.ann_writes("Shut up!"), "Quieter, please.")
    wait(20m)
    match Event.all[each(0..Event.all.size)] {
      :news => {}
      :hidden_and_shown => {
        tab.hide()
        wait(1m)
        tab.show()
      }
      :outage => {
        tab.set_network(:offline)
        wait(1m)
        tab.set_network(:ok)
      }
      :restart => {
        kill()
        wait(1m)
        start([])
      }
      :lost_and_regained => {
        cast.befall_mia(:demoted)
        wait(1m)
        signed_in("admin").send(Server.people.set_role(mia_id, :mediator))
      }
      :use_elsewhere => signed_in("mia").open_tab("/", browser: "phone").click("Noise")
    }

    ann.send(Server.threads.write(id, ann_id, "I'm afraid.", :keep_private))
    ann.send(Server.relay.approve(id, 1, seen))
    ann.send(Server.requests.ask("The smoke"))
    wait(5m)
    tab.close()
    wait(6m)
    expect is_signed_out(mia)
  })
}

type Leftover = half_message | request_dialog | question | quoted_words | error_page

// Leaves something private on the page, and returns words of it.
fn leave_on_screen(cast: Cast, leftover: Leftover) -> (BrowserTab, Text) {
  _ = cast.ann_writes("Shut up!")
  tab = cast.open(if leftover is :error_page { cast.mia } else { cast.ann })
  match leftover {
    :half_message => tab.type("Write to mia", "It started in")
    :request_dialog => {
      tab.click("Home")
      tab.click("Ask for a mediator")
      tab.type("Who is it with, and what is it about?", "It started in")
    }
    :question => {
      tab.click("Withdraw")
      return (tab, "Withdraw this message?")
    }
    :quoted_words => {
      tab.type("Write to mia", "It started in")
      cast.close(none)
    }
    :error_page => {
      tab.type("Write to ann", "It started in")
      cast.befall_mia(:demoted)
    }
  }

  wait(3s)
  (tab, "It started in")
}

test "a page that's left open shows nothing private, even offline, until its owner signs in again"
    with scenarios, test_tabs {
  set_time_limit(3m)
  play(() => {
    leftover = Leftover.all[each(0..Leftover.all.size)]
    (tab, words) = leave_on_screen(Cast(), leftover)
    expect tab.screen().contains(words)
    is_offline = each(false, true)
    if is_offline { tab.set_network(:offline) }
    wait(30m + 5s)
    for _ in 0..3 { tab.press("escape") }
    expect tab.is_visible(limit_notice) and tab.title() == "Sign in again"
    for secret in [words, "Noise", "Shut up", "mia"] { expect not tab.screen().contains(secret) }

    if is_offline { tab.set_network(:ok) }
    sign_in_by_form(tab, if leftover is :error_page { "mia" } else { "ann" }, "a-password")
    expect tab.screen().contains(words)
  })
}

test "using one tab keeps another open, and leaving both locks a hidden one too"
    with scenarios, test_tabs {
  set_time_limit(2m)
  play(() => {
    cast = Cast()
    (used, hidden) = (cast.open(cast.ann), cast.open(cast.ann))
    hidden.hide()
    for _ in 0..2 {
      wait(20m)
      used.press("shift")
    }

    expect hidden.is_visible("Noise")
    wait(31m)
    expect not hidden.is_visible("Noise")
  })
}

test "a browser that stores nothing stays signed in while it's used" with scenarios, test_tabs {
  set_time_limit(2m)
  play(() => {
    cast = Cast()
    tab = cast.open(cast.ann)
    tab.set_storage_full(true)
    for _ in 0..2 {
      wait(20m)
      tab.press("shift")
    }

    expect tab.is_visible("Noise")
  })
}
