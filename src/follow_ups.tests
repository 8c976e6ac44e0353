import test_tabs { css }
import time
import server/scenarios { checkpoint, kill, move_clock, start, wait }
import ./cast { Cast }
import ./helpers { invited, nudged, signed_in, to_do }
import ./main { play }
import ./mediations
import ./reports

with scenarios

// ## Setting a check-in

test "Mia closes with the check-in that's offered, and both residents see its date" with test_tabs {
  play(() => {
    cast = Cast.agreeing()
    mia = cast.open(cast.mia)
    mia.click("Close mediation")
    expect mia.value("Days until the check-in") == "14"
    mia.click("Follow up with a check-in")
    mia.click("Close it")
    for person in [cast.ann, cast.bo] {
      tab = person.open_tab("/")
      expect tab.texts(css(".mediations small")) == ["Being followed up · Check-in Mar 15, 2027"]
      tab.visit("/mediations/{cast.id}?part=agreement")
      expect tab.texts(css(".alert")) == [
        "This mediation was closed on March 1, 2027, and is being followed up, with a check-in on March 15, 2027.",
      ]
      expect tab.texts(css(".agreement .check-in")) == ["We'll check in on March 15, 2027."]
      expect tab.count(css("main > header button")) == 0
    }
  })
}

test "closing sets no check-in unless it's asked for, and one can be set and ended later"
    with test_tabs {
  play(() => {
    cast = Cast.agreeing()
    (mia, ann) = (cast.open(cast.mia), cast.ann.open_tab("/"))
    mia.click("Close mediation")
    mia.click("Close it")
    wait(3s)
    expect ann.texts(css(".mediations small")) == ["Closed Mar 1, 2027"]

    mia.click("Set a check-in")
    for days in ["0", "91", "1.5"] {
      mia.type("Days until the check-in", days)
      mia.click("Set it")
      expect mia.count(css(".field-error")) == 1 and cast.check_in_at() is none
    }

    mia.type("Days until the check-in", "30")
    mia.click("Set it")
    wait(3s)
    expect ann.texts(css(".mediations small")) == ["Being followed up · Check-in Mar 31, 2027"]

    mia.click("End follow-up")
    mia.click("End it")
    wait(3s)
    expect ann.texts(css(".mediations small")) == ["Closed Mar 1, 2027"]
  })
}

test "a check-in is 1 to 90 days of 24 hours ahead" {
  play(() => {
    cast = Cast.followed_up()
    for (days, is_taken) in [(0, false), (91, false), (-1, false), (1, true), (90, true)] {
      (earlier, sent_at) = (cast.check_in_at(), checkpoint().at)
      reply = cast.mia.post(
        "/_calls/follow_ups/set_check_in",
        "\{\"id\": \"{cast.id}\", \"days\": {days}}",
      )
      at = cast.check_in_at() else panic("no check-in")
      if is_taken {
        expect reply.status() == 200 and sent_at <= (at - 24h * days).ms() <= checkpoint().at
      } else {
        expect reply.contains("from 1 to 90") and at == earlier
      }
    }
  })
}

test "a check-in takes a closed mediation with an agreed term, and a refusal leaves it open" {
  play(() => {
    cast = Cast()
    Cast { id, mia, ann, .. } = cast
    cast.propose("No guests")
    cast.answer(ann, 1, :accepted)
    expect mia.send(Server.follow_ups.set_check_in(id, 14)) fails e
      and e.message == "Only a closed mediation can have a check-in."

    refusal = "Nothing has been agreed, so there's nothing to check in on."
    expect cast.close(14) fails e and e.message == refusal
    expect ann.send(Server.mediations.one(id)).closed_at is none
    cast.close(none)
    expect mia.send(Server.follow_ups.set_check_in(id, 14)) fails e and e.message == refusal
  })
}

test "Mia is told if the agreement changes while she's choosing a check-in" with test_tabs {
  play(() => {
    cast = Cast.agreeing()
    mia = cast.open(cast.mia)
    mia.click("Close mediation")
    mia.click("Follow up with a check-in")
    cast.answer(cast.bo, 2, :declined(none))
    wait(3s)
    mia.click("Close it")
    expect mia.screen().contains("The agreement has just changed.")
    expect cast.ann.send(Server.mediations.one(cast.id)).closed_at is none
  })
}

test "reopening ends a follow-up, and a late call doesn't end a newer one" {
  play(() => {
    cast = Cast.followed_up()
    late_end = Server.follow_ups.end(cast.id, Seen.of(cast.check_in_at() else never))
    cast.mia.send(Server.mediations.reopen(cast.id))
    expect cast.check_in_at() is none
    cast.close(7)
    expect cast.mia.send(late_end) fails e and e.code == "changed_elsewhere"
  })
}

test "setting, moving and ending each email both residents once, and a refusal emails nobody" {
  play(() => {
    cast = Cast.agreeing()
    wait(10m)
    var since = checkpoint()
    cast.close(14)
    expect nudged(since) == ["ann", "bo"]

    wait_for_day(1)
    since = checkpoint()
    too_late = "\{\"id\": \"{cast.id}\", \"days\": 91}"
    expect signed_in("mia").post("/_calls/follow_ups/set_check_in", too_late).status() == 400
    stale_end = Server.follow_ups.end(cast.id, Seen.of(Moment.epoch()))
    expect signed_in("mia").send(stale_end) fails e and e.code == "changed_elsewhere"
    expect nudged(since).is_empty()

    // She moves the check-in, ends the follow-up, and begins another.
    for days in [some(7), none, some(30)] {
      since = checkpoint()
      if days is some(ahead) {
        signed_in("mia").send(Server.follow_ups.set_check_in(cast.id, ahead))
      } else {
        cast.signed_in_again().end_follow_up()
      }

      expect nudged(since) == ["ann", "bo"]
    }
  })
}

test "followed-up mediations are listed between the open and the closed, by date" with test_tabs {
  play(() => {
    cast = Cast.followed_up()
    _ = cast.with_another("Open")
    cast.with_another("Sooner").close(3)
    cast.with_another("Later").close(30)
    cast.with_another("Done").close(none)
    for person in [cast.ann, cast.mia] {
      expect person.open_tab("/").texts(css(".mediations h2"))
        == ["Open", "Sooner", "Noise", "Later", "Done"]
    }
  })
}

// ## The check-in

const day = 24h

// Waits until just before the time of day at which the scene began, on this day. Whatever is due on
// that day then comes within a minute.
fn wait_for_day(number: Int) {
  began = time.parse("2027-03-01T09:00:00Z") else never
  wait(Duration.from_ms((began + day * number).ms() - checkpoint().at))
}

fn counts() -> List<Text> { ["ann", "bo"].flat_map(name => to_do(signed_in(name))) }

const two_each: List<Text> = ["2 terms to report on", "2 terms to report on"]

test "the check-in emails both, and three days later whoever still has a term, and then nobody"
    with test_tabs {
  play(() => {
    var cast = Cast.followed_up()
    wait_for_day(3)
    cast.signed_in_again().report(signed_in("ann"), 1, :working)
    wait(10m)
    var since = checkpoint()
    wait_for_day(14)
    expect since.outgoing_calls("MAIL").is_empty()
    expect nudged(since) == ["ann", "bo"] and counts() == two_each

    cast = cast.signed_in_again()
    for number in [1, 2] { cast.report(cast.ann, number, :working) }
    cast.report(cast.bo, 1, :partly)
    expect to_do(cast.ann).is_empty() and to_do(cast.bo) == ["1 term to report on"]
    mia = cast.mia.open_tab("/mediations/{cast.id}?part=follow_up")
    expect mia.texts(css(".awaited")) == ["bo has yet to report since the check-in."]
    expect mia.texts(css(".followed:has(.awaited) .term-wording")) == ["Wash pans the same day"]
    mia.close()
    wait(10m)

    since = checkpoint()
    wait_for_day(17)
    expect since.outgoing_calls("MAIL").is_empty()
    expect nudged(since) == ["bo"]

    since = checkpoint()
    wait_for_day(60)
    expect nudged(since).is_empty() and counts() == ["1 term to report on"]
    cast.report(signed_in("bo"), 2, :working)
    expect counts().is_empty()
  })
}

test "Bo's emails and all that he's sent go by his own reports, and never by Ann's" {
  play(() => {
    var cast = Cast.followed_up()
    (ann_reports, bo_reports) = (each(false, true), each(false, true))
    wait_for_day(15)
    cast = cast.signed_in_again()
    if bo_reports {
      for number in [1, 2] { cast.report(cast.bo, number, :working) }
    }

    before = what_is_sent(cast, "bo")
    if ann_reports {
      for number in [1, 2] { cast.report(cast.ann, number, :not_working) }
    }

    expect what_is_sent(cast, "bo") == before

    wait(10m)
    since = checkpoint()
    wait_for_day(18)
    emailed = nudged(since)
    expect emailed.has("ann") == not ann_reports and emailed.has("bo") == not bo_reports
    expect what_is_sent(cast, "bo") == before.replace(`"come"`, `"past_reminder"`)
  })
}

fn what_is_sent(cast: Cast, name: Str) -> Text {
  person = signed_in(name)
  person.post_call(Server.mediations.mine()).body
    + person.post_call(Server.reports.list(cast.id)).body
}

test "an open screen shows the check-in as it comes, and the agreement stops giving it"
    with test_tabs {
  play(() => {
    cast = Cast.followed_up()
    wait_for_day(13)
    wait(day - 5m)
    ann = signed_in("ann").open_tab("/mediations/{cast.id}?part=agreement")
    expect ann.count(css(".agreement .check-in")) == 1 and ann.count(css(".count")) == 0
    wait(6m)
    expect ann.count(css(".agreement .check-in")) == 0 and ann.texts(css(".count")) == ["2"]
    expect ann.has_text(css(".alert"), "Its check-in came on March 15, 2027.")
    ann.click(css("[role=tab]:last-child"))
    expect ann.is_visible("It's time to check in. You have 2 terms to report on.")
  })
}

test "another check-in replaces the count and the reminder, and comes even after an outage"
    with test_tabs {
  play(() => {
    cast = Cast.followed_up()
    wait_for_day(15)
    var since = checkpoint()
    signed_in("mia").send(Server.follow_ups.set_check_in(cast.id, 30))
    expect counts().is_empty() and nudged(since) == ["ann", "bo"]
    since = checkpoint()
    wait_for_day(44)
    expect since.outgoing_calls("MAIL").is_empty()

    kill()
    wait_for_day(46)
    start([])
    expect nudged(since) == ["ann", "bo"] and counts() == two_each

    wait_for_day(47)
    since = checkpoint()
    cast.signed_in_again().end_follow_up()
    expect nudged(since) == ["ann", "bo"]
    since = checkpoint()
    wait_for_day(60)
    expect nudged(since).is_empty() and counts().is_empty()
    expect cast.report(signed_in("ann"), 1, :working) fails e and e.kind is :invalid
    expect signed_in("ann").open_tab("/").texts(css(".mediations small")) == ["Closed Mar 1, 2027"]
  })
}

test "an outage over both the check-in and its reminder makes one email each" {
  play(() => {
    _ = Cast.followed_up()
    wait_for_day(13)
    since = checkpoint()
    kill()
    wait_for_day(20)
    start([])
    wait_for_day(30)
    expect nudged(since) == ["ann", "bo"]
  })
}

test "reopening cancels the check-in or its reminder, and losing the mediator doesn't" {
  play(() => {
    cast = Cast.followed_up()
    (today, is_reopened) = (each(2, 15), each(true, false))
    wait_for_day(today)
    if is_reopened {
      signed_in("mia").send(Server.mediations.reopen(cast.id))
    } else {
      cast.befall_mia(:disabled)
    }

    wait(10m)
    since = checkpoint()
    wait_for_day(today + 13)
    expect nudged(since).join(" ") == if is_reopened { "" } else { "ann bo" }
  })
}

// ## Where a check-in stands

// What this person's card and notice say, leaving out what they say of every follow-up.
fn status(name: Str) -> (Text, Text) {
  tab = signed_in(name).open_tab("/")
  card = tab.texts(css(".mediations small"))[0]
  tab.click("Noise")
  notice = tab.texts(css(".alert")).last() else never
  tab.close()
  (
    card.replace("Being followed up · ", ""),
    notice.replace("This mediation was closed on March 1, 2027, and is being followed up", ""),
  )
}

// Each of these is what `status` should give, for this day in March.
fn ahead(date: Int) -> (Text, Text) {
  ("Check-in Mar {date}, 2027", ", with a check-in on March {date}, 2027.")
}

fn waiting_since(date: Int) -> (Text, Text) {
  (
    "Check-in Mar {date}, 2027 · Waiting",
    ". Its check-in came on March {date}, 2027. It's waiting for a report.",
  )
}

fn overdue_since(date: Int) -> (Text, Text) {
  (
    "Check-in Mar {date}, 2027 · Overdue",
    ". Its check-in came on March {date}, 2027. A report is overdue.",
  )
}

fn all_finished(date: Int) -> (Text, Text) {
  ("Check-in finished Mar {date}, 2027", ". Its check-in finished on March {date}, 2027.")
}

fn own_finished(date: Int) -> (Text, Text) {
  (
    "Your check-in finished Mar {date}, 2027",
    ". Your check-in finished on March {date}, 2027. You can still report.",
  )
}

const all_three: List<Text> = ["ann", "bo", "mia"]

fn report_on_both(cast: Cast, name: Str) {
  resident = signed_in(name)
  for number in [1, 2] { cast.report(resident, number, :working) }
}

test "a check-in gives its date, is waiting for 72 hours, and then is overdue on an open page"
    with test_tabs {
  play(() => {
    cast = Cast.followed_up()
    came_at = cast.check_in_at() else never
    wait_for_day(13)
    for name in all_three { expect status(name) == ahead(15) }
    wait_for_day(14)
    wait(1m)
    for name in all_three { expect status(name) == waiting_since(15) }

    wait(Duration.from_ms((came_at + 72h - 1m).ms() - checkpoint().at))
    for name in all_three { expect status(name) == waiting_since(15) }
    homes = all_three.map(name => signed_in(name).open_tab("/"))
    screens = all_three.map(name => cast.open(signed_in(name)))
    wait(2m)
    (card, notice) = overdue_since(15)
    for tab in homes { expect tab.has_text(css(".mediations small"), card) }
    for tab in screens { expect tab.has_text(css(".alert"), notice) }
  })
}

test "reports from before a check-in don't finish it" with test_tabs {
  play(() => {
    cast = Cast.followed_up()
    wait_for_day(3)
    for name in ["ann", "bo"] { report_on_both(cast, name) }
    wait_for_day(13)
    for name in all_three { expect status(name) == ahead(15) }
    wait_for_day(14)
    wait(1m)
    for name in all_three { expect status(name) == waiting_since(15) }
  })
}

test "a finished check-in keeps its date through a later report and a restart, until the next"
    with test_tabs {
  play(() => {
    var cast = Cast.followed_up()
    wait_for_day(15)
    cast = cast.signed_in_again()
    var since = checkpoint()
    home = cast.mia.open_tab("/")
    cast.report(cast.ann, 1, :not_working)
    cast.report(cast.ann, 2, :partly)
    report_on_both(cast, "bo")
    wait(3s)
    expect home.has_text(css(".mediations small"), all_finished(16).0)
    home.close()
    expect to_do(cast.mia) == ["4 reports to read", "1 term not working"]
    finished = [own_finished(16), own_finished(16), all_finished(16)]
    expect all_three.map(status) == finished
    wait_for_day(20)
    expect nudged(since) == ["mia"]  // That's for the reports, and there's no reminder.

    cast = cast.signed_in_again()
    cast.report(cast.ann, 1, :working)
    expect all_three.map(status) == finished
    kill()
    start([])
    expect all_three.map(status) == finished

    wait_for_day(21)
    since = checkpoint()
    signed_in("mia").send(Server.follow_ups.set_check_in(cast.id, 7))
    expect nudged(since) == ["ann", "bo"]
    for name in all_three { expect status(name) == ahead(29) }
    wait_for_day(28)
    wait(1m)
    for name in all_three { expect status(name) == waiting_since(29) }

    wait_for_day(29)
    since = checkpoint()
    cast.signed_in_again().end_follow_up()
    expect nudged(since) == ["ann", "bo"]
    for name in all_three {
      (card, notice) = status(name)
      expect card == "Closed Mar 1, 2027" and not notice.contains("check-in")
    }
  })
}

test "it takes each resident's report on each term to finish, and Max then sees the same"
    with test_tabs {
  play(() => {
    var cast = Cast.followed_up()
    (_, max_id) = invited("max", :mediator)
    wait_for_day(15)
    cast = cast.signed_in_again()
    for _ in 0..2 {
      cast.report(cast.ann, 1, :working)
      cast.report(cast.bo, 2, :working)
    }

    for name in all_three { expect status(name) == waiting_since(15) }
    wait_for_day(18)
    for name in all_three { expect status(name) == overdue_since(15) }

    wait_for_day(19)
    cast = cast.signed_in_again()
    cast.report(cast.ann, 2, :working)
    cast.report(cast.bo, 1, :working)
    expect status("mia") == all_finished(20)
    cast.hand_over(max_id)
    expect status("max") == all_finished(20)
  })
}

test "Ann's check-in finishes with her own reports, and doesn't show whether or when Bo's came"
    with test_tabs {
  play(() => {
    cast = Cast.followed_up()
    wait_for_day(15)
    report_on_both(cast, "ann")
    expect all_three.map(status) == [own_finished(16), waiting_since(15), waiting_since(15)]
    wait_for_day(18)
    expect all_three.map(status) == [own_finished(16), overdue_since(15), overdue_since(15)]

    wait_for_day(19)
    before = what_is_sent(cast, "ann")
    report_on_both(cast, "bo")
    expect what_is_sent(cast, "ann") == before
    expect all_three.map(status) == [own_finished(16), own_finished(20), all_finished(20)]
  })
}

test "a report made after the clock is put back doesn't undo a finished check-in or move its date" {
  play(() => {
    var cast = Cast.followed_up()
    wait_for_day(16)
    for name in ["ann", "bo"] { report_on_both(cast, name) }
    overview = Server.mediations.one(cast.id)
    before = all_three.map(name => signed_in(name).send(overview).waiting.follow_up.finished_at)
    expect before.all(it => it is not none)

    move_clock(day * -each(1, 5))  // to after the check-in, or before it
    for name in ["ann", "bo"] { report_on_both(cast, name) }
    after = all_three.map(name => signed_in(name).send(overview).waiting.follow_up)
    expect after.map(it => it.finished_at) == before and after.all(it => it.to_report == 0)
  })
}

fn listed_for(name: Str) -> Text {
  signed_in(name).open_tab("/").texts(css(".mediations h2")).join(" ")
}

test "finished follow-ups go last, apart from Mia's with a term that isn't working" with test_tabs {
  play(() => {
    cast = Cast()  // Noise stays open, and so is listed first.
    [c, e, a, d, b] = ["C", "E", "A", "D", "B"].map(topic => cast.with_another(topic)) else never
    for (follow_up, days) in [(a, 14), (b, 10), (c, 19), (d, 30), (e, 5)] { follow_up.close(days) }
    wait_for_day(20)
    (ann, bo) = (signed_in("ann"), signed_in("bo"))
    a.report(ann, 1, :not_working)
    a.report(bo, 1, :working)
    for resident in [ann, bo] { e.report(resident, 1, :working) }
    expect listed_for("mia") == "Noise A B C D E"

    // A was finished before E, so these go by their check-ins and not by when they finished.
    expect listed_for("bo") == "Noise B C D E A"

    // Ann's report finishes C for her, and moves nothing for Bo.
    c.report(ann, 1, :not_working)
    d.report(ann, 1, :not_working)
    expect listed_for("mia") == "Noise C D A B E"
    expect listed_for("ann") == "Noise B D E A C" and listed_for("bo") == "Noise B C D E A"
  })
}

// ## A lost mediator

test "a follow-up that loses its mediator needs one, and a handover keeps its date" with test_tabs {
  play(() => {
    (cast, (_, max_id)) = (Cast.followed_up(), invited("max", :mediator))
    cast.with_another("Parking").close(none)
    check_in_at = cast.check_in_at()
    wait(48h)
    (since, coordinator) = (checkpoint(), signed_in("admin"))
    cast.befall_mia(each(:disabled, :demoted))
    expect nudged(since) == ["admin"]
    expect coordinator.open_tab("/").texts(css(".alert")) == ["1 mediation needs a mediator"]
    office = coordinator.open_tab("/oversight")
    expect office.texts(css("tbody .badge")) == ["Closed", "Needs a mediator"]
    for name in ["ann", "bo"] {
      tab = signed_in(name).open_tab("/")
      expect tab.texts(css(".mediations .status")) == ["This has no mediator right now."]
      tab.click("Noise")
      expect tab.screen().contains("This mediation has no mediator right now.")
    }

    cast.hand_over(max_id)
    wait(3s)
    expect office.texts(css("tbody .badge")) == ["Closed", "Being followed up"]
    expect office.texts(css("tbody .check-in")) == ["Check-in Mar 15, 2027"]
    expect signed_in("max").send(Server.mediations.one(cast.id)).check_in?.at == check_in_at
  })
}
