import calls { Seen }
import test_tabs { BrowserTab, css }
import server/scenarios { TestClient, checkpoint, kill, start, wait }
import ./cast { Cast }
import ./follow_ups
import ./helpers { invited, nudged, signed_in, to_do }
import ./main { play }
import ./mediations
import ./people
import ./threads
import ./waiting

with scenarios

const not_agreed = "That wording isn't in the agreement now, so your report wasn't sent."
const not_followed_up = "This mediation isn't being followed up."

// For each term, the latest verdict of each resident whose reports this person can read.
fn latest(cast: Cast, person: TestClient) -> List<Text> {
  person.send(Server.reports.list(cast.id)).terms.map(followed => {
    followed.standings.map(it => Text(it.latest?.verdict.name else "none")).join(" ")
  })
}

fn earlier(cast: Cast, person: TestClient) -> List<Text> {
  person.send(Server.reports.list(cast.id)).earlier.map(it => "{it.wording}: {it.verdict.name}")
}

test "a report goes to Mia alone, and a later one becomes the latest" {
  play(() => {
    var cast = Cast.followed_up()
    wait(72h)
    cast = cast.signed_in_again()
    since = checkpoint()
    cast.report(cast.ann, 1, :not_working, note: "TV until 2 AM again")
    expect nudged(since) == ["mia"] and since.places_reached("2 AM").is_empty()
    expect latest(cast, cast.mia) == ["not_working none", "none none"]
    expect latest(cast, cast.bo) == ["none", "none"]
    expect cast.agreed() == ["Quiet after ten", "Wash pans the same day"]

    kill()
    start([])
    wait(48h)
    cast = cast.signed_in_again()
    cast.report(cast.ann, 1, :working)
    cast.report(cast.bo, 1, :partly)
    expect latest(cast, cast.mia) == ["working partly", "none none"]
    expect latest(cast, cast.ann) == ["working", "none"]
    for person in [cast.ann, cast.mia] {
      expect earlier(cast, person) == ["Quiet after ten: not_working"]
    }

    expect earlier(cast, cast.bo).is_empty()
  })
}

test "only a report is taken, on an agreed term, with a note of up to 1,000 characters" {
  play(() => {
    cast = Cast.followed_up()
    Cast { id, ann, ann_id, .. } = cast
    for (number, wording) in [(3, "No guests"), (4, "No guests"), (2, "Quiet after ten")] {
      expect ann.send(Server.reports.add(id, number, wording, :working)) fails e
        and e.message == not_agreed
    }

    expect ann.send(Server.threads.write(id, ann_id, "It's loud.")) fails e
      and e.message == "This mediation has been closed."

    fields = `"term_number": 1, "wording": "Quiet after ten", "verdict": "partly"`
    for (size, status) in [(1_001, 400), (1_000, 200)] {
      body = "\{\"id\": \"{id}\", {fields}, \"note\": \"{"é".repeat(size)}\"}"
      expect ann.post("/_calls/reports/add", body).status() == status
    }

    expect latest(cast, ann) == ["partly", "none"] and earlier(cast, ann).is_empty()
  })
}

test "reports are taken only in a follow-up, and are latest only in their own" {
  play(() => {
    cast = Cast.agreeing()
    Cast { id, mia, ann, .. } = cast
    expect cast.report(ann, 1, :working) fails e and e.message == not_followed_up
    cast.close(none)
    expect cast.report(ann, 1, :working) fails e and e.message == not_followed_up

    mia.send(Server.follow_ups.set_check_in(id, 14))
    cast.report(ann, 1, :not_working)
    mia.send(Server.follow_ups.set_check_in(id, 7))
    expect latest(cast, ann) == ["not_working", "none"]

    if each(true, false) { cast.end_follow_up() } else { mia.send(Server.mediations.reopen(id)) }
    expect cast.report(ann, 1, :working) fails e and e.message == not_followed_up
    expect latest(cast, ann).is_empty() and earlier(cast, ann) == ["Quiet after ten: not_working"]

    mia.send(Server.mediations.reopen(id))
    cast.close(14)
    expect latest(cast, mia) == ["none none", "none none"]
    expect earlier(cast, mia) == ["Quiet after ten: not_working"]
  })
}

test "Ann can report with no mediator, and a handover takes her report from Mia to Max" {
  play(() => {
    (cast, (max, max_id)) = (Cast.followed_up(), invited("max", :mediator))
    coordinator = signed_in("admin")
    cast.befall_mia(:disabled)
    wait(10m)
    since = checkpoint()
    cast.report(cast.ann, 1, :not_working)
    expect nudged(since).is_empty()

    cast.hand_over(max_id)
    expect latest(cast, max) == ["not_working none", "none none"]
    coordinator.send(Server.people.set_disabled(cast.mia_id, false))
    expect latest(cast, signed_in("mia")) fails e and e.kind is :not_found
  })
}

test "each resident has 500 reports, and one who joins the staff is still just a resident here" {
  set_time_limit(2m)
  play(() => {
    cast = Cast.followed_up()
    Cast { id, mia, ann, bo, .. } = cast
    for _ in 0..500 {
      ann.send(Server.reports.add(id, 1, "Quiet after ten", :partly))
    }

    refusal = "You've made 500 reports, which is the limit for one mediation."
    expect cast.report(ann, 2, :working) fails e and e.message == refusal
    cast.report(bo, 1, :not_working)

    cast.promote_bo(:mediator)
    cast.report(bo, 1, :working)
    expect latest(cast, bo) == ["working", "none"]
    expect earlier(cast, bo) == ["Quiet after ten: not_working"]
    end = Server.follow_ups.end(id, Seen.of(cast.check_in_at() else never))
    for call in [Server.follow_ups.set_check_in(id, 7), end] {
      expect bo.send(call) fails e and e.message == "Only the mediator can do that."
    }

    cast.end_follow_up()
    mia.send(Server.follow_ups.set_check_in(id, 7))
    expect cast.report(ann, 2, :working) fails e and e.message == refusal
  })
}

// ## The screens

fn open_follow_up(person: TestClient) -> BrowserTab {
  tab = person.open_tab("/")
  tab.click("Noise")
  tab
}

test "Ann reports from her screen, and Mia sees both residents' reports together" with test_tabs {
  play(() => {
    cast = Cast.followed_up()
    [ann, bo, mia] = [cast.ann, cast.bo, cast.mia].map(open_follow_up) else never
    cast.report(cast.bo, 1, :partly)
    wait(3s)
    bos_screen = bo.screen()
    for (verdict, note) in [("Not working", "TV until 2 AM again"), ("Working", "")] {
      ann.click("Report on term 1")
      expect ann.is_visible("Only you and mia will see this report.")
      ann.click(verdict)
      ann.type("Note (optional)", note)
      ann.click("Send report")
    }

    wait(3s)
    expect ann.texts(css(".followed .status")) == ["You: Working", "You: No report yet"]
    expect mia.texts(css(".followed .status"))
      == ["ann: Working", "bo: Partly", "ann: No report yet", "bo: No report yet"]
    expect mia.texts(css(".earlier p"))
      == ["Quiet after ten", "ann: Not working", "“TV until 2 AM again”", "Mar 1, 2027, 9:00 AM"]
    expect mia.count(css(".followed button")) == 0
    expect bo.screen() == bos_screen and not bo.received_text().contains("2 AM")
  })
}

test "a report on words that have left the agreement is refused, and its note stays"
    with test_tabs {
  play(() => {
    cast = Cast.followed_up()
    cast.report(cast.ann, 1, :not_working)
    ann = open_follow_up(cast.ann)
    ann.click("Report on term 1")
    ann.click("Partly")
    ann.type("Note (optional)", "Better by eleven")
    cast.mia.send(Server.mediations.reopen(cast.id))
    wait(3s)
    ann.click("Send report")
    expect ann.is_visible(not_followed_up)

    cast.reword(1, "Quiet after nine")
    cast.both_accept(1)
    cast.close(14)
    wait(3s)
    ann.click("Send report")
    expect ann.is_visible(not_agreed) and ann.value("Note (optional)") == "Better by eleven"
    ann.click("Cancel")
    for tab in [ann, open_follow_up(cast.mia)] {
      expect tab.texts(css(".earlier .term-wording")) == ["Quiet after ten"]
      expect tab.texts(css(".followed .term-wording"))[0] == "Quiet after nine"
      expect tab.texts(css(".followed .status")).all(it => it.ends_with("No report yet"))
    }
  })
}

test "a report whose form was opened in one follow-up is saved in the next" with test_tabs {
  play(() => {
    cast = Cast.followed_up()
    ann = open_follow_up(cast.ann)
    ann.click("Report on term 1")
    ann.click("Partly")
    cast.mia.send(Server.mediations.reopen(cast.id))
    wait(3s)
    cast.close(7)
    wait(3s)
    ann.click("Send report")
    expect ann.texts(css(".followed .status")) == ["You: Partly", "You: No report yet"]
    expect latest(cast, cast.mia) == ["partly none", "none none"]
    expect earlier(cast, cast.mia).is_empty()
  })
}

test "the tab comes with the first follow-up, and keeps its reports afterward" with test_tabs {
  play(() => {
    cast = Cast.agreeing()
    ann = cast.ann.open_tab("/mediations/{cast.id}?part=follow_up")
    expect ann.is_visible("Send to mia") and ann.count(css("[role=tab]")) == 4
    cast.close(14)
    cast.report(cast.ann, 2, :working)
    cast.end_follow_up()
    wait(3s)
    expect ann.is_visible("The follow-up has ended.") and not ann.is_visible("Report on term 2")
    expect ann.texts(css(".earlier .status")) == ["You: Working"]
  })
}

test "no screen of a follow-up panics, whatever is pressed" with test_tabs {
  set_time_limit(2m)
  play(() => {
    cast = Cast.followed_up()
    for verdict in Verdict.all { cast.report(cast.ann, 1, verdict) }
    open_follow_up([cast.ann, cast.mia][each(0..2)]).run_random_steps(60)
  })
}

// ## The mediator's counts

test "Mia's card counts unread reports and terms that aren't working, which put it first"
    with test_tabs {
  play(() => {
    cast = Cast.followed_up()
    cast.with_another("Sooner").close(3)
    (home, order) = (cast.mia.open_tab("/"), css(".mediations h2"))
    cast.report(cast.ann, 1, :not_working)
    wait(3s)
    expect to_do(cast.mia) == ["1 report to read", "1 term not working"]
    expect home.texts(order) == ["Noise", "Sooner"]
    for person in [cast.ann, cast.bo] {
      expect to_do(person).is_empty() and person.open_tab("/").texts(order) == ["Sooner", "Noise"]
    }

    cast.report(cast.bo, 1, :not_working)
    cast.report(cast.bo, 2, :partly)
    cast.report(cast.ann, 1, :working)
    expect to_do(cast.mia) == ["4 reports to read", "1 term not working"]

    tab = open_follow_up(cast.mia)
    wait(3s)
    expect to_do(cast.mia) == ["1 term not working"]
    tab.close()
    cast.report(cast.bo, 1, :working)
    wait(3s)
    expect to_do(cast.mia) == ["1 report to read"] and home.texts(order) == ["Sooner", "Noise"]
  })
}

test "a report that came after Mia's look stays unread, and an old one isn't counted as not working"
    with test_tabs {
  play(() => {
    cast = Cast.followed_up()
    cast.mia.send(Server.waiting.mark_reports_read(cast.id, 99))
    for number in [1, 2] { cast.report(cast.ann, number, :not_working) }
    cast.mia.send(Server.waiting.mark_reports_read(cast.id, 1))
    expect to_do(cast.mia) == ["1 report to read", "2 terms not working"]
    cast.end_follow_up()
    expect to_do(cast.mia) == ["1 report to read"]
    cast.mia.send(Server.follow_ups.set_check_in(cast.id, 14))
    expect to_do(cast.mia) == ["1 report to read"]
  })
}

test "each mediator has their own count of reports to read, which a handover doesn't lose"
    with test_tabs {
  play(() => {
    (cast, (max, max_id)) = (Cast.followed_up(), invited("max", :mediator))
    for _ in 0..2 { cast.report(cast.ann, 1, :working) }
    tab = open_follow_up(cast.mia)
    wait(3s)
    tab.close()
    cast.hand_over(max_id)
    cast.report(cast.ann, 1, :working)
    expect to_do(max) == ["3 reports to read"]
    cast.hand_over(cast.mia_id, from_id: max_id)
    expect to_do(cast.mia) == ["1 report to read"]
  })
}
