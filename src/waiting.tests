import calls { Seen }
import test_tabs { css }
import server/scenarios { kill, start, wait }
import ./cast { Cast }
import ./helpers { signed_in, to_do }
import ./main { play }
import ./relay
import ./terms
import ./threads

with scenarios

// Ann has sent two messages across, and has one drafted and two that aren't. Mia has written to Ann
// once. Of four terms, Ann has accepted one, Bo has declined two, and one has been removed.
fn busy() -> Cast {
  cast = Cast()
  for _ in 0..2 { cast.carry(cast.ann, "Ugh.", "Please.") }
  _ = cast.mia_drafts(cast.ann_writes("Ugh."), "Please.")
  for _ in 0..2 { _ = cast.ann_writes("Ugh.") }
  cast.mia.send(Server.threads.write(cast.id, cast.ann_id, "How are you?"))
  for wording in ["One", "Two", "Three", "Four"] { cast.propose(wording) }
  cast.answer(cast.ann, 1, :accepted)
  for number in [1, 2] { cast.answer(cast.bo, number, :declined(none)) }
  cast.mia.send(Server.terms.remove(cast.id, Seen.of(cast.question(cast.ann, 4).proposal)))
  cast
}

test "the first screen says what's waiting for each person" with test_tabs {
  play(() => {
    cast = busy()
    expect to_do(cast.ann)
      == ["1 draft to approve", "1 private message to read", "2 terms to answer"]
    expect to_do(cast.bo) == ["2 shared messages to read", "1 term to answer"]
    expect to_do(cast.mia) == ["2 drafts to write", "2 shared messages to read", "2 terms declined"]

    cast.close(none)
    expect to_do(cast.ann) == ["1 private message to read"]
  })
}

test "a tab's count goes when its messages are shown, and not before" with test_tabs {
  play(() => {
    cast = busy()
    (ann, bo) = (cast.open(cast.ann), cast.open(cast.bo))
    wait(3s)
    expect ann.texts(css(".count")) == ["1", "2"] and bo.texts(css(".count")) == ["2", "1"]
    bo.click(css("[role=tab]:nth-child(2)"))
    wait(3s)
    expect bo.texts(css(".count")) == ["1"]

    // The first screen leads to whatever is still waiting.
    bo.click("Home")
    bo.click("Noise")
    expect bo.is_visible("You haven't answered")
  })
}

test "what comes after the last look is unread, including a message that's held back"
    with test_tabs {
  play(() => {
    cast = Cast()
    number = cast.ann_writes("You'll be sorry.")
    cast.ann.send(Server.waiting.mark_read(cast.id, cast.ann_id, 99))
    cast.mia.send(Server.relay.hold(cast.id, cast.ann_id, number, Seen.of(:needs_draft), "No."))
    expect to_do(cast.ann) == ["1 private message to read"] and to_do(cast.mia).is_empty()
  })
}

test "Mia's reports, private messages and shared messages are each read apart, and stay read"
    with test_tabs {
  play(() => {
    cast = Cast.agreeing()
    for text in ["One", "Two"] {
      cast.ann.send(Server.threads.write(cast.id, cast.ann_id, text, :keep_private))
    }

    cast.carry(cast.ann, "Ugh.", "Please.")
    cast.close(14)
    for _ in 0..3 { cast.report(cast.ann, 1, :working) }
    (private, shared) = ("2 private messages to read", "1 shared message to read")
    expect to_do(cast.mia) == [private, shared, "3 reports to read"]

    tab = cast.mia.open_tab("/mediations/{cast.id}?part=follow_up")
    wait(3s)
    expect to_do(cast.mia) == [private, shared]
    tab.click(css("[role=tab]", showing: "ann"))
    wait(3s)
    expect to_do(cast.mia) == [shared]
    tab.click(css("[role=tab]", showing: "Shared"))
    wait(3s)
    expect to_do(cast.mia).is_empty()

    tab.close()
    kill()
    start([])
    cast.report(cast.ann, 1, :working)
    expect to_do(cast.mia) == ["1 report to read"]
  })
}

test "what has been read is saved under the names that earlier releases used" {
  expect [Reading.thread("ann"), :shared, :reports].map(it => it.saved_name())
    == ["ann", "", "reports"]
}

test "a thread id that spells another part's saved name marks nothing as read" with test_tabs {
  play(() => {
    cast = Cast.agreeing()
    cast.carry(cast.ann, "Ugh.", "Please.")
    cast.close(14)
    cast.report(cast.ann, 1, :working)
    for thread_id in ["", "reports"] {
      cast.mia.send(Server.waiting.mark_read(cast.id, thread_id, 1))
    }

    expect to_do(cast.mia) == ["1 shared message to read", "1 report to read"]
  })
}

test "no screen panics, whatever is pressed" with test_tabs {
  set_time_limit(2m)
  play(() => {
    cast = busy()
    cast.open([cast.ann, cast.mia, signed_in("admin")][each(0..3)]).run_random_steps(150)
  })
}
