import tasks
import test_tabs { BrowserTab, css }
import server/scenarios { TestClient, wait }
import ./cast { Cast }
import ./main { play }

with scenarios

fn with_one_term() -> Cast {
  cast = Cast()
  cast.propose("Quiet after ten")
  cast
}

test "a term is agreed only while both accept it" {
  play(() => {
    cast = with_one_term()
    (one, other) = if each(true, false) { (cast.ann, cast.bo) } else { (cast.bo, cast.ann) }
    cast.answer(one, 1, :accepted)
    expect cast.agreed().is_empty()
    cast.answer(other, 1, :accepted)
    expect cast.agreed() == ["Quiet after ten"]
    cast.answer(one, 1, :declined(none))
    expect cast.agreed().is_empty()
  })
}

test "rewording clears both answers, and going back to the old words doesn't restore them" {
  play(() => {
    cast = with_one_term()
    first_sight = Seen.of(cast.question(cast.ann, 1))
    cast.both_accept(1)
    cast.reword(1, "Quiet after ten")
    expect cast.agreed() == ["Quiet after ten"]

    wordings: [Wording] = ["Quiet after nine", "Quiet after ten"]
    for wording in wordings {
      cast.reword(1, wording)
      stances = cast.mia.send(Server.terms.list(cast.id)).current[0].stances
      expect cast.agreed().is_empty() and stances.map(it => it.choice) == [none, none]
      expect cast.ann.send(Server.terms.answer(cast.id, first_sight, :accepted)) fails e
        and e.message == out_of_date
    }
  })
}

test "a slow yes doesn't undo a later no" {
  play(() => {
    cast = with_one_term()
    slow_yes = Server.terms.answer(cast.id, Seen.of(cast.question(cast.ann, 1)), :accepted)
    cast.answer(cast.ann, 1, :declined(none))
    expect cast.ann.send(slow_yes) fails e and e.message == out_of_date
  })
}

test "acceptances that race a rewording never put the new words in the agreement" {
  play(() => {
    simulate(only: [], () => {
      cast = with_one_term()
      yes = Server.terms.answer(cast.id, Seen.of(cast.question(cast.ann, 1)), :accepted)
      rewording = Server.terms.reword(cast.id, 1, Edit.of("Quiet after ten", "Quiet after six"))
      racing = [cast.ann.new_call(yes), cast.bo.new_call(yes), cast.mia.new_call(rewording)]
      statuses = tasks.map_index(3, i => racing[i].send().status())
      expect statuses[2] == 200 and cast.agreed().is_empty()
      expect cast.question(cast.ann, 1).choice is none and cast.question(cast.bo, 1).choice is none
    })
  })
}

test "a removed term leaves the agreement, and can't be answered" {
  play(() => {
    cast = with_one_term()
    cast.both_accept(1)
    question = cast.question(cast.ann, 1)
    cast.mia.send(Server.terms.remove(cast.id, Seen.of(question.proposal)))
    expect cast.agreed().is_empty()
    expect cast.ann.send(Server.terms.list(cast.id))
      == TermList { current: [], removed_numbers: [1] }
    expect cast.ann.send(Server.terms.answer(cast.id, Seen.of(question), :accepted)) fails e
      and e.message == "The mediator has removed that term."
  })
}

// ## Through the page

fn open_terms(cast: Cast, person: TestClient) -> BrowserTab {
  person.open_tab("/mediations/{cast.id}?part=terms")
}

test "a term is proposed, declined, reworded, accepted and removed" with test_tabs {
  play(() => {
    cast = Cast()
    (mia, ann, bo) =
      (open_terms(cast, cast.mia), open_terms(cast, cast.ann), open_terms(cast, cast.bo))
    mia.click("Quiet hours")
    mia.click("Propose to both")
    wait(3s)
    expect ann.texts(css(".term .term-wording")) == ["We both keep it quiet from 10 PM to 7 AM."]
    ann.click("Accept, term 1")
    bo.click("Decline, term 1")
    bo.type("What would work better? (optional)", "I work late.")
    bo.click("Decline this term")
    wait(3s)
    expect mia.texts(css(".stances p")) == ["ann accepted", "bo declined", "“I work late.”"]
    expect ann.texts(css(".term .status")) == ["You accepted"]
      and bo.texts(css(".term .status")) == ["You declined"]
    expect not ann.received_text().contains("work late")

    mia.click("Reword term 1")
    mia.type("New wording", "Quiet after eleven")
    mia.click("Save and ask again")
    for resident in [cast.ann, cast.bo] {
      tab = open_terms(cast, resident)
      expect tab.is_visible("You haven't answered") and not tab.is_visible("In the agreement")
      expect tab.is_visible("This was reworded. See what changed")
      tab.click("Accept, term 1")
    }

    wait(3s)
    expect ann.is_visible("In the agreement")
    ann.click("Decline instead, term 1")
    expect ann.screen().contains("Your neighbor will see this leave the agreement")
    mia.click("Remove term 1")
    mia.click("Remove it")
    wait(3s)
    expect ann.is_visible("The mediator removed term 1.") and ann.count(css(".term")) == 0
  })
}

test "Accept is stopped once if the words change under the resident's eyes" with test_tabs {
  play(() => {
    cast = with_one_term()
    tab = open_terms(cast, cast.ann)
    cast.reword(1, "Quiet after six")
    wait(3s)
    tab.click("Accept, term 1")
    expect tab.screen().contains("changed since") and cast.question(cast.ann, 1).choice is none
  })
}

test "everyone's agreement has just what both accept, dated by the second yes" with test_tabs {
  play(() => {
    var cast = with_one_term()
    for wording in ["No guests", "Wash up", "Knock first"] { cast.propose(wording) }
    cast.both_accept(3)
    for number in [1, 2, 4] { cast.answer(cast.ann, number, :accepted) }
    wait(48h)
    cast = cast.signed_in_again()
    cast.answer(cast.bo, 1, :accepted)
    cast.answer(cast.bo, 2, :declined(none))
    for person in [cast.ann, cast.bo, cast.mia] {
      tab = person.open_tab("/mediations/{cast.id}?part=agreement")
      expect tab.texts(css(".agreement dd")) == ["Quiet after ten", "Wash up"]
      expect tab.texts(css(".agreement dt"))
        == ["Term 1 · Agreed March 3, 2027", "Term 3 · Agreed March 1, 2027"]
    }
  })
}
