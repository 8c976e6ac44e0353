import tasks
import server/scenarios
import ./cast { Cast }
import ./main { play }

with scenarios

fn with_one_term() -> Cast {
  cast = Cast()
  cast.propose("Quiet after ten")
  cast
}

test "a term is agreed only while both accept it" {
  play(() => {
    cast = with_one_term()
    (one, other) = if each(true, false) { (cast.ann, cast.bo) } else { (cast.bo, cast.ann) }
    cast.answer(one, 1, :accepted)
    expect cast.agreed().is_empty()
    cast.answer(other, 1, :accepted)
    expect cast.agreed() == ["Quiet after ten"]
    cast.answer(one, 1, :declined(none))
    expect cast.agreed().is_empty()
  })
}

test "rewording clears both answers, and going back to the old words doesn't restore them" {
  play(() => {
    cast = with_one_term()
    first_sight = Seen.of(cast.question(cast.ann, 1))
    cast.both_accept(1)
    cast.reword(1, "Quiet after ten")
    expect cast.agreed() == ["Quiet after ten"]

    wordings: [Wording] = ["Quiet after nine", "Quiet after ten"]
    for wording in wordings {
      cast.reword(1, wording)
      stances = cast.mia.send(Server.terms.list(cast.id)).current[0].stances
      expect cast.agreed().is_empty() and stances.map(it => it.choice) == [none, none]
      expect cast.ann.send(Server.terms.answer(cast.id, first_sight, :accepted)) fails e
        and e.message == out_of_date
    }
  })
}

test "a slow yes doesn't undo a later no" {
  play(() => {
    cast = with_one_term()
    slow_yes = Server.terms.answer(cast.id, Seen.of(cast.question(cast.ann, 1)), :accepted)
    cast.answer(cast.ann, 1, :declined(none))
    expect cast.ann.send(slow_yes) fails e and e.message == out_of_date
  })
}

test "acceptances that race a rewording never put the new words in the agreement" {
  play(() => {
    simulate(only: [], () => {
      cast = with_one_term()
      yes = Server.terms.answer(cast.id, Seen.of(cast.question(cast.ann, 1)), :accepted)
      rewording = Server.terms.reword(cast.id, 1, Edit.of("Quiet after ten", "Quiet after six"))
      racing = [cast.ann.new_call(yes), cast.bo.new_call(yes), cast.mia.new_call(rewording)]
      statuses = tasks.map_index(3, i => racing[i].send().status())
      expect statuses[2] == 200 and cast.agreed().is_empty()
      expect cast.question(cast.ann, 1).choice is none and cast.question(cast.bo, 1).choice is none
    })
  })
}

test "a removed term leaves the agreement, and can't be answered" {
  play(() => {
    cast = with_one_term()
    cast.both_accept(1)
    question = cast.question(cast.ann, 1)
    cast.mia.send(Server.terms.remove(cast.id, Seen.of(question.proposal)))
    expect cast.agreed().is_empty()
    expect cast.ann.send(Server.terms.list(cast.id))
      == TermList { current: [], removed_numbers: [1] }
    expect cast.ann.send(Server.terms.answer(cast.id, Seen.of(question), :accepted)) fails e
      and e.message == "The mediator has removed that term."
  })
}
