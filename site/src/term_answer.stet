// Where a resident accepts or declines one term.
import calls
import icons { Icon }
import ../../src/mediations { Overview }
import ../../src/rows { Reason }
import ../../src/terms { Question }
import ./facts { is_open }
import ./unsent { TrackUnsent }

pub view TermAnswer(mediation: Overview, question: Question, is_agreed: Bool) {
  match question.choice {
    none => <p class="status warning" class.your-turn={is_open(mediation)}>
      "You haven't answered"
    </p>
    some(:accepted) => <p class="status success">"You accepted"</p>
    some(:declined(reason)) => {
      <p class="status danger">"You declined"</p>
      if reason is some(given) { <p class="words muted">"“{given}”"</p> }
    }
  }
  if is_open(mediation) {
    <Choices id={mediation.id} question={question} is_agreed={is_agreed}/>
  }
}

view Choices(id: Str, question: Question, is_agreed: Bool) {
  live decision = calls.deciding_on(question)
  live number = question.proposal.number
  var is_declining = false

  fn decline(reason: Reason?) {
    await Server.terms.answer(id, @decision.seen, :declined(reason))
    @is_declining = false
  }

  if @is_declining {
    form_id: HtmlName = "decline-{@number}"
    <form id={form_id} autocomplete="off" on.submit={await decline(form)}>
      <TrackUnsent form_id={form_id}/>
      <label>
        "What would work better? (optional)" <textarea name="reason" autofocus></textarea>
      </label>
      if is_agreed {
        <small class="muted">
          "Your neighbor will see this leave the agreement, but not your reason."
        </small>
      }
      <div class="row">
        <button class="primary">"Decline this term"</button>
        <button type="button" class="ghost" on.click={@is_declining = false}>"Cancel"</button>
      </div>
    </form>
  } else {
    // The two buttons look alike, so that neither answer is pressed on anyone.
    instead = if question.choice is none { "" } else { " instead" }
    <div class="row">
      if question.choice is not some(:accepted) {
        <button
          aria-label="Accept{instead}, term {@number}"
          on.click={await Server.terms.answer(id, @decision.seen, :accepted)}
        >
          <Icon name={icons.check}/>"Accept{instead}"
        </button>
      }
      if question.choice is not some(:declined(_)) {
        <button aria-label="Decline{instead}, term {@number}" on.click={@is_declining = true}>
          <Icon name={icons.x}/>"Decline{instead}"
        </button>
      }
    </div>
  }
}
