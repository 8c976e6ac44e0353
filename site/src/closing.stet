// The mediator's button for closing a mediation, and the question that it asks.
import calls
import widgets/dialog
import ../../src/agreement { AgreedTerm }
import ../../src/mediations { Overview }
import ../../src/rows { CheckInDays }
import ../../src/threads { Thread }
import ./check_in_controls { DaysField }

// The question covers the screen, so the mediator decides on these, and not on what comes later.
// The server refuses to close if the agreement has changed since, or a resident has written.
data StateWhenAsked { agreed: List<AgreedTerm>, thread_sizes: Map<Text, Size> }

fn StateWhenAsked.new(agreed: List<AgreedTerm>, threads: [Thread]) -> StateWhenAsked {
  thread_sizes = Map<Text, Size>.of(threads, it => (it.resident.id, it.entries.size))
  StateWhenAsked { agreed, thread_sizes }
}

pub view CloseMediation(mediation: Overview, agreed: List<AgreedTerm>, threads: [Thread]) {
  var when_asked: StateWhenAsked? = none  // none unless the question is up

  // This is shown outside the question, which goes so that she can read what has changed.
  var refusal: Text? = none

  // Stet would repeat the refusal in a notice if the form waited for it, since the form has gone.
  action close(state: StateWhenAsked, days: CheckInDays?) {
    skip if running

    // allow(unchecked-edit): the agreement grows as the mediator watches, and the question restates it.
    await Server.mediations.close(
      mediation.id,
      calls.Seen.of(state.agreed),
      state.thread_sizes,
      days,
    ) catch e {
      if e.kind is not :invalid { fail e }
      @refusal = e.message
    }
  }

  <button
    on.click={
      @refusal = none
      @when_asked = StateWhenAsked(agreed, threads)
    }
  >
    "Close mediation"
  </button>
  if @refusal is some(why) { <p class="alert danger not-closed" role="alert">{why}</p> }
  if @when_asked is some(state) {
    <ClosingQuestion
      term_count={state.agreed.size}
      drafts={mediation.waiting.threads.sum(it => it.drafts)}
      on.cancel={@when_asked = none}
      on.confirm={
        @when_asked = none
        close(state, value)
      }
    />
  }
}

// `term_count` is as of the asking, while `drafts` keeps up to date.
view ClosingQuestion(term_count: Int, drafts: Int, on.confirm: CheckInDays?, on.cancel) {
  fn confirm(days: CheckInDays?) { on.confirm(days) }

  <dialog.AlertDialog aria-label="Close this mediation?" on.close={on.cancel()}>
    <h2>"Close this mediation?"</h2>
    <p>
      "The agreement has {term_count.with_noun("term", "terms")}. Everyone can still read, but nobody can write or answer."
    </p>
    if drafts > 0 {
      <p class="alert warning" role="status">
        "{drafts.with_noun("message still needs", "messages still need")} a draft from you."
      </p>
    }
    <form autocomplete="off" on.submit={confirm(form)}>
      if term_count > 0 { <OptionalCheckIn/> }
      <footer>
        <button type="button" on.click={on.cancel()}>"Cancel"</button>
        <button class="primary">"Close it"</button>
      </footer>
    </form>
  </dialog.AlertDialog>
}

view OptionalCheckIn() {
  var is_wanted = false

  <label>
    <input type="checkbox" autocomplete="off" checked={edit @is_wanted}/>"Follow up with a check-in"
  </label>
  <DaysField is_disabled={not @is_wanted}/>
}
