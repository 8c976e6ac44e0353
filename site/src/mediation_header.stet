// The top of a mediation's screen: who is in it, and whether it's open or followed up.
import calls
import locale
import widgets/dialog
import ../../src/agreement { AgreedTerm }
import ../../src/mediations { Overview }
import ../../src/rows { CheckInDays }
import ../../src/threads { Thread }
import ./check_in_controls { CheckInControls, DaysField }
import ./check_in_status { CheckInNotice }
import ./facts { is_mediator, is_open, phase_of }

pub view MediationHeader(
  mediation: Overview,
  is_stranded: Bool,
  agreed: List<AgreedTerm>,
  threads: [Thread],
) {
  <header>
    <hgroup><h1>{mediation.topic}</h1><p>{who_is_in(mediation, is_stranded)}</p></hgroup>
    if is_mediator(mediation) {
      if is_open(mediation) {
        <CloseButton mediation={mediation} agreed={agreed} threads={threads}/>
      } else {
        <div class="row">
          if not agreed.is_empty() { <CheckInControls mediation={mediation}/> }
          <button on.click={await Server.mediations.reopen(mediation.id)}>"Reopen"</button>
        </div>
      }
    }
  </header>

  // This never says why, since the reason may be a neighbor's other dispute.
  if is_stranded {
    <div class="alert warning not-printed" role="status">
      "This mediation has no mediator right now. You can carry on, and the next mediator will read what you write."
    </div>
  }
  for index, change in mediation.handovers key index {
    <div class="alert not-printed">
      "{change.to} took over from {change.from} on {locale.moment_date(change.at, :long)}. A new mediator can read everything here."
    </div>
  }
  match phase_of(mediation) {
    :open => {}
    :followed_up(closed_at, check_in) => <ClosedNotice closed_at={closed_at}>
      ", and is being followed up"
      <CheckInNotice mediation={mediation} check_in={check_in}/>
    </ClosedNotice>
    :closed(closed_at) => <ClosedNotice closed_at={closed_at}>
      ". Nothing in it can change unless the mediator reopens it."
    </ClosedNotice>
  }
}

// `children` finishes the sentence.
view ClosedNotice(closed_at: Moment, children: view()) {
  <div class="alert not-printed">
    "This mediation was closed on {locale.moment_date(closed_at, :long)}"
    children()
  </div>
}

// What the screen had when the button was pressed, since the question then covers it.
data Shown { agreed: List<AgreedTerm>, thread_sizes: Map<Text, Size> }

view CloseButton(mediation: Overview, agreed: List<AgreedTerm>, threads: [Thread]) {
  live drafts = mediation.waiting.threads.sum(it => it.drafts)
  var asking_about: Shown? = none

  // This is shown outside the question, which goes so that she can read what has changed.
  var refusal: Text? = none

  fn ask() {
    @refusal = none
    thread_sizes = Map<Text, Size>.of(threads, it => (it.resident.id, it.entries.size))
    @asking_about = Shown { agreed, thread_sizes }
  }

  fn close(shown: Shown, days: CheckInDays?) {
    @asking_about = none
    send(shown, days)
  }

  // Stet would repeat the refusal in a notice if the form waited for it, since the form has gone.
  action send(shown: Shown, days: CheckInDays?) {
    skip if running

    // allow(unchecked-edit): the agreement grows as the mediator watches, and the question restates it.
    await Server.mediations.close(
      mediation.id,
      calls.Seen.of(shown.agreed),
      shown.thread_sizes,
      days,
    ) catch e {
      if e.kind is not :invalid { fail e }
      @refusal = e.message
    }
  }

  <button on.click={ask()}>"Close mediation"</button>
  if @refusal is some(why) { <p class="alert danger not-closed" role="alert">{why}</p> }
  if @asking_about is some(shown) {
    <dialog.AlertDialog aria-label="Close this mediation?" on.close={@asking_about = none}>
      <h2>"Close this mediation?"</h2>
      <p>
        "The agreement has {shown.agreed.size.with_noun("term", "terms")}. Everyone can still read, but nobody can write or answer."
      </p>
      if @drafts > 0 {
        <p class="alert warning" role="status">
          "{@drafts.with_noun("message still needs", "messages still need")} a draft from you."
        </p>
      }
      <form autocomplete="off" on.submit={close(shown, form)}>
        if not shown.agreed.is_empty() { <OptionalCheckIn/> }
        <footer>
          <button type="button" on.click={@asking_about = none}>"Cancel"</button>
          <button class="primary">"Close it"</button>
        </footer>
      </form>
    </dialog.AlertDialog>
  }
}

view OptionalCheckIn() {
  var is_wanted = false

  <label>
    <input type="checkbox" autocomplete="off" checked={edit @is_wanted}/>"Follow up with a check-in"
  </label>
  <DaysField is_disabled={not @is_wanted}/>
}

pub fn who_is_in(mediation: Overview, is_stranded: Bool) -> Text {
  match mediation.neighbor {
    some(neighbor) if is_stranded => "With {neighbor}"
    some(neighbor) => "With {neighbor}, through {mediation.mediator}"
    none => "Between {locale.list(mediation.residents.map(resident => resident.name))}"
  }
}
