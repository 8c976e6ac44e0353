// A resident's private conversation with the mediator, from either side.
import icons { Icon }
import ../../src/mediations { Overview }
import ../../src/threads { Thread }
import ./facts { is_mediator, is_on_its_way, is_open }
import ./folding { count_to_fold }
import ./mediator_draft { MediatorDraft }
import ./parts { Audience, Byline }
import ./sender_draft { SenderDraft }
import ./unsent { TrackUnsent }

pub view ThreadPanel(mediation: Overview, mediator: Text, thread: Thread, unread: Int) {
  live partner = if is_mediator(mediation) { thread.resident.name } else { mediator }
  live outsider = mediation.residents.first_where(it => it.id != thread.resident.id)?.name else ""

  // This is fixed as the thread appears, so that nothing folds while it's being read.
  var folded = count_to_fold(thread.entries, unread)

  <Audience is_private={true}>
    "Only you and {@partner} can read this. {@outsider} never sees it."
  </Audience>
  if thread.entries.is_empty() and is_open(mediation) {
    <p class="empty">
      if is_mediator(mediation) {
        "{@partner} hasn't written yet. A few words from you may help them start."
      } else {
        "Tell {@partner} what's going on, in your own words. You don't have to be polite here."
      }
    </p>
  }
  if @folded > 0 {
    <button on.click={@folded = 0}>
      "Show {@folded.with_noun("earlier message", "earlier messages")}"
    </button>
  }
  for entry in thread.entries if entry.number > @folded {
    <article class="message" class.mine={entry.is_mine}>
      <Byline name={entry.author} is_mine={entry.is_mine} at={entry.written_at}/>
      <p class="words">{entry.text}</p>
      if not is_open(mediation) and is_on_its_way(entry.stage) {
        <div class="draft">
          <p class="status">"This wasn't sent before the mediation closed."</p>
        </div>
      } else if entry.stage is not :private {
        if is_mediator(mediation) {
          <MediatorDraft
            mediation={mediation}
            sender={thread.resident}
            neighbor={@outsider}
            number={entry.number}
            stage={entry.stage}
          />
        } else {
          <SenderDraft
            id={mediation.id}
            mediator={mediator}
            neighbor={@outsider}
            number={entry.number}
            stage={entry.stage}
          />
        }
      } else if entry.is_from_resident {
        <div class="row">
          <span class="badge"><Icon name={icons.lock}/>"Not to be passed on"</span>
        </div>
      }
    </article>
  }
  if is_open(mediation) {
    <Composer mediation={mediation} resident_id={thread.resident.id} partner={@partner}/>
  }
}

view Composer(mediation: Overview, resident_id: Str, partner: Str) {
  form_id: HtmlName = "write-{resident_id}"

  <form
    id={form_id}
    class="card composer"
    key={resident_id}
    autocomplete="off"
    on.submit={
      await Server.threads.write(mediation.id, resident_id, form)
      form.reset()
    }
  >
    <TrackUnsent form_id={form_id}/>
    <label>
      "Write to {partner}"
      <textarea id={if not is_mediator(mediation) { "composer" }} name="text" required></textarea>
    </label>
    if mediation.neighbor is some(neighbor) {
      <fieldset>
        <legend class="sr-only">"What should happen to it?"</legend>
        <label>
          <input type="radio" name="purpose" value="pass_on" checked/>
          "Draft a version for {neighbor}, and show me first"
        </label>
        <label>
          <input type="radio" name="purpose" value="keep_private"/>"Keep this between us"
        </label>
      </fieldset>
    }
    <footer><button class="primary"><Icon name={icons.send}/>"Send to {partner}"</button></footer>
  </form>
}
