// A resident's private conversation with the mediator, from either side.
import icons { Icon }
import ../../src/mediations { Overview }
import ../../src/threads { Thread }
import ./mediator_draft { MediatorDraft }
import ./parts { Audience, Byline }
import ./sender_draft { SenderDraft }

pub view ThreadPanel(mediation: Overview, thread: Thread) {
  live is_mediator = mediation.neighbor is none
  live partner = if @is_mediator { thread.resident.name } else { mediation.mediator }
  live outsider = mediation.residents.first_where(it => it.id != thread.resident.id)?.name else ""

  <Audience is_private={true}>
    "Only you and {@partner} can read this. {@outsider} never sees it."
  </Audience>
  if thread.entries.is_empty() and mediation.closed_at is none {
    <p class="empty">
      if @is_mediator {
        "{@partner} hasn't written yet. A few words from you may help them start."
      } else {
        "Tell {@partner} what's going on, in your own words. You don't have to be polite here."
      }
    </p>
  }
  for entry in thread.entries {
    <article class="message" class.mine={entry.is_mine}>
      <Byline name={entry.author} is_mine={entry.is_mine} at={entry.written_at}/>
      <p class="words">{entry.text}</p>
      if mediation.closed_at is not none
          and entry.stage is :needs_draft | :drafted(_) | :sent_back(_, _) {
        <div class="draft">
          <p class="status">"This wasn't sent before the mediation closed."</p>
        </div>
      } else if entry.stage is not :private {
        if @is_mediator {
          <MediatorDraft
            mediation={mediation}
            sender={thread.resident}
            neighbor={@outsider}
            number={entry.number}
            stage={entry.stage}
          />
        } else {
          <SenderDraft
            mediation={mediation}
            neighbor={@outsider}
            number={entry.number}
            stage={entry.stage}
          />
        }
      } else if entry.is_mine != @is_mediator {
        <div class="row">
          <span class="badge"><Icon name={icons.lock}/>"Not to be passed on"</span>
        </div>
      }
    </article>
  }
  if mediation.closed_at is none {
    <Composer mediation={mediation} resident_id={thread.resident.id} partner={@partner}/>
  }
}

view Composer(mediation: Overview, resident_id: Str, partner: Str) {
  <form
    class="card composer"
    key={resident_id}
    on.submit={
      await Server.threads.write(mediation.id, resident_id, form)
      form.reset()
    }
  >
    <label>
      "Write to {partner}"
      <textarea
        id={if mediation.neighbor is not none { "composer" }}
        name="text"
        required
      ></textarea>
    </label>
    if mediation.neighbor is some(neighbor) {
      <fieldset>
        <legend class="sr-only">"What should happen to it?"</legend>
        <label>
          <input type="radio" name="purpose" value="pass_on" checked/>
          "Draft a version for {neighbor}, and show me first"
        </label>
        <label>
          <input type="radio" name="purpose" value="keep_private"/>"Keep this between us"
        </label>
      </fieldset>
    }
    <footer><button class="primary"><Icon name={icons.send}/>"Send to {partner}"</button></footer>
  </form>
}
