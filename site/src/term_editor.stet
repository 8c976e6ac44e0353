// The mediator's side of the terms.
import calls
import editing { Draft }
import icons { Icon }
import widgets/dialog
import ../../src/terms { Proposal, Stance }
import ./unsent { TrackUnsent }

// Starting points for the disputes that come up most.
table Idea  | label: Str    | wording: Str {
  quiet     | "Quiet hours" | "We both keep it quiet from 10 PM to 7 AM."
  kitchen   | "Kitchen"     | "We each wash our dishes and wipe the counters within an hour of cooking."
  guests    | "Guests"      | "Our guests leave the shared rooms by 9 PM."
  next_time | "Next time"   | "If something bothers either of us, we tell the mediator before we go to the other's door."
}

pub view ProposeForm(id: Str) {
  var wording = ""

  <form
    id="propose"
    class="card"
    autocomplete="off"
    on.submit={
      await Server.terms.propose(id, form)
      @wording = ""
    }
  >
    <TrackUnsent form_id="propose"/>
    <label>
      "Propose a term" <textarea name="wording" value={edit @wording} required></textarea>
    </label>
    if @wording.is_empty() {
      <div class="row">
        <small class="muted">"Or start from"</small>
        for idea in Idea.all {
          <button type="button" class="small" on.click={@wording = idea.wording}>
            {idea.label}
          </button>
        }
      </div>
    }
    <footer><button class="primary">"Propose to both"</button></footer>
  </form>
}

pub view Stances(stances: [Stance]) {
  <div class="stances">
    for stance in stances key stance.resident.id {
      name = stance.resident.name
      <div>
        match stance.choice {
          none => <p class="status">"{name} hasn't answered"</p>
          some(:accepted) => <p class="status success">"{name} accepted"</p>
          some(:declined(reason)) => {
            <p class="status danger">"{name} declined"</p>
            if reason is some(given) { <p class="words muted">"“{given}”"</p> }
          }
        }
      </div>
    }
  </div>
}

pub view TermTools(id: Str, proposal: Proposal) {
  live decision = calls.deciding_on(proposal)
  var is_rewording = false

  fn remove() {
    if await dialog.confirm(
      "Remove term {proposal.number}?",
      detail: "Both answers are cleared, and it can't be in the agreement.",
      accept: "Remove it",
      is_destructive: true,
    ) {
      await Server.terms.remove(id, @decision.seen)
    }
  }

  if @is_rewording {
    <RewordForm id={id} proposal={proposal} on.close={@is_rewording = false}/>
  } else {
    <div class="row">
      <button aria-label="Reword term {proposal.number}" on.click={@is_rewording = true}>
        <Icon name={icons.pen_line}/>"Reword"
      </button>
      <button class="ghost" aria-label="Remove term {proposal.number}" on.click={await remove()}>
        "Remove"
      </button>
    </div>
  }
}

view RewordForm(id: Str, proposal: Proposal, on.close) {
  var draft = Draft.of(proposal.wording)

  form_id: HtmlName = "reword-{proposal.number}"

  <form
    id={form_id}
    edits={edit @draft}
    key={proposal.number}
    autocomplete="off"
    on.submit={
      await Server.terms.reword(id, proposal.number, form)
      on.close()
    }
  >
    <TrackUnsent form_id={form_id}/>
    <label>"New wording" <textarea value={edit @draft} required autofocus></textarea></label>
    <small class="muted">"Any change clears both answers, and each resident is asked again."</small>
    <div class="row">
      <button class="primary">"Save and ask again"</button>
      <button type="button" class="ghost" on.click={on.close()}>"Cancel"</button>
    </div>
  </form>
}
