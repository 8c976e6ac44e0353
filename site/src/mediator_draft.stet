// What the mediator sees under a message that a resident wants passed on.
import calls
import icons { Icon }
import ../../src/mediations { Overview, Resident }
import ../../src/relay
import ../../src/rows { Stage }
import ./facts { is_on_its_way, whose_turn }
import ./parts { ReasonForm }
import ./unsent { TrackUnsent }

type Activity = drafting | holding

pub view MediatorDraft(
  mediation: Overview,
  sender: Resident,
  neighbor: Str,
  number: Int,
  stage: Stage,
) {
  live is_my_turn = whose_turn(stage) is some(:mediator)
  var activity: Activity? = none

  <div class="draft" class.your-turn={@is_my_turn}>
    <Progress sender={sender.name} neighbor={neighbor} stage={stage}/>
    if is_on_its_way(stage) {
      if @activity is some(chosen) {
        <Response
          activity={chosen}
          id={mediation.id}
          sender={sender}
          neighbor={neighbor}
          number={number}
          stage={stage}
          on.close={@activity = none}
        />
      } else {
        <div class="row">
          <button class.primary={@is_my_turn} on.click={@activity = :drafting}>
            <Icon name={icons.pen_line}/>
            if stage is :needs_draft { "Write a draft" } else { "Revise the draft" }
          </button>
          <button on.click={@activity = :holding}>"Hold back"</button>
        </div>
      }
    }
  </div>
}

// The decision is declared here, so that only a change since the form was opened stops it.
view Response(
  activity: Activity,
  id: Str,
  sender: Resident,
  neighbor: Str,
  number: Int,
  stage: Stage,
  on.close,
) {
  live decision = calls.deciding_on(stage)

  form_id: HtmlName = "response-{sender.id}-{number}"

  match activity {
    :drafting => <form
      id={form_id}
      autocomplete="off"
      on.submit={
        await Server.relay.draft(id, sender.id, number, @decision.seen, form)
        on.close()
      }
    >
      <TrackUnsent form_id={form_id}/>
      <label>
        "A calmer version, for {neighbor} to read"
        <textarea name="wording" value={last_wording(stage)} required autofocus></textarea>
      </label>
      <small class="muted">"Keep the facts and the request, and leave out the blame."</small>
      <div class="row">
        <button class="primary">"Ask for approval"</button>
        <button type="button" class="ghost" on.click={on.close()}>"Cancel"</button>
      </div>
    </form>
    :holding => <ReasonForm
      id={form_id}
      label="Tell {sender.name} why you won't carry this"
      submit="Hold it back for good"
      on.send={await Server.relay.hold(id, sender.id, number, @decision.seen, value)}
      on.cancel={on.close()}
    />
  }
}

// A first draft starts blank, so that none of the original slips into it by accident.
fn last_wording(stage: Stage) -> Text {
  if stage is :drafted(wording) | :sent_back(wording, _) { wording } else { "" }
}

view Progress(sender: Str, neighbor: Str, stage: Stage) {
  match stage {
    :private => {}
    :needs_draft => <p class="status warning">"Needs a draft"</p>
    :drafted(wording) => {
      <p class="status">"Waiting for {sender} to approve"</p>
      <p class="words wording">{wording}</p>
    }
    :sent_back(wording, reason) => {
      <p class="status warning">"Needs a new draft"</p>
      <p class="words wording">{wording}</p>
      <p class="words">"{sender} asked: “{reason}”"</p>
    }
    :approved(wording) => {
      <p class="status success">"Approved, and sent to {neighbor}"</p>
      <p class="words wording crossed">{wording}</p>
    }
    :withdrawn => <p class="status">"{sender} withdrew this. Nothing was sent."</p>
    :held(reason) => {
      <p class="status">"Held back. Nothing was sent."</p>
      <p class="words">"“{reason}”"</p>
    }
  }
}
