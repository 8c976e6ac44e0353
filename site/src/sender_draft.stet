// What a resident sees under a message that they've asked the mediator to pass on.
import calls
import icons { Icon }
import widgets/dialog
import ../../src/relay
import ../../src/rows { Stage }
import ./facts { is_on_its_way, whose_turn }
import ./parts { ReasonForm }

pub view SenderDraft(id: Str, mediator: Str, neighbor: Str, number: Int, stage: Stage) {
  live is_my_turn = whose_turn(stage) is some(:sender)

  <div class="draft" class.your-turn={@is_my_turn}>
    match stage {
      :private => {}
      :needs_draft => <p class="status">"Waiting for a draft from {mediator}"</p>
      :drafted(wording) => {
        <p class="status warning">"Your turn. Is this what you want {neighbor} to read?"</p>
        <p class="words wording">{wording}</p>
      }
      :sent_back(wording, reason) => {
        <p class="status">"Waiting for a new draft from {mediator}"</p>
        <p class="words wording">{wording}</p>
        <p class="words">"You asked: “{reason}”"</p>
      }
      :approved(wording) => {
        <p class="status success">"Sent to {neighbor} in these words"</p>
        <p class="words wording crossed">{wording}</p>
      }
      :withdrawn => <p class="status">"You withdrew this. Nothing was sent."</p>
      :held(reason) => {
        // This names nobody, since an earlier mediator may have held it.
        <p class="status">"This was held back. Nothing was sent."</p>
        <p class="words">"“{reason}”"</p>
      }
    }
    if @is_my_turn {
      <Decision id={id} neighbor={neighbor} number={number} stage={stage}/>
    } else if is_on_its_way(stage) {
      <div class="row"><WithdrawButton id={id} number={number}/></div>
    }
  </div>
}

view Decision(id: Str, neighbor: Str, number: Int, stage: Stage) {
  live decision = calls.deciding_on(stage)
  var is_asking = false

  fn approve() {
    seen = @decision.seen  // The question covers the draft, so one that comes meanwhile is unread.
    if await dialog.confirm(
      "Send this to {neighbor}?",
      detail: "They'll see only the mediator's version. It can't be taken back.",
      accept: "Yes, send it",
    ) {
      await Server.relay.approve(id, number, seen)
    }
  }

  if @is_asking {
    <ReasonForm
      id="send-back-{number}"
      label="What should be different?"
      submit="Ask for a new draft"
      on.send={await Server.relay.send_back(id, number, @decision.seen, value)}
      on.cancel={@is_asking = false}
    />
  } else {
    <div class="row">
      <button class="primary" on.click={await approve()}>
        <Icon name={icons.check}/>"Approve and send"
      </button>
      <button on.click={@is_asking = true}>"Ask for changes"</button>
      <WithdrawButton id={id} number={number}/>
    </div>
  }
}

view WithdrawButton(id: Str, number: Int) {
  fn withdraw() {
    if await dialog.confirm(
      "Withdraw this message?",
      detail: "Your neighbor won't know that you wrote it.",
      accept: "Yes, withdraw it",
    ) {
      await Server.relay.withdraw(id, number)
    }
  }

  <button on.click={await withdraw()}>"Withdraw"</button>
}
