// The mediator's buttons for following up on a closed mediation.
import calls
import widgets/dialog
import ../../src/follow_ups
import ../../src/mediations { Overview }
import ./facts { is_followed_up }

pub view CheckInControls(mediation: Overview) {
  var is_setting = false

  <button on.click={@is_setting = true}>
    if is_followed_up(mediation) { "Set another check-in" } else { "Set a check-in" }
  </button>
  if mediation.check_in is some(check_in) {
    <EndButton id={mediation.id} check_in_at={check_in.at}/>
  }
  if @is_setting {
    <dialog.Dialog aria-label="Check in on the agreement" on.close={@is_setting = false}>
      <h2>"Check in on the agreement"</h2>
      if is_followed_up(mediation) { <p>"This replaces the check-in that's set now."</p> }
      <form
        autocomplete="off"
        on.submit={
          await Server.follow_ups.set_check_in(mediation.id, form)
          @is_setting = false
        }
      >
        <DaysField/>
        <footer>
          <button type="button" on.click={@is_setting = false}>"Cancel"</button>
          <button class="primary">"Set it"</button>
        </footer>
      </form>
    </dialog.Dialog>
  }
}

pub view DaysField(is_disabled: Bool = false) {
  <label>
    "Days until the check-in"
    <input
      name="days"
      value="14"
      inputmode="numeric"
      required
      autocomplete="off"
      disabled={is_disabled}
    />
  </label>
}

view EndButton(id: Str, check_in_at: Moment) {
  live decision = calls.deciding_on(check_in_at)

  fn end() {
    detail = "Its check-in is canceled, and the mediation stays closed."
    if await dialog.confirm("End this follow-up?", detail: detail, accept: "End it") {
      await Server.follow_ups.end(id, @decision.seen)
    }
  }

  <button on.click={await end()}>"End follow-up"</button>
}
