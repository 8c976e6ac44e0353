// Small pieces that a mediation's panels share.
import avatar { Avatar }
import icons { Icon }
import locale
import ../../src/rows { Reason }
import ./unsent { TrackUnsent }

// Each panel begins by saying who can read it.
pub view Audience(is_private: Bool, children: view()) {
  <p class="audience" class.private={is_private}>
    <Icon name={if is_private { icons.lock } else { icons.users }}/>
    <span>children()</span>
  </p>
}

pub view Byline(name: Str, is_mine: Bool, at: Moment) {
  <div class="byline">
    <Avatar name={name}/>
    <div>
      <strong>
        if is_mine { "You" } else { {name} }
      </strong>
      <small class="muted">{locale.date_time(at)}</small>
    </div>
  </div>
}

// A short form that unfolds in place, to ask why.
pub view ReasonForm(id: HtmlName, label: Str, submit: Str, on.send: Reason, on.cancel) {
  fn send(reason: Reason) { await on.send(reason) }

  <form id={id} autocomplete="off" on.submit={await send(form)}>
    <TrackUnsent form_id={id}/>
    <label>{label} <textarea name="reason" required autofocus></textarea></label>
    <div class="row">
      <button class="primary">{submit}</button>
      <button type="button" class="ghost" on.click={on.cancel()}>"Cancel"</button>
    </div>
  </form>
}
