// Where a check-in stands, as a mediation's card and the notice on its screen put it.
import locale
import ../../src/mediations { Overview }
import ../../src/rows { CheckIn }
import ./facts { is_mediator }

// A resident's goes by their own reports, so a finished one is called theirs. It mustn't seem to
// say that their neighbor has reported too.
pub view CheckInLine(mediation: Overview, check_in: CheckIn) {
  if mediation.waiting.follow_up.finished_at is some(finished_at) {
    if is_mediator(mediation) { "Check-in " } else { "Your check-in " }
    <strong class="success">"finished"</strong>
    " {locale.moment_date(finished_at)}"
  } else {
    "Check-in {locale.moment_date(check_in.at)}"
    if check_in.stage is :come { " · " <strong>"Waiting"</strong> }
    if check_in.stage is :past_reminder { " · " <strong class="danger">"Overdue"</strong> }
  }
}

// This goes on from "is being followed up".
pub view CheckInNotice(mediation: Overview, check_in: CheckIn) {
  if mediation.waiting.follow_up.finished_at is some(finished_at) {
    date = locale.moment_date(finished_at, :long)
    if is_mediator(mediation) {
      ". Its check-in finished on {date}."
    } else {
      ". Your check-in finished on {date}. You can still report."
    }
  } else {
    date = locale.moment_date(check_in.at, :long)
    match check_in.stage {
      :ahead => ", with a check-in on {date}."
      :come => ". Its check-in came on {date}. It's waiting for a report."
      :past_reminder => ". Its check-in came on {date}. A report is overdue."
    }
  }
}
