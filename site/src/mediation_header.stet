// The top of a mediation's screen: who is in it, and whether it's open or followed up.
import locale
import ../../src/agreement { AgreedTerm }
import ../../src/mediations { Overview }
import ../../src/threads { Thread }
import ./check_in_controls { CheckInControls }
import ./check_in_status { CheckInNotice }
import ./closing { CloseMediation }
import ./facts { is_mediator, is_open, phase_of }

pub view MediationHeader(
  mediation: Overview,
  is_stranded: Bool,
  agreed: List<AgreedTerm>,
  threads: [Thread],
) {
  <header>
    <hgroup><h1>{mediation.topic}</h1><p>{who_is_in(mediation, is_stranded)}</p></hgroup>
    if is_mediator(mediation) {
      if is_open(mediation) {
        <CloseMediation mediation={mediation} agreed={agreed} threads={threads}/>
      } else {
        <div class="row">
          if not agreed.is_empty() { <CheckInControls mediation={mediation}/> }
          <button on.click={await Server.mediations.reopen(mediation.id)}>"Reopen"</button>
        </div>
      }
    }
  </header>

  // This never says why, since the reason may be a neighbor's other dispute.
  if is_stranded {
    <div class="alert warning not-printed" role="status">
      "This mediation has no mediator right now. You can carry on, and the next mediator will read what you write."
    </div>
  }
  for index, change in mediation.handovers key index {
    <div class="alert not-printed">
      "{change.to} took over from {change.from} on {locale.moment_date(change.at, :long)}. A new mediator can read everything here."
    </div>
  }
  match phase_of(mediation) {
    :open => {}
    :followed_up(closed_at, check_in) => <ClosedNotice closed_at={closed_at}>
      ", and is being followed up"
      <CheckInNotice mediation={mediation} check_in={check_in}/>
    </ClosedNotice>
    :closed(closed_at) => <ClosedNotice closed_at={closed_at}>
      ". Nothing in it can change unless the mediator reopens it."
    </ClosedNotice>
  }
}

// `children` finishes the sentence.
view ClosedNotice(closed_at: Moment, children: view()) {
  <div class="alert not-printed">
    "This mediation was closed on {locale.moment_date(closed_at, :long)}"
    children()
  </div>
}

pub fn who_is_in(mediation: Overview, is_stranded: Bool) -> Text {
  match mediation.neighbor {
    some(neighbor) if is_stranded => "With {neighbor}"
    some(neighbor) => "With {neighbor}, through {mediation.mediator}"
    none => "Between {locale.list(mediation.residents.map(resident => resident.name))}"
  }
}
