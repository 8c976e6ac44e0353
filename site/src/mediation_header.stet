// The top of a mediation's screen: who is in it, and whether it's open.
import calls
import locale
import widgets/dialog
import ../../src/agreement { AgreedTerm }
import ../../src/mediations { Overview }

pub view MediationHeader(mediation: Overview, is_stranded: Bool, agreed: List<AgreedTerm>) {
  <header>
    <hgroup><h1>{mediation.topic}</h1><p>{who_is_in(mediation, is_stranded)}</p></hgroup>
    if mediation.neighbor is none {
      if mediation.closed_at is none {
        <CloseButton id={mediation.id} agreed={agreed}/>
      } else {
        <button on.click={await Server.mediations.reopen(mediation.id)}>"Reopen"</button>
      }
    }
  </header>

  // This never says why, since the reason may be a neighbor's other dispute.
  if is_stranded {
    <div class="alert warning not-printed" role="status">
      "This mediation has no mediator right now. You can carry on, and the next mediator will read what you write."
    </div>
  }
  for index, change in mediation.handovers key index {
    <div class="alert not-printed">
      "{change.to} took over from {change.from} on {locale.moment_date(change.at, :long)}. A new mediator can read everything here."
    </div>
  }
  if mediation.closed_at is some(closed_at) {
    <div class="alert not-printed">
      "This mediation was closed on {locale.moment_date(closed_at, :long)}. Nothing in it can change unless the mediator reopens it."
    </div>
  }
}

view CloseButton(id: Str, agreed: List<AgreedTerm>) {
  fn close() {
    // allow(unchecked-edit): the agreement grows as the mediator watches, and the question restates it.
    seen = calls.Seen.of(agreed)
    detail = "The agreement has {agreed.size.with_noun("term", "terms")}. Everyone can still read, but nobody can write or answer."
    if await dialog.confirm("Close this mediation?", detail: detail, accept: "Close it") {
      await Server.mediations.close(id, seen)
    }
  }

  <button on.click={await close()}>"Close mediation"</button>
}

pub fn who_is_in(mediation: Overview, is_stranded: Bool) -> Text {
  match mediation.neighbor {
    some(neighbor) if is_stranded => "With {neighbor}"
    some(neighbor) => "With {neighbor}, through {mediation.mediator}"
    none => "Between {locale.list(mediation.residents.map(resident => resident.name))}"
  }
}
