// The terms that both residents accept, set out as a sheet to print.
import icons { Icon }
import locale
import ../../src/agreement { AgreedTerm }
import ../../src/mediations { Overview }
import ./parts { Audience }

pub view AgreementPanel(mediation: Overview, is_stranded: Bool, agreed: [AgreedTerm]) {
  <Audience is_private={false}>
    "Both residents see this. A term is here only while both accept its wording."
  </Audience>
  if agreed.is_empty() {
    <p class="empty">"Nothing has been agreed."</p>
  } else {
    <article class="card agreement">
      <Icon name={icons.handshake}/>
      <h2>"Our agreement: {mediation.topic}"</h2>
      <p class="muted">
        "Between {locale.list(mediation.residents.map(it => it.name))}"
        if not is_stranded { ", with {mediation.mediator} as mediator" }
      </p>
      <dl>
        for term in agreed {
          <div>
            <dt>"Term {term.number} · Agreed {locale.moment_date(term.agreed_at, :long)}"</dt>
            <dd class="words term-wording">{term.wording}</dd>
          </div>
        }
      </dl>
      if mediation.check_in is some(check_in) and check_in.stage is :ahead {
        <p class="check-in">"We'll check in on {locale.moment_date(check_in.at, :long)}."</p>
      }
    </article>
    <div class="row not-printed">
      <button class="end" on.click={Window.print()}>
        <Icon name={icons.printer}/>"Print a copy"
      </button>
    </div>
  }
}
