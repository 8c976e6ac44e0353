// The terms that the mediator has proposed.
import icons { Icon }
import extra/diff_view
import extra/prose_diff
import ../../src/mediations { Overview }
import ../../src/terms { ListedTerm, Question, TermList }
import ./facts { is_mediator, is_open }
import ./parts { Audience }
import ./term_answer { TermAnswer }
import ./term_editor { ProposeForm, Stances, TermTools }

pub view TermsPanel(mediation: Overview, mediator: Str, listed: TermList) {
  <Audience is_private={true}>
    if mediation.neighbor is some(neighbor) {
      "You both see these terms, but only {mediator} sees your answers. {neighbor} finds out only when you both accept."
    } else {
      "Both residents see these terms, but not each other's answers."
    }
  </Audience>
  if listed.current.is_empty() { <p class="empty">"No terms are on the table."</p> }
  for term in listed.current key term.proposal.number {
    <TermCard mediation={mediation} term={term}/>
  }
  for number in listed.removed_numbers {
    <p class="muted">"The mediator removed term {number}."</p>
  }
  if is_mediator(mediation) and is_open(mediation) { <ProposeForm id={mediation.id}/> }
}

view TermCard(mediation: Overview, term: ListedTerm) {
  <article class="card term" class.agreed={term.is_agreed}>
    <div class="row">
      <strong class="muted">"Term {term.proposal.number}"</strong>
      if term.is_agreed {
        <span class="badge success"><Icon name={icons.handshake}/>"In the agreement"</span>
      }
    </div>
    <p class="words term-wording">{term.proposal.wording}</p>
    if term.earlier_wording is some(earlier) and not term.is_agreed {
      <details>
        <summary>"This was reworded. See what changed"</summary>
        <diff_view.Prose
          before={prose_diff.from_text(earlier)}
          after={prose_diff.from_text(term.proposal.wording)}
          whole_text={true}
        />
      </details>
    }
    if is_mediator(mediation) {
      <Stances stances={term.stances}/>
      if is_open(mediation) { <TermTools id={mediation.id} proposal={term.proposal}/> }
    } else {
      <TermAnswer
        mediation={mediation}
        question={Question { proposal: term.proposal, choice: term.stances.first()?.choice }}
        is_agreed={term.is_agreed}
      />
    }
  </article>
}
