// The reports on how the agreement is working: a resident's own, or for the mediator, both of
// theirs.
import locale
import ../../src/agreement { AgreedTerm }
import ../../src/mediations { Overview }
import ../../src/reports { FollowedTerm, ReportList, ShownReport }
import ./facts { is_followed_up, is_mediator }
import ./parts { Audience }
import ./report_form { label_of, tone_of }

pub view FollowUpPanel(
  mediation: Overview,
  mediator: Str,
  listed: ReportList,
  on.report: AgreedTerm,
) {
  <Audience is_private={true}>
    if mediation.neighbor is some(neighbor) {
      "Only you and {mediator} see your reports. {neighbor} can't tell whether you've made any."
    } else {
      "Each resident sees only their own reports."
    }
  </Audience>
  if not is_followed_up(mediation) { <p class="empty">"The follow-up has ended."</p> }

  to_report = mediation.waiting.follow_up.to_report

  if to_report > 0 {
    <p role="status">
      "It's time to check in. You have {to_report.with_noun("term", "terms")} to report on."
    </p>
  }
  for followed in listed.terms key followed.term.number {
    <FollowedCard mediation={mediation} followed={followed} on.report={on.report(followed.term)}/>
  }
  if not listed.earlier.is_empty() { <h2>"Earlier reports"</h2> }
  for report in listed.earlier key (report.resident_id, report.number) {
    <article class="card term earlier">
      <strong class="muted">"Term {report.term_number}"</strong>
      <p class="words term-wording">{report.wording}</p>
      <ReportBody mediation={mediation} report={report}/>
    </article>
  }
}

view FollowedCard(mediation: Overview, followed: FollowedTerm, on.report) {
  number = followed.term.number

  <article class="card term followed">
    <strong class="muted">"Term {number}"</strong>
    <p class="words term-wording">{followed.term.wording}</p>
    <div class="stances">
      for standing in followed.standings key standing.resident.id {
        <div>
          if standing.latest is some(report) {
            <ReportBody mediation={mediation} report={report}/>
          } else {
            <p class="status">"{name_in(mediation, standing.resident.id)}: No report yet"</p>
          }
          if standing.is_awaited {
            <p class="awaited" class.your-turn={not is_mediator(mediation)}>
              if is_mediator(mediation) { "{standing.resident.name} has" } else { "You have" }
              " yet to report since the check-in."
            </p>
          }
        </div>
      }
    </div>
    if not is_mediator(mediation) {
      <div class="row">
        <button aria-label="Report on term {number}" on.click={on.report()}>"Report"</button>
      </div>
    }
  </article>
}

view ReportBody(mediation: Overview, report: ShownReport) {
  <div>
    <p class="status {tone_of(report.verdict)}">
      "{name_in(mediation, report.resident_id)}: {label_of(report.verdict)}"
    </p>
    if report.note is some(note) { <p class="words">"“{note}”"</p> }
    <p><small class="muted">{locale.date_time(report.reported_at)}</small></p>
  </div>
}

// A resident is only ever sent their own reports.
fn name_in(mediation: Overview, resident_id: Str) -> Text {
  if not is_mediator(mediation) { return "You" }
  mediation.residents.first_where(it => it.id == resident_id)?.name else ""
}
