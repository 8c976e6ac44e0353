// The dialog in which a resident reports on one term.
import ../../src/agreement { AgreedTerm }
import ../../src/reports
import ../../src/rows { Verdict }
import ./parts { Audience }
import ./unsent { WritingDialog }

pub table label_of(verdict: Verdict) -> Str {
  :working     => "Working"
  :partly      => "Partly"
  :not_working => "Not working"
}

pub table tone_of(verdict: Verdict) -> Literal {
  :working     => "success"
  :partly      => "warning"
  :not_working => "danger"
}

pub view ReportForm(id: Str, mediator: Str, term: AgreedTerm, on.close) {
  <WritingDialog label="Report on a term" form_id="report" is_alert={true} on.close={on.close()}>
    <h2>"How is term {term.number} working?"</h2>
    <p class="words term-wording">{term.wording}</p>
    <form
      id="report"
      autocomplete="off"
      on.submit={
        await Server.reports.add(id, term.number, term.wording, form)
        on.close()
      }
    >
      <fieldset name="verdict">
        <legend class="sr-only">"How is it working?"</legend>
        for verdict in Verdict.all {
          <label>
            <input type="radio" name="verdict" value={verdict.name} required/>{label_of(verdict)}
          </label>
        }
      </fieldset>
      <label>"Note (optional)" <textarea name="note"></textarea></label>
      <Audience is_private={true}>"Only you and {mediator} will see this report."</Audience>
      <footer>
        <button type="button" on.click={on.close()}>"Cancel"</button>
        <button class="primary">"Send report"</button>
      </footer>
    </form>
  </WritingDialog>
}
