// The dialog in which a resident reports on one term.
import form_state
import widgets/dialog
import ../../src/agreement { AgreedTerm }
import ../../src/reports
import ../../src/rows { Verdict }
import ./parts { Audience }
import ./unsent { AskBeforeLeaving, AskToClose }

pub table label_of(verdict: Verdict) -> Str {
  :working     => "Working"
  :partly      => "Partly"
  :not_working => "Not working"
}

pub table tone_of(verdict: Verdict) -> Literal {
  :working     => "success"
  :partly      => "warning"
  :not_working => "danger"
}

pub view ReportForm(id: Str, mediator: Str, term: AgreedTerm, on.close) {
  var is_asking = false

  <dialog.AlertDialog
    aria-label="Report on a term"
    on.close={if form_state.is_dirty("report") { @is_asking = true } else { on.close() }}
  >
    <h2>"How is term {term.number} working?"</h2>
    <p class="words term-wording">{term.wording}</p>
    <form
      id="report"
      autocomplete="off"
      on.submit={
        await Server.reports.add(id, term.number, term.wording, form)
        on.close()
      }
    >
      <AskBeforeLeaving form_id="report"/>
      <fieldset name="verdict">
        <legend class="sr-only">"How is it working?"</legend>
        for verdict in Verdict.all {
          <label>
            <input type="radio" name="verdict" value={verdict.name} required/>{label_of(verdict)}
          </label>
        }
      </fieldset>
      <label>"Note (optional)" <textarea name="note"></textarea></label>
      <Audience is_private={true}>"Only you and {mediator} will see this report."</Audience>
      <footer>
        <button type="button" on.click={on.close()}>"Cancel"</button>
        <button class="primary">"Send report"</button>
      </footer>
    </form>
  </dialog.AlertDialog>
  if @is_asking {
    <AskToClose on.answer={if value { on.close() } else { @is_asking = false }}/>
  }
}
