// A coordinator's table of all the mediations.
import calls
import fields
import locale
import extra/data_table { column }
import widgets/dialog
import ../../src/mediations
import ../../src/oversight { Assignment }
import ../../src/people { Person }
import ./layout { Shell }

table Standing | label: Str          | tone: Literal {
  open         | "Open"              | "primary"
  stranded     | "Needs a mediator"  | "danger"
  followed_up  | "Being followed up" | "success"
  closed       | "Closed"            | "muted"
}

data Line {
  id: Text,
  topic: Text,
  residents: Text,
  mediator: Text,
  standing: Standing,
  opened_at: Moment,
  check_in_at: Moment?,
}

Line is fields.Fields

fn Line.new(assignment: Assignment, stranded_ids: [Text]) -> Line {
  Assignment { id, topic, residents, mediator, opened_at, is_closed, check_in_at, .. } = assignment
  standing: Standing = if stranded_ids.has(id) {
    :stranded
  } else if check_in_at is not none {
    :followed_up
  } else if is_closed {
    :closed
  } else {
    :open
  }

  Line {
    id,
    topic,
    residents: locale.list(residents.map(it => it.name)),
    mediator,
    standing,
    opened_at,
    check_in_at,
  }
}

view OversightScreen() at "/oversight" in Shell {
  live assignments = await Server.oversight.list()
  live stranded_ids = await Server.mediations.stranded_ids()
  live everyone = await Server.people.list()
  live staff =
    @everyone.filter(it => it.role is not :resident and not it.is_disabled and not it.is_invited)
  live columns = [
    column("topic", "Topic"),
    column("residents", "Residents"),
    column("mediator", "Mediator"),
    column("standing", "Status"),
    column("opened_at", "Opened"),
    data_table.actions_column("Actions", width: 130),
  ]
  live table =
    data_table.table(@assignments.map(it => Line(it, @stranded_ids)), line => line.id, @columns)
  var chosen_id: Text? = none

  <header>
    <hgroup>
      <h1>"All mediations"</h1>
      <p>"You can see who is in each one. Only its mediator can read what's written there."</p>
    </hgroup>
  </header>
  <data_table.Search table={@table} autocomplete="off"/>
  <data_table.Table table={@table} label="All mediations" empty="There are no mediations to show.">
    view cell(line, field) {
      match field {
        "topic" | "residents" | "mediator" => "{@table.cell_text(line, field)}"
        "standing" => <div>
          <span class="badge {line.standing.tone}">{line.standing.label}</span>
          if line.check_in_at is some(at) {
            <small class="muted check-in">"Check-in {locale.moment_date(at)}"</small>
          }
        </div>
        "opened_at" => "{locale.moment_date(line.opened_at)}"
        else => <button
          class="small"
          aria-label="Hand over {line.topic}"
          on.click={@chosen_id = line.id}
        >
          "Hand over"
        </button>
      }
    }
  </data_table.Table>
  <data_table.Footer table={@table}/>
  if @assignments.first_where(it => it.id == @chosen_id) is some(assignment) {
    <HandOver assignment={assignment} staff={@staff} on.close={@chosen_id = none}/>
  }
}

view HandOver(assignment: Assignment, staff: [Person], on.close) {
  live decision = calls.deciding_on(assignment.mediator_id)

  <dialog.Dialog aria-label="Hand over a mediation" on.close={on.close()}>
    <h2>"Hand over “{assignment.topic}”"</h2>
    <p>
      "The new mediator will be able to read all of it, and {assignment.mediator} no longer will. Both residents will see the change."
    </p>
    <form
      autocomplete="off"
      on.submit={
        await Server.oversight.hand_over(assignment.id, @decision.seen, form)
        on.close()
      }
    >
      <label>
        "New mediator"
        <select name="to_id" required>
          <option value="">"Choose someone"</option>
          for person in staff if person.id != assignment.mediator_id {
            <option value={person.id}>{person.name}</option>
          }
        </select>
      </label>
      <footer>
        <button type="button" on.click={on.close()}>"Cancel"</button>
        <button class="primary">"Hand it over"</button>
      </footer>
    </form>
  </dialog.Dialog>
}
