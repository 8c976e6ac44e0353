// The dialog in which a mediator opens a mediation.
import calls
import router
import text_search
import widgets/combobox
import widgets/dialog
import ../../src/mediations
import ../../src/people
import ../../src/requests { Request }

pub view NewMediation(request: Request? = none, on.close) {
  <dialog.Dialog aria-label="Open a mediation" on.close={on.close()}>
    if request is some(asked) {
      <ForRequest request={asked} on.close={on.close()}/>
    } else {
      <h2>"Open a mediation"</h2>
      <form
        autocomplete="off"
        on.submit={
          id = await Server.mediations.open(form)
          router.push("/mediations/{id}")
        }
      >
        <ResidentField label="One resident" name="first_id"/>
        <OtherFields on.close={on.close()}/>
      </form>
    }
  </dialog.Dialog>
}

view ForRequest(request: Request, on.close) {
  live decision = calls.deciding_on(request)

  <h2>"Open a mediation for {request.resident}"</h2>
  <form
    autocomplete="off"
    on.submit={
      id = await Server.requests.take_up(@decision.seen, form)
      router.push("/mediations/{id}")
    }
  >
    <OtherFields on.close={on.close()}/>
  </form>
}

view OtherFields(on.close) {
  <ResidentField label="The other resident" name="second_id"/>
  <label>
    "Topic"
    <input name="topic" required autocomplete="off" placeholder="Evening noise"/>
    <small>"Both residents will see this, so keep it neutral."</small>
  </label>
  <footer>
    <button type="button" on.click={on.close()}>"Cancel"</button>
    <button class="primary">"Open mediation"</button>
  </footer>
}

// Each choice has the resident's address, in case two have the same name.
view ResidentField(label: Str, name: HtmlName) {
  live everyone = Server.people.list()
  var search = ""
  live options = @everyone.map(
    listed => listed
      .filter(person => person.role is :resident and not person.is_disabled)
      .map(person => combobox.Option { value: person.id, label: "{person.name} ({person.email})" })
      .filter(option => text_search.contains(option.label, @search))
  )

  <label>
    {label}
    <combobox.SearchableSelect
      name={name}
      options={@options}
      mode={:auto_highlight}
      required
      autocomplete="off"
      placeholder="Type a name"
      no_options="No resident has that name. Invite them from People."
      on.search={@search = value}
    />
  </label>
}
