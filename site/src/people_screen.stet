// The staff's table of accounts. For anyone else the query is refused, and they get the error page.
import fields
import icons { Icon }
import extra/data_table { column }
import widgets/menus { Menu, MenuItem }
import ../../src/account { Me }
import ../../src/people { Person }
import ../../src/roles { Role }
import ./layout { Shell }
import ./people_forms { Invite, Rename }

data Line { id: Text, name: Text, email: Text, role: Text, status: Text }

Line is fields.Fields

fn Line.new(person: Person) -> Line {
  status = if person.is_disabled {
    "Disabled"
  } else if person.is_invited {
    "Invited"
  } else {
    "Active"
  }

  Line { id: person.id, name: person.name, email: person.email, role: person.role.name, status }
}

view PeopleScreen() at "/people" in Shell {
  live everyone = await Server.people.list()
  live me = await Server.account.me()
  live columns = [
    column("name", "Name"), column("email", "Email"), column("role", "Role"),
    column("status", "Status"), data_table.actions_column("Actions"),
  ]
  live table = data_table.table(
    @everyone.map(person => Line(person)),
    line => line.id,
    @columns,
    default_sort: "name",
  )
  var is_inviting = false
  var renaming_id: Text? = none

  <title>"People"</title>
  <header>
    <h1>"People"</h1>
    <button class="primary" on.click={@is_inviting = true}>
      <Icon name={icons.user_plus}/>"Invite someone"
    </button>
  </header>
  <data_table.Search table={@table} autocomplete="off"/>
  <data_table.Table table={@table} label="People">
    view cell(line, field) {
      match field {
        "name" | "email" | "role" => "{@table.cell_text(line, field)}"
        "status" => <span class="status" class.success={line.status == "Active"}>
          {line.status}
        </span>
        else => if @everyone.first_where(it => it.id == line.id) is some(person) {
          <PersonMenu person={person} me={@me} on.rename={@renaming_id = person.id}/>
        }
      }
    }
  </data_table.Table>
  <data_table.Footer table={@table}/>
  if @is_inviting {
    <Invite gives_roles={@me.role is :coordinator} on.close={@is_inviting = false}/>
  }
  if @everyone.first_where(it => it.id == @renaming_id) is some(person) {
    <Rename person={person} on.close={@renaming_id = none}/>
  }
}

view PersonMenu(person: Person, me: Me, on.rename) {
  if not person.may_change and person.id != me.id { return }
  <Menu class="icon ghost" aria-label="Change {person.email}">
    view label() { <Icon name={icons.ellipsis}/> }
    <MenuItem on.click={on.rename()}>"Rename"</MenuItem>
    if person.may_change {
      for role in Role.all if me.role is :coordinator and role != person.role {
        <MenuItem on.click={await Server.people.set_role(person.id, role)}>
          "Make {role.name}"
        </MenuItem>
      }
      <MenuItem on.click={await Server.people.set_disabled(person.id, not person.is_disabled)}>
        if person.is_disabled { "Enable account" } else { "Disable account" }
      </MenuItem>
      if person.is_invited {
        <MenuItem on.click={await Server.people.withdraw(person.id)}>
          "Withdraw invitation"
        </MenuItem>
      }
    }
  </Menu>
}
