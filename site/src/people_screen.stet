// The supervisors' list of accounts. For anyone else the query is refused.
import fields
import icons { Icon }
import extra/data_table { DataTable }
import widgets/menus
import ../../src/crews
import ../../src/people { Person }
import ./layout { Shell }
import ./people_forms { EditPersonDialog, InviteDialog, role_label }

data PersonRow { id: Text, name: Text, email: Text, role: Text, crew: Text }

PersonRow is fields.Fields

view PeopleScreen() at "/people" in Shell {
  live everyone = await Server.people.list()
  live all_crews = await Server.crews.list()
  live rows = @everyone.map(person => PersonRow {
    id: person.id,
    name: person.details.name,
    email: person.email,
    role: role_label(person.details.role),
    crew: @all_crews.first_where(crew => crew.id == person.details.crew_id)?.name else "",
  })

  live columns = [
    data_table.column("name", "Name"),
    data_table.column("email", "Email"),
    data_table.column("role", "Role", filter: true),
    data_table.column("crew", "Crew"),
    data_table.actions_column("Buttons", width: 104),
  ]
  live table = data_table.table(@rows, row => row.id, @columns)
  var is_inviting = false
  var editing_id: Text? = none

  <title>"People"</title>
  <header>
    <hgroup>
      <h1>"People"</h1>
      <p>"Give each person a role, and put crew members on the crew that they report for."</p>
    </hgroup>
    <button class="primary" on.click={@is_inviting = true}>
      <Icon name={icons.user_plus}/>
      "Invite someone"
    </button>
  </header>
  <DataTable table={@table} label="People">
    view cell(row, field) {
      person = @everyone.first_where(it => it.id == row.id) else return
      match field {
        "name" => <PersonName person={person}/>
        "role" if person.details.role is :waiting => <span class="badge warning">{row.role}</span>
        "actions" => <PersonButtons person={person} on.edit={@editing_id = person.id}/>
        else => "{@table.cell_text(row, field)}"
      }
    }
  </DataTable>
  if @is_inviting {
    <InviteDialog all_crews={@all_crews} on.close={@is_inviting = false}/>
  }

  // This is outside the table, where a row may move to another page while it's being edited.
  if @everyone.first_where(it => it.id == @editing_id) is some(person) {
    <EditPersonDialog person={person} all_crews={@all_crews} on.close={@editing_id = none}/>
  }
}

view PersonName(person: Person) {
  <span class="badges">
    <strong>{person.details.name}</strong>
    if person.is_invited { <span class="badge">"Invited"</span> }
    if person.is_disabled { <span class="badge danger">"Disabled"</span> }
  </span>
}

view PersonButtons(person: Person, on.edit) {
  <span class="row-buttons">
    <button class="ghost icon" aria-label="Edit {person.email}" on.click={on.edit()}>
      <Icon name={icons.pencil}/>
    </button>
    if not person.is_self {
      <menus.Menu class="ghost icon" aria-label="More for {person.email}">
        view label() { <Icon name={icons.ellipsis}/> }
        <menus.MenuItem
          on.click={await Server.people.set_disabled(person.id, not person.is_disabled)}
        >
          if person.is_disabled { "Enable" } else { "Disable" }
        </menus.MenuItem>
        if person.is_invited {
          <menus.MenuItem on.click={await Server.people.withdraw(person.id)}>
            "Withdraw the invitation"
          </menus.MenuItem>
        }
      </menus.Menu>
    }
  </span>
}
