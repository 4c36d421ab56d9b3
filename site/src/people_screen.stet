// The administrator's list of everyone who has an account.
import avatar { Avatar }
import fields
import icons { Icon }
import extra/data_table { DataTable }
import widgets/menus { Menu, MenuItem }
import ../../src/chart { Unit }
import ../../src/people { Person }
import ../../src/teams { ChartTeam }
import ./invite_dialog { InviteDialog }
import ./layout { Shell }
import ./person_menu { PersonMenu }
import ./team_names { full_name }

data PersonRow { person: Person, team: Text, manages: Text, status: Text }

PersonRow is fields.Fields

view PeopleScreen() at "/people" in Shell {
  live everyone = await Server.people.list()
  live chart = await Server.teams.list()
  live units = @chart.map(it => copy it.unit)
  var is_inviting = false

  <title>"People"</title>
  <header>
    <hgroup>
      <h1>"People"</h1><p>"Everyone who is in a team is asked when a survey opens."</p>
    </hgroup>
    <button class="primary" on.click={@is_inviting = true}>
      <Icon name={icons.user_plus}/>"Invite people"
    </button>
  </header>
  <PeopleTable rows={@everyone.map(person => row_for(person, @chart, @units))} units={@units}/>
  if @is_inviting {
    <InviteDialog units={@units} on.close={@is_inviting = false}/>
  }
}

fn row_for(person: Person, chart: [ChartTeam], units: [Unit]) -> PersonRow {
  managed = chart.filter(it => it.managers.has(person.id))
  PersonRow {
    person,
    team: if units.find_where(it => it.id == person.team) is some(at) {
      full_name(units[at], units)
    } else {
      "No team"
    },
    manages: managed.map(it => Text(it.unit.name)).join(", "),
    status: if person.is_disabled {
      "Disabled"
    } else if person.is_invited {
      "Invited"
    } else {
      "Active"
    },
  }
}

view PeopleTable(rows: List<PersonRow>, units: [Unit]) {
  live columns = [
    data_table.column("person.name", "Name", also_shows: ["person.email"]),
    data_table.column("team", "Team", filter: true),
    data_table.column("manages", "Manages", cell_class: "wrap"),
    data_table.column("status", "Status", filter: true),
    data_table.actions_column("Actions"),
  ]
  live table = data_table.table(
    rows,
    row => row.person.id,
    @columns,
    default_sort: "person.name",
    selectable: true,
  )

  action move_selected(team: Text?) {
    skip if running

    await Server.teams.place(@table.rows_when_selected().map(row => copy row.person.id), team)
    @table.clear_selection()
  }

  <DataTable table={@table} label="People">
    view cell(row, field) { <PersonCell row={row} field={field}/> }
    view buttons() {
      <Menu disabled={@table.selected.is_empty()}>
        view label() { "Move to a team" }
        for unit in units {
          <MenuItem on.click={move_selected(unit.id)}>{full_name(unit, units)}</MenuItem>
        }
        <MenuItem on.click={move_selected(none)}>"No team"</MenuItem>
      </Menu>
    }
  </DataTable>
}

view PersonCell(row: PersonRow, field: Str) {
  person = row.person

  match field {
    "person.name" => {
      <div class="person">
        <Avatar name={person.name}/>
        <div><b>{person.name}</b><small class="muted">{person.email}</small></div>
        if person.role is :admin { <span class="badge primary">"Admin"</span> }
      </div>
    }
    "team" => <span class="team" class.muted={person.team is none}>{row.team}</span>
    "manages" => "{row.manages}"
    "status" => {
      <span class="status" class.success={not person.is_invited and not person.is_disabled}>
        {row.status}
      </span>
    }
    else => <PersonMenu person={person}/>
  }
}
