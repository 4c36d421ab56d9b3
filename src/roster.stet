// Checks a sheet's rows, and gathers the people and the teams that they list.
import email { Email }
import unicode
import ./chart { Team, TeamName, max_levels, max_teams }
import ./people { Person }
import ./sheet { BadFile, Row }
import ./state { UserName }
import ./team_path { TeamPath }

// All that a sheet is compared with. It has nothing about surveys, so a preview can't either.
pub data Organization { people: List<Person>, teams: Map<Text, Team> }

// Here a team goes by its position in `teams`, where each comes after its parent.
pub data Roster { teams: List<ListedTeam>, people: List<ListedPerson> }

pub data ListedTeam { name: TeamName, parent: Size? }

pub data ListedPerson {
  name: UserName,
  email: Text,
  account: Person?,
  team: Size?,
  manages: Set<Size>,
}

pub data Fault { row: Int, reasons: List<Text> }

pub data FaultyRows { faults: List<Fault> }

pub fn from_rows(rows: [Row], today: Organization) -> Roster {
  // A row may manage a team that's on a later row's path, or on a faulty row's.
  var tree = Tree { top: top_name(rows, today) }
  paths = rows.map(row => tree.add_path(row.team))

  accounts = Map.of(today.people, person => (address_key(person.email), copy person))
  var first_rows = Map<Text, Int>(), listed = List<ListedPerson>(), faults = List<Fault>()
  for at, row in rows {
    account = accounts.get(address_key(row.email))
    first_row = copy first_rows.get_or_insert(address_key(row.email), row.number)
    managed = row.managed_paths().map(path => tree.find_path(path))
    reasons = person_faults(row, account, first_row)
      + paths[at].faults("Team")
      + managed.flat_map(path => path.faults("Manages"))

    if reasons.is_empty() and UserName.of(row.name) is some(name) {
      manages = Set.of(managed.filter_map(path => path.team()))
      listed.push(ListedPerson { name, email: row.email, account, team: paths[at].team(), manages })
    } else {
      faults.push(Fault { row: row.number, reasons })
    }
  }

  if not faults.is_empty() { fail FaultyRows { faults } }
  if tree.teams.is_empty() {
    fail BadFile { message: "The sheet places nobody in a team." }
  }

  if tree.teams.size > max_teams {
    fail BadFile { message: "The sheet has over {max_teams.with_commas()} teams." }
  }

  Roster { teams: tree.teams, people: listed }
}

// Signing in compares addresses in this form.
fn address_key(address: Str) -> Text { unicode.fold_simple(address) }

fn person_faults(row: Row, account: Person?, first_row: Int) -> List<Text> {
  var reasons = List<Text>()
  if UserName.of(row.name) is none { reasons.push("Name: enter one of up to 100 characters.") }

  // The first administrator's address may be one that couldn't be invited.
  if account is none and Email.read(row.email) is none {
    reasons.push("Email: “{row.email}” isn't an email address.")
  } else if first_row != row.number {
    reasons.push("Email: {row.email} is already on row {first_row}.")
  }

  if account is some(person) and person.role is :admin and person.is_disabled {
    reasons.push("Email: {row.email} is a disabled administrator, who has to be enabled by hand.")
  }

  reasons
}

// ## Paths

fn top_name(rows: [Row], today: Organization) -> Text {
  if today.teams.values().first_where(team => team.parent is none) is some(top) { return top.name }
  for row in rows {
    if row.team.names.first() is some(name) and name != "" { return name }
  }

  ""
}

// What a path in a cell leads to.
type Destination = no_team | found(Size) | fault(path: Text, reason: Text)

fn Destination.team(self) -> Size? {
  if self is :found(at) { at } else { none }
}

fn Destination.faults(self, column: Str) -> List<Text> {
  if self is :fault(path, reason) { ["{column}: “{path}” {reason}."] } else { [] }
}

// `places` finds a team by its parent and the key of its name.
type Tree { top: Text, teams: List<ListedTeam> = [], places: Map<(Size?, Text), Size> = Map() }

// The teams that come before a fault are still added, so that their managers' rows aren't blamed.
fn Tree.add_path(edit self, path: TeamPath) -> Destination {
  var parent: Size? = none
  for level, spelling in path.names {
    name = TeamName.of(spelling)
      else return :fault(path.text, "has a team name that's blank or over 60 characters")
    key = unicode.name_key(name)
    if level == 0 and key != unicode.name_key(@top) {
      return :fault(path.text, "doesn't start at the top team, {@top}")
    }

    at = copy @places.get_or_insert((parent, key), @teams.size)
    if at == @teams.size { @teams.push(ListedTeam { name, parent }) }
    parent = at
  }

  end_of(path, parent)
}

fn Tree.find_path(self, path: TeamPath) -> Destination {
  var found: Size? = none
  for name in path.names {
    found = @places.get((found, unicode.name_key(name)))
    if found is none { return :fault(path.text, "is on nobody's Team path") }
  }

  end_of(path, found)
}

// `lowest` is the team that the path's names have led to.
fn end_of(path: TeamPath, lowest: Size?) -> Destination {
  if path.is_too_deep { return :fault(path.text, "has over {max_levels} levels") }
  :found(lowest else return :no_team)
}
