// The administrator's view of the chart, and their changes to it.
import calls { Edit }
import unicode
import server/backend { Staff, Tx }
import ./chart { Team, TeamName, Unit }
import ./state { State }

// `headcount` includes the teams under this one.
pub data ChartTeam { unit: Unit, managers: List<Text>, headcount: Int }

export query list(_: Staff, db: State) -> List<ChartTeam> {
  units = db.outline()
  headcounts = chart.branch_totals(units, team => db.member_count(team))
  units.map(unit => ChartTeam {
    unit,
    managers: saved_team(db, unit.id).managers,
    headcount: headcounts[unit.id],
  })
}

export mutation add(_: Staff, edit db: State, edit tx: Tx, parent: Text?, name: TeamName) -> Text {
  if parent is none and db.teams.size() > 0 {
    fail calls.invalid("The chart already has a top team. Add this one under it.")
  }

  id = tx.new_id()
  put_team(edit db, id, Team { name, parent })
  id
}

export mutation rename(_: Staff, edit db: State, id: Text, name: Edit<TeamName>) -> TeamName {
  var team = saved_team(db, id)
  team.name = name.over(team.name)
  put_team(edit db, id, team)
  team.name
}

export mutation move(_: Staff, edit db: State, id: Text, parent: Text) {
  team = saved_team(db, id)
  if db.outline().any(unit => unit.id == parent and unit.is_within(id)) {
    fail calls.invalid("A team can't go under itself, or under one of its own teams.")
  }

  put_team(edit db, id, Team { ..team, parent })
}

export mutation remove(_: Staff, edit db: State, id: Text) {
  if db.member_count(id) > 0 or db.teams.all().values().any(team => team.parent == id) {
    fail calls.invalid("Move this team's people and teams out of it first.")
  }

  db.teams.remove(id)
}

// With no team, this takes them off the chart.
export mutation place(_: Staff, edit db: State, edit tx: Tx, people: List<Text>, team: Text?) {
  for person in people {
    if team is some(id) {
      put_in_team(edit db, tx, person, id)
    } else {
      db.placements.remove(person)
    }
  }
}

pub fn put_in_team(edit db: State, tx: Tx, person: Str, team: Str) {
  if not db.teams.has(team) { fail deleted_team() }  // `saved_team` would copy all its managers.
  check_is_active(tx, person)
  db.placements.put(person, team)
}

export mutation set_manager(
  _: Staff,
  edit db: State,
  edit tx: Tx,
  id: Text,
  person: Text,
  is_manager: Bool,
) {
  var team = saved_team(db, id)
  team.managers.retain(other => other != person)
  if is_manager {
    check_is_active(tx, person)
    team.managers.push(person)
  }

  db.teams.put(id, team)
}

// For someone who has left. They're no longer asked, and no longer manage anything.
pub fn take_off_chart(edit db: State, person: Str) {
  db.placements.remove(person)
  for id in db.teams_managed_by(person) {
    _ = db.teams.update(id, team => team.managers.retain(other => other != person))
  }
}

fn saved_team(db: State, id: Str) -> Team { db.teams.get(id) else fail deleted_team() }

fn deleted_team() -> calls.CallError { calls.not_found("That team has been deleted.") }

fn put_team(edit db: State, id: Str, team: Team) {
  if team.parent is some(parent) { _ = saved_team(db, parent) }
  is_name_taken = db.teams.all().to_map().any((other_id, other) => {
    other_id != id
      and other.parent == team.parent
      and unicode.name_key(other.name) == unicode.name_key(team.name)
  })

  if is_name_taken {
    fail calls.invalid("There's already a team of that name there.")
  }

  db.teams.put(id, team)
}

fn check_is_active(tx: Tx, person: Str) {
  if tx.members.get(person)?.disabled != false {
    fail calls.invalid("Someone whose account is disabled or deleted can't be on the chart.")
  }
}
