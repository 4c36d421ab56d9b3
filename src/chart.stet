// The organization chart, as plain values.
part proofs/outlines

import json { Json }
import unicode

pub type TeamName = Text
  where not it.is_blank() and it.char_count() <= 60, "Enter a name of up to 60 characters."

// Only the team at the top has no parent. A manager needn't be one of the team's members.
pub data Team { name: TeamName, parent: Text?, managers: List<Text> = [] }

// A team in its place. `above` has the ids of the teams that it's under, from the top down.
pub data Unit { key id: Text, name: TeamName, above: List<Text> }

pub Unit is Json  // An administrator's page is sent all of it.

pub fn Unit.path(self) -> List<Text> { @above + [copy @id] }

pub fn Unit.is_within(self, team_id: Str) -> Bool { @id == team_id or @above.has(team_id) }

// Lists the teams as a chart is read: each is followed by those under it, in order of their names.
// A team that can't be reached from the top is left out.
pub fn outline(teams: Map<Text, Team>) -> List<Unit> {
  claim is_outline(result)
  claim every unit in result { is_true_to(unit, teams) }
  claim every id, team in teams {
    if team.parent is none or lists(result, team.parent) { lists(result, id) }
  }

  var by_parent = Map<Text?, List<Text>>()
  ids = teams.keys().sorted_by(it => unicode.name_key(teams[it].name))
  for at, id in ids {
    invariant lists_children(by_parent, teams)
    invariant every done in ids[..at] {
      teams.get(done) is some(team)
        and by_parent.get(team.parent) is some(children)
        and children.has(done)
    }

    invariant every _, children in by_parent {
      every child in children { ids[..at].has(child) }
    }

    by_parent.get_or_insert(teams[id].parent, []).push(id)
  }

  units = units_under([], teams, by_parent)
  prove every at in 0..units.size { is_first_with_id(units, at) } by {
    one_parent_gives_one_place(units, teams, at)
  }

  units
}

fn units_under(
  above: [Text],
  teams: Map<Text, Team>,
  by_parent: Map<Text?, List<Text>>,
) -> List<Unit> {
  proved require lists_children(by_parent, teams)
  claim hangs_from(result, above)
  claim every unit in result { is_true_to(unit, teams) }
  claim every parent, children in by_parent {
    if parent == above.last() or lists(result, parent) {
      every id in children { lists(result, id) }
    }
  }

  var units = List<Unit>()
  ids = by_parent.get(above.last()) else []
  for at, id in ids {
    invariant every unit in units { ids[..at].has(step_at(unit, above.size)) }
    invariant every done in ids[..at] { lists(units, done) }

    unit = Unit { id, name: teams[id].name, above }

    // allow(may-not-terminate): a team has one parent, so no walk from the top meets it twice.
    below = units_under(above + [id], teams, by_parent)
    units.push(unit)
    units.append(below)
  }

  units
}

pub fn is_one_tree(teams: Map<Text, Team>) -> Bool {
  teams.count((_, team) => team.parent is none) <= 1 and outline(teams).size == teams.size
}

// A survey is counted in one change, which has to fit in a request's memory. slow/huge_charts.sh
// closes one at these limits.
pub const max_teams = 10_000
pub const max_levels = 30

pub fn can_be_counted(units: [Unit]) -> Bool {
  units.size <= max_teams and units.all(unit => unit.above.size < max_levels)
}

// For a list that was saved, which a proof knows nothing about.
pub fn holds_together(units: [Unit]) -> Bool {
  claim result == is_outline(units)

  var places = Map<Text, Size>()
  for at, unit in units {
    invariant every id, place in places { place < at and units[place].id == id }

    if places.has(unit.id) { return false }
    if unit.above.last() is some(parent) {
      place = places.get(parent) else return false
      if unit.above != units[place].path() { return false }
    }

    places[unit.id] = at
  }

  true
}

// Adds up an amount over each team and all those under it.
pub fn branch_totals(units: [Unit], own_amount: fn(Str) -> Int) -> Map<Text, Int> {
  claim if is_outline(units) {
    every unit in units {
      result.get(unit.id) == branch_total(units, unit.id, it => own_amount(it.id))
    }
  }

  var totals = Map<Text, Int>()
  for at, unit in units {
    invariant every done in units[..at] { totals.has(done.id) }
    invariant if is_outline(units) {
      every id: Text {
        (totals.get(id) else 0) == branch_total(units[..at], id, it => own_amount(it.id))
      }
    }

    proof path_has_no_repeats(units, at)
    add_to_each(edit totals, unit.path(), own_amount(unit.id))
  }

  totals
}

fn add_to_each(edit totals: Map<Text, Int>, ids: [Text], amount: Int) {
  claim every id: Text {
    totals.has(id) == ((old totals).has(id) or ids.has(id))
      and (totals.get(id) else 0) == ((old totals).get(id) else 0) + amount * ids.count_of(id)
  }

  for id in ids { totals.get_or_insert(id, 0) += amount }
}

// Leaves out each branch that has none of these teams.
pub fn branches_with(units: [Unit], teams: Set<Text>) -> List<Unit> {
  proved require is_outline(units)
  claim result == units.filter(unit => holds_any(unit, units, teams))
  claim is_outline(result)

  totals = branch_totals(units, team => if teams.has(team) { 1 } else { 0 })
  prove every unit in units {
    (branch_total(units, unit.id, it => if teams.has(it.id) { 1 } else { 0 }) > 0)
      == holds_any(unit, units, teams)
  } by {
    counts_any(units, unit, teams)
  }

  proof branches_are_an_outline(units, teams, units.size)
  units.filter(unit => totals[unit.id] > 0)
}

// ## What the claims mean

// No team is listed twice, and each is at the top or comes after its parent. So the `above` lists
// agree with one another.
pub spec fn is_outline(units: [Unit]) -> Bool {
  every at in 0..units.size {
    (every earlier in 0..at { units[earlier].id != units[at].id })
      and (units[at].above.is_empty()
        or any parent in 0..at { is_right_under(units[at], units[parent]) })
  }
}

pub spec fn is_right_under(unit: Unit, parent: Unit) -> Bool {
  unit.above == parent.above + [parent.id]
}

pub spec fn lists(units: [Unit], team: Text?) -> Bool {
  any unit in units { unit.id == team }
}

// The unit has its team's name, and is under its team's parent.
pub spec fn is_true_to(unit: Unit, teams: Map<Text, Team>) -> Bool {
  teams.get(unit.id) is some(team) and unit.name == team.name and unit.above.last() == team.parent
}

pub spec fn children_of(units: [Unit], parent: Text?) -> [Text] {
  units.filter(unit => unit.above.last() == parent).map(unit => unit.id)
}

pub spec fn branch_total(units: [Unit], team: Str, amount: fn(Unit) -> Int) -> Int {
  units.sum(unit => if unit.is_within(team) { amount(unit) } else { 0 })
}

pub spec fn holds_any(branch: Unit, units: [Unit], teams: Set<Text>) -> Bool {
  any unit in units { unit.is_within(branch.id) and teams.has(unit.id) }
}
