// Lemmas about an outline. Each goes from a team's parent to the team.
part of chart

proof fn above_comes_earlier(units: [Unit], at: Int) {
  require is_outline(units) and 0 <= at < units.size
  claim is_after_those_above(units, at)
  decreases at

  prove every parent in 0..at { is_after_those_above(units, parent) } by {
    above_comes_earlier(units, parent)
  }
}

spec fn is_after_those_above(units: [Unit], at: Int) -> Bool {
  require 0 <= at < units.size

  every id in units[at].above {
    any earlier in 0..at { units[earlier].id == id }
  }
}

proof fn path_has_no_repeats(units: [Unit], at: Int) {
  require 0 <= at < units.size
  claim if is_outline(units) { has_no_repeats(units[at]) }
  decreases at

  if is_outline(units) {
    above_comes_earlier(units, at)
    prove every parent in 0..at { has_no_repeats(units[parent]) } by {
      path_has_no_repeats(units, parent)
    }
  }
}

spec fn has_no_repeats(unit: Unit) -> Bool {
  every id: Text { (unit.above + [unit.id]).count_of(id) <= 1 }
}

// ## Building an outline

spec fn lists_children(by_parent: Map<Text?, List<Text>>, teams: Map<Text, Team>) -> Bool {
  every parent, children in by_parent {
    every at, id in children {
      teams.get(id) is some(team)
        and team.parent == parent
        and every earlier in 0..at { children[earlier] != id }
    }
  }
}

// The units are a piece of an outline, below the path `above`. No two are in the same place.
spec fn hangs_from(units: [Unit], above: [Text]) -> Bool {
  every at in 0..units.size {
    above.is_prefix_of(units[at].above)
      and (every earlier in 0..at {
        units[earlier].id != units[at].id or units[earlier].above != units[at].above
      })
      and (units[at].above == above
        or any parent in 0..at { is_right_under(units[at], units[parent]) })
  }
}

// The team at this depth on the way down to the unit.
spec fn step_at(unit: Unit, depth: Int) -> Text {
  if 0 <= depth < unit.above.size { unit.above[depth] } else { unit.id }
}

proof fn branch_hangs_beside(units: [Unit], top: Unit, below: [Unit]) {
  require hangs_from(units, top.above) and hangs_from(below, top.above + [top.id])
  require every unit in units { step_at(unit, top.above.size) != top.id }
  claim every unit in below { step_at(unit, top.above.size) == top.id }
  claim hangs_from(units + [top] + below, top.above)
}

spec fn is_first_with_id(units: [Unit], at: Int) -> Bool {
  require 0 <= at < units.size

  every earlier in 0..at { units[earlier].id != units[at].id }
}

proof fn one_parent_gives_one_place(units: [Unit], teams: Map<Text, Team>, at: Int) {
  require hangs_from(units, []) and 0 <= at < units.size
  require every unit in units { is_true_to(unit, teams) }
  claim is_first_with_id(units, at)
  decreases at

  prove every parent in 0..at { is_first_with_id(units, parent) } by {
    one_parent_gives_one_place(units, teams, parent)
  }
}
