// Lemmas about an outline. Each goes from a team's parent to the team.
part of chart

proof fn above_comes_earlier(units: [Unit], at: Int) {
  require is_outline(units) and 0 <= at < units.size
  claim is_after_those_above(units, at)
  decreases at

  prove every parent in 0..at { is_after_those_above(units, parent) } by {
    above_comes_earlier(units, parent)
  }
}

spec fn is_after_those_above(units: [Unit], at: Int) -> Bool {
  require 0 <= at < units.size

  every id in units[at].above {
    any earlier in 0..at { units[earlier].id == id }
  }
}

proof fn path_has_no_repeats(units: [Unit], at: Int) {
  require 0 <= at < units.size
  claim if is_outline(units) { has_no_repeats(units[at]) }
  decreases at

  if is_outline(units) {
    above_comes_earlier(units, at)
    prove every parent in 0..at { has_no_repeats(units[parent]) } by {
      path_has_no_repeats(units, parent)
    }
  }
}

spec fn has_no_repeats(unit: Unit) -> Bool {
  every id: Text { (unit.above + [unit.id]).count_of(id) <= 1 }
}

// Two branches that share a team are one inside the other, and the inner one is listed later.
pub proof fn branches_nest(units: [Unit]) {
  require is_outline(units)
  claim every at in 0..units.size { is_nested(units, at) }

  prove every at in 0..units.size { is_nested(units, at) } by { nests_as_its_parent(units, at) }
}

pub spec fn is_nested(units: [Unit], at: Int) -> Bool {
  require 0 <= at < units.size

  every outer in 0..units.size {
    if units[at].above.has(units[outer].id) {
      outer < at
        and (every id in units[outer].above { units[at].above.has(id) })
        and every other in 0..outer {
          if units[at].above.has(units[other].id) { units[outer].above.has(units[other].id) }
        }
    }
  }
}

proof fn nests_as_its_parent(units: [Unit], at: Int) {
  require is_outline(units) and 0 <= at < units.size
  claim is_nested(units, at)
  decreases at

  prove every parent in 0..at { is_nested(units, parent) } by { nests_as_its_parent(units, parent) }
}

// ## Building an outline

spec fn lists_children(by_parent: Map<Text?, List<Text>>, teams: Map<Text, Team>) -> Bool {
  every parent, children in by_parent {
    every at, id in children {
      teams.get(id) is some(team)
        and team.parent == parent
        and every earlier in 0..at { children[earlier] != id }
    }
  }
}

// The units are a piece of an outline, below the path `above`. No two are in the same place.
spec fn hangs_from(units: [Unit], above: [Text]) -> Bool {
  every at in 0..units.size {
    above.is_prefix_of(units[at].above)
      and (every earlier in 0..at {
        units[earlier].id != units[at].id or units[earlier].above != units[at].above
      })
      and (units[at].above == above
        or any parent in 0..at { is_right_under(units[at], units[parent]) })
  }
}

// The team at this depth on the way down to the unit.
spec fn step_at(unit: Unit, depth: Int) -> Text {
  if 0 <= depth < unit.above.size { unit.above[depth] } else { unit.id }
}

spec fn is_first_with_id(units: [Unit], at: Int) -> Bool {
  require 0 <= at < units.size

  every earlier in 0..at { units[earlier].id != units[at].id }
}

proof fn one_parent_gives_one_place(units: [Unit], teams: Map<Text, Team>, at: Int) {
  require hangs_from(units, []) and 0 <= at < units.size
  require every unit in units { is_true_to(unit, teams) }
  claim is_first_with_id(units, at)
  decreases at

  prove every parent in 0..at { is_first_with_id(units, parent) } by {
    one_parent_gives_one_place(units, teams, parent)
  }
}

// ## A team and its children

pub proof fn children_come_later(units: [Unit], at: Int) {
  require is_outline(units) and 0 <= at < units.size
  claim children_of(units[at + 1..], units[at].id) == children_of(units, units[at].id)
}

pub proof fn children_differ(units: [Unit], parent: Text?) {
  require is_outline(units)
  claim children_of(units, parent).all_distinct(it => it)
}

pub proof fn is_its_parents_child(units: [Unit], at: Int) {
  require 0 <= at < units.size
  claim children_of(units, units[at].above.last()).has(units[at].id)
}

pub proof fn children_are_new(units: [Unit], at: Int) {
  require is_outline(units) and 0 <= at < units.size
  claim every child in children_of(units, units[at].id) {
    not children_of(units, none).has(child)
      and every earlier in 0..at { not children_of(units, units[earlier].id).has(child) }
  }
}

pub spec fn place_of_child(units: [Unit], at: Int, child: Text) -> Int {
  opaque

  require is_outline(units) and 0 <= at < units.size and children_of(units, units[at].id).has(child)
  claim at < result < units.size
    and units[result].id == child
    and is_right_under(units[result], units[at])

  units.find_where(unit => unit.id == child and unit.above.last() == units[at].id) else 0
}

proof fn is_a_child_once(units: [Unit], at: Int, team: Text) {
  require is_outline(units) and 0 <= at < units.size
  claim children_of(units, team).count_of(units[at].id)
    == if units[at].above.last() == team { 1 } else { 0 }
}

// A unit that's under the team is in the branch of just one of its children, and any other in none.
spec fn is_counted_once(unit: Unit, units: [Unit], team: Text) -> Bool {
  children_of(units, team).count(child => unit.is_within(child))
    == if unit.above.has(team) { 1 } else { 0 }
}

proof fn children_share_out_a_branch(units: [Unit], at: Int, team: Text) {
  require is_outline(units) and 0 <= at < units.size
  claim is_counted_once(units[at], units, team)
  decreases at

  (unit, children) = (units[at], children_of(units, team))
  above_comes_earlier(units, at)
  is_a_child_once(units, at, team)
  prove not unit.above.has(unit.id)
  prove children.count(it => unit.is_within(it))
    == children.count_of(unit.id) + children.count(it => unit.above.has(it))
  if range_list(0, at).first_where(it => is_right_under(unit, units[it])) is some(parent) {
    children_share_out_a_branch(units, parent, team)
    above_comes_earlier(units, parent)
    prove not units[parent].above.has(units[parent].id)
    count_same(children, it => unit.above.has(it), it => units[parent].is_within(it))
  }
}

pub proof fn branch_is_team_and_children(units: [Unit], at: Int, amount: fn(Unit) -> Int) {
  require is_outline(units) and 0 <= at < units.size

  spec team = units[at].id
  claim branch_total(units, team, amount)
    == amount(units[at]) + children_of(units, team).sum(child => branch_total(units, child, amount))

  first_units_add_up(units, at, amount, units.size)
}

proof fn first_units_add_up(units: [Unit], at: Int, amount: fn(Unit) -> Int, count: Int) {
  require is_outline(units) and 0 <= at < units.size and 0 <= count <= units.size

  spec team = units[at].id
  spec children = children_of(units, team)
  claim branch_total(units[..count], team, amount)
    == (if at < count { amount(units[at]) } else { 0 })
      + children.sum(child => branch_total(units[..count], child, amount))

  decreases count

  if count > 0 {
    first_units_add_up(units, at, amount, count - 1)
    children_share_out_a_branch(units, count - 1, team)
    above_comes_earlier(units, at)
    prove not units[at].above.has(team)
    one_more_unit(units, count - 1, children, amount)
  }
}

proof fn one_more_unit(units: [Unit], at: Int, teams: [Text], amount: fn(Unit) -> Int) {
  require 0 <= at < units.size
  claim teams.sum(team => branch_total(units[..at + 1], team, amount))
    == teams.sum(team => branch_total(units[..at], team, amount))
      + amount(units[at]) * teams.count(team => units[at].is_within(team))

  if teams.size > 0 { one_more_unit(units, at, teams[1..], amount) }
}

// ## Leaving branches out

proof fn counts_any(units: [Unit], branch: Unit, teams: Set<Text>) {
  spec count = branch_total(units, branch.id, it => if teams.has(it.id) { 1 } else { 0 })
  claim count >= 0 and (count > 0) == holds_any(branch, units, teams)

  if units.size > 0 { counts_any(units[..units.size - 1], branch, teams) }
}

proof fn parent_holds_its_child(units: [Unit], child: Int, parent: Int, teams: Set<Text>) {
  require is_outline(units) and 0 <= parent < child < units.size
  require is_right_under(units[child], units[parent]) and holds_any(units[child], units, teams)
  claim holds_any(units[parent], units, teams)

  prove every at, unit in units {
    if unit.is_within(units[child].id) { unit.is_within(units[parent].id) }
  } by {
    children_share_out_a_branch(units, at, units[parent].id)
  }
}

proof fn branches_are_an_outline(units: [Unit], teams: Set<Text>, count: Int) {
  require is_outline(units) and 0 <= count <= units.size
  claim is_outline(units[..count].filter(unit => holds_any(unit, units, teams)))
  decreases count

  if count > 0 {
    last = count - 1
    branches_are_an_outline(units, teams, last)
    kept = units[..last].filter(unit => holds_any(unit, units, teams))
    if holds_any(units[last], units, teams) {
      prove every parent in 0..last {
        if is_right_under(units[last], units[parent]) { kept.has(units[parent]) }
      } by {
        parent_holds_its_child(units, last, parent, teams)
      }

      prove every unit in kept { unit.id != units[last].id }
    }
  }
}
