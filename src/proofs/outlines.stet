// Lemmas about an outline. Each goes from a team's parent to the team.
part of chart

proof fn above_comes_earlier(units: [Unit], at: Int) {
  require is_outline(units) and 0 <= at < units.size
  claim is_after_those_above(units, at)
  decreases at

  prove every parent in 0..at { is_after_those_above(units, parent) } by {
    above_comes_earlier(units, parent)
  }
}

spec fn is_after_those_above(units: [Unit], at: Int) -> Bool {
  require 0 <= at < units.size

  every id in units[at].above {
    any earlier in 0..at { units[earlier].id == id }
  }
}

proof fn path_has_no_repeats(units: [Unit], at: Int) {
  require 0 <= at < units.size
  claim if is_outline(units) { has_no_repeats(units[at]) }
  decreases at

  if is_outline(units) {
    above_comes_earlier(units, at)
    prove every parent in 0..at { has_no_repeats(units[parent]) } by {
      path_has_no_repeats(units, parent)
    }
  }
}

spec fn has_no_repeats(unit: Unit) -> Bool {
  every id: Text { (unit.above + [unit.id]).count_of(id) <= 1 }
}
