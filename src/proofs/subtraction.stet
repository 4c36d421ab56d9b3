// Carries the safety of a tree of rulings over to the figures of a report.
part of report

proof fn rulings_resist_subtraction(
  rulings: Map<Text, Ruling>,
  units: [Unit],
  minimum: Size,
  own: fn(Str) -> Size,
) {
  require chart.is_outline(units) and rules_on_each(rulings, units, minimum, own)
  claim leave_crowds(rulings, units, minimum, own)

  prove every picked: List<Text> {
    every at, unit in units {
      if is_ruled_public(rulings, unit.id)
          and every team in picked { is_ruled_public(rulings, team) } {
        is_crowd(left_in(units, unit.id, picked, own), minimum)
      }
    }
  } by {
    each_branch_leaves_a_crowd(rulings, units, minimum, own, picked, at)
  }
}

spec fn leave_crowds(
  rulings: Map<Text, Ruling>,
  units: [Unit],
  minimum: Size,
  own: fn(Str) -> Size,
) -> Bool {
  every picked: List<Text> {
    every unit in units {
      if is_ruled_public(rulings, unit.id)
          and every team in picked { is_ruled_public(rulings, team) } {
        is_crowd(left_in(units, unit.id, picked, own), minimum)
      }
    }
  }
}

spec fn is_ruled_public(rulings: Map<Text, Ruling>, team: Text) -> Bool {
  rulings.get(team) is some(ruling) and ruling.verdict is :published
}

spec fn is_crowd(replies: Int, minimum: Int) -> Bool { replies == 0 or replies >= minimum }

spec fn left_in(units: [Unit], team: Text, picked: [Text], own: fn(Str) -> Size) -> Int {
  chart.branch_total(units, team, it => unless_taken(it, picked, own(it.id)))
}

// The replies that are left in a branch, apart from those that are in none of its published
// figures.
spec fn left_in_figures(
  ruling: Ruling,
  units: [Unit],
  picked: [Text],
  own: fn(Str) -> Size,
) -> Int {
  left_in(units, ruling.team, picked, own) - ruling.replies + withholding.published_in(ruling)
}

spec fn leaves_a_crowd(
  ruling: Ruling,
  is_gone: Bool,
  units: [Unit],
  minimum: Int,
  picked: [Text],
  own: fn(Str) -> Size,
) -> Bool {
  if is_gone {
    left_in(units, ruling.team, picked, own) == 0
  } else {
    is_crowd(left_in_figures(ruling, units, picked, own), minimum)
  }
}

// This goes from a team's children up to the team.
proof fn each_branch_leaves_a_crowd(
  rulings: Map<Text, Ruling>,
  units: [Unit],
  minimum: Size,
  own: fn(Str) -> Size,
  picked: [Text],
  at: Int,
) {
  require chart.is_outline(units) and 0 <= at < units.size
  require rules_on_each(rulings, units, minimum, own)
  require every team in picked { is_ruled_public(rulings, team) }
  claim rulings.get(units[at].id) is some(found)
    and found.team == units[at].id
    and leaves_a_crowd(found, is_taken(units[at], picked), units, minimum, picked, own)
  decreases units.size - at

  ruling = rulings[units[at].id]
  is_gone = is_taken(units[at], picked)
  prove every subgroup in ruling.subgroups {
    leaves_a_crowd(subgroup, is_gone, units, minimum, picked, own)
  } by {
    prove chart.children_of(units, units[at].id).has(subgroup.team)
    child = chart.place_of_child(units, at, subgroup.team)
    each_branch_leaves_a_crowd(rulings, units, minimum, own, picked, child)
    prove is_taken(units[child], picked) == (is_gone or picked.has(subgroup.team))
  }

  chart.branch_is_team_and_children(units, at, it => unless_taken(it, picked, own(it.id)))
  prove left_in(units, ruling.team, picked, own)
    == (if is_gone { 0 } else { own(ruling.team) })
      + ruling.subgroups.map(it => it.team).sum(team => left_in(units, team, picked, own))
  crowds_add_up(ruling.subgroups, is_gone, units, minimum, picked, own)
  subgroups_add_up(ruling.subgroups, it => it.team, it => it.replies, units, at, own)
  prove ruling.replies == own(ruling.team) + ruling.subgroups.sum(it => it.replies)
  prove withholding.is_safe(ruling, minimum)
  prove is_crowd(
    withholding.published_in(ruling) - ruling.subgroups.sum(it => withholding.published_in(it)),
    minimum,
  )
}

proof fn crowds_add_up(
  rulings: [Ruling],
  is_gone: Bool,
  units: [Unit],
  minimum: Size,
  picked: [Text],
  own: fn(Str) -> Size,
) {
  require every ruling in rulings { leaves_a_crowd(ruling, is_gone, units, minimum, picked, own) }

  spec left = rulings.map(it => it.team).sum(team => left_in(units, team, picked, own))
  claim if is_gone {
    left == 0
  } else {
    is_crowd(
      left - rulings.sum(it => it.replies) + rulings.sum(it => withholding.published_in(it)),
      minimum,
    )
  }

  if rulings.size > 0 {
    crowds_add_up(rulings[1..], is_gone, units, minimum, picked, own)
  }
}
