// Ties the trees that withholding.stet works on to the outline that they were built from.
part of report

// The group and all those in it have their teams' children, and their branches' replies.
spec fn group_fits(group: Group, units: [Unit], own: fn(Str) -> Size) -> Bool {
  group.replies == chart.branch_total(units, group.team, it => own(it.id))
    and group.subgroups.map(it => it.team) == chart.children_of(units, group.team)
    and every subgroup in group.subgroups { group_fits(subgroup, units, own) }
}

spec fn ruling_fits(ruling: Ruling, units: [Unit], minimum: Int, own: fn(Str) -> Size) -> Bool {
  ruling.replies == chart.branch_total(units, ruling.team, it => own(it.id))
    and withholding.is_safe(ruling, minimum)
    and ruling.subgroups.map(it => it.team) == chart.children_of(units, ruling.team)
    and every subgroup in ruling.subgroups { ruling_fits(subgroup, units, minimum, own) }
}

spec fn are_filed(rulings: [Ruling], by_team: Map<Text, Ruling>) -> Bool {
  every ruling in rulings {
    by_team.get(ruling.team) is some(filed) and identical(filed, ruling)
  }
}

spec fn are_children(rulings: [Ruling], units: [Unit], parent: Text?) -> Bool {
  rulings.map(it => it.team) == chart.children_of(units, parent)
    and every ruling in rulings { has_shape(ruling, units) }
}

spec fn has_shape(ruling: Ruling, units: [Unit]) -> Bool {
  ruling.subgroups.map(it => it.team) == chart.children_of(units, ruling.team)
    and every subgroup in ruling.subgroups { has_shape(subgroup, units) }
}

spec fn is_filed(team: Text, rulings: Map<Text, Ruling>) -> Bool {
  rulings.get(team) is some(ruling) and ruling.team == team and are_filed(ruling.subgroups, rulings)
}

// Each team has a safe ruling, with its branch's replies, whose subgroups are its children's
// rulings.
pub spec fn rules_on_each(
  rulings: Map<Text, Ruling>,
  units: [Unit],
  minimum: Int,
  own: fn(Str) -> Size,
) -> Bool {
  every unit in units {
    rulings.get(unit.id) is some(ruling)
      and ruling.team == unit.id
      and ruling_fits(ruling, units, minimum, own)
      and are_filed(ruling.subgroups, rulings)
  }
}

// A team's own replies and its subgroups' are its branch's. The subgroups are Groups or Rulings.
proof fn subgroups_add_up<T>(
  subgroups: [T],
  team_of: fn(T) -> Text,
  replies_of: fn(T) -> Int,
  units: [Unit],
  at: Int,
  own: fn(Str) -> Size,
) {
  require chart.is_outline(units) and 0 <= at < units.size
  require subgroups.map(it => team_of(it)) == chart.children_of(units, units[at].id)
  require every subgroup in subgroups {
    replies_of(subgroup) == chart.branch_total(units, team_of(subgroup), it => own(it.id))
  }

  claim own(units[at].id) + subgroups.sum(it => replies_of(it))
    == chart.branch_total(units, units[at].id, it => own(it.id))

  chart.branch_is_team_and_children(units, at, it => own(it.id))
  prove subgroups.sum(it => replies_of(it)) == subgroups
    .map(it => team_of(it))
    .sum(team => chart.branch_total(units, team, it => own(it.id)))
}

proof fn fits_as_its_group(
  ruling: Ruling,
  group: Group,
  units: [Unit],
  minimum: Int,
  own: fn(Str) -> Size,
) {
  require withholding.is_about(ruling, group)
    and group_fits(group, units, own)
    and withholding.is_safe(ruling, minimum)
  claim ruling_fits(ruling, units, minimum, own)
    and are_children(ruling.subgroups, units, ruling.team)

  prove every at in 0..ruling.subgroups.size {
    ruling_fits(ruling.subgroups[at], units, minimum, own)
      and are_children(ruling.subgroups[at].subgroups, units, ruling.subgroups[at].team)
  } by {
    fits_as_its_group(ruling.subgroups[at], group.subgroups[at], units, minimum, own)
  }
}

proof fn filed_rulings_fit(
  rulings: Map<Text, Ruling>,
  tops: [Ruling],
  units: [Unit],
  minimum: Int,
  own: fn(Str) -> Size,
  at: Int,
) {
  require chart.is_outline(units) and 0 <= at < units.size
  require tops.map(it => it.team) == chart.children_of(units, none) and are_filed(tops, rulings)
  require every top in tops { ruling_fits(top, units, minimum, own) }
  require every unit in units { is_filed(unit.id, rulings) }
  claim rulings.get(units[at].id) is some(ruling) and ruling_fits(ruling, units, minimum, own)
  decreases at

  chart.is_its_parents_child(units, at)
  if range_list(0, at).first_where(it => chart.is_right_under(units[at], units[it]))
      is some(parent) {
    filed_rulings_fit(rulings, tops, units, minimum, own, parent)
  }
}
