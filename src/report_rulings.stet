// Turns an outline into the tree that withholding.stet decides on, and takes its answer apart.
part of report

// Gives each team's ruling, by its id.
pub fn rulings_for(
  units: [Unit],
  minimum: Size,
  own_replies: fn(Str) -> Size,
) -> Map<Text, Ruling> {
  proved require chart.is_outline(units)

  claim every unit in units {
    result.get(unit.id) is some(ruling)
      and ruling.replies == chart.branch_total(units, unit.id, it => own_replies(it.id))
      and (ruling.verdict is :too_few) == (ruling.replies < minimum)
      and not (ruling.verdict is :shielding and unit.above.is_empty())
  }

  claim leave_crowds(result, units, minimum, own_replies)

  groups = top_groups(units, own_replies)
  tops = groups.map(top => withholding.decide(top, minimum))
  prove every at in 0..tops.size {
    ruling_fits(tops[at], units, minimum, own_replies)
      and are_children(tops[at].subgroups, units, tops[at].team)
  } by {
    fits_as_its_group(tops[at], groups[at], units, minimum, own_replies)
  }

  spec decided = tops
  prove decided.map(it => it.team) == groups.map(it => it.team)
  rulings = by_team(units, tops)
  prove every at, unit in units {
    rulings.get(unit.id) is some(ruling) and ruling_fits(ruling, units, minimum, own_replies)
  } by {
    filed_rulings_fit(rulings, decided, units, minimum, own_replies, at)
  }

  prove every at, unit in units {
    if unit.above.is_empty() {
      any top in decided { top.team == unit.id }
    }
  } by {
    chart.is_its_parents_child(units, at)
  }

  proof rulings_resist_subtraction(rulings, units, minimum, own_replies)
  rulings
}

// Going forward, a team's ruling has already been taken out of its parent's.
fn by_team(units: [Unit], take tops: List<Ruling>) -> Map<Text, Ruling> {
  proved require chart.is_outline(units)
  proved require are_children(tops, units, none)
  claim are_filed(old tops, result)
  claim every unit in units { is_filed(unit.id, result) }

  var rulings = Map<Text, Ruling>()
  proof chart.children_differ(units, none)
  file_by_team(edit rulings, tops)
  for at, unit in units {
    invariant every team, ruling in rulings {
      ruling.team == team and are_children(ruling.subgroups, units, team)
    }

    invariant every team, _ in rulings {
      chart.children_of(units, none).has(team)
        or any done in 0..at { chart.children_of(units, units[done].id).has(team) }
    }

    invariant are_filed(old tops, rulings)
    invariant every done in 0..at { is_filed(units[done].id, rulings) }

    proof chart.children_differ(units, unit.id)
    proof chart.children_are_new(units, at)
    subgroups = copy rulings[unit.id].subgroups
    prove every subgroup in subgroups { chart.children_of(units, unit.id).has(subgroup.team) }
    file_by_team(edit rulings, subgroups)
  }

  rulings
}

fn file_by_team(edit filed: Map<Text, Ruling>, take rulings: List<Ruling>) {
  proved require rulings.all_distinct(it => it.team)
  proved require every ruling in rulings { not filed.has(ruling.team) }
  claim are_filed(old rulings, filed)
  claim every team, ruling in old filed {
    filed.get(team) is some(kept) and identical(kept, ruling)
  }

  claim every team, _ in filed {
    (old filed).has(team) or any ruling in old rulings { ruling.team == team }
  }

  for ruling in take rulings { filed[ruling.team] = ruling }
}

fn top_groups(units: [Unit], own_replies: fn(Str) -> Size) -> List<Group> {
  proved require chart.is_outline(units)
  claim result.map(group => group.team) == chart.children_of(units, none)
  claim every group in result { group_fits(group, units, own_replies) }

  // Going backward, a team comes after all those that are under it.
  var by_parent = Map<Text?, List<Group>>()
  for at, unit in reverse units {
    invariant every _, groups in by_parent {
      every group in groups { group_fits(group, units, own_replies) }
    }

    invariant every parent: Text? {
      chart.lists(units[at..], parent)
        or (by_parent.get(parent) else []).map(group => group.team)
          == chart.children_of(units[at..], parent)
    }

    proof chart.children_come_later(units, at)
    subgroups = by_parent.swap_remove(unit.id) else []
    proof subgroups_add_up(subgroups, it => it.team, it => it.replies, units, at, own_replies)
    group = Group(unit.id, own_replies(unit.id), subgroups)
    by_parent.get_or_insert(unit.above.last(), []).insert(0, group)
  }

  by_parent.swap_remove(none) else []
}
