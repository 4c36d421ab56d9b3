// Shows how the pools of "Everyone else" add up, and that each published one is a crowd.
part of report

// What a team adds to its parent's pool.
spec fn uncovered(units: [Unit], figures: [Figure], team: Text, own: fn(Str) -> Int) -> Int {
  if is_published(figures, units, team) { 0 } else { pool_total(units, figures, team, own) }
}

spec fn if_pooled(unit: Unit, team: Text, units: [Unit], figures: [Figure], amount: Int) -> Int {
  if is_pooled(unit, team, units, figures) { amount } else { 0 }
}

proof fn pool_is_team_and_children(
  units: [Unit],
  figures: [Figure],
  at: Int,
  team: Text,
  own: fn(Str) -> Int,
) {
  require chart.is_outline(units) and 0 <= at < units.size and units[at].id == team

  spec children = chart.children_of(units, team)
  claim pool_total(units, figures, team, own)
    == own(team) + children.sum(child => uncovered(units, figures, child, own))

  chart.branch_is_team_and_children(
    units,
    at,
    it => if_pooled(it, team, units, figures, own(it.id)),
  )
  prove pool_total(units, figures, team, own)
    == chart.branch_total(units, team, it => if_pooled(it, team, units, figures, own(it.id)))
  chart.branches_nest(units)
  prove is_pooled(units[at], team, units, figures)
  prove every child in children {
    chart.branch_total(units, child, it => if_pooled(it, team, units, figures, own(it.id)))
      == uncovered(units, figures, child, own)
  } by {
    pools_childs_pool(units, figures, at, chart.place_of_child(units, at, child), own)
  }
}

proof fn pools_childs_pool(
  units: [Unit],
  figures: [Figure],
  at: Int,
  child: Int,
  own: fn(Str) -> Int,
) {
  require chart.is_outline(units) and 0 <= at < child < units.size
  require chart.is_right_under(units[child], units[at])

  spec team = units[at].id
  spec lower = units[child].id
  claim chart.branch_total(units, lower, it => if_pooled(it, team, units, figures, own(it.id)))
    == uncovered(units, figures, lower, own)

  chart.branches_nest(units)
  prove every unit in units {
    (unit.is_within(lower) and is_pooled(unit, team, units, figures))
      == (not is_published(figures, units, lower) and is_pooled(unit, lower, units, figures))
  }
}

// A published team's pool is empty or a crowd, and a team with too few replies has too few in it.
spec fn suits(teams_own: Figure, replies: Int, minimum: Int) -> Bool {
  match teams_own {
    :published(_, _) => is_crowd(replies, minimum)
    :too_few => replies < minimum
    :shielding => true
  }
}

proof fn pool_suits_figure(
  units: [Unit],
  figures: [Figure],
  tallies: Map<Text, List<Tally>>,
  question: Size,
  minimum: Int,
  at: Int,
) {
  require figures.size == units.size and 0 <= at < units.size
  require are_true(figures, units, tallies, question, minimum)
  require resist_subtraction(figures, units, tallies, question, minimum)

  spec team = units[at].id
  spec pool = pool_total(units, figures, team, it => own_tally(tallies, it, question).replies)
  claim suits(figures[at], pool, minimum)

  prove pool <= chart.branch_total(units, team, it => own_tally(tallies, it.id, question).replies)
  picked =
    units.filter(it => it.above.has(team) and is_published(figures, units, it.id)).map(it => it.id)
  prove every unit in units {
    is_pooled(unit, team, units, figures) == (unit.is_within(team) and not is_taken(unit, picked))
  }

  prove pool == chart.branch_total(
    units,
    team,
    it => unless_taken(it, picked, own_tally(tallies, it.id, question).replies),
  )
}

proof fn pools_keep_crowds(
  cells: [Pooled?],
  figures: [Figure],
  units: [Unit],
  tallies: Map<Text, List<Tally>>,
  question: Size,
  minimum: Int,
) {
  require chart.is_outline(units) and are_pooled(cells, figures, units, tallies, question, minimum)
  require figures.size == units.size and every at, unit in units {
    suits(
      figures[at],
      pool_total(units, figures, unit.id, it => own_tally(tallies, it, question).replies),
      minimum,
    )
  }

  claim keep_crowds(cells, figures, units, tallies, question, minimum)

  prove every unit in units {
    every at in 0..units.size {
      if figures_at(at, unit, cells, figures, units) != (false, false)
          and own_tally(tallies, unit.id, question).replies > 0 {
        units.sum(other => {
          if are_alike(unit, other, cells, figures, units) {
            own_tally(tallies, other.id, question).replies
          } else {
            0
          }
        }) >= minimum
      }
    }
  } by {
    is_in_a_crowd(
      unit,
      at,
      cells,
      figures,
      units,
      minimum,
      it => own_tally(tallies, it, question).replies,
    )
  }
}

// This goes down to the nearest published team, whose pool is the crowd.
proof fn is_in_a_crowd(
  unit: Unit,
  at: Int,
  cells: [Pooled?],
  figures: [Figure],
  units: [Unit],
  minimum: Int,
  own: fn(Str) -> Size,
) {
  require chart.is_outline(units) and units.has(unit) and own(unit.id) > 0
  require 0 <= at < units.size
    and is_published(figures, units, units[at].id)
    and unit.is_within(units[at].id)
  require every place, team in units {
    if is_published(figures, units, team.id) {
      is_crowd(pool_total(units, figures, team.id, it => own(it)), minimum)
    } else {
      place >= cells.size or cells[place] is not some(:figure(:published(_, _)))
    }
  }

  claim units.sum(other => if are_alike(unit, other, cells, figures, units) {
    own(other.id)
  } else {
    0
  }) >= minimum

  decreases units.size - at

  team = units[at].id
  chart.branches_nest(units)
  if units.find_where(
    it => it.above.has(team) and is_published(figures, units, it.id) and unit.is_within(it.id)
  ) is some(lower) {
    is_in_a_crowd(unit, lower, cells, figures, units, minimum, own)
  } else {
    prove every other in units {
      if is_pooled(other, team, units, figures) { are_alike(unit, other, cells, figures, units) }
    } by {
      pool_decides_figures(unit, at, units, figures)
      pool_decides_figures(other, at, units, figures)
    }
  }
}

// Someone in a published team's pool is in the figures of that team and those above it, and in no
// other published team's pool.
proof fn pool_decides_figures(unit: Unit, at: Int, units: [Unit], figures: [Figure]) {
  require chart.is_outline(units) and units.has(unit) and 0 <= at < units.size
  require is_published(figures, units, units[at].id)
    and is_pooled(unit, units[at].id, units, figures)
  claim every place in 0..units.size {
    if is_published(figures, units, units[place].id) {
      unit.is_within(units[place].id) == units[at].is_within(units[place].id)
        and is_pooled(unit, units[place].id, units, figures) == (place == at)
    }
  }

  chart.branches_nest(units)
}
