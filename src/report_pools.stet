// Works out the "Everyone else" rows. They follow from the teams' figures, and can't change one.
part of report

// Gives each team's cell for one question. `figures` has the teams' own.
fn everyone_else_for(
  units: [Unit],
  figures: [Figure],
  tallies: Map<Text, List<Tally>>,
  question: Size,
  minimum: Size,
) -> List<Pooled> {
  proved require chart.is_outline(units) and figures.size == units.size
  proved require are_true(figures, units, tallies, question, minimum)
  proved require resist_subtraction(figures, units, tallies, question, minimum)
  claim result.size == units.size
  claim are_pooled(for_parents(result, units), figures, units, tallies, question, minimum)
  claim keep_crowds(for_parents(result, units), figures, units, tallies, question, minimum)

  replies = pool_totals(units, figures, team => own_tally(tallies, team, question).replies)
  points = pool_totals(units, figures, team => own_tally(tallies, team, question).points)
  cells = List.filled_by(units.size, at => cell_for(figures[at], replies[at], points[at], minimum))
  prove every at in 0..units.size { suits(figures[at], replies[at], minimum) } by {
    pool_suits_figure(units, figures, tallies, question, minimum, at)
  }

  proof pools_keep_crowds(for_parents(cells, units), figures, units, tallies, question, minimum)
  cells
}

// For each team, adds up an amount over the part of its branch that no figure further down covers.
fn pool_totals(units: [Unit], figures: [Figure], own_amount: fn(Str) -> Int) -> List<Int> {
  proved require chart.is_outline(units) and figures.size == units.size
  claim result.size == units.size
  claim every at, unit in units {
    result[at] == pool_total(units, figures, unit.id, own_amount)
  }

  var totals = List.filled(units.size, 0), passed_up = Map<Text?, Int>()

  // Going backward, a team comes after all those that are under it.
  for at, unit in reverse units {
    invariant every done in at..units.size {
      totals[done] == pool_total(units, figures, units[done].id, own_amount)
    }

    invariant every parent: Text? {
      (passed_up.get(parent) else 0) == chart.children_of(units[at..], parent)
        .sum(child => uncovered(units, figures, child, own_amount))
    }

    proof chart.children_come_later(units, at)
    proof pool_is_team_and_children(units, figures, at, unit.id, own_amount)
    totals[at] = own_amount(unit.id) + (passed_up.get(unit.id) else 0)

    // A withheld team's row is withheld too, so nothing covers its pool.
    if figures[at] is not :published(_, _) {
      passed_up.get_or_insert(unit.above.last(), 0) += totals[at]
    }
  }

  totals
}

fn cell_for(teams_own: Figure, replies: Size, points: Size, minimum: Size) -> Pooled {
  claim if suits(teams_own, replies, minimum) {
    is_cell_of(result, teams_own, replies, points, minimum)
  }

  // To say "Nobody" of a team with too few replies would give away that it had none.
  if replies == 0 and teams_own is not :too_few { return :nobody }
  if replies < minimum { return :figure(:too_few) }

  // A shield could be rebuilt by adding this figure to those further down.
  if teams_own is not :published(_, _) { return :figure(:shielding) }
  average = Average.from_ratio(points, replies, :half_up) else panic("it has replies")
  :figure(:published(average, replies))
}

// ## What the claims mean

// The cells that go in the report.
spec fn for_parents(cells: [Pooled], units: [Unit]) -> [Pooled?] {
  range_list(0, min(cells.size, units.size)).map(at => {
    if is_parent(units, units[at].id) { some(cells[at]) } else { none }
  })
}

spec fn is_parent(units: [Unit], team: Text) -> Bool {
  any unit in units { unit.above.last() == team }
}

// Each cell is that of its team's pool, for this question.
spec fn are_pooled(
  cells: [Pooled?],
  figures: [Figure],
  units: [Unit],
  tallies: Map<Text, List<Tally>>,
  question: Size,
  minimum: Int,
) -> Bool {
  opaque

  cells.size == units.size and figures.size == units.size and every at, unit in units {
    replies =
      pool_total(units, figures, unit.id, team => own_tally(tallies, team, question).replies)
    points = pool_total(units, figures, unit.id, team => own_tally(tallies, team, question).points)
    if cells[at] is some(cell) { is_cell_of(cell, figures[at], replies, points, minimum) }
  }
}

// A published team's cell is never withheld, and a withheld team's is never published.
spec fn is_cell_of(
  cell: Pooled,
  teams_own: Figure,
  replies: Int,
  points: Int,
  minimum: Int,
) -> Bool {
  match cell {
    :nobody => replies == 0 and teams_own is not :too_few
    :figure(:published(average, count)) => teams_own is :published(_, _)
      and count == replies
      and replies >= minimum
      and is_rounded(average, points, replies)
    :figure(:too_few) =>
      replies < minimum and (teams_own is :too_few or (teams_own is :shielding and replies != 0))
    :figure(:shielding) => teams_own is :shielding and replies >= minimum
  }
}

spec fn pool_total(units: [Unit], figures: [Figure], team: Text, own: fn(Str) -> Int) -> Int {
  units.sum(unit => if is_pooled(unit, team, units, figures) { own(unit.id) } else { 0 })
}

// The unit is in the team's branch, and no figure further down covers it. A lower "Everyone else"
// needn't be named, since it's only published along with its team's figure, which covers it.
spec fn is_pooled(unit: Unit, team: Text, units: [Unit], figures: [Figure]) -> Bool {
  unit.is_within(team) and not any lower in units {
    lower.above.has(team) and is_published(figures, units, lower.id) and unit.is_within(lower.id)
  }
}

// ## The harm

// No arithmetic can tell apart people who are in exactly the same published figures. Whoever is in
// any, of a team or of everyone else, is in such a crowd of at least the minimum.
spec fn keep_crowds(
  cells: [Pooled?],
  figures: [Figure],
  units: [Unit],
  tallies: Map<Text, List<Tally>>,
  question: Size,
  minimum: Int,
) -> Bool {
  opaque

  every unit in units {
    crowd = units.sum(other => {
      if are_alike(unit, other, cells, figures, units) {
        own_tally(tallies, other.id, question).replies
      } else {
        0
      }
    })

    if any at in 0..units.size {
      figures_at(at, unit, cells, figures, units) != (false, false)
    } {
      own_tally(tallies, unit.id, question).replies == 0 or crowd >= minimum
    }
  }
}

spec fn are_alike(
  one: Unit,
  other: Unit,
  cells: [Pooled?],
  figures: [Figure],
  units: [Unit],
) -> Bool {
  every at in 0..units.size {
    figures_at(at, one, cells, figures, units) == figures_at(at, other, cells, figures, units)
  }
}

// Whether the unit's own members are in this team's published figure, and in its "Everyone else".
spec fn figures_at(
  at: Int,
  unit: Unit,
  cells: [Pooled?],
  figures: [Figure],
  units: [Unit],
) -> (Bool, Bool) {
  require 0 <= at < units.size

  team = units[at].id
  (
    is_published(figures, units, team) and unit.is_within(team),
    at < cells.size
      and cells[at] is some(:figure(:published(_, _)))
      and is_pooled(unit, team, units, figures),
  )
}
