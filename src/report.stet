// Turns each team's totals into the figures that may be published.
part report_pools
part report_rulings
part proofs/pools
part proofs/rulings
part proofs/subtraction

import ./chart { Unit }
import ./tally { Tally }
import ./withholding { Group, Ruling }

pub type Average = Decimal(1)

// A figure that's withheld has no numbers in it, so there are none to leak.
pub type Figure = published(average: Average, replies: Int) | too_few | shielding

// A cell of an "Everyone else" row, which pools the replies that no figure further down covers.
pub type Pooled = nobody | figure(Figure)

pub data TeamFigures {
  unit: Unit,
  figures: List<Figure>,  // There's one for each question, and it covers the teams under this too.

  // A team has none if no team is under it, or if its survey closed before there was such a row.
  everyone_else: List<Pooled>? = none,
}

// `units` is an outline. `tallies` has a tally for each question, for the teams that had a reply.
pub fn write(
  units: [Unit],
  tallies: Map<Text, List<Tally>>,
  question_count: Size,
  minimum: Size,
) -> List<TeamFigures> {
  require tallies.all((_, own) => own.size == question_count)
  proved require chart.is_outline(units)

  claim is_report_of(result, units, tallies, question_count, minimum)

  // The teams' own figures are worked out without "Everyone else", which then changes none.
  claim every question in 0..question_count {
    column(result, question) == figures_for(units, tallies, question, minimum)
  }

  var columns = List<List<Figure>>()
  for question in 0..question_count { columns.push(figures_for(units, tallies, question, minimum)) }
  pooled = List.filled_by(question_count, question => {
    everyone_else_for(units, columns[question], tallies, question, minimum)
  })

  parents = Set.of(units.map(unit => copy unit.above.last()))
  prove every unit in units { parents.has(unit.id) == is_parent(units, unit.id) }
  rows = List.filled_by(units.size, at => TeamFigures {
    unit: units[at],
    figures: columns.map(it => it[at]),
    everyone_else: if parents.has(units[at].id) { pooled.map(it => it[at]) } else { none },
  })

  // The claim is about columns, and turning them into rows has changed none.
  prove every question in 0..question_count { column(rows, question) == columns[question] }
  prove every question in 0..question_count {
    pooled_column(rows, question) == for_parents(pooled[question], units)
  } by {
    prove pooled[question].size == units.size
    prove every at in 0..units.size {
      pooled_column(rows, question)[at] == for_parents(pooled[question], units)[at]
    }
  }

  rows
}

// Gives each team's figure for one question.
fn figures_for(
  units: [Unit],
  tallies: Map<Text, List<Tally>>,
  question: Size,
  minimum: Size,
) -> List<Figure> {
  proved require chart.is_outline(units)
  claim result.size == units.size
  claim are_true(result, units, tallies, question, minimum)
  claim resist_subtraction(result, units, tallies, question, minimum)

  rulings = rulings_for(units, minimum, team => own_tally(tallies, team, question).replies)
  points = chart.branch_totals(units, team => own_tally(tallies, team, question).points)
  figures = units.map(unit => figure_for(rulings[unit.id], points[unit.id]))
  prove every team: Text {
    if is_published(figures, units, team) { is_ruled_public(rulings, team) }
  }

  figures
}

fn own_tally(tallies: Map<Text, List<Tally>>, team: Str, question: Int) -> Tally {
  // The code and its claims both call this, so only this claim would notice a mistake in it.
  claim if tallies.get(team) is some(own) and 0 <= question < own.size {
    result == own[question]
  } else {
    result.replies == 0 and result.points == 0
  }

  tallies.get(team)?.get(question) else Tally {}
}

fn figure_for(ruling: Ruling, points: Size) -> Figure {
  claim match result {
    :published(average, replies) => ruling.verdict is :published
      and replies == ruling.replies
      and is_rounded(average, points, replies)
    :too_few => ruling.verdict is :too_few
    :shielding => ruling.verdict is :shielding
  }

  match ruling.verdict {
    :published => {
      average = Average.from_ratio(points, ruling.replies, :half_up) else panic("it has replies")
      :published(average, ruling.replies)
    }
    :too_few => :too_few
    :shielding => :shielding
  }
}

// ## What the claims mean

pub spec fn is_report_of(
  rows: [TeamFigures],
  units: [Unit],
  tallies: Map<Text, List<Tally>>,
  question_count: Size,
  minimum: Int,
) -> Bool {
  opaque

  rows.map(row => row.unit) == units
    and (every row in rows { row.figures.size == question_count })
    and (every row in rows {
      row.everyone_else?.size
        == if is_parent(units, row.unit.id) { some(question_count) } else { none }
    })
    and every question in 0..question_count {
      figures = column(rows, question)
      are_true(figures, units, tallies, question, minimum)
        and resist_subtraction(figures, units, tallies, question, minimum)
        and are_pooled(pooled_column(rows, question), figures, units, tallies, question, minimum)
        and keep_crowds(pooled_column(rows, question), figures, units, tallies, question, minimum)
    }
}

// Each team's figure for one question.
spec fn column(rows: [TeamFigures], question: Int) -> [Figure] {
  rows.map(row => if 0 <= question < row.figures.size { row.figures[question] } else { :too_few })
}

spec fn pooled_column(rows: [TeamFigures], question: Int) -> [Pooled?] {
  rows.map(row => row.everyone_else?.get(question))
}

// Each figure is that of its team's whole branch, for this question.
spec fn are_true(
  figures: [Figure],
  units: [Unit],
  tallies: Map<Text, List<Tally>>,
  question: Size,
  minimum: Int,
) -> Bool {
  opaque

  figures.size == units.size and every at, unit in units {
    replies = chart.branch_total(units, unit.id, it => own_tally(tallies, it.id, question).replies)
    points = chart.branch_total(units, unit.id, it => own_tally(tallies, it.id, question).points)
    match figures[at] {
      :published(average, count) =>
        count == replies and replies >= minimum and is_rounded(average, points, replies)
      :too_few => replies < minimum
      :shielding => replies >= minimum and not unit.above.is_empty()
    }
  }
}

// The average is the nearest tenth, and a half goes up.
spec fn is_rounded(average: Average, points: Int, replies: Int) -> Bool {
  (2 * average.units - 1) * replies <= 20 * points < (2 * average.units + 1) * replies
}

// A curious manager needn't subtract all of a published team's published teams, or the nearest
// ones. Whichever they pick, at any depth, they're left with nobody or with at least the minimum.
spec fn resist_subtraction(
  figures: [Figure],
  units: [Unit],
  tallies: Map<Text, List<Tally>>,
  question: Size,
  minimum: Int,
) -> Bool {
  opaque

  every picked: List<Text> {
    every unit in units {
      left = chart.branch_total(
        units,
        unit.id,
        it => unless_taken(it, picked, own_tally(tallies, it.id, question).replies),
      )
      if is_published(figures, units, unit.id)
          and every team in picked { is_published(figures, units, team) } {
        left == 0 or left >= minimum
      }
    }
  }
}

spec fn is_published(figures: [Figure], units: [Unit], team: Text) -> Bool {
  any at in 0..min(figures.size, units.size) {
    units[at].id == team and figures[at] is :published(_, _)
  }
}

spec fn unless_taken(unit: Unit, picked: [Text], replies: Int) -> Int {
  if is_taken(unit, picked) { 0 } else { replies }
}

spec fn is_taken(unit: Unit, picked: [Text]) -> Bool {
  any team in picked { unit.is_within(team) }
}
