// Turns each team's totals into the figures that may be published.
part report_rulings
part proofs/rulings

import ./chart { Unit }
import ./tally { Tally }
import ./withholding { Group, Ruling }

pub type Average = Decimal(1)

// A figure that's withheld has no numbers in it, so there are none to leak.
pub type Figure = published(average: Average, replies: Int) | too_few | shielding

// There's a figure for each question, and it covers the teams under this one too.
pub data TeamFigures { unit: Unit, figures: List<Figure> }

// `units` is an outline. `tallies` has a tally for each question, for the teams that had a reply.
pub fn write(
  units: [Unit],
  tallies: Map<Text, List<Tally>>,
  question_count: Size,
  minimum: Size,
) -> List<TeamFigures> {
  require tallies.all((_, own) => own.size == question_count)
  proved require chart.is_outline(units)

  var rows = units.map(unit => TeamFigures { unit, figures: [] })
  for question in 0..question_count {
    rulings = rulings_for(units, minimum, team => own_tally(tallies, team, question).replies)
    points = chart.branch_totals(units, team => own_tally(tallies, team, question).points)
    for edit row in rows {
      row.figures.push(figure_for(rulings[row.unit.id], points[row.unit.id]))
    }
  }

  rows
}

fn own_tally(tallies: Map<Text, List<Tally>>, team: Str, question: Int) -> Tally {
  tallies.get(team)?.get(question) else Tally {}
}

fn figure_for(ruling: Ruling, points: Int) -> Figure {
  match ruling.verdict {
    :published => {
      average = Average.from_ratio(points, ruling.replies, :half_up) else panic("it has replies")
      :published(average, ruling.replies)
    }
    :too_few => :too_few
    :shielding => :shielding
  }
}
