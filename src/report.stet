// Turns each team's totals into the figures that may be published.
import ./chart { Unit }
import ./tally { Tally }
import ./withholding { Group, Ruling }

pub type Average = Decimal(1)

// A figure that's withheld has no numbers in it, so there are none to leak.
pub type Figure = published(average: Average, replies: Int) | too_few | shielding

// There's a figure for each question, and it covers the teams under this one too.
pub data TeamFigures { unit: Unit, figures: List<Figure> }

// `units` is an outline. `tallies` has a tally for each question, for the teams that had a reply.
pub fn write(
  units: [Unit],
  tallies: Map<Text, List<Tally>>,
  question_count: Size,
  minimum: Size,
) -> List<TeamFigures> {
  var rows = units.map(unit => TeamFigures { unit, figures: [] })
  for question in 0..question_count {
    rulings =
      rulings_for(units, minimum, team => tallies.get(team).map(it => it[question].replies) else 0)
    points =
      chart.branch_totals(units, team => tallies.get(team).map(it => it[question].points) else 0)
    for edit row in rows {
      row.figures.push(figure_for(rulings[row.unit.id], points[row.unit.id]))
    }
  }

  rows
}

// Gives each team's ruling, by its id.
pub fn rulings_for(
  units: [Unit],
  minimum: Size,
  own_replies: fn(Str) -> Size,
) -> Map<Text, Ruling> {
  // Going backward, a team comes after all those that are under it.
  var by_parent = Map<Text?, List<Group>>()
  for unit in reverse units {
    group = Group(unit.id, own_replies(unit.id), by_parent.swap_remove(unit.id) else [])
    by_parent.get_or_insert(unit.above.last(), []).insert(0, group)
  }

  var rulings = Map<Text, Ruling>()
  var waiting = (by_parent.swap_remove(none) else []).map(top => withholding.decide(top, minimum))
  while waiting.pop() is some(ruling) {
    waiting.extend(ruling.subgroups)
    rulings[ruling.team] = ruling
  }

  rulings
}

fn figure_for(ruling: Ruling, points: Int) -> Figure {
  match ruling.verdict {
    :published => {
      average = Average.from_ratio(points, ruling.replies, :half_up) else panic("it has replies")
      :published(average, ruling.replies)
    }
    :too_few => :too_few
    :shielding => :shielding
  }
}
