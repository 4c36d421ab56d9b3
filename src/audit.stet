// Tries SPEC.md's subtraction on a finished report, as a manager could. It shares no code with
// withholding.stet, and `State.rules` saves no report that fails it.
import ./report { TeamFigures }

pub fn hides_small_groups(rows: [TeamFigures], minimum: Int) -> Bool {
  var remainders = Map<(Text, Int), Int>()  // by team and question
  for row in rows {
    for question, figure in row.figures {
      :published(_, replies) = figure else continue
      if replies < minimum { return false }
      remainders[(row.unit.id, question)] = replies
    }
  }

  for row in rows {
    for question, figure in row.figures {
      :published(_, replies) = figure else continue
      nearest = row.unit.above.last_where(id => remainders.has((id, question))) else continue
      remainders[(nearest, question)] -= replies
    }
  }

  remainders.all((_, left) => left == 0 or left >= minimum)
}
