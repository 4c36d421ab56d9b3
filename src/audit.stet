// Checks a finished report against what it was made from. It shares no code with what wrote it, and
// `State.rules` saves no report that fails.
import ./chart { Unit }
import ./report { Figure, Pooled, TeamFigures }
import ./tally { Tally }

// Tries SPEC.md's subtraction on the report alone, as a manager could.
pub fn hides_small_groups(rows: [TeamFigures], minimum: Int) -> Bool {
  var remainders = Map<(Text, Int), Int>()  // by team and question
  for row in rows {
    for question, figure in row.figures {
      :published(_, replies) = figure else continue
      if replies < minimum { return false }
      remainders[(row.unit.id, question)] = replies
    }
  }

  for row in rows {
    for question, figure in row.figures {
      :published(_, replies) = figure else continue
      nearest = row.unit.above.last_where(id => remainders.has((id, question))) else continue
      remainders[(nearest, question)] -= replies
    }
  }

  if not remainders.all((_, left) => left == 0 or left >= minimum) { return false }

  // Then try taking out the "Everyone else" figures too.
  for row in rows {
    for question, cell in row.everyone_else else [] {
      :figure(:published(_, replies)) = cell else continue
      if replies < minimum { return false }
      nearest = row.unit.path().last_where(id => remainders.has((id, question))) else continue
      remainders[(nearest, question)] -= replies
    }
  }

  remainders.all((_, left) => left == 0 or left >= minimum)
}

// The rows are the survey's chart, less the branches in which nobody was asked.
pub fn follows_chart(rows: [TeamFigures], units: [Unit], teams_asked: Set<Text>) -> Bool {
  var wanted = Set<Text>()
  for unit in units {
    if not teams_asked.has(unit.id) { continue }
    for id in line_up_from(unit) { wanted.add(id) }
  }

  rows.map(row => copy row.unit) == units.filter(unit => wanted.has(unit.id))
}

// Every tally is counted, each figure is its branch's or its pool's, and none is withheld without
// need.
pub fn follows_tallies(
  rows: [TeamFigures],
  tallies: Map<Text, List<Tally>>,
  question_count: Int,
  minimum: Int,
) -> Bool {
  parents = Set.of(rows.filter_map(row => row.unit.above.last()))
  is_complete = rows.count(row => tallies.has(row.unit.id)) == tallies.size
    and rows.all(row => row.figures.size == question_count)
    and rows.all(row => {
      row.everyone_else?.size == if parents.has(row.unit.id) { question_count } else { none }
    })
    and tallies.all((_, own) => own.size == question_count)
  if not is_complete { return false }
  for question in 0..question_count {
    branches = add_up(rows, tallies, question)
    for row in rows {
      if not is_fair(row, question, branches, minimum) { return false }
      cells = row.everyone_else else continue
      if not is_fairly_pooled(cells[question], row.unit, branches, minimum) { return false }
    }
  }

  true
}

// `loose` counts the branch's replies that aren't in a published figure further down.
data Branch {
  is_published: Bool,
  replies: Int = 0,
  points: Int = 0,
  loose: Int = 0,
  loose_points: Int = 0,
}

fn add_up(
  rows: [TeamFigures],
  tallies: Map<Text, List<Tally>>,
  question: Int,
) -> Map<Text, Branch> {
  var branches = Map.of(rows, row => {
    (copy row.unit.id, Branch { is_published: row.figures[question] is :published(_, _) })
  })

  for row in rows {
    own = (tallies.get(row.unit.id) else continue)[question]
    var is_loose = true
    for id in line_up_from(row.unit) {
      edit branch = branches[id]
      branch.replies += own.replies
      branch.points += own.points
      if is_loose {
        branch.loose += own.replies
        branch.loose_points += own.points
      }

      if branch.is_published { is_loose = false }
    }
  }

  branches
}

fn is_fair(row: TeamFigures, question: Int, branches: Map<Text, Branch>, minimum: Int) -> Bool {
  Branch { replies, points, .. } = branches[row.unit.id]
  if replies < minimum { return row.figures[question] is :too_few }
  if must_shield(row.unit, branches, minimum) { return row.figures[question] is :shielding }
  is_figure_of(row.figures[question], replies, points)
}

fn is_fairly_pooled(cell: Pooled, unit: Unit, branches: Map<Text, Branch>, minimum: Int) -> Bool {
  Branch { replies, loose, loose_points, .. } = branches[unit.id]
  if loose == 0 and replies > 0 { return cell is :nobody }
  :figure(figure) = cell else return false
  if loose < minimum { return figure is :too_few }
  if must_shield(unit, branches, minimum) { return figure is :shielding }
  is_figure_of(figure, loose, loose_points)
}

// Publishing the team's loose replies would leave too few in the nearest figure above.
fn must_shield(unit: Unit, branches: Map<Text, Branch>, minimum: Int) -> Bool {
  not branches[unit.id].is_published
    and unit.above.last_where(id => branches[id].is_published) is some(nearest)
    and 0 < branches[nearest].loose - branches[unit.id].loose < minimum
}

fn is_figure_of(figure: Figure, replies: Int, points: Int) -> Bool {
  :published(average, count) = figure else return false
  count == replies and average.units == (20 * points + replies) / (2 * replies)
}

fn line_up_from(unit: Unit) -> List<Text> { [copy unit.id] + unit.above.reversed() }
