// The order of the rows in "Compare teams" and in the spreadsheet.
import ../../src/report { Pooled }
import ../../src/results { ResultTeam }

// `position` is the team's place in the results.
pub data ResultRow { position: Int, is_everyone_else: Bool }

// A team's "Everyone else" comes after the whole of its branch.
pub fn in_order(teams: [ResultTeam]) -> List<ResultRow> {
  var rows = List<ResultRow>(), unfinished = List<Int>()
  for position in 0..teams.size {
    unfinished.push(position)
    rows.push(ResultRow { position, is_everyone_else: false })

    next_depth = teams.get(position + 1)?.above.size else 0
    while unfinished.size > next_depth and unfinished.pop() is some(finished) {
      if teams[finished].everyone_else is none { continue }
      rows.push(ResultRow { position: finished, is_everyone_else: true })
    }
  }

  rows
}

pub fn ResultRow.name(self, teams: [ResultTeam]) -> Text {
  team = teams[@position]
  if @is_everyone_else { "Everyone else in {team.name}" } else { team.name }
}

pub fn ResultRow.cell(self, teams: [ResultTeam], question: Int) -> Pooled {
  team = teams[@position]
  if @is_everyone_else and team.everyone_else is some(cells) { return cells[question] }
  :figure(team.figures[question])
}
