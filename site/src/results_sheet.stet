// The results as a spreadsheet. It's made from what the page was sent, so it can hold no more.
import csv
import ../../src/report { Pooled }
import ../../src/results { Results }
import ./result_rows

pub fn write(found: Results) -> Text {
  var sheet = csv.Writer.for_people(',', [:words, :words])
  sheet.write_row(["Team", "Question", "Average", "Replies", "Withheld"])
  names = Map.of(found.teams, team => (copy team.id, copy team.name))
  for row in result_rows.in_order(found.teams) {
    team = found.teams[row.position]
    var path = (team.above + [copy team.id]).map(id => copy names[id]).join(" / ")
    if row.is_everyone_else { path.add(" (everyone else)") }
    for at, question in found.plan.questions {
      sheet.write_cell(path)
      sheet.write_cell(question.text)
      for cell in cells_for(row.cell(found.teams, at)) { sheet.write_cell(cell) }
      sheet.end_row()
    }
  }

  "\u{feff}{sheet.take_text()}"  // Without this mark, Excel garbles whatever isn't ASCII.
}

fn cells_for(cell: Pooled) -> List<Text> {
  match cell {
    :figure(:published(average, replies)) => ["{average}", "{replies}", ""]
    :figure(:too_few) => ["", "", "Too few replies"]
    :figure(:shielding) => ["", "", "Shields a small group"]
    :nobody => ["", "", "Nobody"]
  }
}
