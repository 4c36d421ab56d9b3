// The results as a spreadsheet. It's made from what the page was sent, so it can hold no more.
import csv
import ../../src/report { Figure }
import ../../src/results { Results }

pub fn write(found: Results) -> Text {
  var sheet = csv.Writer.for_people(',', [:words, :words])
  sheet.write_row(["Team", "Question", "Average", "Replies", "Withheld"])
  names = Map.of(found.teams, team => (copy team.id, copy team.name))
  for team in found.teams {
    path = (team.above + [copy team.id]).map(id => copy names[id]).join(" / ")
    for at, question in found.plan.questions {
      sheet.write_cell(path)
      sheet.write_cell(question.text)
      for cell in cells_for(team.figures[at]) { sheet.write_cell(cell) }
      sheet.end_row()
    }
  }

  "\u{feff}{sheet.take_text()}"  // Without this mark, Excel garbles whatever isn't ASCII.
}

fn cells_for(figure: Figure) -> List<Text> {
  match figure {
    :published(average, replies) => ["{average}", "{replies}", ""]
    :too_few => ["", "", "Too few replies"]
    :shielding => ["", "", "Shields a small group"]
  }
}
