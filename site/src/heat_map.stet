// Every team's figures side by side, colored by how high they are.
import fields
import icons { Icon }
import extra/data_table { Column }
import ../../src/report { Figure }
import ../../src/results { Results }
import ../../src/survey { Question }
import ./scale { tone }

data HeatRow { name: Text, position: Int }

HeatRow is fields.Fields

pub view HeatMap(found: Results) {
  live rows =
    List.filled_by(found.teams.size, at => HeatRow { name: found.teams[at].name, position: at })
  live columns = columns_for(found.plan.questions)
  live table = data_table.table(@rows, row => "{row.position}", @columns, is_paged: false)

  <data_table.Table
    table={@table}
    label="Averages by team"
    class="heat-map pin-first"
    cards={false}
    style.max-height="85vh"
  >
    view cell(row, field) {
      if found.teams.get(row.position) is some(team) {
        if field.to_int() is some(question) {
          <HeatCell figure={team.figures[question]}/>
        } else {
          <span style.padding-left="{team.above.size}rem">{team.name}</span>
        }
      }
    }
  </data_table.Table>
  <p class="legend muted">
    <span>"Each cell has an average and its number of replies."</span>
    <span><Icon name={icons.eye_off}/>"Too few: under {found.plan.minimum} replies."</span>
    <span>
      <Icon name={icons.shield}/>"Shield: withheld so that a small group can't be worked out."
    </span>
  </p>
}

// The rows stay in the chart's order, since their indents would mean nothing in another.
fn columns_for(questions: [Question]) -> List<Column> {
  var columns: List<Column> = [data_table.column("name", "Team", sortable: false)]
  for at, question in questions {
    columns.push(data_table.column("{at}", "{at + 1}. {question.text}", has_data: false))
  }

  columns
}

view HeatCell(figure: Figure) {
  match figure {
    :published(average, replies) => <span class="heat {tone(average)}">
      <b>"{average}"</b><small>" ({replies})"</small>
    </span>
    :too_few => <span class="heat withheld"><Icon name={icons.eye_off}/>"Too few"</span>
    :shielding => <span class="heat withheld"><Icon name={icons.shield}/>"Shield"</span>
  }
}

// One team's row, small enough for a tile.
pub view HeatStrip(figures: [Figure]) {
  <div class="heat-strip">
    for at, figure in figures key at {
      if figure is :published(average, _) {
        <span class="heat {tone(average)}">"{average}"</span>
      } else {
        <span class="heat withheld">
          <Icon name={icons.eye_off}/><span class="sr-only">"Withheld"</span>
        </span>
      }
    }
  </div>
}
