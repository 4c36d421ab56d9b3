// Every team's figures side by side, colored by how high they are.
import fields
import icons { Icon }
import extra/data_table { Column }
import ../../src/report { Figure, Pooled }
import ../../src/results { Results }
import ../../src/survey { Question }
import ./result_rows
import ./scale { tone }

data HeatRow { name: Text, position: Int }

HeatRow is fields.Fields

pub view HeatMap(found: Results) {
  live order = result_rows.in_order(found.teams)
  live rows =
    List.filled_by(@order.size, at => HeatRow { name: @order[at].name(found.teams), position: at })
  live levels = 1 + (found.teams.map(team => team.above.size).max() else 0)
  live columns = columns_for(found.plan.questions)
  live table = data_table.table(@rows, row => "{row.position}", @columns, is_paged: false)

  <data_table.Table
    table={@table}
    label="Averages by team"
    class="heat-map pin-first"
    cards={false}
    style.max-height="85vh"
    style.--levels="{@levels}"
  >
    view cell(row, field) {
      if @order.get(row.position) is some(shown) and found.teams.get(shown.position) is some(team) {
        if field.to_int() is some(question) {
          <HeatCell cell={shown.cell(found.teams, question)}/>
        } else {
          <span
            class="team-name"
            class.everyone-else={shown.is_everyone_else}
            style.--depth="{team.above.size + if shown.is_everyone_else { 1 } else { 0 }}"
          >
            {row.name}
          </span>
        }
      }
    }
  </data_table.Table>
  <p class="legend muted">
    <span>"Each cell has an average and its number of replies."</span>
    <span><Icon name={icons.eye_off}/>"Too few: under {found.plan.minimum} replies."</span>
    <span>
      <Icon name={icons.shield}/>"Shield: withheld so that a small group can't be worked out."
    </span>
    if @order.any(row => row.is_everyone_else) {
      <span>
        "Everyone else: the replies in a team's branch that no figure further down covers, such as those of its own members and its withheld teams. Nobody: those figures cover them all."
      </span>
    }
  </p>
}

// The rows stay in the chart's order, since their indents would mean nothing in another.
fn columns_for(questions: [Question]) -> List<Column> {
  var columns: List<Column> = [
    data_table.column("name", "Team", sortable: false, cell_class: "wrap"),
  ]
  for at, question in questions {
    columns.push(data_table.column("{at}", "{at + 1}. {question.text}", has_data: false))
  }

  columns
}

view HeatCell(cell: Pooled) {
  match cell {
    :figure(:published(average, replies)) => <span class="heat {tone(average)}">
      <b>"{average}"</b><small>" ({replies})"</small>
    </span>
    :figure(:too_few) => <span class="heat withheld"><Icon name={icons.eye_off}/>"Too few"</span>
    :figure(:shielding) => <span class="heat withheld"><Icon name={icons.shield}/>"Shield"</span>
    :nobody => <span class="heat nobody">"Nobody"</span>
  }
}

// One team's row, small enough for a tile.
pub view HeatStrip(figures: [Figure]) {
  <div class="heat-strip">
    for at, figure in figures key at {
      if figure is :published(average, _) {
        <span class="heat {tone(average)}">"{average}"</span>
      } else {
        <span class="heat withheld">
          <Icon name={icons.eye_off}/><span class="sr-only">"Withheld"</span>
        </span>
      }
    }
  </div>
}
