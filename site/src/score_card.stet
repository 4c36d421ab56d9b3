// One team's figure for each question.
import icons { Icon }
import ../../share/statements
import ../../src/report { Average, Figure }
import ../../src/results { ResultTeam, Results }
import ./scale { percent_along, tone }

pub view ScoreCard(found: Results, previous: Results?, team: ResultTeam) {
  live parent = found.teams.first_where(it => it.id == team.above.last())

  <article class="card stack">
    <hgroup>
      <h2>{team.name}</h2>
      <p>
        "Averages from 1 (strongly disagree) to 5 (strongly agree), including any teams under it."
      </p>
    </hgroup>
    <ol class="scores">
      for at, question in found.plan.questions key at {
        <li>
          <h3>"{at + 1}. {question.text}"</h3>
          match team.figures[at] {
            :published(average, replies) => {
              <b class="average">"{average}"</b>
              <Bar average={average} mark={@parent?.figures[at]}/>
              <small class="facts">
                <span>"{replies} replies"</span>
                if @parent is some(parent) and parent.figures[at] is :published(wider, _) {
                  <span class="wider">"{parent.name}: {wider}"</span>
                }
                if previous is some(earlier)
                    and average_in(earlier, team.id, question.text) is some(was) {
                  <span>"{describe_change(average - was)} since {earlier.plan.title}"</span>
                }
              </small>
            }
            :too_few => <p class="withheld">
              <Icon name={icons.eye_off}/>
              "Withheld: fewer than {found.plan.minimum} people rated this."
            </p>
            :shielding => <p class="withheld">
              <Icon name={icons.shield}/>
              "Withheld: subtracting it from a wider figure would uncover a small group."
            </p>
          }
        </li>
      }
    </ol>
  </article>
}

fn average_in(found: Results, team_id: Str, statement: Str) -> Average? {
  team = try found.teams.first_where(it => it.id == team_id)
  at = try found.plan.questions.find_where(
    it => statements.key(it.text) == statements.key(statement)
  )
  if team.figures[at] is :published(average, _) { average } else { none }
}

fn describe_change(change: Average) -> Text {
  if change == 0.0 {
    "No change"
  } else if change > 0.0 {
    "▲ Up {change}"
  } else {
    "▼ Down {change.abs()}"
  }
}

// The figures beside it say the same in words.
view Bar(average: Average, mark: Figure?) {
  <div class="bar" aria-hidden="true">
    <div class="fill {tone(average)}" style.width="{percent_along(average)}%"></div>
    if mark is some(:published(wider, _)) {
      <div class="mark" style.left="{percent_along(wider)}%"></div>
    }
  </div>
}
