// Leads a new administrator to their first survey, and then goes away.
import icons { Icon }
import ../../src/surveys
import ../../src/teams

pub view FirstSteps() {
  live chart = Server.teams.list()
  live written = Server.surveys.list()

  if @chart is some(chart) and @written is some(written) and written.all(it => it.stage is :draft) {
    <article class="card stack">
      <h2>"Set up your first survey"</h2>
      <p>
        "To do the first three steps at once, " <a href="/chart/sheet">"load an HR sheet"</a> "."
      </p>
      <ol class="list steps">
        <Step href="/chart" label="Arrange the teams" is_done={not chart.is_empty()}/>
        <Step
          href="/people"
          label="Invite people into them"
          is_done={chart.any(it => it.headcount > 0)}
        />
        <Step
          href="/chart"
          label="Name the managers who will see results"
          is_done={chart.any(it => not it.managers.is_empty())}
        />
        <Step href="/surveys/new" label="Write the questions" is_done={not written.is_empty()}/>
        <Step href="/surveys" label="Open the survey" is_done={false}/>
      </ol>
    </article>
  }
}

view Step(label: Str, is_done: Bool, ...a) {
  <li>
    <div><a ...>{label}</a></div>
    if is_done {
      <span class="badge success"><Icon name={icons.check}/>"Done"</span>
    }
  </li>
}
