// Everyone's first screen.
import ../../src/account
import ../../src/replies { MySurvey }
import ../../src/results { Results }
import ./first_steps { FirstSteps }
import ./heat_map { HeatStrip }
import ./layout { Shell }
import ./survey_parts { describe }

view HomeScreen() at "/" in Shell {
  live name = await Server.account.my_name()
  live is_admin = await Server.account.is_admin()
  live mine = await Server.replies.mine()
  live published = await Server.results.mine()
  live waiting = @mine.filter(is_waiting)
  live earlier = @mine.filter(asked => not is_waiting(asked))

  <title>"Staff survey"</title>
  <h1>"Hello, {@name}"</h1>
  if @is_admin { <FirstSteps/> }
  for asked in @waiting { <WaitingCard asked={asked}/> }
  if @waiting.is_empty() { <p class="empty">"No survey is waiting for your reply."</p> }
  if not @published.is_empty() {
    <section>
      <h2>"Results for your teams"</h2>
      <div class="tiles">
        for found in @published { <ResultsTile found={found}/> }
      </div>
    </section>
  }
  if not @earlier.is_empty() {
    <section>
      <h2>"Surveys that you were asked"</h2>
      <ul class="list earlier">
        for asked in @earlier { <EarlierRow asked={asked}/> }
      </ul>
    </section>
  }
}

fn is_waiting(asked: MySurvey) -> Bool { asked.takes_replies and not asked.has_replied }

view WaitingCard(asked: MySurvey) {
  <article class="card row waiting">
    <hgroup>
      <p class="eyebrow">"Waiting for your reply"</p>
      <h2>{asked.plan.title}</h2>
      <p>{describe(asked.plan, asked.stage)}</p>
    </hgroup>
    <a class="button primary end" href="/answer/{asked.id}" aria-label="Answer {asked.plan.title}">
      "Answer"
    </a>
  </article>
}

view ResultsTile(found: Results) {
  <a class="card stack tile" href="/results/{found.id}" aria-label="Results of {found.plan.title}">
    <hgroup><h3>{found.plan.title}</h3><p>{describe(found.plan, found.stage)}</p></hgroup>
    for team in found.teams {
      <small>{team.name}</small>
      <HeatStrip figures={team.figures}/>
    }
  </a>
}

view EarlierRow(asked: MySurvey) {
  <li>
    <div>{asked.plan.title}<small>{describe(asked.plan, asked.stage)}</small></div>
    if asked.has_replied {
      <span class="badge success">"You replied"</span>
    } else {
      <span class="badge">"You didn't reply"</span>
    }
  </li>
}
