// Everyone's first screen.
import ../../src/account
import ../../src/replies { MySurvey }
import ./layout { Shell }
import ./survey_parts { describe }

view HomeScreen() at "/" in Shell {
  live name = await Server.account.my_name()
  live mine = await Server.replies.mine()
  live waiting = @mine.filter(is_waiting)
  live earlier = @mine.filter(asked => not is_waiting(asked))

  <title>"Staff survey"</title>
  <h1>"Hello, {@name}"</h1>
  for asked in @waiting { <WaitingCard asked={asked}/> }
  if @waiting.is_empty() { <p class="empty">"No survey is waiting for your reply."</p> }
  if not @earlier.is_empty() {
    <section>
      <h2>"Surveys that you were asked"</h2>
      <ul class="list earlier">
        for asked in @earlier { <EarlierRow asked={asked}/> }
      </ul>
    </section>
  }
}

fn is_waiting(asked: MySurvey) -> Bool { asked.takes_replies and not asked.has_replied }

view WaitingCard(asked: MySurvey) {
  <article class="card row waiting">
    <hgroup>
      <p class="eyebrow">"Waiting for your reply"</p>
      <h2>{asked.plan.title}</h2>
      <p>{describe(asked.plan, asked.stage)}</p>
    </hgroup>
    <a class="button primary end" href="/answer/{asked.id}" aria-label="Answer {asked.plan.title}">
      "Answer"
    </a>
  </article>
}

view EarlierRow(asked: MySurvey) {
  <li>
    <div>{asked.plan.title}<small>{describe(asked.plan, asked.stage)}</small></div>
    if asked.has_replied {
      <span class="badge success">"You replied"</span>
    } else {
      <span class="badge">"You didn't reply"</span>
    }
  </li>
}
