// Where an administrator runs one survey.
import calls
import router
import widgets/dialog
import ../../src/survey { Plan }
import ../../src/surveys { ListedSurvey }
import ./layout { Shell }
import ./stage_cards { ClosedCard, DraftCard, OpenCard }
import ./survey_parts { StageBadge, describe }

view SurveyScreen(id: Text) at "/surveys/{id}" in Shell {
  live shown = await Server.surveys.one(id)
  live turnout = await Server.surveys.turnout(id)
  live forecast = await Server.surveys.forecast(id)

  <title>{@shown.plan.title}</title>
  <header>
    <hgroup>
      <h1>{@shown.plan.title}</h1>
      <p><StageBadge stage={@shown.stage}/>" {describe(@shown.plan, @shown.stage)}"</p>
    </hgroup>
    <SurveyButtons shown={@shown}/>
  </header>
  <div class="halves">
    <PlanCard plan={@shown.plan}/>
    match @shown.stage {
      :draft => <DraftCard draft={@shown} forecast={@forecast}/>
      :open(_) => <OpenCard id={id} turnout={@turnout}/>
      :closed(_) => <ClosedCard turnout={@turnout}/>
    }
  </div>
}

view SurveyButtons(shown: ListedSurvey) {
  live decision = calls.deciding_on(shown)

  fn make_copy() {
    copy_id = await Server.surveys.add(shown.plan)
    router.push("/surveys/{copy_id}/edit")
  }

  fn delete() {
    detail = "Its questions and any results will be gone for good."
    if await dialog.confirm(
      "Delete {shown.plan.title}?",
      detail: detail,
      accept: "Delete survey",
      is_destructive: true,
    ) {
      await Server.surveys.remove(@decision.seen)
      router.push("/surveys")
    }
  }

  <div class="row">
    if shown.stage is :draft { <a class="button" href="/surveys/{shown.id}/edit">"Edit"</a> }
    <button class="ghost" on.click={await make_copy()}>"Copy to a new draft"</button>
    if shown.stage is not :open(_) {
      <button class="ghost" on.click={await delete()}>"Delete"</button>
    }
  </div>
}

view PlanCard(plan: Plan) {
  <article class="card stack">
    <h2>"Questions"</h2>
    if not plan.intro.is_blank() { <p class="intro muted">{plan.intro}</p> }
    <ol class="questions">
      for question in plan.questions { <li>{question.text}</li> }
    </ol>
    <p class="muted">"Each figure needs at least {plan.minimum} replies."</p>
  </article>
}
