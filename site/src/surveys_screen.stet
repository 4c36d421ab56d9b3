// The administrator's list of surveys.
import icons { Icon }
import ../../src/surveys { ListedSurvey }
import ./layout { Shell }
import ./survey_parts { StageBadge, describe }

view SurveysScreen() at "/surveys" in Shell {
  live all = await Server.surveys.list()

  <title>"Surveys"</title>
  <header>
    <hgroup>
      <h1>"Surveys"</h1>
      <p>"Write a draft, open it to the staff, and close it to publish the results."</p>
    </hgroup>
    <a class="button primary" href="/surveys/new"><Icon name={icons.plus}/>"New survey"</a>
  </header>
  if @all.is_empty() { <p class="empty">"There are no surveys yet."</p> }
  <div class="tiles">
    for listed in @all { <SurveyTile listed={listed}/> }
  </div>
}

view SurveyTile(listed: ListedSurvey) {
  <a class="card stack tile" href="/surveys/{listed.id}">
    <div class="row">
      <h2>{listed.plan.title}</h2><StageBadge stage={listed.stage}/>
    </div>
    <p class="muted">{describe(listed.plan, listed.stage)}</p>
  </a>
}
