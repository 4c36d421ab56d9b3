// What an administrator sees and does at each stage of a survey.
import calls
import locale
import time
import widgets/dialog
import widgets/toasts
import ../../src/surveys { Forecast, ListedSurvey, Turnout }
import ./layout { Field }
import ./team_names { full_name }

pub view DraftCard(draft: ListedSurvey, forecast: [Forecast]) {
  live decision = calls.deciding_on(draft)
  live headcount = forecast.first()?.headcount else 0
  live people = @headcount.with_noun("person", "people")

  fn open(last_day: time.Date?) {
    detail = "Its questions, its minimum and its copy of the chart will be fixed."
    if await dialog.confirm(
      "Open {draft.plan.title} to {@people}?",
      detail: detail,
      accept: "Open",
    ) {
      await Server.surveys.open(@decision.seen, end_of(last_day))
    }
  }

  <article class="card stack">
    <h2>"Before you open it"</h2>
    if @headcount == 0 {
      <p>"There's nobody to ask yet. " <a href="/chart">"Place people in teams"</a> " first."</p>
    } else {
      <ForecastList forecast={forecast}/>
      // allow(unchecked-edit): a draft has no deadline to replace.
      <form class="inline-form" on.submit={await open(form)}>
        <Field label="Last day to reply (optional)" name="last_day" type="date"/>
        <button class="primary">"Open to {@people}"</button>
      </form>
    }
  </article>
}

view ForecastList(forecast: [Forecast]) {
  live withheld = forecast.filter(team => team.verdict is not :published)
  live units = forecast.map(team => copy team.unit)

  <p>
    "If everyone answers every question, {forecast.size - @withheld.size} of {forecast.size.with_noun("team", "teams")} will get figures."
    if not @withheld.is_empty() {
      " To publish more, " <a href="/chart">"merge small groups on the chart"</a> "."
    }
  </p>
  <ul class="list forecast">
    for team in @withheld key team.unit.id {
      <li>
        <div>
          {full_name(team.unit, @units)}
          <small>{team.headcount.with_noun("person", "people")}</small>
        </div>
        <span class="badge">
          if team.verdict is :too_few { "Too small" } else { "Shields a small group" }
        </span>
      </li>
    }
  </ul>
}

pub view OpenCard(id: Text, turnout: Turnout) {
  fn set_deadline(last_day: time.Date?) {
    await Server.surveys.set_deadline(id, end_of(last_day))
    toasts.show(
      if last_day is none { "It's open until you close it." } else { "The deadline is set." }
    )
  }

  fn close() {
    detail = "Managers will see their results, and it can't be opened again."
    if await dialog.confirm("Close this survey?", detail: detail, accept: "Close and publish") {
      await Server.surveys.close(id)
    }
  }

  <article class="card stack">
    <TurnoutMeter turnout={turnout}/>
    if turnout.newcomers > 0 {
      <div class="row">
        <p>
          "{turnout.newcomers.with_noun("person", "people")} joined the chart after this opened."
        </p>
        <button class="end" on.click={await Server.surveys.ask_newcomers(id)}>
          "Ask them too"
        </button>
      </div>
    }
    if turnout.held_back > 0 {
      <p class="alert warning">
        "{turnout.held_back.with_noun("person is", "people are")} held back, because someone of the same name was asked and is now in no team. That may be the same person at a new address, who could then reply twice."
      </p>
    }
    // allow(unchecked-edit): the field starts blank, and the latest deadline wins.
    <form
      class="inline-form"
      on.submit={
        await set_deadline(form)
        form.reset()
      }
    >
      <Field label="New last day (blank for none)" name="last_day" type="date"/>
      <button>"Set deadline"</button>
    </form>
    <div class="row"><button class="primary" on.click={await close()}>"Close now"</button></div>
  </article>
}

pub view ClosedCard(turnout: Turnout) {
  <article class="card stack">
    <TurnoutMeter turnout={turnout}/>
    <p>
      "Each manager on the "
      <a href="/chart">"chart"</a>
      " can now see the results of their own branch."
    </p>
  </article>
}

view TurnoutMeter(turnout: Turnout) {
  <h2>"Replies"</h2>
  <p class="turnout"><b>"{turnout.replied}"</b> " of {turnout.asked} asked"</p>
  <progress aria-label="Replies" value={turnout.replied} max={max(turnout.asked, 1)}></progress>
  <small class="muted">"Nobody is shown who has replied."</small>
}

// The day's last minute, in the administrator's time zone.
fn end_of(day: time.Date?) -> Moment? {
  last_minute = time.TimeOfDay.parse("23:59") else panic("that's a time")
  deadline = locale.moment_at(try day, last_minute)
    else fail calls.invalid("This browser doesn't know its time zone, so it can't set a deadline.")
  deadline
}
