// Where an employee rates a survey's statements.
import icons { Icon }
import widgets/dialog
import ../../src/replies { MySurvey }
import ../../src/tally { Rating }
import ./layout { Shell }
import ./scale { Answer }
import ./survey_parts { describe }

view AnswerScreen(id: Text) at "/answer/{id}" in Shell {
  live asked = await Server.replies.one(id)

  <title>{@asked.plan.title}</title>
  <div class="stack reading">
    <hgroup><h1>{@asked.plan.title}</h1><p>{describe(@asked.plan, @asked.stage)}</p></hgroup>
    if @asked.has_replied {
      <div class="card stack thanks" role="status">
        <Icon name={icons.circle_check_big}/>
        <h2>"Thank you"</h2>
        <p class="muted">
          "Your ratings have been added to your team's totals. No screen can show them, even to you."
        </p>
        <a class="button" href="/">"Back to your surveys"</a>
      </div>
    } else if @asked.takes_replies {
      <ReplyForm key={id} asked={@asked}/>
    } else {
      <p class="empty">"This survey closed before you replied."</p>
    }
  </div>
}

view ReplyForm(asked: MySurvey) {
  var ratings = List<Rating?>.filled(asked.plan.questions.size, none)
  live rated = @ratings.count(rating => rating is not none)

  fn send() {
    detail = "You've rated {@rated} of {@ratings.size}. You can't see or change them afterward."
    if await dialog.confirm("Send your ratings?", detail: detail, accept: "Send") {
      await Server.replies.send(asked.id, @ratings)
    }
  }

  if not asked.plan.intro.is_blank() { <p class="intro">{asked.plan.intro}</p> }
  <p class="promise">
    <Icon name={icons.shield_check}/>
    <span>
      "Your reply counts toward {asked.team}. Managers only see averages of at least {asked.plan.minimum} people, once the survey has closed. "
      <a href="/privacy" target="_blank">"How you're protected"</a>
    </span>
  </p>

  // Ratings mustn't be left on a computer that others use.
  <form class="reply" data-never-store="" autocomplete="off" on.submit={await send()}>
    for at, question in asked.plan.questions key at {
      <RatingField number={at + 1} statement={question.text} rating={edit @ratings[at]}/>
    }
    <div class="row">
      <span class="muted">"{@rated} of {@ratings.size} rated. You can leave any blank."</span>
      <button class="primary end" disabled={@rated == 0}>"Send my ratings"</button>
    </div>
  </form>
}

view RatingField(number: Int, statement: Str, edit rating: Rating?) {
  <div class="card rating" role="group" aria-label={statement}>
    <div class="statement">
      <span class="number muted">"{number}."</span>
      <h2>{statement}</h2>
      <button type="button" class="link" disabled={@rating is none} on.click={@rating = none}>
        "Clear"
      </button>
    </div>
    <div class="scale">
      for answer in Answer.all key answer {
        <label>
          <input
            type="radio"
            name="question-{number}"
            checked={@rating == answer.rating}
            on.change={@rating = answer.rating}
          />
          {answer.label}
        </label>
      }
    </div>
  </div>
}
