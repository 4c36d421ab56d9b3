// How a survey is summed up, wherever it's listed.
import locale
import ../../src/survey { Stage }
import ../../src/surveys { ListedSurvey }

pub view StageBadge(stage: Stage) {
  match stage {
    :draft => <span class="badge warning">"Draft"</span>
    :open(_) => <span class="badge success">"Open"</span>
    :closed(_) => <span class="badge">"Closed"</span>
  }
}

pub fn describe(shown: ListedSurvey) -> Text {
  questions = shown.plan.questions.size.with_noun("question", "questions")
  match shown.stage {
    :draft | :open(none) => questions
    :open(some(deadline)) => "{questions} · Closes {locale.date_time(deadline)}"
    :closed(at) => "{questions} · Closed {locale.moment_date(at)}"
  }
}
