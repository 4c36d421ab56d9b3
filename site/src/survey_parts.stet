// How a survey is summed up, wherever it's listed.
import locale
import ../../src/survey { Plan, Stage }

pub view StageBadge(stage: Stage) {
  match stage {
    :draft => <span class="badge warning">"Draft"</span>
    :open(_) => <span class="badge success">"Open"</span>
    :closed(_) => <span class="badge">"Closed"</span>
  }
}

pub fn describe(plan: Plan, stage: Stage) -> Text {
  questions = plan.questions.size.with_noun("question", "questions")
  match stage {
    :draft | :open(none) => questions
    :open(some(deadline)) => "{questions} · Closes {locale.date_time(deadline)}"
    :closed(at) => "{questions} · Closed {locale.moment_date(at)}"
  }
}
