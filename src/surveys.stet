// The administrator's view of the surveys, and their changes to them.
import calls { Edit, Seen }
import unicode
import server/backend { Staff, Tx }
import ./state { State }
import ./survey { Plan, Stage, Survey }

pub data ListedSurvey { key id: Text, plan: Plan, stage: Stage }

// The newest come first.
export query list(_: Staff, db: State) -> List<ListedSurvey> {
  db.surveys.all().reversed().keys().map(id => listed(db, id))
}

export query one(_: Staff, db: State, id: Text) -> ListedSurvey { listed(db, id) }

export mutation add(_: Staff, edit db: State, edit tx: Tx, plan: Plan) -> Text {
  check_questions(plan)
  id = tx.new_id()
  db.surveys.insert(id, Survey { plan })
  id
}

export mutation change(_: Staff, edit db: State, id: Text, edited: Edit<Plan>) -> Plan {
  plan = edited.over(saved_draft(db, id))
  check_questions(plan)
  db.surveys.put(id, Survey { plan })
  plan
}

export mutation remove(_: Staff, edit db: State, seen: Seen<ListedSurvey>) {
  id = seen.value.id
  seen.check_unchanged(listed(db, id))
  db.surveys.remove(id)
}

fn listed(db: State, id: Str) -> ListedSurvey {
  Survey { plan, stage } = saved_survey(db, id)
  ListedSurvey { id, plan, stage }
}

fn saved_survey(db: State, id: Str) -> Survey {
  db.surveys.get(id) else fail calls.not_found("That survey has been deleted.")
}

fn saved_draft(db: State, id: Str) -> Plan {
  saved = saved_survey(db, id)
  if saved.stage is not :draft { fail calls.invalid("This survey has already been opened.") }
  saved.plan
}

fn check_questions(plan: Plan) {
  ids = Set.of(plan.questions.map(it => it.id))
  texts = Set.of(plan.questions.map(it => unicode.name_key(it.text)))
  if min(ids.size, texts.size) < plan.questions.size {
    fail calls.invalid("Two of the questions are the same.")
  }
}
