// The administrator's view of the surveys, and their changes to them.
import calls { Edit, Seen }
import server/backend { Staff, Tx }
import server/saved_state
import ../share/statements
import ./ballot_box
import ./chart { Unit }
import ./report
import ./roll
import ./state { State }
import ./survey { Plan, Seat, Stage, Survey }
import ./withholding { Verdict }

pub data ListedSurvey { key id: Text, plan: Plan, stage: Stage }

// The newest come first.
export query list(_: Staff, db: State) -> List<ListedSurvey> {
  db.surveys.all().reversed().keys().map(id => listed(db, id))
}

export query one(_: Staff, db: State, id: Text) -> ListedSurvey { listed(db, id) }

// These are totals for the whole organization. The last two count those in `roll.Unasked`.
pub data Turnout { asked: Int, replied: Int, newcomers: Int, held_back: Int }

export query turnout(_: Staff, db: State, id: Text) -> Turnout {
  unasked = roll.unasked(db, id)
  Turnout {
    asked: db.seats.count_under(id),
    replied: db.seats.count_by(it => it.replied_to, id),
    newcomers: unasked.newcomers.size,
    held_back: unasked.held_back.size,
  }
}

// What would become of a team's figures, if everyone on today's chart replied.
pub data Forecast { unit: Unit, headcount: Int, verdict: Verdict }

export query forecast(_: Staff, db: State, id: Text) -> List<Forecast> {
  units = db.outline()
  members = Map.of(units, unit => (copy unit.id, Size(db.member_count(unit.id))))
  rulings =
    report.rulings_for(units, saved_survey(db, id).plan.minimum, team => members.get(team) else 0)
  units
    .map(unit => Forecast {
      unit,
      headcount: rulings[unit.id].replies,
      verdict: rulings[unit.id].verdict,
    })
    .filter(team => team.headcount > 0)
}

export mutation add(_: Staff, edit db: State, edit tx: Tx, plan: Plan) -> Text {
  check_questions(plan)
  id = tx.new_id()
  db.surveys.insert(id, Survey { plan })
  id
}

export mutation change(_: Staff, edit db: State, id: Text, edited: Edit<Plan>) -> Plan {
  plan = edited.over(saved_draft(db, id))
  check_questions(plan)
  db.surveys.put(id, Survey { plan })
  plan
}

export mutation open(
  _: Staff,
  edit db: State,
  edit tx: Tx,
  seen: Seen<ListedSurvey>,
  deadline: Moment?,
) {
  id = seen.value.id
  plan = saved_draft(db, id)
  seen.check_unchanged(listed(db, id))
  check_deadline(deadline, tx.now)
  if db.placements.size() == 0 {
    fail calls.invalid("There's nobody to ask. Place people in teams first.")
  }

  units = db.outline()
  if not chart.can_be_counted(units) {
    fail calls.invalid(
      "The chart is too large to survey. Keep it to {chart.max_teams.with_commas()} teams and {chart.max_levels} levels."
    )
  }

  db.surveys.put(id, Survey { plan, stage: :open(deadline) })
  db.charts.put(id, units)
  roll.ask_newcomers(edit db, edit tx, id)
}

export mutation ask_newcomers(_: Staff, edit db: State, edit tx: Tx, id: Text) {
  _ = saved_open(db, id, tx.now)
  roll.ask_newcomers(edit db, edit tx, id)
}

export mutation set_deadline(_: Staff, edit db: State, edit tx: Tx, id: Text, deadline: Moment?) {
  plan = saved_open(db, id, tx.now)
  check_deadline(deadline, tx.now)
  db.surveys.put(id, Survey { plan, stage: :open(deadline) })
}

export mutation close(_: Staff, edit db: State, edit tx: Tx, id: Text) {
  plan = saved_open(db, id, tx.now)
  publish(edit db, id, plan, tx.now)
}

// A job runs this when a survey's deadline comes.
pub fn close_at_deadline(edit db: State, edit tx: saved_state.Tx, id: Str) {
  due = db.surveys.get(id) else panic("a row that's due is there")
  if due.stage is :open(some(deadline)) and deadline <= tx.now {
    publish(edit db, id, due.plan, deadline)
  }
}

fn publish(edit db: State, id: Str, plan: Plan, closed_at: Moment) {
  ballot_box.count(edit db, id, plan)
  db.surveys.put(id, Survey { plan, stage: :closed(closed_at) })
}

export mutation remove(_: Staff, edit db: State, seen: Seen<ListedSurvey>) {
  current = listed(db, seen.value.id)
  if current.stage is :open(_) {
    fail calls.invalid("Close this survey before you delete it.")
  }

  seen.check_unchanged(current)
  db.surveys.remove(current.id)
  db.charts.remove(current.id)
  db.reports.remove(current.id)
  roll.clear(edit db, current.id)
}

fn listed(db: State, id: Str) -> ListedSurvey {
  Survey { plan, stage } = saved_survey(db, id)
  ListedSurvey { id, plan, stage }
}

fn saved_survey(db: State, id: Str) -> Survey {
  db.surveys.get(id) else fail calls.not_found("That survey has been deleted.")
}

fn saved_draft(db: State, id: Str) -> Plan {
  saved = saved_survey(db, id)
  if saved.stage is not :draft { fail calls.invalid("This survey has already been opened.") }
  saved.plan
}

fn saved_open(db: State, id: Str, now: Moment) -> Plan {
  saved = saved_survey(db, id)
  if not saved.takes_replies(now) { fail calls.invalid("This survey isn't open.") }
  saved.plan
}

fn check_deadline(deadline: Moment?, now: Moment) {
  if deadline is some(moment) and moment <= now {
    fail calls.invalid("That day has already passed.")
  }
}

fn check_questions(plan: Plan) {
  ids = Set.of(plan.questions.map(it => it.id))
  texts = Set.of(plan.questions.map(it => statements.key(it.text)))
  if min(ids.size, texts.size) < plan.questions.size {
    fail calls.invalid("Two of the questions are the same.")
  }
}
