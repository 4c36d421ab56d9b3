// These tests break each rule in `State.rules` on purpose. The mutations never do, so nothing else
// would notice if a rule were weakened or removed.

import ./surveys { spring }

// Returns the rule that `user_id` would break by this edit, or "" if it's allowed. Only the user
// "admin" is an administrator.
fn broken_by(before: State, user_id: Str, make_edit: fn(edit State)) -> Text {
  role = if user_id == "admin" { Role.admin } else { Role.employee }
  var after = copy before, tx = saved_state.fake_tx(user_id, Moment.epoch(), role.rank())
  make_edit(edit after)
  saved_state.run_rules(before, after, edit tx)
  if tx.broken_rule is some(rule) { "{rule}" } else { "" }
}

test "only an administrator changes the chart" {
  rule = "only an administrator changes the chart"
  acme = Team { name: "Acme", parent: none }
  expect broken_by(State {}, "admin", db => db.teams.put("acme", acme)) == ""
  expect broken_by(State {}, "ann", db => db.teams.put("acme", acme)) == rule
  expect broken_by(State {}, "ann", db => db.names.put("ann", "Bo"))
    == "only an administrator names people"
}

// Ann is in Web, which is under Acme.
fn with_chart() -> State {
  var db = State {}
  db.teams.put("acme", Team { name: "Acme", parent: none })
  db.teams.put("web", Team { name: "Web", parent: "acme" })
  db.placements.put("ann", "web")
  db
}

test "only an administrator places people, and only in a team that exists" {
  expect broken_by(with_chart(), "admin", db => db.placements.put("ann", "acme")) == ""
  expect broken_by(with_chart(), "ann", db => db.placements.put("ann", "acme"))
    == "only an administrator changes the chart"

  rule = "everyone's team exists"
  expect broken_by(with_chart(), "admin", db => db.placements.put("ann", "gone")) == rule
  expect broken_by(with_chart(), "admin", db => db.teams.remove("web")) == rule
}

test "the teams form one tree" {
  looped = Team { name: "Acme", parent: "web" }
  expect broken_by(with_chart(), "admin", db => db.teams.put("acme", looped))
    == "the teams form one tree"
}

test "only an administrator changes a survey" {
  draft = Survey { plan: spring }
  expect broken_by(State {}, "admin", db => db.surveys.put("s", draft)) == ""
  expect broken_by(State {}, "ann", db => db.surveys.put("s", draft))
    == "only an administrator changes a survey"
}

// Ann has been asked the survey "s".
fn with_survey(stage: Stage, has_replied: Bool = false) -> State {
  var db = with_chart()
  db.surveys.put("s", Survey { plan: spring, stage })
  db.charts.put("s", db.outline())
  db.seats.put(("s", "ann"), Seat { team: "web", has_replied })
  db
}

const open = Stage.open(none)
const closed = Stage.closed(Moment.epoch())

test "nobody gives themselves a seat, or moves it" {
  seat = Seat { team: "acme" }
  person = each("ann", "bo")
  expect broken_by(with_survey(open), person, db => db.seats.put(("s", person), seat))
    == "only an administrator changes a survey"
}

test "a survey never goes back, and is fixed once it's open" {
  rule = "a survey never goes back, and is fixed once it's open"
  for (from, to) in [(open, Stage.draft), (closed, open), (closed, Stage.draft)] {
    expect broken_by(with_survey(from), "admin", db => db.surveys.put("s", Survey {
      plan: spring,
      stage: to,
    })) == rule
  }

  before = with_survey(open)
  expect broken_by(before, "admin", db => _ = db.surveys.update("s", it => it.plan.minimum = 4))
    == rule
  expect broken_by(before, "admin", db => db.charts.put("s", [])) == rule
  expect broken_by(before, "admin", db => db.surveys.remove("s")) == rule
}

fn mark_ann(edit db: State, has_replied: Bool) {
  db.seats.put(("s", "ann"), Seat { team: "web", has_replied })
}

test "each person replies once, for themselves, while the survey is open" {
  rule = "each person replies once, for themselves, while the survey is open"
  expect broken_by(with_survey(open), "ann", db => mark_ann(edit db, true)) == ""
  expect broken_by(with_survey(open), "admin", db => mark_ann(edit db, true)) == rule
  too_late = with_survey(each(closed, Stage.open(Moment.epoch())))
  expect broken_by(too_late, "ann", db => mark_ann(edit db, true)) == rule

  replied = with_survey(open, has_replied: true)
  expect broken_by(replied, "ann", db => mark_ann(edit db, false)) == rule
  expect broken_by(replied, "admin", db => db.seats.remove(("s", "ann"))) == rule
}

fn broken_by_tally(team: Str, added: Tally, has_replied: Bool = true) -> Text {
  broken_by(with_survey(open), "ann", db => {
    mark_ann(edit db, has_replied)
    db.tallies.put(("s", team), Private(ballot_box.owner, [added, Tally {}]))
  })
}

test "a reply adds at most one rating to each question, in its author's team" {
  rule = "a reply adds at most one rating to each question, in its author's team"
  one = Tally { replies: 1, points: 4 }
  expect broken_by_tally("web", one) == ""
  expect broken_by_tally("acme", one) == rule
  expect broken_by_tally("web", one, has_replied: false) == rule
  expect broken_by_tally("web", Tally { replies: 2, points: 4 }) == rule
}

fn put_report(edit db: State, stage: Stage, replies: Int) {
  row = TeamFigures { unit: db.chart_of("s")[0], figures: [:published(3.0, replies), :too_few] }
  db.surveys.put("s", Survey { plan: spring, stage })
  db.reports.put("s", Private(ballot_box.owner, [row]))
}

test "only an administrator closes a survey before its deadline" {
  (due, early) = (with_survey(:open(Moment.epoch())), with_survey(:open(Moment.epoch() + 1s)))
  expect broken_by(due, "", db => put_report(edit db, closed, 3)) == ""
  expect broken_by(early, "", db => put_report(edit db, closed, 3))
    == "only an administrator changes a survey"
}

test "a report is written at closing, and never changes" {
  stage = each(open, closed)
  expect broken_by(with_survey(stage), "admin", db => put_report(edit db, stage, 3))
    == "a report is written at closing, and never changes"
}

test "no figure or remainder covers too few people" {
  expect broken_by(with_survey(open), "admin", db => put_report(edit db, closed, 2))
    == "no figure or remainder covers too few people"
}
