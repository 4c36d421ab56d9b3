// These tests break on purpose each rule in rules/ that runs on a change. The mutations never do,
// so nothing else would notice if one were weakened or removed.

import ./helpers { spring }
import ./tally { Rating }

// Returns the rule that `user_id` would break by this edit, or "" if it's allowed. Only the user
// "admin" is an administrator.
fn broken_by(before: State, user_id: Str, make_edit: fn(edit State)) -> Text {
  role = if user_id == "admin" { Role.admin } else { Role.employee }
  var after = copy before, tx = saved_state.fake_tx(user_id, Moment.epoch(), role.rank())
  make_edit(edit after)
  saved_state.run_rules(before, after, edit tx)
  if tx.broken_rule is some(rule) { "{rule}" } else { "" }
}

test "only an administrator changes the chart" {
  rule = "only an administrator changes the chart"
  acme = Team { name: "Acme", parent: none }
  expect broken_by(State {}, "admin", db => db.teams.put("acme", acme)) == ""
  expect broken_by(State {}, "ann", db => db.teams.put("acme", acme)) == rule
  expect broken_by(State {}, "ann", db => db.names.put("ann", "Bo"))
    == "only an administrator names people"
}

// Ann is in Web, which is under Acme.
fn with_chart() -> State {
  var db = State {}
  db.teams.put("acme", Team { name: "Acme", parent: none })
  db.teams.put("web", Team { name: "Web", parent: "acme" })
  db.placements.put("ann", "web")
  db
}

test "only an administrator places people, and only in a team that exists" {
  expect broken_by(with_chart(), "admin", db => db.placements.put("ann", "acme")) == ""
  expect broken_by(with_chart(), "ann", db => db.placements.put("ann", "acme"))
    == "only an administrator changes the chart"

  rule = "everyone's team exists"
  expect broken_by(with_chart(), "admin", db => db.placements.put("ann", "gone")) == rule
  expect broken_by(with_chart(), "admin", db => db.teams.remove("web")) == rule
}

test "the teams form one tree" {
  looped = Team { name: "Acme", parent: "web" }
  expect broken_by(with_chart(), "admin", db => db.teams.put("acme", looped))
    == "the teams form one tree"
}

test "only an administrator changes a survey" {
  draft = Survey { plan: spring }
  expect broken_by(State {}, "admin", db => db.surveys.put("s", draft)) == ""
  expect broken_by(State {}, "ann", db => db.surveys.put("s", draft))
    == "only an administrator changes a survey"
}

// Ann has been asked the survey "s".
fn with_survey(stage: Stage, has_replied: Bool = false) -> State {
  var db = with_chart()
  db.surveys.put("s", Survey { plan: spring, stage })
  db.charts.put("s", db.outline())
  db.seats.put(("s", "ann"), Seat { team: "web", has_replied })
  if stage is :closed(_) { ballot_box.count(edit db, "s", spring) }
  db
}

const open = Stage.open(none)
const closed = Stage.closed(Moment.epoch())

test "nobody gives themselves a seat, or moves it" {
  seat = Seat { team: "acme" }
  person = each("ann", "bo")
  expect broken_by(with_survey(open), person, db => db.seats.put(("s", person), seat))
    == "only an administrator changes a survey"
}

test "a survey never goes back, and is fixed once it's open" {
  rule = "a survey never goes back, and is fixed once it's open"
  for (from, to) in [(open, Stage.draft), (closed, open), (closed, Stage.draft)] {
    expect broken_by(with_survey(from), "admin", db => db.surveys.put("s", Survey {
      plan: spring,
      stage: to,
    })) == rule
  }

  before = with_survey(open)
  expect broken_by(before, "admin", db => _ = db.surveys.update("s", it => it.plan.minimum = 4))
    == rule
  expect broken_by(before, "admin", db => db.charts.put("s", [])) == rule
  expect broken_by(before, "admin", db => db.surveys.remove("s")) == rule
}

fn mark_ann(edit db: State, has_replied: Bool) {
  db.seats.put(("s", "ann"), Seat { team: "web", has_replied })
}

fn reply_as_ann(edit db: State, ratings: [Rating?] = [4, none]) {
  mark_ann(edit db, true)
  ballot_box.add(edit db, "s", "web", ratings)
}

test "each person replies once, for themselves, while the survey is open" {
  rule = "each person replies once, for themselves, while the survey is open"
  expect broken_by(with_survey(open), "ann", db => reply_as_ann(edit db)) == ""
  expect broken_by(with_survey(open), "admin", db => mark_ann(edit db, true)) == rule
  too_late = with_survey(each(closed, Stage.open(Moment.epoch())))
  expect broken_by(too_late, "ann", db => mark_ann(edit db, true)) == rule

  replied = with_survey(open, has_replied: true)
  expect broken_by(replied, "ann", db => mark_ann(edit db, false)) == rule
  expect broken_by(replied, "admin", db => db.seats.remove(("s", "ann"))) == rule
}

fn broken_by_tally(team: Str, added: Tally, has_replied: Bool = true) -> Text {
  broken_by(with_survey(open), "ann", db => {
    mark_ann(edit db, has_replied)
    db.tallies.put(("s", team), Private(ballot_box.owner, [added, Tally {}]))
  })
}

test "a reply adds at most one rating to each question, in its author's team" {
  rule = "a reply adds at most one rating to each question, in its author's team"
  one = Tally { replies: 1, points: 4 }
  expect broken_by_tally("web", one) == ""
  expect broken_by_tally("acme", one) == rule
  expect broken_by_tally("web", one, has_replied: false) == rule
  expect broken_by_tally("web", Tally { replies: 2, points: 4 }) == rule
}

test "a tally is never lowered, and isn't dropped while its survey is open" {
  rule = "a reply adds at most one rating to each question, in its author's team"
  var before = with_survey(open)
  ballot_box.add(edit before, "s", "web", [5, 5])
  expect broken_by(before, "ann", db => reply_as_ann(edit db)) == ""
  expect broken_by(before, "admin", db => db.tallies.remove(("s", "web"))) == rule
  expect broken_by(before, "ann", db => {
    db.tallies.remove(("s", "web"))
    reply_as_ann(edit db)
  }) == rule
}

test "every reply is counted, whether or not it's the team's first" {
  rule = "every reply is counted"
  var before = with_survey(open)
  expect broken_by(before, "ann", db => reply_as_ann(edit db, [4])) == rule
  if each(false, true) { ballot_box.add(edit before, "s", "web", [5, 5]) }
  expect broken_by(before, "ann", db => mark_ann(edit db, true)) == rule
  expect broken_by(before, "ann", db => reply_as_ann(edit db, [none, none])) == rule
}

test "people are only asked while a survey is open, and stay in their teams" {
  rule = "people are only asked while a survey is open, and stay in their teams"
  seat = Seat { team: "acme" }
  expect broken_by(with_survey(open), "admin", db => db.seats.put(("s", "ann"), seat)) == rule
  for (stage, broken) in [(open, ""), (closed, rule)] {
    expect broken_by(with_survey(stage), "admin", db => db.seats.put(("s", "bo"), seat)) == broken
    expect broken_by(with_survey(stage), "admin", db => db.seats.remove(("s", "ann"))) == broken
  }
}

fn put_report(edit db: State, stage: Stage, replies: Int) {
  row = TeamFigures { unit: db.chart_of("s")[0], figures: [:published(3.0, replies), :too_few] }
  db.surveys.put("s", Survey { plan: spring, stage })
  db.reports.put("s", Private(ballot_box.owner, [row]))
}

fn close(edit db: State) {
  db.surveys.put("s", Survey { plan: spring, stage: closed })
  ballot_box.count(edit db, "s", spring)
}

test "only an administrator closes a survey before its deadline" {
  (due, early) = (with_survey(:open(Moment.epoch())), with_survey(:open(Moment.epoch() + 1s)))
  expect broken_by(due, "", db => close(edit db)) == ""
  expect broken_by(early, "", db => close(edit db)) == "only an administrator changes a survey"
}

test "a report is written at closing, and never changes" {
  stage = each(open, closed)
  expect broken_by(with_survey(stage), "admin", db => put_report(edit db, stage, 3))
    == "a report is written at closing, and never changes"
}

test "no figure or remainder covers too few people" {
  expect broken_by(with_survey(open), "admin", db => put_report(edit db, closed, 2))
    == "no figure or remainder covers too few people"
}

// Closes a survey that has three replies, with the report that an edit to its rows would give.
fn broken_by_miscount(make_edit: fn(edit State)) -> Text {
  var before = with_survey(open)
  for _ in 0..3 { ballot_box.add(edit before, "s", "web", [4, 2]) }
  var other = copy before
  make_edit(edit other)
  close(edit other)
  broken_by(before, "admin", db => {
    close(edit db)
    db.reports.put("s", other.reports.get("s") else never)
  })
}

test "a report is true to its survey's chart and tallies" {
  rule = "a report is true to its survey's chart and tallies"
  expect broken_by_miscount(_ => {}) == ""
  expect broken_by_miscount(db => ballot_box.add(edit db, "s", "web", [4, 2])) == rule
  expect broken_by_miscount(db => db.tallies.remove(("s", "web"))) == rule
  expect broken_by_miscount(db => db.seats.remove(("s", "ann"))) == rule

  on_top = Unit { id: "web", name: "Web", above: [] }
  expect broken_by_miscount(db => db.charts.put("s", [on_top])) == rule
}

// ## The rows that go with each stage

fn with_draft() -> State {
  var db = with_chart()
  db.surveys.put("s", Survey { plan: spring })
  db
}

fn broken_by_opening(units: List<Unit>?) -> Text {
  broken_by(with_draft(), "admin", db => {
    db.surveys.put("s", Survey { plan: spring, stage: open })
    if units is some(saved) { db.charts.put("s", saved) }
  })
}

test "a survey opens with the chart as it is then" {
  rule = "a survey opens with the chart as it is then"
  [acme, web] = with_chart().outline() else never
  expect broken_by_opening([acme, web]) == ""
  expect broken_by_opening([acme]) == rule
  expect broken_by_opening([acme, Unit { ..web, above: [] }]) == rule
  expect broken_by_opening(none) == "a survey has a chart just when it has been opened"
}

fn broken_by_growing(levels: Int, teams: Int) -> Text {
  broken_by(with_draft(), "admin", db => {
    var parent = Text("web")
    for number in 3..=teams {
      db.teams.put("{number}", Team { name: "Team", parent })
      if number < levels { parent = "{number}" }
    }

    db.surveys.put("s", Survey { plan: spring, stage: open })
    db.charts.put("s", db.outline())
  })
}

test "a survey only opens with a chart that's small enough to count" {
  rule = "a survey only opens with a chart that's small enough to count"
  expect broken_by_growing(levels: 30, teams: 30) == ""
  expect broken_by_growing(levels: 31, teams: 31) == rule
  expect broken_by_growing(levels: 3, teams: 10_000) == ""
  expect broken_by_growing(levels: 3, teams: 10_001) == rule
}

test "a draft has no chart and no seats" {
  expect broken_by(with_draft(), "admin", db => db.charts.put("s", db.outline()))
    == "a survey has a chart just when it has been opened"
  expect broken_by(with_draft(), "admin", db => mark_ann(edit db, false))
    == "people are only asked while a survey is open, and stay in their teams"
}

// Closes the survey after Ann's reply, and then makes an edit in the same change.
fn broken_by_closing(make_edit: fn(edit State)) -> Text {
  var before = with_survey(open)
  reply_as_ann(edit before)
  broken_by(before, "admin", db => {
    close(edit db)
    make_edit(edit db)
  })
}

test "closing leaves a report, and no tallies" {
  expect broken_by_closing(_ => {}) == ""
  expect broken_by_closing(db => db.reports.remove("s"))
    == "a survey has a report just when it's closed"
  expect broken_by_closing(db => ballot_box.add(edit db, "s", "web", [4, none]))
    == "only an open survey has tallies"
}

type Leftover = nothing | chart | report | seat

fn broken_by_deleting(left: Leftover) -> Text {
  broken_by(with_survey(closed), "admin", db => {
    db.surveys.remove("s")
    if left is not :chart { db.charts.remove("s") }
    if left is not :report { db.reports.remove("s") }
    if left is not :seat { db.seats.remove(("s", "ann")) }
  })
}

test broken_by_deleting {
  :nothing => ""
  :chart   => "a survey has a chart just when it has been opened"
  :report  => "a survey has a report just when it's closed"
  :seat    => "nobody is asked a draft or a deleted survey"
}
