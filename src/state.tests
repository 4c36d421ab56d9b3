// These tests break each rule in `State.rules` on purpose. The mutations never do, so nothing else
// would notice if a rule were weakened or removed.

import ./surveys { spring }

// Returns the rule that `user_id` would break by this edit, or "" if it's allowed. Only the user
// "admin" is an administrator.
fn broken_by(before: State, user_id: Str, make_edit: fn(edit State)) -> Text {
  role = if user_id == "admin" { Role.admin } else { Role.employee }
  var after = copy before, tx = saved_state.fake_tx(user_id, Moment.epoch(), role.rank())
  make_edit(edit after)
  saved_state.run_rules(before, after, edit tx)
  if tx.broken_rule is some(rule) { "{rule}" } else { "" }
}

test "only an administrator changes the chart" {
  rule = "only an administrator changes the chart"
  acme = Team { name: "Acme", parent: none }
  expect broken_by(State {}, "admin", db => db.teams.put("acme", acme)) == ""
  expect broken_by(State {}, "ann", db => db.teams.put("acme", acme)) == rule
  expect broken_by(State {}, "ann", db => db.names.put("ann", "Bo")) == rule
}

// Ann is in Web, which is under Acme.
fn with_chart() -> State {
  var db = State {}
  db.teams.put("acme", Team { name: "Acme", parent: none })
  db.teams.put("web", Team { name: "Web", parent: "acme" })
  db.placements.put("ann", "web")
  db
}

test "only an administrator places people, and only in a team that exists" {
  expect broken_by(with_chart(), "admin", db => db.placements.put("ann", "acme")) == ""
  expect broken_by(with_chart(), "ann", db => db.placements.put("ann", "acme"))
    == "only an administrator changes the chart"

  rule = "everyone's team exists"
  expect broken_by(with_chart(), "admin", db => db.placements.put("ann", "gone")) == rule
  expect broken_by(with_chart(), "admin", db => db.teams.remove("web")) == rule
}

test "the teams form one tree" {
  looped = Team { name: "Acme", parent: "web" }
  expect broken_by(with_chart(), "admin", db => db.teams.put("acme", looped))
    == "the teams form one tree"
}

test "only an administrator changes a survey" {
  draft = Survey { plan: spring }
  expect broken_by(State {}, "admin", db => db.surveys.put("s", draft)) == ""
  expect broken_by(State {}, "ann", db => db.surveys.put("s", draft))
    == "only an administrator changes a survey"
}
