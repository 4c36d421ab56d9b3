// A manager's view of the closed surveys.
import calls
import server/backend { User }
import ../share/statements
import ./access
import ./report { Figure, Pooled, TeamFigures }
import ./state { State }
import ./survey { Plan, Stage, Survey }

// `above` stops at the top of the manager's branch, so it has no id from outside.
pub data ResultTeam {
  key id: Text,
  name: Text,
  above: List<Text>,
  figures: List<Figure>,
  everyone_else: List<Pooled>?,
}

// The teams are in the order of an outline, and there's at least one.
pub data Results { key id: Text, plan: Plan, stage: Stage, teams: List<ResultTeam> }

// The newest come first, and each has only the top of each branch.
export query mine(user: User, db: State) -> List<Results> {
  claim succeeds and every found in result { is_theirs(found, db, user.id) }
  claim succeeds and every id, _ in db.surveys.contents() {
    access.branch_of(db, user.id, id).is_empty() or any found in result { found.id == id }
  }

  surveys = db.surveys.all().to_list().reversed()
  prove every id, _ in db.surveys.contents() {
    any row in surveys { row.0 == id }
  }

  today = access.todays_branch(db, user.id)
  each_found = surveys.map(((id, _)) => only_tops(find(db, user.id, today, id)))
  prove every at, row in surveys {
    access.branch_of(db, user.id, row.0).is_empty() or each_found[at]?.id == row.0
  }

  prove every item in each_found {
    if item is some(found) { is_theirs(found, db, user.id) }
  }

  those_found(each_found)
}

fn those_found(take found: List<Results?>) -> List<Results> {
  claim every item in old found {
    item is none or any kept in result { kept.id == item?.id }
  }

  var all = List<Results>()
  for item in take found { all.push(item else continue) }
  all
}

// Each survey is cut down as it's found, since a few large ones would fill a request's memory.
fn only_tops(found: Results?) -> Results? {
  whole = try found
  Results { ..whole, teams: whole.teams.filter(team => team.above.is_empty()) }
}

export query one(user: User, db: State, id: Text) -> Results {
  claim succeeds
    == (db.surveys.row(id) is not none and not access.branch_of(db, user.id, id).is_empty())
  claim if succeeds {
    result.id == id and is_theirs(result, db, user.id) and is_whole(result, db, user.id)
  }

  today = access.todays_branch(db, user.id)
  find(db, user.id, today, id) else fail calls.not_found("There are no results for you here.")
}

// The last survey to close before this one that asked any of the same questions.
export query previous(user: User, db: State, id: Text) -> Results? {
  claim succeeds
    and if result is some(found) {
      is_theirs(found, db, user.id) and is_whole(found, db, user.id)
    }

  today = access.todays_branch(db, user.id)
  current = try find(db, user.id, today, id)
  find(db, user.id, today, try last_before(current, db.surveys.all().to_list()))
}

fn last_before(current: Results, surveys: [(Text, Survey)]) -> Text? {
  :closed(closed_at) = current.stage else return none
  ours = Set.of(current.plan.questions.map(it => statements.key(it.text)))
  var earlier = List<(Moment, Text)>()
  for (other_id, other) in surveys {
    shares_question = other.plan.questions.any(it => ours.has(statements.key(it.text)))
    if shares_question and other.stage is :closed(at) and at < closed_at {
      earlier.push((at, other_id))
    }
  }

  (try earlier.max()).1
}

fn find(db: State, user_id: Str, today: Set<Text>, id: Str) -> Results? {
  proved require access.is_todays_branch(today, db, user_id)
  claim (result is not none)
    == (db.surveys.row(id) is not none and not access.branch_of(db, user_id, id).is_empty())
  claim if result is some(found) {
    found.id == id and is_theirs(found, db, user_id) and is_whole(found, db, user_id)
  }

  results_from(id, db.surveys.get(id), access.branch_figures(db, user_id, today, id))
}

fn results_from(id: Str, saved: Survey?, rows: [TeamFigures]) -> Results? {
  if rows.is_empty() { return none }
  closed = try saved
  Results { id, plan: closed.plan, stage: closed.stage, teams: shown_teams(rows) }
}

fn shown_teams(rows: [TeamFigures]) -> List<ResultTeam> {
  claim result.map(team => team.id) == rows.map(row => row.unit.id)
  claim every team in result { is_from(team, rows) }

  ids = Set.of(rows.map(row => copy row.unit.id))
  parents = teams_above(rows)
  rows.map(row => ResultTeam {
    id: row.unit.id,
    name: row.unit.name,
    above: row.unit.above.filter(id => ids.has(id)),
    figures: row.figures,

    // The teams that were under it may all have left this manager's branch.
    everyone_else: if parents.has(row.unit.id) { row.everyone_else } else { none },
  })
}

fn teams_above(rows: [TeamFigures]) -> Set<Text> {
  claim every id: Text { result.has(id) == has_team_under(id, rows) }

  var ids = Set<Text>()
  for row in rows {
    for id in row.unit.above { ids.add(id) }
  }

  ids
}

// ## What the claims mean

spec fn is_theirs(found: Results, db: State, user_id: Str) -> Bool {
  every team in found.teams { is_from(team, access.branch_of(db, user_id, found.id)) }
}

// The team is in the branch, has the report's figures for it, and names no team from outside.
spec fn is_from(team: ResultTeam, branch: [TeamFigures]) -> Bool {
  (any row in branch {
    row.unit.id == team.id
      and row.unit.name == team.name
      and row.figures == team.figures
      and team.everyone_else
        == if has_team_under(team.id, branch) { row.everyone_else } else { none }
  })
    and every id in team.above {
      any row in branch { row.unit.id == id }
    }
}

spec fn has_team_under(id: Text, branch: [TeamFigures]) -> Bool {
  any row in branch { row.unit.above.has(id) }
}

// No team of theirs is left out, and the questions are that survey's.
spec fn is_whole(found: Results, db: State, user_id: Str) -> Bool {
  found.teams.map(team => team.id)
      == access.branch_of(db, user_id, found.id).map(row => row.unit.id)
    and db.surveys.row(found.id)?.plan == found.plan
}
