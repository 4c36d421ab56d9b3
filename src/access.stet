// What an employee or a manager may see and do. Their queries and mutations get rows from these
// functions, and don't test the user themselves. An administrator's take `Staff`.
import calls
import server/backend { User }
import server/private_rows
import ./ballot_box
import ./chart { Unit }
import ./report { TeamFigures }
import ./state { State }
import ./survey { Seat, Survey }

// A survey that the user was asked, and their own place in it.
pub data Asked { id: Text, survey: Survey, seat: Seat }

// The newest come first.
pub fn surveys_asked(db: State, user: User) -> List<Asked> {
  db.surveys.all().reversed().keys().filter_map(id => find_asked(db, user, id))
}

pub fn survey_asked(db: State, user: User, id: Str) -> Asked {
  find_asked(db, user, id) else fail calls.not_found("You haven't been asked to take this survey.")
}

fn find_asked(db: State, user: User, id: Str) -> Asked? {
  Asked { id, seat: try db.seats.get((id, user.id)), survey: try db.surveys.get(id) }
}

// The rows of a closed survey's report that were in the user's branches, and still are.
pub fn branch_figures(
  db: State,
  user_id: Str,
  today: Set<Text>,
  survey_id: Str,
) -> List<TeamFigures> {
  proved require is_todays_branch(today, db, user_id)

  claim every row in result { is_in_branch(db, user_id, row.unit) }
  claim if db.reports.row(survey_id) is none { result.is_empty() }
  claim if ballot_box.contents(db.reports.row(survey_id)) is some(rows) {
    result == rows.filter(row => is_in_branch(db, user_id, row.unit))
  }

  claim result == branch_of(db, user_id, survey_id)

  // Whatever an old chart says, nobody gets a team that today's has outside their branch.
  claim every row in result {
    every team in db.outline() {
      if team.id == row.unit.id {
        manages(db, user_id, team.id) or any id in team.above { manages(db, user_id, id) }
      }
    }
  }

  if today.is_empty() { return [] }
  stored = db.reports.get(survey_id) else return []
  rows = stored.read(private_rows.read_as(stored.owner)) else panic("its owner can read it")
  rows.filter(row => {
    successor(db, row.unit) is some(id) and today.has(id) and is_led_by(db, user_id, row.unit)
  })
}

// This walks the whole chart, so call it once for all the surveys in a query.
pub fn todays_branch(db: State, user_id: Str) -> Set<Text> {
  claim is_todays_branch(result, db, user_id)

  if db.teams_managed_by(user_id).is_empty() { return Set() }  // Most people manage nothing.
  Set.of(db.outline().filter(unit => is_led_by(db, user_id, unit)).map(unit => copy unit.id))
}

// The team itself, or if it has been deleted, the nearest one above it that hasn't.
fn successor(db: State, unit: Unit) -> Text? { unit.path().last_where(id => db.teams.has(id)) }

fn is_led_by(db: State, user_id: Str, unit: Unit) -> Bool {
  claim result == oversees(db, user_id, unit)

  unit.path().any(id => is_manager(db, user_id, id))
}

fn is_manager(db: State, user_id: Str, team_id: Str) -> Bool {
  db.teams.get(team_id)?.managers.has(user_id) == true
}

pub spec fn branch_of(db: State, user_id: Str, id: Str) -> [TeamFigures] {
  opaque

  rows = ballot_box.contents(db.reports.row(id)) else return []
  rows.filter(row => is_in_branch(db, user_id, row.unit))
}

spec fn is_in_branch(db: State, user_id: Str, unit: Unit) -> Bool {
  oversees(db, user_id, unit)
    and successor(db, unit) is some(id)
    and oversees_today(db, user_id, id)
}

pub spec fn is_todays_branch(teams: Set<Text>, db: State, user_id: Str) -> Bool {
  every id: Text { teams.has(id) == oversees_today(db, user_id, id) }
}

spec fn oversees_today(db: State, user_id: Str, team_id: Str) -> Bool {
  any unit in db.outline() { unit.id == team_id and oversees(db, user_id, unit) }
}

spec fn oversees(db: State, user_id: Str, unit: Unit) -> Bool {
  manages(db, user_id, unit.id) or any id in unit.above { manages(db, user_id, id) }
}

spec fn manages(db: State, user_id: Str, team_id: Str) -> Bool {
  db.teams.row(team_id) is some(team) and any manager in team.managers { manager == user_id }
}
