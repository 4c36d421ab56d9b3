// The only code that can read an open survey's totals, apart from the rules. It returns none of
// them. main.stet has the claims that keep other code out, and says where they stop.
import server/private_rows { Private }
import ./report
import ./roll
import ./state { State }
import ./survey { Plan }
import ./tally { Rating, Tally }

// Tallies and reports belong to no person.
pub const owner = "ballot box"

pub fn add(edit db: State, survey_id: Str, team: Str, ratings: [Rating?]) {
  claim has_added(old db, db, survey_id, team, ratings)

  var tallies = List.filled(ratings.size, Tally {})
  if db.tallies.get((survey_id, team)) is some(stored) {
    tallies = stored.read(private_rows.read_as(owner)) else panic("every tally has that owner")
  }

  db.tallies.put((survey_id, team), Private(owner, tally.with_reply(tallies, ratings)))
}

// Replaces a survey's tallies with its report. The totals behind a withheld figure are then gone.
pub fn count(edit db: State, survey_id: Str, plan: Plan) {
  claim has_counted(old db, db, survey_id, plan)
  claim db.tallies.count_in(:under(survey_id)) == 0

  rows = report.write(
    roll.teams_asked(db, survey_id),
    tallies_of(db, survey_id),
    plan.questions.size,
    plan.minimum,
  )
  db.reports.put(survey_id, Private(owner, rows))
  for key in db.tallies.keys_in(:under(survey_id)) { db.tallies.remove(key) }
  prove every team: Text { db.tallies.row((survey_id, team)) is none }
}

fn tallies_of(db: State, survey_id: Str) -> Map<Text, List<Tally>> {
  claim every team: Text {
    result.get(team) == contents(db.tallies.row((survey_id, team)))
  }

  reader = private_rows.read_as(owner)
  var tallies = Map<Text, List<Tally>>()
  rows = db.tallies.all().under(survey_id).to_map()
  for key, stored in rows {
    invariant every team: Text {
      tallies.get(team)
        == if _rest.has((survey_id, team)) { none } else { contents(rows.get((survey_id, team))) }
    }

    tallies[key.1] = stored.read(reader) else panic("every tally has that owner")
  }

  tallies
}

// ## What the claims mean

// The team's tallies have grown by just these ratings.
pub spec fn has_added(
  before: State,
  after: State,
  survey_id: Str,
  team: Str,
  ratings: [Rating?],
) -> Bool {
  was = contents(before.tallies.row((survey_id, team))) else ratings.map(_ => Tally {})
  contents(after.tallies.row((survey_id, team))) is some(now)
    and tally.adds_ratings(was, now, ratings)
}

// The survey now has the report of the teams and tallies that it had before.
pub spec fn has_counted(before: State, after: State, survey_id: Str, plan: Plan) -> Bool {
  contents(after.reports.row(survey_id)) is some(rows)
    and report.is_report_of(
      rows,
      roll.teams_asked(before, survey_id),
      tallies_of(before, survey_id),
      plan.questions.size,
      plan.minimum,
    )
}

pub spec fn contents<T>(row: Private<List<T>>?) -> [T]? {
  stored = try row
  stored.read(private_rows.read_as(stored.owner))
}
