// The only code that can look at an open survey's totals, apart from the rules. It returns none of
// them, so no query can show one. main.stet has the claim that makes that so.
import server/private_rows { Private }
import ./report
import ./roll
import ./state { State }
import ./survey { Plan }
import ./tally { Rating, Tally }

// Tallies and reports belong to no person.
pub const owner = "ballot box"

pub fn add(edit db: State, survey_id: Str, team: Str, ratings: [Rating?]) {
  var tallies = List.filled(ratings.size, Tally {})
  if db.tallies.get((survey_id, team)) is some(stored) {
    tallies = stored.read(private_rows.read_as(owner)) else panic("every tally has that owner")
  }

  db.tallies.put((survey_id, team), Private(owner, tally.with_reply(tallies, ratings)))
}

// Replaces a survey's tallies with its report. The totals behind a withheld figure are then gone.
pub fn count(edit db: State, survey_id: Str, plan: Plan) {
  claim db.tallies.count_in(:under(survey_id)) == 0

  rows = report.write(
    roll.teams_asked(db, survey_id),
    tallies_of(db, survey_id),
    plan.questions.size,
    plan.minimum,
  )
  db.reports.put(survey_id, Private(owner, rows))
  for key in db.tallies.keys_in(:under(survey_id)) { db.tallies.remove(key) }
  prove every team: Text { db.tallies.row((survey_id, team)) is none }
}

fn tallies_of(db: State, survey_id: Str) -> Map<Text, List<Tally>> {
  reader = private_rows.read_as(owner)
  var tallies = Map<Text, List<Tally>>()
  for key, stored in db.tallies.all().under(survey_id).to_map() {
    tallies[key.1] = stored.read(reader) else panic("every tally has that owner")
  }

  tallies
}
