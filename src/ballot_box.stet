// The only code that can look at an open survey's totals, apart from the rules. It returns none of
// them, so no query can show one. main.stet has the claim that makes that so.
import server/private_rows { Private }
import ./state { State }
import ./tally { Rating, Tally }

// The totals belong to no person.
pub const owner = "ballot box"

pub fn add(edit db: State, survey_id: Str, team: Str, ratings: [Rating?]) {
  var tallies = List.filled(ratings.size, Tally {})
  if db.tallies.get((survey_id, team)) is some(stored) {
    tallies = stored.read(private_rows.read_as(owner)) else panic("every tally has that owner")
  }

  db.tallies.put((survey_id, team), Private(owner, tally.with_reply(tallies, ratings)))
}
