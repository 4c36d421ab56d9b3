// Who is asked a survey, and which team each of them counts toward.
import server/saved_state { Tx }
import ./chart { Unit }
import ./state { State }
import ./survey { Seat }
import ./survey_mail

// The people on the chart who have no seat in this survey.
pub fn not_yet_asked(db: State, survey_id: Str) -> List<Text> {
  db.placements.all().keys().filter(person => not db.seats.has((survey_id, person)))
}

pub fn ask_everyone(edit db: State, edit tx: Tx, survey_id: Str) {
  survey_mail.queue(edit tx, survey_id, not_yet_asked(db, survey_id))
  counted_in = nearest_teams(db.outline(), db.chart_of(survey_id))
  for person, team in db.placements.all().to_map() {
    invariant every key: (Text, Text) {
      if (old db).seats.row(key) is some(seat) { db.seats.row(key) == seat }
    }

    if db.seats.has((survey_id, person)) { continue }
    db.seats.insert((survey_id, person), Seat { team: counted_in[team] })
  }
}

// For each of today's teams, this gives the nearest one at or above it that the survey's chart has.
fn nearest_teams(today: [Unit], at_opening: [Unit]) -> Map<Text, Text> {
  known = Set.of(at_opening.map(unit => copy unit.id))
  Map.of(today, unit => {
    nearest = unit.path().last_where(id => known.has(id))
    (copy unit.id, Text(nearest else at_opening[0].id))
  })
}

// The survey's chart, without the branches in which nobody was asked.
pub fn teams_asked(db: State, survey_id: Str) -> List<Unit> {
  spec at_opening = db.chart_of(survey_id)
  claim chart.is_outline(result)
  claim every unit in result { at_opening.has(unit) }
  claim every unit in at_opening {
    result.has(unit)
      == any team in at_opening { team.is_within(unit.id) and has_seat(db, survey_id, team.id) }
  }

  units = db.chart_of(survey_id)
  if not chart.holds_together(units) { panic("a survey's chart is an outline") }
  chart.branches_with(units, teams_with_seats(db, survey_id))
}

fn teams_with_seats(db: State, survey_id: Str) -> Set<Text> {
  claim every team: Text { result.has(team) == has_seat(db, survey_id, team) }

  Set.of(db.seats.all().under(survey_id).values().map(seat => copy seat.team))
}

spec fn has_seat(db: State, survey_id: Str, team: Str) -> Bool {
  any key, seat in db.seats.contents() { key.0 == survey_id and seat.team == team }
}

// For someone whose account never came to be used.
pub fn stop_asking(edit db: State, person: Str) {
  for id in db.surveys.all().keys() {
    if db.stage_of(id) is some(:open(_)) and db.seats.get((id, person))?.has_replied == false {
      db.seats.remove((id, person))
    }
  }
}

pub fn clear(edit db: State, survey_id: Str) {
  claim db.seats.count_in(:under(survey_id)) == 0

  for key in db.seats.keys_in(:under(survey_id)) { db.seats.remove(key) }
  prove every person: Text { db.seats.row((survey_id, person)) is none }
}
