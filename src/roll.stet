// Who is asked a survey, and which team each of them counts toward.
import server/saved_state { Tx }
import ./chart { Unit }
import ./namesakes
import ./rules/seat_rules
import ./state { State }
import ./survey { Seat }
import ./survey_mail

// The people who are in a team, and have no seat in a survey. Only the newcomers can be given one.
pub data Unasked { newcomers: Set<Text>, held_back: Set<Text> }

pub fn unasked(db: State, survey_id: Str) -> Unasked {
  claim every person: Text {
    if db.placements.row(person) is none or db.seats.row((survey_id, person)) is not none {
      not result.newcomers.has(person) and not result.held_back.has(person)
    } else {
      result.held_back.has(person) == namesakes.is_held_back(db, survey_id, person)
        and result.newcomers.has(person) != result.held_back.has(person)
    }
  }

  seatless = db.placements.all().keys().filter(person => not db.seats.has((survey_id, person)))
  held_back = namesakes.held_back_among(db, survey_id, seatless)
  Unasked { newcomers: Set.of(seatless.filter(person => not held_back.has(person))), held_back }
}

// As a survey opens, everyone who is in a team is a newcomer.
pub fn ask_newcomers(edit db: State, edit tx: Tx, survey_id: Str) {
  claim if succeeds {
    every person: Text { is_asked(old db, db, survey_id, person) }
  }

  claim seat_rules.nobody_is_asked_again(old db, db)

  newcomers = unasked(db, survey_id).newcomers
  survey_mail.queue(edit tx, survey_id, newcomers.keys())
  counted_in = nearest_teams(db.outline(), db.chart_of(survey_id))
  for person in newcomers {
    invariant every key: (Text, Text) {
      if key.0 == survey_id and newcomers.has(key.1) and not _rest.has(key.1) {
        is_asked(old db, db, survey_id, key.1)
      } else {
        db.seats.row(key) == (old db).seats.row(key)
      }
    }

    team = db.placements.get(person) else panic("a newcomer is in a team")
    db.seats.insert((survey_id, person), Seat { team: counted_in[team] })
  }
}

// For each of today's teams, this gives the nearest one at or above it that the survey's chart has.
fn nearest_teams(today: [Unit], at_opening: [Unit]) -> Map<Text, Text> {
  claim every team, nearest in result { counts_toward(team, nearest, at_opening) }

  known = Set.of(at_opening.map(unit => copy unit.id))
  Map.of(today, unit => {
    nearest = unit.path().last_where(id => known.has(id))
    (copy unit.id, Text(nearest else at_opening[0].id))
  })
}

// The survey's chart, without the branches in which nobody was asked.
pub fn teams_asked(db: State, survey_id: Str) -> List<Unit> {
  spec at_opening = db.chart_of(survey_id)
  claim chart.is_outline(result)
  claim every unit in result { at_opening.has(unit) }
  claim every unit in at_opening {
    result.has(unit)
      == any team in at_opening { team.is_within(unit.id) and has_seat(db, survey_id, team.id) }
  }

  units = db.chart_of(survey_id)
  if not chart.holds_together(units) { panic("a survey's chart is an outline") }
  chart.branches_with(units, teams_with_seats(db, survey_id))
}

fn teams_with_seats(db: State, survey_id: Str) -> Set<Text> {
  claim every team: Text { result.has(team) == has_seat(db, survey_id, team) }

  Set.of(db.seats.all().under(survey_id).values().map(seat => copy seat.team))
}

// For someone whose account never came to be used.
pub fn stop_asking(edit db: State, person: Str) {
  claim only_lets_off(old db, db)

  for id in db.surveys.all().keys() {
    if db.stage_of(id) is some(:open(_)) and db.seats.get((id, person))?.has_replied == false {
      db.seats.remove((id, person))
    }
  }
}

pub fn clear(edit db: State, survey_id: Str) {
  claim db.seats.count_in(:under(survey_id)) == 0

  for key in db.seats.keys_in(:under(survey_id)) { db.seats.remove(key) }
  prove every person: Text { db.seats.row((survey_id, person)) is none }
}

// ## What the claims mean

// The only difference is that some who hadn't replied to an open survey are no longer asked it.
pub spec fn only_lets_off(before: State, after: State) -> Bool {
  every key: (Text, Text) {
    after.seats.row(key) == before.seats.row(key)
      or (after.seats.row(key) is none
        and before.seats.row(key)?.has_replied == false
        and before.surveys.row(key.0)?.stage is some(:open(_)))
  }
}

spec fn has_seat(db: State, survey_id: Str, team: Str) -> Bool {
  any key, seat in db.seats.contents() { key.0 == survey_id and seat.team == team }
}

// Someone who had no seat now has one just if they're in a team, and aren't held back.
spec fn is_asked(before: State, after: State, survey_id: Str, person: Str) -> Bool {
  if before.seats.row((survey_id, person)) is not none { return true }
  seat = after.seats.row((survey_id, person))
  team = before.placements.row(person) else return seat is none
  if namesakes.is_held_back(before, survey_id, person) { return seat is none }
  seat is some(given)
    and not given.has_replied
    and counts_toward(team, given.team, before.chart_of(survey_id))
}

// A team counts toward one on the survey's chart, which is itself if it's there.
spec fn counts_toward(team: Text, counted_in: Text, at_opening: [Unit]) -> Bool {
  chart.lists(at_opening, counted_in) and (counted_in == team or not chart.lists(at_opening, team))
}
