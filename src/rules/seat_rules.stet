// Who is asked a survey, and who is marked as having replied.
import server/saved_state { Tx }
import ../namesakes
import ../state { State }

pub fn enforce(before: State, after: State, edit tx: Tx) {
  kept_once = tx.keeps_rule(
    "each person replies once, for themselves, while the survey is open",
    each_replies_once(before, after, tx.user_id, tx.now),
  )
  proved require kept_once

  kept_seats = tx.keeps_rule(
    "people are only asked while a survey is open, and stay in their teams",
    seats_stay_put(before, after),
  )
  proved require kept_seats
}

fn each_replies_once(before: State, after: State, user_id: Str, now: Moment) -> Bool {
  after.seats.all_changes(before.seats, ((id, person), old_seat, new_seat) => {
    asked = after.surveys.get(id) else return new_seat is none
    if old_seat?.has_replied == true { return false }
    new_seat?.has_replied != true
      or (person == user_id and asked.takes_replies(now) and old_seat?.team == new_seat?.team)
  })
}

// Nobody is asked or let off unless the survey is open, and nobody changes teams within it.
fn seats_stay_put(before: State, after: State) -> Bool {
  after.seats.all_changes(before.seats, ((id, _), old_seat, new_seat) => {
    if old_seat is some(was) and new_seat is some(now) { return was.team == now.team }
    after.stage_of(id) is none | some(:open(_))
  })
}

// ## Only proved
// `State.rules` requires this of every change. It would be too slow to run, since it compares every
// pair of seats.

// Someone who was asked and has left the chart may be back with a new account, and could then reply
// twice. So nobody of their name is added.
pub spec fn nobody_is_asked_again(before: State, after: State) -> Bool {
  every added, _ in after.seats.contents() {
    every asked, _ in before.seats.contents() {
      if before.seats.row(added) is none
          and asked.0 == added.0
          and after.placements.row(asked.1) is none
          and namesakes.name_key(after.names.row(asked.1)) returns some(name)
          and namesakes.name_key(after.names.row(added.1)) returns some(new_name) {
        new_name != name
      }
    }
  }
}
