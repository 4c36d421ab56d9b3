// The tallies grow by just the replies that are sent.
import server/private_rows { Reader }
import server/saved_state { Tx }
import ../state { State }
import ../survey { Seat }
import ../tally { Tally }

pub fn enforce(before: State, after: State, edit tx: Tx, reader: Reader) {
  kept_tallies = tx.keeps_rule(
    "a reply adds at most one rating to each question, in its author's team",
    tallies_follow_replies(before, after, tx.user_id, reader),
  )
  proved require kept_tallies

  kept_replies =
    tx.keeps_rule("every reply is counted", replies_reach_tallies(before, after, reader))
  proved require kept_replies
}

// A tally may also be removed, as its survey closes.
fn tallies_follow_replies(before: State, after: State, user_id: Str, reader: Reader) -> Bool {
  after.tallies.all_changes(before.tallies, ((id, team), old_row, new_row) => {
    stored = new_row else return after.stage_of(id) is some(:closed(_))
    new_tallies = stored.read(reader) else return false
    old_tallies = old_row?.read(reader) else List.filled(new_tallies.size, Tally {})
    seat = before.seats.get((id, user_id)) else return false
    is_replying = not seat.has_replied and after.seats.get((id, user_id))?.has_replied == true
    is_replying and seat.team == team and is_one_reply_more(old_tallies, new_tallies)
  })
}

fn is_one_reply_more(was: [Tally], now: [Tally]) -> Bool {
  if was.size != now.size { return false }
  for at in 0..now.size {
    added = (now[at].replies - was[at].replies, now[at].points - was[at].points)
    if added is not ((0, 0) | (1, 1..=5)) { return false }
  }

  true
}

// Whoever is marked as having replied has added at least one rating to their team's tallies.
fn replies_reach_tallies(before: State, after: State, reader: Reader) -> Bool {
  after.seats.all_changes(before.seats, ((id, _), _, new_seat) => {
    some(Seat { team, has_replied: true }) = new_seat else return true
    stored = after.tallies.get((id, team)) else return false
    now = stored.read(reader) else return false
    old_row = before.tallies.get((id, team))
    was = old_row?.read(reader) else List.filled(now.size, Tally {})
    now.size == after.surveys.get(id)?.plan.questions.size and was != now
  })
}
