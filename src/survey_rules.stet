// How a survey's rows may change. `State.rules` holds every change to these.
import server/private_rows { Reader }
import ./audit
import ./ballot_box
import ./chart
import ./namesakes
import ./state { State }
import ./survey { Seat }
import ./tally { Tally }

// Without an administrator, a survey can only close at its deadline, and nobody is added or moved.
pub fn needs_no_admin(before: State, after: State, now: Moment) -> Bool {
  only_closes = after.surveys.all_changes(before.surveys, (_, old_row, new_row) => {
    old_row?.stage is some(:open(some(deadline)))
      and deadline <= now
      and new_row?.stage is some(:closed(_))
  })

  only_closes
    and after.seats.all_changes(
      before.seats,
      (_, old_seat, new_seat) => old_seat?.team == new_seat?.team,
    )
}

pub fn stages_go_forward(before: State, after: State) -> Bool {
  after.surveys.all_changes(before.surveys, (_, was, now) => match (was?.stage, now?.stage) {
    (none | some(:draft), some(:draft)) | (some(:draft | :closed(_)), none) => true
    (some(:draft), some(:open(_))) | (some(:open(_)), some(:open(_) | :closed(_))) =>
      was?.plan == now?.plan
    else => false
  })
}

// A chart is saved as its survey opens, and only goes when that's deleted.
pub fn charts_stay_fixed(before: State, after: State) -> Bool {
  after.charts.all_changes(
    before.charts,
    (id, _, _) => before.stage_of(id) == :draft or not after.surveys.has(id),
  )
}

pub fn charts_are_todays(before: State, after: State) -> Bool {
  after.charts.all_changes(
    before.charts,
    (_, _, saved) => saved is none or saved == after.outline(),
  )
}

pub fn charts_can_be_counted(before: State, after: State) -> Bool {
  after.charts.all_changes(before.charts, (_, _, saved) => {
    units = saved else return true
    chart.can_be_counted(units)
  })
}

pub fn each_replies_once(before: State, after: State, user_id: Str, now: Moment) -> Bool {
  after.seats.all_changes(before.seats, ((id, person), old_seat, new_seat) => {
    asked = after.surveys.get(id) else return new_seat is none
    if old_seat?.has_replied == true { return false }
    new_seat?.has_replied != true
      or (person == user_id and asked.takes_replies(now) and old_seat?.team == new_seat?.team)
  })
}

// Nobody is asked or let off unless the survey is open, and nobody changes teams within it.
pub fn seats_stay_put(before: State, after: State) -> Bool {
  after.seats.all_changes(before.seats, ((id, _), old_seat, new_seat) => {
    if old_seat is some(was) and new_seat is some(now) { return was.team == now.team }
    after.stage_of(id) is none | some(:open(_))
  })
}

// Someone who was asked and has left the chart may be back with a new account, and could then reply
// twice. So nobody of their name is added.
pub spec fn nobody_is_asked_again(before: State, after: State) -> Bool {
  every added, _ in after.seats.contents() {
    every asked, _ in before.seats.contents() {
      if before.seats.row(added) is none
          and asked.0 == added.0
          and after.placements.row(asked.1) is none
          and namesakes.name_key(after.names.row(asked.1)) returns some(name)
          and namesakes.name_key(after.names.row(added.1)) returns some(new_name) {
        new_name != name
      }
    }
  }
}

// Whoever is marked as having replied has added at least one rating to their team's tallies.
pub fn replies_reach_tallies(before: State, after: State, reader: Reader) -> Bool {
  after.seats.all_changes(before.seats, ((id, _), _, new_seat) => {
    some(Seat { team, has_replied: true }) = new_seat else return true
    stored = after.tallies.get((id, team)) else return false
    now = stored.read(reader) else return false
    old_row = before.tallies.get((id, team))
    was = old_row?.read(reader) else List.filled(now.size, Tally {})
    now.size == after.surveys.get(id)?.plan.questions.size and was != now
  })
}

// A tally may also be removed, as its survey closes.
pub fn tallies_follow_replies(before: State, after: State, user_id: Str, reader: Reader) -> Bool {
  after.tallies.all_changes(before.tallies, ((id, team), old_row, new_row) => {
    stored = new_row else return after.stage_of(id) is some(:closed(_))
    new_tallies = stored.read(reader) else return false
    old_tallies = old_row?.read(reader) else List.filled(new_tallies.size, Tally {})
    seat = before.seats.get((id, user_id)) else return false
    is_replying = not seat.has_replied and after.seats.get((id, user_id))?.has_replied == true
    is_replying and seat.team == team and is_one_reply_more(old_tallies, new_tallies)
  })
}

fn is_one_reply_more(was: [Tally], now: [Tally]) -> Bool {
  if was.size != now.size { return false }
  for at in 0..now.size {
    added = (now[at].replies - was[at].replies, now[at].points - was[at].points)
    if added is not ((0, 0) | (1, 1..=5)) { return false }
  }

  true
}

pub fn reports_stay_fixed(before: State, after: State) -> Bool {
  after.reports.all_changes(before.reports, (id, _, new_row) => {
    if new_row is none { return not after.surveys.has(id) }
    before.stage_of(id) is some(:open(_)) and after.stage_of(id) is some(:closed(_))
  })
}

pub spec fn closings_are_counted(before: State, after: State) -> Bool {
  every id: Text {
    if before.surveys.row(id)?.stage is some(:open(_))
        and after.surveys.row(id) is some(now)
        and now.stage is :closed(_) {
      ballot_box.has_counted(before, after, id, now.plan)
    }
  }
}

// Who may see a row goes by its `above` list, so that has to be the saved chart's.
pub spec fn reports_keep_to_charts(before: State, after: State) -> Bool {
  every id: Text {
    if before.reports.row(id) is none and ballot_box.contents(after.reports.row(id)) is some(rows) {
      every row in rows { after.charts.row(id) is some(units) and units.has(row.unit) }
    }
  }
}

pub fn reports_pass_audit(before: State, after: State, reader: Reader) -> Bool {
  after.reports.all_changes(before.reports, (id, _, new_row) => {
    stored = new_row else return true
    stored.read(reader) is some(rows)
      and after.surveys.get(id) is some(closed)
      and audit.hides_small_groups(rows, closed.plan.minimum)
  })
}

pub fn reports_follow_replies(before: State, after: State, reader: Reader) -> Bool {
  after.reports.all_changes(before.reports, (id, _, new_row) => {
    stored = new_row else return true
    rows = stored.read(reader) else return false
    plan = after.surveys.get(id)?.plan else return false
    teams_asked = Set.of(after.seats.all().under(id).map(row => row.value().team))
    var tallies = Map<Text, List<Tally>>()
    for key, own in before.tallies.all().under(id).to_map() {
      tallies[key.1] = own.read(reader) else return false
    }

    audit.follows_chart(rows, after.chart_of(id), teams_asked)
      and audit.follows_tallies(rows, tallies, plan.questions.size, plan.minimum)
  })
}
