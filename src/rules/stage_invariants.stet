// Which rows a survey has at each stage, whoever saved them. Each invariant can be broken by a
// change to the survey or by one to the rows, so it looks at both.
import server/saved_state { Checks }
import ../state { State }
import ../survey { Stage }

pub fn enforce(before: State, after: State, edit checks: Checks) {
  kept_reports = checks.keeps_rule(
    "a survey has a report just when it's closed",
    reports_match_stages(before, after),
  )
  proved require kept_reports

  kept_tallies =
    checks.keeps_rule("only an open survey has tallies", tallies_match_stages(before, after))
  proved require kept_tallies

  kept_charts = checks.keeps_rule(
    "a survey has a chart just when it has been opened",
    charts_match_stages(before, after),
  )
  proved require kept_charts

  kept_seats = checks.keeps_rule(
    "nobody is asked a draft or a deleted survey",
    seats_match_stages(before, after),
  )
  proved require kept_seats
}

fn reports_match_stages(before: State, after: State) -> Bool {
  after.surveys.all_changes(before.surveys, (id, was, now) => {
    is_closed(was?.stage) == is_closed(now?.stage) or after.reports.has(id) == is_closed(now?.stage)
  })
    and after.reports.all_changes(before.reports, (id, _, _) => {
      after.reports.has(id) == is_closed(after.stage_of(id))
    })
}

fn tallies_match_stages(before: State, after: State) -> Bool {
  after.surveys.all_changes(before.surveys, (id, was, now) => {
    not is_open(was?.stage) or is_open(now?.stage) or after.tallies.count_under(id) == 0
  })
    and after.tallies.all_changes(before.tallies, ((id, _), _, row) => {
      row is none or is_open(after.stage_of(id))
    })
}

fn charts_match_stages(before: State, after: State) -> Bool {
  after.surveys.all_changes(before.surveys, (id, was, now) => {
    has_opened(was?.stage) == has_opened(now?.stage)
      or after.charts.has(id) == has_opened(now?.stage)
  })
    and after.charts.all_changes(before.charts, (id, _, _) => {
      after.charts.has(id) == has_opened(after.stage_of(id))
    })
}

fn seats_match_stages(before: State, after: State) -> Bool {
  after.surveys.all_changes(before.surveys, (id, was, now) => {
    not has_opened(was?.stage) or has_opened(now?.stage) or after.seats.count_under(id) == 0
  })
    and after.seats.all_changes(before.seats, ((id, _), _, seat) => {
      seat is none or has_opened(after.stage_of(id))
    })
}

fn is_open(stage: Stage?) -> Bool { stage is some(:open(_)) }

fn is_closed(stage: Stage?) -> Bool { stage is some(:closed(_)) }

fn has_opened(stage: Stage?) -> Bool { is_open(stage) or is_closed(stage) }
