// Which rows a survey has at each stage. Each of these can be broken by a change to the survey or
// by one to the rows, so it looks at both.
import ./state { State }
import ./survey { Stage }

pub fn reports_match_stages(before: State, after: State) -> Bool {
  after.surveys.all_changes(before.surveys, (id, was, now) => {
    is_closed(was?.stage) == is_closed(now?.stage) or after.reports.has(id) == is_closed(now?.stage)
  })
    and after.reports.all_changes(before.reports, (id, _, _) => {
      after.reports.has(id) == is_closed(after.stage_of(id))
    })
}

pub fn tallies_match_stages(before: State, after: State) -> Bool {
  after.surveys.all_changes(before.surveys, (id, was, now) => {
    not is_open(was?.stage) or is_open(now?.stage) or after.tallies.count_under(id) == 0
  })
    and after.tallies.all_changes(before.tallies, ((id, _), _, row) => {
      row is none or is_open(after.stage_of(id))
    })
}

pub fn charts_match_stages(before: State, after: State) -> Bool {
  after.surveys.all_changes(before.surveys, (id, was, now) => {
    has_opened(was?.stage) == has_opened(now?.stage)
      or after.charts.has(id) == has_opened(now?.stage)
  })
    and after.charts.all_changes(before.charts, (id, _, _) => {
      after.charts.has(id) == has_opened(after.stage_of(id))
    })
}

pub fn seats_match_stages(before: State, after: State) -> Bool {
  after.surveys.all_changes(before.surveys, (id, was, now) => {
    not has_opened(was?.stage) or has_opened(now?.stage) or after.seats.count_under(id) == 0
  })
    and after.seats.all_changes(before.seats, ((id, _), _, seat) => {
      seat is none or has_opened(after.stage_of(id))
    })
}

fn is_open(stage: Stage?) -> Bool { stage is some(:open(_)) }

fn is_closed(stage: Stage?) -> Bool { stage is some(:closed(_)) }

fn has_opened(stage: Stage?) -> Bool { is_open(stage) or is_closed(stage) }
