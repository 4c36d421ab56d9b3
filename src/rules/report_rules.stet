// When a report is written, and what it may say.
import server/private_rows { Reader }
import server/saved_state { Tx }
import ../audit
import ../ballot_box
import ../state { State }
import ../tally { Tally }

pub fn enforce(before: State, after: State, edit tx: Tx, reader: Reader) {
  kept_reports = tx.keeps_rule(
    "a report is written at closing, and never changes",
    reports_stay_fixed(before, after),
  )
  proved require kept_reports

  tx.guard_rule(
    "no figure or remainder covers too few people",
    reports_pass_audit(before, after, reader),
  )
  tx.guard_rule(
    "a report is true to its survey's chart and tallies",
    reports_follow_replies(before, after, reader),
  )
}

fn reports_stay_fixed(before: State, after: State) -> Bool {
  after.reports.all_changes(before.reports, (id, _, new_row) => {
    if new_row is none { return not after.surveys.has(id) }
    before.stage_of(id) is some(:open(_)) and after.stage_of(id) is some(:closed(_))
  })
}

fn reports_pass_audit(before: State, after: State, reader: Reader) -> Bool {
  after.reports.all_changes(before.reports, (id, _, new_row) => {
    stored = new_row else return true
    stored.read(reader) is some(rows)
      and after.surveys.get(id) is some(closed)
      and audit.hides_small_groups(rows, closed.plan.minimum)
  })
}

fn reports_follow_replies(before: State, after: State, reader: Reader) -> Bool {
  after.reports.all_changes(before.reports, (id, _, new_row) => {
    stored = new_row else return true
    rows = stored.read(reader) else return false
    plan = after.surveys.get(id)?.plan else return false
    teams_asked = Set.of(after.seats.all().under(id).map(row => row.value().team))
    var tallies = Map<Text, List<Tally>>()
    for key, own in before.tallies.all().under(id).to_map() {
      tallies[key.1] = own.read(reader) else return false
    }

    audit.follows_chart(rows, after.chart_of(id), teams_asked)
      and audit.follows_tallies(rows, tallies, plan.questions.size, plan.minimum)
  })
}

// ## Only proved
// `State.rules` requires these of every change. The audit checks the same as the server runs, so
// the two would have to be wrong together.

// However a survey closes, its report is all that `report.write` claims.
pub spec fn closings_are_counted(before: State, after: State) -> Bool {
  every id: Text {
    if before.surveys.row(id)?.stage is some(:open(_))
        and after.surveys.row(id) is some(now)
        and now.stage is :closed(_) {
      ballot_box.has_counted(before, after, id, now.plan)
    }
  }
}

// Who may see a row goes by its `above` list, so that has to be the saved chart's.
pub spec fn reports_keep_to_charts(before: State, after: State) -> Bool {
  every id: Text {
    if before.reports.row(id) is none and ballot_box.contents(after.reports.row(id)) is some(rows) {
      every row in rows { after.charts.row(id) is some(units) and units.has(row.unit) }
    }
  }
}
