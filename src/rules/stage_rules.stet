// How a survey goes from stage to stage, and what's fixed as it opens.
import server/saved_state { Tx }
import ../chart
import ../state { State }

pub fn enforce(before: State, after: State, edit tx: Tx) {
  kept_order = tx.keeps_rule(
    "a survey never goes back, and is fixed once it's open",
    stages_go_forward(before, after) and charts_stay_fixed(before, after),
  )
  proved require kept_order

  kept_copy =
    tx.keeps_rule("a survey opens with the chart as it is then", charts_are_todays(before, after))
  proved require kept_copy

  kept_size = tx.keeps_rule(
    "a survey only opens with a chart that's small enough to count",
    charts_can_be_counted(before, after),
  )
  proved require kept_size
}

fn stages_go_forward(before: State, after: State) -> Bool {
  after.surveys.all_changes(before.surveys, (_, was, now) => match (was?.stage, now?.stage) {
    (none | some(:draft), some(:draft)) | (some(:draft | :closed(_)), none) => true
    (some(:draft), some(:open(_))) | (some(:open(_)), some(:open(_) | :closed(_))) =>
      was?.plan == now?.plan
    else => false
  })
}

// A chart is saved as its survey opens, and only goes when that's deleted.
fn charts_stay_fixed(before: State, after: State) -> Bool {
  after.charts.all_changes(
    before.charts,
    (id, _, _) => before.stage_of(id) == :draft or not after.surveys.has(id),
  )
}

fn charts_are_todays(before: State, after: State) -> Bool {
  after.charts.all_changes(
    before.charts,
    (_, _, saved) => saved is none or saved == after.outline(),
  )
}

fn charts_can_be_counted(before: State, after: State) -> Bool {
  after.charts.all_changes(before.charts, (_, _, saved) => {
    units = saved else return true
    chart.can_be_counted(units)
  })
}
