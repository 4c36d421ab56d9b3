// What only an administrator may change.
import server/saved_state { Tx }
import ../roles { Role }
import ../state { State }

pub fn enforce(before: State, after: State, edit tx: Tx) {
  is_admin = tx.role >= Role.admin.rank()

  // A proof can't tell that the first administrator is added by a change of their own.
  is_same_names = after.names.all_changes(before.names, (_, _, _) => false)
  tx.guard_rule("only an administrator names people", is_admin or is_same_names)

  is_same_chart = after.teams.all_changes(before.teams, (_, _, _) => false)
    and after.placements.all_changes(before.placements, (_, _, _) => false)
  kept_chart = tx.keeps_rule("only an administrator changes the chart", is_admin or is_same_chart)
  proved require kept_chart

  kept_surveys = tx.keeps_rule(
    "only an administrator changes a survey",
    is_admin or needs_no_admin(before, after, tx.now),
  )
  proved require kept_surveys
}

// Without an administrator, a survey can only close at its deadline, and nobody is added or moved.
fn needs_no_admin(before: State, after: State, now: Moment) -> Bool {
  only_closes = after.surveys.all_changes(before.surveys, (_, old_row, new_row) => {
    old_row?.stage is some(:open(some(deadline)))
      and deadline <= now
      and new_row?.stage is some(:closed(_))
  })

  only_closes
    and after.seats.all_changes(
      before.seats,
      (_, old_seat, new_seat) => old_seat?.team == new_seat?.team,
    )
}
