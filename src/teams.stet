// The administrator's view of the chart, and their changes to it.
import server/backend { Staff }
import ./state { State }

export query names(_: Staff, db: State) -> List<Text> {
  db.teams.all().map(row => Text(row.value().name))
}
