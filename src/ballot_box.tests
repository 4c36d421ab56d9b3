import ./chart { Unit }
import ./helpers { spring }
import ./survey { Seat }

test "counting one survey removes its tallies, and leaves another's" {
  var db = State {}
  for id in ["s", "s2"] {
    db.charts.put(id, [Unit { id: "acme", name: "Acme", above: [] }])
    db.seats.put((id, "ann"), Seat { team: "acme", has_replied: true })
    add(edit db, id, "acme", [4, none])
  }

  count(edit db, "s", spring)
  expect db.tallies.all().keys() == [("s2", "acme")] and db.reports.all().keys() == ["s"]
}
