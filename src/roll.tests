import ./helpers { teams_of }

test "a team that's newer than the survey counts toward the nearest older one" {
  at_opening = chart.outline(teams_of([("Acme", ""), ("Tech", "Acme")]))
  today =
    chart.outline(teams_of([("Acme", ""), ("Tech", "Acme"), ("Web", "Tech"), ("Apps", "Web")]))
  expect nearest_teams(today, at_opening).values() == ["Acme", "Tech", "Tech", "Tech"]
  expect nearest_teams(chart.outline(teams_of([("New top", "")])), at_opening).values() == ["Acme"]
}
