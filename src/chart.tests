import ./helpers { teams_of }

test "an outline has each team after its parent, and neighbors in order of name" {
  teams =
    teams_of([("web", "Tech"), ("Tech", "Acme"), ("Acme", ""), ("sales", "Acme"), ("Zoo", "Acme")])
  lines = outline(teams).map(unit => (unit.above + [copy unit.id]).join("/"))
  expect lines == ["Acme", "Acme/sales", "Acme/Tech", "Acme/Tech/web", "Acme/Zoo"]
}

test "a loop, a missing parent or a second top isn't one tree" {
  expect is_one_tree(Map()) and is_one_tree(teams_of([("a", ""), ("b", "a")]))
  expect not is_one_tree(teams_of([("a", ""), ("b", "c"), ("c", "b")]))
  expect not is_one_tree(teams_of([("a", ""), ("b", each("b", "gone", ""))]))
}

test "a list holds together only if each team comes once, after its parent and under its path" {
  units = outline(teams_of([("a", ""), ("b", "a"), ("c", "b")]))
  expect holds_together(units) and holds_together([])
  expect not holds_together(units.reversed())
  expect not holds_together(units + [copy units[2]])
  expect not holds_together(units[..2] + [Unit { ..units[2], above: ["b"] }])
}
