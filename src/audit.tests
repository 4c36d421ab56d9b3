// Each spoiled report here hides its small groups, so only its sources show that it's wrong.
import ./report { Figure, acme, tallies_of }

fn tallies() -> Map<Text, List<Tally>> {
  Map.of(
    [("Legal", 2, 2), ("Sales", 4, 20), ("Apps", 3, 9), ("Web", 5, 17)],
    ((team, replies, points)) => (Text(team), tallies_of([(replies, points)])),
  )
}

// Tech's average is 3.25.
const fair: List<Figure> = [
  :published(3.4, 14), :too_few, :shielding, :published(3.3, 8), :published(3.0, 3),
  :published(3.4, 5),
]

fn rows_with(changes: [(Str, Figure)]) -> List<TeamFigures> {
  units = acme()
  List.filled_by(units.size, at => TeamFigures {
    unit: units[at],
    figures: [changes.first_where(it => it.0 == units[at].id).map(it => it.1) else fair[at]],
  })
}

fn passes_with(changes: [(Str, Figure)]) -> Bool {
  rows = rows_with(changes)
  expect hides_small_groups(rows, 3)
  follows_tallies(rows, tallies(), 1, 3)
}

test "the audit finds a count or an average that isn't the tallies'" {
  expect passes_with([])
  expect not passes_with([("Acme", :published(3.4, 15))])
  expect not passes_with([("Tech", :published(each(3.2, 3.4), 8))])
  expect not passes_with([("Legal", :published(1.0, 3))])
}

test "the audit finds a figure that's withheld without need, or for the wrong reason" {
  expect not passes_with([("Legal", :shielding)])
  expect not passes_with([("Sales", :too_few)])
  expect not passes_with([(each("Acme", "Tech", "Apps"), :shielding)])

  withheld = each(Figure.too_few, Figure.shielding)
  expect not passes_with(["Acme", "Sales", "Tech", "Apps", "Web"].map(team => (team, withheld)))
}

test "the audit finds a tally or a question that was left out" {
  var more = tallies()
  more["Lab"] = tallies_of([(3, 3)])
  expect not follows_tallies(rows_with([]), more, 1, 3)

  var rows = rows_with([])
  rows[5].figures.clear()
  expect not follows_tallies(rows, tallies(), 1, 3)
}

test "the audit finds a team that's missing, unasked or under the wrong parent" {
  asked = Set.of(tallies().keys())
  var rows = rows_with([])
  expect follows_chart(rows, acme(), asked)
  expect not follows_chart(rows[..5], acme(), asked)
  expect not follows_chart(rows, acme(), Set.of(tallies().keys()[1..]))

  rows[1].unit.above = ["Acme", "Sales"]
  expect hides_small_groups(rows, 3) and not follows_chart(rows, acme(), asked)
}
