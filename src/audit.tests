// Each spoiled report here hides its small groups, so only its sources show that it's wrong.
import ./report { acme, report_on, tallies_by_team, tallies_of, with_everyone_else }

fn tallies() -> Map<Text, List<Tally>> {
  Map.of(
    [("Legal", 2, 2), ("Sales", 4, 20), ("Apps", 3, 9), ("Web", 5, 17)],
    ((team, replies, points)) => (Text(team), tallies_of([(replies, points)])),
  )
}

// Tech's average is 3.25.
const fair: List<Figure> = [
  :published(3.4, 14), :too_few, :shielding, :published(3.3, 8), :published(3.0, 3),
  :published(3.4, 5),
]

fn rows_with(changes: [(Str, Figure)]) -> List<TeamFigures> {
  units = acme()
  List.filled_by(units.size, at => TeamFigures {
    unit: units[at],
    figures: [changes.first_where(it => it.0 == units[at].id).map(it => it.1) else fair[at]],
  })
}

fn passes_with(changes: [(Str, Figure)]) -> Bool {
  rows = rows_with(changes)
  expect hides_small_groups(rows, 3)
  follows_tallies(with_everyone_else(rows, tallies()), tallies(), 1, 3)
}

test "the audit finds a count or an average that isn't the tallies'" {
  expect passes_with([])
  expect not passes_with([("Acme", :published(3.4, 15))])
  expect not passes_with([("Tech", :published(each(3.2, 3.4), 8))])
  expect not passes_with([("Legal", :published(1.0, 3))])
}

test "the audit finds a figure that's withheld without need, or for the wrong reason" {
  expect not passes_with([("Legal", :shielding)])
  expect not passes_with([("Sales", :too_few)])
  expect not passes_with([(each("Acme", "Tech", "Apps"), :shielding)])

  withheld = each(Figure.too_few, Figure.shielding)
  expect not passes_with(["Acme", "Sales", "Tech", "Apps", "Web"].map(team => (team, withheld)))
}

test "the audit finds a tally or a question that was left out" {
  var rows = with_everyone_else(rows_with([]), tallies()), more = tallies()
  more["Lab"] = tallies_of([(3, 3)])
  expect not follows_tallies(rows, more, 1, 3)

  rows[5].figures.clear()
  expect not follows_tallies(rows, tallies(), 1, 3)
}

test "the audit finds a team that's missing, unasked or under the wrong parent" {
  asked = Set.of(tallies().keys())
  var rows = rows_with([])
  expect follows_chart(rows, acme(), asked)
  expect not follows_chart(rows[..5], acme(), asked)
  expect not follows_chart(rows, acme(), Set.of(tallies().keys()[1..]))

  rows[1].unit.above = ["Acme", "Sales"]
  expect hides_small_groups(rows, 3) and not follows_chart(rows, acme(), asked)
}

// ## Everyone else

// Tech is a shield. Acme's row pools its own one member with Tech's four.
const shielded: [(Str, Size, Size)] = [("Acme", 1, 1), ("Tech", 4, 16), ("Web", 5, 25)]

fn with_pools(acmes: Pooled, techs: Pooled) -> List<TeamFigures> {
  var rows = report_on(shielded)
  rows[0].everyone_else = [acmes]
  rows[3].everyone_else = [techs]
  rows
}

fn is_true_to_shielded(rows: [TeamFigures]) -> Bool {
  follows_tallies(rows, tallies_by_team(shielded), 1, 3)
}

const acmes_pool = Pooled.figure(:published(3.4, 5))

test "the audit finds a row of everyone else that's small, or that rebuilds a shield" {
  expect hides_small_groups(with_pools(acmes_pool, :figure(:shielding)), 3)
  expect not hides_small_groups(with_pools(:figure(:published(3.4, each(2, 4))), :nobody), 3)

  rebuilt = with_pools(:figure(:too_few), :figure(:published(4.0, 4)))
  expect not hides_small_groups(rebuilt, 3) and not is_true_to_shielded(rebuilt)
}

test "the audit finds a row of everyone else that isn't its pool's, or is withheld without need" {
  expect is_true_to_shielded(with_pools(acmes_pool, :figure(:shielding)))

  wrong: [Pooled] = [
    :figure(:published(3.5, 5)), :figure(:published(3.4, 6)), :figure(:too_few),
    :figure(:shielding), :nobody,
  ]
  for cell in wrong {
    expect not is_true_to_shielded(with_pools(cell, :figure(:shielding)))
  }

  expect not is_true_to_shielded(
    with_pools(acmes_pool, each(Pooled.nobody, Pooled.figure(:too_few)))
  )
}

test "the audit finds a row of everyone else that's missing, short or under a team with none" {
  changes: [(Int, List<Pooled>?)] = [
    (0, none),
    (3, some([])),
    (5, some([:figure(:published(5.0, 5))])),
  ]
  for (at, cells) in changes {
    var rows = report_on(shielded)
    rows[at].everyone_else = cells
    expect not is_true_to_shielded(rows)
  }
}

test "the audit finds a row that gives away that a withheld team had no replies" {
  var rows = report_on([])
  expect follows_tallies(rows, Map(), 1, 3)
  rows[3].everyone_else = [:nobody]
  expect not follows_tallies(rows, Map(), 1, 3)
}
