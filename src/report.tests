import ./audit
import ./chart { TeamName, teams_of }

// The outline is Acme, Legal, Sales, Tech, Apps, Web.
pub fn acme() -> List<Unit> {
  chart.outline(teams_of([
    ("Acme", ""), ("Legal", "Acme"), ("Sales", "Acme"), ("Tech", "Acme"), ("Apps", "Tech"),
    ("Web", "Tech"),
  ]))
}

pub fn tallies_of(pairs: [(Size, Size)]) -> List<Tally> {
  pairs.map(((replies, points)) => Tally { replies, points })
}

test "each question is counted, averaged and withheld by itself" {
  var tallies = Map<Text, List<Tally>>()
  tallies["Legal"] = tallies_of([(3, 4), (2, 2)])
  tallies["Sales"] = tallies_of([(4, 13), (4, 20)])
  tallies["Apps"] = tallies_of([(3, 14), (3, 9)])
  tallies["Web"] = tallies_of([(6, 12), (5, 20)])
  rows = write(acme(), tallies, 2, 3)

  // Tech's is 26 points over 9 replies, and not the 3.3 that averaging its teams' would give.
  expect rows.map(row => row.figures[0]) == [
    :published(2.7, 16), :published(1.3, 3), :published(3.3, 4), :published(2.9, 9),
    :published(4.7, 3), :published(2.0, 6),
  ]
  expect rows.map(row => row.figures[1]) == [
    :published(3.6, 14), :too_few, :shielding, :published(3.6, 8), :published(3.0, 3),
    :published(4.0, 5),
  ]
}

test "of two neighbors of one size, the first by name is the shield" {
  rulings = rulings_for(acme(), 3, team => if team == "Tech" { 1 } else { 3 })
  expect rulings["Apps"].verdict is :shielding and rulings["Web"].verdict is :published
}

test "with no replies, everything is withheld" {
  expect write(acme(), Map(), 1, 3).map(row => row.figures[0]) == List.filled(6, Figure.too_few)
}

// A count of 0 stands for a figure that's withheld.
fn passes_audit(counts: [Int]) -> Bool {
  units = acme()
  rows = List.filled_by(6, at => TeamFigures {
    unit: units[at],
    figures: [if counts[at] == 0 { :too_few } else { :published(3.0, counts[at]) }],
  })

  audit.hides_small_groups(rows, 3)
}

test "the audit finds a small figure, and a small remainder at any depth" {
  expect passes_audit([13, 0, 4, 6, 3, 3])
  expect not passes_audit([12, 2, 4, 6, 3, 3])
  expect not passes_audit([12, 0, 4, 6, 3, 3])
  expect not passes_audit([12, 0, 4, 0, 3, 3])
  expect not passes_audit([14, 3, 4, 7, 3, 3])
}

test "any chart's report passes the audit" (drawn: List<(u8, u8)>) {
  var pairs = List<(TeamName, Text)>(), tallies = Map<Text, List<Tally>>()
  for at, (parent, size) in drawn {
    pairs.push((TeamName.of("{at}") else never, if at == 0 { "" } else { "{Int(parent) % at}" }))
    tallies["{at}"] = tallies_of([(size % 8, size % 8 * (1 + parent % 5)), (size % 3, size % 3)])
  }

  rows = write(chart.outline(teams_of(pairs)), tallies, 2, 4)
  expect audit.hides_small_groups(rows, 4)
  expect audit.follows_tallies(rows, tallies, 2, 4)
}

// A fair report that failed the audit would keep its survey from closing.
test "every chart of five teams passes the audit, with up to three replies in each" {
  parents = [each(0..1), each(0..2), each(0..3), each(0..4)]
  units = chart.outline(teams_of(List.filled_by(5, at => {
    (TeamName.of("{at}") else never, if at == 0 { Text("") } else { Text("{parents[at - 1]}") })
  })))

  for choice in 0..1024 {
    tallies = Map.of([0, 1, 2, 3, 4], at => {
      replies = Size((choice >> (2 * at)) % 4)
      (Text("{at}"), tallies_of([(replies, replies * (at + 1))]))
    })

    rows = write(units, tallies, 1, 3)
    expect audit.hides_small_groups(rows, 3) and audit.follows_tallies(rows, tallies, 1, 3)
  }
}
