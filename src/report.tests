import ./audit
import ./chart { TeamName }
import ./helpers { teams_of }

// audit.tests spoils the reports that the `pub` helpers here make.

// The outline is Acme, Legal, Sales, Tech, Apps, Web.
pub fn acme() -> List<Unit> {
  chart.outline(teams_of([
    ("Acme", ""), ("Legal", "Acme"), ("Sales", "Acme"), ("Tech", "Acme"), ("Apps", "Tech"),
    ("Web", "Tech"),
  ]))
}

pub fn tallies_of(pairs: [(Size, Size)]) -> List<Tally> {
  pairs.map(((replies, points)) => Tally { replies, points })
}

test "each question is counted, averaged and withheld by itself" {
  var tallies = Map<Text, List<Tally>>()
  tallies["Legal"] = tallies_of([(3, 4), (2, 2)])
  tallies["Sales"] = tallies_of([(4, 13), (4, 20)])
  tallies["Apps"] = tallies_of([(3, 14), (3, 9)])
  tallies["Web"] = tallies_of([(6, 12), (5, 20)])
  rows = write(acme(), tallies, 2, 3)

  // Tech's is 26 points over 9 replies, and not the 3.3 that averaging its teams' would give.
  expect rows.map(row => row.figures[0]) == [
    :published(2.7, 16), :published(1.3, 3), :published(3.3, 4), :published(2.9, 9),
    :published(4.7, 3), :published(2.0, 6),
  ]
  expect rows.map(row => row.figures[1]) == [
    :published(3.6, 14), :too_few, :shielding, :published(3.6, 8), :published(3.0, 3),
    :published(4.0, 5),
  ]
}

test "of two neighbors of one size, the first by name is the shield" {
  rulings = rulings_for(acme(), 3, team => if team == "Tech" { 1 } else { 3 })
  expect rulings["Apps"].verdict is :shielding and rulings["Web"].verdict is :published
}

test "with no replies, everything is withheld" {
  expect write(acme(), Map(), 1, 3).map(row => row.figures[0]) == List.filled(6, Figure.too_few)
}

// A count of 0 stands for a figure that's withheld.
fn passes_audit(counts: [Int]) -> Bool {
  units = acme()
  rows = List.filled_by(6, at => TeamFigures {
    unit: units[at],
    figures: [if counts[at] == 0 { :too_few } else { :published(3.0, counts[at]) }],
  })

  audit.hides_small_groups(rows, 3)
}

test "the audit finds a small figure, and a small remainder at any depth" {
  expect passes_audit([13, 0, 4, 6, 3, 3])
  expect not passes_audit([12, 2, 4, 6, 3, 3])
  expect not passes_audit([12, 0, 4, 6, 3, 3])
  expect not passes_audit([12, 0, 4, 0, 3, 3])
  expect not passes_audit([14, 3, 4, 7, 3, 3])
}

test "any chart's report passes the audit" (drawn: List<(u8, u8)>) {
  var pairs = List<(TeamName, Text)>(), tallies = Map<Text, List<Tally>>()
  for at, (parent, size) in drawn {
    pairs.push((TeamName.of("{at}") else never, if at == 0 { "" } else { "{Int(parent) % at}" }))
    tallies["{at}"] = tallies_of([(size % 8, size % 8 * (1 + parent % 5)), (size % 3, size % 3)])
  }

  rows = write(chart.outline(teams_of(pairs)), tallies, 2, 4)
  expect audit.hides_small_groups(rows, 4)
  expect audit.follows_tallies(rows, tallies, 2, 4)
}

// A fair report that failed the audit would keep its survey from closing.
test "every chart of five teams passes the audit, with up to three replies in each" {
  parents = [each(0..1), each(0..2), each(0..3), each(0..4)]
  units = chart.outline(teams_of(List.filled_by(5, at => {
    (TeamName.of("{at}") else never, if at == 0 { Text("") } else { Text("{parents[at - 1]}") })
  })))

  for choice in 0..1024 {
    tallies = Map.of([0, 1, 2, 3, 4], at => {
      replies = Size((choice >> (2 * at)) % 4)
      (Text("{at}"), tallies_of([(replies, replies * (at + 1))]))
    })

    rows = write(units, tallies, 1, 3)
    expect audit.hides_small_groups(rows, 3) and audit.follows_tallies(rows, tallies, 1, 3)
  }
}

// ## Everyone else

// Reports on one question, with a minimum of 3. Each team has its own members' replies and points.
pub fn report_on(own: [(Str, Size, Size)]) -> List<TeamFigures> {
  write(acme(), tallies_by_team(own), 1, 3)
}

pub fn tallies_by_team(own: [(Str, Size, Size)]) -> Map<Text, List<Tally>> {
  Map.of(own, ((team, replies, points)) => (Text(team), tallies_of([(replies, points)])))
}

// Adds the rows that go with these teams' figures, even if those are wrong.
pub fn with_everyone_else(
  rows: [TeamFigures],
  tallies: Map<Text, List<Tally>>,
) -> List<TeamFigures> {
  cells = everyone_else_for(acme(), rows.map(row => row.figures[0]), tallies, 0, 3)
  var added: List<TeamFigures> = rows
  for at in [0, 3] { added[at].everyone_else = [cells[at]] }
  added
}

// Acme's cell, and then Tech's.
fn pooled_in(rows: [TeamFigures]) -> List<Pooled> {
  rows.flat_map(row => row.everyone_else else [])
}

test "everyone else is a team's own members and its withheld teams, or nobody" {
  rows = report_on([("Sales", 3, 9), ("Tech", 2, 3), ("Apps", 2, 4), ("Web", 5, 25)])
  expect rows.filter(row => row.everyone_else is not none).map(row => copy row.unit.id)
    == ["Acme", "Tech"]
  expect pooled_in(rows) == [:nobody, :figure(:published(1.8, 4))]
}

// Tech's four and Web's five would add up to Tech, and Acme's one member is all that's left.
test "a shield's row is withheld, and its replies are pooled in the row above" {
  rows = report_on([("Acme", 1, 1), ("Tech", 4, 16), ("Web", 5, 25)])
  expect rows[3].figures == [:shielding] and rows[5].figures == [:published(5.0, 5)]
  expect pooled_in(rows) == [:figure(:published(3.4, 5)), :figure(:shielding)]
}

test "a shield's row says so if it has too few replies anyway" {
  rows = report_on([("Acme", 1, 1), ("Tech", 2, 8), ("Web", 5, 25)])
  expect rows[3].figures == [:shielding]
  expect pooled_in(rows) == [:figure(:published(3.0, 3)), :figure(:too_few)]
}

test "the row of a team with too few replies doesn't show whether it had any" {
  replies = Size(each(0..3))
  expect pooled_in(report_on([("Acme", 3, 9), ("Web", replies, 3 * replies)]))
    == [:figure(:published(3.0, 3 + replies)), :figure(:too_few)]
  expect pooled_in(report_on([("Web", replies, replies)])) == [:figure(:too_few), :figure(:too_few)]
}

// A plain model, from the rules in NOTES.md. It has a row for each reply, and each published figure
// is the set of those that it covers.
data Rated { unit: Unit, rating: Int }
data Shown { team: Unit, covers: List<Int> }

// No arithmetic can tell apart two people who are in exactly the same published figures.
fn is_everyone_in_a_crowd(replies: [Rated], shown: [Shown], minimum: Int) -> Bool {
  places = List.filled_by(replies.size, reply => shown.map(it => it.covers.has(reply)))
  places.all(place => not place.has(true) or places.count(it => it == place) >= minimum)
}

// Going up the chart, this publishes each row unless that would leave someone out of a crowd.
fn modeled(rows: [TeamFigures], replies: [Rated], minimum: Int) -> List<Pooled> {
  everyone = List.filled_by(replies.size, at => at)
  var cells = List<Pooled>()
  var shown = rows.filter(row => row.figures[0] is :published(_, _)).map(row => Shown {
    team: row.unit,
    covers: everyone.filter(at => replies[at].unit.is_within(row.unit.id)),
  })

  for row in rows.reversed().filter(row => rows.any(it => it.unit.above.has(row.unit.id))) {
    branch = everyone.filter(at => replies[at].unit.is_within(row.unit.id))
    further_down = shown.filter(it => it.team.above.has(row.unit.id))
    pool = branch.filter(at => not further_down.any(it => it.covers.has(at)))
    with_row = shown + [Shown { team: row.unit, covers: pool }]
    if pool.is_empty() and not branch.is_empty() {
      cells.push(:nobody)
    } else if pool.size < minimum {
      cells.push(:figure(:too_few))
    } else if not is_everyone_in_a_crowd(replies, with_row, minimum) {
      cells.push(:figure(:shielding))
    } else {
      tenths = (20 * pool.sum(at => replies[at].rating) + pool.size) / (2 * pool.size)
      cells.push(:figure(:published(Average.units(tenths), pool.size)))
      shown = with_row
    }
  }

  cells.reversed()
}

test "any chart's rows of everyone else are the plain model's" (drawn: List<(u8, u8, u8)>) {
  minimum = Size(each(3, 5))
  units = chart.outline(teams_of(List.filled_by(drawn.size, at => {
    parent = if at == 0 { Text("") } else { Text("{at - 1 - Int(drawn[at].0 % 4) % at}") }
    (TeamName.of("{at}") else never, parent)
  })))

  var replies = List<Rated>(), tallies = Map<Text, List<Tally>>()
  for at, unit in units {
    (_, size, mood) = drawn[at]
    ratings = List.filled_by(size % 7, n => 1 + (Int(mood) + n * n) % 5)
    replies.append(ratings.map(rating => Rated { unit, rating }))
    tallies[unit.id] = tallies_of([(ratings.size, ratings.sum())])
  }

  rows = write(units, tallies, 1, minimum)
  expect pooled_in(rows) == modeled(rows, replies, minimum)
  expect audit.hides_small_groups(rows, minimum)
  expect audit.follows_tallies(rows, tallies, 1, minimum)
}
