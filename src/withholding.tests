fn team(name: Str, replies: Size) -> Group { Group(name, replies, []) }

fn each_ruling(top: Ruling) -> List<Ruling> {
  [copy top] + top.subgroups.flat_map(it => each_ruling(it))
}

// Says what's withheld with a minimum of 5.
fn withheld(top: Group) -> List<Text> {
  rulings = each_ruling(decide(top, 5)).filter(it => it.verdict is not :published)
  rulings.map(it => "{it.team} {it.verdict.name}")
}

test "a team is published from the minimum up" {
  expect withheld(team("a", each(0, 4))) == ["a too_few"]
  expect withheld(team("a", 5)).is_empty()
}

test "a small team takes its smallest publishable neighbor with it" {
  top = Group("top", 0, [team("a", 9), team("b", 2), team("c", 6), team("d", 6)])
  expect withheld(top) == ["b too_few", "c shielding"]
}

test "small teams that add up to the minimum hide each other" {
  top = Group("top", 0, [team("a", 9), team("b", 2), team("c", 3)])
  expect withheld(top) == ["b too_few", "c too_few"]
}

test "a team in which nobody replied needs no shield" {
  expect withheld(Group("top", 0, [team("a", 5), team("b", 0)])) == ["b too_few"]
}

test "people who sit directly in the parent are protected too" {
  expect withheld(Group("top", 1, [team("a", 7), team("b", 6)])) == ["b shielding"]
  expect withheld(Group("top", 5, [team("a", 7), team("b", 6)])).is_empty()
}

test "a shield can't be rebuilt by adding up its own teams" {
  top = Group("top", 0, [team("small", 2), Group("big", 0, [team("a", 8), team("b", 5)])])
  expect withheld(top) == ["small too_few", "big shielding", "b shielding"]
}

test "a shield's teams are published if its own people fill the pool" {
  top = Group("top", 0, [team("small", 2), Group("big", 3, [team("a", 8), team("b", 5)])])
  expect withheld(top) == ["small too_few", "big shielding"]
}

// ## Against a plain model

type Few = Int where 0 <= it <= 7

// A team's parent is one of the teams before it, so any list of these is a tree.
data Drawn { parent: u8, replies: Few }

fn parent_of(teams: [Drawn], at: Int) -> Int { Int(teams[at].parent) % at }

fn group_at(teams: [Drawn], at: Int) -> Group {
  var subgroups = List<Group>()
  for other in at + 1..teams.size {
    if parent_of(teams, other) == at { subgroups.push(group_at(teams, other)) }
  }

  Group("{at}", teams[at].replies, subgroups)
}

// No arithmetic can tell apart two people who are in exactly the same published figures. This says
// whether everyone is in such a crowd of at least the minimum.
fn is_everyone_in_a_crowd(teams: [Drawn], published: [Text], minimum: Int) -> Bool {
  var crowds = Map<List<Int>, Int>()
  for at, drawn in teams {
    var line: List<Int> = [at]
    while line[0] > 0 { line.insert(0, parent_of(teams, line[0])) }
    figures = line.filter(it => published.has("{it}"))
    if drawn.replies > 0 and not figures.is_empty() {
      crowds.get_or_insert(figures, 0) += drawn.replies
    }
  }

  crowds.all((_, size) => size >= minimum)
}

test "everyone is lost in a crowd, and every shield is needed for that" (
  top: Drawn,
  rest: List<Drawn>,
  extra: Few,
) {
  (teams, minimum) = ([top] + rest, 3 + extra)
  rulings = each_ruling(decide(group_at(teams, 0), minimum))
  published = rulings.filter(it => it.verdict is :published).map(it => copy it.team)
  expect is_everyone_in_a_crowd(teams, published, minimum)

  for shield in rulings.filter(it => it.verdict is :shielding) {
    expect not is_everyone_in_a_crowd(teams, published + [copy shield.team], minimum)
  }
}
