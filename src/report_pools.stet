// Works out the "Everyone else" rows. They follow from the teams' figures, and can't change one.
part of report

// Gives each team's cell for one question. `figures` has the teams' own.
fn everyone_else_for(
  units: [Unit],
  figures: [Figure],
  tallies: Map<Text, List<Tally>>,
  question: Size,
  minimum: Size,
) -> List<Pooled> {
  replies = pool_totals(units, figures, team => own_tally(tallies, team, question).replies)
  points = pool_totals(units, figures, team => own_tally(tallies, team, question).points)
  List.filled_by(units.size, at => cell_for(figures[at], replies[at], points[at], minimum))
}

// For each team, adds up an amount over the part of its branch that no figure further down covers.
fn pool_totals(units: [Unit], figures: [Figure], own_amount: fn(Str) -> Int) -> List<Int> {
  var totals = List.filled(units.size, 0), passed_up = Map<Text?, Int>()

  // Going backward, a team comes after all those that are under it.
  for at, unit in reverse units {
    totals[at] = own_amount(unit.id) + (passed_up.get(unit.id) else 0)

    // A withheld team's row is withheld too, so nothing covers its pool.
    if figures[at] is not :published(_, _) {
      passed_up.get_or_insert(unit.above.last(), 0) += totals[at]
    }
  }

  totals
}

fn cell_for(teams_own: Figure, replies: Int, points: Int, minimum: Size) -> Pooled {
  // To say "Nobody" of a team with too few replies would give away that it had none.
  if replies == 0 and teams_own is not :too_few { return :nobody }
  if replies < minimum { return :figure(:too_few) }

  // A shield could be rebuilt by adding this figure to those further down.
  if teams_own is not :published(_, _) { return :figure(:shielding) }
  average = Average.from_ratio(points, replies, :half_up) else panic("it has replies")
  :figure(:published(average, replies))
}
