// Ways to name a team, given that two in different places may share a name.
import ../../src/chart { Unit }

// The teams above this one, as in "Acme › Tech".
pub fn trail(unit: Unit, units: [Unit]) -> Text { names_of(unit.above, units) }

// As in "Tech › Web". The top is left out, since every team is under it.
pub fn full_name(unit: Unit, units: [Unit]) -> Text {
  names_of(unit.above[min(1, unit.above.size)..] + [copy unit.id], units)
}

fn names_of(ids: [Text], units: [Unit]) -> Text {
  units.filter(it => ids.has(it.id)).map(it => Text(it.name)).join(" › ")
}

pub view TeamOptions(units: [Unit]) {
  for unit in units {
    <option value={unit.id}>{full_name(unit, units)}</option>
  }
}
