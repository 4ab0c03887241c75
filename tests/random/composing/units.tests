// A model of units, which shares no code with the package's.

import promql { Unit, ratio }

// A unit, as its power of each of these.
const unit_names: List<Text> = ["bytes", "seconds", "series"]

pub type Powers = [Int; 3]

pub const no_unit: Powers = [0, 0, 0]
pub const declared_units: List<Powers> = [no_unit, [1, 0, 0], [0, 1, 0], [2, -1, 0]]

pub fn unit_of(powers: Powers) -> Unit {
  var unit = ratio
  for i, name in unit_names {
    for _ in 0..powers[i] { unit = unit.times(promql.unit(name)) }
    for _ in powers[i]..0 { unit = unit.per(promql.unit(name)) }
  }

  unit
}

pub fn product(a: Powers, b: Powers) -> Powers { [a[0] + b[0], a[1] + b[1], a[2] + b[2]] }

pub fn quotient(a: Powers, b: Powers) -> Powers { [a[0] - b[0], a[1] - b[1], a[2] - b[2]] }
