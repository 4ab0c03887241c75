// Builds Prometheus queries, and keeps track of their labels and units.

pub module

import ./core/units

// A unit of measure. Combine units with `per` and `times`, as in `bytes.per(seconds)`.
pub type Unit = units.Unit
pub type InvalidUnit = units.InvalidUnit

// What's left when units cancel. It also suits a plain number, such as the metric `up`.
pub const ratio: Unit = units.ratio
pub const seconds: Unit = units.seconds
pub const bytes: Unit = units.bytes
pub const percent: Unit = units.percent

// A unit of your own, such as "requests". Units with different names are never converted.
pub fn unit(name: Str) -> Unit fails units.InvalidUnit { units.named(name) }
