// Builds Prometheus queries, and keeps track of their labels and units.

pub module

import ./core/problems
import ./core/tree { Expr, Selector }
import ./core/units
import ./core/writing

// Why a declaration or an operation was refused. It prints as a sentence.
pub type Problem = problems.Problem

// A metric is a :counter or a :gauge.
pub type Kind = tree.Kind

// A unit of measure. Combine units with `per` and `times`, as in `bytes.per(seconds)`.
pub type Unit = units.Unit
pub type InvalidUnit = units.InvalidUnit

// What's left when units cancel. It also suits a plain number, such as the metric `up`.
pub const ratio: Unit = units.ratio
pub const seconds: Unit = units.seconds
pub const bytes: Unit = units.bytes
pub const percent: Unit = units.percent

// A unit of your own, such as "requests". Units with different names are never converted.
pub fn unit(name: Str) -> Unit fails units.InvalidUnit { units.named(name) }

// A metric, or something that's computed from metrics. Each method returns a new Query, so one can
// be the start of many.
pub type Query { expr: Frozen<Expr>, labels: Set<Text>, pub readonly unit: Unit }

// A finished query.
pub data Built { text: Text, unit: Unit, labels: List<Text> }

// Declares a metric. List all of its labels, including those that scraping adds, such as `job` and
// `instance`, since they decide how its series are matched.
pub fn metric(name: Str, kind: Kind, unit: Unit, labels: [Text]) -> Query fails Problem {
  if not is_name(name) { fail :invalid_name(name) }
  for label in labels {
    // Prometheus keeps labels such as __name__ for itself, and drops them by rules of its own.
    if not is_name(label) or label.starts_with("__") { fail :invalid_name(label) }
  }

  Query { expr: Frozen.of(:select(Selector { name, kind })), labels: Set.of(labels), unit }
}

// A name such as "job, instance" or `up{job="api"}` is a mistake that would silently find nothing,
// and a brace would end a legend's placeholder.
fn is_name(name: Str) -> Bool {
  not name.is_empty()
    and not name.chars.any(c => c is '{' | '}' | ',' or c.is_space() or c.is_unsafe_to_print())
}

// The labels of the result's series, in the order in which they were declared.
pub fn Query.label_names(self) -> List<Text> { @labels.keys() }

pub fn Query.build(self) -> Built {
  Built { text: writing.text_of(@expr), unit: @unit, labels: @label_names() }
}
