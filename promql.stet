// Builds Prometheus queries, and keeps track of their labels and units.

pub module

import ./core/filters { Labels, any_value, narrowed }
import ./core/problems
import ./core/tree { Expr, Selector }
import ./core/units
import ./core/writing

// Why a declaration or an operation was refused. It prints as a sentence.
pub type Problem = problems.Problem

// A metric is a :counter or a :gauge.
pub type Kind = tree.Kind

// A unit of measure. Combine units with `per` and `times`, as in `bytes.per(seconds)`.
pub type Unit = units.Unit
pub type InvalidUnit = units.InvalidUnit

// What's left when units cancel. It also suits a plain number, such as the metric `up`.
pub const ratio: Unit = units.ratio
pub const seconds: Unit = units.seconds
pub const bytes: Unit = units.bytes
pub const percent: Unit = units.percent

// A unit of your own, such as "requests". Units with different names are never converted.
pub fn unit(name: Str) -> Unit fails units.InvalidUnit { units.named(name) }

// A test of one label. As in Prometheus, a series that lacks the label has the value "".
pub type Filter = filters.Filter

pub fn equals(label: Str, value: Str) -> Filter { one_of(label, [copy value]) }

pub fn not_equals(label: Str, value: Str) -> Filter { none_of(label, [copy value]) }

pub fn one_of(label: Str, values: [Text]) -> Filter {
  filters.new(label, :among(:only(Set.of(values))))
}

pub fn none_of(label: Str, values: [Text]) -> Filter {
  filters.new(label, :among(:all_but(Set.of(values))))
}

// The regular expression has to match the whole value. It's passed to the server unchecked, so use
// `one_of` for text that comes from outside.
pub fn matches(label: Str, regex: Str) -> Filter { filters.new(label, :matches(regex)) }

pub fn not_matches(label: Str, regex: Str) -> Filter { filters.new(label, :not_matches(regex)) }

// A metric, or something that's computed from metrics. Each method returns a new Query, so one can
// be the start of many.
pub type Query { expr: Frozen<Expr>, labels: Labels, pub readonly unit: Unit }

// A finished query.
pub data Built { text: Text, unit: Unit, labels: List<Text> }

// Declares a metric. List all of its labels, including those that scraping adds, such as `job` and
// `instance`, since they decide how its series are matched.
pub fn metric(name: Str, kind: Kind, unit: Unit, labels: [Text]) -> Query fails Problem {
  if not is_name(name) { fail :invalid_name(name) }
  for label in labels {
    // Prometheus keeps labels such as __name__ for itself, and drops them by rules of its own.
    if not is_name(label) or label.starts_with("__") { fail :invalid_name(label) }
  }

  selector = Selector { name, kind, labels: Map.of(labels, label => (copy label, any_value)) }
  Query { expr: Frozen.of(:select(selector)), labels: selector.labels, unit }
}

// A name such as "job, instance" or `up{job="api"}` is a mistake that would silently find nothing,
// and a brace would end a legend's placeholder.
fn is_name(name: Str) -> Bool {
  not name.is_empty()
    and not name.chars.any(c => c is '{' | '}' | ',' or c.is_space() or c.is_unsafe_to_print())
}

// The labels of the result's series, in the order in which they were declared.
pub fn Query.label_names(self) -> List<Text> { @labels.keys() }

// Keeps the series of the result that pass, and leaves their values as they were. The filter is
// written on the metrics that the label comes from.
pub fn Query.filter(self, filter: Filter) -> Query fails Problem {
  labels = narrowed(@labels, filter)
  Query { expr: Frozen.of(tree.filtered(@expr, filter)), labels, unit: @unit }
}

pub fn Query.build(self) -> Built {
  Built { text: writing.text_of(@expr), unit: @unit, labels: @label_names() }
}
