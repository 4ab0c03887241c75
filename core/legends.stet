// Legend patterns, in which a dashboard replaces {{label}} with each series' value of that label.

import ./filters { Labels }
import ./meaning { gives_percentiles }
import ./tree { Expr }
import ./units { Unit }

// Names the percentile, if it is one, and the labels that tell the series apart. If that would say
// nothing, it falls back on the labels that filters have fixed, and then on the unit.
pub fn legend(expr: Expr, labels: Labels, unit: Unit) -> Text {
  var parts = placeholders(labels.filter((_, values) => not values.is_fixed()))
  if percentiles_in(expr) is :all(rank) { parts.insert(0, "p{rank}") }
  if parts.is_empty() {
    parts = placeholders(labels.filter((_, values) => not values.is_missing()))
  }

  if parts.is_empty() { "{unit}" } else { parts.join(" ") }
}

fn placeholders(labels: Labels) -> List<Text> { labels.map((label, _) => "\{\{{label}}}") }

// Which of an expression's series are percentiles. They're `mixed` if only some are, or if their
// ranks differ.
pub type Percentiles = absent | all(F64) | mixed

// A percentile is still one after a change of unit, a ranking, a threshold or a comparison.
pub fn percentiles_in(expr: Expr) -> Percentiles {
  claim (result is not :absent) == gives_percentiles(expr)

  match expr {
    :percentile(rank, _) => :all(rank)
    :with_number(inner, _, _) | :ranked(_, inner, _) | :binary(inner, :compare(_), _, _) =>
      percentiles_in(inner)
    :set(left, :or_else, _, right) => match (percentiles_in(left), percentiles_in(right)) {
      (:absent, :absent) => :absent
      (:all(a), :all(b)) if a == b => :all(a)
      else => :mixed
    }
    :set(left, _, _, _) => percentiles_in(left)
    else => :absent
  }
}
