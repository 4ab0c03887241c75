// Legend patterns, in which a dashboard replaces {{label}} with each series' value of that label.

import ./filters { Labels }
import ./meaning { gives_percentiles }
import ./tree { Expr }
import ./units { Unit }

// Names the percentile, if it is one, and the labels that tell the series apart. If that would say
// nothing, it falls back on the labels that filters have fixed, and then on the unit.
pub fn legend(expr: Expr, labels: Labels, unit: Unit) -> Text {
  var parts = placeholders(labels.filter((_, values) => not values.is_fixed()))
  if percentile_of(expr) is some(rank) { parts.insert(0, "p{rank}") }
  if parts.is_empty() {
    parts = placeholders(labels.filter((_, values) => not values.is_missing()))
  }

  if parts.is_empty() { "{unit}" } else { parts.join(" ") }
}

fn placeholders(labels: Labels) -> List<Text> { labels.map((label, _) => "\{\{{label}}}") }

// A percentile is still one after a change of unit, a threshold or a comparison.
pub fn percentile_of(expr: Expr) -> F64? {
  claim (result is not none) == gives_percentiles(expr)

  match expr {
    :percentile(rank, _) => rank
    :with_number(inner, _, _) | :binary(inner, :compare(_), _, _) => percentile_of(inner)
    :set(left, _, _, _) => percentile_of(left)
    else => none
  }
}
