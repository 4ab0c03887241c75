// Works out the values that a label can have at each step of a tree. A query only keeps those of
// its last step, and two checks need those of earlier ones: ruled_out.stet's and
// crossed_sides.stet's.

import ./filters { Values }
import ./meaning { matches_safely, may_have, survives }
import ./tree { Expr, bucket_label }

// The values that a label can have after a step, or none if its series lack the label. `left` and
// `right` are those of its operands, as far as it has any.
pub fn values_after(step: Expr, label: Text, take left: Values?, take right: Values?) -> Values? {
  claim if matches_safely(step) and are_values_of_operands(old left, old right, step, label) {
    are_values_of(result, step, label)
  }

  match step {
    :select(selector) | :change(_, selector, _) => selector.filters.labels.get(label)
    :aggregate(_, kept, _) => if kept.has(label) { left } else { none }
    :percentile(_, _) => if label == bucket_label { none } else { left }
    :with_number(_, _, _) | :complement(_) => left
    :ranked(_, _, later) => (try left).intersection(try later.labels.get(label))
    :binary(_, _, matching, _) => match (matching.keeps_left(label), matching.keeps_right(label)) {
      (true, true) => (try left).intersection(try right)
      (true, false) => left
      (false, true) => right
      (false, false) => none
    }
    :set(_, :only_where, matching, _) if matching.is_on(label) => (try left).intersection(try right)
    :set(_, :only_where | :except_where, _, _) => left
    :set(_, :or_else | :or_zero, _, _) => (try left).union(try right)
  }
}

// Whether these are just the values that a label may have, or none just if it doesn't survive.
pub spec fn are_values_of(found: Values?, expr: Expr, label: Text) -> Bool {
  (found is not none) == survives(expr, label) and every value: Text {
    may_have(expr, label, value) == (found is some(values) and values.allows(value))
  }
}

spec fn are_values_of_operands(left: Values?, right: Values?, step: Expr, label: Text) -> Bool {
  match step {
    :select(_) | :change(_, _, _) => true
    :aggregate(_, _, inner) | :percentile(_, inner) | :ranked(_, inner, _) =>
      are_values_of(left, inner, label)
    :with_number(inner, _, _) | :complement(inner) => are_values_of(left, inner, label)
    :binary(a, _, _, b) | :set(a, _, _, b) =>
      are_values_of(left, a, label) and are_values_of(right, b, label)
  }
}
