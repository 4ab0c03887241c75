// What Prometheus does with a tree, for the package's claims. These follow PromQL's documentation,
// and call none of the code that builds a tree.

import ./filters { Filter, Labels, each_has_a_value, permits }
import ./matching { Matching }
import ./tree { Expr, SetOperator }

// Whether the series that an expression returns have a label.
pub spec fn survives(expr: Expr, label: Text) -> Bool {
  match expr {
    :select(selector) | :change(_, selector, _) => selector.filters.labels.has(label)
    :aggregate(_, kept, inner) => kept.has(label) and survives(inner, label)
    :percentile(_, buckets) => label != "le" and survives(buckets, label)
    :with_number(inner, _, _) | :complement(inner) | :ranked(_, inner, _) => survives(inner, label)
    :binary(left, _, matching, right) => match matching {
      :all_labels => survives(left, label)
      :on(shared) => shared.has(label) and survives(left, label)
      :group_left(_, copied) => if copied.has(label) {
        survives(right, label)
      } else {
        survives(left, label)
      }
      :group_right(_, copied) => if copied.has(label) {
        survives(left, label)
      } else {
        survives(right, label)
      }
    }
    :set(left, operator, _, right) =>
      survives(left, label) or is_or(operator) and survives(right, label)
  }
}

// Whether each metric that isn't a gauge is directly inside a rate or an increase, so that no sum
// can come between them.
pub spec fn takes_rates_first(expr: Expr) -> Bool {
  match expr {
    :select(selector) => selector.kind == :gauge
    :change(_, selector, _) => selector.kind == :counter
    :aggregate(_, _, inner) | :percentile(_, inner) => takes_rates_first(inner)
    :with_number(inner, _, _) | :complement(inner) | :ranked(_, inner, _) =>
      takes_rates_first(inner)
    :binary(left, _, _, right) | :set(left, _, _, right) =>
      takes_rates_first(left) and takes_rates_first(right)
  }
}

// Whether any of an expression's values are percentiles, perhaps in another unit or with some left
// out.
pub spec fn gives_percentiles(expr: Expr) -> Bool {
  match expr {
    :percentile(_, _) => true
    :with_number(inner, _, _) | :ranked(_, inner, _) => gives_percentiles(inner)
    :binary(left, operator, _, _) => operator is :compare(_) and gives_percentiles(left)
    :set(left, operator, _, right) =>
      gives_percentiles(left) or operator is :or_else and gives_percentiles(right)
    :select(_) | :change(_, _, _) | :aggregate(_, _, _) | :complement(_) => false
  }
}

// Whether a sum or an average, at any depth, is of percentiles.
pub spec fn adds_percentiles(expr: Expr) -> Bool {
  match expr {
    :select(_) | :change(_, _, _) => false
    :aggregate(aggregation, _, inner) =>
      aggregation is :sum | :avg and gives_percentiles(inner) or adds_percentiles(inner)
    :percentile(_, inner) | :with_number(inner, _, _) | :complement(inner) | :ranked(_, inner, _) =>
      adds_percentiles(inner)
    :binary(left, _, _, right) | :set(left, _, _, right) =>
      adds_percentiles(left) or adds_percentiles(right)
  }
}

// Whether some data could make an expression return a series whose label has this value. Any value
// is taken to pass a regular expression.
pub spec fn may_have(expr: Expr, label: Text, value: Text) -> Bool {
  claim if result { survives(expr, label) }

  match expr {
    :select(selector) | :change(_, selector, _) => permits(selector.filters.labels, label, value)
    :aggregate(_, kept, inner) => kept.has(label) and may_have(inner, label, value)
    :percentile(_, buckets) => label != "le" and may_have(buckets, label, value)
    :with_number(inner, _, _) | :complement(inner) => may_have(inner, label, value)
    :ranked(_, inner, later) =>
      may_have(inner, label, value) and permits(later.labels, label, value)
    :binary(left, _, matching, right) => {
      on_left = may_have(left, label, value)
      on_right = may_have(right, label, value)
      match matching {
        :all_labels => on_left and on_right
        :on(shared) => shared.has(label) and on_left and on_right
        :group_left(_, copied) if copied.has(label) => on_right
        :group_left(shared, _) => on_left and (on_right or not shared.has(label))
        :group_right(_, copied) if copied.has(label) => on_left
        :group_right(shared, _) => on_right and (on_left or not shared.has(label))
      }
    }
    :set(left, operator, matching, right) => {
      on_left = may_have(left, label, value)
      on_right = may_have(right, label, value)
      match operator {
        :only_where => on_left and (on_right or not is_matched(matching, label))
        :except_where => on_left
        :or_else | :or_zero => on_left or on_right
      }
    }
  }
}

// Whether some data could make an expression return a series that passes a filter.
pub spec fn may_pass(expr: Expr, filter: Filter) -> Bool {
  any value: Text {
    may_have(expr, filter.label, value) and filter.admits(filter.label, value)
  }
}

// Whether each series that an expression could return needs a metric that no series passes.
pub spec fn needs_no_value(expr: Expr) -> Bool {
  match expr {
    :select(selector) | :change(_, selector, _) => not each_has_a_value(selector.filters.labels)
    :aggregate(_, _, inner) | :percentile(_, inner) => needs_no_value(inner)
    :with_number(inner, _, _) | :complement(inner) | :ranked(_, inner, _) => needs_no_value(inner)
    :binary(left, _, _, right) | :set(left, :only_where, _, right) =>
      needs_no_value(left) or needs_no_value(right)
    :set(left, operator, _, right) =>
      needs_no_value(left) and (needs_no_value(right) or not is_or(operator))
  }
}

pub spec fn has_or(expr: Expr) -> Bool {
  match expr {
    :select(_) | :change(_, _, _) => false
    :aggregate(_, _, inner) | :percentile(_, inner) => has_or(inner)
    :with_number(inner, _, _) | :complement(inner) | :ranked(_, inner, _) => has_or(inner)
    :binary(left, _, _, right) => has_or(left) or has_or(right)
    :set(left, operator, _, right) => is_or(operator) or has_or(left) or has_or(right)
  }
}

pub spec fn has_ranking(expr: Expr) -> Bool {
  match expr {
    :select(_) | :change(_, _, _) => false
    :aggregate(_, _, inner) | :percentile(_, inner) => has_ranking(inner)
    :with_number(inner, _, _) | :complement(inner) => has_ranking(inner)
    :ranked(_, _, _) => true
    :binary(left, _, _, right) | :set(left, _, _, right) => has_ranking(left) or has_ranking(right)
  }
}

// Whether a regular expression is on any metric that an expression's series take its label from.
// For an `or`, it has to be on both sides.
pub spec fn has_pattern(expr: Expr, pattern: Filter) -> Bool {
  label = pattern.label
  match expr {
    :select(selector) | :change(_, selector, _) => selector.filters.patterns.has(pattern)
    :aggregate(_, kept, inner) => kept.has(label) and has_pattern(inner, pattern)
    :percentile(_, buckets) => label != "le" and has_pattern(buckets, pattern)
    :with_number(inner, _, _) | :complement(inner) => has_pattern(inner, pattern)
    :ranked(_, inner, later) => has_pattern(inner, pattern) or later.patterns.has(pattern)
    :binary(left, _, matching, right) => {
      on_left = has_pattern(left, pattern)
      on_right = has_pattern(right, pattern)
      match matching {
        :all_labels => on_left or on_right
        :on(shared) => shared.has(label) and (on_left or on_right)
        :group_left(_, copied) if copied.has(label) => on_right
        :group_left(shared, _) => on_left or on_right and shared.has(label)
        :group_right(_, copied) if copied.has(label) => on_left
        :group_right(shared, _) => on_right or on_left and shared.has(label)
      }
    }
    :set(left, operator, matching, right) => {
      on_left = has_pattern(left, pattern)
      on_right = has_pattern(right, pattern)
      match operator {
        :only_where => on_left or on_right and is_matched(matching, label)
        :except_where => on_left
        :or_else | :or_zero => on_left and on_right
      }
    }
  }
}

// Whether a set operator is written as `or`, and so returns series of its right side too.
pub spec fn is_or(operator: SetOperator) -> Bool { operator is :or_else | :or_zero }

pub spec fn is_matched(matching: Matching, label: Text) -> Bool {
  match matching {
    :all_labels => true
    :on(shared) | :group_left(shared, _) | :group_right(shared, _) => shared.has(label)
  }
}

// Whether two of an expression's series that agree on these labels have to be the same series.
pub spec fn is_unique_on(expr: Expr, shared: [Text]) -> Bool {
  every label: Text, a: Text, b: Text {
    if may_have(expr, label, a) and may_have(expr, label, b) { shared.has(label) or a == b }
  }
}

// Whether every match, at any depth, is on labels that both of its sides have, and has a single
// series wherever its clause says "one".
pub spec fn matches_safely(expr: Expr) -> Bool {
  match expr {
    :select(_) | :change(_, _, _) => true
    :aggregate(_, _, inner) | :percentile(_, inner) => matches_safely(inner)
    :with_number(inner, _, _) | :complement(inner) => matches_safely(inner)
    // Later filters are written as matches too.
    :ranked(_, inner, later) => matches_safely(inner)
      and later.has_patterns_on_its_labels()
      and every label: Text { later.labels.has(label) == survives(inner, label) }
    :binary(left, _, matching, right) =>
      matches_safely(left) and matches_safely(right) and is_safe_match(left, matching, right)
    :set(left, operator, matching, right) => matches_safely(left)
      and matches_safely(right)
      and is_safe_match(left, matching, right)
      and (not is_or(operator) or is_on_every_label(left, matching, right))
  }
}

pub spec fn is_safe_match(left: Expr, matching: Matching, right: Expr) -> Bool {
  match matching {
    :all_labels => every label: Text { survives(left, label) == survives(right, label) }
    :on(shared) =>
      both_have(left, right, shared) and is_unique_on(left, shared) and is_unique_on(right, shared)
    :group_left(shared, copied) => both_have(left, right, shared)
      and is_unique_on(right, shared)
      and alone_has(right, left, copied)
    :group_right(shared, copied) => both_have(left, right, shared)
      and is_unique_on(left, shared)
      and alone_has(left, right, copied)
  }
}

spec fn is_on_every_label(left: Expr, matching: Matching, right: Expr) -> Bool {
  every label: Text {
    if survives(left, label) or survives(right, label) { is_matched(matching, label) }
  }
}

// A label that's copied over one of the other side's could give two series the same labels.
spec fn alone_has(side: Expr, other: Expr, labels: [Text]) -> Bool {
  every label in labels { survives(side, label) and not survives(other, label) }
}

pub spec fn both_have(left: Expr, right: Expr, labels: [Text]) -> Bool {
  every label in labels { survives(left, label) and survives(right, label) }
}

// Whether `labels` has exactly the labels that survive, and just the values that they may have.
pub spec fn describes(labels: Labels, expr: Expr) -> Bool {
  (every label: Text { labels.has(label) == survives(expr, label) })
    and every label: Text, value: Text {
      permits(labels, label, value) == may_have(expr, label, value)
    }
}

pub spec fn lists_patterns(patterns: [Filter], expr: Expr) -> Bool {
  every pattern: Filter { patterns.has(pattern) == has_pattern(expr, pattern) }
}

// Whether two trees read the same metrics and take the same steps, whatever their filters are.
pub spec fn takes_same_steps(a: Expr, b: Expr) -> Bool {
  match (a, b) {
    (:select(x), :select(y)) => x.name == y.name
    (:change(f, x, v), :change(g, y, w)) => f == g and x.name == y.name and v == w
    (:aggregate(f, kept, x), :aggregate(g, others, y)) => f == g
      and takes_same_steps(x, y)
      and every label: Text { kept.has(label) == others.has(label) }
    (:percentile(m, x), :percentile(n, y)) => m == n and takes_same_steps(x, y)
    (:with_number(x, f, m), :with_number(y, g, n)) => f == g and m == n and takes_same_steps(x, y)
    (:complement(x), :complement(y)) => takes_same_steps(x, y)
    (:ranked(f, x, _), :ranked(g, y, _)) => f.direction == g.direction
      and f.count == g.count
      and takes_same_steps(x, y)
      and every label: Text { f.within.has(label) == g.within.has(label) }
    (:binary(a_left, f, _, a_right), :binary(b_left, g, _, b_right)) =>
      f == g and takes_same_steps(a_left, b_left) and takes_same_steps(a_right, b_right)
    (:set(a_left, f, _, a_right), :set(b_left, g, _, b_right)) =>
      f == g and takes_same_steps(a_left, b_left) and takes_same_steps(a_right, b_right)
    else => false
  }
}
