// Pushes a filter down to the metrics, since those are all that PromQL can filter.
// pushdown_proofs.stet says why that gives the right series.

import ./filters { Filter }
import ./meaning {
  adds_percentiles, gives_percentiles, has_or, has_pattern, has_ranking, matches_safely, may_have,
  may_pass, needs_no_value, survives, takes_rates_first,
}
import ./problems { Problem }
import ./pushdown_proofs { is_narrowed, is_pushed_down }
import ./tree { Expr, Selector, bucket_label }

// Which metrics a filter goes to: those that a label of the result comes from, or all of them.
pub type Reach = sources | every_metric

// Pushes a filter down to the metrics, each of which has to have its label. One on a result stops
// at a ranking, unless it picks whole groups.
pub fn filtered(expr: Frozen<Expr>, filter: Filter, reach: Reach) -> Frozen<Expr> fails Problem {
  claim if reach == :sources and matches_safely(expr) and survives(expr, filter.label) { succeeds }
  claim if succeeds { is_pushed_down(result, expr, filter, reach) }
  claim if succeeds and takes_rates_first(expr) { takes_rates_first(result) }
  claim if succeeds { gives_percentiles(result) == gives_percentiles(expr) }
  claim if succeeds { adds_percentiles(result) == adds_percentiles(expr) }
  claim if succeeds {
    every label: Text { survives(result, label) == survives(expr, label) }
  }

  claim if succeeds and reach == :every_metric and not needs_no_value(expr) {
    not needs_no_value(result)
  }

  claim if succeeds and needs_no_value(expr) { needs_no_value(result) }
  claim if succeeds { has_ranking(result) == has_ranking(expr) }

  // Without an `or`, a filter that leaves its label some value leaves the query some series.
  claim if succeeds
      and matches_safely(expr)
      and may_pass(expr, filter)
      and reach == :sources
      and not has_or(expr)
      and not needs_no_value(expr) {
    not needs_no_value(result)
  }

  // A filter only takes series away, so a match that was safe stays safe.
  claim if succeeds and matches_safely(expr) { matches_safely(result) }
  claim if succeeds and matches_safely(expr) {
    every label: Text, value: Text {
      may_have(result, label, value)
        == (may_have(expr, label, value) and filter.admits(label, value))
    }
  }

  claim if succeeds and matches_safely(expr) {
    every pattern: Filter {
      has_pattern(result, pattern)
        == (has_pattern(expr, pattern)
          or pattern == filter and filter.is_pattern() and survives(expr, filter.label))
    }
  }

  Frozen.of(match expr {
    :select(selector) => :select(filtered_selector(selector, filter, reach))
    :change(change, selector, window) =>
      :change(change, filtered_selector(selector, filter, reach), window)
    :aggregate(aggregation, kept, inner) =>
      :aggregate(aggregation, kept, filtered(inner, filter, reach))
    // With some of its buckets left out, a percentile would be wrong.
    :percentile(_, _) if filter.label == bucket_label => fail :unknown_label(filter.label)
    :percentile(rank, inner) => :percentile(rank, filtered(inner, filter, reach))
    :with_number(inner, operator, number) =>
      :with_number(filtered(inner, filter, reach), operator, number)
    :complement(inner) => :complement(filtered(inner, filter, reach))
    // Taking away some of a group's series would let others take their places.
    :ranked(ranking, inner, later) if reach == :sources and not ranking.within.has(filter.label) =>
      :ranked(ranking, inner, Frozen.of(later.restricted(filter)))
    :ranked(ranking, inner, later) => :ranked(ranking, filtered(inner, filter, reach), later)
    :binary(left, operator, matching, right) => {
      goes_left = reach == :every_metric or matching.keeps_left(filter.label)
      goes_right = reach == :every_metric or matching.keeps_right(filter.label)
      new_left = if goes_left { filtered(left, filter, reach) } else { left }
      new_right = if goes_right { filtered(right, filter, reach) } else { right }
      :binary(new_left, operator, matching, new_right)
    }
    :set(left, operator, matching, right) => {
      goes_right = reach == :every_metric or matching.is_on(filter.label)
      new_left = filtered(left, filter, reach)
      new_right = if goes_right { filtered(right, filter, reach) } else { right }
      :set(new_left, operator, matching, new_right)
    }
  })
}

// A filter on the inputs mustn't take a metric's last value. One on a result may, since the result
// can have series that don't come from this metric.
pub fn filtered_selector(selector: Selector, filter: Filter, reach: Reach) -> Selector
    fails Problem {
  claim if succeeds { is_narrowed(result, selector, filter) }

  own = selector.filters
  needs_value = reach == :every_metric
    and own.labels.get(filter.label) is some(values)
    and not values.is_empty()
  filters = if needs_value { own.narrowed(filter) } else { own.restricted(filter) }
  Selector { ..selector, filters }
}
