// The tree of a PromQL expression.

import ./filters { Filter, Labels, Values, any_value, filters_of, narrowed, restricted }
import ./matching { Matching }
import ./meaning {
  adds_percentiles, gives_percentiles, has_or, has_pattern, has_ranking, matches_safely, may_have,
  may_pass, needs_no_value, survives, takes_rates_first,
}
import ./problems { Problem }
import ./pushdown { is_narrowed, is_pushed_down, nothing_to_rank, pushing_down_picks_out }
import ./results { keeps_passing, returns_nothing }

// A counter only rises, until its process restarts. A gauge rises and falls. A histogram is a
// family of counters, whose names end in _bucket, _sum and _count.
pub type Kind = counter | gauge | histogram

// The label that has the upper bound of a histogram's bucket.
pub const bucket_label: Text = "le"

// What's added to a histogram's name to give that of its buckets.
pub const bucket_suffix: Text = "_bucket"

// A metric and its filters. Those that list values are merged into `labels`, and those that are
// regular expressions are kept in `patterns`. A label has no value left if a filter has ruled out
// the side of a set operator that the metric is in. That side stays in the tree, and returns
// nothing.
pub data Selector { name: Text, kind: Kind, labels: Labels, patterns: List<Filter> = [] }

// The cases of these three have the names of PromQL's functions.
pub type Change = rate | increase
pub type Aggregation = sum | avg | min | max | count
pub type Direction = topk | bottomk

pub type Count = Int where 1 <= it <= 1_000_000

// Keeps `count` series of each group that agrees on the labels in `within`.
pub data Ranking { direction: Direction, count: Count, within: List<Text> }

// Prometheus counts a window in milliseconds, and holds it as 64 bits of nanoseconds.
pub type Window = Duration where 1ms <= it <= 24h * 365 * 292 and it.micros() % 1000 == 0

pub type Comparison = above | at_least | below | at_most | equal | not_equal
pub type Operator = add | subtract | multiply | divide | compare(Comparison)

// These pick whole series from their sides, and leave the values as they are.
// The right side of an `or_zero` is its zeros.
pub type SetOperator = only_where | except_where | or_else | or_zero

pub type Expr =
  | select(Selector)
  | change(Change, Selector, Window)
  | aggregate(Aggregation, List<Text>, Frozen<Expr>)
  | percentile(F64, Frozen<Expr>)
  | binary(Frozen<Expr>, Operator, Matching, Frozen<Expr>)
  | with_number(Frozen<Expr>, Operator, F64)
  | complement(Frozen<Expr>)
  // The selector has no name. It picks among the series that the ranking kept, by the later filters
  // that can't go beneath it.
  | ranked(Ranking, Frozen<Expr>, Frozen<Selector>)
  // Series are partners if the matching would pair them. Its group isn't written.
  | set(Frozen<Expr>, SetOperator, Matching, Frozen<Expr>)

// Selects every series with these labels, whichever metric it's from.
pub fn Selector.of_all(labels: Labels) -> Selector {
  Selector {
    name: "",
    kind: :gauge,
    labels: Map.of(labels.keys(), label => (copy label, any_value)),
  }
}

// One of the counters that a histogram is made of.
pub fn Selector.counter(self, suffix: Str) -> Selector {
  Selector { ..self, name: @name + suffix, kind: :counter }
}

// A filter on the inputs mustn't take a metric's last value. One on a result may, since the result
// can have series that don't come from this metric.
pub fn Selector.filtered(self, filter: Filter, reach: Reach) -> Selector fails Problem {
  claim if succeeds { is_narrowed(result, self, filter) }

  needs_value =
    reach == :every_metric and @labels.get(filter.label) is some(values) and not values.is_empty()
  labels = if needs_value { narrowed(@labels, filter) } else { restricted(@labels, filter) }
  var selector = Selector { ..self, labels }
  if filter.is_pattern() { selector.patterns.push_unique(filter) }
  selector
}

// Which metrics a filter goes to: those that a label of the result comes from, or all of them.
pub type Reach = sources | every_metric

// Pushes a filter down to the metrics, each of which has to have its label. One on a result stops
// at a ranking, unless it picks whole groups.
pub fn filtered(expr: Frozen<Expr>, filter: Filter, reach: Reach) -> Frozen<Expr> fails Problem {
  claim if reach == :sources and matches_safely(expr) and survives(expr, filter.label) { succeeds }
  claim if succeeds { is_pushed_down(result, expr, filter, reach) }
  claim if succeeds and takes_rates_first(expr) { takes_rates_first(result) }
  claim if succeeds { gives_percentiles(result) == gives_percentiles(expr) }
  claim if succeeds { adds_percentiles(result) == adds_percentiles(expr) }
  claim if succeeds {
    every label: Text { survives(result, label) == survives(expr, label) }
  }

  claim if succeeds and reach == :every_metric and not needs_no_value(expr) {
    not needs_no_value(result)
  }

  claim if succeeds and needs_no_value(expr) { needs_no_value(result) }
  claim if succeeds { has_ranking(result) == has_ranking(expr) }

  // Without an `or`, a filter that leaves its label some value leaves the query some series.
  claim if succeeds
      and matches_safely(expr)
      and may_pass(expr, filter)
      and reach == :sources
      and not has_or(expr)
      and not needs_no_value(expr) {
    not needs_no_value(result)
  }

  // A filter only takes series away, so a match that was safe stays safe.
  claim if succeeds and matches_safely(expr) { matches_safely(result) }
  claim if succeeds and matches_safely(expr) {
    every label: Text, value: Text {
      may_have(result, label, value)
        == (may_have(expr, label, value) and filter.admits(label, value))
    }
  }

  claim if succeeds and matches_safely(expr) {
    every pattern: Filter {
      has_pattern(result, pattern)
        == (has_pattern(expr, pattern)
          or pattern == filter and filter.is_pattern() and survives(expr, filter.label))
    }
  }

  Frozen.of(match expr {
    :select(selector) => :select(selector.filtered(filter, reach))
    :change(change, selector, window) => :change(change, selector.filtered(filter, reach), window)
    :aggregate(aggregation, kept, inner) =>
      :aggregate(aggregation, kept, filtered(inner, filter, reach))
    // With some of its buckets left out, a percentile would be wrong.
    :percentile(_, _) if filter.label == bucket_label => fail :unknown_label(filter.label)
    :percentile(rank, inner) => :percentile(rank, filtered(inner, filter, reach))
    :with_number(inner, operator, number) =>
      :with_number(filtered(inner, filter, reach), operator, number)
    :complement(inner) => :complement(filtered(inner, filter, reach))
    // Taking away some of a group's series would let others take their places.
    :ranked(ranking, inner, later) if reach == :sources and not ranking.within.has(filter.label) =>
      :ranked(ranking, inner, Frozen.of(later.filtered(filter, reach)))
    :ranked(ranking, inner, later) => :ranked(ranking, filtered(inner, filter, reach), later)
    :binary(left, operator, matching, right) => {
      goes_left = reach == :every_metric or matching.keeps_left(filter.label)
      goes_right = reach == :every_metric or matching.keeps_right(filter.label)
      new_left = if goes_left { filtered(left, filter, reach) } else { left }
      new_right = if goes_right { filtered(right, filter, reach) } else { right }
      :binary(new_left, operator, matching, new_right)
    }
    :set(left, operator, matching, right) => {
      goes_right = reach == :every_metric or matching.is_on(filter.label)
      new_left = filtered(left, filter, reach)
      new_right = if goes_right { filtered(right, filter, reach) } else { right }
      :set(new_left, operator, matching, new_right)
    }
  })
}

// Whether each series that an expression could return needs a metric that has been left no value.
// allow(may-not-terminate): filters leave a ranking's operand as deep as it was.
pub fn is_ruled_out(expr: Expr) -> Bool fails Problem {
  claim if matches_safely(expr) { succeeds }
  claim if succeeds and not has_ranking(expr) { result == needs_no_value(expr) }
  claim if succeeds and needs_no_value(expr) { result }
  claim if succeeds and matches_safely(expr) and result { returns_nothing(expr) }

  match expr {
    :select(selector) | :change(_, selector, _) =>
      selector.labels.any((_, values) => values.is_empty())
    :aggregate(_, _, inner) | :percentile(_, inner) => is_ruled_out(inner)
    :with_number(inner, _, _) | :complement(inner) => is_ruled_out(inner)
    // A ranking has no series that passes its later filters if its operand has none.
    :ranked(_, inner, later) => {
      filters = filters_of(later.labels)
      passing = filtered_by_each(inner, filters)
      proof {
        if matches_safely(expr) and returns_nothing(passing) {
          nothing_to_rank(expr, passing, filters)
        }
      }

      is_ruled_out(passing)
    }
    :binary(left, _, _, right) => is_ruled_out(left) or is_ruled_out(right)
    :set(left, operator, _, right) => match operator {
      :only_where => is_ruled_out(left) or is_ruled_out(right)
      :except_where => is_ruled_out(left)
      :or_else | :or_zero => is_ruled_out(left) and is_ruled_out(right)
    }
  }
}

fn filtered_by_each(expr: Frozen<Expr>, filters: [Filter]) -> Frozen<Expr> fails Problem {
  decreases filters.size
  claim if succeeds and needs_no_value(expr) { needs_no_value(result) }
  claim if matches_safely(expr) and every filter in filters { survives(expr, filter.label) } {
    succeeds and matches_safely(result) and keeps_passing(result, expr, filters)
  }

  filter = filters.first() else return expr
  fewer = filtered(expr, filter, :sources)
  proof {
    if matches_safely(expr) and survives(expr, filter.label) {
      pushing_down_picks_out(fewer, expr, filter)
    }
  }

  // allow(deep-input): there's one filter for each label.
  filtered_by_each(fewer, filters[1..])
}

// The values that a filter's label can have in an expression's series, or none if they lack it.
// Fails if a match at any depth is on this label and the filter would take the last value that its
// sides have in common, since it would find nothing. The same goes for a ranking and its later
// filters.
pub fn values_of(expr: Expr, filter: Filter) -> Values? fails Problem {
  claim if succeeds and matches_safely(expr) {
    every value: Text {
      may_have(expr, filter.label, value) == (result is some(values) and values.allows(value))
    }
  }

  claim if succeeds and matches_safely(expr) {
    (result is not none) == survives(expr, filter.label)
  }

  label = filter.label
  match expr {
    :select(selector) | :change(_, selector, _) => selector.labels.get(label)
    :aggregate(_, kept, inner) => {
      values = values_of(inner, filter)
      if kept.has(label) { values } else { none }
    }
    :percentile(_, buckets) => if label == bucket_label { none } else { values_of(buckets, filter) }
    :with_number(inner, _, _) | :complement(inner) => values_of(inner, filter)
    :ranked(_, inner, later) =>
      agreed(try values_of(inner, filter), try later.labels.get(label), filter)
    :binary(left, _, matching, right) => {
      on_left = values_of(left, filter)
      on_right = values_of(right, filter)
      match (matching.keeps_left(label), matching.keeps_right(label)) {
        (true, true) => agreed(try on_left, try on_right, filter)
        (true, false) => on_left
        (false, true) => on_right
        (false, false) => none
      }
    }
    :set(left, operator, matching, right) => {
      on_left = values_of(left, filter)
      on_right = values_of(right, filter)
      match operator {
        :only_where if matching.is_on(label) => agreed(try on_left, try on_right, filter)
        :only_where | :except_where => on_left
        :or_else | :or_zero => (try on_left).union(try on_right)
      }
    }
  }
}

fn agreed(left: Values, right: Values, filter: Filter) -> Values fails Problem {
  common = left.intersection(right)
  if not common.is_empty() and common.intersection(filter.values()).is_empty() {
    fail :contradictory_filters(filter.label)
  }

  common
}
