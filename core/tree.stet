// The tree of a PromQL expression.

import ./filters { Filters }
import ./matching { Matching }

// A counter only rises, until its process restarts. A gauge rises and falls. A histogram is a
// family of counters, whose names end in _bucket, _sum and _count.
pub type Kind = counter | gauge | histogram

// The label that has the upper bound of a histogram's bucket.
pub const bucket_label: Text = "le"

// What's added to a histogram's name to give that of its buckets.
pub const bucket_suffix: Text = "_bucket"

// A metric and its filters. A label has no value left if a filter has ruled out the side of a set
// operator that the metric is in. That side stays in the tree, and returns nothing.
pub data Selector { name: Text, kind: Kind, filters: Filters }

// The cases of these three have the names of PromQL's functions.
pub type Change = rate | increase
pub type Aggregation = sum | avg | min | max | count
pub type Direction = topk | bottomk

pub type Count = Int where 1 <= it <= 1_000_000

// Keeps `count` series of each group that agrees on the labels in `within`.
pub data Ranking { direction: Direction, count: Count, within: List<Text> }

// Prometheus counts a window in milliseconds, and holds it as 64 bits of nanoseconds.
pub type Window = Duration where 1ms <= it <= 24h * 365 * 292 and it.micros() % 1000 == 0

pub type Comparison = above | at_least | below | at_most | equal | not_equal
pub type Operator = add | subtract | multiply | divide | compare(Comparison)

// These pick whole series from their sides, and leave the values as they are.
// The right side of an `or_zero` is its zeros.
pub type SetOperator = only_where | except_where | or_else | or_zero

pub type Expr =
  | select(Selector)
  | change(Change, Selector, Window)
  | aggregate(Aggregation, List<Text>, Frozen<Expr>)
  | percentile(F64, Frozen<Expr>)
  | binary(Frozen<Expr>, Operator, Matching, Frozen<Expr>)
  | with_number(Frozen<Expr>, Operator, F64)
  | complement(Frozen<Expr>)
  // It holds the later filters that can't go beneath it, which pick among the series that it kept.
  | ranked(Ranking, Frozen<Expr>, Frozen<Filters>)
  // Series are partners if the matching would pair them. Its group isn't written.
  | set(Frozen<Expr>, SetOperator, Matching, Frozen<Expr>)

// One of the counters that a histogram is made of.
pub fn Selector.counter(self, suffix: Str) -> Selector {
  Selector { ..self, name: @name + suffix, kind: :counter }
}
