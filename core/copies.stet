// Finds copies, which are the same query apart from filters on the labels that survive. They're
// looked for at two times. sides.stet checks a pair as it's made, from the filters that its queries
// keep. After `filter_inputs`, each pair within the tree is checked again, from the tree alone.
// Either way, `are_alike` decides whether their filters differ.

import ./filters { Filter, Filters, Values, any_value }
import ./meaning { takes_same_steps }
import ./problems { Problem }
import ./tree { Expr, Ranking, Selector }

// The filters on one label, from all the metrics that it's taken from.
type OnLabel { values: Values, patterns: List<Frozen<Filter>> }

// The filters that each of two trees has on a label. They're uneven if a side of a set operator,
// or what's ranked, differs in a way that doesn't show in them.
type Both { a: OnLabel, b: OnLabel, is_uneven: Bool = false }

// Those of each label that survives.
type Compared = Map<Text, Both>

pub fn is_same_query(a: Expr, b: Expr) -> Bool {
  claim if result { takes_same_steps(a, b) }

  compared(a, b) is not none
}

// Whether two queries have different filters on a label.
pub fn differ_on(a: Filters, b: Filters, label: Text) -> Bool {
  proved require a.labels.has(label), b.labels.has(label)
  claim result
    == (a.labels[label] != b.labels[label] or any pattern: Filter {
      pattern.label == label and a.patterns.has(pattern) != b.patterns.has(pattern)
    })

  not are_alike(a.labels[label], patterns_on(a, label), b.labels[label], patterns_on(b, label))
}

// Fails if a pair at any depth would match a query with a differently filtered copy of itself.
pub fn check_no_copies_within(expr: Expr) fails Problem {
  match expr {
    :select(_) | :change(_, _, _) => {}
    :aggregate(_, _, inner) | :percentile(_, inner) => check_no_copies_within(inner)
    :with_number(inner, _, _) | :complement(inner) | :ranked(_, inner, _) =>
      check_no_copies_within(inner)
    :set(left, :or_else | :or_zero, _, right) => {
      check_no_copies_within(left)
      check_no_copies_within(right)
    }
    :binary(left, _, matching, right) | :set(left, _, matching, right) => {
      check_no_copies_within(left)
      check_no_copies_within(right)
      if matching is :all_labels and compared(left, right) is some(labels) {
        for label, both in labels {
          if not both.a.is_like(both.b) { fail :paired_with_itself(label) }
        }
      }
    }
  }
}

// Returns none if the trees are different queries. Their clauses needn't be the same, since a
// filter that fixes a label can turn a group_right into a group_left.
fn compared(a: Expr, b: Expr) -> Compared? {
  claim if result is not none { takes_same_steps(a, b) }

  match (a, b) {
    (:select(x), :select(y)) => compared_metrics(x, y)
    (:change(f, x, v), :change(g, y, w)) if f == g and v == w => compared_metrics(x, y)
    (:aggregate(f, kept, x), :aggregate(g, others, y)) if f == g and has_same_items(kept, others) =>
      surviving(try compared(x, y), label => kept.has(label))
    (:percentile(m, x), :percentile(n, y)) if m == n => compared(x, y)
    (:with_number(x, f, m), :with_number(y, g, n)) if f == g and m == n => compared(x, y)
    (:complement(x), :complement(y)) => compared(x, y)
    (:ranked(f, x, a_later), :ranked(g, y, b_later)) if is_same_ranking(f, g) =>
      merged(before_ranking(try compared(x, y), f), compared_filters(a_later, b_later))
    (:binary(a_left, f, m, a_right), :binary(b_left, g, n, b_right)) if f == g => {
      left = try compared(a_left, b_left)
      right = try compared(a_right, b_right)
      merged(
        try surviving(left, label => m.keeps_left(label) and n.keeps_left(label)),
        try surviving(right, label => m.keeps_right(label) and n.keeps_right(label)),
      )
    }
    (:set(a_left, f, m, a_right), :set(b_left, g, n, b_right)) if f == g => {
      left = try compared(a_left, b_left)
      right =
        try surviving(try compared(a_right, b_right), label => m.is_on(label) and n.is_on(label))
      match f {
        :only_where => merged(left, right)
        :except_where => with_side(left, right)
        :or_else | :or_zero => with_side(with_side(either(left, right), left), right)
      }
    }
    else => none
  }
}

fn compared_metrics(a: Selector, b: Selector) -> Compared? {
  if a.name == b.name { compared_filters(a.filters, b.filters) } else { none }
}

fn compared_filters(a: Filters, b: Filters) -> Compared {
  Map.of(
    a.labels.keys() + b.labels.keys(),
    label => (copy label, Both { a: filters_on(a, label), b: filters_on(b, label) }),
  )
}

fn is_same_ranking(a: Ranking, b: Ranking) -> Bool {
  a.direction == b.direction and a.count == b.count and has_same_items(a.within, b.within)
}

// A filter before a ranking changes which series win, so the same one after it doesn't make up for
// it.
fn before_ranking(take labels: Compared, ranking: Ranking) -> Compared {
  for label, edit both in labels {
    if both.differs() and not ranking.within.has(label) { both.is_uneven = true }
  }

  labels
}

// A label that a pair takes from both of its sides has the filters of both.
fn merged(take left: Compared, right: Compared) -> Compared {
  for label, both in right {
    left[label] = if left.get(label) is some(own) { own.merged(both) } else { both }
  }

  left
}

// The sides of an `or` have the same regular expressions, and it has the values of both.
fn either(left: Compared, right: Compared) -> Compared {
  Map.of(left.keys(), label => {
    own = left[label]
    other = right.get(label) else own
    (copy label, Both { a: own.a.widened(other.a), b: own.b.widened(other.b) })
  })
}

// Notes where a side of a set operator differs, among the series that both results could have.
fn with_side(take labels: Compared, side: Compared) -> Compared {
  for label, own in side {
    if not own.differs() { continue }
    edit both = labels.get(label) else continue
    common = both.a.merged(both.b)
    if own.is_uneven or not own.a.merged(common).is_like(own.b.merged(common)) {
      both.is_uneven = true
    }
  }

  labels
}

// A filter on a label that's dropped changes the values, and so makes a different query.
fn surviving(take labels: Compared, is_kept: fn(Text) -> Bool) -> Compared? {
  if labels.any((label, both) => not is_kept(label) and both.differs()) { return none }
  labels.retain((label, _) => is_kept(label))
  labels
}

// A metric may have been declared twice, and once without this label.
fn filters_on(filters: Filters, label: Text) -> OnLabel {
  OnLabel {
    values: filters.labels.get(label) else any_value,
    patterns: patterns_on(filters, label),
  }
}

fn patterns_on(filters: Filters, label: Text) -> List<Frozen<Filter>> {
  claim every pattern: Filter {
    result.has(pattern) == (pattern.label == label and filters.patterns.has(pattern))
  }

  filters.patterns.filter(pattern => pattern.label == label)
}

fn Both.merged(self, other: Both) -> Both {
  Both { a: @a.merged(other.a), b: @b.merged(other.b), is_uneven: @is_uneven or other.is_uneven }
}

fn Both.differs(self) -> Bool { @is_uneven or not @a.is_like(@b) }

fn OnLabel.merged(self, other: OnLabel) -> OnLabel {
  OnLabel {
    values: @values.intersection(other.values),
    patterns: @patterns + other.patterns.filter(pattern => not @patterns.has(pattern)),
  }
}

fn OnLabel.widened(self, other: OnLabel) -> OnLabel {
  OnLabel { values: @values.union(other.values), patterns: @patterns }
}

fn OnLabel.is_like(self, other: OnLabel) -> Bool {
  are_alike(@values, @patterns, other.values, other.patterns)
}

// Whether two sides have the same filters on a label. It takes them apart so that a query's values
// can be compared without being copied.
fn are_alike(
  a: Values,
  a_patterns: [Frozen<Filter>],
  b: Values,
  b_patterns: [Frozen<Filter>],
) -> Bool {
  claim result
    == (a == b and every pattern: Filter { a_patterns.has(pattern) == b_patterns.has(pattern) })

  a == b and has_same_items(a_patterns, b_patterns)
}

fn has_same_items<T: Equal>(a: [T], b: [T]) -> Bool {
  a.all(item => b.has(item)) and b.all(item => a.has(item))
}
