// The series and values that Prometheus returns for a tree, for the claims about filters. Like
// meaning.stet, this follows PromQL's documentation, and calls none of the code that builds a tree.

import ./filters { Filter, Filters, Labels }
import ./matching { Matching }
import ./tree { Aggregation, Change, Expr, Operator, Ranking, Selector, SetOperator, Window }

pub spec data Database { stored: List<Stored> }

// Any answers to the questions that a tree leaves to the server.
pub spec data Server {
  regex_matches: List<(Text, Text)>,  // Each regular expression, with each text that it matches.
  // The comparisons that don't hold, and the rates that have too few samples.
  dropped: List<Value>,
  outranked: List<Entrant>,  // The series that a ranking leaves out, by their values or in a tie.
}

// A series, with all those that it's ranked among.
pub spec data Entrant { ranking: Ranking, series: Series, group: List<Series> }

pub spec data Label { name: Text, value: Text }
pub spec data Stored { name: Text, labels: List<Label> }
pub spec data Series { labels: List<Label>, value: Value }

// A value is kept as the calculation that gives it, from particular stored series. So two that are
// the same here are the same number, however the server rounds or estimates.
pub spec type Value =
  | sample(Stored)
  | change(Change, Window, Stored)
  | number(F64)
  | summary(Summary, List<Series>)
  | operation(Value, Operator, Value)

pub spec type Summary = aggregate(Aggregation) | percentile(F64)

// The labels by which series are grouped or paired.
pub spec type Key = only(List<Text>) | all_but_le | all

pub spec fn results(expr: Expr, stored: [Stored], server: Server) -> [Series] {
  match expr {
    :select(selector) => stored.flat_map(each => read(selector, each, :sample(each), server))
    :change(change, selector, window) =>
      stored.flat_map(each => read(selector, each, :change(change, window, each), server))
    :aggregate(aggregation, kept, inner) =>
      summarized(results(inner, stored, server), :aggregate(aggregation), :only(kept))
    :percentile(rank, buckets) =>
      summarized(results(buckets, stored, server), :percentile(rank), :all_but_le)
    :with_number(inner, operator, number) => results(inner, stored, server)
      .flat_map(each => one(each.labels, :operation(each.value, operator, :number(number)), server))
    :complement(inner) => results(inner, stored, server)
      .flat_map(each => one(each.labels, :operation(:number(1.0), :subtract, each.value), server))
    :ranked(ranking, inner, later) => winners(results(inner, stored, server), ranking, server)
      .filter(each => passes_all(each.labels, later, server))
    :binary(left, operator, matching, right) => paired(
      results(left, stored, server),
      operator,
      matching,
      results(right, stored, server),
      server,
    )
    :set(left, operator, matching, right) => picked(
      results(left, stored, server),
      operator,
      key_of(matching),
      results(right, stored, server),
    )
  }
}

// A series with this value, or no series if the server drops it.
pub spec fn one(labels: List<Label>, value: Value, server: Server) -> [Series] {
  if server.dropped.any(each => identical(each, value)) { [] } else { [Series { labels, value }] }
}

pub spec fn read(selector: Selector, stored: Stored, value: Value, server: Server) -> [Series] {
  if selects(selector, stored, server) { one(stored.labels, value, server) } else { [] }
}

pub spec fn selects(selector: Selector, stored: Stored, server: Server) -> Bool {
  stored.name == selector.name and passes_all(stored.labels, selector.filters, server)
}

pub spec fn passes_all(labels: [Label], filters: Filters, server: Server) -> Bool {
  (every name, values in filters.labels { values.allows(value_of(labels, name)) })
    and every pattern in filters.patterns { passes(labels, pattern, server) }
}

pub spec fn passes(labels: [Label], filter: Filter, server: Server) -> Bool {
  accepts(filter, value_of(labels, filter.label), server)
}

pub spec fn accepts(filter: Filter, value: Text, server: Server) -> Bool {
  match filter.condition {
    :among(values) => values.allows(value)
    :matches(regex) => server.regex_matches.has((regex, value))
    :not_matches(regex) => not server.regex_matches.has((regex, value))
  }
}

// A series that lacks a label has the value "".
pub spec fn value_of(labels: [Label], name: Text) -> Text {
  first = labels.first() else return ""
  if first.name == name { first.value } else { value_of(labels[1..], name) }
}

pub spec fn Key.has(self, name: Text) -> Bool {
  match self {
    :only(names) => names.has(name)
    :all_but_le => name != "le"
    :all => true
  }
}

pub spec fn Key.kept(self, labels: [Label]) -> [Label] { labels.filter(label => @has(label.name)) }

pub spec fn agree(a: Series, b: Series, key: Key) -> Bool {
  every name: Text {
    if key.has(name) { value_of(a.labels, name) == value_of(b.labels, name) }
  }
}

// One series for each group of inputs that agree on a key.
pub spec fn summarized(inputs: [Series], summary: Summary, key: Key) -> [Series] {
  decreases inputs.size

  first = inputs.first() else return []
  group = [first] + inputs[1..].filter(each => agree(first, each, key))
  others = inputs[1..].filter(each => not agree(first, each, key))
  [Series { labels: key.kept(first.labels), value: :summary(summary, group) }]
    + summarized(others, summary, key)
}

// What `topk` and `bottomk` return. Whether a series is kept depends on its own group alone.
pub spec fn winners(inputs: [Series], ranking: Ranking, server: Server) -> [Series] {
  inputs.filter(each => wins(each, inputs, ranking, server))
}

pub spec fn wins(series: Series, inputs: [Series], ranking: Ranking, server: Server) -> Bool {
  group = inputs.filter(each => agree(series, each, :only(ranking.within)))
  not server.outranked.any(each => identical(each, Entrant { ranking, series, group }))
}

pub spec fn key_of(matching: Matching) -> Key {
  match matching {
    :all_labels => :all
    :on(shared) | :group_left(shared, _) | :group_right(shared, _) => :only(shared)
  }
}

// What PromQL's `and`, `unless` and `or` return.
pub spec fn picked(lefts: [Series], operator: SetOperator, key: Key, rights: [Series]) -> [Series] {
  match operator {
    :only_where => by_partner(lefts, true, key, rights)
    :except_where => by_partner(lefts, false, key, rights)
    :or_else | :or_zero => lefts + by_partner(rights, false, key, lefts)
  }
}

// The series that have a partner among `others`, or else those that don't.
pub spec fn by_partner(series: [Series], is_found: Bool, key: Key, others: [Series]) -> [Series] {
  series.filter(each => has_partner(each, key, others) == is_found)
}

pub spec fn has_partner(series: Series, key: Key, others: [Series]) -> Bool {
  any other in others { agree(series, other, key) }
}

// Every pair that agrees. A real server refuses many with many, which `matches_safely` rules out.
pub spec fn paired(
  lefts: [Series],
  operator: Operator,
  matching: Matching,
  rights: [Series],
  server: Server,
) -> [Series] {
  lefts.flat_map(a => rights.flat_map(b => pair(a, operator, matching, b, server)))
}

pub spec fn pair(
  a: Series,
  operator: Operator,
  matching: Matching,
  b: Series,
  server: Server,
) -> [Series] {
  opaque

  key = key_of(matching)
  labels = match matching {
    :all_labels => a.labels
    :on(_) => key.kept(a.labels)
    :group_left(_, copied) => with_copies(a.labels, copied, b.labels)
    :group_right(_, copied) => with_copies(b.labels, copied, a.labels)
  }

  if agree(a, b, key) { one(labels, :operation(a.value, operator, b.value), server) } else { [] }
}

// A series' labels, once those that are named have been replaced by its partner's.
pub spec fn with_copies(own: [Label], names: [Text], partner: [Label]) -> [Label] {
  own.filter(label => not names.has(label.name)) + partner.filter(label => names.has(label.name))
}

pub spec fn passing(series: [Series], filter: Filter, server: Server) -> [Series] {
  series.filter(each => passes(each.labels, filter, server))
}

// Whether some data makes an expression return a series that passes a filter.
pub spec fn can_return(expr: Expr, filter: Filter) -> Bool {
  opaque

  any data: Database, server: Server {
    passing(results(expr, data.stored, server), filter, server).size > 0
  }
}

// Whether, on any data, `after` returns just the series of `before` that pass a filter, each with
// the labels and the value that it had.
pub spec fn picks_out(after: Expr, before: Expr, filter: Filter) -> Bool {
  opaque

  every data: Database, server: Server {
    identical(
      results(after, data.stored, server),
      passing(results(before, data.stored, server), filter, server),
    )
  }
}

// Whether, on any data, `after` returns what `before` would if only the series that pass a filter
// were stored.
pub spec fn reads_only(after: Expr, before: Expr, filter: Filter) -> Bool {
  opaque

  every data: Database, server: Server {
    passed = data.stored.filter(each => passes(each.labels, filter, server))
    identical(results(after, data.stored, server), results(before, passed, server))
  }
}

// Whether, on any data, each series of `after` is one of `before`, with the labels and the value
// that it had.
pub spec fn only_leaves_out(after: Expr, before: Expr) -> Bool {
  opaque

  every data: Database, server: Server {
    every series in results(after, data.stored, server) {
      any each in results(before, data.stored, server) { identical(each, series) }
    }
  }
}

// Whether, on any data, `after` still returns each series of `before` that passes these filters.
pub spec fn keeps_passing(after: Expr, before: Expr, filters: [Filter]) -> Bool {
  opaque

  every data: Database, server: Server {
    every series in results(before, data.stored, server) {
      if every filter in filters { passes(series.labels, filter, server) } {
        any each in results(after, data.stored, server) { identical(each, series) }
      }
    }
  }
}

pub spec fn returns_nothing(expr: Expr) -> Bool {
  opaque

  every data: Database, server: Server { results(expr, data.stored, server).size == 0 }
}

// A query's tree, with the filters on the labels that survive it.
pub spec data Filtered { expr: Expr, filters: Filters }

pub spec fn obeys(series: Series, query: Filtered, server: Server) -> Bool {
  passes_all(series.labels, query.filters, server)
}

// One series for each combination of these labels, whose value is a count times 0.
pub spec fn zeroed(series: [Series], labels: List<Text>, server: Server) -> [Series] {
  summarized(series, :aggregate(:count), :only(labels))
    .flat_map(each => one(each.labels, :operation(each.value, :multiply, :number(0.0)), server))
}

// Whether, on any data, `after` returns the series of `first`, and then a zero for each combination
// of labels that `first` lacks, `second` has and the filters of `first` allow.
pub spec fn fills_in_zeros(after: Expr, first: Filtered, second: Expr) -> Bool {
  opaque

  every data: Database, server: Server {
    real = results(first.expr, data.stored, server)
    zeros = zeroed(results(second, data.stored, server), first.filters.labels.keys(), server)
      .filter(zero => obeys(zero, first, server))
    identical(
      results(after, data.stored, server),
      real + by_partner(zeros, false, :only(first.filters.labels.keys()), real),
    )
  }
}

// Whether, on any data, `after` returns every series of `before` as it was, and any others obey its
// filters and differ from each of its series in one of its labels.
pub spec fn only_fills_gaps(after: Expr, before: Filtered) -> Bool {
  opaque

  every data: Database, server: Server {
    fills_gaps(
      results(after, data.stored, server),
      results(before.expr, data.stored, server),
      before,
      server,
    )
  }
}

pub spec fn fills_gaps(all: [Series], real: [Series], query: Filtered, server: Server) -> Bool {
  real.size <= all.size and identical(all[..real.size], real) and every added in all[real.size..] {
    obeys(added, query, server)
      and every each in real { are_apart(added, each, query.filters.labels) }
  }
}

spec fn are_apart(a: Series, b: Series, labels: Labels) -> Bool {
  any label, _ in labels { value_of(a.labels, label) != value_of(b.labels, label) }
}
