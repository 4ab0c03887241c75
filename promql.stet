// Builds Prometheus queries, and keeps track of their labels and units.

pub module

part core/asked, core/sides

import ./core/copies { check_no_copies_within, differ_on, is_same_query }
import ./core/crossed_sides {
  adds_what_is_asked_for, check_crossed_sides, crosses, gaps_are_asked_for,
}
import ./core/dropping_names { is_same_but_for_names, with_one_name }
import ./core/filters { Filters, Values, any_value, each_has_a_value, permits, unfiltered }
import ./core/legends { legend, percentiles_in }
import ./core/matching {
  Matching, can_agree, has_labels_of_right, is_in_pair, is_pinned_down, is_shared,
}
import ./core/meaning {
  adds_percentiles, describes, has_pattern, lists_patterns, matches_safely, needs_no_value,
  survives, takes_rates_first,
}
import ./core/problems
import ./core/pushdown { Reach, filtered_selector }
import ./core/pushdown_proofs {
  is_narrowed, pushing_down_picks_out, reaching_every_metric_filters_inputs,
}
import ./core/results {
  Filtered, can_return, fills_in_zeros, only_fills_gaps, only_leaves_out, picks_out, reads_only,
}
import ./core/ruled_out { check_matches_keep_a_value, is_ruled_out, ruling_out_loses_nothing }
import ./core/tree {
  Aggregation, Change, Count, Direction, Expr, Operator, Ranking, Selector, SetOperator, Window,
  bucket_label, bucket_suffix,
}
import ./core/units
import ./core/valid_names { is_label_name, is_metric_name }
import ./core/writing
import ./core/zeros { with_zeros }

// Why a declaration or an operation was refused. It prints as a sentence.
pub type Problem = problems.Problem

// A metric is a :counter, a :gauge or a :histogram.
pub type Kind = tree.Kind

// One of :above, :at_least, :below, :at_most, :equal and :not_equal.
pub type Comparison = tree.Comparison

// A unit of measure. Combine units with `per` and `times`, as in `bytes.per(seconds)`.
pub type Unit = units.Unit
pub type InvalidUnit = units.InvalidUnit

// What's left when units cancel. It also suits a plain number, such as the metric `up`.
pub const ratio: Unit = units.ratio
pub const seconds: Unit = units.seconds
pub const bytes: Unit = units.bytes
pub const percent: Unit = units.percent

// The unit of `count_by`.
pub const series: Unit = units.series

// A unit of your own, such as "requests". Units with different names are never converted.
pub fn unit(name: Str) -> Unit fails units.InvalidUnit { units.named(name) }

// A test of one label. As in Prometheus, a series that lacks the label has the value "".
pub type Filter = filters.Filter

pub fn equals(label: Str, value: Str) -> Filter { one_of(label, [copy value]) }

pub fn not_equals(label: Str, value: Str) -> Filter { none_of(label, [copy value]) }

pub fn one_of(label: Str, values: [Text]) -> Filter {
  filters.new(label, :among(:only(Set.of(values))))
}

pub fn none_of(label: Str, values: [Text]) -> Filter {
  filters.new(label, :among(:all_but(Set.of(values))))
}

// The regular expression has to match the whole value. It's passed to the server unchecked, so use
// `one_of` for text that comes from outside.
pub fn matches(label: Str, regex: Str) -> Filter { filters.new(label, :matches(regex)) }

pub fn not_matches(label: Str, regex: Str) -> Filter { filters.new(label, :not_matches(regex)) }

// A metric, or something that's computed from metrics. Each method returns a new Query, so one can
// be the start of many.
pub type Query {
  body: Body,
  // The labels that survive and the filters on them, so that a call needn't search the body.
  filters: Filters,
  pub readonly unit: Unit,
}
  // A counter's rate is always taken before its series are summed.
  claim if @body is :value(expr) { takes_rates_first(expr) }
  // Its labels are exactly those that survive the operations, with just the values that its filters
  // leave them. Matches are worked out from these, so one value too many could find nothing.
  claim if @body is :value(expr) { describes(@filters.labels, expr) }
  claim if @body is :raw(raw) { raw.has_filters(@filters) }
  claim if @body is :value(expr) { lists_patterns(@filters.patterns, expr) }
  claim @filters.has_patterns_on_its_labels()
  claim if @body is :raw(raw) { raw.selector.filters.has_patterns_on_its_labels() }
  // Filters leave each label some value, and never rule out both sides of an `or`.
  claim each_has_a_value(@filters.labels)
  claim if @body is :raw(raw) { each_has_a_value(raw.selector.filters.labels) }
  claim if @body is :value(expr) { not needs_no_value(expr) }
  // No match could pair many series with many.
  claim if @body is :value(expr) { matches_safely(expr) }
  // Percentiles are never summed or averaged.
  claim if @body is :value(expr) { not adds_percentiles(expr) }
  // A histogram is known by the name that its counters share, and not by that of its buckets.
  claim if @body is :raw(raw) and raw.selector.kind == :histogram {
    not raw.selector.name.ends_with("_bucket")
  }

type Body = raw(Raw) | value(Frozen<Expr>)

// A counter or a histogram whose rate hasn't been taken. In a sum of counters, one restart would
// look like a reset of them all, so a sum is only noted here, and is written later around the rate.
type Raw { selector: Selector, is_summed: Bool = false }

// Only a sum drops any of the metric's labels, and those that are left have the metric's filters.
spec fn Raw.has_filters(self, filters: Filters) -> Bool {
  (own, labels) = (@selector.filters, filters.labels)
  (@selector.kind != :histogram or not own.labels.has(bucket_label))
    and (@is_summed or every label: Text { labels.has(label) == own.labels.has(label) })
    and (every label: Text {
      if labels.has(label) { own.labels.has(label) }
    })
    and (every label: Text, value: Text {
      permits(labels, label, value) == (labels.has(label) and permits(own.labels, label, value))
    })
    and every pattern: Filter {
      filters.patterns.has(pattern) == (labels.has(pattern.label) and own.patterns.has(pattern))
    }
}

// A finished query. The legend is a pattern for Grafana, such as "p99 {{job}}".
pub data Built { text: Text, unit: Unit, labels: List<Text>, legend: Text }

// Declares a metric. List all of its labels, including those that scraping adds, such as `job` and
// `instance`, since they decide how its series are matched. For a histogram, leave out the suffix
// `_bucket` and the label `le`, and give the unit of what it measures.
pub fn metric(name: Str, kind: Kind, unit: Unit, labels: [Text]) -> Query fails Problem {
  claim succeeds == can_declare(name, kind, labels)
  claim if succeeds { result.is_metric(name, kind) and result.has_just(labels) }
  claim if succeeds { identical(result.unit, unit) }
  claim if succeeds and kind != :gauge { result.raw(kind) is not none }

  if not is_metric_name(name) { fail :invalid_name(name) }
  for label in labels {
    if not is_label_name(label) { fail :invalid_name(label) }
  }

  if kind == :histogram and labels.has(bucket_label) { fail :bucket_label_declared }
  if kind == :histogram and name.ends_with(bucket_suffix) { fail :bucket_suffix_declared(name) }

  selector = Selector { name, kind, filters: unfiltered(labels) }
  if kind == :gauge { return computed(:select(selector), selector.filters, unit) }

  Query { body: :raw(Raw { selector }), filters: selector.filters, unit }
}

// The labels of the result's series, in the order in which they were declared.
pub fn Query.label_names(self) -> List<Text> {
  claim @has_just(result)

  @filters.labels.keys()
}

// Keeps the series of the result that pass, and leaves their values as they were. The filter is
// written on the metrics that the label comes from. It never lets another series into a ranking.
pub fn Query.filter(self, filter: Filter) -> Query fails Problem {
  claim if @may_pass(filter) { succeeds }
  claim if not @filters.labels.has(filter.label) { fails }
  claim if succeeds { result.is_filtered(self, filter, :sources) }
  claim if succeeds { identical(result.unit, @unit) }

  @filters.check_known([filter.label])
  query = @pushed_down(filter, :sources)
  proof {
    if query.body is :value(now) and @body is :value(was) {
      pushing_down_picks_out(now, was, filter)
    }
  }

  query
}

// Filters every metric before anything is computed, even by a label that's summed away later, as a
// dashboard's choice of cluster does. Fails unless they all have the label, since a ratio of one
// cluster to all of them would look right and be wrong.
pub fn Query.filter_inputs(self, filter: Filter) -> Query fails Problem {
  claim if succeeds { result.is_filtered(self, filter, :every_metric) }
  claim if succeeds { identical(result.unit, @unit) }

  query = @pushed_down(filter, :every_metric)
  proof {
    if query.body is :value(now) and @body is :value(was) {
      reaching_every_metric_filters_inputs(now, was, filter)
    }
  }

  // Beneath a sum that drops the label, the two sides of a match may now have no value in common,
  // or have lost the difference that made them two queries.
  if query.body is :value(now) and @body is :value(was) {
    check_matches_keep_a_value(was, filter)
    check_no_copies_within(now)
  }

  query
}

fn Query.pushed_down(self, filter: Filter, reach: Reach) -> Query fails Problem {
  filters = if @filters.labels.has(filter.label) {
    @filters.narrowed(filter)
  } else {
    copy @filters
  }

  match @body {
    :raw(raw) => Query {
      body: :raw(Raw { ..raw, selector: filtered_selector(raw.selector, filter, :every_metric) }),
      filters,
      unit: @unit,
    }
    :value(expr) => {
      // An earlier filter, on another label, may have ruled out the only side that has these
      // values.
      filtered = pushdown.filtered(expr, filter, reach)
      if is_ruled_out(filtered) {
        proof {
          // So no data could have given a series that passes.
          if reach == :sources and @filters.labels.has(filter.label) {
            ruling_out_loses_nothing(filtered, expr, filter)
          }
        }

        fail :contradictory_filters(filter.label)
      }

      Query { body: :value(filtered), filters, unit: @unit }
    }
  }
}

// How fast a counter rose over the window, per second. If the counter has been summed, the rate is
// written inside the sum.
pub fn Query.rate(self, window: Duration) -> Query fails Problem {
  claim succeeds == @can_read(:counter, window)
  claim if succeeds { result.is_change(:rate, self, window) }
  claim if succeeds { result.unit.is_quotient(@unit, seconds) }

  @change(:rate, window, @unit.per(seconds))
}

// How much a counter rose over the window. Like a rate, it's written inside any sum.
pub fn Query.increase(self, window: Duration) -> Query fails Problem {
  claim succeeds == @can_read(:counter, window)
  claim if succeeds { result.is_change(:increase, self, window) }
  claim if succeeds { identical(result.unit, @unit) }

  @change(:increase, window, @unit)
}

fn Query.change(self, change: Change, length: Duration, unit: Unit) -> Query fails Problem {
  raw = @raw(:counter) else fail :not_a_counter
  window = Window.of(length) else fail :invalid_window(length)
  selector = raw.selector
  changes = computed(:change(change, selector, window), selector.filters, unit)
  if raw.is_summed { changes.sum_by(@label_names()) } else { changes }
}

// Estimates a percentile of what a histogram observed in the window, as in `percentile(99.9, 5m)`.
// Percentiles can't be added up, so sum the histogram first.
pub fn Query.percentile(self, rank: F64, window: Duration) -> Query fails Problem {
  claim succeeds == (@can_read(:histogram, window) and 0.0 <= rank <= 100.0)
  claim if succeeds { result.is_percentile(rank, self, window) }
  claim if succeeds { identical(result.unit, @unit) }

  if not (0.0 <= rank <= 100.0) { fail :invalid_percentile }
  rates = @buckets().rate(window)
  computed(:percentile(rank, rates.value()), @filters, @unit)
}

// The mean of what a histogram observed in the window.
pub fn Query.mean(self, window: Duration) -> Query fails Problem {
  claim succeeds == @can_read(:histogram, window)
  claim if succeeds { result.is_mean(self, window) }
  claim if succeeds { result.unit == @unit }

  total = @histogram_part("_sum", @unit).rate(window)
  count = @observations(ratio).rate(window)
  prove every label: Text {
    identical(total.filters.labels.get(label), count.filters.labels.get(label))
  }

  prove every label: Text {
    can_agree(total.filters.labels, count.filters.labels, label) == @filters.labels.has(label)
  } by {
    matching.alike_sides_agree(total.filters.labels, count.filters.labels, label)
  }

  prove total.can_pair_with(count)
  total.divided_by(count)
}

// The counter of a histogram's observations. The unit says what they are, such as requests.
pub fn Query.observations(self, unit: Unit) -> Query fails Problem {
  claim succeeds == (@raw(:histogram) is not none)
  claim if succeeds { result.is_observations(self) }
  claim if succeeds { identical(result.unit, unit) }

  @histogram_part("_count", unit)
}

// One of a histogram's counters, which is filtered and summed as the histogram was.
fn Query.histogram_part(self, suffix: Str, unit: Unit) -> Query fails Problem {
  raw = @raw(:histogram) else fail :not_a_histogram
  Query {
    body: :raw(Raw { ..raw, selector: raw.selector.counter(suffix) }),
    filters: @filters,
    unit,
  }
}

// A sum of buckets has to keep this label, since it's what a percentile is estimated from.
fn Query.buckets(self) -> Query fails Problem {
  raw = @raw(:histogram) else fail :not_a_histogram
  var selector = raw.selector.counter(bucket_suffix), filters = @filters
  selector.filters.labels[bucket_label] = any_value
  filters.labels[bucket_label] = any_value
  Query { body: :raw(Raw { ..raw, selector }), filters, unit: ratio }
}

// Adds up the series that agree on these labels, and drops the other labels. Fails for percentiles,
// as do `sum_without` and `average_by`.
pub fn Query.sum_by(self, labels: [Text]) -> Query fails Problem {
  claim succeeds == (@has_all(labels) and not @gives_percentiles())
  claim if succeeds { result.is_aggregate(:sum, self) and result.has_just(labels) }
  claim if succeeds { identical(result.unit, @unit) }

  @aggregate(:sum, labels)
}

// Adds up the series that differ only in these labels, and drops them.
pub fn Query.sum_without(self, labels: [Text]) -> Query fails Problem {
  claim succeeds == (@has_all(labels) and not @gives_percentiles())
  claim if succeeds { result.is_aggregate(:sum, self) }
  claim if succeeds {
    every label: Text {
      result.filters.labels.has(label) == (@filters.labels.has(label) and not labels.has(label))
    }
  }

  claim if succeeds { identical(result.unit, @unit) }

  @filters.check_known(labels)
  @sum_by(@label_names().filter(label => not labels.has(label)))
}

pub fn Query.average_by(self, labels: [Text]) -> Query fails Problem {
  claim succeeds == (@has_all(labels) and @body is :value(_) and not @gives_percentiles())
  claim if succeeds { result.is_aggregate(:avg, self) and result.has_just(labels) }
  claim if succeeds { identical(result.unit, @unit) }

  @aggregate(:avg, labels)
}

pub fn Query.min_by(self, labels: [Text]) -> Query fails Problem {
  claim succeeds == (@has_all(labels) and @body is :value(_))
  claim if succeeds { result.is_aggregate(:min, self) and result.has_just(labels) }
  claim if succeeds { identical(result.unit, @unit) }

  @aggregate(:min, labels)
}

pub fn Query.max_by(self, labels: [Text]) -> Query fails Problem {
  claim succeeds == (@has_all(labels) and @body is :value(_))
  claim if succeeds { result.is_aggregate(:max, self) and result.has_just(labels) }
  claim if succeeds { identical(result.unit, @unit) }

  @aggregate(:max, labels)
}

// Counts the series that agree on these labels.
pub fn Query.count_by(self, labels: [Text]) -> Query fails Problem {
  claim succeeds == (@has_all(labels) and @body is :value(_))
  claim if succeeds {
    result.is_aggregate(:count, self) and result.has_just(labels)
  }

  claim if succeeds { result.unit == series }

  @aggregate(:count, labels)
}

fn Query.aggregate(self, aggregation: Aggregation, names: [Text]) -> Query fails Problem {
  filters = @filters.grouped(names)
  if aggregation == :sum and @body is :raw(raw) {
    return Query { body: :raw(Raw { ..raw, is_summed: true }), filters, unit: @unit }
  }

  inner = @value()
  if aggregation is :sum | :avg and percentiles_in(inner) is not :absent { fail :percentiles_added }

  unit = if aggregation == :count { series } else { @unit }
  computed(:aggregate(aggregation, filters.labels.keys(), inner), filters, unit)
}

// Keeps the `count` series with the highest values, among each group that agrees on these labels.
// They keep all of their labels. The server settles ties, and ranks each instant afresh.
pub fn Query.highest(self, count: Int, labels: [Text]) -> Query fails Problem {
  claim succeeds == @can_rank(count, labels)
  claim if succeeds { result.is_ranking(self, :topk, count, labels) }
  claim if succeeds {
    result.only_takes_from(self) and identical(result.unit, @unit)
  }

  @ranked(:topk, count, labels)
}

pub fn Query.lowest(self, count: Int, labels: [Text]) -> Query fails Problem {
  claim succeeds == @can_rank(count, labels)
  claim if succeeds { result.is_ranking(self, :bottomk, count, labels) }
  claim if succeeds {
    result.only_takes_from(self) and identical(result.unit, @unit)
  }

  @ranked(:bottomk, count, labels)
}

fn Query.ranked(self, direction: Direction, wanted: Int, names: [Text]) -> Query fails Problem {
  count = Count.of(wanted) else fail :invalid_count(wanted)
  inner = @value()
  ranking = Ranking { direction, count, within: @filters.grouped(names).labels.keys() }
  computed(:ranked(ranking, inner, Frozen.of(unfiltered(@label_names()))), @filters, @unit)
}

// The ratio of two queries. Like the other operators, it pairs series by the labels that the sides
// share, and fails if that could pair many with many, would rest on a regular expression, or would
// pair a query with a differently filtered copy of itself.
pub fn Query.divided_by(self, other: Query) -> Query fails Problem {
  claim if succeeds { result.is_pairing(self, :divide, other) }
  claim if succeeds { result.unit.is_quotient(@unit, other.unit) }
  claim if @can_pair_with(other) { succeeds }

  @combine(:divide, other)
}

pub fn Query.times(self, other: Query) -> Query fails Problem {
  claim if succeeds { result.is_pairing(self, :multiply, other) }
  claim if succeeds { result.unit.is_product(@unit, other.unit) }
  claim if @can_pair_with(other) { succeeds }

  @combine(:multiply, other)
}

// Fails unless the sides have the same unit, as do `minus` and `compare`.
pub fn Query.plus(self, other: Query) -> Query fails Problem {
  claim if succeeds { result.is_pairing(self, :add, other) }
  claim if succeeds { @unit == other.unit and identical(result.unit, @unit) }
  claim if @can_pair_with(other) and @unit == other.unit { succeeds }

  @combine(:add, other)
}

pub fn Query.minus(self, other: Query) -> Query fails Problem {
  claim if succeeds { result.is_pairing(self, :subtract, other) }
  claim if succeeds { @unit == other.unit and identical(result.unit, @unit) }
  claim if @can_pair_with(other) and @unit == other.unit { succeeds }

  @combine(:subtract, other)
}

// Keeps the pairs for which the comparison holds, each with the value of this side. Fails if the
// sides can't agree on a label and the result would take it from the other.
pub fn Query.compare(self, comparison: Comparison, other: Query) -> Query fails Problem {
  claim if succeeds { result.is_pairing(self, :compare(comparison), other) }
  claim if succeeds { @unit == other.unit and identical(result.unit, @unit) }
  claim succeeds
    == (@can_pair_with(other) and @unit == other.unit and not @would_be_relabeled_by(other))

  // The values are this side's, so they're never shown under labels that this side can't have.
  claim if succeeds { result.stays_within(self) }

  @combine(:compare(comparison), other)
}

// Neither side still needs its rate, one of them has at most one series for each match, and the
// match would neither rest on a regular expression nor have each series meet itself.
spec fn Query.can_pair_with(self, other: Query) -> Bool {
  @body is :value(_)
    and other.body is :value(_)
    and (is_pinned_down(@filters.labels, other.filters.labels)
      or is_pinned_down(other.filters.labels, @filters.labels))
    and not @rests_on_pattern(other)
    and not @meets_itself(other)
}

fn Query.combine(self, operator: Operator, other: Query) -> Query fails Problem {
  claim if succeeds { result.is_pairing(self, operator, other) }

  left = @value()
  right = other.value()
  unit = result_unit(@unit, operator, other.unit)
  pairing = @match_for_pair(operator, other)
  filters = pairing.result_filters(@filters, other.filters)
  computed(:binary(left, operator, pairing, right), filters, unit)
}

fn result_unit(left: Unit, operator: Operator, right: Unit) -> Unit fails Problem {
  match operator {
    :multiply => left.times(right)
    :divide => left.per(right)
    :add | :subtract | :compare(_) => if left == right {
      left
    } else {
      fail :different_units(left, right)
    }
  }
}

// Keeps the series that have a partner in the other query, whatever its value and its unit.
// Partners are found, or refused, as for `divided_by`, but it also fails if both sides have a label
// and can't agree on it. The result takes on the other's filters on the labels that both have.
pub fn Query.only_where(self, other: Query) -> Query fails Problem {
  claim succeeds == (@can_pair_with(other) and @can_agree_on_common_labels(other))
  claim if succeeds { result.is_by_partners(self, :only_where, other) }
  claim if succeeds { identical(result.unit, @unit) }

  left = @value()
  right = other.value()
  pairing = @match_for_partners(other)
  filters = pairing.onto_left().result_filters(@filters, other.filters)
  computed(:set(left, :only_where, pairing, right), filters, @unit)
}

// Keeps the series that `only_where` would leave out, and takes on none of the other's filters.
pub fn Query.except_where(self, other: Query) -> Query fails Problem {
  claim succeeds == (@can_pair_with(other) and @can_agree_on_common_labels(other))
  claim if succeeds { result.is_by_partners(self, :except_where, other) }
  claim if succeeds { identical(result.unit, @unit) }

  left = @value()
  right = other.value()
  computed(:set(left, :except_where, @match_for_partners(other), right), @filters, @unit)
}

// Adds the other query's series whose labels none of this one's has. Fails unless the sides have
// the same unit, the same labels and the same regular expressions on those.
pub fn Query.or_else(self, other: Query) -> Query fails Problem {
  claim succeeds == (@is_shaped_like(other) and @unit == other.unit)
  claim if succeeds { result.is_or_else(self, other) }
  claim if succeeds { identical(result.unit, @unit) }

  left = @value()
  right = other.value()
  @check_or_else(other)
  computed(:set(left, :or_else, :all_labels, right), @filters.widened(other.filters), @unit)
}

// Adds a 0 for each combination of this query's labels that it lacks and the other has, if it
// passes this one's filters. The other's unit, values and further labels don't matter. Fails if the
// other lacks one of the labels or can't agree on it, and for a copy or a regular expression as a
// pair does. It also fails after an `or_else` whose sides each allow more of a different label.
pub fn Query.or_zero(self, other: Query) -> Query fails Problem {
  claim succeeds
    == (@can_pair_with(other)
      and other.has_every_label_of(self)
      and @can_agree_on_common_labels(other)
      and not @has_crossed_sides())
  claim if succeeds { result.is_or_zero(self, other) }

  // A zero never replaces or doubles a real series, and has no label value that was ruled out.
  claim if succeeds { result.only_adds_to(self) }

  // Nor does it stand for a series that both sides of an `or_else` filtered out.
  claim if succeeds { result.only_adds_asked_for(self) }
  claim if succeeds { identical(result.unit, @unit) }

  left = @value()
  right = other.value()
  @check_or_zero(other)

  filled = with_zeros(left, @filters, right)
  proof gaps_are_asked_for(filled, @as_filtered(left))
  computed(filled, @filters, @unit)
}

// Keeps the series for which a comparison with a number holds. The unit is the number's, and has to
// be the query's too.
pub fn Query.threshold(self, comparison: Comparison, limit: F64, unit: Unit) -> Query
    fails Problem {
  claim succeeds == (@body is :value(_) and @unit == unit and limit.is_finite())
  claim if succeeds { result.is_with_number(self, :compare(comparison), limit) }
  claim if succeeds { @unit == unit and identical(result.unit, @unit) }

  operator: Operator = :compare(comparison)
  @with_number(operator, limit, result_unit(@unit, operator, unit))
}

// Multiplies by a number, and takes your word for the unit that results, as in `scaled(8.0, bits)`.
pub fn Query.scaled(self, factor: F64, unit: Unit) -> Query fails Problem {
  claim succeeds == (@body is :value(_) and factor.is_finite())
  claim if succeeds { result.is_with_number(self, :multiply, factor) }
  claim if succeeds { identical(result.unit, unit) }

  @with_number(:multiply, factor, unit)
}

pub fn Query.as_percent(self) -> Query fails Problem {
  claim succeeds == (@body is :value(_) and @unit == ratio)
  claim if succeeds { result.is_with_number(self, :multiply, 100.0) }
  claim if succeeds { result.unit == percent }

  if @unit != ratio { fail :not_a_ratio(@unit) }
  @scaled(100.0, percent)
}

// One minus a ratio, which turns the share that failed into the share that succeeded.
pub fn Query.complement(self) -> Query fails Problem {
  claim succeeds == (@body is :value(_) and @unit == ratio)
  claim if succeeds { result.is_complement(self) }
  claim if succeeds { result.unit == ratio }

  if @unit != ratio { fail :not_a_ratio(@unit) }
  computed(:complement(@value()), @filters, ratio)
}

fn Query.with_number(self, operator: Operator, number: F64, unit: Unit) -> Query fails Problem {
  if not number.is_finite() { fail :not_finite }
  computed(:with_number(@value(), operator, number), @filters, unit)
}

// Fails for a sum of counters whose rate was never taken, and for a histogram itself.
pub fn Query.build(self) -> Built fails Problem {
  claim succeeds == (@body is :value(_) or @raw(:counter) is some(raw) and not raw.is_summed)
  claim if succeeds { @has_just(result.labels) and @is_written_as(@finished()) }
  claim if succeeds {
    result.text == writing.text_of(@finished()) and identical(result.unit, @unit)
  }

  claim if succeeds { @finished() is :select(_) or takes_rates_first(@finished()) }
  claim if succeeds { matches_safely(@finished()) }
  claim if succeeds {
    every label: Text { result.labels.has(label) == survives(@finished(), label) }
  }

  expr = @finished()
  Built {
    text: writing.text_of(expr),
    unit: @unit,
    labels: @label_names(),
    legend: legend(expr, @filters.labels, @unit),
  }
}

// The tree to write out. A counter can be shown as it is, so long as nothing is computed from it.
fn Query.finished(self) -> Frozen<Expr> fails Problem {
  if @raw(:counter) is some(raw) and not raw.is_summed {
    Frozen.of(:select(raw.selector))
  } else {
    with_one_name(@value(), @filters.labels)
  }
}

// The tree to compute with, which a counter only has once its rate is taken.
fn Query.value(self) -> Frozen<Expr> fails Problem {
  match @body {
    :value(expr) => expr
    :raw(raw) if raw.selector.kind == :histogram => fail :needs_statistic(raw.selector.name)
    :raw(raw) => fail :needs_rate(raw.selector.name)
  }
}

fn Query.raw(self, kind: Kind) -> Raw? {
  claim (result is not none) == (@body is :raw(raw) and raw.selector.kind == kind)
  claim if result is some(found) { @body is :raw(raw) and identical(found, raw) }

  if @body is :raw(raw) and raw.selector.kind == kind { raw } else { none }
}

fn computed(take expr: Expr, take filters: Filters, take unit: Unit) -> Query {
  proved require takes_rates_first(expr), describes(filters.labels, expr), matches_safely(expr)
  proved require each_has_a_value(filters.labels),
    not adds_percentiles(expr),
    lists_patterns(filters.patterns, expr),
    filters.has_patterns_on_its_labels(),
    not needs_no_value(expr)

  Query { body: :value(Frozen.of(expr)), filters, unit }
}
