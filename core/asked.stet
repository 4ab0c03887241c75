// What each call is asked to build, for the claims of promql.stet.

part of promql

// Whether this is `left` and `right` joined by an operator, with the labels that README.md's table
// gives. Its series are paired by just the labels on which the sides can agree, and that neither
// rests on a regular expression nor has each series meet itself.
spec fn Query.is_pairing(self, left: Query, operator: Operator, right: Query) -> Bool {
  @body is :value(expr)
    and expr is :binary(a, written, clause, b)
    and written == operator
    and left.has_tree(a)
    and right.has_tree(b)
    and clause.lines_up(left.filters.labels, right.filters.labels)
    and not left.rests_on_pattern(right)
    and not left.meets_itself(right)
    and every label: Text {
      @filters.labels.has(label) == is_in_pair(left.filters.labels, right.filters.labels, label)
    }
}

// Whether each label that this shares with `source` has only values that `source` allows.
spec fn Query.stays_within(self, source: Query) -> Bool {
  every label: Text, value: Text {
    if source.filters.labels.has(label) and permits(@filters.labels, label, value) {
      permits(source.filters.labels, label, value)
    }
  }
}

// Whether this picks series of `first` by their partners in `second`, which are found as in a pair,
// and never ignores a label that both have.
spec fn Query.is_by_partners(self, first: Query, operator: SetOperator, second: Query) -> Bool {
  @has_labels_of(first)
    and @body is :value(expr)
    and expr is :set(a, written, clause, b)
    and written == operator
    and first.has_tree(a)
    and second.has_tree(b)
    and clause.lines_up(first.filters.labels, second.filters.labels)
    and not first.rests_on_pattern(second)
    and not first.meets_itself(second)
    and every label: Text {
      if survives(a, label) and survives(b, label) { meaning.is_matched(clause, label) }
    }
}

spec fn Query.is_or_else(self, first: Query, second: Query) -> Bool {
  @has_labels_of(first)
    and @body is :value(expr)
    and expr is :set(a, :or_else, :all_labels, b)
    and first.has_tree(a)
    and second.has_tree(b)
}

// Whether two queries have the same labels, with the same regular expressions on them.
spec fn Query.is_shaped_like(self, other: Query) -> Bool {
  @has_labels_of(other)
    and @body is :value(own)
    and other.body is :value(theirs)
    and every pattern: Filter { has_pattern(own, pattern) == has_pattern(theirs, pattern) }
}

spec fn Query.is_or_zero(self, first: Query, second: Query) -> Bool {
  identical(@filters.labels, first.filters.labels)
    and @body is :value(expr)
    and first.body is :value(own)
    and second.body is :value(theirs)
    and fills_in_zeros(expr, first.as_filtered(own), theirs)
}

spec fn Query.only_adds_to(self, first: Query) -> Bool {
  @body is :value(expr)
    and first.body is :value(own)
    and only_fills_gaps(expr, first.as_filtered(own))
}

spec fn Query.only_adds_asked_for(self, first: Query) -> Bool {
  @body is :value(expr)
    and first.body is :value(own)
    and adds_what_is_asked_for(expr, first.as_filtered(own))
}

spec fn Query.has_crossed_sides(self) -> Bool {
  @body is :value(expr) and crosses(expr, @filters.labels.keys())
}

// Query's own claims say that these are just the filters that its tree has.
spec fn Query.as_filtered(self, expr: Expr) -> Filtered { Filtered { expr, filters: @filters } }

spec fn Query.can_agree_on_common_labels(self, other: Query) -> Bool {
  every label, _ in @filters.labels {
    if other.filters.labels.has(label) { can_agree(@filters.labels, other.filters.labels, label) }
  }
}

// Whether a pair would take a label from the other side, though this one has it and can't agree.
spec fn Query.would_be_relabeled_by(self, other: Query) -> Bool {
  has_labels_of_right(@filters.labels, other.filters.labels)
    and not @can_agree_on_common_labels(other)
}

// Whether two queries are the same under different filters, and would be matched on all of their
// labels.
spec fn Query.meets_itself(self, other: Query) -> Bool {
  @is_refiltered(other) and every label: Text {
    if @filters.labels.has(label) or other.filters.labels.has(label) {
      can_agree(@filters.labels, other.filters.labels, label)
    }
  }
}

// `is_same_query` is the code's own. It's proved to tell other metrics, windows and steps apart,
// and the rest of it is only tested.
spec fn Query.is_refiltered(self, other: Query) -> Bool {
  @body is :value(own)
    and other.body is :value(theirs)
    and is_same_query(own, theirs)
    and any label, values in @filters.labels {
      other.filters.labels.get(label) != values
        or @has_pattern_beyond(other, label)
        or other.has_pattern_beyond(self, label)
    }
}

// Whether two queries would be matched on a label on which each has a filter that the other lacks,
// and at least one of the two is a regular expression.
spec fn Query.rests_on_pattern(self, other: Query) -> Bool {
  any label: Text {
    can_agree(@filters.labels, other.filters.labels, label)
      and @has_filter_beyond(other, label)
      and other.has_filter_beyond(self, label)
      and (@has_pattern_beyond(other, label) or other.has_pattern_beyond(self, label))
  }
}

// A filter that only rules values out doesn't count.
spec fn Query.has_filter_beyond(self, other: Query, label: Text) -> Bool {
  @has_pattern_beyond(other, label)
    or @filters.labels.get(label) is some(:only(_))
      and @filters.labels.get(label) != other.filters.labels.get(label)
}

spec fn Query.has_pattern_beyond(self, other: Query, label: Text) -> Bool {
  @body is :value(own) and other.body is :value(theirs) and any pattern: Filter {
    pattern.label == label and has_pattern(own, pattern) and not has_pattern(theirs, pattern)
  }
}

spec fn Query.has_tree(self, expr: Frozen<Expr>) -> Bool {
  @body is :value(own) and identical(own, expr)
}

spec fn Query.has_just(self, names: [Text]) -> Bool {
  every label: Text { @filters.labels.has(label) == names.has(label) }
}

spec fn Query.has_labels_of(self, other: Query) -> Bool {
  every label: Text {
    @filters.labels.has(label) == other.filters.labels.has(label)
  }
}

spec fn Query.has_every_label_of(self, other: Query) -> Bool {
  every label: Text {
    if other.filters.labels.has(label) { @filters.labels.has(label) }
  }
}

spec fn Query.has_all(self, names: [Text]) -> Bool {
  every name in names { @filters.labels.has(name) }
}

spec fn Query.gives_percentiles(self) -> Bool {
  @body is :value(expr) and meaning.gives_percentiles(expr)
}

// Whether this aggregates `inner`. The sum of a counter or a histogram is only noted, until its
// rate is taken.
spec fn Query.is_aggregate(self, aggregation: Aggregation, inner: Query) -> Bool {
  match (@body, inner.body) {
    (:raw(summed), :raw(raw)) =>
      aggregation == :sum and summed.is_summed and identical(summed.selector, raw.selector)
    (:value(expr), :value(_)) =>
      expr is :aggregate(written, _, operand) and written == aggregation and inner.has_tree(operand)
    else => false
  }
}

spec fn Query.can_rank(self, count: Int, names: [Text]) -> Bool {
  1 <= count <= 1_000_000 and @body is :value(_) and @has_all(names)
}

spec fn Query.is_ranking(
  self,
  inner: Query,
  direction: Direction,
  count: Int,
  names: [Text],
) -> Bool {
  identical(@filters.labels, inner.filters.labels)
    and @gives_percentiles() == inner.gives_percentiles()
    and @body is :value(expr)
    and expr is :ranked(ranking, operand, later)
    and inner.has_tree(operand)
    and ranking.direction == direction
    and ranking.count == count
    and lets_all_through(later)
    and every label: Text { ranking.within.has(label) == names.has(label) }
}

spec fn Query.only_takes_from(self, inner: Query) -> Bool {
  @body is :value(expr) and inner.body is :value(own) and only_leaves_out(expr, own)
}

spec fn Query.is_with_number(self, inner: Query, operator: Operator, number: F64) -> Bool {
  @has_labels_of(inner)
    and @body is :value(expr)
    and expr is :with_number(operand, written, written_number)
    and inner.has_tree(operand)
    and written == operator
    and identical(written_number, number)
}

spec fn Query.is_complement(self, inner: Query) -> Bool {
  @has_labels_of(inner)
    and @body is :value(expr)
    and expr is :complement(operand)
    and inner.has_tree(operand)
}

// Only a name can get a declaration refused. `is_metric_name` is the code's own, and is only
// tested.
spec fn can_declare(name: Str, kind: Kind, labels: [Text]) -> Bool {
  is_metric_name(name)
    and not (kind == :histogram and (labels.has("le") or name.ends_with("_bucket")))
    and every label in labels { is_metric_name(label) and not label.starts_with("__") }
}

// Whether this is a metric as it was declared, with no filter and no sum.
spec fn Query.is_metric(self, name: Str, kind: Kind) -> Bool {
  match @body {
    :raw(raw) => kind != :gauge and not raw.is_summed and selects_all(raw.selector, name, kind)
    :value(expr) =>
      kind == :gauge and expr is :select(selector) and selects_all(selector, name, kind)
  }
}

spec fn selects_all(selector: Selector, name: Str, kind: Kind) -> Bool {
  selector.name == name and selector.kind == kind and lets_all_through(selector.filters)
}

spec fn lets_all_through(filters: Filters) -> Bool {
  filters.patterns.size == 0 and every _, values in filters.labels { is_unfiltered(values) }
}

spec fn is_unfiltered(values: Values) -> Bool {
  values is :all_but(excluded) and excluded.size == 0
}

// The counter whose rate or increase an expression is, if it's summed just when `raw` was.
spec fn Raw.counter_in(self, expr: Expr, change: Change, window: Duration) -> Selector? {
  if not @is_summed { return counter_of(expr, change, window) }
  if expr is :aggregate(:sum, _, inner) { counter_of(inner, change, window) } else { none }
}

spec fn counter_of(expr: Expr, change: Change, window: Duration) -> Selector? {
  :change(written, selector, length) = expr else return none
  if written == change and length == window { selector } else { none }
}

// Whether a counter is the part of this histogram that has a suffix, with the same filters. The
// buckets have the label "le" as well, and none of them is left out.
spec fn Raw.has_part(self, counter: Selector, suffix: Str) -> Bool {
  counter.name == @selector.name + suffix
    and identical(counter.filters.patterns, @selector.filters.patterns)
    and every label: Text {
      if suffix == "_bucket" and label == "le" {
        counter.filters.labels.get(label) is some(values) and is_unfiltered(values)
      } else {
        identical(counter.filters.labels.get(label), @selector.filters.labels.get(label))
      }
    }
}

spec fn Raw.has_rate_of_part(self, expr: Expr, suffix: Str, window: Duration) -> Bool {
  @counter_in(expr, :rate, window) is some(counter) and @has_part(counter, suffix)
}

spec fn Query.is_change(self, change: Change, counter: Query, window: Duration) -> Bool {
  @has_labels_of(counter)
    and counter.raw(:counter) is some(raw)
    and @body is :value(expr)
    and raw.counter_in(expr, change, window) is some(selector)
    and identical(selector, raw.selector)
}

spec fn Query.is_percentile(self, rank: F64, histogram: Query, window: Duration) -> Bool {
  @has_labels_of(histogram)
    and histogram.raw(:histogram) is some(raw)
    and @body is :value(expr)
    and expr is :percentile(written, buckets)
    and identical(written, rank)
    and survives(buckets, "le")
    and raw.has_rate_of_part(buckets, "_bucket", window)
}

spec fn Query.is_mean(self, histogram: Query, window: Duration) -> Bool {
  @has_labels_of(histogram)
    and histogram.raw(:histogram) is some(raw)
    and @body is :value(expr)
    and expr is :binary(total, :divide, :all_labels, count)
    and raw.has_rate_of_part(total, "_sum", window)
    and raw.has_rate_of_part(count, "_count", window)
}

spec fn Query.is_observations(self, histogram: Query) -> Bool {
  @has_labels_of(histogram)
    and histogram.raw(:histogram) is some(raw)
    and @raw(:counter) is some(counter)
    and counter.is_summed == raw.is_summed
    and raw.has_part(counter.selector, "_count")
}

spec fn Query.can_read(self, kind: Kind, window: Duration) -> Bool {
  @raw(kind) is not none and Window.of(window) is not none
}

// Whether this is the tree that `build` should write out.
spec fn Query.is_written_as(self, expr: Frozen<Expr>) -> Bool {
  match @body {
    :value(own) => is_same_but_for_names(expr, own)
    :raw(raw) =>
      not raw.is_summed and expr is :select(selector) and identical(selector, raw.selector)
  }
}

// Whether this is `before` with a filter. A counter or a histogram has no results yet, so it has to
// select the series that pass, and be summed as it was.
spec fn Query.is_filtered(self, before: Query, filter: Filter, reach: Reach) -> Bool {
  @has_labels_of(before) and match (@body, before.body) {
    (:value(now), :value(was)) => match reach {
      :sources => picks_out(now, was, filter)
      :every_metric => reads_only(now, was, filter)
    }
    (:raw(now), :raw(was)) =>
      now.is_summed == was.is_summed and is_narrowed(now.selector, was.selector, filter)
    else => false
  }
}

// Whether some data could give this query a series that passes a filter. It isn't enough that the
// label may have a value that passes, if that's on a side of an `or` that has been ruled out, or
// that a filter after a ranking has.
spec fn Query.may_pass(self, filter: Filter) -> Bool {
  match @body {
    :value(expr) => meaning.may_pass(expr, filter)
      and (not (meaning.has_or(expr) or meaning.has_ranking(expr)) or can_return(expr, filter))
    :raw(raw) =>
      @filters.labels.has(filter.label) and meaning.may_pass(:select(raw.selector), filter)
  }
}
