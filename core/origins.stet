// PromQL can only filter a metric. So to filter what a ranking kept, its series are matched with
// the metrics that the label comes from, and the filter goes on those. Repeating the ranking's
// whole operand instead would double the text each time, and any ties in it might be settled two
// ways.

import ./filters { Filters, permits }
import ./matching { Matching }
import ./meaning { is_or, matches_safely, survives }
import ./pushdown_proofs { copies_keep_their_values, key_keeps_its_values }
import ./results {
  Database, Key, Series, Server, Stored, Summary, accepts, agree, pair, paired, results, selects,
  summarized, value_of,
}
import ./tree { Expr, Operator, Selector }

// The labels that have a filter.
pub fn filtered_labels(later: Filters) -> List<Text> {
  claim every label in result { later.labels.has(label) }
  claim every label: Text, value: Text, server: Server {
    if later.labels.has(label) and not result.has(label) {
      lets_through(later, label, value, server)
    }
  }

  later.labels.keys().filter(label => {
    not later.labels[label].is_any() or later.patterns.any(pattern => pattern.label == label)
  })
}

// The metrics that an expression takes a label from, with the filters that `later` has on it.
pub fn origins(expr: Expr, label: Text, later: Filters) -> Frozen<Expr> {
  claim if matches_safely(expr) and survives(expr, label) { vouches(result, expr, label, later) }

  proof {
    if survives(expr, label) { takes_values_from_operands(expr, label) }
  }

  match expr {
    :select(selector) => {
      metric: Expr = :select(with_later_filters(selector, label, later))
      proof a_metric_vouches(metric, expr, label, later)
      Frozen.of(metric)
    }
    :change(change, selector, window) => {
      metric: Expr = :change(change, with_later_filters(selector, label, later), window)

      // The filters don't change which rates the server drops.
      proof a_metric_vouches(metric, expr, label, later)
      Frozen.of(metric)
    }
    :aggregate(_, _, inner) | :percentile(_, inner) | :ranked(_, inner, _) =>
      origins(inner, label, later)
    :with_number(inner, _, _) | :complement(inner) => origins(inner, label, later)
    :binary(left, _, matching, right) =>
      origins(if matching.keeps_left(label) { left } else { right }, label, later)
    :set(left, :only_where | :except_where, _, _) => origins(left, label, later)
    :set(left, :or_else | :or_zero, _, right) => {
      (first, second) = (origins(left, label, later), origins(right, label, later))
      either: Expr = :set(first, :or_else, :on([copy label]), second)
      proof either_gives_both(either, label)
      Frozen.of(either)
    }
  }
}

fn with_later_filters(take selector: Selector, label: Text, later: Filters) -> Selector {
  claim has_filters(result, old selector, label, later)

  selector.filters.labels[label] = selector.filters.labels[label].intersection(later.labels[label])
  selector.filters.patterns.append(
    later.patterns.filter(
      pattern => pattern.label == label and not selector.filters.patterns.has(pattern)
    )
  )

  selector
}

spec fn has_filters(now: Selector, was: Selector, label: Text, later: Filters) -> Bool {
  every each: Stored, server: Server {
    selects(now, each, server)
      == (selects(was, each, server)
        and lets_through(later, label, value_of(each.labels, label), server))
  }
}

// Whether, on any data, a series of `expr` has a partner in `metrics` on a label just when it
// passes the filters that `later` has on that label.
spec fn vouches(metrics: Expr, expr: Expr, label: Text, later: Filters) -> Bool {
  every data: Database, server: Server, value: Text {
    if gives(results(metrics, data.stored, server), label, value) {
      lets_through(later, label, value, server)
    } else {
      not (gives(results(expr, data.stored, server), label, value)
        and lets_through(later, label, value, server))
    }
  }
}

spec fn gives(series: [Series], label: Text, value: Text) -> Bool {
  any each in series { value_of(each.labels, label) == value }
}

spec fn lets_through(later: Filters, label: Text, value: Text, server: Server) -> Bool {
  permits(later.labels, label, value) and every pattern in later.patterns {
    if pattern.label == label { accepts(pattern, value, server) }
  }
}

// Whether a value that an expression gives a label is on a series of the operand that it's read
// from.
spec fn is_from_operand(
  expr: Expr,
  label: Text,
  value: Text,
  stored: [Stored],
  server: Server,
) -> Bool {
  match expr {
    :select(_) | :change(_, _, _) => true
    :aggregate(_, _, inner)
      | :percentile(_, inner)
      | :ranked(_, inner, _)
      | :with_number(inner, _, _)
      | :complement(inner) => gives(results(inner, stored, server), label, value)
    :binary(left, _, matching, right) => if matching.keeps_left(label) {
      gives(results(left, stored, server), label, value)
    } else {
      gives(results(right, stored, server), label, value)
    }
    :set(left, operator, _, right) => gives(results(left, stored, server), label, value)
      or is_or(operator) and gives(results(right, stored, server), label, value)
  }
}

proof fn takes_values_from_operands(expr: Expr, label: Text) {
  require survives(expr, label)
  claim every data: Database, server: Server, value: Text {
    if gives(results(expr, data.stored, server), label, value) {
      is_from_operand(expr, label, value, data.stored, server)
    }
  } by {
    match expr {
      :aggregate(aggregation, kept, inner) => groups_add_no_value(
        results(inner, data.stored, server),
        :aggregate(aggregation),
        :only(kept),
        label,
        value,
      )
      :percentile(rank, inner) => groups_add_no_value(
        results(inner, data.stored, server),
        :percentile(rank),
        :all_but_le,
        label,
        value,
      )
      :binary(left, operator, matching, right) => pairs_add_no_value(
        results(left, data.stored, server),
        operator,
        matching,
        results(right, data.stored, server),
        label,
        server,
      )
      else => {}
    }
  }
}

proof fn a_metric_vouches(metric: Expr, expr: Expr, label: Text, later: Filters) {
  require match (metric, expr) {
    (:select(now), :select(was)) => has_filters(now, was, label, later)
    (:change(f, now, v), :change(g, was, w)) =>
      f == g and v == w and has_filters(now, was, label, later)
    else => false
  }

  claim vouches(metric, expr, label, later)
}

proof fn either_gives_both(either: Expr, label: Text) {
  require either is :set(_, :or_else, :on(names), _) and names == [label]
  claim either is :set(first, _, _, second) and every data: Database, server: Server, value: Text {
    gives(results(either, data.stored, server), label, value)
      == (gives(results(first, data.stored, server), label, value)
        or gives(results(second, data.stored, server), label, value))
  }
}

proof fn groups_add_no_value(
  inputs: [Series],
  summary: Summary,
  key: Key,
  label: Text,
  value: Text,
) {
  require key.has(label)
  decreases inputs.size
  claim if gives(summarized(inputs, summary, key), label, value) { gives(inputs, label, value) }

  first = inputs.first() else return
  key_keeps_its_values(key, first.labels, label)
  groups_add_no_value(
    inputs[1..].filter(each => not agree(first, each, key)),
    summary,
    key,
    label,
    value,
  )
}

proof fn pairs_add_no_value(
  lefts: [Series],
  operator: Operator,
  matching: Matching,
  rights: [Series],
  label: Text,
  server: Server,
) {
  require matching.keeps_left(label) or matching.keeps_right(label)
  claim every made in paired(lefts, operator, matching, rights, server) {
    gives(
      if matching.keeps_left(label) { lefts } else { rights },
      label,
      value_of(made.labels, label),
    )
  }

  prove every a in lefts, b in rights {
    every made in pair(a, operator, matching, b, server) {
      value_of(made.labels, label)
        == value_of(if matching.keeps_left(label) { a.labels } else { b.labels }, label)
    }
  } by {
    pair_keeps_its_value(a, operator, matching, b, label, server)
  }
}

proof fn pair_keeps_its_value(
  a: Series,
  operator: Operator,
  matching: Matching,
  b: Series,
  label: Text,
  server: Server,
) {
  require matching.keeps_left(label) or matching.keeps_right(label)
  claim every made in pair(a, operator, matching, b, server) {
    value_of(made.labels, label)
      == value_of(if matching.keeps_left(label) { a.labels } else { b.labels }, label)
  }

  match matching {
    :all_labels => {}
    :on(shared) => key_keeps_its_values(:only(shared), a.labels, label)
    :group_left(_, copied) => copies_keep_their_values(a.labels, copied, b.labels, label)
    :group_right(_, copied) => copies_keep_their_values(b.labels, copied, a.labels, label)
  }
}
