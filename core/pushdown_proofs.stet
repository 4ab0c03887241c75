// Why a filter that's written on the metrics gives what filtering the query's results would, or
// else its inputs, if it reaches every metric.

import ./filters { Filter, Filters }
import ./matching { Matching }
import ./meaning { is_or, matches_safely, survives }
import ./pushdown { Reach }
import ./results {
  Database, Key, Label, Series, Server, Stored, Summary, agree, by_partner, has_partner, key_of,
  one, pair, paired, passes, passes_all, passing, picked, picks_out, read, reads_only, results,
  summarized, value_of, winners, wins, with_copies,
}
import ./tree { Expr, Operator, Ranking, Selector, SetOperator }

// Whether `after` selects just the series of `before` that pass a filter.
pub spec fn is_narrowed(after: Selector, before: Selector, filter: Filter) -> Bool {
  after.name == before.name
    and after.kind == before.kind
    and adds_filter(after.filters, before.filters, filter)
}

// Whether `after` lets through just the series that pass both `before` and a filter.
spec fn adds_filter(after: Filters, before: Filters, filter: Filter) -> Bool {
  opaque

  every each: Stored, server: Server {
    passes_all(each.labels, after, server)
      == (passes_all(each.labels, before, server) and passes(each.labels, filter, server))
  }
}

// Whether two trees differ only in a filter, on each metric that it has to reach.
pub spec fn is_pushed_down(after: Expr, before: Expr, filter: Filter, reach: Reach) -> Bool {
  match before {
    :select(was) => after is :select(now) and is_narrowed(now, was, filter)
    :change(change, was, window) =>
      after is :change(c, now, w) and c == change and w == window and is_narrowed(now, was, filter)
    :aggregate(aggregation, kept, was) => after is :aggregate(a, k, now)
      and a == aggregation
      and k == kept
      and is_pushed_down(now, was, filter, reach)
    :percentile(rank, was) => after is :percentile(r, now)
      and identical(r, rank)
      and is_pushed_down(now, was, filter, reach)
    :with_number(was, operator, number) => after is :with_number(now, o, n)
      and o == operator
      and identical(n, number)
      and is_pushed_down(now, was, filter, reach)
    :complement(was) => after is :complement(now) and is_pushed_down(now, was, filter, reach)
    :ranked(ranking, was, later) => after is :ranked(r, now, new_later)
      and r == ranking
      and if reach == :every_metric or ranking.within.has(filter.label) {
        is_pushed_down(now, was, filter, reach) and identical(new_later, later)
      } else {
        identical(now, was) and adds_filter(new_later, later, filter)
      }
    :binary(left, operator, matching, right) => {
      :binary(new_left, o, m, new_right) = after else return false
      goes_left = reach == :every_metric or matching.keeps_left(filter.label)
      goes_right = reach == :every_metric or matching.keeps_right(filter.label)
      o == operator
        and m == matching
        and (if goes_left {
          is_pushed_down(new_left, left, filter, reach)
        } else {
          identical(new_left, left)
        })
        and (if goes_right {
          is_pushed_down(new_right, right, filter, reach)
        } else {
          identical(new_right, right)
        })
    }
    :set(left, operator, matching, right) => {
      :set(new_left, o, m, new_right) = after else return false
      o == operator
        and m == matching
        and is_pushed_down(new_left, left, filter, reach)
        and (if reach == :every_metric or matching.is_on(filter.label) {
          is_pushed_down(new_right, right, filter, reach)
        } else {
          identical(new_right, right)
        })
    }
  }
}

pub proof fn pushing_down_picks_out(after: Expr, before: Expr, filter: Filter) {
  require is_pushed_down(after, before, filter, :sources)
  require matches_safely(before), survives(before, filter.label)
  claim picks_out(after, before, filter)

  prove every data: Database, server: Server {
    identical(
      results(after, data.stored, server),
      passing(results(before, data.stored, server), filter, server),
    )
  } by {
    picks_out_results(after, before, filter, data.stored, server)
  }
}

pub proof fn picks_out_results(
  after: Expr,
  before: Expr,
  filter: Filter,
  stored: [Stored],
  server: Server,
) {
  require is_pushed_down(after, before, filter, :sources)
  require matches_safely(before), survives(before, filter.label)
  claim identical(
    results(after, stored, server),
    passing(results(before, stored, server), filter, server),
  )

  match (after, before) {
    (:select(now), :select(was)) => filter_pieces(
      stored,
      each => read(was, each, :sample(each), server),
      each => read(now, each, :sample(each), server),
      filter,
      server,
    )
    (:change(_, now, _), :change(change, was, window)) => filter_pieces(
      stored,
      each => read(was, each, :change(change, window, each), server),
      each => read(now, each, :change(change, window, each), server),
      filter,
      server,
    )
    (:aggregate(_, _, now), :aggregate(aggregation, kept, was)) => {
      picks_out_results(now, was, filter, stored, server)
      filter_groups(
        results(was, stored, server),
        :aggregate(aggregation),
        :only(kept),
        filter,
        server,
      )
    }
    (:percentile(_, now), :percentile(rank, was)) => {
      picks_out_results(now, was, filter, stored, server)
      filter_groups(results(was, stored, server), :percentile(rank), :all_but_le, filter, server)
    }
    (:with_number(now, _, _), :with_number(was, operator, number)) => {
      picks_out_results(now, was, filter, stored, server)
      filter_each(
        results(was, stored, server),
        each => one(each.labels, :operation(each.value, operator, :number(number)), server),
        filter,
        server,
      )
    }
    (:complement(now), :complement(was)) => {
      picks_out_results(now, was, filter, stored, server)
      filter_each(
        results(was, stored, server),
        each => one(each.labels, :operation(:number(1.0), :subtract, each.value), server),
        filter,
        server,
      )
    }
    (:ranked(_, now, new_later), :ranked(ranking, was, later)) => {
      spec inputs = results(was, stored, server)
      if ranking.within.has(filter.label) {
        picks_out_results(now, was, filter, stored, server)
        filter_winners(inputs, ranking, filter, server)
        filter_either_first(
          winners(inputs, ranking, server),
          each => passes_all(each.labels, later, server),
          each => passes_all(each.labels, later, server),
          filter,
          server,
        )
      } else {
        filter_selected(winners(inputs, ranking, server), new_later, later, filter, server)
      }
    }
    (:binary(new_left, _, _, new_right), :binary(left, operator, matching, right)) => {
      if matching.keeps_left(filter.label) {
        picks_out_results(new_left, left, filter, stored, server)
      }

      if matching.keeps_right(filter.label) {
        picks_out_results(new_right, right, filter, stored, server)
      }

      filter_pairs(
        results(left, stored, server),
        operator,
        matching,
        results(right, stored, server),
        filter,
        server,
      )
    }
    (:set(new_left, _, _, new_right), :set(left, operator, matching, right)) => {
      picks_out_results(new_left, left, filter, stored, server)
      if matching.is_on(filter.label) {
        picks_out_results(new_right, right, filter, stored, server)
      }

      filter_picked(
        results(left, stored, server),
        operator,
        key_of(matching),
        results(right, stored, server),
        filter,
        server,
      )
    }
    else => {}
  }
}

proof fn filter_pieces<T: Exact>(
  xs: [T],
  whole: fn(T) -> [Series],
  part: fn(T) -> [Series],
  filter: Filter,
  server: Server,
) {
  require every x in xs { identical(part(x), passing(whole(x), filter, server)) }
  claim identical(xs.flat_map(part), passing(xs.flat_map(whole), filter, server))
}

// A step can be taken before or after a filter, if what it makes of a series passes just when that
// series does.
proof fn filter_each(
  inputs: [Series],
  step: fn(Series) -> [Series],
  filter: Filter,
  server: Server,
) {
  require every input in inputs {
    every made in step(input) {
      passes(made.labels, filter, server) == passes(input.labels, filter, server)
    }
  }

  claim identical(
    passing(inputs, filter, server).flat_map(step),
    passing(inputs.flat_map(step), filter, server),
  )
}

pub proof fn key_keeps_its_values(key: Key, labels: [Label], name: Text) {
  require key.has(name)
  claim value_of(key.kept(labels), name) == value_of(labels, name)
}

// The series of a group agree on the filter's label, so a group passes or is left out as a whole.
proof fn filter_groups(
  inputs: [Series],
  summary: Summary,
  key: Key,
  filter: Filter,
  server: Server,
) {
  require key.has(filter.label)
  decreases inputs.size
  claim identical(
    summarized(passing(inputs, filter, server), summary, key),
    passing(summarized(inputs, summary, key), filter, server),
  )

  first = inputs.first() else return
  key_keeps_its_values(key, first.labels, filter.label)
  filter_one_group(first, inputs[1..], key, filter, server)
  filter_groups(
    inputs[1..].filter(each => not agree(first, each, key)),
    summary,
    key,
    filter,
    server,
  )
}

proof fn filter_one_group(first: Series, rest: [Series], key: Key, filter: Filter, server: Server) {
  require key.has(filter.label)

  spec passed = passing(rest, filter, server)
  spec others = passing(rest.filter(each => not agree(first, each, key)), filter, server)
  claim identical(passed.filter(each => not agree(first, each, key)), others)
  claim if passes(first.labels, filter, server) {
    identical(
      passed.filter(each => agree(first, each, key)),
      rest.filter(each => agree(first, each, key)),
    )
  } else {
    identical(passed, others)
  }
}

// The same goes for a ranking's groups, so a series that passes loses none of its rivals.
proof fn filter_winners(inputs: [Series], ranking: Ranking, filter: Filter, server: Server) {
  spec passed = passing(inputs, filter, server)

  require ranking.within.has(filter.label)

  claim identical(
    winners(passed, ranking, server),
    passing(winners(inputs, ranking, server), filter, server),
  )

  prove every series in passed {
    wins(series, passed, ranking, server) == wins(series, inputs, ranking, server)
  } by {
    filter_one_group(series, inputs, :only(ranking.within), filter, server)
  }

  filter_either_first(
    inputs,
    each => wins(each, passed, ranking, server),
    each => wins(each, inputs, ranking, server),
    filter,
    server,
  )
}

proof fn filter_either_first(
  inputs: [Series],
  second: fn(Series) -> Bool,
  first: fn(Series) -> Bool,
  filter: Filter,
  server: Server,
) {
  require every input in inputs {
    if passes(input.labels, filter, server) { first(input) == second(input) }
  }

  claim identical(
    passing(inputs, filter, server).filter(second),
    passing(inputs.filter(first), filter, server),
  )
}

proof fn filter_selected(
  inputs: [Series],
  now: Filters,
  was: Filters,
  filter: Filter,
  server: Server,
) {
  require adds_filter(now, was, filter)
  claim identical(
    inputs.filter(each => passes_all(each.labels, now, server)),
    passing(inputs.filter(each => passes_all(each.labels, was, server)), filter, server),
  )

  first = inputs.first() else return
  spec each = Stored { name: "", labels: first.labels }
  prove passes_all(each.labels, now, server)
    == (passes_all(each.labels, was, server) and passes(each.labels, filter, server))
  filter_selected(inputs[1..], now, was, filter, server)
}

spec fn passing_if(
  is_filtered: Bool,
  series: [Series],
  filter: Filter,
  server: Server,
) -> [Series] {
  if is_filtered { passing(series, filter, server) } else { series }
}

proof fn filter_pairs(
  lefts: [Series],
  operator: Operator,
  matching: Matching,
  rights: [Series],
  filter: Filter,
  server: Server,
) {
  spec goes_left = matching.keeps_left(filter.label)
  spec goes_right = matching.keeps_right(filter.label)

  require goes_left or goes_right

  claim identical(
    paired(
      passing_if(goes_left, lefts, filter, server),
      operator,
      matching,
      passing_if(goes_right, rights, filter, server),
      server,
    ),
    passing(paired(lefts, operator, matching, rights, server), filter, server),
  )

  first = lefts.first() else return
  filter_partners(first, operator, matching, rights, filter, server)
  filter_pairs(lefts[1..], operator, matching, rights, filter, server)
}

proof fn filter_partners(
  a: Series,
  operator: Operator,
  matching: Matching,
  rights: [Series],
  filter: Filter,
  server: Server,
) {
  spec goes_left = matching.keeps_left(filter.label)
  spec goes_right = matching.keeps_right(filter.label)
  spec partners = if goes_left and not passes(a.labels, filter, server) {
    []
  } else {
    passing_if(goes_right, rights, filter, server)
  }

  require goes_left or goes_right

  claim identical(
    partners.flat_map(b => pair(a, operator, matching, b, server)),
    passing(rights.flat_map(b => pair(a, operator, matching, b, server)), filter, server),
  )

  prove every b in rights {
    made = pair(a, operator, matching, b, server)
    identical(
      passing(made, filter, server),
      if is_kept(a, matching, b, filter, server) { made } else { [] },
    )
  } by {
    filter_pair(a, operator, matching, b, filter, server)
  }

  prove identical(partners, rights.filter(b => is_kept(a, matching, b, filter, server)))
  filter_whole_pieces(
    rights,
    b => is_kept(a, matching, b, filter, server),
    b => pair(a, operator, matching, b, server),
    filter,
    server,
  )
}

proof fn filter_whole_pieces(
  inputs: [Series],
  keeps: fn(Series) -> Bool,
  step: fn(Series) -> [Series],
  filter: Filter,
  server: Server,
) {
  require every input in inputs {
    identical(passing(step(input), filter, server), if keeps(input) { step(input) } else { [] })
  }

  claim identical(
    inputs.filter(keeps).flat_map(step),
    passing(inputs.flat_map(step), filter, server),
  )
}

spec fn is_kept(a: Series, matching: Matching, b: Series, filter: Filter, server: Server) -> Bool {
  (not matching.keeps_left(filter.label) or passes(a.labels, filter, server))
    and (not matching.keeps_right(filter.label) or passes(b.labels, filter, server))
}

// A pair passes just when each series that supplies the filter's label does.
proof fn filter_pair(
  a: Series,
  operator: Operator,
  matching: Matching,
  b: Series,
  filter: Filter,
  server: Server,
) {
  spec made = pair(a, operator, matching, b, server)

  require matching.keeps_left(filter.label) or matching.keeps_right(filter.label)

  claim identical(
    passing(made, filter, server),
    if is_kept(a, matching, b, filter, server) { made } else { [] },
  )

  match matching {
    :all_labels => {}
    :on(shared) => key_keeps_its_values(:only(shared), a.labels, filter.label)
    :group_left(_, copied) => copies_keep_their_values(a.labels, copied, b.labels, filter.label)
    :group_right(_, copied) => copies_keep_their_values(b.labels, copied, a.labels, filter.label)
  }
}

pub proof fn copies_keep_their_values(own: [Label], names: [Text], partner: [Label], name: Text) {
  claim value_of(with_copies(own, names, partner), name)
    == if names.has(name) { value_of(partner, name) } else { value_of(own, name) }

  if own.size > 0 {
    copies_keep_their_values(own[1..], names, partner, name)
  } else if partner.size > 0 {
    copies_keep_their_values(own, names, partner[1..], name)
  }
}

proof fn filter_picked(
  lefts: [Series],
  operator: SetOperator,
  key: Key,
  rights: [Series],
  filter: Filter,
  server: Server,
) {
  require key.has(filter.label) or not is_or(operator)
  claim identical(
    picked(
      passing(lefts, filter, server),
      operator,
      key,
      passing_if(key.has(filter.label), rights, filter, server),
    ),
    passing(picked(lefts, operator, key, rights), filter, server),
  )

  filter_judged(lefts, true, key, rights, filter, server)
  filter_judged(lefts, false, key, rights, filter, server)
  filter_judged(rights, false, key, lefts, filter, server)
}

// Partners agree on a matched label, so a series that passes loses none of its partners.
proof fn filter_judged(
  series: [Series],
  is_found: Bool,
  key: Key,
  others: [Series],
  filter: Filter,
  server: Server,
) {
  spec left = passing_if(key.has(filter.label), others, filter, server)
  claim identical(
    by_partner(passing(series, filter, server), is_found, key, left),
    passing(by_partner(series, is_found, key, others), filter, server),
  )

  first = series.first() else return
  prove if passes(first.labels, filter, server) {
    has_partner(first, key, left) == has_partner(first, key, others)
  }

  filter_judged(series[1..], is_found, key, others, filter, server)
}

pub proof fn reaching_every_metric_filters_inputs(after: Expr, before: Expr, filter: Filter) {
  require is_pushed_down(after, before, filter, :every_metric)
  claim reads_only(after, before, filter)

  prove every data: Database, server: Server {
    passed = data.stored.filter(each => passes(each.labels, filter, server))
    identical(results(after, data.stored, server), results(before, passed, server))
  } by {
    reads_only_passing(after, before, filter, data.stored, server)
  }
}

proof fn reads_only_passing(
  after: Expr,
  before: Expr,
  filter: Filter,
  stored: [Stored],
  server: Server,
) {
  spec passed = stored.filter(each => passes(each.labels, filter, server))

  require is_pushed_down(after, before, filter, :every_metric)

  claim identical(results(after, stored, server), results(before, passed, server))

  match (after, before) {
    (:aggregate(_, _, now), :aggregate(_, _, was))
      | (:percentile(_, now), :percentile(_, was))
      | (:with_number(now, _, _), :with_number(was, _, _))
      | (:ranked(_, now, _), :ranked(_, was, _))
      | (:complement(now), :complement(was)) => reads_only_passing(now, was, filter, stored, server)
    (:binary(new_left, _, _, new_right), :binary(left, _, _, right))
        | (:set(new_left, _, _, new_right), :set(left, _, _, right)) => {
      reads_only_passing(new_left, left, filter, stored, server)
      reads_only_passing(new_right, right, filter, stored, server)
    }
    else => if stored.size > 0 {
      reads_only_passing(after, before, filter, stored[1..], server)
    }
  }
}
