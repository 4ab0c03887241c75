// The zeros that stand in for the series that a query lacks.

import ./filters { Filter, Filters, are_filters_of, filters_of }
import ./meaning {
  adds_percentiles, describes, has_pattern, lists_patterns, matches_safely, may_have, survives,
  takes_rates_first,
}
import ./problems { Problem }
import ./pushdown { filtered }
import ./pushdown_proofs { pushing_down_picks_out }
import ./results {
  Database, Filtered, Series, Server, by_partner, fills_gaps, fills_in_zeros, obeys,
  only_fills_gaps, passes, passing, results, zeroed,
}
import ./tree { Expr }

// Joins `first`, which has these filters, with zeros that pass them all. The `or` names its labels,
// so that a series with one that wasn't declared still gets no zero.
pub fn with_zeros(first: Frozen<Expr>, filters: Filters, second: Frozen<Expr>) -> Expr
    fails Problem {
  spec query = Filtered { expr: first, filters }

  proved require describes(filters.labels, first),
    lists_patterns(filters.patterns, first),
    filters.has_patterns_on_its_labels()
  proved require matches_safely(first), matches_safely(second)
  proved require every label: Text {
    if filters.labels.has(label) { survives(second, label) }
  }

  claim succeeds
  claim if succeeds {
    result is :set(own, :or_zero, _, _) and identical(own, first)
  }

  claim if succeeds {
    describes(filters.labels, result)
      and lists_patterns(filters.patterns, result)
      and matches_safely(result)
  }

  claim if succeeds and takes_rates_first(first) and takes_rates_first(second) {
    takes_rates_first(result)
  }

  claim if succeeds {
    adds_percentiles(result) == (adds_percentiles(first) or adds_percentiles(second))
  }

  claim if succeeds { fills_in_zeros(result, query, second) }
  claim if succeeds { only_fills_gaps(result, query) }

  lists = filters_of(filters.labels)
  spec listed = lists
  each_filter = lists + filters.patterns.map(pattern => pattern.value)
  zeros = zeros_for(second, filters.labels.keys(), each_filter)
  joined: Expr = :set(first, :or_zero, :on(filters.labels.keys()), zeros)
  prove every series: Series, server: Server {
    passes_each(series, each_filter, server) == obeys(series, query, server)
  } by {
    passing_each_is_obeying(series, query, listed, server)
  }

  prove fills_in_zeros(joined, query, second)
  proof zeros_only_fill_gaps(joined, query, second)

  joined
}

// One 0 for each combination of these labels that `source` has, and that passes every filter. It's
// made from a count, since NaN or infinity times 0 isn't 0.
fn zeros_for(source: Frozen<Expr>, labels: List<Text>, filters: [Filter]) -> Frozen<Expr>
    fails Problem {
  proved require matches_safely(source), every label in labels { survives(source, label) }
  proved require every filter in filters { labels.has(filter.label) }
  decreases filters.size
  claim succeeds
  claim if succeeds {
    matches_safely(result) and (takes_rates_first(result) or not takes_rates_first(source))
  }

  claim if succeeds { adds_percentiles(result) == adds_percentiles(source) }
  claim if succeeds {
    every label: Text { survives(result, label) == labels.has(label) }
  }

  claim if succeeds {
    every label: Text, value: Text {
      if may_have(result, label, value) {
        every filter in filters { filter.admits(label, value) }
      }
    }
  }

  claim if succeeds {
    every filter in filters {
      if filter.is_pattern() { has_pattern(result, filter) }
    }
  }

  claim if succeeds {
    every data: Database, server: Server {
      zeros = zeroed(results(source, data.stored, server), labels, server)
      identical(
        results(result, data.stored, server),
        zeros.filter(zero => passes_each(zero, filters, server)),
      )
    }
  }

  filter = filters.first() else {
    counts: Expr = :aggregate(:count, copy labels, source)
    return Frozen.of(:with_number(Frozen.of(counts), :multiply, 0.0))
  }

  // allow(deep-input): a query has one list for each label, and its few regular expressions.
  zeros = zeros_for(source, labels, filters[1..])
  fewer = filtered(zeros, filter, :sources)
  proof pushing_down_picks_out(fewer, zeros, filter)
  prove every data: Database, server: Server {
    all = zeroed(results(source, data.stored, server), labels, server)
    identical(
      results(fewer, data.stored, server),
      all.filter(zero => passes_each(zero, filters, server)),
    )
  } by {
    one_more_filter(zeroed(results(source, data.stored, server), labels, server), filters, server)
  }

  fewer
}

spec fn passes_each(series: Series, filters: [Filter], server: Server) -> Bool {
  every filter in filters { passes(series.labels, filter, server) }
}

proof fn one_more_filter(series: [Series], filters: [Filter], server: Server) {
  require filters.size > 0
  claim identical(
    passing(series.filter(each => passes_each(each, filters[1..], server)), filters[0], server),
    series.filter(each => passes_each(each, filters, server)),
  )

  first = series.first() else return
  prove passes_each(first, filters, server)
    == (passes(first.labels, filters[0], server) and passes_each(first, filters[1..], server))
  one_more_filter(series[1..], filters, server)
}

proof fn passing_each_is_obeying(series: Series, first: Filtered, lists: [Filter], server: Server) {
  require are_filters_of(lists, first.filters.labels)
  claim passes_each(series, lists + first.filters.patterns, server) == obeys(series, first, server)
}

proof fn zeros_only_fill_gaps(after: Expr, first: Filtered, second: Expr) {
  require fills_in_zeros(after, first, second)
  claim only_fills_gaps(after, first)

  prove every data: Database, server: Server {
    fills_gaps(
      results(after, data.stored, server),
      results(first.expr, data.stored, server),
      first,
      server,
    )
  } by {
    spec real = results(first.expr, data.stored, server)
    spec zeros = zeroed(results(second, data.stored, server), first.filters.labels.keys(), server)
      .filter(zero => obeys(zero, first, server))

    unpartnered_fill_gaps(real, zeros, first, server)
  }
}

proof fn unpartnered_fill_gaps(real: [Series], zeros: [Series], first: Filtered, server: Server) {
  require every zero in zeros { obeys(zero, first, server) }
  claim fills_gaps(
    real + by_partner(zeros, false, :only(first.filters.labels.keys()), real),
    real,
    first,
    server,
  )
}
