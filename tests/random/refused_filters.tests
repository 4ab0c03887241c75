// Checks on drawn queries that `filter_inputs` is refused wherever `filter` would leave no series.

import promql { Query }
import random { Rng }

import ../helpers { pick }
import ./gauges { all_filters, some_queries }

// Picks among the highest few of two filtered queries, and so may rule out either side.
fn ranked_fallback(edit rng: Rng, first: Query, second: Query) -> Query {
  filters = all_filters()
  fallback = second.filter(pick(edit rng, filters))
  var query = first.filter(pick(edit rng, filters)).or_else(fallback).highest(4, [])
  for _ in 0..2 { query = query.filter(pick(edit rng, filters)) }
  query
}

test "a filter that a result refuses is refused on its inputs too, even beneath a sum" (seed: u64) {
  set_time_limit(120s)
  var rng = random.new(seed), queries = some_queries(edit rng)
  for _ in 0..100 {
    (first, second) =
      (pick(edit rng, queries.first_items(12)), pick(edit rng, queries.first_items(12)))
    queries.push(ranked_fallback(edit rng, first, second) catch _ { continue })
  }

  for query in queries {
    for filter in all_filters() {
      _ = query.filter(filter) catch problem {
        if problem is :contradictory_filters(_) {
          expect query.filter_inputs(filter) fails _
          expect query.sum_by([]).filter_inputs(filter) fails _
        }

        continue
      }
    }
  }
}
