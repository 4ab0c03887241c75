// Draws queries from a few gauges with few values, so that fallbacks, rankings and filters meet far
// more often than in composing.tests.

import promql { Filter, Query, bytes, metric, none_of, one_of }
import random { Rng }

import ./helpers { pick }
import ./prometheus { Stored, run, sample }

const values: List<Text> = ["a", "b", "c"]

fn all_filters() -> List<Filter> {
  ["job", "pod"].flat_map(label => values.flat_map(value => {
    others = values.filter(other => other != value)
    filters: List<Filter> = [one_of(label, [value]), one_of(label, others), none_of(label, [value])]
    filters
  }))
}

// Most steps build on the query before, so that they nest.
fn some_queries(edit rng: Rng) -> List<Query> {
  var pool = ["used", "held"].map(name => metric(name, :gauge, bytes, ["job", "pod"]))
  pool.push(metric("quota", :gauge, bytes, ["job"]))
  filters = all_filters()
  for _ in 0..60 {
    query = if rng.chance(0.6) { pool[pool.size - 1] } else { pick(edit rng, pool) }
    (other, filter) = (pick(edit rng, pool), pick(edit rng, filters))
    next = match rng.below(18) {
      0..=5 => query.filter(filter)
      6..=8 => query.or_else(other)
      9 => query.or_zero(other)
      10 | 11 => query.highest(4, [])
      12 => query.only_where(other)
      13 => query.except_where(other)
      14 => query.compare(:at_least, other)
      15 => other.compare(:at_most, query)
      16 => query.threshold(:above, 10.0, bytes)
      else => if rng.chance(0.5) { query.max_by(["job"]) } else { query.plus(other) }
    } catch _ {
      continue
    }

    pool.push(next)
  }

  pool
}

// What's stored at one instant.
fn some_series(edit rng: Rng) -> List<Stored> {
  var stored = List<Stored>()
  for job in values {
    stored.push(sample("quota", [("job", job)], F64(rng.between(1, 99))))
    for pod in values {
      for name in ["used", "held"] {
        stored.push(sample(name, [("job", job), ("pod", pod)], F64(rng.between(1, 99))))
      }
    }
  }

  stored.filter(_ => rng.chance(0.6))
}

test "a query's series all have one name, or none, as series come and go" (seed: u64) {
  set_time_limit(120s)
  var rng = random.new(seed)
  instants = List.filled_by(4, _ => some_series(edit rng))
  for query in some_queries(edit rng) {
    text = query.build().text
    names = Set.of(instants.flat_map(stored => run(text, stored).map(series => series.name)))
    expect names.size <= 1
  }
}

// Picks among the highest few of two filtered queries, and so may rule out either side.
fn ranked_fallback(edit rng: Rng, first: Query, second: Query) -> Query {
  filters = all_filters()
  fallback = second.filter(pick(edit rng, filters))
  var query = first.filter(pick(edit rng, filters)).or_else(fallback).highest(4, [])
  for _ in 0..2 { query = query.filter(pick(edit rng, filters)) }
  query
}

test "a filter that a result refuses is refused on its inputs too, even beneath a sum" (seed: u64) {
  set_time_limit(120s)
  var rng = random.new(seed), queries = some_queries(edit rng)
  for _ in 0..100 {
    (first, second) =
      (pick(edit rng, queries.first_items(12)), pick(edit rng, queries.first_items(12)))
    queries.push(ranked_fallback(edit rng, first, second) catch _ { continue })
  }

  for query in queries {
    for filter in all_filters() {
      _ = query.filter(filter) catch problem {
        if problem is :contradictory_filters(_) {
          expect query.filter_inputs(filter) fails _
          expect query.sum_by([]).filter_inputs(filter) fails _
        }

        continue
      }
    }
  }
}
