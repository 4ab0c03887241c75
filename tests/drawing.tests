// Draws queries from a few gauges with few values, so that fallbacks, rankings and filters meet far
// more often than in composing.tests.

import promql { Filter, Query, bytes, metric, none_of, one_of }
import random { Rng }

import ./prometheus { Stored, run, sample }

const values: List<Text> = ["a", "b", "c"]

fn pick<T: Copy>(edit rng: Rng, items: [T]) -> T { items[rng.below(items.size)] }

fn some_filter(edit rng: Rng) -> Filter {
  (label, value) = (pick(edit rng, ["job", "pod"]), pick(edit rng, values))
  match rng.below(3) {
    0 => one_of(label, [value])
    1 => one_of(label, values.filter(other => other != value))
    else => none_of(label, [value])
  }
}

// Most steps build on the query before, so that they nest.
fn some_queries(edit rng: Rng) -> List<Query> {
  var pool = ["used", "held"].map(name => metric(name, :gauge, bytes, ["job", "pod"]))
  pool.push(metric("quota", :gauge, bytes, ["job"]))
  for _ in 0..60 {
    query = if rng.chance(0.6) { pool[pool.size - 1] } else { pick(edit rng, pool) }
    (other, filter) = (pick(edit rng, pool), some_filter(edit rng))
    next = match rng.below(18) {
      0..=5 => query.filter(filter)
      6..=8 => query.or_else(other)
      9 => query.or_zero(other)
      10 | 11 => query.highest(4, [])
      12 => query.only_where(other)
      13 => query.except_where(other)
      14 => query.compare(:at_least, other)
      15 => other.compare(:at_most, query)
      16 => query.threshold(:above, 10.0, bytes)
      else => if rng.chance(0.5) { query.max_by(["job"]) } else { query.plus(other) }
    } catch _ {
      continue
    }

    pool.push(next)
  }

  pool
}

// What's stored at one instant.
fn some_series(edit rng: Rng) -> List<Stored> {
  var stored = List<Stored>()
  for job in values {
    stored.push(sample("quota", [("job", job)], F64(rng.between(1, 99))))
    for pod in values {
      for name in ["used", "held"] {
        stored.push(sample(name, [("job", job), ("pod", pod)], F64(rng.between(1, 99))))
      }
    }
  }

  stored.filter(_ => rng.chance(0.6))
}

test "a query's series all have one name, or none, as series come and go" (seed: u64) {
  set_time_limit(120s)
  var rng = random.new(seed)
  instants = List.filled_by(4, _ => some_series(edit rng))
  for query in some_queries(edit rng) {
    text = query.build().text
    names = Set.of(instants.flat_map(stored => run(text, stored).map(series => series.name)))
    expect names.size <= 1
  }
}
