// Draws queries from a few gauges with few values, so that fallbacks, rankings and filters meet far
// more often than in composing.tests.

import promql { Filter, Query, bytes, none_of, one_of }
import random { Rng }

import ../helpers { gauge, pick }
import ../world { quota, used }

pub const values: List<Text> = ["a", "b", "c"]

pub fn all_filters() -> List<Filter> {
  ["job", "pod"].flat_map(label => values.flat_map(value => {
    others = values.filter(other => other != value)
    filters: List<Filter> = [one_of(label, [value]), one_of(label, others), none_of(label, [value])]
    filters
  }))
}

// Most steps build on the query before, so that they nest.
pub fn some_queries(edit rng: Rng) -> List<Query> {
  var pool: List<Query> = [used(), gauge("held", ["job", "pod"]), quota()]
  filters = all_filters()
  for _ in 0..60 {
    query = if rng.chance(0.6) { pool[pool.size - 1] } else { pick(edit rng, pool) }
    (other, filter) = (pick(edit rng, pool), pick(edit rng, filters))
    next = match rng.below(18) {
      0..=5 => query.filter(filter)
      6..=8 => query.or_else(other)
      9 => query.or_zero(other)
      10 | 11 => query.highest(4, [])
      12 => query.only_where(other)
      13 => query.except_where(other)
      14 => query.compare(:at_least, other)
      15 => other.compare(:at_most, query)
      16 => query.threshold(:above, 10.0, bytes)
      else => if rng.chance(0.5) { query.max_by(["job"]) } else { query.plus(other) }
    } catch _ {
      continue
    }

    pool.push(next)
  }

  pool
}
