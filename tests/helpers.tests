// Helpers that several test files share.

import promql { Filter, Query, bytes, metric }
import random { Rng }

// What a caller is told of a call.
pub fn refusal<T, E: Shown>(call: fn() -> T fails E) -> Text {
  _ = call() catch problem { return "{problem}" }
  "accepted"
}

pub fn gauge(name: Str, labels: [Text]) -> Query { metric(name, :gauge, bytes, labels) }

pub fn filtered_by(take query: Query, filters: [Filter]) -> Query {
  for filter in filters { query = query.filter(filter) }
  query
}

pub fn pick<T: Copy>(edit rng: Rng, items: [T]) -> T { items[rng.below(items.size)] }
