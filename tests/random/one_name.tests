// Checks on drawn queries that a series never changes its metric's name.

import random { Rng }

import ../prometheus { Stored, run, sample }
import ./gauges { some_queries, values }

// What's stored at one instant.
fn some_series(edit rng: Rng) -> List<Stored> {
  var stored = List<Stored>()
  for job in values {
    stored.push(sample("quota", [("job", job)], F64(rng.between(1, 99))))
    for pod in values {
      for name in ["used", "held"] {
        stored.push(sample(name, [("job", job), ("pod", pod)], F64(rng.between(1, 99))))
      }
    }
  }

  stored.filter(_ => rng.chance(0.6))
}

test "a query's series all have one name, or none, as series come and go" (seed: u64) {
  set_time_limit(120s)
  var rng = random.new(seed)
  instants = List.filled_by(4, _ => some_series(edit rng))
  for query in some_queries(edit rng) {
    text = query.build().text
    names = Set.of(instants.flat_map(stored => run(text, stored).map(series => series.name)))
    expect names.size <= 1
  }
}
