// The metrics that the examples share.

import promql { Query, bytes, metric, seconds, unit }

pub fn requests() -> Query {
  metric("requests_total", :counter, unit("requests"), ["job", "instance", "status"])
}

pub fn memory() -> Query {
  metric("memory_bytes", :gauge, bytes, ["job", "instance", "area"])
}

pub fn latency() -> Query {
  metric("latency_seconds", :histogram, seconds, ["job", "instance"])
}
