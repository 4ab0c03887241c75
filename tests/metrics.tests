// The metrics that the examples share.

import promql { Query, bytes, metric, unit }

pub fn requests() -> Query {
  metric("requests_total", :counter, unit("requests"), ["job", "instance", "status"])
}

pub fn memory() -> Query {
  metric("memory_bytes", :gauge, bytes, ["job", "instance", "area"])
}
