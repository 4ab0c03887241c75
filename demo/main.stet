// Prints the queries for a small dashboard, and then some mistakes that are refused.

import promql { Query, bytes, equals, matches, metric, seconds }

fn show(title: Str, query: Query) {
  built = query.build()
  Console.print("{title}\n  {built.text}\n  unit: {built.unit}, legend: {built.legend}")
}

fn main() {
  count = promql.unit("requests")
  requests = metric("http_requests_total", :counter, count, ["job", "pod", "status"])
  latency = metric("http_duration_seconds", :histogram, seconds, ["job", "pod"])
  memory = metric("memory_used_bytes", :gauge, bytes, ["job", "pod"])
  limits = metric("memory_limit_bytes", :gauge, bytes, ["job"])
  disks = metric("disk_used_bytes", :gauge, bytes, ["job", "device"])

  traffic = requests.sum_by(["job"]).rate(5m)
  errors = traffic.filter_inputs(matches("status", "5.."))
  show("Traffic", traffic)
  show("Errors", errors.divided_by(traffic).as_percent())
  show("Availability", errors.or_zero(traffic).divided_by(traffic).complement())
  show("Latency", latency.sum_by(["job"]).percentile(99.0, 5m))
  show("Memory of the API's pods", memory.divided_by(limits).filter(equals("job", "api")))
  show("The five largest pods", memory.highest(5, []))
  show("Pods near their limit", memory.compare(:above, limits.scaled(0.9, bytes)))

  _ = memory.plus(traffic) catch problem { Console.print("Refused: {problem}") }
  _ = memory.plus(disks) catch problem { Console.print("Refused: {problem}") }
  _ = requests.sum_by(["job"]).build() catch problem { Console.print("Refused: {problem}") }
}
