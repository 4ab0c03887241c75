import promql { bytes, equals, seconds, series, unit }

import ./world { calls, memory, requests }

test "a rate is per second, and an increase keeps its unit" {
  rate = requests().rate(5m).build()
  expect rate.text == "rate(requests_total[5m])"
  expect rate.unit == unit("requests").per(seconds)
  expect rate.labels == ["job", "status"]

  increase = requests().increase(1h).build()
  expect increase.text == "increase(requests_total[1h])"
  expect increase.unit == unit("requests")
}

test "the rate comes before the sum, whichever is asked for first" {
  expected = calls().rate(5m).sum_by(["job"]).build()
  expect expected.text == "sum by (job) (rate(calls_total[5m]))"
  expect calls().sum_by(["job"]).rate(5m).build() == expected
  expect calls().sum_by(["job", "status"]).sum_without(["status"]).rate(5m).build() == expected
}

test "nothing is computed from a counter without its rate" {
  expect requests().build().text == "requests_total"
  expect requests().sum_by(["job"]).build() fails :needs_rate("requests_total")
  expect requests().max_by(["job"]) fails :needs_rate("requests_total")
  expect requests().sum_by(["job"]).average_by([]) fails :needs_rate("requests_total")
}

test "only a counter has a rate" {
  expect memory().rate(5m) fails :not_a_counter
  expect requests().rate(5m).increase(5m) fails :not_a_counter
}

test "an aggregation keeps just the labels that it groups by" {
  built = memory().sum_by(["area", "job", "area"]).build()
  expect built.text == "sum by (job, area) (memory_bytes)"
  expect built.labels == ["job", "area"]
  expect built.unit == bytes
  expect memory().sum_without(["pod"]).build() == built

  expect memory().average_by([]).build().text == "avg(memory_bytes)"
  expect memory().min_by(["job"]).max_by([]).build().text == "max(min by (job) (memory_bytes))"
  expect memory().count_by(["job"]).unit == series
}

test "a label that's been summed away can't be used" {
  by_job = each(memory(), calls()).sum_by(["job"])
  expect by_job.sum_by(["pod"]) fails :unknown_label("pod")
  expect by_job.sum_without(["pod"]) fails :unknown_label("pod")
  expect by_job.filter(equals("pod", "a")) fails :unknown_label("pod")
}

test "a filter goes down through sums and rates" {
  api = equals("job", "api")
  expected = `sum by (job) (rate(requests_total{job="api"}[5m]))`
  expect requests().rate(5m).sum_by(["job"]).filter(api).build().text == expected
  expect requests().sum_by(["job"]).filter(api).rate(5m).build().text == expected
}

fn window(length: Duration) -> Text {
  requests().rate(length).build().text.trim_prefix("rate(requests_total[").trim_suffix("])")
}

test window {
  1ms             => "1ms"
  1.5s            => "1s500ms"
  90m             => "1h30m"
  168h + 1s       => "7d1s"
  24h * 365 * 292 => "106580d"
  48h - 1ms       => "1d23h59m59s999ms"
}

test "a window that Prometheus can't take is refused" {
  expect window(
    each(0s, -5m, 1500us, 24h * 365 * 292 + 1ms, 24h * 365 * 300)
  ) fails :invalid_window(_)
}
