import promql { equals, metric, ratio, seconds, unit }

import ./helpers { refusal }
import ./world { latency, memory, requests }

test "a sum keeps the buckets apart, and the percentile then drops their label" {
  built = latency().sum_by(["job"]).percentile(99.0, 5m).filter(equals("job", "api")).build()
  expect built.text
    == `histogram_quantile(0.99, sum by (job, le) (rate(latency_seconds_bucket{job="api"}[5m])))`
  expect built.labels == ["job"]
  expect built.unit == seconds

  expect latency().sum_by([]).percentile(50.0, 1m).build().text
    == "histogram_quantile(0.5, sum by (le) (rate(latency_seconds_bucket[1m])))"
  expect latency().percentile(50.0, 1m).build().text
    == "histogram_quantile(0.5, rate(latency_seconds_bucket[1m]))"
}

fn quantile(rank: F64) -> Text {
  latency().percentile(rank, 5m).build().text.cut(',').0.trim_prefix("histogram_quantile(")
}

test quantile {
  0.0    => "0"
  0.1    => "0.001"
  7.0    => "0.07"
  99.9   => "0.999"
  99.99  => "0.9999"
  99.999 => "0.99999"
  100.0  => "1"
  1e-7   => "1e-9"
}

test "a percentile is from 0 to 100" {
  expect quantile(each(-1.0, 100.5, 0.0 / 0.0)) fails :invalid_percentile
}

test "a mean is the rate of the sum over the rate of the count" {
  built = latency().sum_by(["job"]).mean(5m).build()
  expect built.text
    == "sum by (job) (rate(latency_seconds_sum[5m])) / sum by (job) (rate(latency_seconds_count[5m]))"
  expect built.unit == seconds
  expect built.labels == ["job"]
  expect latency().mean(1h).build().text
    == "rate(latency_seconds_sum[1h]) / rate(latency_seconds_count[1h])"
}

test "a histogram's observations are a counter" {
  served = latency().sum_by(["job"]).observations(unit("requests"))
  expect served.build() fails :needs_rate("latency_seconds_count")
  expect served.rate(5m).build().text == "sum by (job) (rate(latency_seconds_count[5m]))"
  expect requests().rate(5m).divided_by(served.rate(5m)).unit == ratio
}

test "a histogram is kept apart from the other kinds" {
  expect latency().build() fails :needs_statistic("latency_seconds")
  expect latency().max_by(["job"]) fails :needs_statistic("latency_seconds")
  expect latency().rate(5m) fails :not_a_counter
  expect each(memory(), requests(), latency().mean(5m)).percentile(99.0, 5m) fails :not_a_histogram
  expect each(memory(), requests()).mean(5m) fails :not_a_histogram
}

test "the caller never handles the buckets' label" {
  expect metric("latency_seconds", :histogram, seconds, ["le"]) fails :bucket_label_declared
  expect latency().percentile(99.0, 5m).filter(equals("le", "1")) fails :unknown_label("le")
}

test "any rank in range is written as its hundredth" (rank: F64) {
  if not (0.0 <= rank <= 100.0) {
    expect quantile(rank) fails :invalid_percentile
    return
  }

  expect quantile(rank).to_float() is some(fraction) and (fraction - rank / 100.0).abs() < 1e-15
}

test "percentiles aren't added up" {
  per_pod = latency().percentile(99.0, 5m)
  query = each(
    per_pod,
    per_pod.scaled(1000.0, unit("milliseconds")),
    per_pod.filter(equals("job", "api")).threshold(:above, 1.0, seconds),
    per_pod.compare(:above, latency().mean(5m)),
  )

  advice = "a sum or an average of percentiles isn't a percentile, so sum the histogram first"
  expect refusal(() => query.sum_by(["job"])) == advice
  expect refusal(() => query.sum_without(["pod"])) == advice
  expect refusal(() => query.average_by(["job"])) == advice
}

test "percentiles can be ranked, counted and paired, and means can be averaged" {
  (per_pod, mean) = (latency().percentile(99.0, 5m), latency().mean(5m))
  expect per_pod.max_by(["job"]).build().text
    == "max by (job) (histogram_quantile(0.99, rate(latency_seconds_bucket[5m])))"
  expect per_pod.min_by(["job"]) succeeds
  expect per_pod.count_by(["job"]) succeeds

  unnamed = each(mean, per_pod.max_by(["job"]), per_pod.minus(mean), mean.compare(:below, per_pod))
  expect unnamed.average_by(["job"]) succeeds
  expect unnamed.sum_by(["job"]) succeeds
}
