import promql { Problem, bytes, equals, metric, seconds }

import ./helpers { refusal }
import ./world { latency, memory, of_job, requests, used }

fn message(problem: Problem) -> Text { "{problem}" }

test "a refusal says what's wrong, and what to do" {
  expect message(:different_units(bytes, bytes.per(seconds)))
    == "bytes and bytes/second can't be added, subtracted or compared"
  expect message(:many_to_many(["pod", "zone"], ["device"]))
    == "this could pair many series with many: aggregate away or filter to one value either "
      + "pod, zone on the left or device on the right"
  expect message(:needs_rate("starts_total"))
    == "starts_total is a counter, so take its rate or its increase first"
}

test "a call on the wrong kind of query says what it needs" {
  expect refusal(() => used().rate(5m))
    == "only a counter, or a sum of one, has a rate or an increase"
  expect refusal(() => used().as_percent()) == "this needs a ratio, and not bytes"
  expect refusal(() => used().percentile(99.0, 5m)) == "this needs a histogram, or a sum of one"
  expect refusal(() => latency().max_by(["job"]))
    == "latency_seconds is a histogram, so take a percentile, its mean or its observations first"
}

test "a number that's out of range is refused with its range" {
  expect refusal(() => requests().rate(0s))
    == "a window is whole milliseconds, from 1ms to 292y, and not 0s"
  expect refusal(() => latency().percentile(101.0, 5m)) == "a percentile is from 0 to 100"
}

test "a name or a label that's at fault is named" {
  expect refusal(() => metric("latency_seconds", :histogram, seconds, ["le"]))
    == "declare a histogram without the label le or the suffix _bucket"
  expect refusal(() => of_job(of_job(used(), "api"), "web"))
    == `no value of "job" passes all of its filters`
  expect refusal(() => metric("a b", :gauge, bytes, []))
    == `"a b" can't be the name of this metric or one of its labels`
}

test "a label that one metric lacks isn't said to be undeclared" {
  per_request = memory().divided_by(requests().rate(5m).sum_by(["job"]))
  expect refusal(() => per_request.filter_inputs(equals("area", "heap")))
    == `the label "area" has been dropped, or one of the query's metrics doesn't declare it`
}

test "wherever a label is refused, the message has the true cause" {
  (label, cause) = each(("status", "has been dropped"), ("zone", "doesn't declare it"))
  total = requests().sum_by(["job"])
  query = each(total, total.rate(5m), memory().divided_by(total.rate(5m)))
  expect refusal(() => query.filter(equals(label, "a"))).contains(cause)
  expect refusal(() => query.sum_by([label])).contains(cause)
  expect refusal(() => query.sum_without([label])).contains(cause)

  lacking = equals(each("area", "zone"), "a")
  expect refusal(() => query.filter_inputs(lacking)).contains("one of the query's metrics")
}
