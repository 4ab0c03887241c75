import promql { Problem, bytes, equals, seconds }

import ./helpers { refusal }
import ./world { memory, requests }

fn message(problem: Problem) -> Text { "{problem}" }

test "a refusal says what's wrong, and what to do" {
  expect message(:different_units(bytes, bytes.per(seconds)))
    == "bytes and bytes/second can't be added, subtracted or compared"
  expect message(:many_to_many(["pod", "zone"], ["device"]))
    == "this could pair many series with many: aggregate away or filter to one value either "
      + "pod, zone on the left or device on the right"
  expect message(:needs_rate("starts_total"))
    == "starts_total is a counter, so take its rate or its increase first"
}

test "a label that one metric lacks isn't said to be undeclared" {
  per_request = memory().divided_by(requests().rate(5m).sum_by(["job"]))
  expect refusal(() => per_request.filter_inputs(equals("area", "heap")))
    == `the label "area" has been dropped, or one of the query's metrics doesn't declare it`
}

test "wherever a label is refused, the message has the true cause" {
  (label, cause) = each(("status", "has been dropped"), ("zone", "doesn't declare it"))
  total = requests().sum_by(["job"])
  query = each(total, total.rate(5m), memory().divided_by(total.rate(5m)))
  expect refusal(() => query.filter(equals(label, "a"))).contains(cause)
  expect refusal(() => query.sum_by([label])).contains(cause)
  expect refusal(() => query.sum_without([label])).contains(cause)

  lacking = equals(each("area", "zone"), "a")
  expect refusal(() => query.filter_inputs(lacking)).contains("one of the query's metrics")
}
