import promql { Problem, bytes, seconds }

fn message(problem: Problem) -> Text { "{problem}" }

test "a refusal says what's wrong, and what to do" {
  expect message(:different_units(bytes, bytes.per(seconds)))
    == "bytes and bytes/second can't be added, subtracted or compared"
  expect message(:many_to_many(["pod", "zone"], ["device"]))
    == "this could pair many series with many: aggregate away or filter to one value either "
      + "pod, zone on the left or device on the right"
  expect message(:needs_rate("starts_total"))
    == "starts_total is a counter, so take its rate or its increase first"
}
