import promql { bytes, equals, percent, ratio, seconds, unit }

import ./world { memory, requests, up }

test "a threshold has to be in the query's unit" {
  expect memory().threshold(:at_least, 1e9, bytes).build().text == "memory_bytes >= 1000000000"
  expect memory().threshold(:below, -0.5, bytes).build().text == "memory_bytes < -0.5"
  expect memory().threshold(:above, 1.0, seconds) fails :different_units(_, _)
  expect up().as_percent().threshold(:above, 0.5, ratio) fails :different_units(_, _)
}

test "scaling changes the unit, and keeps the labels" {
  built = memory().scaled(8.0, unit("bits")).build()
  expect built.text == "memory_bytes * 8"
  expect built.unit == unit("bits")
  expect built.labels == ["job", "pod", "area"]
}

test "only a ratio has a complement or a percentage" {
  built = up().complement().as_percent().filter(equals("job", "api")).build()
  expect built.text == `(1 - up{job="api"}) * 100`
  expect built.unit == percent
  expect up().complement().complement().build().text == "1 - (1 - up)"
  expect memory().complement() fails :not_a_ratio(_)
  expect up().as_percent().as_percent() fails :not_a_ratio(_)
}

test "a number has to be finite, and a counter needs its rate" {
  expect up().scaled(each(F64.infinity(), 0.0 / 0.0), ratio) fails :not_finite
  expect requests().scaled(2.0, ratio) fails :needs_rate(_)
}

fn check_number(number: F64) {
  written = up().threshold(:above, number, ratio).build().text.trim_prefix("up > ")
  expect written.to_float() == number
  expect up().scaled(number, ratio).build().text == "up * {written}"
}

test "any finite number is written exactly" (number: F64) {
  if number.is_finite() {
    check_number(number)
  } else {
    expect up().scaled(number, ratio) fails :not_finite
  }
}

test "very large, small and long numbers are written exactly" {
  check_number(each(1e-9, -5e-324, 1.0 / 3.0, 1e21, F64.max_value()))
}
