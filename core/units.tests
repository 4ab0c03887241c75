test "units print in a standard form" {
  requests = named("requests")
  expect "{ratio}" == "ratio"
  expect "{bytes.per(seconds)}" == "bytes/second"
  expect "{ratio.per(seconds)}" == "1/second"
  expect "{seconds.times(bytes)}" == "bytes*seconds"
  expect "{bytes.per(seconds).per(seconds).per(requests)}" == "bytes/requests/second^2"
  expect "{bytes.times(bytes)}" == "bytes^2"
}

test "every power of the other unit counts" {
  squared = bytes.times(bytes)
  expect "{bytes.times(squared)}" == "bytes^3"
  expect "{bytes.per(squared)}" == "1/bytes"
  expect "{bytes.per(seconds.per(squared))}" == "bytes^3/second"
  expect squared.per(squared) == ratio
}

test "a unit's name is one word" {
  expect named("seconds") == seconds
  expect named("ratio") == ratio
  expect named("µg") != named("mg")
  expect named(each("", "bytes/second", "square meters", "m^2")) fails InvalidUnit { .. }
  expect named(each("a*b", "a(", "a)", "a\{", "a}", "a\t", "a\r", "a\n")) fails InvalidUnit { .. }
  expect named(each("bytes\u{a0}", "a\u{2028}b", "a\u{1b}[2J")) fails InvalidUnit { .. }
}

test "a unit's name can have no space or control character of any kind" {
  for code in 0..=0x10ffff {
    if Char.of(u32(code)) is some(c) and (c.is_space() or c.is_unsafe_to_print()) {
      expect named("a{c}") fails InvalidUnit { .. }
    }
  }
}

type Factor = bytes | seconds | percent

fn product(factors: [(Factor, Bool)]) -> Unit {
  var unit = ratio
  for (factor, divides) in factors {
    unit = if divides { unit.per(named(factor.name)) } else { unit.times(named(factor.name)) }
  }

  unit
}

fn net_power(factors: [(Factor, Bool)], of: Factor) -> Int {
  factors.count(factor => factor == (of, false)) - factors.count(factor => factor == (of, true))
}

test "units are equal exactly when each factor has the same power" (
  a: List<(Factor, Bool)>,
  b: List<(Factor, Bool)>,
) {
  is_same = Factor.all.all(factor => net_power(a, factor) == net_power(b, factor))
  expect (product(a) == product(b)) == is_same
  expect ("{product(a)}" == "{product(b)}") == is_same
  expect product(a) == product(a.reversed())
  expect product(a).times(product(b)).per(product(b)) == product(a)
  expect product(a).times(product(b)) == product(a + b)
  expect product(a).per(product(b))
    == product(a + b.map(((factor, divides)) => (factor, not divides)))
}

fn factor_from(text: Str) -> Unit {
  (name, power) = text.cut('^')
  count = (power else "1").to_int() else panic("a power is a whole number")
  var unit = ratio
  for _ in 0..count { unit = unit.times(named(name)) }
  unit
}

fn unit_from(text: Str) -> Unit {
  parts = text.split('/').list()
  var unit = ratio
  for factor in parts[0].split('*') { unit = unit.times(factor_from(factor)) }
  for factor in parts[1..] { unit = unit.per(factor_from(factor)) }
  unit
}

// So no two units that differ can print alike.
test "the words that a unit prints declare that unit" (
  factors: List<(Factor, Bool)>,
  above: Text,
  below: Text,
) {
  own = (named(above).per(named(below))) catch InvalidUnit { .. } { ratio }
  for unit in [product(factors), product(factors).times(own)] { expect unit_from("{unit}") == unit }
}
