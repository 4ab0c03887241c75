import promql { Query, equals, matches, metric, none_of, not_equals, not_matches, one_of, ratio }

import ./prometheus { Series, Stored, bucket_bounds, reserved_words, run }

fn stored(name: Str, label: Str, values: [Text]) -> List<Stored> {
  values.map(value => {
    Stored { name, series: Series { labels: Map.of_pairs([(copy label, copy value)]), value: 1.0 } }
  })
}

fn found(query: Query, label: Str, data: [Stored]) -> List<Text> {
  run(query.build().text, data).map(series => series.labels[label])
}

fn check_values(a: Text, b: Text) {
  values = Set.of([a, b, a + b, "{a}|{b}", "", "other"]).keys()
  data = stored("probe", "job", values)
  probe = metric("probe", :gauge, ratio, ["job"])
  expect found(probe.filter(equals("job", a)), "job", data) == [a]
  expect found(probe.filter(not_equals("job", a)), "job", data) == values.filter(v => v != a)
  expect found(probe.filter(one_of("job", [a, b])), "job", data)
    == values.filter(v => v == a or v == b)
  expect found(probe.filter(none_of("job", [a, b])), "job", data)
    == values.filter(v => v != a and v != b)
}

test "any value finds just itself" (a: Text, b: Text) { check_values(a, b) }

test "every ASCII character, and some others, find just themselves" {
  for code in 0..128 { check_values("{Char(u8(code))}", "x{Char(u8(code))}y") }
  check_values("\u{fffd}\u{2028}", "🙂\u{202e}")
}

test "every character that's written as an escape finds just itself" {
  for code in 0..=0x10ffff {
    if Char.of(u32(code)) is some(c) and c.is_unsafe_to_print() { check_values("{c}", "{c}0") }
  }
}

test "a regular expression can't end its own quotes" {
  values: List<Text> = [`a"`, `a\`, "a\n", "a"]
  data = stored("probe", "job", values)
  (regex, value) = each((`a"`, `a"`), (`a\\`, `a\`), ("a\n", "a\n"))
  probe = metric("probe", :gauge, ratio, ["job"])
  expect found(probe.filter(matches("job", regex)), "job", data) == [value]
  expect found(probe.filter(not_matches("job", regex)), "job", data)
    == values.filter(other => other != value)
}

test "any names that are accepted find their series" (name: Text, label: Text) {
  declared = metric(name, :gauge, ratio, [label]) catch :invalid_name(_) { return }
  query = declared.filter(equals(label, "a")).max_by([label])
  expect found(query, label, stored(name, label, ["a", "b"])) == ["a"]
}

// Puts a label in each clause that can name one.
fn check_clauses(label: Text) {
  second = "{label}2"
  var data = stored("one", label, ["a", "b"])
  for value in ["x", "y"] {
    labels: Map<Text, Text> = Map.of_pairs([(label, "a"), (second, value)])
    data.push(Stored { name: "many", series: Series { labels, value: 1.0 } })
  }

  one = metric("one", :gauge, ratio, [label])
  many = metric("many", :gauge, ratio, [label, second])
  expect found(many.sum_by([label]), label, data) == ["a"]
  (x, y) = (many.filter(equals(second, "x")), many.filter(equals(second, "y")))
  expect found(x.plus(one), label, data) == ["a"]
  expect found(x.plus(y), label, data) == ["a"]
  expect found(many.plus(one), second, data) == ["x", "y"]
  expect found(one.plus(many), second, data) == ["x", "y"]

  fixed = one.filter(equals(label, "a"))
  expect found(many.sum_by([second]).plus(fixed), label, data) == ["a", "a"]
  expect found(fixed.plus(many.sum_by([second])), label, data) == ["a", "a"]
}

// Puts a metric's name in each place where one is written.
fn check_places(name: Text) {
  expect found(metric(name, :gauge, ratio, ["job"]), "job", stored(name, "job", ["a"])) == ["a"]

  counter = Series { labels: Map.of_pairs([("job", "a")]), value: 1.0, is_counter: true }
  var data = ["", "_sum", "_count"].map(suffix => Stored { name: name + suffix, series: counter })
  for bound in bucket_bounds {
    labels: Map<Text, Text> = Map.of_pairs([("job", "a"), ("le", bound)])
    data.push(Stored { name: "{name}_bucket", series: Series { ..counter, labels } })
  }

  expect found(metric(name, :counter, ratio, ["job"]).rate(5m), "job", data) == ["a"]
  if name.ends_with("_bucket") {
    expect metric(name, :histogram, ratio, ["job"]) fails :bucket_suffix_declared(_)
    return
  }

  histogram = metric(name, :histogram, ratio, ["job"])
  expect found(histogram.mean(5m), "job", data) == ["a"]
  expect found(histogram.percentile(50.0, 5m), "job", data) == ["a"]
}

fn check_name(name: Text) {
  check_clauses(name)
  check_places(name)
}

test "any name that's accepted works wherever it's written" (name: Text) {
  _ = metric(name, :gauge, ratio, [name]) catch :invalid_name(_) { return }
  check_name(name)
}

test "a name can be a reserved word, or have any printable ASCII but a brace or a comma" {
  for word in reserved_words
      + ["service.name", "rate", "histogram_quantile", "le", "größe", "a_bucket"] {
    check_name(word)
    check_name(word.upper_ascii())
  }

  for code in 33..127 {
    c = Char(u8(code))
    if c is '{' | '}' | ',' { continue }
    check_name("{c}")
    check_name("x{c}y")
  }
}
