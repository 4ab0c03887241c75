import promql { Query, equals, metric, none_of, not_equals, one_of, ratio }

import ./prometheus { Series, Stored, run }

fn stored(name: Str, label: Str, values: [Text]) -> List<Stored> {
  values.map(value => {
    Stored { name, series: Series { labels: Map.of_pairs([(copy label, copy value)]), value: 1.0 } }
  })
}

fn found(query: Query, label: Str, data: [Stored]) -> List<Text> {
  run(query.build().text, data).map(series => series.labels[label])
}

fn check_values(a: Text, b: Text) {
  values = Set.of([a, b, a + b, "{a}|{b}", "", "other"]).keys()
  data = stored("up", "job", values)
  up = metric("up", :gauge, ratio, ["job"])
  expect found(up.filter(equals("job", a)), "job", data) == [a]
  expect found(up.filter(not_equals("job", a)), "job", data) == values.filter(v => v != a)
  expect found(up.filter(one_of("job", [a, b])), "job", data)
    == values.filter(v => v == a or v == b)
  expect found(up.filter(none_of("job", [a, b])), "job", data)
    == values.filter(v => v != a and v != b)
}

test "any value finds just itself" (a: Text, b: Text) { check_values(a, b) }

test "every ASCII character, and some others, find just themselves" {
  for code in 0..128 { check_values("{Char(u8(code))}", "x{Char(u8(code))}y") }
  check_values("\u{fffd}\u{2028}", "🙂\u{202e}")
}

test "any names that are accepted find their series" (name: Text, label: Text) {
  declared = metric(name, :gauge, ratio, [label]) catch :invalid_name(_) { return }
  query = declared.filter(equals(label, "a")).max_by([label])
  expect found(query, label, stored(name, label, ["a", "b"])) == ["a"]
}
