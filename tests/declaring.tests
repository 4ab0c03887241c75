import promql { bytes, metric, ratio }

test "a metric is a query with its own unit and labels" {
  built = metric("memory_bytes", :gauge, bytes, ["job", "instance", "job"]).build()
  expect built.text == "memory_bytes"
  expect built.unit == bytes
  expect built.labels == ["job", "instance"]
}

fn written(name: Str) -> Text { metric(name, :gauge, ratio, []).build().text }

test written {
  "job:requests:rate5m"  => "job:requests:rate5m"
  "http.server.duration" => `{__name__="http.server.duration"}`
  "5xx"                  => `{__name__="5xx"}`
  "bool"                 => `{__name__="bool"}`
  "NaN"                  => `{__name__="NaN"}`
  `a"b\`                 => `{__name__="a\"b\\"}`
}

test "a name that can only be a mistake is refused" {
  name = each("", "job, instance", "job,instance", `up{job="api"}`, "up\n")
  expect metric(name, :gauge, ratio, []) fails :invalid_name(_)
  expect metric("up", :gauge, ratio, [name]) fails :invalid_name(_)
  expect metric("up", :gauge, ratio, ["__name__"]) fails :invalid_name("__name__")
}

test "one brace, space or control character is enough to refuse a name" {
  name = each("a\{", "a}", "a b", "a\u{a0}b", "a\u{1b}", "a\u{202e}")
  expect metric(name, :gauge, ratio, []) fails :invalid_name(_)
  expect metric("up", :gauge, ratio, ["job", name]) fails :invalid_name(_)
}

test "a label can't begin with two underscores" {
  expect metric("up", :gauge, ratio, ["__address__"]) fails :invalid_name("__address__")
  expect metric("up", :gauge, ratio, ["_a", "a__"]).label_names() == ["_a", "a__"]
}
