import promql { Kind, bytes, equals, metric, ratio, seconds, unit }

import ./helpers { refusal }

test "a metric is a query with its own unit and labels" {
  built = metric("memory_bytes", :gauge, bytes, ["job", "instance", "job"]).build()
  expect built.text == "memory_bytes"
  expect built.unit == bytes
  expect built.labels == ["job", "instance"]
}

fn written(name: Str) -> Text { metric(name, :gauge, ratio, []).build().text }

test written {
  "job:requests:rate5m"  => "job:requests:rate5m"
  "http.server.duration" => `{__name__="http.server.duration"}`
  "5xx"                  => `{__name__="5xx"}`
  "bool"                 => `{__name__="bool"}`
  "NaN"                  => `{__name__="NaN"}`
  `a"b\`                 => `{__name__="a\"b\\"}`
}

test "a name that can only be a mistake is refused" {
  name = each("", "job, instance", "job,instance", `up{job="api"}`, "up\n")
  expect metric(name, :gauge, ratio, []) fails :invalid_name(_)
  expect metric("up", :gauge, ratio, [name]) fails :invalid_name(_)
  expect metric("up", :gauge, ratio, ["__name__"]) fails :invalid_name("__name__")
}

test "one brace, space or control character is enough to refuse a name" {
  name = each("a\{", "a}", "a b", "a\u{a0}b", "a\u{1b}", "a\u{202e}")
  expect metric(name, :gauge, ratio, []) fails :invalid_name(_)
  expect metric("up", :gauge, ratio, ["job", name]) fails :invalid_name(_)
}

test "a pasted name with an invisible character is refused, with its code point" {
  expect refusal(() => metric("used\u{200b}", :gauge, bytes, ["job"]))
    == "the name \"used\u{200b}\" has the invisible character U+200B, so type it in by hand"
  expect refusal(() => metric("used", :gauge, bytes, ["\u{feff}job"])).contains("U+FEFF")
  expect refusal(() => unit("re\u{ad}quests")).contains("U+00AD")
}

const invisible: List<(Char, Text)> = [
  ('\u{ad}', "U+00AD"),
  ('\u{200b}', "U+200B"),
  ('\u{200c}', "U+200C"),
  ('\u{200d}', "U+200D"),
  ('\u{2060}', "U+2060"),
  ('\u{feff}', "U+FEFF"),
]

test "each call that takes a name gives the code point, wherever in the name it is" {
  (c, code) = each(invisible)
  name = each("{c}job", "j{c}ob", "job{c}", "{c}")
  used = metric("used", :gauge, bytes, ["job"])
  message = each(
    refusal(() => metric(name, each(Kind.all), bytes, [])),
    refusal(() => metric("used", :gauge, bytes, ["pod", name])),
    refusal(() => unit(name)),
    refusal(() => used.filter(equals(name, "api"))),
    refusal(() => used.filter_inputs(equals(name, "api"))),
    refusal(() => used.sum_by([name])),
    refusal(() => used.sum_without([name])),
    refusal(() => used.highest(1, [name])),
  )
  expect message.contains(code)
}

test "beyond ASCII, just spaces, control characters and those six are refused" {
  for code in 128..=0x1ffff {
    c = Char.of(u32(code)) else continue
    is_allowed = not (c.is_space() or c.is_unsafe_to_print() or invisible.any(each => each.0 == c))
    expect (refusal(() => metric("a{c}", :gauge, bytes, ["b{c}"])) == "accepted") == is_allowed
    expect (refusal(() => unit("a{c}")) == "accepted") == is_allowed
  }
}

test "a name can be in any script, and a label's value can be any text" {
  expect metric("größe", :gauge, bytes, ["区域"]).label_names() == ["区域"]
  expect metric("used", :gauge, bytes, ["job"]).filter(equals("job", "a\u{200b}")).build().text
    == "used\{job=\"a\u{200b}\"}"
}

test "a label can't begin with two underscores" {
  expect metric("up", :gauge, ratio, ["__address__"]) fails :invalid_name("__address__")
  expect metric("up", :gauge, ratio, ["_a", "a__"]).label_names() == ["_a", "a__"]
}

test "a histogram can't be declared with its suffix" {
  expect refusal(() => metric("latency_seconds_bucket", :histogram, seconds, ["job", "pod"]))
    == "leave the suffix _bucket out of latency_seconds_bucket, since it's added for you"
}

test "a name can have the word bucket anywhere else" {
  expect metric("objects_per_bucket", each(Kind.gauge, Kind.counter), ratio, []).build().text
    == "objects_per_bucket"

  name = each("bucket_size_bytes", "s3_bucket_size_bytes", "objects_in_buckets", "bitbucket")
  expect metric(name, :histogram, bytes, []).percentile(50.0, 5m).build().text
    == "histogram_quantile(0.5, rate({name}_bucket[5m]))"
}
