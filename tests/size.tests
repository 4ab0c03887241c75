import promql { bytes, equals, metric, one_of }

test "a sum of ten thousand metrics is built and filtered" {
  var total = metric("m", :gauge, bytes, ["job"])
  for i in 1..10_000 { total = total.plus(metric("m{i}", :gauge, bytes, ["job"])) }
  expect total.filter(equals("job", "api")).build().text.count(`{job="api"}`) == 10_000
  expect total.filter_inputs(equals("job", "api")).build().text.count(`{job="api"}`) == 10_000
}

test "a long sum is told from a filtered copy of itself, and a doubled one isn't searched" {
  var total = metric("m", :gauge, bytes, ["job"]), doubled = total
  for i in 1..10_000 { total = total.plus(metric("m{i}", :gauge, bytes, ["job"])) }
  expect total.filter(equals("job", "api")).minus(total) fails :paired_with_itself("job")

  for _ in 0..100 { doubled = doubled.plus(doubled) }
  expect doubled.label_names() == ["job"]
}

test "ten thousand fallbacks are built, and filtered to one" {
  var query = metric("m", :gauge, bytes, ["job"]).filter(equals("job", "first"))
  for i in 1..10_000 {
    query = query.or_else(metric("m{i}", :gauge, bytes, ["job"]).filter(equals("job", "j{i % 10}")))
  }

  text = query.or_zero(query.scaled(2.0, bytes)).filter(equals("job", "first")).build().text
  expect text.count(`{job="first"}`) == 2
  expect text.count(`{job="", job!=""}`) == 2 * 9_999
}

test "zeros are checked against ten thousand fallbacks, and filled in ten thousand times" {
  pods = metric("pods", :gauge, bytes, ["job", "pod"])
  var query = pods.filter(equals("job", "first")).filter(equals("pod", "a"))
  for i in 1..10_000 {
    next = metric("m{i}", :gauge, bytes, ["job", "pod"]).filter(equals("job", "j{i % 10}"))
    query = query.or_else(next.filter(equals("pod", "a")))
  }

  expect query.or_else(pods.filter(equals("pod", "b"))).or_zero(pods) fails :crossed_sides(
    "job",
    "pod",
  )
  for _ in 0..10_000 { query = query.scaled(2.0, bytes).or_zero(pods) }
  expect query.build().text.count("count by") == 10_000
}

test "ten thousand rankings are built and filtered" {
  var query = metric("m", :gauge, bytes, ["job", "pod"])
  for _ in 0..10_000 { query = query.highest(5, ["job"]) }
  text = query.filter(equals("job", "api")).filter(equals("pod", "a")).build().text
  expect text.count("topk") == 10_000
  expect text.ends_with(`) and on (pod) m{job="api", pod="a"}`)
}

test "a filter after each of many rankings doesn't double the text" {
  var query = metric("m", :gauge, bytes, ["job"])
  for _ in 0..200 {
    query = query.scaled(2.0, bytes).lowest(5, []).filter(equals("job", "api"))
  }

  expect query.build().text.count(`m{job="api"}`) == 200
}

test "a filter can list a hundred thousand values" {
  pods = List.filled_by(100_000, i => "pod{i}")
  memory = metric("m", :gauge, bytes, ["pod"]).filter(one_of("pod", pods))
  expect memory.divided_by(memory).build().text.count("|") == 2 * 99_999
}
