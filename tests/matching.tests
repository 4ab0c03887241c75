import promql { Query, bytes, equals, matches, metric, not_equals, one_of, ratio, seconds, unit }

import ./helpers { gauge }
import ./prometheus { Series, sample }
import ./world { disk, memory, of_job, quota, rates, requests, results, returned, total, used }

fn divided(left: List<Text>, right: List<Text>) -> (Text, List<Text>) {
  built = gauge("a", left).divided_by(gauge("b", right)).build()
  (built.text, built.labels)
}

test "the side with more labels is the one that has many series" {
  expect divided(["job", "pod"], ["pod", "job"]) == ("a / b", ["job", "pod"])
  expect divided([], []) == ("a / b", [])
  expect divided(["job", "pod"], ["job"]) == ("a / on (job) group_left () b", ["job", "pod"])
  expect divided(["job"], ["job", "pod"]) == ("a / on (job) group_right () b", ["job", "pod"])
  expect divided(["job"], []) == ("a / on () group_left () b", ["job"])
}

test "a label that isn't a plain word is quoted in each clause" {
  service = gauge("a", ["service.name"])
  pods = gauge("b", ["service.name", "pod"])
  expect pods.plus(service).build().text == `b + on ("service.name") group_left () a`
  expect service.plus(pods).build().text == `a + on ("service.name") group_right () b`
  expect service.plus(pods.filter(equals("pod", "x"))).build().text
    == `a + on ("service.name") group_right () b{pod="x"}`
  expect pods.filter(equals("pod", "x")).plus(pods.filter(equals("pod", "y"))).build().text
    == `b{pod="x"} + on ("service.name") b{pod="y"}`
}

test "a match of many with many is refused" {
  expect divided(["job", "pod"], ["job", "zone"]) fails :many_to_many(["pod"], ["zone"])
  expect divided(["pod"], ["zone"]) fails :many_to_many(["pod"], ["zone"])

  several = each(one_of("zone", ["a", "b"]), not_equals("zone", "a"), matches("zone", "a"))
  expect gauge("a", ["pod"]).plus(gauge("b", ["zone"]).filter(several)) fails :many_to_many(_, _)
}

test "a pair is refused for its units before it's refused as many with many" {
  other = disk().scaled(1.0, seconds)
  expect used().plus(other) fails :different_units(_, _)
  expect used().divided_by(other) fails :many_to_many(["pod"], ["device"])
}

test "a label that's fixed by a filter can't make many series" {
  built = used().divided_by(memory_limit()).build()
  expect built.text == `used / on (job) group_left (resource) limit{resource="memory"}`
  expect built.labels == ["job", "pod", "resource"]
}

test "one pod's series is still that pod's after a match with its job's" {
  one_pod = used().filter(one_of("pod", ["a"]))
  excess = one_pod.minus(gauge("base", ["job"]))
  expect excess.compare(:above, gauge("slack", ["job", "pod"])).build().text
    == `used{pod="a"} - on (job) group_left () base > slack`
  expect excess.sum_by(["pod"]) succeeds
}

fn memory_limit() -> Query {
  gauge("limit", ["job", "resource"]).filter(equals("resource", "memory"))
}

// What a query returns if api's pod a, which uses 50, is at half of its memory limit.
fn with_memory_goal(query: Query, goal: F64) -> List<Series> {
  results(query, [
    sample("limit", [("job", "api"), ("resource", "memory")], 100.0),
    sample("goal", [("job", "api"), ("resource", "memory")], goal),
    sample("goal", [("job", "api"), ("resource", "cpu")], 0.2),
  ])
}

test "a ratio to the memory limit meets only the memory goal" {
  share = used().filter(equals("pod", "a")).divided_by(memory_limit())
  over = share.compare(:above, metric("goal", :gauge, ratio, ["job", "resource"]))
  labels = sample("", [("job", "api"), ("pod", "a"), ("resource", "memory")], 0.0).series.labels
  expect with_memory_goal(over, 0.9) == []
  expect with_memory_goal(over, 0.4) == [Series { labels, value: 0.5 }]

  built = share.build()
  expect built.text == `used{pod="a"} / on (job) group_left (resource) limit{resource="memory"}`
  expect built.labels == ["job", "pod", "resource"]
  expect built.legend == `{{job}}`
  expect over.build().text == built.text + " > on (job, resource) group_left () goal"
}

test "the left side's fixed label is kept too, and can be filtered and summed by" {
  spare = memory_limit().minus(used())
  built = spare.build()
  expect built.text == `limit{resource="memory"} - on (job) group_right (resource) used`
  expect built.labels == ["job", "resource", "pod"]
  expect built.legend == `{{job}} {{pod}}`
  expect spare.filter(equals("resource", "memory")).build() == built
  expect spare.filter(equals("resource", "cpu")) fails :contradictory_filters("resource")
  expect with_memory_goal(spare.sum_by(["resource"]), 0.9)
    == [sample("", [("resource", "memory")], (100.0 - 50.0) + (100.0 - 7.0)).series]
}

test "a filter on one side's own label does the same before a match as after it" {
  filter = each(equals("pod", "a"), one_of("pod", ["a", "b"]), matches("pod", "a"))
  pods = gauge("a", ["job", "area", "pod"]).filter(equals("area", "heap"))
  other = each(gauge("b", []), gauge("b", ["job"]), gauge("b", ["area", "job"]))
  stack = gauge("b", ["job", "area"]).filter(equals("area", "stack"))
  limit = gauge("b", ["job", "resource"]).filter(equals("resource", "memory"))
  for right in [other, stack, limit] {
    expect pods.filter(filter).minus(right).build() == pods.minus(right).filter(filter).build()
  }

  for left in [other, stack] {
    expect left.minus(pods.filter(filter)).build() == left.minus(pods).filter(filter).build()
  }
}

test "a label whose values can't agree is left out of the match" {
  heap = memory().filter(equals("area", "heap"))
  both = heap.plus(memory().filter(equals("area", "stack"))).build()
  expect both.text == `memory_bytes{area="heap"} + on (job, pod) memory_bytes{area="stack"}`
  expect both.labels == ["job", "pod"]

  others = memory().filter(not_equals("area", "heap"))
  expect others.divided_by(heap).build().text
    == `memory_bytes{area!="heap"} / on (job, pod) group_left () memory_bytes{area="heap"}`
}

test "one job's value can be divided by another's" {
  relative = of_job(quota(), "web").divided_by(of_job(quota(), "api"))
  expect relative.build().text == `quota{job="web"} / on () quota{job="api"}`
  expect returned(relative) == "0.5"
}

test "a filter goes to each side that its label comes from, and no other" {
  share = rates().sum_by(["job", "status"]).divided_by(total())
  expect share.filter(equals("status", "500")).filter(equals("job", "api")).build().text
    == `sum by (job, status) (rate(requests_total{job="api", status="500"}[5m]))`
      + ` / on (job) group_left () sum by (job) (rate(requests_total{job="api"}[5m]))`
}

test "units multiply and divide, and have to agree otherwise" {
  traffic = requests().rate(5m).sum_by(["job"])
  expect memory().divided_by(memory()).unit == ratio
  expect memory().divided_by(traffic).unit == bytes.times(seconds).per(unit("requests"))
  expect memory().times(traffic).unit == bytes.times(traffic.unit)
  expect memory().minus(memory()).unit == bytes
  expect memory().compare(:above, memory()).unit == bytes

  expect memory().plus(traffic) fails :different_units(_, _)
  expect memory().minus(traffic) fails :different_units(_, _)
  expect memory().compare(:above, traffic) fails :different_units(_, _)
  expect traffic.plus(requests().increase(5m)) fails :different_units(_, _)
}

test "a gauge that's declared per second, in the words that a rate prints, is in a rate's unit" {
  (declared, name) = each((bytes, "bytes"), (ratio, "1"))
  sent = metric("sent_total", :counter, declared, []).rate(5m)
  speed = metric("speed", :gauge, unit(name).per(unit("second")), [])
  expect sent.divided_by(speed).unit == ratio
  expect speed.minus(sent) succeeds
}

test "a counter needs its rate on either side" {
  expect requests().divided_by(memory()) fails :needs_rate("requests_total")
  expect memory().times(requests().sum_by([])) fails :needs_rate("requests_total")
}

test "parentheses keep the order of operations" {
  a = gauge("a", [])
  expect a.minus(a).minus(a).build().text == "a - a - a"
  expect a.minus(a.minus(a)).build().text == "a - (a - a)"
  expect a.plus(a).divided_by(a.times(a)).build().text == "(a + a) / (a * a)"
  expect a.compare(:at_most, a).plus(a).compare(:not_equal, a).build().text == "(a <= a) + a != a"
}
