import promql { Filter, equals, matches, metric, none_of, not_equals, not_matches, one_of, ratio }

import ./helpers { filtered_by }
import ./world { calls, latency, memory, requests }

fn probe_with(filters: [Filter]) -> Text {
  filtered_by(metric("probe", :gauge, ratio, ["job", "zone", "service.name", "inf"]), filters)
    .build().text
}

test "each kind of filter is written on the metric" {
  expect probe_with([equals("job", "api")]) == `probe{job="api"}`
  expect probe_with([not_equals("job", "api")]) == `probe{job!="api"}`
  expect probe_with([one_of("job", ["api", "web"])]) == `probe{job=~"api|web"}`
  expect probe_with([none_of("job", ["api", "web"])]) == `probe{job!="api", job!="web"}`
  expect probe_with([none_of("job", [])]) == "probe"
  expect probe_with([matches("job", "a.*"), not_matches("zone", `\d`)])
    == `probe{job=~"a.*", zone!~"\\d"}`
}

test "filters on one label are merged" {
  expect probe_with([one_of("job", ["api", "web"]), not_equals("job", "web")]) == `probe{job="api"}`
  expect probe_with([not_equals("job", "web"), equals("job", "api")]) == `probe{job="api"}`
  expect probe_with([matches("job", "a.*"), matches("job", "a.*")]) == `probe{job=~"a.*"}`
}

test "a filter that would leave nothing is refused" {
  second = each(equals("job", "web"), not_equals("job", "api"), one_of("job", []))
  expect probe_with([equals("job", "api"), second]) fails :contradictory_filters("job")
  expect probe_with([equals("pod", "a")]) fails :unknown_label("pod")
}

test "values and odd names are escaped" {
  expect probe_with([equals("job", `"} or up{a="\`)]) == `probe{job="\"} or up{a=\"\\"}`
  expect probe_with([equals("job", "é\n\u{fffd}")]) == `probe{job="é\u000a\ufffd"}`
  expect probe_with([one_of("job", ["a.b", ".*|"])]) == `probe{job=~"a\\.b|\\.\\*\\|"}`
  expect probe_with([equals("service.name", "a"), equals("inf", "")])
    == `probe{"service.name"="a", "inf"=""}`

  dotted = metric("cpu.time", :gauge, ratio, ["job"]).filter(equals("job", "api"))
  expect dotted.build().text == `{__name__="cpu.time", job="api"}`
}

test "a filter on the inputs reaches every metric, through sums that drop its label" {
  total = calls().sum_by(["job"])
  errors = total.filter_inputs(matches("status", "5.."))
  share = errors.rate(5m).divided_by(total.rate(5m)).filter_inputs(equals("pod", "a"))
  expect share.label_names() == ["job"]
  expect share.build().text
    == `sum by (job) (rate(calls_total{pod="a", status=~"5.."}[5m]))`
      + ` / sum by (job) (rate(calls_total{pod="a"}[5m]))`
}

test "a filter on the inputs is refused unless every metric can take it" {
  per_request = memory().sum_by([]).divided_by(requests().rate(5m).sum_by([]))
  expect per_request.filter_inputs(equals("area", "heap")) fails :unknown_label("area")

  heap = memory().filter(equals("area", "heap")).sum_by([])
  expect heap.filter_inputs(equals("area", "stack")) fails :contradictory_filters("area")
  expect each(latency(), latency().percentile(99.0, 5m))
    .filter_inputs(equals("le", "1")) fails :unknown_label("le")
}

test "a filter on the inputs is refused if it leaves a match nothing to agree on" {
  listed = memory().filter(one_of("area", ["heap", "stack"]))
  others = memory().scaled(2.0, listed.unit).filter(not_equals("area", "heap"))
  both = each(listed.plus(others), listed.plus(others.sum_by(["area"])))
  query = each(both, both.sum_by(["job"]), memory().sum_by([]).plus(both.sum_by([])))
  expect query.filter_inputs(not_equals("area", "stack")) fails :contradictory_filters("area")
  expect query.filter_inputs(equals("area", "stack")) succeeds
}

test "a match's values are followed through each kind of step" {
  listed = memory().filter(one_of("job", ["api", "web"]))
  total = memory().sum_by([])
  slowest = latency().filter(one_of("job", ["api", "web"])).percentile(99.0, 5m)
  side = each(listed.plus(total), total.plus(listed), slowest.scaled(1.0, listed.unit))
  both = side.plus(memory().filter(not_equals("job", "api"))).sum_by([])
  expect both.filter_inputs(not_equals("job", "web")) fails :contradictory_filters("job")
}

test "a filter on the inputs may keep apart two sides that aren't matched on its label" {
  listed = memory().filter(one_of("area", ["heap", "stack"]))
  others = memory().filter(not_equals("area", "heap"))
  expect listed.sum_by([]).plus(others).filter_inputs(not_equals("area", "stack")) succeeds

  heap = memory().filter(equals("area", "heap"))
  expect heap.plus(others).filter_inputs(not_equals("area", "stack")) succeeds
}
