import promql { Filter, equals, matches, metric, none_of, not_equals, not_matches, one_of, ratio }

import ./helpers { filtered_by }
import ./metrics { latency, memory, requests }

fn up_with(filters: [Filter]) -> Text {
  filtered_by(metric("up", :gauge, ratio, ["job", "zone", "service.name", "inf"]), filters)
    .build().text
}

test "each kind of filter is written on the metric" {
  expect up_with([equals("job", "api")]) == `up{job="api"}`
  expect up_with([not_equals("job", "api")]) == `up{job!="api"}`
  expect up_with([one_of("job", ["api", "web"])]) == `up{job=~"api|web"}`
  expect up_with([none_of("job", ["api", "web"])]) == `up{job!="api", job!="web"}`
  expect up_with([none_of("job", [])]) == "up"
  expect up_with([matches("job", "a.*"), not_matches("zone", `\d`)])
    == `up{job=~"a.*", zone!~"\\d"}`
}

test "filters on one label are merged" {
  expect up_with([one_of("job", ["api", "web"]), not_equals("job", "web")]) == `up{job="api"}`
  expect up_with([not_equals("job", "web"), equals("job", "api")]) == `up{job="api"}`
  expect up_with([matches("job", "a.*"), matches("job", "a.*")]) == `up{job=~"a.*"}`
}

test "a filter that would leave nothing is refused" {
  second = each(equals("job", "web"), not_equals("job", "api"), one_of("job", []))
  expect up_with([equals("job", "api"), second]) fails :contradictory_filters("job")
  expect up_with([equals("pod", "a")]) fails :unknown_label("pod")
}

test "values and odd names are escaped" {
  expect up_with([equals("job", `"} or up{a="\`)]) == `up{job="\"} or up{a=\"\\"}`
  expect up_with([equals("job", "é\n\u{fffd}")]) == `up{job="é\u000a\ufffd"}`
  expect up_with([one_of("job", ["a.b", ".*|"])]) == `up{job=~"a\\.b|\\.\\*\\|"}`
  expect up_with([equals("service.name", "a"), equals("inf", "")])
    == `up{"service.name"="a", "inf"=""}`

  dotted = metric("cpu.time", :gauge, ratio, ["job"]).filter(equals("job", "api"))
  expect dotted.build().text == `{__name__="cpu.time", job="api"}`
}

test "a filter on the inputs reaches every metric, through sums that drop its label" {
  total = requests().sum_by(["job"])
  errors = total.filter_inputs(matches("status", "5.."))
  share = errors.rate(5m).divided_by(total.rate(5m)).filter_inputs(equals("instance", "a"))
  expect share.label_names() == ["job"]
  expect share.build().text
    == `sum by (job) (rate(requests_total{instance="a", status=~"5.."}[5m]))`
      + ` / sum by (job) (rate(requests_total{instance="a"}[5m]))`
}

test "a filter on the inputs is refused unless every metric can take it" {
  per_request = memory().sum_by([]).divided_by(requests().rate(5m).sum_by([]))
  expect per_request.filter_inputs(equals("area", "heap")) fails :unknown_label("area")

  heap = memory().filter(equals("area", "heap")).sum_by([])
  expect heap.filter_inputs(equals("area", "stack")) fails :contradictory_filters("area")
  expect each(latency(), latency().percentile(99.0, 5m))
    .filter_inputs(equals("le", "1")) fails :unknown_label("le")
}

test "a filter on the inputs is refused if it leaves a match nothing to agree on" {
  listed = memory().filter(one_of("area", ["heap", "stack"]))
  others = memory().scaled(2.0, listed.unit).filter(not_equals("area", "heap"))
  both = each(listed.plus(others), listed.plus(others.sum_by(["area"])))
  query = each(both, both.sum_by(["job"]), memory().sum_by([]).plus(both.sum_by([])))
  expect query.filter_inputs(not_equals("area", "stack")) fails :contradictory_filters("area")
  expect query.filter_inputs(equals("area", "stack")) succeeds
}

test "a match's values are followed through each kind of step" {
  listed = memory().filter(one_of("job", ["api", "web"]))
  total = memory().sum_by([])
  slowest = latency().filter(one_of("job", ["api", "web"])).percentile(99.0, 5m)
  side = each(listed.plus(total), total.plus(listed), slowest.scaled(1.0, listed.unit))
  both = side.plus(memory().filter(not_equals("job", "api"))).sum_by([])
  expect both.filter_inputs(not_equals("job", "web")) fails :contradictory_filters("job")
}

test "a filter on the inputs may keep apart two sides that aren't matched on its label" {
  listed = memory().filter(one_of("area", ["heap", "stack"]))
  others = memory().filter(not_equals("area", "heap"))
  expect listed.sum_by([]).plus(others).filter_inputs(not_equals("area", "stack")) succeeds

  heap = memory().filter(equals("area", "heap"))
  expect heap.plus(others).filter_inputs(not_equals("area", "stack")) succeeds
}
