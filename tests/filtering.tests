import promql { Filter, equals, matches, metric, none_of, not_equals, not_matches, one_of, ratio }

fn up_with(filters: [Filter]) -> Text {
  var query = metric("up", :gauge, ratio, ["job", "zone", "service.name", "inf"])
  for filter in filters { query = query.filter(filter) }
  query.build().text
}

test "each kind of filter is written on the metric" {
  expect up_with([equals("job", "api")]) == `up{job="api"}`
  expect up_with([not_equals("job", "api")]) == `up{job!="api"}`
  expect up_with([one_of("job", ["api", "web"])]) == `up{job=~"api|web"}`
  expect up_with([none_of("job", ["api", "web"])]) == `up{job!="api", job!="web"}`
  expect up_with([none_of("job", [])]) == "up"
  expect up_with([matches("job", "a.*"), not_matches("zone", `\d`)])
    == `up{job=~"a.*", zone!~"\\d"}`
}

test "filters on one label are merged" {
  expect up_with([one_of("job", ["api", "web"]), not_equals("job", "web")]) == `up{job="api"}`
  expect up_with([not_equals("job", "web"), equals("job", "api")]) == `up{job="api"}`
  expect up_with([matches("job", "a.*"), matches("job", "a.*")]) == `up{job=~"a.*"}`
}

test "a filter that would leave nothing is refused" {
  second = each(equals("job", "web"), not_equals("job", "api"), one_of("job", []))
  expect up_with([equals("job", "api"), second]) fails :contradictory_filters("job")
  expect up_with([equals("pod", "a")]) fails :unknown_label("pod")
}

test "values and odd names are escaped" {
  expect up_with([equals("job", `"} or up{a="\`)]) == `up{job="\"} or up{a=\"\\"}`
  expect up_with([equals("job", "é\n\u{fffd}")]) == `up{job="é\u000a\ufffd"}`
  expect up_with([one_of("job", ["a.b", ".*|"])]) == `up{job=~"a\\.b|\\.\\*\\|"}`
  expect up_with([equals("service.name", "a"), equals("inf", "")])
    == `up{"service.name"="a", "inf"=""}`

  dotted = metric("cpu.time", :gauge, ratio, ["job"]).filter(equals("job", "api"))
  expect dotted.build().text == `{__name__="cpu.time", job="api"}`
}
