import promql { equals, one_of, seconds, unit }

import ./world { latency, memory, p99, requests, target }

test "a legend has the labels that tell the series apart" {
  expect memory().build().legend == `{{job}} {{pod}} {{area}}`
  expect memory().sum_by(["job"]).build().legend == `{{job}}`
  expect memory().filter(equals("job", "api")).build().legend == `{{pod}} {{area}}`
  expect memory().sum_by(["job"]).filter(one_of("job", ["a", "b"])).build().legend == `{{job}}`

  // A label that one side of a match fixes is fixed in the result.
  limit = memory().max_by(["job"]).filter(equals("job", "api"))
  expect memory().divided_by(limit).build().legend == `{{pod}} {{area}}`
}

test "a legend says which percentile it is" {
  by_job = latency().sum_by(["job"]).percentile(99.9, 5m)
  expect by_job.build().legend == `p99.9 {{job}}`
  expect by_job.scaled(1000.0, unit("milliseconds")).build().legend == `p99.9 {{job}}`
  expect by_job.filter(equals("job", "api")).threshold(:above, 1.0, seconds).build().legend
    == "p99.9"
  expect by_job.divided_by(by_job).build().legend == `{{job}}`
}

test "a percentile that's compared with a target is still named" {
  expect p99().compare(:above, target()).build().legend == `p99 {{job}}`
}

test "a single series still has a legend" {
  expect memory().sum_by(["job"]).filter(equals("job", "api")).build().legend == `{{job}}`
  expect requests().rate(5m).sum_by([]).build().legend == "requests/second"
}

test "a label that's filtered to be missing can't be the legend" {
  unowned = memory().sum_by(["job", "area"]).filter(equals("job", ""))
  expect unowned.sum_by(["job"]).build().legend == "bytes"
  expect unowned.filter(equals("area", "heap")).build().legend == `{{area}}`
}
