// A comparison has its left side's values, and so mustn't show them under the right side's labels.

import promql { Comparison, Query, bytes, equals, matches, metric, not_equals, seconds }

import ./helpers { refusal }
import ./world { of_job, quota, returned, used }

fn api_quota() -> Query { of_job(quota(), "api") }

fn web_use() -> Query { of_job(used(), "web") }

fn web_limit() -> Query {
  of_job(metric("limit", :gauge, bytes, ["job", "resource"]), "web")
}

test "one job's value isn't shown under another's name" {
  right = each(
    web_use(),
    web_limit().filter(equals("resource", "memory")),
    quota().filter(not_equals("job", "api")),
  )
  expect refusal(() => api_quota().compare(each(Comparison.all), right))
    == `the sides can't agree on "job", so the left's values would be shown under the right's `
      + "name: turn the comparison round, or aggregate the label away"
}

test "jobs can be compared the other way round, or without their label" {
  turned = web_use().compare(:at_most, api_quota())
  expect turned.build().text == `used{job="web"} <= on () group_left () quota{job="api"}`
  expect returned(turned) == "web c 20, web d 60"

  both = api_quota().compare(:at_least, of_job(quota(), "web")).build()
  expect both.text == `quota{job="api"} >= on () quota{job="web"}` and both.labels == []

  expect api_quota().max_by([]).compare(:at_least, web_use()).build().text
    == `max(quota{job="api"}) >= on () group_right () used{job="web"}`
}

test "a comparison may take a label from the right if the sides agree on it" {
  query = quota().compare(:at_least, web_use())
  expect query.build().text == `quota >= on (job) group_right () used{job="web"}`
  expect returned(query) == "web c 100, web d 100"
}

test "arithmetic may take a label from the right even if they don't" {
  expect api_quota().divided_by(web_use()).build().text
    == `quota{job="api"} / on () group_right () used{job="web"}`
}

test "a comparison's other refusals come first" {
  expect api_quota().compare(:above, web_use().scaled(1.0, seconds)) fails :different_units(_, _)
  expect of_job(used(), "api").compare(:above, web_limit()) fails :many_to_many(_, _)

  left = of_job(used(), "api").filter(matches("pod", "a.*"))
  right = of_job(metric("held", :gauge, bytes, ["job", "pod", "area"]), "web")
  expect left.compare(:above, right.filter(equals("pod", "a"))) fails :rests_on_pattern("pod")
}
