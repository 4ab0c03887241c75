// Keeping the series that have a partner in another query, or those that have none.

import promql { Query, equals, matches, not_equals, one_of, ratio }

import ./world {
  deploying, errors, latency, of_job, p99, paused, quota, rates, requests, returned, standard,
  total, up, used,
}

fn busy() -> Query { total().threshold(:above, 1.0, total().unit) }

test "only where keeps the series that have a partner, in their own unit" {
  share = errors().divided_by(total()).only_where(busy())
  expect returned(share) == "api 0.04"
  expect share.unit == ratio
}

test "a series with several partners is kept once, and takes none of their labels" {
  query = total().only_where(up())
  expect query.build().text == "sum by (job) (rate(requests_total[5m])) and on (job) up"
  expect query.label_names() == ["job"]
  expect returned(query) == "api 100, web 50"
}

test "only where takes on the second query's filters on the matched labels" {
  query = used().only_where(deploying())
  expect query.build().text == `used and on (job) paused{job="api", reason="deploy"}`
  expect query.label_names() == ["job", "pod"]
  expect query.build().legend == `{{pod}}`
  expect returned(query) == "api a 50, api d 7"
  expect of_job(query, "web") fails :contradictory_filters("job")
  expect returned(query.filter(equals("pod", "d"))) == "api d 7"

  some_jobs = used().only_where(quota().filter(matches("job", "a.*")))
  expect some_jobs.divided_by(of_job(standard(), "web")) fails :rests_on_pattern("job")
  some_pods = quota().only_where(used().filter(matches("pod", "a.*")))
  expect some_pods.times(used()).times(used().filter(equals("pod", "c"))) succeeds
}

test "only where is refused where a pair would be" {
  expect used().only_where(paused()) fails :many_to_many(["pod"], ["reason"])
  expect rates().only_where(rates().filter(equals("status", "500"))) fails :paired_with_itself(
    "status"
  )
  expect of_job(used(), "api")
    .only_where(quota().filter(matches("job", "a.*"))) fails :rests_on_pattern("job")
  expect total().only_where(requests()) fails :needs_rate(_)
  expect requests().only_where(total()) fails :needs_rate(_)
  expect total().only_where(latency()) fails :needs_statistic(_)
}

test "only where is a percentile just if its first query is" {
  slowest = p99().only_where(total())
  expect slowest.build().legend == `p99 {{job}}`
  expect slowest.sum_by([]) fails :percentiles_added
  expect slowest.average_by([]) fails :percentiles_added
  expect total().only_where(p99()).sum_by([]) succeeds
  expect total().only_where(p99()).average_by([]) succeeds
}

test "a filter on the inputs reaches both sides of an only where, which still have to agree" {
  expect quota().only_where(standard()).filter_inputs(equals("job", "api")).build().text
    == `quota{job="api"} and standard{job="api"}`
  expect used().only_where(quota()).filter_inputs(equals("pod", "a")) fails :unknown_label("pod")

  first = quota().filter(one_of("job", ["api", "web"]))
  query = first.only_where(standard().filter(not_equals("job", "api"))).sum_by([])
  expect query.filter_inputs(not_equals("job", "web")) fails :contradictory_filters("job")
}

test "only where is put in parentheses where it needs them" {
  both = quota().only_where(standard())
  expect both.only_where(both).build().text == "quota and standard and (quota and standard)"
  expect both.compare(:above, both).build().text == "(quota and standard) > (quota and standard)"
  expect quota().compare(:above, standard()).only_where(quota().plus(standard())).build().text
    == "quota > standard and quota + standard"
}

test "except where keeps the series that have no partner" {
  share = errors().divided_by(total()).except_where(busy())
  expect returned(share) == "cron 0.5"
  expect share.unit == ratio
  expect quota().except_where(standard()).build().text == "quota unless standard"
  expect standard().except_where(quota().except_where(standard())).build().text
    == "standard unless (quota unless standard)"
}

test "except where takes on none of the second query's filters" {
  query = used().except_where(deploying())
  expect query.build().text == `used unless on (job) paused{job="api", reason="deploy"}`
  expect query.build().legend == `{{job}} {{pod}}`
  expect returned(query) == "cron e 5, web c 20, web d 60"
  expect used()
    .except_where(quota().filter(matches("job", "a.*")))
    .divided_by(of_job(standard(), "web")) succeeds
}

test "a filter may rule out the second query of an except where" {
  web = of_job(used().except_where(deploying()), "web")
  expect web.build().text
    == `used{job="web"} unless on (job) paused{job="", job!="", reason="deploy"}`
  expect returned(web) == "web c 20, web d 60"
  expect returned(web.filter_inputs(not_equals("job", "cron"))) == "web c 20, web d 60"

  // Here no metric is left without a value, but the sides of a match have none in common.
  listed = quota().filter(one_of("job", ["api", "web"]))
  second = listed.plus(standard().filter(not_equals("job", "web")))
  others = standard().except_where(second).filter(not_equals("job", "api"))
  expect returned(others.filter_inputs(not_equals("job", "test"))) == "cron 40, web 40"
}

test "except where is refused where a pair would be" {
  expect used().except_where(paused()) fails :many_to_many(["pod"], ["reason"])
  expect total().except_where(of_job(total(), "api")) fails :paired_with_itself("job")
  expect of_job(used(), "api")
    .except_where(quota().filter(matches("job", "a.*"))) fails :rests_on_pattern("job")
  expect total().except_where(requests()) fails :needs_rate(_)
  expect requests().except_where(total()) fails :needs_rate(_)
}

test "except where is a percentile just if its first query is" {
  expect p99().except_where(total()).build().legend == `p99 {{job}}`
  expect p99().except_where(total()).sum_by([]) fails :percentiles_added
  expect total().except_where(p99()).sum_by([]) succeeds
}

test "a filter on the inputs reaches both sides of an except where, which needn't agree" {
  query = used().except_where(deploying())
  expect query.filter_inputs(equals("job", "web")) fails :contradictory_filters("job")
  expect query.filter_inputs(equals("pod", "a")) fails :unknown_label("pod")

  first = standard().filter(one_of("job", ["api", "web"]))
  apart = first.except_where(quota().filter(not_equals("job", "web")))
  expect apart.filter_inputs(not_equals("job", "api")).build().text
    == `standard{job="web"} unless quota{job!="web", job!="api"}`
}

test "partners are refused if both sides have a label and can't agree on it" {
  first = each(of_job(used(), "web"), used().filter(not_equals("job", "api")))

  // With all of its reasons, the second would be refused as many with many too.
  second = each(deploying(), of_job(paused(), "api"))
  expect first.except_where(second) fails :contradictory_filters("job")
  expect first.only_where(second) fails :contradictory_filters("job")
}

test "one job can decide another's series once the label is aggregated away" {
  (web, any_job) = (of_job(used(), "web"), deploying().max_by([]))
  expect web.except_where(any_job).build().text
    == `used{job="web"} unless on () max(paused{job="api", reason="deploy"})`
  expect returned(web.except_where(any_job)) == ""
  expect returned(web.only_where(any_job)) == "web c 20, web d 60"
}
