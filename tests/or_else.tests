// Falling back on a second query for the series that the first lacks.

import promql { bytes, equals, matches, metric, none_of, not_equals, not_matches, seconds }

import ./helpers { refusal }
import ./world {
  latency, of_job, p99, quota, rates, requests, returned, split, standard, total, used,
}

test "or else has the second query's series where the first has none" {
  share = used().divided_by(quota().or_else(standard()))
  expect share.build().text == "used / on (job) group_left () (quota or standard)"
  expect returned(share) == "api a 0.25, api d 0.035, cron e 0.125, web c 0.2, web d 0.6"
}

test "a label has any value that either side leaves it" {
  expect returned(split()) == "api 200, web 40"
  expect split().divided_by(used().sum_by(["pod"])) fails :many_to_many(["job"], ["pod"])

  fixed = of_job(quota(), "api").or_else(of_job(standard(), "api"))
  expect fixed.divided_by(used().sum_by(["pod"])).build().legend == `{{pod}}`

  but_web = quota()
    .filter(none_of("job", ["api", "web"]))
    .or_else(each(of_job(standard(), "api"), standard().filter(not_equals("job", "web"))))
  expect returned(of_job(but_web, "api")) == "api 40"
  expect of_job(but_web, "web") fails :contradictory_filters("job")
}

test "a filter may rule out one side of an or else" {
  expect returned(of_job(split(), "web")) == "web 40"
  expect returned(of_job(split(), "api")) == "api 200"
  expect of_job(split(), "cron") fails :contradictory_filters("job")
  expect returned(of_job(used().divided_by(split()), "web")) == "web c 0.5, web d 1.5"
}

test "filters can't rule out both sides of an or else" {
  (missing, failed) = (equals("status", "404"), equals("status", "500"))
  both = of_job(rates(), "web").filter(missing).or_else(of_job(rates(), "api").filter(failed))
  query = each(
    both,
    both.max_by(["job", "status"]).scaled(1.0, both.unit),
    both.compare(:above, quota().scaled(0.0, both.unit).sum_by([])),
    rates().only_where(both),
    both.only_where(total()),
    both.except_where(of_job(total(), "cron").threshold(:above, 1.0, both.unit).sum_by([])),
  )
  expect returned(of_job(query, "web").filter(missing)) == "web 404 2"
  expect of_job(query, "web").filter(failed) fails :contradictory_filters("status")
  expect returned(of_job(rates().except_where(both), "api").filter(missing)) == "api 404 6"
}

test "a filter on the inputs reaches both sides of an or else, and can't rule one out" {
  expect quota().or_else(standard()).filter_inputs(equals("job", "web")).build().text
    == `(quota{job="web"} or standard{job="web"}) * 1`
  expect split().filter_inputs(equals("job", each("api", "web"))) fails :contradictory_filters(
    "job"
  )
  expect used()
    .sum_by(["job"])
    .or_else(quota())
    .filter_inputs(equals("pod", "a")) fails :unknown_label("pod")
  expect returned(of_job(split(), "web").filter_inputs(equals("job", "web"))) == "web 40"
}

test "the sides need the same unit, labels and regular expressions" {
  expect quota().or_else(used()) fails :one_sided_label("pod")
  expect refusal(() => used().or_else(quota()))
    == `only one side has the label "pod", so sum it away first`
  expect quota().or_else(total()) fails :different_units(_, _)
  expect total().or_else(requests()) fails :needs_rate(_)
  expect requests().or_else(requests()) fails :needs_rate(_)

  some_jobs = quota().filter(matches("job", "a.*"))
  expect some_jobs.or_else(standard()) fails :different_patterns("job")
  expect some_jobs.or_else(standard().filter(not_matches("job", "a.*"))) fails :different_patterns(
    "job"
  )
  expect refusal(() => standard().or_else(some_jobs))
    == `the sides have different regular expressions on "job", which aren't evaluated, `
      + "so filter both sides alike or list the values"
  expect used().filter(matches("pod", "a.*")).sum_by(["job"]).or_else(quota()) succeeds

  alike = some_jobs.or_else(standard().filter(matches("job", "a.*")))
  expect alike.plus(of_job(standard(), "web")) fails :rests_on_pattern("job")
}

test "the labels are in the first query's order" {
  reordered = metric("spare", :gauge, bytes, ["pod", "job"])
  expect used().or_else(reordered).label_names() == ["job", "pod"]
  expect reordered.or_else(used()).label_names() == ["pod", "job"]
}

test "the sides may be one metric under different filters" {
  query = rates().filter(equals("status", "404")).or_else(rates().filter(equals("status", "500")))
  expect returned(query) == "api 404 6, api 500 4, cron 500 0.25, web 404 2"
  expect query.build().legend == `{{job}} {{status}}`
}

test "a percentile on either side can't be summed, and is named only if it's on both" {
  by_job = latency().sum_by(["job"])
  (mean, p50) = (by_job.mean(5m), by_job.percentile(50.0, 5m))
  (query, legend) = each(
    (p99().or_else(by_job.percentile(99.0, 1h)), `p99 {{job}}`),
    (mean.or_else(p99()), `{{job}}`),
    (p99().or_else(mean), `{{job}}`),
    (p99().or_else(p50), `{{job}}`),
    (p99().or_else(mean.or_else(p99())).scaled(2.0, seconds), `{{job}}`),
  )
  expect query.build().legend == legend
  expect query.sum_by([]) fails :percentiles_added
  expect query.average_by([]) fails :percentiles_added
  expect mean.or_else(mean).sum_by([]) succeeds
}

test "or else is put in parentheses where it needs them" {
  any_quota = quota().or_else(standard())
  expect any_quota.only_where(any_quota).build().text
    == "((quota or standard) and (quota or standard)) * 1"
  expect any_quota.or_else(quota().except_where(standard())).build().text
    == "(quota or standard or quota unless standard) * 1"
}
