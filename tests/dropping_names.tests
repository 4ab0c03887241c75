// The server tells series apart by their metric's name too, so one that changes its name is drawn
// as two lines.

import promql { Query, bytes, equals, matches }

import ./prometheus { Series, run }
import ./world {
  latency, of_job, quota, results, returned, split, standard, stored, target, up, used,
}

fn names(query: Query) -> List<Text> { Set.of(results(query).map(series => series.name)).keys() }

fn filled() -> Query { used().or_zero(up()) }

fn any_quota() -> Query { quota().or_else(standard()) }

test "a pod is one line, whether it reports or is filled in" {
  expect returned(filled()) == "api a 50, api b 0, api d 7, cron e 5, web c 20, web d 60"
  expect names(filled()) == [""]

  text = filled().build().text
  real = run(text, stored()).first_where(series => series.value == 50.0) else panic("api a reports")
  silent = stored().filter(each => each.series.value != 50.0)
  expect run(text, silent).has(Series { ..real, value: 0.0 })
}

test "a job is one line, whichever metric supplies it" {
  built = any_quota().build()
  expect returned(any_quota()) == "api 200, cron 40, web 100"
  expect names(any_quota()) == [""]
  expect built.text == "(quota or standard) * 1"
  expect built.unit == bytes and built.labels == ["job"] and built.legend == `{{job}}`
}

test "so it is if only the second side has a name" {
  slowest = latency().filter(matches("pod", "a.*")).sum_by(["job"]).percentile(99.0, 5m)
  built = slowest.or_else(target()).build()
  expect built.text
    == `(histogram_quantile(0.99, sum by (job, le) (rate(latency_seconds_bucket{pod=~"a.*"}[5m])))`
      + " or target) * 1"
  expect built.legend == `{{job}}`
}

test "so it is after any call that keeps names" {
  (query, expected) = each(
    (any_quota().threshold(:above, 20.0, bytes), "api 200, cron 40, web 100"),
    (any_quota().only_where(up()), "api 200, web 100"),
    (any_quota().except_where(up()), "cron 40"),
    (any_quota().compare(:at_least, standard()), "api 200, cron 40, web 100"),
    (filled().highest(10, []), "api a 50, api b 0, api d 7, cron e 5, web c 20, web d 60"),
    (filled().compare(:at_most, quota()), "api a 50, api b 0, api d 7, web c 20, web d 60"),
    (of_job(quota().compare(:above, filled()), "api"), "api a 200, api b 200, api d 200"),
    (split(), "api 200, web 40"),
    (filled().threshold(:above, 20.0, bytes), "api a 50, web d 60"),
  )
  expect returned(query) == expected
  expect names(query) == [""]
}

fn text(query: Query) -> Text { query.build().text }

test "a query whose series have one name, or none, keeps its text" {
  expect text(used().divided_by(any_quota())) == "used / on (job) group_left () (quota or standard)"
  expect text(of_job(used(), "api").or_else(of_job(used(), "web")))
    == `used{job="api"} or used{job="web"}`
  expect text(filled().sum_by(["job"]))
    == "sum by (job) (used or on (job, pod) count by (job, pod) (up) * 0)"
  expect text(any_quota().scaled(2.0, bytes)) == "(quota or standard) * 2"
  expect text(used().only_where(any_quota())) == "used and on (job) (quota or standard)"
  expect text(any_quota().compare(:above, used()))
    == "(quota or standard) > on (job) group_right () used"
  expect text(of_job(any_quota(), "api").compare(:above, of_job(quota(), "web")))
    == `(quota{job="api"} or standard{job="api"}) > on () quota{job="web"}`
}

test "a side that filters have ruled out gives no series its name" {
  (web, web_use) = (of_job(standard(), "web"), of_job(used(), "web"))
  query = each(
    of_job(split(), "web"),
    of_job(split().highest(2, []), "web"),
    of_job(split().highest(2, []), "web").or_else(standard()),
    of_job(standard().or_zero(of_job(up(), "api")), "web"),
    split().only_where(web_use),
    split().compare(:at_least, web),
  )
  expect names(query) == ["standard"]
}

test "dropping the names isn't a step that makes a different query" {
  expect any_quota().filter(equals("job", "api")).minus(any_quota()) fails :paired_with_itself(
    "job"
  )
}
