// A query is never paired, series by series, with a differently filtered copy of itself.

import promql {
  Filter, Query, bytes, equals, matches, metric, none_of, not_equals, not_matches, one_of, ratio,
}

import ./refusals { refusal }

fn requests() -> Query {
  metric("http_requests_total", :counter, ratio, ["job", "status"])
}

fn rate_of(filters: [Filter]) -> Query {
  var query = requests().rate(5m)
  for filter in filters { query = query.filter(filter) }
  query
}

fn gauge(name: Str, labels: [Text]) -> Query { metric(name, :gauge, bytes, labels) }

fn advice(label: Str) -> Text {
  "the sides are the same query with different filters on \"{label}\", so a series could only "
    + "meet itself: sum it away first"
}

test "one status isn't paired with all of them" {
  failed = equals("status", "500")
  errors = each(rate_of([failed]), requests().filter(failed).rate(5m))
  expect refusal(() => errors.divided_by(rate_of([]))) == advice("status")
  expect refusal(() => rate_of([]).minus(errors)) == advice("status")
  expect refusal(() => errors.times(rate_of([]))) == advice("status")
  expect refusal(() => errors.compare(:above, rate_of([]))) == advice("status")
}

test "nor is one class of status paired with another" {
  errors = rate_of([matches("status", "5..")])
  other = each(equals("status", "200"), not_matches("status", "5.."), not_equals("status", "200"))
  expect refusal(() => errors.divided_by(rate_of([other]))) == advice("status")
  expect refusal(() => rate_of([matches("status", "4..")]).plus(errors)) == advice("status")
}

test "sides that aren't matched on all of their labels are accepted" {
  errors = rate_of([matches("status", "5..")]).sum_by(["job"])
  expect errors.divided_by(rate_of([]).sum_by(["job"])).build().text
    == `sum by (job) (rate(http_requests_total{status=~"5.."}[5m]))`
      + " / sum by (job) (rate(http_requests_total[5m]))"
  expect rate_of([equals("status", "500")])
      .divided_by(rate_of([equals("status", "200")]))
      .build().text
    == `rate(http_requests_total{status="500"}[5m])`
      + ` / on (job) rate(http_requests_total{status="200"}[5m])`
}

test "another window makes a different query" {
  expect rate_of([equals("status", "500")]).divided_by(requests().rate(1h)).build().text
    == `rate(http_requests_total{status="500"}[5m]) / rate(http_requests_total[1h])`
}

test "sides with the same filters are accepted, in whatever order" {
  expect rate_of([]).times(rate_of([])).build().text
    == "rate(http_requests_total[5m]) * rate(http_requests_total[5m])"

  filters = [matches("job", "a.*"), not_matches("job", "ab"), one_of("status", ["500", "503"])]
  expect rate_of(filters).times(rate_of(filters.reversed())) succeeds
  expect rate_of([none_of("job", ["a", "b"])])
    .times(rate_of([not_equals("job", "b"), not_equals("job", "a")])) succeeds
}

test "a filter that turns a clause around doesn't make a different query" {
  limit = gauge("limit", ["job", "resource"]).filter(equals("resource", "memory"))
  used = gauge("used", ["job", "pod"])
  one = limit.minus(used.filter(equals("pod", "a")))
  expect refusal(() => one.divided_by(limit.minus(used))) == advice("pod")
}

test "a metric is the same however often it's declared" {
  api = gauge("used", ["job", "pod"]).filter(equals("job", "api"))
  expect refusal(() => api.minus(gauge("used", ["pod", "job"]))) == advice("job")
  expect refusal(() => api.sum_by(["job"]).minus(gauge("used", ["job"]).sum_by(["job"])))
    == advice("job")
}

test "a filter on the inputs can't turn two queries into copies" {
  errors = rate_of([equals("job", "api"), equals("status", "500")]).sum_by(["job"])
  share = errors.divided_by(rate_of([]).sum_by(["job"]))
  query = each(share, share.as_percent().max_by([]), rate_of([]).times(share))
  expect refusal(() => query.filter_inputs(equals("status", "500"))) == advice("job")
  expect query.filter_inputs(one_of("status", ["500", "200"])) succeeds
}
