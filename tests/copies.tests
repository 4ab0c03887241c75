// A query is never paired, series by series, with a differently filtered copy of itself.
// random/copies.tests draws further cases.

import promql { Filter, Query, equals, matches, none_of, not_equals, not_matches, one_of }

import ./helpers { filtered_by, gauge, refusal }
import ./world { memory, quota, rates, requests, returned, standard, total, used }

fn rate_of(filters: [Filter]) -> Query { filtered_by(rates(), filters) }

pub fn advice(label: Str) -> Text {
  "the sides are the same query with different filters on \"{label}\", so a series could only "
    + "meet itself: sum it away first"
}

test "one status isn't paired with all of them" {
  failed = equals("status", "500")
  failures = each(rate_of([failed]), requests().filter(failed).rate(5m))
  expect refusal(() => failures.divided_by(rates())) == advice("status")
  expect refusal(() => rates().minus(failures)) == advice("status")
  expect refusal(() => failures.times(rates())) == advice("status")
  expect refusal(() => failures.compare(:above, rates())) == advice("status")
}

test "nor is one class of status paired with another" {
  failures = rate_of([matches("status", "5..")])
  other = each(equals("status", "200"), not_matches("status", "5.."), not_equals("status", "200"))
  expect refusal(() => failures.divided_by(rate_of([other]))) == advice("status")
  expect refusal(() => rate_of([matches("status", "4..")]).plus(failures)) == advice("status")
}

test "sides that aren't matched on all of their labels are accepted" {
  failures = rate_of([matches("status", "5..")]).sum_by(["job"])
  expect failures.divided_by(total()).build().text
    == `sum by (job) (rate(requests_total{status=~"5.."}[5m]))`
      + " / sum by (job) (rate(requests_total[5m]))"
  expect rate_of([equals("status", "500")])
      .divided_by(rate_of([equals("status", "200")]))
      .build().text
    == `rate(requests_total{status="500"}[5m])`
      + ` / on (job) rate(requests_total{status="200"}[5m])`
}

test "another window makes a different query" {
  expect rate_of([equals("status", "500")]).divided_by(requests().rate(1h)).build().text
    == `rate(requests_total{status="500"}[5m]) / rate(requests_total[1h])`
}

test "sides with the same filters are accepted, in whatever order" {
  expect rates().times(rates()).build().text
    == "rate(requests_total[5m]) * rate(requests_total[5m])"

  filters = [matches("job", "a.*"), not_matches("job", "ab"), one_of("status", ["500", "503"])]
  expect rate_of(filters).times(rate_of(filters.reversed())) succeeds
  expect rate_of([none_of("job", ["a", "b"])])
    .times(rate_of([not_equals("job", "b"), not_equals("job", "a")])) succeeds
}

test "a filter that turns a clause around doesn't make a different query" {
  limit = gauge("limit", ["job", "resource"]).filter(equals("resource", "memory"))
  one = limit.minus(used().filter(equals("pod", "a")))
  expect refusal(() => one.divided_by(limit.minus(used()))) == advice("pod")
}

test "a metric is the same however often it's declared" {
  api = used().filter(equals("job", "api"))
  expect refusal(() => api.minus(gauge("used", ["pod", "job"]))) == advice("job")
  expect refusal(() => api.sum_by(["job"]).minus(gauge("used", ["job"]).sum_by(["job"])))
    == advice("job")

  reordered = gauge("used", ["pod", "job"]).max_by(["pod", "job"])
  expect refusal(() => api.max_by(["job", "pod"]).minus(reordered)) == advice("job")

  one_pod = api.filter(equals("pod", "a")).sum_by(["job"])
  expect gauge("used", ["job"]).sum_by(["job"]).minus(one_pod) succeeds
}

fn in_area(area: Str) -> Query { memory().filter(equals("area", area)) }

test "a filter on a label that a pair drops makes a different query" {
  api = in_area("heap").plus(in_area("stack")).filter(equals("job", "api"))
  expect refusal(() => api.minus(in_area("heap").plus(in_area("stack")))) == advice("job")
  expect api.minus(in_area("heap").plus(in_area("code"))) succeeds
  expect api.minus(in_area("code").plus(in_area("stack"))) succeeds
}

test "a filter on the inputs can't turn two queries into copies" {
  failures = rate_of([equals("job", "api"), equals("status", "500")]).sum_by(["job"])
  share = failures.divided_by(total())
  query = each(share, share.as_percent().max_by([]), rates().times(share), share.times(rates()))
  expect refusal(() => query.filter_inputs(equals("status", "500"))) == advice("job")
  expect query.filter_inputs(one_of("status", ["500", "200"])) succeeds
}

fn where_found(first: Query, is_found: Bool, second: Query) -> Query {
  if is_found { first.only_where(second) } else { first.except_where(second) }
}

test "looking for partners is a step like any other" {
  limit = gauge("limit", ["job", "resource"])
  (of_memory, api) = (equals("resource", "memory"), equals("job", "api"))
  is_found = each(true, false)
  query = where_found(used(), is_found, limit.filter(of_memory))
  filtered = each(
    query.filter(api),
    query.filter_inputs(api),
    where_found(used().filter(api), is_found, limit.filter(of_memory)),
  )
  expect refusal(() => filtered.minus(query)) == advice("job")
  expect filtered.minus(used()) succeeds
  expect filtered.minus(where_found(used(), not is_found, limit.filter(of_memory))) succeeds
  expect filtered.minus(
    where_found(used(), is_found, limit.filter(equals("resource", "cpu")))
  ) succeeds
}

test "the second query's filter makes a different query once its label is summed away" {
  (api, one_pod) = (equals("job", "api"), equals("pod", "a"))
  others = used().except_where(quota().filter(api)).sum_by(["pod"])
  expect others.filter(one_pod).minus(used().except_where(quota()).sum_by(["pod"])) succeeds

  // Here it makes no difference, since the first query has the same filter.
  early = used().filter(api).except_where(quota()).sum_by(["pod"])
  late = used().except_where(quota()).filter(api).sum_by(["pod"])
  expect refusal(() => early.filter(one_pod).minus(late)) == advice("pod")
}

test "a filter on the inputs can't turn a query and its partners into copies" {
  failures = rate_of([equals("job", "api"), equals("status", "500")]).sum_by(["job"])
  query = where_found(failures, each(true, false), total())
  expect refusal(() => query.filter_inputs(equals("status", "500"))) == advice("job")
}

test "or else is a step like any other, even once a filter has ruled out a side" {
  (api, web) = (equals("job", "api"), equals("job", "web"))
  query = each(quota().or_else(standard()), quota().filter(api).or_else(standard().filter(web)))
  expect refusal(() => query.filter(web).minus(query)) == advice("job")
  expect refusal(() => query.minus(query.filter(api))) == advice("job")
  expect query.minus(query) succeeds
  expect query.filter(web).minus(standard()) succeeds
  expect query.filter(web).minus(standard().or_else(quota())) succeeds
}

test "either side's filter makes a different query once its label is summed away" {
  spare = gauge("spare", ["job", "pod"])
  (api, one_pod) = (equals("job", "api"), equals("pod", "a"))
  uneven = each(used().filter(one_pod).or_else(spare), used().or_else(spare.filter(one_pod)))
  expect uneven.sum_by(["job"]).filter(api).minus(used().or_else(spare).sum_by(["job"])) succeeds
  expect uneven.times(used())
    .or_else(used().times(used()))
    .sum_by(["job"])
    .filter(api)
    .minus(used()
      .or_else(spare)
      .times(used())
      .or_else(used().times(used()))
      .sum_by(["job"])) succeeds

  // A filter on the whole of it is the same at any later step.
  early = used().or_else(spare).filter(one_pod).times(used()).sum_by(["job"])
  late = used().or_else(spare).times(used().filter(one_pod)).sum_by(["job"])
  expect refusal(() => early.filter(api).minus(late)) == advice("job")
}

test "the sides of an or else may be copies, but a pair within one may not" {
  failures = rate_of([equals("job", "api"), equals("status", "500")]).sum_by(["job"])
  failed = equals("status", "500")
  expect failures.or_else(total()).filter_inputs(failed) succeeds

  query = each(failures.plus(total()).or_else(total()), total().or_else(failures.plus(total())))
  expect refusal(() => query.filter_inputs(failed)) == advice("job")
}

test "or zero is a step like any other, even once a filter has ruled out its zeros" {
  (api, web) = (equals("job", "api"), equals("job", "web"))
  failures = rate_of([equals("status", "500")]).sum_by(["job"])
  second = each(total(), total().filter(api))
  query = failures.or_zero(second)
  filtered = each(query.filter(web), query.filter_inputs(api), failures.filter(api).or_zero(second))
  expect refusal(() => filtered.minus(query)) == advice("job")
  expect filtered.minus(failures) succeeds
  expect filtered.minus(failures.or_zero(rate_of([equals("status", "200")])
    .sum_by(["job"]))) succeeds
  expect filtered.minus(
    failures.or_else(second.count_by(["job"]).scaled(0.0, failures.unit))
  ) succeeds
}

test "a filter on one side that doesn't show in the result's own doesn't make it a copy" {
  api = equals("job", "api")
  (uneven, even) = each(
    (standard().except_where(quota().filter(api)), standard().except_where(quota())),
    (standard().or_zero(quota().filter(api)), standard().or_zero(quota())),
    (quota().filter(api).or_else(standard()), quota().or_else(standard())),
  )
  expect uneven.minus(even).filter_inputs(not_equals("job", "test")) succeeds

  // It makes a different query once its label is summed away, from either side of a pair.
  one_pod = used().times(uneven).sum_by(["pod"]).filter(equals("pod", "a"))
  expect one_pod.minus(used().times(even).sum_by(["pod"])) succeeds
}

test "the second query's filter makes a different query if it isn't matched on" {
  by_pod = used().sum_by(["pod"])
  apart = by_pod.filter(equals("pod", "a")).except_where(quota().filter(equals("job", "web")))
  other = by_pod.except_where(quota().filter(equals("job", "api")))
  expect apart.minus(other) succeeds
  expect other.minus(apart) succeeds
}

test "a ranking is a step like any other, whichever side of it a filter is on" {
  api = equals("job", "api")
  within: List<Text> = each([], ["job"], ["pod"])
  query = used().highest(2, within)
  filtered = each(query.filter(api), query.filter_inputs(api))
  expect refusal(() => filtered.minus(query)) == advice("job")
  expect refusal(() => query.except_where(filtered)) == advice("job")
  expect filtered.minus(query.filter(api)) succeeds
  expect filtered.minus(used()) succeeds
  expect filtered.minus(used().highest(3, within)) succeeds
  expect filtered.minus(used().lowest(2, within)) succeeds
  expect filtered.minus(used().highest(2, ["job", "pod"])) succeeds
}

test "copies whose values may differ are accepted once filtered alike, or after the pair" {
  api = equals("job", "api")
  (own, worst) = (used().filter(api).highest(2, []), used().highest(2, []))
  expect refusal(() => own.except_where(worst)) == advice("job")
  expect returned(own.except_where(worst.filter(api))) == "api d 7"

  (uneven, even) = (quota().filter(api).or_else(standard()), quota().or_else(standard()))
  no_cron = not_equals("job", "cron")
  expect refusal(() => uneven.filter(no_cron).minus(even)) == advice("job")
  expect returned(uneven.minus(even).filter(no_cron)) == "api 0, web -60"
}

test "a filter before a ranking isn't the same as one after it, once its label is summed away" {
  api = equals("job", "api")
  is_by_job = each(true, false)
  query = used().highest(2, if is_by_job { ["job"] } else { [] })
  early = query.filter_inputs(api).sum_by(["pod"])
  late = query.filter(api).sum_by(["pod"])
  one_pod = late.filter(equals("pod", "a"))
  expect refusal(() => one_pod.minus(late)) == advice("pod")
  expect refusal(() => one_pod.minus(early)) == if is_by_job { advice("pod") } else { "accepted" }
  expect one_pod.minus(query.sum_by(["pod"])) succeeds
}

test "a filter on the inputs can't make copies of two rankings, or of a pair that's ranked" {
  failures = rate_of([equals("job", "api"), equals("status", "500")]).sum_by(["job"])
  query = each(
    failures.divided_by(total()).highest(2, []),
    failures.highest(2, []).divided_by(total().highest(2, [])),
  )
  expect refusal(() => query.filter_inputs(equals("status", "500"))) == advice("job")
}
