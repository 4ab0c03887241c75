// Zeros after an `or_else`, whose sides may not allow every combination of their values.

import promql { Query, equals, matches, not_equals }

import ./helpers { refusal }
import ./world { in_pods, of_job, quota, requests, returned, up, used }

fn used_by(job: Str, pod: Str) -> Query { of_job(used(), job).filter(equals("pod", pod)) }

fn two() -> Query { used_by("api", "a").or_else(used_by("web", "d")) }

const advice: Text =
  `each side of an or_else allows a value of "job" or "pod" that the other doesn't, so a zero `
    + "could stand for a series that neither asks for: fill in each side's zeros first"

test "no zero is shown for one side's job and the other's pod" {
  first = each(
    two(),
    of_job(two(), "web"),
    two().highest(2, []),
    two().divided_by(quota()),
    up().only_where(two()),
  )
  expect refusal(() => first.or_zero(up())) == advice
}

test "the or else may be in any part that both labels are taken from" {
  first = each(
    used().times(two()),
    quota().divided_by(two()),
    two().max_by(["job", "pod"]).scaled(2.0, used().unit),
    two().except_where(quota()),
    two().or_else(used()),
    used().or_else(two()),
  )
  expect refusal(() => first.or_zero(up())) == advice
}

test "a side may allow its own values by ruling others out" {
  second = each(used().filter(in_pods(["d"])), used().filter(not_equals("pod", "a")))
  first = used().filter(not_equals("job", "web")).or_else(second)
  expect refusal(() => first.or_zero(up())) == advice
}

test "zeros are filled in if the sides differ on one label, or one allows all that the other does" {
  expect returned(two().sum_by(["job"]).or_zero(up())) == "api 50, web 60"

  by_job = of_job(used(), "api").or_else(of_job(used(), "web"))
  expect returned(by_job.or_zero(up())) == "api a 50, api b 0, api d 7, web c 20, web d 60"

  nested = each(used_by("api", "a").or_else(used()), used().or_else(used_by("api", "a")))
  expect returned(nested.or_zero(up()))
    == "api a 50, api b 0, api d 7, cron e 5, web c 20, web d 60"
}

test "each side can be filled in beforehand" {
  query = used_by("api", "a").or_zero(up()).or_else(used_by("web", "d").or_zero(up()))
  expect returned(query) == "api a 50, web d 60"
  expect refusal(() => query.or_zero(up())) == advice
}

test "an or else doesn't count if the first query doesn't take both labels' filters from it" {
  expect returned(used().except_where(two()).or_zero(up()))
    == "api a 0, api b 0, api d 7, cron e 5, web c 20, web d 0"
  expect used().only_where(two().sum_by(["job"])).or_zero(up()) succeeds
  expect used().or_zero(two().scaled(2.0, used().unit)).or_zero(up()) succeeds
}

fn sharing_pod_d() -> Query {
  api = of_job(used(), "api").filter(in_pods(["b", "d"]))
  api.or_else(of_job(used(), "web").filter(in_pods(["c", "d"])))
}

test "a later filter can leave the sides differing on just one label" {
  expect refusal(() => sharing_pod_d().or_zero(up())) == advice
  expect returned(sharing_pod_d().filter(equals("pod", "d")).or_zero(up())) == "api d 7, web d 60"
}

test "a filter that stops at a ranking doesn't reach the sides" {
  (worst, pod_d) = (sharing_pod_d().highest(2, []), equals("pod", "d"))
  expect refusal(() => worst.filter(pod_d).or_zero(up())) == advice

  reached = each(worst.filter_inputs(pod_d), sharing_pod_d().highest(2, ["pod"]).filter(pod_d))
  expect returned(reached.or_zero(up())) == "api d 7, web d 60"
}

test "or zero's other refusals come first" {
  expect two().or_zero(requests()) fails :needs_rate(_)
  expect two().or_zero(quota()) fails :one_sided_label("pod")
  expect two().or_zero(of_job(up(), "cron")) fails :contradictory_filters("job")
  expect two().or_zero(of_job(two(), "web")) fails :paired_with_itself("job")
  expect two().or_zero(up().filter(matches("job", "a.*"))) fails :rests_on_pattern("job")
}
