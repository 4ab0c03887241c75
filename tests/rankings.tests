// Keeping the few series with the highest or the lowest values.

import promql {
  Query, bytes, equals, matches, metric, not_equals, not_matches, one_of, ratio, seconds,
}

import ./helpers { refusal }
import ./prometheus { sample }
import ./world { latency, of_job, p99, paused, quota, rates, requests, returned, standard, used }

fn top_two() -> Query { used().highest(2, []) }

test "the highest or lowest few keep their unit, labels and legend" {
  built = top_two().build()
  expect built.text == "topk(2, used)"
  expect built.unit == bytes and built.labels == ["job", "pod"]
  expect built.legend == `{{job}} {{pod}}`
  expect returned(top_two()) == "api a 50, web d 60"

  expect used().lowest(2, []).build().text == "bottomk(2, used)"
  expect returned(used().lowest(2, [])) == "api d 7, cron e 5"
  expect returned(used().highest(10, [])) == "api a 50, api d 7, cron e 5, web c 20, web d 60"
}

test "each group is ranked by itself, and keeps its other labels" {
  query = used().highest(1, ["job"])
  expect query.build().text == "topk by (job) (1, used)"
  expect query.label_names() == ["job", "pod"]
  expect returned(query) == "api a 50, cron e 5, web d 60"
  expect query.divided_by(paused()) fails :many_to_many(["pod"], ["reason"])
}

test "a ranking's labels are written once each, in the order of their declaration" {
  expect used().lowest(1, ["pod", "job", "pod"]).build().text == "bottomk by (job, pod) (1, used)"
  expect metric("m", :gauge, bytes, ["cloud.zone"]).highest(1, ["cloud.zone"]).build().text
    == `topk by ("cloud.zone") (1, m)`
}

test "an earlier filter chooses the series that are ranked" {
  query = of_job(used(), "api").lowest(1, [])
  expect query.build().text == `bottomk(1, used{job="api"})`
  expect query.build().legend == `{{pod}}`
  expect returned(query) == "api d 7"
}

test "a ratio can be ranked, and a ranking can be divided" {
  fullest = used().divided_by(quota()).highest(2, [])
  expect returned(fullest, [sample("quota", [("job", "cron")], 10.0)]) == "cron e 0.5, web d 0.6"
  expect fullest.unit == ratio

  largest = top_two().divided_by(quota())
  expect largest.build().text == "topk(2, used) / on (job) group_left () quota"
  expect returned(largest) == "api a 0.25, web d 0.6"
}

test "a ranking can be summed, ranked again or left out" {
  expect returned(used().highest(3, []).sum_by(["job"])) == "api 50, web 80"
  expect returned(used().highest(3, []).lowest(1, [])) == "web c 20"

  rest = used().except_where(top_two())
  expect rest.build().text == "used unless topk(2, used)"
  expect returned(rest) == "api d 7, cron e 5, web c 20"
}

test "a ranked percentile is still one" {
  slowest = p99().highest(3, [])
  expect slowest.build().text
    == "topk(3, histogram_quantile(0.99, sum by (job, le) (rate(latency_seconds_bucket[5m]))))"
  expect slowest.unit == seconds
  expect slowest.build().legend == `p99 {{job}}`

  mean = latency().sum_by(["job"]).mean(5m)
  query = each(slowest, p99().lowest(3, []), p99().or_else(mean).highest(3, []))
  expect query.sum_by([]) fails :percentiles_added
  expect query.average_by([]) fails :percentiles_added
}

test "the count is from 1 to a million" {
  expect used().highest(1_000_000, []).build().text == "topk(1000000, used)"

  count = each(0, -1, 1_000_001, Int.min_value(), Int.max_value())
  expect used().lowest(count, []) fails :invalid_count(_)
  expect refusal(() => used().highest(count, []))
    == "the number of series to keep is from 1 to 1,000,000, and not {count}"
}

test "a ranking needs values to rank, and its labels" {
  expect used().highest(2, ["zone"]) fails :unknown_label("zone")
  expect used().sum_by(["job"]).lowest(2, ["job", "pod"]) fails :unknown_label("pod")
  expect requests().highest(2, []) fails :needs_rate(_)
  expect requests().sum_by(["job"]).highest(2, []) fails :needs_rate(_)
  expect latency().highest(2, []) fails :needs_statistic(_)

  expect requests().highest(0, ["zone"]) fails :invalid_count(0)
  expect requests().highest(2, ["zone"]) fails :needs_rate(_)
}

test "a filter by a group's label is written on the metric" {
  query = of_job(used().highest(1, ["job"]), "web")
  expect query.build().text == `topk by (job) (1, used{job="web"})`
  expect returned(query) == "web d 60"
}

test "any other filter picks among the series that were kept, and lets no other in" {
  api = of_job(top_two(), "api")
  expect api.build().text == `topk(2, used) and on (job) used{job="api"}`
  expect api.build().legend == `{{pod}}`
  expect returned(api) == "api a 50"
  expect returned(of_job(top_two(), "cron")) == ""
  expect returned(top_two().filter(matches("pod", "b|d"))) == "web d 60"
  expect returned(used().lowest(1, ["job"]).filter(one_of("pod", ["a", "c"]))) == "web c 20"
  expect of_job(api, "web") fails :contradictory_filters("job")
}

test "a filter changes no value that's computed from a ranking" {
  expect returned(of_job(top_two().sum_by(["job"]), "api")) == "api 50"
  expect returned(of_job(used().except_where(top_two()), "api")) == "api d 7"
  expect returned(of_job(used().highest(3, []).lowest(1, ["job"]), "api")) == "api a 50"

  share = of_job(top_two().divided_by(quota()), "api")
  expect share.build().text
    == `(topk(2, used) and on (job) used{job="api"}) / on (job) group_left () quota{job="api"}`
  expect returned(share) == "api a 0.25"
}

test "the filters after a ranking are merged, label by label" {
  query = top_two()
    .filter(not_equals("pod", "b"))
    .filter(one_of("job", ["api", "web"]))
    .filter(not_equals("job", "web"))
  expect query.build().text
    == `topk(2, used) and on (job) used{job="api"} and on (pod) used{pod!="b"}`
  expect returned(query) == "api a 50"
}

test "regular expressions after a ranking are written on the metric that it's matched with" {
  expect rates().highest(3, []).filter(matches("status", "5..")).build().text
    == `topk(3, rate(requests_total[5m])) and on (status) rate(requests_total{status=~"5.."}[5m])`
  expect top_two().filter(matches("pod", "a.*")).filter(not_matches("pod", "ab")).build().text
    == `topk(2, used) and on (pod) used{pod=~"a.*", pod!~"ab"}`
}

test "a filter repeats just the metrics that its label comes from, and never a ranking" {
  fullest = quota().divided_by(used().highest(3, [])).lowest(2, [])
  expect fullest.filter(equals("pod", "a")).build().text
    == fullest.build().text + ` and on (pod) used{pod="a"}`

  lowest = of_job(quota(), "api").or_else(standard()).lowest(2, [])
  expect of_job(lowest, "web").build().text
    == `bottomk(2, quota{job="api"} or standard)`
      + ` and on (job) (quota{job="", job!=""} or on (job) standard{job="web"})`
  expect returned(of_job(lowest, "web")) == "web 40"
}

test "filters can't rule out both sides of an or else, whether they're ranked apart or together" {
  (api, web) = (of_job(used(), "api"), of_job(used(), "web"))
  (first, second) = (api.filter(equals("pod", "a")), web.filter(equals("pod", "d")))
  query = each(
    first.highest(2, []).or_else(second.highest(2, [])),
    first.or_else(second).highest(2, []),
    first.or_else(second).highest(2, ["job"]),
    first.or_else(second).highest(2, ["job"]).lowest(2, ["pod"]),
  )
  expect returned(of_job(query, "web").filter(equals("pod", "d"))) == "web d 60"
  expect of_job(query, "web").filter(equals("pod", "a")) fails :contradictory_filters("pod")
}

test "zeros come from just the series that a ranking kept" {
  first = quota().filter(not_equals("job", "web"))
  expect returned(first.or_zero(used().highest(4, []))) == "api 200"
  expect returned(first.or_zero(used().lowest(1, []))) == "api 200, cron 0"
}

test "a filter on the inputs can't take the last value that a later filter left" {
  total = of_job(top_two(), "api").sum_by([])
  expect returned(total.filter_inputs(not_equals("job", "web"))) == "57"
  expect total.filter_inputs(equals("job", "web")) fails :contradictory_filters("job")
}

test "that holds even if the query has a fallback for the ranking" {
  query = of_job(top_two(), "api").or_else(used())
  expect query.filter_inputs(equals("job", "web")) fails :contradictory_filters("job")
}

// Picks from a ranked or else, with filters that only web's pod d passes.
fn web_d() -> Query {
  web = of_job(used(), "web").filter(one_of("pod", ["c", "d"]))
  worst = of_job(used(), "api").or_else(web).highest(2, [])
  of_job(worst, "web").filter(one_of("pod", ["a", "d"]))
}

test "a filter on the inputs can't leave a ranked or else neither side, even beneath a sum" {
  expect returned(web_d().filter_inputs(one_of("pod", ["a", "d"]))) == "web d 60"

  query = each(web_d(), web_d().sum_by(["job"]), web_d().sum_by([]).divided_by(used()))
  expect query.filter_inputs(one_of("pod", ["a", "c"])) fails :contradictory_filters("pod")
}

test "it may leave that or else neither side if the query has a fallback for it" {
  query = web_d().or_else(used()).filter_inputs(one_of("pod", ["a", "c"]))
  expect returned(query) == "api a 50, web c 20"
}

test "a filter on the inputs applies before the ranking" {
  query = top_two().filter_inputs(equals("job", "api"))
  expect query.build().text == `topk(2, used{job="api"})`
  expect returned(query) == "api a 50, api d 7"
}
