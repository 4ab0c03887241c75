// A match can't rest on a regular expression, since those aren't evaluated.

import promql {
  Filter, Query, bytes, equals, matches, none_of, not_equals, not_matches, one_of, ratio,
}

import ./helpers { filtered_by, gauge, refusal }
import ./world { latency, of_job, target }

fn per_pod(name: Str, filters: [Filter] = []) -> Query {
  filtered_by(gauge(name, ["job", "pod"]), filters)
}

fn divided(left: [Filter], right: [Filter]) -> Text {
  refusal(() => per_pod("used", left).divided_by(per_pod("capacity", right)))
}

const advice: Text = `the match on "job" rests on a regular expression and may find nothing, `
  + "so filter both sides alike or sum it away"

test "a regular expression can't be matched with a different filter" {
  expect divided([equals("job", "kubelet")], [matches("job", "kube-state.*")]) == advice
  expect divided([matches("job", "api.*")], [not_matches("job", "web.*")]) == advice
  expect divided([matches("job", "api.*")], [not_matches("job", "api.*")]) == advice
  expect divided([not_matches("job", "api.*")], [one_of("job", ["a", "b"])]) == advice
}

test "a side has the filters of each part that it takes the label from" {
  (api, web) =
    (per_pod("used", [matches("job", "api.*")]), per_pod("capacity", [equals("job", "web")]))
  all = per_pod("capacity")
  side = each(api.divided_by(all), all.divided_by(api), api.sum_by(["job"]).scaled(2.0, bytes))
  expect refusal(() => side.times(web)) == advice
  expect all.divided_by(api.sum_by(["pod"])).times(web) succeeds
  expect api.sum_by(["pod"]).times(web) succeeds
}

test "a regular expression is accepted if a side has no filter that the other lacks" {
  api = matches("job", "api.*")
  expect divided([api], []) == "accepted"
  expect divided([api], [api]) == "accepted"
  expect divided([api], [api, not_matches("job", ".*test"), equals("job", "api-1")]) == "accepted"
  expect divided([api], [each(not_equals("job", "test"), none_of("job", ["a", "b"]))]) == "accepted"
  expect divided([api], [equals("pod", "a")]) == "accepted"
}

test "lists are the same if they leave the same values" {
  (api, listed) = (matches("job", "api.*"), one_of("job", ["a", "b"]))
  expect divided([api, listed], [one_of("job", ["b", "a", "b"])]) == "accepted"
  expect divided([api, equals("job", "a")], [listed, not_equals("job", "b")]) == "accepted"
  expect divided([api, equals("job", "a")], [listed]) == advice
}

test "a label that isn't matched on can have any regular expression" {
  left = [equals("job", "a"), matches("job", "a.*")]
  expect divided(left, [equals("job", "b"), matches("job", "b.*")]) == "accepted"
}

test "a pair can be filtered afterward" {
  share = per_pod("used", [matches("job", "api.*")]).divided_by(per_pod("capacity"))
  expect share.filter(equals("job", "api-1")).build().text
    == `used{job="api-1", job=~"api.*"} / capacity{job="api-1"}`
  expect share.filter(matches("job", "web.*")) succeeds
  expect share.filter_inputs(equals("job", "web")) succeeds
}

// The three ways to read a histogram that's filtered, and then summed by job.
fn readings(filter: Filter) -> List<Query> {
  by_job = latency().filter(filter).sum_by(["job"])
  [by_job.percentile(99.0, 5m), by_job.mean(5m), by_job.observations(ratio).rate(5m)]
}

test "a regular expression on a histogram counts if its label survives the sum" {
  web = of_job(target(), "web")
  for reading in readings(matches("job", "a.*")) {
    expect refusal(() => reading.divided_by(web)) == advice
  }

  expect readings(matches("pod", "a.*"))[0].divided_by(web).build().text
    == `histogram_quantile(0.99, sum by (job, le) (rate(latency_seconds_bucket{pod=~"a.*"}[5m])))`
      + ` / target{job="web"}`
}
