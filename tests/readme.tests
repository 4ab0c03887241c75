// README.md's examples give what it shows.

import promql { equals, matches }

import ./helpers { refusal }
import ./world { errors, requests, total, used }

test "the first query" {
  summed = requests().sum_by(["job"]).rate(5m)
  expect "{summed.unit}, {summed.label_names()}" == `requests/second, ["job"]`

  by_status = requests().sum_by(["job", "status"]).rate(5m)
  share = by_status.divided_by(summed).filter(equals("job", "api")).build()
  expect share.text
    == `sum by (job, status) (rate(requests_total{job="api"}[5m])) / on (job) group_left ()`
      + ` sum by (job) (rate(requests_total{job="api"}[5m]))`
  expect "{share.unit}, {share.labels}, {share.legend}" == `ratio, ["job", "status"], {{status}}`
  expect refusal(() => summed.filter(equals("pod", "a")))
    == `the label "pod" has been dropped, or one of the query's metrics doesn't declare it`
}

test "the availability query" {
  failed = each(errors(), total().filter_inputs(matches("status", "5..")))
  expect failed.or_zero(total()).divided_by(total()).complement().build().text
    == `1 - (sum by (job) (rate(requests_total{status=~"5.."}[5m])) or on (job)`
      + " count by (job) (sum by (job) (rate(requests_total[5m]))) * 0)"
      + " / sum by (job) (rate(requests_total[5m]))"
}

test "the two kinds of filter after a ranking" {
  (worst, api) = (used().highest(5, []), equals("job", "api"))
  expect worst.filter(api).build().text == `topk(5, used) and on (job) used{job="api"}`
  expect worst.filter_inputs(api).build().text == `topk(5, used{job="api"})`
}
