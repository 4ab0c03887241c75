// The one small world that the example tests share: its metrics, the series that are stored for
// them, and some queries that come up often.

import promql { Filter, Query, equals, matches, metric, one_of, ratio, seconds, unit }

import ./helpers { gauge }
import ./prometheus { Series, Stored, run, sample }

pub fn requests() -> Query {
  metric("requests_total", :counter, unit("requests"), ["job", "status"])
}

// A counter with one more label, so that it can be summed in two steps.
pub fn calls() -> Query {
  metric("calls_total", :counter, unit("calls"), ["job", "pod", "status"])
}

pub fn latency() -> Query {
  metric("latency_seconds", :histogram, seconds, ["job", "pod"])
}

pub fn target() -> Query { metric("target", :gauge, seconds, ["job"]) }

pub fn memory() -> Query { gauge("memory_bytes", ["job", "pod", "area"]) }

pub fn used() -> Query { gauge("used", ["job", "pod"]) }

pub fn disk() -> Query { gauge("disk", ["job", "device"]) }

pub fn up() -> Query { metric("up", :gauge, ratio, ["job", "pod"]) }

pub fn quota() -> Query { gauge("quota", ["job"]) }

pub fn standard() -> Query { gauge("standard", ["job"]) }

pub fn paused() -> Query { metric("paused", :gauge, ratio, ["job", "reason"]) }

// Each of the three jobs lacks something. web has never failed, api's pod b doesn't say what it
// uses, and cron has no quota and no `up`. The metrics that aren't here have no series.
pub fn stored() -> List<Stored> {
  [
    request_rate("api", "200", 90.0),
    request_rate("api", "404", 6.0),
    request_rate("api", "500", 4.0),
    request_rate("web", "200", 48.0),
    request_rate("web", "404", 2.0),
    request_rate("cron", "200", 0.25),
    request_rate("cron", "500", 0.25),
    of_pod("used", "api", "a", 50.0),
    of_pod("used", "api", "d", 7.0),
    of_pod("used", "web", "c", 20.0),
    of_pod("used", "web", "d", 60.0),
    of_pod("used", "cron", "e", 5.0),
    of_pod("up", "api", "a", 1.0),
    of_pod("up", "api", "b", 1.0),
    of_pod("up", "api", "d", 1.0),
    of_pod("up", "web", "c", 1.0),
    of_pod("up", "web", "d", 1.0),
    sample("quota", [("job", "api")], 200.0),
    sample("quota", [("job", "web")], 100.0),
    sample("standard", [("job", "api")], 40.0),
    sample("standard", [("job", "web")], 40.0),
    sample("standard", [("job", "cron")], 40.0),
    sample("paused", [("job", "api"), ("reason", "deploy")], 0.0),
  ]
}

fn request_rate(job: Str, status: Str, rate: F64) -> Stored {
  sample("requests_total", [("job", job), ("status", status)], rate, is_counter: true)
}

fn of_pod(name: Str, job: Str, pod: Str, value: F64) -> Stored {
  sample(name, [("job", job), ("pod", pod)], value)
}

// What a query returns from the stored series, and from any `more` that one test needs.
pub fn results(query: Query, more: List<Stored> = []) -> List<Series> {
  run(query.build().text, stored() + more)
}

// The same as text, in order, as in "api a 50, web c 20".
pub fn returned(query: Query, more: List<Stored> = []) -> Text {
  lines = results(query, more).map(each => (each.labels.values() + ["{each.value}"]).join(" "))
  lines.sorted().join(", ")
}

pub fn of_job(query: Query, job: Str) -> Query { query.filter(equals("job", job)) }

pub fn in_pods(names: List<Text>) -> Filter { one_of("pod", names) }

pub fn rates() -> Query { requests().rate(5m) }

pub fn total() -> Query { rates().sum_by(["job"]) }

pub fn errors() -> Query { rates().filter(matches("status", "5..")).sum_by(["job"]) }

pub fn p99() -> Query { latency().sum_by(["job"]).percentile(99.0, 5m) }

pub fn deploying() -> Query { of_job(paused(), "api").filter(equals("reason", "deploy")) }

// api's quota, or else web's standard one.
pub fn split() -> Query { of_job(quota(), "api").or_else(of_job(standard(), "web")) }
