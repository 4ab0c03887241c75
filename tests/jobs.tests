// Three jobs, each of which lacks some series that another has.

import promql { Query, bytes, equals, matches, metric, ratio, seconds, unit }

import ./prometheus { Series, Stored, run, sample }

pub fn counter() -> Query {
  metric("http_requests_total", :counter, unit("requests"), ["job", "status"])
}

pub fn rates() -> Query { counter().rate(5m) }

pub fn total() -> Query { rates().sum_by(["job"]) }

pub fn errors() -> Query { rates().filter(matches("status", "5..")).sum_by(["job"]) }

pub fn used() -> Query { metric("used", :gauge, bytes, ["job", "pod"]) }

pub fn quota() -> Query { metric("quota", :gauge, bytes, ["job"]) }

pub fn standard() -> Query { metric("standard", :gauge, bytes, ["job"]) }

pub fn paused() -> Query { metric("paused", :gauge, ratio, ["job", "reason"]) }

pub fn deploying() -> Query { of_job(paused(), "api").filter(equals("reason", "deploy")) }

pub fn latency() -> Query { metric("latency_seconds", :histogram, seconds, ["job"]) }

pub fn p99() -> Query { latency().percentile(99.0, 5m) }

pub fn of_job(query: Query, job: Str) -> Query { query.filter(equals("job", job)) }

fn requests(job: Str, status: Str, rate: F64) -> Stored {
  sample("http_requests_total", [("job", job), ("status", status)], rate, is_counter: true)
}

fn stored() -> List<Stored> {
  [
    requests("api", "200", 90.0),
    requests("api", "404", 6.0),
    requests("api", "500", 4.0),
    requests("web", "200", 48.0),
    requests("web", "404", 2.0),
    requests("cron", "200", 0.25),
    requests("cron", "500", 0.25),
    sample("used", [("job", "api"), ("pod", "a")], 50.0),
    sample("used", [("job", "api"), ("pod", "b")], 30.0),
    sample("used", [("job", "web"), ("pod", "c")], 20.0),
    sample("quota", [("job", "api")], 200.0),
    sample("standard", [("job", "api")], 100.0),
    sample("standard", [("job", "web")], 100.0),
    sample("paused", [("job", "api"), ("reason", "deploy")], 0.0),
  ]
}

pub fn returned(query: Query, more: List<Stored> = []) -> Text {
  listed(run(query.build().text, stored() + more))
}

// Some series in order, as in "api a 50, web c 20".
pub fn listed(series: [Series]) -> Text {
  series.map(each => (each.labels.values() + ["{each.value}"]).join(" ")).sorted().join(", ")
}
