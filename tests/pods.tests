// Two jobs with their pods and quotas. One pod is up, and doesn't say what it uses.

import promql { Filter, Query, equals, metric, one_of, ratio }

import ./jobs { listed, of_job, used }
import ./prometheus { Stored, run, sample }

pub fn up() -> Query { metric("up", :gauge, ratio, ["job", "pod"]) }

pub fn in_pods(names: List<Text>) -> Filter { one_of("pod", names) }

pub fn used_by(job: Str, pod: Str) -> Query { of_job(used(), job).filter(equals("pod", pod)) }

fn of_pod(name: Str, job: Str, pod: Str, value: F64) -> Stored {
  sample(name, [("job", job), ("pod", pod)], value)
}

pub fn stored() -> List<Stored> {
  [
    of_pod("used", "api", "a", 50.0),
    of_pod("used", "api", "d", 7.0),
    of_pod("used", "web", "c", 20.0),
    of_pod("used", "web", "d", 60.0),
    of_pod("up", "api", "a", 1.0),
    of_pod("up", "api", "b", 1.0),
    of_pod("up", "api", "d", 1.0),
    of_pod("up", "web", "c", 1.0),
    of_pod("up", "web", "d", 1.0),
    sample("quota", [("job", "api")], 200.0),
    sample("quota", [("job", "web")], 100.0),
    sample("standard", [("job", "api")], 40.0),
    sample("standard", [("job", "web")], 40.0),
    sample("standard", [("job", "cron")], 40.0),
  ]
}

pub fn returned(query: Query) -> Text { listed(run(query.build().text, stored())) }
