// Filling in a zero for each series that a query lacks.

import promql { equals, matches, metric, not_equals, not_matches, one_of, ratio }

import ./prometheus { sample }
import ./world {
  errors, latency, of_job, p99, quota, rates, requests, returned, standard, total, used,
}

test "a job that has never failed has no errors" {
  query = errors().or_zero(each(total(), rates()))
  expect returned(query) == "api 4, cron 0.25, web 0"
  expect "{query.unit}" == "requests/second"
  expect query.label_names() == ["job"]
  expect returned(query.divided_by(total()).complement()) == "api 0.96, cron 0.5, web 1"
}

test "the second query's values and unit don't matter" {
  odd = sample("odd", [("job", "web")], each(0.0 / 0.0, F64.infinity(), -1.0))
  query = errors().or_zero(metric("odd", :gauge, ratio, ["job"]))
  expect returned(query, [odd]) == "api 4, cron 0.25, web 0"
  expect query.unit == errors().unit
}

test "a sum has the jobs that lack either of its parts" {
  client = rates().filter(matches("status", "4..")).sum_by(["job"])
  expect returned(client.or_zero(errors()).plus(errors().or_zero(client)))
    == "api 10, cron 0.25, web 2"
}

test "a series that a threshold dropped counts as lacking" {
  many = errors().threshold(:above, 1.0, errors().unit)
  expect returned(many.or_zero(total())) == "api 4, cron 0, web 0"
}

test "the zeros obey the first query's filters, whenever they're put on" {
  (filter, expected) = each(
    (equals("job", "web"), "web 0"),
    (matches("job", "api|web"), "api 4, web 0"),
    (not_matches("job", "api|web"), "cron 0.25"),
    (one_of("job", ["cron", "web"]), "cron 0.25, web 0"),
    (not_equals("job", "api"), "cron 0.25, web 0"),
  )
  expect returned(errors().filter(filter).or_zero(total())) == expected
  expect returned(errors().or_zero(total()).filter(filter)) == expected
}

test "the zeros obey the filters that the first query took from its parts" {
  (api, web) = (of_job(standard(), "api"), standard().filter(matches("job", "web")))
  expect returned(errors().only_where(web).or_zero(total())) == "web 0"
  expect returned(errors().divided_by(web).or_zero(total())) == "web 0"
  expect returned(api.or_else(of_job(quota(), "cron")).or_zero(total())) == "api 40, cron 0"
  expect returned(errors().except_where(api).or_zero(total())) == "api 0, cron 0.25, web 0"
}

test "the first query's filters may rule out part of the second" {
  second = of_job(quota(), "api").or_else(of_job(standard(), "web"))
  expect returned(of_job(errors(), "web").or_zero(second)) == "web 0"
}

test "the second query's filters bind only the zeros" {
  query = errors().or_zero(of_job(total(), "api"))
  expect query.build().legend == `{{job}}`
  expect returned(of_job(query, "cron")) == "cron 0.25"
  expect returned(of_job(query, "web")) == ""
  expect query.filter_inputs(equals("job", "cron")) fails :contradictory_filters("job")
  expect errors()
    .or_zero(total().filter(matches("job", "a.*")))
    .plus(of_job(total(), "web")) succeeds
}

test "a filter on the inputs reaches the zeros, even by a label that's summed away" {
  query = errors().sum_by([]).or_zero(total()).filter_inputs(equals("job", "web"))
  expect query.label_names() == []
  expect returned(query) == "0"
  expect returned(errors().sum_by([]).or_zero(total()).filter_inputs(equals("job", "test"))) == ""
  expect errors().or_zero(quota()).filter_inputs(equals("status", "500")) fails :unknown_label(
    "status"
  )
}

test "a zero doesn't double a series, even one with a label that wasn't declared" {
  stray = sample("quota", [("job", "cron"), ("instance", "a")], 7.0)
  expect returned(quota().or_zero(used()), [stray]) == "api 200, cron a 7, web 100"
}

test "or zero is refused if the second query can't supply the labels, or would be as a pair" {
  expect rates().filter(equals("status", "500")).or_zero(total()) fails :one_sided_label("status")
  expect rates().filter(matches("status", "5..")).or_zero(rates()) fails :paired_with_itself(
    "status"
  )
  expect of_job(errors(), "api").or_zero(of_job(total(), "web")) fails :contradictory_filters("job")
  expect of_job(errors(), "api")
    .or_zero(total().filter(matches("job", "a.*"))) fails :rests_on_pattern("job")
  expect errors().or_zero(requests()) fails :needs_rate(_)
  expect requests().or_zero(rates()) fails :needs_rate(_)
  expect errors().or_zero(latency()) fails :needs_statistic(_)
}

test "or zero is a percentile just if its first query is" {
  slowest = p99().or_zero(total())
  expect slowest.build().legend == `p99 {{job}}`
  expect slowest.sum_by([]) fails :percentiles_added
  expect slowest.average_by([]) fails :percentiles_added
  expect total().or_zero(p99()).sum_by([]) succeeds
}
