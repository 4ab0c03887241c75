// Composes queries at random, runs their text on the small Prometheus, and checks each step against
// what its operands returned.

import promql { Filter, Kind, Query, metric, ratio }
import random { Rng }

import ./prometheus { Series, Stored, apply, bucket_bounds, identity, run }

// Filters only name "a" and "b", so a label that isn't fixed always has at least two values.
const label_values: List<Text> = ["a", "b", "c", "d"]
const label_names: List<Text> = ["job", "pod", "zone"]

const declarations: List<(Text, Kind, List<Text>)> = [
  ("requests", :counter, ["job", "pod"]),
  ("errors", :counter, ["zone", "job"]),
  ("memory", :gauge, ["job", "pod", "zone"]),
  ("quota", :gauge, ["job"]),
  ("price", :gauge, ["zone"]),
  ("latency", :histogram, ["job", "pod"]),
]

// In a complete world, every combination of labels has a series, and no step drops one by its value
// or by a regular expression. There the data shows exactly which matches are safe.
type World { is_complete: Bool, stored: List<Stored>, rng: Rng }

fn World.new(seed: u64, is_complete: Bool) -> World {
  var rng = random.new(seed), stored = List<Stored>()
  for (name, kind, names) in declarations {
    for labels in combinations(names) {
      if not is_complete and rng.chance(0.3) { continue }

      var parts: List<(Text, Map<Text, Text>)> = [(name, labels)]
      if kind == :histogram {
        parts = [("{name}_sum", labels), ("{name}_count", labels)]
        for bound in bucket_bounds {
          parts.push(("{name}_bucket", with_label(labels, "le", bound)))
        }
      }

      for (part, part_labels) in parts {
        value = F64(rng.between(1, 99))
        series = Series { labels: part_labels, value, is_counter: kind != :gauge }
        stored.push(Stored { name: part, series })
      }
    }
  }

  World { is_complete, stored, rng }
}

fn combinations(names: [Text]) -> List<Map<Text, Text>> {
  first = names.first() else return [Map()]
  combinations(names[1..])
    .flat_map(rest => label_values.map(value => with_label(rest, first, value)))
}

fn with_label(take labels: Map<Text, Text>, label: Str, value: Str) -> Map<Text, Text> {
  labels[label] = value
  labels
}

fn World.pick<T: Copy>(edit self, items: [T]) -> T { items[@rng.below(items.size)] }

fn World.results(self, query: Query) -> List<Series> { run(query.build().text, @stored) }

fn lines(series: [Series]) -> List<Text> {
  series.map(each => "{identity(each.labels)} {each.value}").sorted()
}

// A filter, and the values that pass it.
type Choice { filter: Filter, passing: List<Text> }

fn World.choose_filter(edit self, label: Str) -> Choice {
  value = @pick(label_values[..2])
  others = label_values.filter(other => other != value)
  match @rng.below(if @is_complete { 5 } else { 7 }) {
    0 | 1 => Choice { filter: promql.equals(label, value), passing: [value] }
    2 => Choice { filter: promql.not_equals(label, value), passing: others }
    3 => Choice { filter: promql.one_of(label, ["a", "b"]), passing: ["a", "b"] }
    4 => Choice { filter: promql.none_of(label, ["a", "b"]), passing: ["c", "d"] }
    5 => Choice { filter: promql.matches(label, "{value}|c"), passing: [value, "c"] }
    else => Choice { filter: promql.not_matches(label, value), passing: others }
  }
}

fn Choice.passes(self, series: Series) -> Bool {
  series.labels.get(@filter.label) is some(value) and @passing.has(value)
}

fn World.some_labels(edit self, query: Query) -> List<Text> {
  query.label_names().filter(_ => @rng.chance(0.6))
}

// A metric that may be filtered and summed before its rate is taken.
fn World.source(edit self) -> Query {
  (name, kind, names) = @pick(declarations)
  var query = metric(name, kind, ratio, names)
  if @rng.chance(0.5) { query = query.filter(@choose_filter(@pick(names)).filter) }
  while @rng.chance(0.4) { query = query.sum_by(@some_labels(query)) }
  match kind {
    :gauge => query
    :counter => query.increase(5m)
    :histogram => if @rng.chance(0.5) { query.percentile(90.0, 5m) } else { query.mean(5m) }
  }
}

// Filtering the query has to give what filtering its results does.
fn World.filtered(edit self, query: Query) -> Query? {
  choice = @choose_filter(try @rng.choice(query.label_names()))
  expected = @results(query).filter(series => choice.passes(series))
  filtered = query.filter(choice.filter) catch :contradictory_filters(_) {
    expect expected.is_empty()
    return none
  }

  expect lines(@results(filtered)) == lines(expected)
  filtered
}

// Filtering the inputs has to give what running the query on just those series does.
fn World.inputs_filtered(edit self, query: Query) -> Query? {
  choice = @choose_filter(@pick(label_names))
  filtered = query.filter_inputs(choice.filter) catch e {
    expect e is :unknown_label(_) | :contradictory_filters(_)
    return none
  }

  expected = run(query.build().text, @stored.filter(each => choice.passes(each.series)))
  expect lines(@results(filtered)) == lines(expected)
  filtered
}

fn World.aggregated(edit self, query: Query) -> Query {
  labels = @some_labels(query)
  aggregated = match @rng.below(5) {
    0 => query.sum_by(labels)
    1 => query.average_by(labels)
    2 => query.min_by(labels)
    3 => query.max_by(labels)
    else => query.count_by(labels).scaled(1.0, ratio)
  }

  expect aggregated.label_names() == labels
  aggregated
}

fn World.with_number(edit self, query: Query) -> Query {
  step = @rng.below(if @is_complete { 2 } else { 3 })
  changed = match step {
    0 => query.complement()
    1 => query.scaled(-2.0, ratio)
    else => query.threshold(:below, 60.0, ratio)
  }

  expected = @results(query).filter_map(each => {
    value = match step {
      0 => 1.0 - each.value
      1 => each.value * -2.0
      else => try apply(each.value, "<", 60.0)
    }

    some(Series { ..each, value })
  })

  expect lines(@results(changed)) == lines(expected)
  changed
}

const operators: List<Text> = ["+", "-", "*", "/", ">", ">=", "<", "<=", "==", "!="]

fn operated(left: Query, operator: Str, right: Query) -> Query {
  match operator {
    "+" => left.plus(right)
    "-" => left.minus(right)
    "*" => left.times(right)
    "/" => left.divided_by(right)
    ">" => left.compare(:above, right)
    ">=" => left.compare(:at_least, right)
    "<" => left.compare(:below, right)
    "<=" => left.compare(:at_most, right)
    "==" => left.compare(:equal, right)
    else => left.compare(:not_equal, right)
  }
}

// The positions of the series that belong together, found from the data alone. They agree on each
// label for which the two sides have some value in common.
fn pairs(left: [Series], right: [Series]) -> List<(Int, Int)> {
  shared = label_names.filter(label => {
    left.any(
      a => a.labels.has(label) and right.any(b => a.labels.get(label) == b.labels.get(label))
    )
  })

  var found = List<(Int, Int)>()
  for i, a in left {
    for j, b in right {
      if shared.all(label => a.labels[label] == b.labels[label]) { found.push((i, j)) }
    }
  }

  found
}

fn is_many_to_many(found: [(Int, Int)]) -> Bool {
  Set.of(found.map(pair => pair.0)).size < found.size
    and Set.of(found.map(pair => pair.1)).size < found.size
}

fn World.combined(edit self, left: Query, right: Query) -> Query? {
  operator = @pick(operators)
  if not @is_complete {
    return operated(left, operator, right) catch :many_to_many(_, _) { none }
  }

  (a, b) = (@results(left), @results(right))
  found = pairs(a, b)
  combined = operated(left, operator, right) catch :many_to_many(_, _) {
    expect is_many_to_many(found)
    return none
  }

  expect not is_many_to_many(found)
  expected = found.filter_map(((i, j)) => apply(a[i].value, operator, b[j].value))
  expect @results(combined).map(each => "{each.value}").sorted()
    == expected.map(value => "{value}").sorted()

  // A comparison drops series, so what's built on it wouldn't be complete.
  if operators[..4].has(operator) { combined } else { none }
}

// The query has to run, its series have to have just the labels reported, and its legend has to
// tell them apart.
fn World.check(self, query: Query) {
  built = query.build()
  results = @results(query)
  expect results.all(series => series.labels.keys().sorted() == built.labels.sorted())
  expect Set.of(results.map(series => caption(built.legend, series))).size == results.size
  if @is_complete { expect not results.is_empty() }
}

fn caption(legend: Str, series: Series) -> Text {
  var text = copy legend
  for label, value in series.labels { text = text.replace("\{\{{label}}}", value) }
  text
}

test "composed queries run, and return what their steps call for" (seed: u64, is_complete: Bool) {
  set_time_limit(120s)
  var world = World(seed, is_complete), pool = List<Query>()
  for _ in 0..30 {
    step = if pool.size < 3 { 0 } else { world.rng.below(10) }
    made: Query? = match step {
      0 | 1 => world.source()
      2 | 3 => world.filtered(world.pick(pool))
      4 => world.inputs_filtered(world.pick(pool))
      5 => world.aggregated(world.pick(pool))
      6 => world.with_number(world.pick(pool))
      else => world.combined(world.pick(pool), world.pick(pool))
    }

    query = made else continue
    world.check(query)
    pool.push(query)
  }
}
