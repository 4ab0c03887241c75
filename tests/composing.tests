// Composes queries at random, runs their text on the small Prometheus, and checks each step against
// what its operands returned.

import promql { Filter, Kind, Problem, Query, Unit, metric, ratio }
import random { Rng }

import ./helpers { pick }
import ./prometheus {
  Series, Stored, aggregate, apply, bucket_bounds, first_few, identity, keeping, run,
}

// A series lacks a label whose value is "". Filters only list the first three, so a label that
// isn't fixed always has at least two values.
const label_values: List<Text> = ["a", "b", "", "c", "d"]
const label_names: List<Text> = ["job", "pod", "cloud.zone"]

const declarations: List<(Text, Kind, List<Text>)> = [
  ("requests", :counter, ["job", "pod"]),
  ("errors", :counter, ["cloud.zone", "job"]),
  ("memory", :gauge, ["job", "pod", "cloud.zone"]),
  ("quota", :gauge, ["job"]),
  ("price", :gauge, ["cloud.zone"]),
  ("latency", :histogram, ["job", "pod"]),
]

// In `complete`, every combination of labels has a series. Some may be missing from `stored`.
type World { complete: List<Stored>, stored: List<Stored>, rng: Rng }

// A query, and its outline, which has the same steps but drops no series by its value or by a
// regular expression. On complete data, the outline returns every series that the query ever could,
// and so shows exactly which matches are safe.
type Composed {
  query: Query,
  outline: Query,
  powers: Powers,
  regexes: Set<Regex> = Set(),
  is_mixed: Bool = false,  // Only some of its series are percentiles.
}

// A regular expression on one of a query's labels, with its operator, as in "=~a|c".
type Regex { label: Text, text: Text }

// A unit, as its power of each of these.
const unit_names: List<Text> = ["bytes", "seconds", "series"]

type Powers = [Int; 3]

const no_unit: Powers = [0, 0, 0]
const declared_units: List<Powers> = [no_unit, [1, 0, 0], [0, 1, 0], [2, -1, 0]]

fn unit_of(powers: Powers) -> Unit {
  var unit = ratio
  for i, name in unit_names {
    for _ in 0..powers[i] { unit = unit.times(promql.unit(name)) }
    for _ in powers[i]..0 { unit = unit.per(promql.unit(name)) }
  }

  unit
}

fn product(a: Powers, b: Powers) -> Powers { [a[0] + b[0], a[1] + b[1], a[2] + b[2]] }

fn quotient(a: Powers, b: Powers) -> Powers { [a[0] - b[0], a[1] - b[1], a[2] - b[2]] }

fn World.new(seed: u64, is_complete: Bool) -> World {
  var rng = random.new(seed), complete = List<Stored>(), stored = List<Stored>()
  for (name, kind, names) in declarations {
    for labels in combinations(names) {
      var parts: List<(Text, Map<Text, Text>)> = [(name, labels)]
      if kind == :histogram {
        parts = [("{name}_sum", labels), ("{name}_count", labels)]
        for bound in bucket_bounds {
          parts.push(("{name}_bucket", with_label(labels, "le", bound)))
        }
      }

      is_stored = is_complete or rng.chance(0.7)
      for (part, part_labels) in parts {
        value = F64(rng.between(1, 99))
        series = Series { labels: part_labels, value, is_counter: kind != :gauge }
        complete.push(Stored { name: part, series })
        if is_stored { stored.push(Stored { name: part, series }) }
      }
    }
  }

  World { complete, stored, rng }
}

fn combinations(names: [Text]) -> List<Map<Text, Text>> {
  first = names.first() else return [Map()]
  combinations(names[1..])
    .flat_map(rest => label_values.map(value => with_label(rest, first, value)))
}

fn with_label(take labels: Map<Text, Text>, label: Str, value: Str) -> Map<Text, Text> {
  if not value.is_empty() { labels[label] = value }
  labels
}

fn value_of(series: Series, label: Str) -> Text { series.labels.get(label) else "" }

fn values_of(series: [Series], label: Str) -> Set<Text> {
  Set.of(series.map(each => value_of(each, label)))
}

fn World.results(self, query: Query) -> List<Series> { run(query.build().text, @stored) }

fn World.possible(self, made: Composed) -> List<Series> {
  run(made.outline.build().text, @complete)
}

fn lines(series: [Series]) -> List<Text> {
  series.map(each => "{identity(each.labels)} {each.value}").sorted()
}

// A filter, and the values that pass it.
type Choice { filter: Filter, passing: List<Text>, regex: Regex? = none }

fn World.choose_filter(edit self, label: Str) -> Choice {
  value = pick(edit @rng, label_values[..3])
  others = label_values.filter(other => other != value)
  two = others.filter(other => label_values[..3].has(other))
  match @rng.below(7) {
    0 | 1 => Choice { filter: promql.equals(label, value), passing: [value] }
    2 => Choice { filter: promql.not_equals(label, value), passing: others }
    3 => Choice { filter: promql.one_of(label, two), passing: two }
    4 => Choice { filter: promql.none_of(label, two), passing: [value, "c", "d"] }
    5 => Choice {
      filter: promql.matches(label, "{value}|c"),
      passing: [value, "c"],
      regex: Regex { label, text: "=~{value}|c" },
    }
    else => Choice {
      filter: promql.not_matches(label, value),
      passing: others,
      regex: Regex { label, text: "!~{value}" },
    }
  }
}

fn Choice.passes(self, series: Series) -> Bool { @passing.has(value_of(series, @filter.label)) }

fn Choice.applied_to(self, made: Composed) -> Composed {
  outline = if @regex is none { made.outline.filter(@filter) } else { made.outline }
  Composed { ..made, query: made.query.filter(@filter), outline, regexes: @added_to(made) }
}

fn Choice.added_to(self, made: Composed) -> Set<Regex> {
  var regexes = made.regexes
  if @regex is some(regex) { regexes.add(regex) }
  regexes_on(made.query.label_names(), regexes)
}

fn regexes_on(labels: [Text], regexes: Set<Regex>) -> Set<Regex> {
  regexes.filter(regex => labels.has(regex.label))
}

// Takes the same step with a query and its outline.
fn Composed.map<E>(self, step: fn(Query) -> Query fails E) -> Composed fails E {
  query = step(@query)
  regexes = regexes_on(query.label_names(), @regexes)
  Composed { ..self, query, outline: step(@outline), regexes }
}

fn Composed.scaled(self, factor: F64, powers: Powers) -> Composed {
  Composed { ..@map(query => query.scaled(factor, unit_of(powers))), powers }
}

fn Composed.in_unit(self, powers: Powers) -> Composed {
  if @powers == powers { self } else { @scaled(1.0, powers) }
}

fn World.some_labels(edit self, query: Query) -> List<Text> {
  query.label_names().filter(_ => @rng.chance(0.6))
}

// A metric that may be filtered and summed, in any order, before its rate is taken. It has to give
// what the stored series do if they're filtered first, and summed last.
fn World.source(edit self) -> Composed {
  (name, kind, names) = pick(edit @rng, declarations)
  powers = pick(edit @rng, declared_units)
  query = metric(name, kind, unit_of(powers), names)
  var made = Composed { query, outline: query, powers }, inputs = copy @stored
  var kept = copy names, unfiltered = copy names
  while @rng.chance(0.6) {
    if @rng.chance(0.5) and @rng.choice(unfiltered) is some(label) {
      choice = @choose_filter(label)
      made = choice.applied_to(made)
      inputs.retain(each => choice.passes(each.series))
      unfiltered.retain(other => other != label)
    } else {
      kept = @some_labels(made.query)
      made = made.map(each => each.sum_by(kept))
      unfiltered.retain(label => kept.has(label))
    }
  }

  quoted = kept.map(label => "\"{label}\"")
  total = "sum by ({quoted.join(", ")})"
  (finished, plain) = match kind {
    :gauge => (made, "{total} ({name})")
    :counter if @rng.chance(0.5) => (
      Composed { ..made.map(each => each.rate(5m)), powers: quotient(powers, [0, 1, 0]) },
      "{total} (rate({name}[5m]))",
    )
    :counter => (made.map(each => each.increase(5m)), "{total} (increase({name}[5m]))")
    :histogram if @rng.chance(0.5) => (
      made.map(each => each.mean(5m)),
      "{total} (rate({name}_sum[5m])) / {total} (rate({name}_count[5m]))",
    )
    :histogram => (
      made.map(each => each.percentile(50.0, 5m)),
      "histogram_quantile(0.5, sum by ({(quoted + ["le"]).join(", ")}) (rate({name}_bucket[5m])))",
    )
  }

  expect finished.query.label_names() == kept
  expect lines(@results(finished.query)) == lines(run(plain, inputs))
  finished
}

// Filtering the query has to give what filtering its results does.
fn World.filtered(edit self, made: Composed) -> Composed? {
  choice = @choose_filter(try @rng.choice(made.query.label_names()))
  filtered = choice.applied_to(made) catch :contradictory_filters(_) {
    // The sides of an `or` may not have every combination of values that its outline has.
    text = made.query.build().text
    series = if text.contains(" or ") { run(text, @complete) } else { @possible(made) }
    expect not series.any(each => choice.passes(each))
    return none
  }

  expected = @results(made.query).filter(series => choice.passes(series))
  expect lines(@results(filtered.query)) == lines(expected)
  expect names_percentile(filtered.query) == names_percentile(made.query)
  filtered
}

// Filtering the inputs has to give what running the query on just those series does.
fn World.inputs_filtered(edit self, made: Composed) -> Composed? {
  choice = @choose_filter(pick(edit @rng, label_names))
  text = made.query.build().text
  is_everywhere = declarations.all(
    ((name, _, names)) => not text.contains(name) or names.has(choice.filter.label)
  )
  query = made.query.filter_inputs(choice.filter) catch e {
    match e {
      :unknown_label(_) => expect not is_everywhere
      // copies.tests says just when. It takes an earlier filter on the same label.
      :paired_with_itself(_) => expect is_everywhere and text.contains(choice.filter.label)
      // It may have ruled out just one side, which the tests of each call go into.
      :contradictory_filters(label) if has_set_operator(text) =>
        expect label == choice.filter.label and text.contains(label)
      else => {
        expect e is :contradictory_filters(_)
        inputs = @complete.filter(each => choice.passes(each.series))
        expect run(made.outline.build().text, inputs).is_empty()
      }
    }

    return none
  }

  expect is_everywhere
  expected = run(text, @stored.filter(each => choice.passes(each.series)))
  expect lines(@results(query)) == lines(expected)
  expect names_percentile(query) == names_percentile(made.query)
  outline = if choice.regex is none {
    made.outline.filter_inputs(choice.filter)
  } else {
    made.outline
  }

  Composed { ..made, query, outline, regexes: choice.added_to(made) }
}

fn has_set_operator(text: Str) -> Bool {
  text.contains(" and ") or text.contains(" unless ") or text.contains(" or ")
}

const aggregations: List<Text> = ["sum", "avg", "min", "max", "count"]

fn World.aggregated(edit self, made: Composed) -> Composed? {
  labels = @some_labels(made.query)
  name = pick(edit @rng, aggregations)
  others = made.query.label_names().filter(label => not labels.has(label))
  is_by_others = @rng.chance(0.5)
  adds_percentiles = name is "sum" | "avg" and made.has_percentiles()
  aggregated = made.map(query => match name {
    "sum" if is_by_others => query.sum_without(others)
    "sum" => query.sum_by(labels)
    "avg" => query.average_by(labels)
    "min" => query.min_by(labels)
    "max" => query.max_by(labels)
    else => query.count_by(labels)
  }) catch :percentiles_added {
    expect adds_percentiles
    return none
  }

  expect not adds_percentiles
  expect aggregated.query.label_names() == labels
  expect lines(@results(aggregated.query)) == lines(aggregate(name, labels, @results(made.query)))
  expect not names_percentile(aggregated.query)
  powers: Powers = if name == "count" { [0, 0, 1] } else { made.powers }
  Composed { ..aggregated, powers, is_mixed: false }
}

// The outline stays as it is, since some data would let any of its series win.
fn World.ranked(edit self, made: Composed) -> Composed {
  (name, count) = (pick(edit @rng, ["topk", "bottomk"]), @rng.between(1, 6))
  labels = made.query.label_names().filter(_ => @rng.chance(0.3))
  query = if name == "topk" {
    made.query.highest(count, labels)
  } else {
    made.query.lowest(count, labels)
  }

  expect lines(@results(query)) == lines(first_few(name, count, labels, @results(made.query)))
  expect query.label_names() == made.query.label_names()
  expect query.build().legend == made.query.build().legend
  Composed { ..made, query }
}

fn World.with_number(edit self, made: Composed) -> Composed {
  step = @rng.below(3)
  powers = pick(edit @rng, declared_units)
  if made.powers != no_unit { expect made.query.complement() fails :not_a_ratio(_) }
  if made.powers != powers {
    expect made.query.threshold(:below, 60.0, unit_of(powers)) fails :different_units(_, _)
  }

  changed = match step {
    0 => made.in_unit(no_unit).map(query => query.complement())
    1 => made.scaled(-2.0, powers)
    else => Composed { ..made, query: made.query.threshold(:below, 60.0, unit_of(made.powers)) }
  }

  expected = @results(made.query).filter_map(each => {
    value = match step {
      0 => 1.0 - each.value
      1 => each.value * -2.0
      else => try apply(each.value, "<", 60.0)
    }

    some(Series { ..each, value })
  })

  expect lines(@results(changed.query)) == lines(expected)
  expect names_percentile(changed.query) == (step != 0 and names_percentile(made.query))
  Composed { ..changed, is_mixed: step != 0 and made.is_mixed }
}

const arithmetic: List<Text> = ["+", "-", "*", "/"]
const comparisons: List<Text> = [">", ">=", "<", "<=", "==", "!="]

fn operated(left: Query, operator: Str, right: Query) -> Query {
  match operator {
    "+" => left.plus(right)
    "-" => left.minus(right)
    "*" => left.times(right)
    "/" => left.divided_by(right)
    ">" => left.compare(:above, right)
    ">=" => left.compare(:at_least, right)
    "<" => left.compare(:below, right)
    "<=" => left.compare(:at_most, right)
    "==" => left.compare(:equal, right)
    else => left.compare(:not_equal, right)
  }
}

// The series that belong together, which are those that agree on the shared labels.
fn pairs(left: [Series], shared: [Text], right: [Series]) -> List<(Series, Series)> {
  partners = right.group_by(b => identity(keeping(b.labels, shared)))
  left.flat_map(a => {
    found = partners.get(identity(keeping(a.labels, shared))) else return []
    found.map(b => (copy a, copy b))
  })
}

// A side's regular expressions on a label, and the values that it lists, going by the series that
// it could return. Only a list leaves out "d".
fn Composed.filters_on(self, label: Text, possible: [Series]) -> Set<Text> {
  var filters = Set.of(regexes_on([label], @regexes).map(regex => regex.text))
  values = values_of(possible, label)
  if not values.has("d") { filters.add("in {values.keys().sorted()}") }
  filters
}

fn rests_on_regex(left: Set<Text>, right: Set<Text>) -> Bool {
  left.difference(right).any(a => {
    right.difference(left).any(b => not a.starts_with("in") or not b.starts_with("in"))
  })
}

fn has_repeats(series: [Series]) -> Bool {
  Set.of(series.map(each => identity(each.labels))).size < series.size
}

// If the operator needs the same unit on both sides, it has to refuse until they've been given one.
fn World.combined(edit self, left: Composed, right: Composed) -> Composed? {
  operator = pick(edit @rng, arithmetic + comparisons)
  if operator == "*" {
    return @paired(left, operator, right, product(left.powers, right.powers))
  }

  if operator == "/" {
    return @paired(left, operator, right, quotient(left.powers, right.powers))
  }

  if left.powers != right.powers {
    expect operated(left.query, operator, right.query) fails :different_units(_, _)
  }

  @paired(left, operator, right.in_unit(left.powers), left.powers)
}

// How two queries' series would be matched, and the labels on which that rests on a regular
// expression.
type Match { shared: List<Text>, has_many_lefts: Bool, has_many_rights: Bool, in_doubt: List<Text> }

fn World.match_of(self, left: Composed, right: Composed) -> Match {
  // A label is shared if the data can give the two sides some value of it in common.
  (lefts, rights) = (@possible(left), @possible(right))
  shared = left.query.label_names().filter(label => {
    values = values_of(rights, label)
    right.query.label_names().has(label) and lefts.any(a => values.has(value_of(a, label)))
  })

  possible = pairs(lefts, shared, rights)
  has_many_rights = has_repeats(possible.map(pair => pair.0))
  has_many_lefts = has_repeats(possible.map(pair => pair.1))
  in_doubt = shared.filter(
    label => rests_on_regex(left.filters_on(label, lefts), right.filters_on(label, rights))
  )
  Match { shared, has_many_lefts, has_many_rights, in_doubt }
}

fn Match.is_sound(self) -> Bool {
  not (@has_many_lefts and @has_many_rights) and @in_doubt.is_empty()
}

fn World.check_refusal(self, problem: Problem, left: Composed, found: Match, right: Composed) {
  shared = found.shared
  match problem {
    :rests_on_pattern(label) => expect found.in_doubt.has(label)
    :paired_with_itself(label) => {
      expect shared == left.query.label_names() and shared.size == right.query.label_names().size
      expect values_of(@possible(left), label) != values_of(@possible(right), label)
        or regexes_on([label], left.regexes) != regexes_on([label], right.regexes)

      // A filter on one side of an `or_else` can let the other side's series through.
      text = left.query.build().text
      if text.contains(" or ") { return }

      // One before a ranking can let other series into a sum.
      if text.contains("topk") or text.contains("bottomk") { return }
      for (a, b) in pairs(@results(left.query), shared, @results(right.query)) {
        expect lines([a]) == lines([b])
      }
    }
    else => expect problem is :many_to_many(_, _) and found.has_many_lefts and found.has_many_rights
  }
}

fn World.paired(
  self,
  left: Composed,
  operator: Text,
  right: Composed,
  powers: Powers,
) -> Composed? {
  found = @match_of(left, right)
  (shared, has_many_lefts, has_many_rights) =
    (found.shared, found.has_many_lefts, found.has_many_rights)

  // A pair has the labels of the side that has many series, or else of the first that has a label
  // of its own, or else the shared ones. It also has each label that just one side has.
  (left_names, right_names) = (left.query.label_names(), right.query.label_names())
  left_own = left_names.filter(name => not right_names.has(name))
  right_own = right_names.filter(name => not left_names.has(name))
  (from_left, from_right) = if has_many_lefts or not has_many_rights and not left_own.is_empty() {
    (left_names, shared + right_own)
  } else if has_many_rights or not right_own.is_empty() {
    (shared + left_own, right_names)
  } else {
    (shared, shared)
  }

  // A comparison has the left side's values, so it can't take one of that side's labels from the
  // right alone.
  misleading = left_names.filter(
    name => comparisons.has(operator) and from_right.has(name) and not from_left.has(name)
  )
  query = operated(left.query, operator, right.query) catch problem {
    if problem is :label_from_right(label) {
      expect found.is_sound() and misleading.has(label)
    } else {
      @check_refusal(problem, left, found, right)
    }

    return none
  }

  expect found.is_sound() and misleading.is_empty()
  expected = pairs(@results(left.query), shared, @results(right.query)).filter_map(((a, b)) => {
    var labels = keeping(a.labels, from_left)
    for name, value in keeping(b.labels, from_right) { labels[name] = value }
    some(Series { labels, value: try apply(a.value, operator, b.value) })
  })

  for name in left_own + right_own { expect query.label_names().has(name) }
  expect lines(@results(query)) == lines(expected)
  expect names_percentile(query) == (comparisons.has(operator) and names_percentile(left.query))

  // Two queries may have outlines that are copies, so one gets a step that no other takes.
  distinct = right.outline.scaled(3.0, right.outline.unit)
  outline = operated(left.outline, if arithmetic.has(operator) { operator } else { "+" }, distinct)
  regexes = regexes_on(from_left, left.regexes).union(regexes_on(from_right, right.regexes))
  Composed {
    query,
    outline,
    powers,
    regexes,
    is_mixed: comparisons.has(operator) and left.is_mixed,
  }
}

// The values that each label may have, going by its lists.
fn World.ranges(self, made: Composed) -> Map<Text, Set<Text>> {
  possible = @possible(made)
  Map.of(made.query.label_names(), label => (copy label, values_of(possible, label)))
}

// An outline that has every combination of these values.
fn outline_of(ranges: Map<Text, Set<Text>>, powers: Powers) -> Query {
  var outline = metric("memory", :gauge, unit_of(powers), label_names).max_by(ranges.keys())
  for label, values in ranges {
    outline = outline.filter(
      if values.has("d") {
        promql.none_of(label, label_values.filter(value => not values.has(value)))
      } else {
        promql.one_of(label, values.keys())
      }
    )
  }

  outline
}

fn has_partner(series: Series, shared: [Text], others: [Series]) -> Bool {
  others.any(other => shared.all(label => value_of(other, label) == value_of(series, label)))
}

// Only where, or else except where.
fn World.where_found(self, left: Composed, is_found: Bool, right: Composed) -> Composed? {
  found = @match_of(left, right)
  in_both = left.query.label_names().filter(label => right.query.label_names().has(label))
  query = (if is_found {
    left.query.only_where(right.query)
  } else {
    left.query.except_where(right.query)
  }) catch problem {
    if in_both.first_where(label => not found.shared.has(label)) is some(label) {
      expect problem == :contradictory_filters(label)
    } else {
      @check_refusal(problem, left, found, right)
    }

    return none
  }

  expect found.is_sound() and found.shared == in_both
  others = @results(right.query)
  expected =
    @results(left.query).filter(each => has_partner(each, found.shared, others) == is_found)
  expect lines(@results(query)) == lines(expected)
  expect query.label_names() == left.query.label_names()
  expect names_percentile(query) == names_percentile(left.query)
  if not is_found { return Composed { ..left, query } }

  var ranges = @ranges(left)
  theirs = @ranges(right)
  for label in found.shared { ranges[label] = ranges[label].intersection(theirs[label]) }
  regexes = left.regexes.union(regexes_on(found.shared, right.regexes))
  Composed { ..left, query, outline: outline_of(ranges, left.powers), regexes }
}

fn Regex.passes(self, series: Series) -> Bool {
  @text[2..].split('|').has(value_of(series, @label)) == @text.starts_with("=~")
}

fn World.or_zero(self, left: Composed, right: Composed) -> Composed? {
  found = @match_of(left, right)
  (names, theirs) = (left.query.label_names(), right.query.label_names())
  query = left.query.or_zero(right.query) catch problem {
    match problem {
      :one_sided_label(label) => expect names.has(label) and not theirs.has(label)
      :contradictory_filters(label) => expect names.has(label) and not found.shared.has(label)
      // The claim on `or_zero` says just when. It comes after the other reasons.
      :crossed_sides(a, b) => {
        expect a != b and names.has(a) and names.has(b) and left.query.build().text.contains(" or ")
        expect found.is_sound() and found.shared == names
      }
      else => @check_refusal(problem, left, found, right)
    }

    return none
  }

  expect found.is_sound() and found.shared == names
  (real, ranges) = (@results(left.query), @ranges(left))
  zeros = aggregate("count", names, @results(right.query))
    .filter(each => not has_partner(each, names, real))
    .filter(each => ranges.all((label, values) => values.has(value_of(each, label))))
    .filter(each => left.regexes.all(regex => regex.passes(each)))
    .map(each => Series { ..each, value: 0.0 })
  expect lines(@results(query)) == lines(real + zeros)
  expect query.label_names() == names
  expect query.build().legend == left.query.build().legend
  Composed { ..left, query }
}

fn World.or_else(self, left: Composed, other: Composed) -> Composed? {
  if left.powers != other.powers {
    expect left.query.or_else(other.query) fails :different_units(_, _)
  }

  right = other.in_unit(left.powers)
  (names, theirs) = (left.query.label_names(), right.query.label_names())
  query = left.query.or_else(right.query) catch problem {
    if problem is :different_patterns(label) {
      expect regexes_on([label], left.regexes) != regexes_on([label], right.regexes)
    } else {
      expect problem is :one_sided_label(label) and names.has(label) != theirs.has(label)
    }

    return none
  }

  expect names.sorted() == theirs.sorted() and left.regexes == right.regexes
  first = @results(left.query)
  more = @results(right.query).filter(each => not has_partner(each, names, first))
  expect lines(@results(query)) == lines(first + more)
  expect query.label_names() == names

  is_named = names_percentile(left.query) and names_percentile(right.query)
  expect names_percentile(query) == is_named
  is_mixed = not is_named and (left.has_percentiles() or right.has_percentiles())

  var ranges = @ranges(left)
  for label, values in @ranges(right) { ranges[label] = ranges[label].union(values) }
  Composed { ..left, query, outline: outline_of(ranges, left.powers), is_mixed }
}

// The sides of an `or` are seldom drawn with the same labels, so this may cut both down to those
// that they share.
fn World.with_fallback(edit self, left: Composed, right: Composed) -> Composed? {
  names = left.query.label_names().filter(label => right.query.label_names().has(label))
  first = if @rng.chance(0.8) { left.with_just(names) } else { left }
  if @rng.chance(0.4) { return @or_zero(first, right) }
  @or_else(first, if @rng.chance(0.8) { right.with_just(names) } else { right })
}

fn Composed.with_just(self, names: [Text]) -> Composed {
  if @query.label_names().size == names.size { return self }
  Composed { ..@map(query => query.max_by(names)), is_mixed: false }
}

// The query has to run in the unit that its steps call for, its series have to have just the labels
// reported and no two names, and its legend has to tell them apart. Some data has to give it a
// captioned result.
fn World.check(self, made: Composed) {
  built = made.query.build()
  results = @results(made.query)
  expect built.unit == unit_of(made.powers)
  expect results.all(series => series.labels.all((label, _) => built.labels.has(label)))
  expect results.all(series => series.name == results[0].name)
  expect Set.of(results.map(series => caption(built.legend, series))).size == results.size

  // A series with every reported label is possible, unless a filter asks for one to be missing.
  possible = @possible(made)
  expect not possible.is_empty()
  expect possible.any(series => not caption(built.legend, series).is_blank())
  for label in built.labels {
    if possible.any(series => series.labels.has(label)) { continue }
    expect made.outline.filter(promql.not_equals(label, "")) fails :contradictory_filters(_)
  }
}

fn names_percentile(query: Query) -> Bool { query.build().legend.starts_with("p50") }

fn Composed.has_percentiles(self) -> Bool { @is_mixed or names_percentile(@query) }

fn caption(legend: Str, series: Series) -> Text {
  var text = copy legend
  for label in label_names {
    text = text.replace("\{\{{label}}}", value_of(series, label))
  }

  text
}

type Step =
  | start
  | filter
  | filter_newest
  | filter_inputs
  | aggregate
  | with_number
  | pair
  | only_where
  | except_where
  | fall_back
  | rank

// Each test draws its steps from one of these lists, as often as they're listed.
const basic_steps: List<Step> = [
  :start,
  :start,
  :filter,
  :filter,
  :filter_inputs,
  :aggregate,
  :with_number,
  :pair,
  :pair,
  :pair,
]

const with_missing_series: List<Step> = basic_steps
  + [:only_where, :except_where, :filter_newest, :filter_newest]
  + List.filled(5, Step.fall_back)

const with_rankings: List<Step> =
  with_missing_series + List.filled(5, Step.rank) + List.filled(3, Step.filter_newest)

fn World.pick_from(edit self, pool: [Composed]) -> Composed { pick(edit @rng, pool) }

// Takes a step with queries from the pool. Returns none if it was refused, as it should have been.
fn Step.taken(self, edit world: World, pool: [Composed]) -> Composed? {
  match self {
    :start => world.source()
    :filter => world.filtered(world.pick_from(pool))
    :filter_newest => world.filtered(pool[pool.size - 1])
    :filter_inputs => world.inputs_filtered(world.pick_from(pool))
    :aggregate => world.aggregated(world.pick_from(pool))
    :with_number => world.with_number(world.pick_from(pool))
    :pair => world.combined(world.pick_from(pool), world.pick_from(pool))
    :only_where => world.where_found(world.pick_from(pool), true, world.pick_from(pool))
    :except_where => world.where_found(world.pick_from(pool), false, world.pick_from(pool))
    :fall_back => world.with_fallback(world.pick_from(pool), world.pick_from(pool))
    :rank => world.ranked(world.pick_from(pool))
  }
}

fn compose(seed: u64, is_complete: Bool, steps: [Step]) {
  var world = World(seed, is_complete), pool = List<Composed>()
  for _ in 0..30 {
    step = if pool.size < 3 { Step.start } else { pick(edit world.rng, steps) }
    made = step.taken(edit world, pool) else continue
    world.check(made)
    pool.push(made)
  }
}

test "composed queries run, and return what their steps call for" (seed: u64, is_complete: Bool) {
  set_time_limit(120s)
  compose(seed, is_complete, basic_steps)
}

test "so do those that handle the series that one side lacks" (seed: u64) {
  set_time_limit(120s)
  compose(seed, false, with_missing_series)
}

test "so do those that keep the highest or the lowest few" (seed: u64) {
  set_time_limit(120s)
  compose(seed, false, with_rankings)
}
