// The steps that take two queries. Each checks its result against what its operands returned, or
// its refusal against the model of matching.

import promql { Query, metric }

import ../../helpers { pick }
import ../../prometheus { Series, aggregate, apply, keeping }
import ./composed { Composed, names_percentile, regexes_on }
import ./matching { check_refusal, has_partner, match_of, pairs }
import ./series { World, label_names, label_values, lines, value_of, values_of }
import ./units { Powers, product, quotient, unit_of }

const arithmetic: List<Text> = ["+", "-", "*", "/"]
const comparisons: List<Text> = [">", ">=", "<", "<=", "==", "!="]

fn operated(left: Query, operator: Str, right: Query) -> Query {
  match operator {
    "+" => left.plus(right)
    "-" => left.minus(right)
    "*" => left.times(right)
    "/" => left.divided_by(right)
    ">" => left.compare(:above, right)
    ">=" => left.compare(:at_least, right)
    "<" => left.compare(:below, right)
    "<=" => left.compare(:at_most, right)
    "==" => left.compare(:equal, right)
    else => left.compare(:not_equal, right)
  }
}

// If the operator needs the same unit on both sides, it has to refuse until they've been given one.
pub fn combined(edit world: World, left: Composed, right: Composed) -> Composed? {
  operator = pick(edit world.rng, arithmetic + comparisons)
  if operator == "*" {
    return paired(world, left, operator, right, product(left.powers, right.powers))
  }

  if operator == "/" {
    return paired(world, left, operator, right, quotient(left.powers, right.powers))
  }

  if left.powers != right.powers {
    expect operated(left.query, operator, right.query) fails :different_units(_, _)
  }

  paired(world, left, operator, right.in_unit(left.powers), left.powers)
}

fn paired(
  world: World,
  left: Composed,
  operator: Text,
  right: Composed,
  powers: Powers,
) -> Composed? {
  found = match_of(world, left, right)
  (shared, has_many_lefts, has_many_rights) =
    (found.shared, found.has_many_lefts, found.has_many_rights)

  // A pair has the labels of the side that has many series, or else of the first that has a label
  // of its own, or else the shared ones. It also has each label that just one side has.
  (left_names, right_names) = (left.query.label_names(), right.query.label_names())
  left_own = left_names.filter(name => not right_names.has(name))
  right_own = right_names.filter(name => not left_names.has(name))
  (from_left, from_right) = if has_many_lefts or not has_many_rights and not left_own.is_empty() {
    (left_names, shared + right_own)
  } else if has_many_rights or not right_own.is_empty() {
    (shared + left_own, right_names)
  } else {
    (shared, shared)
  }

  // A comparison has the left side's values, so it can't take one of that side's labels from the
  // right alone.
  misleading = left_names.filter(
    name => comparisons.has(operator) and from_right.has(name) and not from_left.has(name)
  )
  query = operated(left.query, operator, right.query) catch problem {
    if problem is :label_from_right(label) {
      expect found.is_sound() and misleading.has(label)
    } else {
      check_refusal(world, problem, left, found, right)
    }

    return none
  }

  expect found.is_sound() and misleading.is_empty()
  expected = pairs(world.results(left.query), shared, world.results(right.query))
    .filter_map(((a, b)) => {
      var labels = keeping(a.labels, from_left)
      for name, value in keeping(b.labels, from_right) { labels[name] = value }
      some(Series { labels, value: try apply(a.value, operator, b.value) })
    })

  for name in left_own + right_own { expect query.label_names().has(name) }
  expect lines(world.results(query)) == lines(expected)
  expect names_percentile(query) == (comparisons.has(operator) and names_percentile(left.query))

  // Two queries may have outlines that are copies, so one gets a step that no other takes.
  distinct = right.outline.scaled(3.0, right.outline.unit)
  outline = operated(left.outline, if arithmetic.has(operator) { operator } else { "+" }, distinct)
  regexes = regexes_on(from_left, left.regexes).union(regexes_on(from_right, right.regexes))
  Composed {
    query,
    outline,
    powers,
    regexes,
    is_mixed: comparisons.has(operator) and left.is_mixed,
  }
}

// The values that each label may have, going by its lists.
fn ranges_of(world: World, made: Composed) -> Map<Text, Set<Text>> {
  possible = world.possible(made)
  Map.of(made.query.label_names(), label => (copy label, values_of(possible, label)))
}

// An outline that has every combination of these values.
fn outline_of(ranges: Map<Text, Set<Text>>, powers: Powers) -> Query {
  var outline = metric("heap", :gauge, unit_of(powers), label_names).max_by(ranges.keys())
  for label, values in ranges {
    outline = outline.filter(
      if values.has("d") {
        promql.none_of(label, label_values.filter(value => not values.has(value)))
      } else {
        promql.one_of(label, values.keys())
      }
    )
  }

  outline
}

// Only where, or else except where.
pub fn where_found(world: World, left: Composed, is_found: Bool, right: Composed) -> Composed? {
  found = match_of(world, left, right)
  in_both = left.query.label_names().filter(label => right.query.label_names().has(label))
  query = (if is_found {
    left.query.only_where(right.query)
  } else {
    left.query.except_where(right.query)
  }) catch problem {
    if in_both.first_where(label => not found.shared.has(label)) is some(label) {
      expect problem == :contradictory_filters(label)
    } else {
      check_refusal(world, problem, left, found, right)
    }

    return none
  }

  expect found.is_sound() and found.shared == in_both
  others = world.results(right.query)
  expected =
    world.results(left.query).filter(each => has_partner(each, found.shared, others) == is_found)
  expect lines(world.results(query)) == lines(expected)
  expect query.label_names() == left.query.label_names()
  expect names_percentile(query) == names_percentile(left.query)
  if not is_found { return Composed { ..left, query } }

  var ranges = ranges_of(world, left)
  theirs = ranges_of(world, right)
  for label in found.shared { ranges[label] = ranges[label].intersection(theirs[label]) }
  regexes = left.regexes.union(regexes_on(found.shared, right.regexes))
  Composed { ..left, query, outline: outline_of(ranges, left.powers), regexes }
}

fn or_zero(world: World, left: Composed, right: Composed) -> Composed? {
  found = match_of(world, left, right)
  (names, theirs) = (left.query.label_names(), right.query.label_names())
  query = left.query.or_zero(right.query) catch problem {
    match problem {
      :one_sided_label(label) => expect names.has(label) and not theirs.has(label)
      :contradictory_filters(label) => expect names.has(label) and not found.shared.has(label)
      // The claim on `or_zero` says just when. It comes after the other reasons.
      :crossed_sides(a, b) => {
        expect a != b and names.has(a) and names.has(b) and left.query.build().text.contains(" or ")
        expect found.is_sound() and found.shared == names
      }
      else => check_refusal(world, problem, left, found, right)
    }

    return none
  }

  expect found.is_sound() and found.shared == names
  (real, ranges) = (world.results(left.query), ranges_of(world, left))
  zeros = aggregate("count", names, world.results(right.query))
    .filter(each => not has_partner(each, names, real))
    .filter(each => ranges.all((label, values) => values.has(value_of(each, label))))
    .filter(each => left.regexes.all(regex => regex.passes(each)))
    .map(each => Series { ..each, value: 0.0 })
  expect lines(world.results(query)) == lines(real + zeros)
  expect query.label_names() == names
  expect query.build().legend == left.query.build().legend
  Composed { ..left, query }
}

fn or_else(world: World, left: Composed, other: Composed) -> Composed? {
  if left.powers != other.powers {
    expect left.query.or_else(other.query) fails :different_units(_, _)
  }

  right = other.in_unit(left.powers)
  (names, theirs) = (left.query.label_names(), right.query.label_names())
  query = left.query.or_else(right.query) catch problem {
    if problem is :different_patterns(label) {
      expect regexes_on([label], left.regexes) != regexes_on([label], right.regexes)
    } else {
      expect problem is :one_sided_label(label) and names.has(label) != theirs.has(label)
    }

    return none
  }

  expect names.sorted() == theirs.sorted() and left.regexes == right.regexes
  first = world.results(left.query)
  more = world.results(right.query).filter(each => not has_partner(each, names, first))
  expect lines(world.results(query)) == lines(first + more)
  expect query.label_names() == names

  is_named = names_percentile(left.query) and names_percentile(right.query)
  expect names_percentile(query) == is_named
  is_mixed = not is_named and (left.has_percentiles() or right.has_percentiles())

  var ranges = ranges_of(world, left)
  for label, values in ranges_of(world, right) { ranges[label] = ranges[label].union(values) }
  Composed { ..left, query, outline: outline_of(ranges, left.powers), is_mixed }
}

// The sides of an `or` are seldom drawn with the same labels, so this may cut both down to those
// that they share.
pub fn with_fallback(edit world: World, left: Composed, right: Composed) -> Composed? {
  names = left.query.label_names().filter(label => right.query.label_names().has(label))
  first = if world.rng.chance(0.8) { left.with_just(names) } else { left }
  if world.rng.chance(0.4) { return or_zero(world, first, right) }
  second = if world.rng.chance(0.8) { right.with_just(names) } else { right }
  or_else(world, first, second)
}
