// The steps that start a query or take one. Each checks its result against what its operand
// returned.

import promql { Query, metric }

import ../../helpers { pick }
import ../../prometheus { Series, aggregate, apply, first_few, run }
import ./choices { choose_filter }
import ./composed { Composed, names_percentile }
import ./series { World, declarations, label_names, lines }
import ./units { Powers, declared_units, no_unit, quotient, unit_of }

fn some_labels(edit world: World, query: Query) -> List<Text> {
  query.label_names().filter(_ => world.rng.chance(0.6))
}

// A metric that may be filtered and summed, in any order, before its rate is taken. It has to give
// what the stored series do if they're filtered first, and summed last.
pub fn source(edit world: World) -> Composed {
  (name, kind, names) = pick(edit world.rng, declarations)
  powers = pick(edit world.rng, declared_units)
  query = metric(name, kind, unit_of(powers), names)
  var made = Composed { query, outline: query, powers }, inputs = copy world.stored
  var kept = copy names, unfiltered = copy names
  while world.rng.chance(0.6) {
    if world.rng.chance(0.5) and world.rng.choice(unfiltered) is some(label) {
      choice = choose_filter(edit world, label)
      made = choice.applied_to(made)
      inputs.retain(each => choice.passes(each.series))
      unfiltered.retain(other => other != label)
    } else {
      kept = some_labels(edit world, made.query)
      made = made.map(each => each.sum_by(kept))
      unfiltered.retain(label => kept.has(label))
    }
  }

  quoted = kept.map(label => "\"{label}\"")
  total = "sum by ({quoted.join(", ")})"
  (finished, plain) = match kind {
    :gauge => (made, "{total} ({name})")
    :counter if world.rng.chance(0.5) => (
      Composed { ..made.map(each => each.rate(5m)), powers: quotient(powers, [0, 1, 0]) },
      "{total} (rate({name}[5m]))",
    )
    :counter => (made.map(each => each.increase(5m)), "{total} (increase({name}[5m]))")
    :histogram if world.rng.chance(0.5) => (
      made.map(each => each.mean(5m)),
      "{total} (rate({name}_sum[5m])) / {total} (rate({name}_count[5m]))",
    )
    :histogram => (
      made.map(each => each.percentile(50.0, 5m)),
      "histogram_quantile(0.5, sum by ({(quoted + ["le"]).join(", ")}) (rate({name}_bucket[5m])))",
    )
  }

  expect finished.query.label_names() == kept
  expect lines(world.results(finished.query)) == lines(run(plain, inputs))
  finished
}

// Filtering the query has to give what filtering its results does.
pub fn filtered(edit world: World, made: Composed) -> Composed? {
  choice = choose_filter(edit world, try world.rng.choice(made.query.label_names()))
  filtered = choice.applied_to(made) catch :contradictory_filters(_) {
    // The sides of an `or` may not have every combination of values that its outline has.
    text = made.query.build().text
    series = if text.contains(" or ") { run(text, world.complete) } else { world.possible(made) }
    expect not series.any(each => choice.passes(each))
    return none
  }

  expected = world.results(made.query).filter(series => choice.passes(series))
  expect lines(world.results(filtered.query)) == lines(expected)
  expect names_percentile(filtered.query) == names_percentile(made.query)
  filtered
}

// Filtering the inputs has to give what running the query on just those series does.
pub fn inputs_filtered(edit world: World, made: Composed) -> Composed? {
  choice = choose_filter(edit world, pick(edit world.rng, label_names))
  text = made.query.build().text
  is_everywhere = declarations.all(
    ((name, _, names)) => not text.contains(name) or names.has(choice.filter.label)
  )
  query = made.query.filter_inputs(choice.filter) catch e {
    match e {
      :unknown_label(_) => expect not is_everywhere
      // copies.tests says just when. It takes an earlier filter on the same label.
      :paired_with_itself(_) => expect is_everywhere and text.contains(choice.filter.label)
      // It may have ruled out just one side, which the tests of each call go into.
      :contradictory_filters(label) if has_set_operator(text) =>
        expect label == choice.filter.label and text.contains(label)
      else => {
        expect e is :contradictory_filters(_)
        inputs = world.complete.filter(each => choice.passes(each.series))
        expect run(made.outline.build().text, inputs).is_empty()
      }
    }

    return none
  }

  expect is_everywhere
  expected = run(text, world.stored.filter(each => choice.passes(each.series)))
  expect lines(world.results(query)) == lines(expected)
  expect names_percentile(query) == names_percentile(made.query)
  outline = if choice.regex is none {
    made.outline.filter_inputs(choice.filter)
  } else {
    made.outline
  }

  Composed { ..made, query, outline, regexes: choice.added_to(made) }
}

fn has_set_operator(text: Str) -> Bool {
  text.contains(" and ") or text.contains(" unless ") or text.contains(" or ")
}

const aggregations: List<Text> = ["sum", "avg", "min", "max", "count"]

pub fn aggregated(edit world: World, made: Composed) -> Composed? {
  labels = some_labels(edit world, made.query)
  name = pick(edit world.rng, aggregations)
  others = made.query.label_names().filter(label => not labels.has(label))
  is_by_others = world.rng.chance(0.5)
  adds_percentiles = name is "sum" | "avg" and made.has_percentiles()
  aggregated = made.map(query => match name {
    "sum" if is_by_others => query.sum_without(others)
    "sum" => query.sum_by(labels)
    "avg" => query.average_by(labels)
    "min" => query.min_by(labels)
    "max" => query.max_by(labels)
    else => query.count_by(labels)
  }) catch :percentiles_added {
    expect adds_percentiles
    return none
  }

  expect not adds_percentiles
  expect aggregated.query.label_names() == labels
  expect lines(world.results(aggregated.query))
    == lines(aggregate(name, labels, world.results(made.query)))
  expect not names_percentile(aggregated.query)
  powers: Powers = if name == "count" { [0, 0, 1] } else { made.powers }
  Composed { ..aggregated, powers, is_mixed: false }
}

// The outline stays as it is, since some data would let any of its series win.
pub fn ranked(edit world: World, made: Composed) -> Composed {
  (name, count) = (pick(edit world.rng, ["topk", "bottomk"]), world.rng.between(1, 6))
  labels = made.query.label_names().filter(_ => world.rng.chance(0.3))
  query = if name == "topk" {
    made.query.highest(count, labels)
  } else {
    made.query.lowest(count, labels)
  }

  expect lines(world.results(query))
    == lines(first_few(name, count, labels, world.results(made.query)))
  expect query.label_names() == made.query.label_names()
  expect query.build().legend == made.query.build().legend
  Composed { ..made, query }
}

pub fn with_number(edit world: World, made: Composed) -> Composed {
  step = world.rng.below(3)
  powers = pick(edit world.rng, declared_units)
  if made.powers != no_unit { expect made.query.complement() fails :not_a_ratio(_) }
  if made.powers != powers {
    expect made.query.threshold(:below, 60.0, unit_of(powers)) fails :different_units(_, _)
  }

  changed = match step {
    0 => made.in_unit(no_unit).map(query => query.complement())
    1 => made.scaled(-2.0, powers)
    else => Composed { ..made, query: made.query.threshold(:below, 60.0, unit_of(made.powers)) }
  }

  expected = world.results(made.query).filter_map(each => {
    value = match step {
      0 => 1.0 - each.value
      1 => each.value * -2.0
      else => try apply(each.value, "<", 60.0)
    }

    some(Series { ..each, value })
  })

  expect lines(world.results(changed.query)) == lines(expected)
  expect names_percentile(changed.query) == (step != 0 and names_percentile(made.query))
  Composed { ..changed, is_mixed: step != 0 and made.is_mixed }
}
