// Composes queries at random, runs their text on the small Prometheus, and checks each step against
// what its operands returned. The steps, and the models that judge them, are in composing/.

import promql { not_equals }

import ../helpers { pick }
import ../prometheus { Series }
import ./composing/composed { Composed }
import ./composing/pair_steps { combined, where_found, with_fallback }
import ./composing/series { World, label_names, value_of }
import ./composing/single_steps {
  aggregated, filtered, inputs_filtered, ranked, source, with_number,
}
import ./composing/units { unit_of }

type Step =
  | start
  | filter
  | filter_newest
  | filter_inputs
  | aggregate
  | with_number
  | pair
  | only_where
  | except_where
  | fall_back
  | rank

// Each test draws its steps from one of these lists, as often as they're listed.
const basic_steps: List<Step> = [
  :start,
  :start,
  :filter,
  :filter,
  :filter_inputs,
  :aggregate,
  :with_number,
  :pair,
  :pair,
  :pair,
]

const with_missing_series: List<Step> = basic_steps
  + [:only_where, :except_where, :filter_newest, :filter_newest]
  + List.filled(5, Step.fall_back)

const with_rankings: List<Step> =
  with_missing_series + List.filled(5, Step.rank) + List.filled(3, Step.filter_newest)

test "composed queries run, and return what their steps call for" (seed: u64, is_complete: Bool) {
  set_time_limit(120s)
  compose(seed, is_complete, basic_steps)
}

test "so do those that handle the series that one side lacks" (seed: u64) {
  set_time_limit(120s)
  compose(seed, false, with_missing_series)
}

test "so do those that keep the highest or the lowest few" (seed: u64) {
  set_time_limit(120s)
  compose(seed, false, with_rankings)
}

fn compose(seed: u64, is_complete: Bool, steps: [Step]) {
  var world = World(seed, is_complete), pool = List<Composed>()
  for _ in 0..30 {
    step = if pool.size < 3 { Step.start } else { pick(edit world.rng, steps) }
    made = step.taken(edit world, pool) else continue
    check(world, made)
    pool.push(made)
  }
}

// Takes a step with queries from the pool. Returns none if it was refused, as it should have been.
fn Step.taken(self, edit world: World, pool: [Composed]) -> Composed? {
  match self {
    :start => source(edit world)
    :filter => filtered(edit world, pick_from(edit world, pool))
    :filter_newest => filtered(edit world, pool[pool.size - 1])
    :filter_inputs => inputs_filtered(edit world, pick_from(edit world, pool))
    :aggregate => aggregated(edit world, pick_from(edit world, pool))
    :with_number => with_number(edit world, pick_from(edit world, pool))
    :pair => combined(edit world, pick_from(edit world, pool), pick_from(edit world, pool))
    :only_where | :except_where => {
      (first, second) = (pick_from(edit world, pool), pick_from(edit world, pool))
      where_found(world, first, self == :only_where, second)
    }
    :fall_back =>
      with_fallback(edit world, pick_from(edit world, pool), pick_from(edit world, pool))
    :rank => ranked(edit world, pick_from(edit world, pool))
  }
}

fn pick_from(edit world: World, pool: [Composed]) -> Composed { pick(edit world.rng, pool) }

// The query has to run in the unit that its steps call for, its series have to have just the labels
// reported and no two names, and its legend has to tell them apart. Some data has to give it a
// captioned result.
fn check(world: World, made: Composed) {
  built = made.query.build()
  results = world.results(made.query)
  expect built.unit == unit_of(made.powers)
  expect results.all(series => series.labels.all((label, _) => built.labels.has(label)))
  expect results.all(series => series.name == results[0].name)
  expect Set.of(results.map(series => caption(built.legend, series))).size == results.size

  // A series with every reported label is possible, unless a filter asks for one to be missing.
  possible = world.possible(made)
  expect not possible.is_empty()
  expect possible.any(series => not caption(built.legend, series).is_blank())
  for label in built.labels {
    if possible.any(series => series.labels.has(label)) { continue }
    expect made.outline.filter(not_equals(label, "")) fails :contradictory_filters(_)
  }
}

fn caption(legend: Str, series: Series) -> Text {
  var text = copy legend
  for label in label_names {
    text = text.replace("\{\{{label}}}", value_of(series, label))
  }

  text
}
