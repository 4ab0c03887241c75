// Builds two queries from recipes that are drawn at random. So it knows whether they're copies, and
// checks that their pair is refused just when they are.

import promql {
  Filter, Kind, Query, equals, matches, metric, not_equals, not_matches, one_of, ratio,
}
import random { Rng }

import ../copies { advice }
import ../helpers { pick, refusal }

const label_names: List<Text> = ["job", "pod", "zone"]

type Source = gauge | other_gauge | rate | hourly_rate | increase | mean | p50 | p99

// The last three drop the first label that's left. `area` is fixed and dropped within one step.
type Step =
  | doubled
  | tripled
  | above_two
  | complement
  | times_x
  | times_y
  | over_x
  | x_over
  | heap_and_stack
  | heap_and_code
  | only_where
  | except_where
  | or_else
  | or_zero
  | highest_two
  | highest_three
  | lowest_two
  | max
  | min
  | count

// No two sets of these leave the same values, and all of them leave at least two in common.
type Choice = excluded | listed | matched | unmatched

type Recipe { source: Source, steps: List<Step>, filters: Map<Text, Set<Choice>> }

fn Choice.on(self, label: Str) -> Filter {
  match self {
    :excluded => not_equals(label, "a")
    :listed => one_of(label, ["a", "b", "c"])
    :matched => matches(label, "b.*")
    :unmatched => not_matches(label, "b.*")
  }
}

fn Step.drops_label(self) -> Bool { self is :max | :min | :count }

fn plain(name: Str, kind: Kind = :gauge) -> Query { metric(name, kind, ratio, label_names) }

fn Source.query(self) -> Query {
  match self {
    :gauge => plain("m")
    :other_gauge => plain("n")
    :rate => plain("m", :counter).rate(5m)
    :hourly_rate => plain("m", :counter).rate(1h)
    :increase => plain("m", :counter).increase(5m)
    :mean => plain("m", :histogram).mean(5m)
    :p50 => plain("m", :histogram).percentile(50.0, 5m)
    :p99 => plain("m", :histogram).percentile(99.0, 5m)
  }
}

fn in_area(area: Str) -> Query {
  metric("areas", :gauge, ratio, label_names + ["area"]).filter(equals("area", area))
}

// Takes a step. The filters go on the query first, or else on another part that has their labels.
fn Step.taken(self, query: Query, filters: [Filter], is_on_other: Bool) -> Query {
  labels = query.label_names()
  other = match self {
    :times_y => plain("y")
    :heap_and_stack => in_area("heap").plus(in_area("stack"))
    :heap_and_code => in_area("heap").plus(in_area("code"))
    else => plain("x")
  }

  var own = query.scaled(1.0, ratio), theirs = other.sum_by(labels)
  is_pair =
    self is :times_x | :times_y | :over_x | :x_over | :heap_and_stack | :heap_and_code | :only_where
  for filter in filters {
    if is_pair and is_on_other { theirs = theirs.filter(filter) } else { own = own.filter(filter) }
  }

  // A ranking is by each label that may be dropped, so their filters can come before it or after.
  groups = labels[..labels.size - 1]
  match self {
    :doubled => own.scaled(2.0, ratio)
    :tripled => own.scaled(3.0, ratio)
    :above_two => own.threshold(:above, 2.0, ratio)
    :complement => own.complement()
    :times_x | :times_y | :heap_and_stack | :heap_and_code => own.times(theirs)
    :over_x => own.divided_by(theirs)
    :x_over => theirs.divided_by(own)
    :only_where => own.only_where(theirs)
    :except_where => own.except_where(theirs)
    :or_else => own.or_else(own.scaled(2.0, ratio))
    :or_zero => own.or_zero(theirs)
    :highest_two => own.highest(2, groups)
    :highest_three => own.highest(3, groups)
    :lowest_two => own.lowest(2, groups)
    :max => own.max_by(labels[1..])
    :min => own.min_by(labels[1..])
    :count => own.count_by(labels[1..])
  }
}

// Each label's filters are put on in any order, at any step that it lives to see.
fn Recipe.query(self, edit rng: Rng) -> Query {
  var query = @source.query(), waiting = @filters
  for step in @steps {
    var filters = List<Filter>()
    for i, label in query.label_names() {
      is_due = i == 0 and step.drops_label() or rng.chance(0.3)
      if is_due and waiting.swap_remove(label) is some(choices) {
        filters.append(choices.map(choice => choice.on(label)))
      }
    }

    rng.shuffle(edit filters)
    query = step.taken(query, filters, rng.chance(0.5))
  }

  for label, choices in waiting {
    for choice in choices { query = query.filter(choice.on(label)) }
  }

  query
}

fn some_choices(edit rng: Rng) -> Set<Choice> { Set.of(Choice.all.filter(_ => rng.chance(0.2))) }

fn Recipe.new(edit rng: Rng) -> Recipe {
  var steps = List<Step>()
  while rng.chance(0.75) {
    step = pick(edit rng, Step.all)
    if not step.drops_label() or steps.count(each => each.drops_label()) < 2 { steps.push(step) }
  }

  filters = Map.of(label_names, label => (copy label, some_choices(edit rng)))
  Recipe { source: pick(edit rng, Source.all), steps, filters }
}

// A recipe with the same labels, which may differ in its source, in a step or in some filters.
fn Recipe.varied(self, edit rng: Rng) -> Recipe {
  var recipe = self
  if rng.chance(0.15) { recipe.source = pick(edit rng, Source.all) }
  for edit step in recipe.steps {
    alike = Step.all.filter(each => each.drops_label() == step.drops_label())
    if rng.chance(0.1) { step = pick(edit rng, alike) }
  }

  for label in label_names {
    if rng.chance(0.5) { recipe.filters[label] = some_choices(edit rng) }
  }

  recipe
}

// A refusal as copies has to name a label whose filters differ. Any other pair is accepted, unless
// it rests on a regular expression.
fn check_answer(answer: Text, left: Recipe, right: Recipe) {
  differing = label_names.filter(label => left.filters[label] != right.filters[label])
  dropped = label_names[..left.steps.count(step => step.drops_label())]
  is_same_query = left.source == right.source
    and left.steps == right.steps
    and not differing.any(label => dropped.has(label))
  if is_same_query and not differing.is_empty() {
    expect differing.any(label => answer == advice(label))
  } else {
    expect answer == "accepted" or not differing.is_empty() and answer.starts_with("the match on")
  }
}

test "a pair is refused just when its sides are copies under different filters" (seed: u64) {
  var rng = random.new(seed)
  for _ in 0..20 {
    var left = Recipe(edit rng), right = left.varied(edit rng)
    (a, b) = (left.query(edit rng), right.query(edit rng))
    check_answer(refusal(() => a.divided_by(b)), left, right)

    // A filter on the inputs reaches both recipes, even by a label that they drop.
    pair = a.divided_by(b) catch _ { continue }
    (label, choice) = (pick(edit rng, label_names), pick(edit rng, Choice.all))
    left.filters[label].add(choice)
    right.filters[label].add(choice)
    check_answer(refusal(() => pair.filter_inputs(choice.on(label))), left, right)
  }
}
