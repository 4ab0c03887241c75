// The filters that are drawn, each with the values that pass it.

import promql { Filter }

import ../../helpers { pick }
import ../../prometheus { Series }
import ./composed { Composed, Regex, regexes_on }
import ./series { World, label_values, value_of }

// A filter, and the values that pass it.
pub data Choice { filter: Filter, passing: List<Text>, regex: Regex? = none }

pub fn choose_filter(edit world: World, label: Str) -> Choice {
  value = pick(edit world.rng, label_values[..3])
  others = label_values.filter(other => other != value)
  two = others.filter(other => label_values[..3].has(other))
  match world.rng.below(7) {
    0 | 1 => Choice { filter: promql.equals(label, value), passing: [value] }
    2 => Choice { filter: promql.not_equals(label, value), passing: others }
    3 => Choice { filter: promql.one_of(label, two), passing: two }
    4 => Choice { filter: promql.none_of(label, two), passing: [value, "c", "d"] }
    5 => Choice {
      filter: promql.matches(label, "{value}|c"),
      passing: [value, "c"],
      regex: Regex { label, text: "=~{value}|c" },
    }
    else => Choice {
      filter: promql.not_matches(label, value),
      passing: others,
      regex: Regex { label, text: "!~{value}" },
    }
  }
}

pub fn Choice.passes(self, series: Series) -> Bool { @passing.has(value_of(series, @filter.label)) }

pub fn Choice.applied_to(self, made: Composed) -> Composed {
  outline = if @regex is none { made.outline.filter(@filter) } else { made.outline }
  Composed { ..made, query: made.query.filter(@filter), outline, regexes: @added_to(made) }
}

pub fn Choice.added_to(self, made: Composed) -> Set<Regex> {
  var regexes = made.regexes
  if @regex is some(regex) { regexes.add(regex) }
  regexes_on(made.query.label_names(), regexes)
}
