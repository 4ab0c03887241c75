// A model of how two queries are matched, which goes by the series that they could return.

import promql { Problem }

import ../../prometheus { Series, identity, keeping }
import ./composed { Composed, regexes_on }
import ./series { World, lines, value_of, values_of }

// How two queries' series would be matched, and the labels on which that rests on a regular
// expression.
pub data Match {
  shared: List<Text>,
  has_many_lefts: Bool,
  has_many_rights: Bool,
  in_doubt: List<Text>,
}

pub fn match_of(world: World, left: Composed, right: Composed) -> Match {
  // A label is shared if the data can give the two sides some value of it in common.
  (lefts, rights) = (world.possible(left), world.possible(right))
  shared = left.query.label_names().filter(label => {
    values = values_of(rights, label)
    right.query.label_names().has(label) and lefts.any(a => values.has(value_of(a, label)))
  })

  possible = pairs(lefts, shared, rights)
  has_many_rights = has_repeats(possible.map(pair => pair.0))
  has_many_lefts = has_repeats(possible.map(pair => pair.1))
  in_doubt = shared.filter(
    label => rests_on_regex(left.filters_on(label, lefts), right.filters_on(label, rights))
  )
  Match { shared, has_many_lefts, has_many_rights, in_doubt }
}

pub fn Match.is_sound(self) -> Bool {
  not (@has_many_lefts and @has_many_rights) and @in_doubt.is_empty()
}

pub fn check_refusal(
  world: World,
  problem: Problem,
  left: Composed,
  found: Match,
  right: Composed,
) {
  shared = found.shared
  match problem {
    :rests_on_pattern(label) => expect found.in_doubt.has(label)
    :paired_with_itself(label) => {
      expect shared == left.query.label_names() and shared.size == right.query.label_names().size
      expect values_of(world.possible(left), label) != values_of(world.possible(right), label)
        or regexes_on([label], left.regexes) != regexes_on([label], right.regexes)

      // A filter on one side of an `or_else` can let the other side's series through.
      text = left.query.build().text
      if text.contains(" or ") { return }

      // One before a ranking can let other series into a sum.
      if text.contains("topk") or text.contains("bottomk") { return }
      for (a, b) in pairs(world.results(left.query), shared, world.results(right.query)) {
        expect lines([a]) == lines([b])
      }
    }
    else => expect problem is :many_to_many(_, _) and found.has_many_lefts and found.has_many_rights
  }
}

// The series that belong together, which are those that agree on the shared labels.
pub fn pairs(left: [Series], shared: [Text], right: [Series]) -> List<(Series, Series)> {
  partners = right.group_by(b => identity(keeping(b.labels, shared)))
  left.flat_map(a => {
    found = partners.get(identity(keeping(a.labels, shared))) else return []
    found.map(b => (copy a, copy b))
  })
}

pub fn has_partner(series: Series, shared: [Text], others: [Series]) -> Bool {
  others.any(other => shared.all(label => value_of(other, label) == value_of(series, label)))
}

// A side's regular expressions on a label, and the values that it lists, going by the series that
// it could return. Only a list leaves out "d".
fn Composed.filters_on(self, label: Text, possible: [Series]) -> Set<Text> {
  var filters = Set.of(regexes_on([label], @regexes).map(regex => regex.text))
  values = values_of(possible, label)
  if not values.has("d") { filters.add("in {values.keys().sorted()}") }
  filters
}

fn rests_on_regex(left: Set<Text>, right: Set<Text>) -> Bool {
  left.difference(right).any(a => {
    right.difference(left).any(b => not a.starts_with("in") or not b.starts_with("in"))
  })
}

fn has_repeats(series: [Series]) -> Bool {
  Set.of(series.map(each => identity(each.labels))).size < series.size
}
