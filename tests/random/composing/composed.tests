// A query that has been composed, with what the model knows of it.

import promql { Query }

import ../../prometheus { Series }
import ./series { value_of }
import ./units { Powers, unit_of }

// A query, and its outline, which has the same steps but drops no series by its value or by a
// regular expression. On complete data, the outline returns every series that the query ever could,
// and so shows exactly which matches are safe.
pub data Composed {
  query: Query,
  outline: Query,
  powers: Powers,
  regexes: Set<Regex> = Set(),
  is_mixed: Bool = false,  // Only some of its series are percentiles.
}

// A regular expression on one of a query's labels, with its operator, as in "=~a|c".
pub data Regex { label: Text, text: Text }

pub fn Regex.passes(self, series: Series) -> Bool {
  @text[2..].split('|').has(value_of(series, @label)) == @text.starts_with("=~")
}

pub fn regexes_on(labels: [Text], regexes: Set<Regex>) -> Set<Regex> {
  regexes.filter(regex => labels.has(regex.label))
}

// Takes the same step with a query and its outline.
pub fn Composed.map<E>(self, step: fn(Query) -> Query fails E) -> Composed fails E {
  query = step(@query)
  regexes = regexes_on(query.label_names(), @regexes)
  Composed { ..self, query, outline: step(@outline), regexes }
}

pub fn Composed.scaled(self, factor: F64, powers: Powers) -> Composed {
  Composed { ..@map(query => query.scaled(factor, unit_of(powers))), powers }
}

pub fn Composed.in_unit(self, powers: Powers) -> Composed {
  if @powers == powers { self } else { @scaled(1.0, powers) }
}

pub fn Composed.with_just(self, names: [Text]) -> Composed {
  if @query.label_names().size == names.size { return self }
  Composed { ..@map(query => query.max_by(names)), is_mixed: false }
}

pub fn names_percentile(query: Query) -> Bool { query.build().legend.starts_with("p50") }

pub fn Composed.has_percentiles(self) -> Bool { @is_mixed or names_percentile(@query) }
