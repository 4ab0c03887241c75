// Filters on labels, and what they tell us about the values that a label can still have.

import ./problems { Problem }

// The values that a label can have, as far as its filters show.
pub type Values = only(Set<Text>) | all_but(Set<Text>)

// The labels of some series, in the order in which they were declared.
pub type Labels = Map<Text, Values>

pub const any_value: Values = :all_but(Set())

pub spec fn Values.allows(self, value: Text) -> Bool {
  match self {
    :only(values) => values.has(value)
    :all_but(values) => not values.has(value)
  }
}

// Whether some value is allowed by both. Two that only rule values out always leave others.
pub spec fn Values.overlaps(self, other: Values) -> Bool {
  self is :all_but(_) and other is :all_but(_)
    or any value: Text { @allows(value) and other.allows(value) }
}

pub spec fn permits(labels: Labels, label: Text, value: Text) -> Bool {
  labels.get(label) is some(values) and values.allows(value)
}

pub spec fn each_has_a_value(labels: Labels) -> Bool {
  every _, values in labels {
    if values is :only(listed) { listed.size > 0 }
  }
}

pub fn Values.intersection(self, other: Values) -> Values {
  claim result.is_empty() == not @overlaps(other)
  claim every value: Text {
    result.allows(value) == (@allows(value) and other.allows(value))
  }

  match (self, other) {
    (:only(a), :only(b)) => :only(a.intersection(b))
    (:only(a), :all_but(b)) => :only(a.difference(b))
    (:all_but(a), :only(b)) => :only(b.difference(a))
    (:all_but(a), :all_but(b)) => :all_but(a.union(b))
  }
}

pub fn Values.union(self, other: Values) -> Values {
  claim result.is_empty() == (@is_empty() and other.is_empty())
  claim every value: Text {
    result.allows(value) == (@allows(value) or other.allows(value))
  }

  match (self, other) {
    (:only(a), :only(b)) => :only(a.union(b))
    (:only(a), :all_but(b)) => :all_but(b.difference(a))
    (:all_but(a), :only(b)) => :all_but(a.difference(b))
    (:all_but(a), :all_but(b)) => :all_but(a.intersection(b))
  }
}

pub fn Values.is_empty(self) -> Bool {
  claim if result {
    every value: Text { not @allows(value) }
  }

  self is :only(values) and values.is_empty()
}

pub fn Values.is_any(self) -> Bool { self is :all_but(values) and values.is_empty() }

pub fn Values.is_fixed(self) -> Bool {
  claim if result {
    every a: Text, b: Text {
      if @allows(a) and @allows(b) { a == b }
    }
  }

  self is :only(values) and values.size == 1
}

// Whether only series that lack the label are left.
pub fn Values.is_missing(self) -> Bool {
  self is :only(values) and values.size == 1 and values.has("")
}

pub type Condition = among(Values) | matches(Text) | not_matches(Text)

pub type Filter { pub readonly label: Text, internal condition: Condition }

pub fn new(label: Str, take condition: Condition) -> Filter { Filter { label, condition } }

pub fn Filter.is_pattern(self) -> Bool { @condition is not :among(_) }

// A regular expression is left for the server to run, so any value may pass it.
internal fn Filter.values(self) -> Values {
  if @condition is :among(values) { values } else { any_value }
}

pub spec fn Filter.admits(self, label: Text, value: Text) -> Bool {
  label != @label
    or @condition is not :among(_)
    or @condition is :among(values) and values.allows(value)
}

// The labels of some series, with all the filters on them. A metric has these, as do a query's
// results and the series that a ranking kept. Filters that list values are merged into `labels`,
// and regular expressions are kept in `patterns`, in the order in which they were added. That list
// is copied at every step, so its items are frozen to make that cheap.
pub data Filters { labels: Labels, patterns: List<Frozen<Filter>> = [] }

pub spec fn Filters.has_patterns_on_its_labels(self) -> Bool {
  every pattern in @patterns { pattern.is_pattern() and @labels.has(pattern.label) }
}

// Lets through every series with these labels.
pub fn unfiltered(names: [Text]) -> Filters {
  Filters { labels: Map.of(names, name => (copy name, any_value)) }
}

// Adds a filter, which has to leave its label some value.
pub fn Filters.narrowed(self, filter: Filter) -> Filters fails Problem {
  claim if any value: Text {
    permits(@labels, filter.label, value) and filter.admits(filter.label, value)
  } {
    succeeds
  }

  claim if succeeds and each_has_a_value(@labels) { each_has_a_value(result.labels) }
  claim if succeeds {
    every label: Text { result.labels.has(label) == @labels.has(label) }
  }

  claim if succeeds {
    every label: Text, value: Text {
      permits(result.labels, label, value)
        == (permits(@labels, label, value) and filter.admits(label, value))
    }
  }

  narrower = @restricted(filter)
  if narrower.labels[filter.label].is_empty() { fail :contradictory_filters(filter.label) }
  narrower
}

// The same, except that the filter may leave its label no value.
pub fn Filters.restricted(self, filter: Filter) -> Filters fails Problem {
  values = @labels.get(filter.label) else fail :unknown_label(filter.label)
  var narrower = self
  narrower.labels[filter.label] = values.intersection(filter.values())
  if filter.is_pattern() { narrower.patterns.push_unique(Frozen.of(filter)) }
  narrower
}

// Filters that leave each label just the values that it has here.
pub fn filters_of(labels: Labels) -> List<Filter> {
  claim are_filters_of(result, labels)

  var filters = List<Filter>()
  for label, values in labels {
    if not values.is_any() { filters.push(new(label, :among(values))) }
  }

  filters
}

pub spec fn are_filters_of(filters: [Filter], labels: Labels) -> Bool {
  (every filter in filters {
    filter.condition is :among(values) and identical(labels.get(filter.label), values)
  })
    and every label, values in labels {
      values.is_any() or any filter in filters { filter.label == label }
    }
}

// The labels of series that have to suit both sides. One that just one side has keeps its values.
pub fn intersected(take left: Labels, right: Labels) -> Labels {
  for label, values in right {
    left[label] = if left.get(label) is some(own) { own.intersection(values) } else { values }
  }

  left
}

// The labels of series that may come from either side, in the order of the left's.
pub fn widened(left: Labels, right: Labels) -> Labels {
  claim if each_has_a_value(left) { each_has_a_value(result) }
  claim every label: Text { result.has(label) == left.has(label) }
  claim every label: Text, value: Text {
    permits(result, label, value)
      == (permits(left, label, value) or left.has(label) and permits(right, label, value))
  }

  var wider = left
  for label, values in right {
    if left.get(label) is some(own) { wider[label] = own.union(values) }
  }

  wider
}

// The filters of an `or`, whose sides have the same regular expressions.
pub fn Filters.widened(self, other: Filters) -> Filters {
  Filters { labels: widened(@labels, other.labels), patterns: @patterns }
}

pub spec fn has_more(side: Values?, other: Values?) -> Bool {
  any value: Text {
    side is some(own) and own.allows(value) and not (other is some(theirs) and theirs.allows(value))
  }
}

// Whether one side allows a value of a label that the other doesn't. None stands for a side that
// lacks the label.
pub fn exceeds(side: Values?, other: Values?) -> Bool {
  claim result == has_more(side, other)

  own = side else return false
  more = if other is some(theirs) { own.intersection(theirs.others()) } else { own }
  proof {
    spec value = match more {
      :only(listed) => listed.keys().first() else ""
      :all_but(excluded) => unlike(excluded.keys())
    }

    prove more.is_empty() or more.allows(value)
  }

  not more.is_empty()
}

fn Values.others(self) -> Values {
  match self {
    :only(values) => :all_but(values)
    :all_but(values) => :only(values)
  }
}

// Ruling values out always leaves another: this one differs from each in one of its bytes.
spec fn unlike(texts: [Text]) -> Text {
  claim result.size == texts.size
  claim every at, text in texts { text.size <= at or text[at] != result[at] }

  last = texts.last() else return ""
  at = texts.size - 1
  unlike(texts[..at]) + if at < last.size and last[at] == 'a' { "b" } else { "a" }
}

// What's left when series are grouped by `names`.
pub fn Filters.grouped(self, names: [Text]) -> Filters fails Problem {
  claim fails == names.any(name => not @labels.has(name))
  claim if succeeds {
    every label: Text { result.labels.has(label) == names.has(label) }
  }

  @check_known(names)
  Filters {
    labels: @labels.filter((label, _) => names.has(label)),
    patterns: @patterns.filter(pattern => names.has(pattern.label)),
  }
}

pub fn Filters.check_known(self, names: [Text]) fails Problem {
  if names.first_where(name => not @labels.has(name)) is some(name) { fail :unknown_label(name) }
}
