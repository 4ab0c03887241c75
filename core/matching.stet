// Works out how the series on the two sides of an operator are to be paired.

import ./filters { Filter, Filters, Labels, Values, each_has_a_value, permits }
import ./problems { Problem }

// PromQL's matching clauses, each with the labels on which a pair has to agree. A group's second
// list has the labels that are copied from its "one" side.
pub type Matching =
  | all_labels  // One to one, between sides that have the same labels. It needs no clause.
  | on(List<Text>)  // One to one. Only these labels survive.
  | group_left(List<Text>, List<Text>)  // One or many to one. The left side's labels survive.
  | group_right(List<Text>, List<Text>)  // One to one or many. The right side's labels survive.

// Pairs series by the labels that the sides share. One side must have no other label that can
// vary, since that's what makes sure that it has at most one series for each match.
pub fn derive(left: Labels, right: Labels) -> Matching fails Problem {
  claim if succeeds { result.suits(left, right) and result.lines_up(left, right) }
  claim if succeeds {
    every label: Text {
      result.result_labels(left, right).has(label) == is_in_pair(left, right, label)
    }
  }

  claim if is_pinned_down(left, right) or is_pinned_down(right, left) { succeeds }
  claim if succeeds {
    (result is :group_right(_, _)) == has_labels_of_right(left, right)
  }

  // A pair that forgot its pod would be matched with every pod's series next. So a label that just
  // one side has, even a fixed one, is never lost.
  claim if succeeds {
    every label: Text {
      if left.has(label) != right.has(label) { result.result_labels(left, right).has(label) }
    }
  }

  shared = left.keys().filter(label => is_shared(left, right, label))
  prove every label: Text { shared.has(label) == can_agree(left, right, label) }

  if has_only(left, shared) and has_only(right, shared) { return :all_labels }

  left_extras = varying_outside(left, shared)
  right_extras = varying_outside(right, shared)
  prove left_extras.is_empty() == not has_many(left, right)
  prove right_extras.is_empty() == not has_many(right, left)
  (left_own, right_own) = (own_labels(left, right), own_labels(right, left))
  match (left_extras.is_empty(), right_extras.is_empty()) {
    // The series pair one to one, but `on` alone would drop a fixed label that just one side has.
    (true, true) if not left_own.is_empty() => :group_left(shared, right_own)
    (true, true) if not right_own.is_empty() => :group_right(shared, left_own)
    (true, true) => :on(shared)
    (false, true) => :group_left(shared, right_own)
    (true, false) => :group_right(shared, left_own)
    (false, false) => fail :many_to_many(left_extras, right_extras)
  }
}

// A label isn't shared if filters keep its values apart, as in used{area="heap"} and
// used{area="stack"}, because matching on it would find nothing.
pub fn is_shared(left: Labels, right: Labels, label: Text) -> Bool {
  claim result == can_agree(left, right, label)
  claim every value: Text {
    if permits(left, label, value) and permits(right, label, value) { result }
  }

  left.get(label) is some(a) and right.get(label) is some(b) and not a.intersection(b).is_empty()
}

fn has_only(labels: Labels, names: [Text]) -> Bool { labels.all((label, _) => names.has(label)) }

fn own_labels(side: Labels, other: Labels) -> List<Text> {
  claim every label: Text {
    result.has(label) == (side.has(label) and not other.has(label))
  }

  side.keys().filter(label => not other.has(label))
}

fn varying_outside(labels: Labels, names: [Text]) -> List<Text> {
  claim result.is_empty() == every label, values in labels { names.has(label) or values.is_fixed() }

  labels.keys().filter(label => not names.has(label) and not labels[label].is_fixed())
}

// Whether partners have to agree on a label.
pub fn Matching.is_on(self, label: Text) -> Bool {
  match self {
    :all_labels => true
    :on(shared) | :group_left(shared, _) | :group_right(shared, _) => shared.has(label)
  }
}

// The same match, for a result that has just the left side's labels.
pub fn Matching.onto_left(self) -> Matching {
  match self {
    :all_labels => :all_labels
    :on(shared) | :group_left(shared, _) | :group_right(shared, _) => :group_left(shared, [])
  }
}

// Whether a label of the result is read from the left side.
pub fn Matching.keeps_left(self, label: Text) -> Bool {
  match self {
    :all_labels => true
    :on(shared) => shared.has(label)
    :group_left(_, copied) => not copied.has(label)
    :group_right(shared, copied) => shared.has(label) or copied.has(label)
  }
}

pub fn Matching.keeps_right(self, label: Text) -> Bool {
  match self {
    :all_labels => true
    :on(shared) => shared.has(label)
    :group_left(shared, copied) => shared.has(label) or copied.has(label)
    :group_right(_, copied) => not copied.has(label)
  }
}

// The labels of the paired series, and the filters on them.
pub fn Matching.result_filters(self, left: Filters, right: Filters) -> Filters {
  Filters {
    labels: @result_labels(left.labels, right.labels),
    patterns: @result_patterns(left.patterns, right.patterns),
  }
}

// A label that both sides supply has a value that both allow.
pub fn Matching.result_labels(self, left: Labels, right: Labels) -> Labels {
  claim if @lines_up(left, right) and each_has_a_value(left) and each_has_a_value(right) {
    each_has_a_value(result)
  }

  claim every label: Text {
    result.has(label)
      == (left.has(label) and @keeps_left(label) or right.has(label) and @keeps_right(label))
  }

  claim every label: Text, value: Text {
    permits(result, label, value)
      == (result.has(label)
        and (not (left.has(label) and @keeps_left(label)) or permits(left, label, value))
        and (not (right.has(label) and @keeps_right(label)) or permits(right, label, value)))
  }

  var labels = left.filter((label, _) => @keeps_left(label))
  for label, values in right {
    invariant every name: Text {
      own = if @keeps_left(name) { left.get(name) } else { none }
      if right.has(name) and not _rest.has(name) and @keeps_right(name) {
        labels.get(name) is some(merged) and is_merge(merged, own, right[name])
      } else {
        identical(labels.get(name), own)
      }
    }

    if not @keeps_right(label) { continue }
    labels[label] = if labels.get(label) is some(own) { own.intersection(values) } else { values }
  }

  labels
}

fn Matching.result_patterns(
  self,
  left: [Frozen<Filter>],
  right: [Frozen<Filter>],
) -> List<Frozen<Filter>> {
  claim every pattern: Filter {
    result.has(pattern)
      == (left.has(pattern) and @keeps_left(pattern.label)
        or right.has(pattern) and @keeps_right(pattern.label))
  }

  own = left.filter(pattern => @keeps_left(pattern.label))
  own + right.filter(pattern => @keeps_right(pattern.label) and not own.has(pattern))
}

spec fn is_merge(merged: Values, left: Values?, right: Values) -> Bool {
  own = left else return identical(merged, right)
  (merged is :only(listed) and listed.size == 0) == not own.overlaps(right) and every value: Text {
    merged.allows(value) == (own.allows(value) and right.allows(value))
  }
}

pub spec fn Matching.suits(self, left: Labels, right: Labels) -> Bool {
  match self {
    :all_labels => every label: Text { left.has(label) == right.has(label) }
    :on(shared) => is_one(left, shared, right) and is_one(right, shared, left)
    :group_left(shared, copied) => is_one(right, shared, left) and are_own(copied, right, left)
    :group_right(shared, copied) => is_one(left, shared, right) and are_own(copied, left, right)
  }
}

spec fn are_own(labels: [Text], side: Labels, other: Labels) -> Bool {
  every label in labels { side.has(label) and not other.has(label) }
}

// Whether both sides have the shared labels, and no other label of `side` can have two values.
pub spec fn is_one(side: Labels, shared: [Text], other: Labels) -> Bool {
  (every label in shared { side.has(label) and other.has(label) })
    and every label: Text, a: Text, b: Text {
      if permits(side, label, a) and permits(side, label, b) { shared.has(label) or a == b }
    }
}

// Whether each label of `side` has just one value, or has a value that the other side allows too.
pub spec fn is_pinned_down(side: Labels, other: Labels) -> Bool {
  every label, values in side {
    values is :only(listed) and listed.size == 1 or can_agree(side, other, label)
  }
}

pub spec fn can_agree(left: Labels, right: Labels, label: Text) -> Bool {
  left.get(label) is some(a) and right.get(label) is some(b) and a.overlaps(b)
}

// Whether a match is on just the labels on which its sides can agree. With one more it would find
// nothing, and with one fewer it would pair series that don't belong together.
pub spec fn Matching.lines_up(self, left: Labels, right: Labels) -> Bool {
  every label: Text {
    can_agree(left, right, label) == match self {
      :all_labels => left.has(label) or right.has(label)
      :on(shared) | :group_left(shared, _) | :group_right(shared, _) => shared.has(label)
    }
  }
}

// Paired series have each label that just one side has, and each that the sides agree on. They have
// the rest too, if a side has many series or a label of its own.
pub spec fn is_in_pair(left: Labels, right: Labels, label: Text) -> Bool {
  if not (left.has(label) and right.has(label)) { return left.has(label) or right.has(label) }
  if has_many(left, right) or has_many(right, left) { return true }
  if not is_within(left, right) or not is_within(right, left) { return true }
  can_agree(left, right, label)
}

// A pair has the labels of the side with many series, or else of the first with a label of its own.
pub spec fn has_labels_of_right(left: Labels, right: Labels) -> Bool {
  not has_many(left, right)
    and (has_many(right, left) or is_within(left, right) and not is_within(right, left))
}

spec fn is_within(side: Labels, other: Labels) -> Bool {
  every label, _ in side { other.has(label) }
}

spec fn has_many(side: Labels, other: Labels) -> Bool {
  any label, values in side {
    not can_agree(side, other, label) and not (values is :only(listed) and listed.size == 1)
  }
}

pub proof fn alike_sides_agree(left: Labels, right: Labels, label: Text) {
  require each_has_a_value(left), identical(left.get(label), right.get(label))
  claim can_agree(left, right, label) == left.has(label)
}
