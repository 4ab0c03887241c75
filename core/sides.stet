// Checks the two sides of a call, to refuse one that would mislead. The first four functions have
// each call's checks, in the order in which it makes them.

part of promql

// For arithmetic and comparisons.
fn Query.match_for_pair(self, operator: Operator, other: Query) -> Matching fails Problem {
  proved require @body is :value(_), other.body is :value(_)

  pairing = @match_with(other)

  // A comparison shows this side's values, so they'd be under a name that isn't theirs.
  if operator is :compare(_) and pairing is :group_right(_, _) {
    if @label_at_odds(other) is some(label) { fail :label_from_right(label) }
  }

  pairing
}

// For `only_where` and `except_where`.
fn Query.match_for_partners(self, other: Query) -> Matching fails Problem {
  proved require @body is :value(_), other.body is :value(_)

  @check_agreement(other)
  @match_with(other)
}

fn Query.check_or_else(self, other: Query) fails Problem {
  if @unit != other.unit { fail :different_units(@unit, other.unit) }
  other.check_has_labels_of(self)
  @check_has_labels_of(other)
  other.check_has_patterns_of(self)
  @check_has_patterns_of(other)
}

// The zeros are always matched on this side's labels, so there's no clause to work out, and no risk
// of many with many. They can't be from a copy or rest on a regular expression, as in a pair.
fn Query.check_or_zero(self, other: Query) fails Problem {
  proved require @body is :value(_), other.body is :value(_)

  other.check_has_labels_of(self)
  @check_agreement(other)
  if other.filters.labels.all((label, _) => @filters.labels.has(label)) { @check_not_copies(other) }
  @check_no_match_on_pattern(other)
  check_crossed_sides(@value(), @label_names())
}

fn Query.match_with(self, other: Query) -> Matching fails Problem {
  proved require @body is :value(_), other.body is :value(_)

  pairing = matching.derive(@filters.labels, other.filters.labels)
  if pairing is :all_labels { @check_not_copies(other) }
  @check_no_match_on_pattern(other)
  pairing
}

// For sides that are matched on all of their labels, where each series of a copy would meet itself.
// The filters are compared first, since that doesn't depend on how long the sides are. A later
// `filter_inputs` can still make them copies, which `check_no_copies_within` finds.
fn Query.check_not_copies(self, other: Query) fails Problem {
  proved require @body is :value(_), other.body is :value(_), @has_labels_of(other)
  claim fails == @is_refiltered(other)

  for label, _ in @filters.labels {
    if not differ_on(@filters, other.filters, label) { continue }
    if is_same_query(@value(), other.value()) { fail :paired_with_itself(label) }
    return
  }
}

// A regular expression isn't evaluated, so it can't be known to agree with another filter.
fn Query.check_no_match_on_pattern(self, other: Query) fails Problem {
  proved require @body is :value(_), other.body is :value(_)
  claim fails == @rests_on_pattern(other)

  for label, _ in @filters.labels {
    left = @has_own_pattern(other, label)
    right = other.has_own_pattern(self, label)
    is_in_doubt = left and right
      or left and other.has_own_list(self, label)
      or right and @has_own_list(other, label)
    if is_in_doubt and is_shared(@filters.labels, other.filters.labels, label) {
      fail :rests_on_pattern(label)
    }
  }
}

fn Query.has_own_pattern(self, other: Query, label: Text) -> Bool {
  claim if @body is :value(_) and other.body is :value(_) {
    result == @has_pattern_beyond(other, label)
  }

  @filters.patterns.any(
    pattern => pattern.label == label and not other.filters.patterns.has(pattern)
  )
}

fn Query.has_own_list(self, other: Query, label: Text) -> Bool {
  @filters.labels.get(label) is some(:only(_))
    and @filters.labels.get(label) != other.filters.labels.get(label)
}

// A pair would leave such a label out of its match, and so let one job's series decide another's.
fn Query.check_agreement(self, other: Query) fails Problem {
  claim succeeds == @can_agree_on_common_labels(other)

  if @label_at_odds(other) is some(label) { fail :contradictory_filters(label) }
}

// The first label that both sides have and can't agree on.
fn Query.label_at_odds(self, other: Query) -> Text? {
  claim (result is none) == @can_agree_on_common_labels(other)

  for label, _ in @filters.labels {
    if other.filters.labels.has(label)
        and not is_shared(@filters.labels, other.filters.labels, label) {
      return label
    }
  }

  none
}

fn Query.check_has_labels_of(self, other: Query) fails Problem {
  claim succeeds == @has_every_label_of(other)

  for label, _ in other.filters.labels {
    if not @filters.labels.has(label) { fail :one_sided_label(label) }
  }
}

// An `or_else` has one list of regular expressions, which has to hold for either side's series.
fn Query.check_has_patterns_of(self, other: Query) fails Problem {
  claim succeeds == every pattern: Filter {
    if other.filters.patterns.has(pattern) { @filters.patterns.has(pattern) }
  }

  for pattern in other.filters.patterns {
    if not @filters.patterns.has(pattern) { fail :different_patterns(pattern.label) }
  }
}
