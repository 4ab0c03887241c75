// Compares the filters on the two sides of a call, to refuse one that would mislead.

part of promql

fn Query.match_with(self, other: Query) -> Matching fails Problem {
  proved require @body is :value(_), other.body is :value(_)

  pairing = matching.derive(@filters.labels, other.filters.labels)
  @check_copies(other, pairing)
  @check_patterns(other)
  pairing
}

// If the sides are the same query and are matched on all of their labels, each series meets itself.
// The filters are compared first, since that doesn't depend on how long the sides are.
fn Query.check_copies(self, other: Query, pairing: Matching) fails Problem {
  proved require @body is :value(_), other.body is :value(_)
  claim fails == (pairing is :all_labels and @is_refiltered(other))

  if pairing is not :all_labels { return }
  label = @label_names().first_where(label => @differs_on(other, label)) else return
  if is_same_query(@value(), other.value()) { fail :paired_with_itself(label) }
}

fn Query.differs_on(self, other: Query, label: Text) -> Bool {
  @filters.labels.get(label) != other.filters.labels.get(label)
    or @has_own_pattern(other, label)
    or other.has_own_pattern(self, label)
}

// A regular expression isn't evaluated, so it can't be known to agree with another filter.
fn Query.check_patterns(self, other: Query) fails Problem {
  proved require @body is :value(_), other.body is :value(_)
  claim fails == @rests_on_pattern(other)

  for label, _ in @filters.labels {
    left = @has_own_pattern(other, label)
    right = other.has_own_pattern(self, label)
    is_in_doubt = left and right
      or left and other.has_own_list(self, label)
      or right and @has_own_list(other, label)
    if is_in_doubt and is_shared(@filters.labels, other.filters.labels, label) {
      fail :rests_on_pattern(label)
    }
  }
}

fn Query.has_own_pattern(self, other: Query, label: Text) -> Bool {
  claim if @body is :value(_) and other.body is :value(_) {
    result == @has_pattern_beyond(other, label)
  }

  @filters.patterns.any(
    pattern => pattern.label == label and not other.filters.patterns.has(pattern)
  )
}

fn Query.has_own_list(self, other: Query, label: Text) -> Bool {
  @filters.labels.get(label) is some(:only(_))
    and @filters.labels.get(label) != other.filters.labels.get(label)
}

fn Query.check_labels_in(self, other: Query) fails Problem {
  claim succeeds == every label: Text {
    if @filters.labels.has(label) { other.filters.labels.has(label) }
  }

  for label, _ in @filters.labels {
    if not other.filters.labels.has(label) { fail :one_sided_label(label) }
  }
}

// A pair would leave such a label out of its match, and so let one job's series decide another's.
fn Query.check_agreement(self, other: Query) fails Problem {
  claim succeeds == @can_agree_with(other)

  if @label_at_odds(other) is some(label) { fail :contradictory_filters(label) }
}

// The first label that both sides have and can't agree on.
fn Query.label_at_odds(self, other: Query) -> Text? {
  claim (result is none) == @can_agree_with(other)

  for label, _ in @filters.labels {
    if other.filters.labels.has(label)
        and not is_shared(@filters.labels, other.filters.labels, label) {
      return label
    }
  }

  none
}

fn Query.check_patterns_in(self, other: Query) fails Problem {
  claim succeeds == every pattern: Filter {
    if @filters.patterns.has(pattern) { other.filters.patterns.has(pattern) }
  }

  for pattern in @filters.patterns {
    if not other.filters.patterns.has(pattern) { fail :different_patterns(pattern.label) }
  }
}
