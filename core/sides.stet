// Compares the filters on the two sides of a pair, to refuse one that would mislead.

part of promql

// A regular expression isn't evaluated, so it can't be known to agree with another filter.
fn Query.check_patterns(self, other: Query) fails Problem {
  proved require @body is :value(_), other.body is :value(_)
  claim fails == @rests_on_pattern(other)

  for label, _ in @labels {
    left = @has_own_pattern(other, label)
    right = other.has_own_pattern(self, label)
    is_in_doubt = left and right
      or left and other.has_own_list(self, label)
      or right and @has_own_list(other, label)
    if is_in_doubt and is_shared(@labels, other.labels, label) { fail :rests_on_pattern(label) }
  }
}

fn Query.has_own_pattern(self, other: Query, label: Text) -> Bool {
  claim if @body is :value(_) and other.body is :value(_) {
    result == @has_pattern_beyond(other, label)
  }

  @patterns.any(pattern => pattern.label == label and not other.patterns.has(pattern))
}

fn Query.has_own_list(self, other: Query, label: Text) -> Bool {
  @labels.get(label) is some(:only(_)) and @labels.get(label) != other.labels.get(label)
}
