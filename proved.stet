// Rules about the package's calls, as a caller sees them.

import ./core/results { Server, accepts }
import ./promql { Query, equals, matches, none_of, not_equals, not_matches, one_of }

// The rate is written inside the sum, and yet just the labels that the sum was given are left.
pub proof fn a_rate_keeps_the_labels_of_its_sum(counter: Query, labels: [Text], window: Duration) {
  claim if counter.sum_by(labels) returns total
      and total.rate(window) returns rates
      and rates.build() returns built {
    every label: Text { built.labels.has(label) == labels.has(label) }
  }
}

// The sum that's written keeps "le" too, and the percentile drops it again.
pub proof fn a_percentile_keeps_the_labels_of_its_sum(
  histogram: Query,
  labels: [Text],
  rank: F64,
  window: Duration,
) {
  claim if histogram.sum_by(labels) returns total
      and total.percentile(rank, window) returns estimates
      and estimates.build() returns built {
    every label: Text { built.labels.has(label) == labels.has(label) }
  }
}

pub proof fn filters_accept_what_they_say(
  label: Str,
  values: [Text],
  text: Text,
  value: Text,
  server: Server,
) {
  claim equals(label, text).label == label and not_equals(label, text).label == label
  claim one_of(label, values).label == label and none_of(label, values).label == label
  claim matches(label, text).label == label and not_matches(label, text).label == label
  claim accepts(equals(label, text), value, server) == (value == text)
  claim accepts(not_equals(label, text), value, server) == (value != text)
  claim accepts(one_of(label, values), value, server) == values.has(value)
  claim accepts(none_of(label, values), value, server) == not values.has(value)
  claim accepts(matches(label, text), value, server) == server.regex_matches.has((text, value))
  claim accepts(not_matches(label, text), value, server)
    == not server.regex_matches.has((text, value))
}

// The other claims name the same constants as the code does, so these say what a caller gets.
pub proof fn units_are_as_named(name: Str) {
  claim every other: Text { promql.ratio.power_of(other) == 0 }
  claim promql.seconds.is_just("seconds") and promql.bytes.is_just("bytes")
  claim promql.percent.is_just("percent") and promql.series.is_just("series")
  claim if promql.unit(name) returns own { own.is_named(name) }
}
