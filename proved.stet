// Rules about several calls in a row, as a caller sees them.

import ./promql { Query }

// The rate is written inside the sum, and yet just the labels that the sum was given are left.
pub proof fn a_rate_keeps_the_labels_of_its_sum(counter: Query, labels: [Text], window: Duration) {
  claim if counter.sum_by(labels) returns total
      and total.rate(window) returns rates
      and rates.build() returns built {
    every label: Text { built.labels.has(label) == labels.has(label) }
  }
}

// The sum that's written keeps "le" too, and the percentile drops it again.
pub proof fn a_percentile_keeps_the_labels_of_its_sum(
  histogram: Query,
  labels: [Text],
  rank: F64,
  window: Duration,
) {
  claim if histogram.sum_by(labels) returns total
      and total.percentile(rank, window) returns estimates
      and estimates.build() returns built {
    every label: Text { built.labels.has(label) == labels.has(label) }
  }
}
