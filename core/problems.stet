// The reasons why a declaration or an operation is refused.

import ./units { Unit }
import ./valid_names { complaint }

pub type Problem =
  | invalid_name(Text)
  | unknown_label(Text)
  | contradictory_filters(Text)
  | needs_rate(Text)
  | not_a_counter
  | invalid_window(Duration)
  | many_to_many(List<Text>, List<Text>)  // The labels that vary on just the left, and the right.
  | paired_with_itself(Text)
  | rests_on_pattern(Text)
  | label_from_right(Text)
  | one_sided_label(Text)
  | different_patterns(Text)
  | crossed_sides(Text, Text)
  | different_units(Unit, Unit)
  | not_a_ratio(Unit)
  | not_finite
  | not_a_histogram
  | needs_statistic(Text)
  | bucket_label_declared
  | bucket_suffix_declared(Text)
  | invalid_percentile
  | percentiles_added
  | invalid_count(Int)

pub Problem is Shown {
  fn text(self) -> Text {
    match self {
      :invalid_name(name) | :unknown_label(name) if complaint(name) is some(text) => text
      :invalid_name(name) => "\"{name}\" can't be the name of this metric or one of its labels"
      :unknown_label(label) =>
        "the label \"{label}\" has been dropped, or one of the query's metrics doesn't declare it"
      :contradictory_filters(label) => "no value of \"{label}\" passes all of its filters"
      :needs_rate(name) => "{name} is a counter, so take its rate or its increase first"
      :not_a_counter => "only a counter, or a sum of one, has a rate or an increase"
      :invalid_window(window) =>
        "a window is whole milliseconds, from 1ms to 292y, and not {window}"
      :many_to_many(left, right) =>
        "this could pair many series with many: aggregate away or filter to one value either "
          + "{left.join(", ")} on the left or {right.join(", ")} on the right"
      :paired_with_itself(label) =>
        "the sides are the same query with different filters on \"{label}\", so a series could "
          + "only meet itself: sum it away first"
      :rests_on_pattern(label) =>
        "the match on \"{label}\" rests on a regular expression and may find nothing, "
          + "so filter both sides alike or sum it away"
      :label_from_right(label) =>
        "the sides can't agree on \"{label}\", so the left's values would be shown under the "
          + "right's name: turn the comparison round, or aggregate the label away"
      :one_sided_label(label) => "only one side has the label \"{label}\", so sum it away first"
      :different_patterns(label) =>
        "the sides have different regular expressions on \"{label}\", which aren't evaluated, "
          + "so filter both sides alike or list the values"
      :crossed_sides(a, b) =>
        "each side of an or_else allows a value of \"{a}\" or \"{b}\" that the other doesn't, so a "
          + "zero could stand for a series that neither asks for: fill in each side's zeros first"
      :different_units(left, right) => "{left} and {right} can't be added, subtracted or compared"
      :not_a_ratio(unit) => "this needs a ratio, and not {unit}"
      :not_finite => "a number in a query has to be finite"
      :not_a_histogram => "this needs a histogram, or a sum of one"
      :needs_statistic(name) =>
        "{name} is a histogram, so take a percentile, its mean or its observations first"
      :bucket_label_declared => "declare a histogram without the label le or the suffix _bucket"
      :bucket_suffix_declared(name) =>
        "leave the suffix _bucket out of {name}, since it's added for you"
      :invalid_percentile => "a percentile is from 0 to 100"
      :percentiles_added =>
        "a sum or an average of percentiles isn't a percentile, so sum the histogram first"
      :invalid_count(count) =>
        "the number of series to keep is from 1 to 1,000,000, and not {count}"
    }
  }
}
