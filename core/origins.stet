// PromQL can only filter a metric. So to filter what a ranking kept, its series are matched with
// the metrics that the label comes from, and the filter goes on those. Repeating the ranking's
// whole operand instead would double the text each time, and any ties in it might be settled two
// ways.

import ./tree { Expr, Selector }

// The labels that a selector has a filter on.
pub fn filtered_labels(later: Selector) -> List<Text> {
  later.labels.keys().filter(label => {
    not later.labels[label].is_any() or later.patterns.any(pattern => pattern.label == label)
  })
}

// The metrics that an expression takes a label from, with the filters that `later` has on it.
pub fn origins(expr: Expr, label: Text, later: Selector) -> Frozen<Expr> {
  match expr {
    :select(selector) => Frozen.of(:select(with_filters(selector, label, later)))
    :change(change, selector, window) =>
      Frozen.of(:change(change, with_filters(selector, label, later), window))
    :aggregate(_, _, inner) | :percentile(_, inner) | :ranked(_, inner, _) =>
      origins(inner, label, later)
    :with_number(inner, _, _) | :complement(inner) => origins(inner, label, later)
    :binary(left, _, matching, right) =>
      origins(if matching.keeps_left(label) { left } else { right }, label, later)
    :set(left, :only_where | :except_where, _, _) => origins(left, label, later)
    :set(left, :or_else | :or_zero, _, right) => Frozen.of(
      :set(origins(left, label, later), :or_else, :on([copy label]), origins(right, label, later))
    )
  }
}

fn with_filters(take selector: Selector, label: Text, later: Selector) -> Selector {
  selector.labels[label] = selector.labels[label].intersection(later.labels[label])
  selector.patterns.append(
    later.patterns.filter(pattern => pattern.label == label and not selector.patterns.has(pattern))
  )

  selector
}
