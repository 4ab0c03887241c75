// What Prometheus does with a tree, for the package's claims. These follow PromQL's documentation,
// and call none of the code that builds a tree.

import ./tree { Expr }

// Whether the series that an expression returns have a label.
pub spec fn survives(expr: Expr, label: Text) -> Bool {
  match expr {
    :select(selector) | :change(_, selector, _) => selector.labels.has(label)
    :aggregate(_, kept, inner) => kept.has(label) and survives(inner, label)
    :percentile(_, buckets) => label != "le" and survives(buckets, label)
    :with_number(inner, _, _) | :complement(inner) => survives(inner, label)
    :binary(left, _, matching, right) => match matching {
      :all_labels | :group_left(_) => survives(left, label)
      :on(shared) => shared.has(label) and survives(left, label)
      :group_right(_) => survives(right, label)
    }
  }
}

// Whether each metric that isn't a gauge is directly inside a rate or an increase, so that no sum
// can come between them.
pub spec fn takes_rates_first(expr: Expr) -> Bool {
  match expr {
    :select(selector) => selector.kind == :gauge
    :change(_, selector, _) => selector.kind == :counter
    :aggregate(_, _, inner) | :percentile(_, inner) => takes_rates_first(inner)
    :with_number(inner, _, _) | :complement(inner) => takes_rates_first(inner)
    :binary(left, _, _, right) => takes_rates_first(left) and takes_rates_first(right)
  }
}
