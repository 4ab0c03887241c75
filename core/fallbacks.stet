// A query's filters are kept label by label, which loses something at an `or_else`: api's pod a or
// else web's pod d allows both jobs and both pods, though neither side asks for api's pod d.

import ./filters { permits }
import ./meaning { may_have }
import ./results { Database, Filtered, Label, Server, results, value_of }
import ./tree { Expr }

// Whether an expression's lists allow a series' values of these labels together. After an
// `or_else`, one side has to allow them all.
pub spec fn asks_for(expr: Expr, names: [Text], labels: [Label]) -> Bool {
  match expr {
    // An earlier `or_zero` has zeros for any combination, and had to answer for them itself.
    :select(_) | :change(_, _, _) | :set(_, :or_zero, _, _) => every name in names {
      may_have(expr, name, value_of(labels, name))
    }
    :aggregate(_, _, inner) | :percentile(_, inner) => asks_for(inner, names, labels)
    :with_number(inner, _, _) | :complement(inner) => asks_for(inner, names, labels)
    :ranked(_, inner, later) => asks_for(inner, names, labels)
      and every name in names { permits(later.labels, name, value_of(labels, name)) }
    :binary(left, _, matching, right) => asks_for(
      left,
      names.filter(name => matching.keeps_left(name)),
      labels,
    ) and asks_for(right, names.filter(name => matching.keeps_right(name)), labels)
    :set(left, :only_where, matching, right) => asks_for(left, names, labels)
      and asks_for(right, names.filter(name => matching.is_on(name)), labels)
    :set(left, :except_where, _, _) => asks_for(left, names, labels)
    :set(left, :or_else, _, right) =>
      asks_for(left, names, labels) or asks_for(right, names, labels)
  }
}

// Whether, on any data, each series that `after` has beyond those of `before` is one that `before`
// asks for.
pub spec fn adds_what_is_asked_for(after: Expr, before: Filtered) -> Bool {
  opaque

  every data: Database, server: Server {
    all = results(after, data.stored, server)
    count = results(before.expr, data.stored, server).size
    count <= all.size
      and every added in all[count..] { asks_for(before.expr, before.labels.keys(), added.labels) }
  }
}
