// A limit on `or_zero`, which would fill in the wrong series after some uses of `or_else`.
//
// A query's filters are kept label by label, which loses something at an `or_else`: api's pod a or
// else web's pod d allows both jobs and both pods, though neither side asks for api's pod d.

import ./filters { Values, exceeds, has_more, permits }
import ./meaning { describes, matches_safely, may_have }
import ./problems { Problem }
import ./results {
  Database, Filtered, Label, Series, Server, fills_gaps, only_fills_gaps, results, value_of,
}
import ./tree { Expr }
import ./values { are_values_of, values_after }

// Fails if an expression takes the filters on two of these labels from an `or_else` whose sides
// cross: one allows more of the first label, and the other more of the second.
pub fn check_crossed_sides(expr: Expr, names: [Text]) fails Problem {
  claim if matches_safely(expr) { fails == crosses(expr, names) }

  _ = values_unless_crossed(expr, names, [])
}

// Makes that check, and returns the values of each label that an `or_else` further up wants. So a
// chain of fallbacks is only read once, and no values are worked out above the first.
fn values_unless_crossed(expr: Expr, names: [Text], wanted: [Text]) -> List<Values?> fails Problem {
  proved require wanted.is_empty() or every name in names { wanted.has(name) }
  claim if matches_safely(expr) { fails == crosses(expr, names) }
  claim if succeeds { result.size == wanted.size }
  claim if succeeds and matches_safely(expr) {
    every at, label in wanted { are_values_of(result[at], expr, label) }
  }

  if names.size < 2 and wanted.is_empty() { return [] }
  match expr {
    :select(_) | :change(_, _, _) => wanted.map(label => values_after(expr, label, none, none))
    :with_number(inner, _, _) | :complement(inner) | :set(inner, :except_where, _, _) =>
      values_unless_crossed(inner, names, wanted)
    :aggregate(_, _, inner) | :percentile(_, inner) | :ranked(_, inner, _) =>
      each_after(expr, wanted, values_unless_crossed(inner, names, wanted), [])
    :binary(left, _, matching, right) => each_after(
      expr,
      wanted,
      values_unless_crossed(left, names.filter(name => matching.keeps_left(name)), wanted),
      values_unless_crossed(right, names.filter(name => matching.keeps_right(name)), wanted),
    )
    :set(left, :only_where, matching, right) => each_after(
      expr,
      wanted,
      values_unless_crossed(left, names, wanted),
      values_unless_crossed(right, names.filter(name => matching.is_on(name)), wanted),
    )
    // An earlier `or_zero` checked its own first query, and no filter can make two sides cross.
    :set(left, :or_zero, _, right) => each_after(
      expr,
      wanted,
      values_unless_crossed(left, [], wanted),
      values_unless_crossed(right, [], wanted),
    )
    :set(left, :or_else, _, right) => {
      needed = if wanted.is_empty() { names } else { wanted }
      first = values_unless_crossed(left, names, needed)
      second = values_unless_crossed(right, names, needed)
      check_sides(first, second, needed, names)
      if wanted.is_empty() { [] } else { each_after(expr, wanted, first, second) }
    }
  }
}

// Turns the left operand's values of each label into the step's. A step with one operand has no
// `right`.
fn each_after(
  step: Expr,
  labels: [Text],
  take left: List<Values?>,
  take right: List<Values?>,
) -> List<Values?> {
  proved require left.size == labels.size
  claim result.size == labels.size
  claim every at, label in labels {
    identical(result[at], values_after(step, label, (old left)[at], (old right).get(at) else none))
  }

  for at, label in labels {
    theirs = if at < right.size { right[at].take() } else { none }
    left[at] = values_after(step, label, left[at].take(), theirs)
  }

  left
}

// The sides have the values of each of `labels`, of which only `names` are checked.
fn check_sides(left: [Values?], right: [Values?], labels: [Text], names: [Text]) fails Problem {
  proved require left.size == labels.size, right.size == labels.size
  claim fails == any i, a in labels, j, b in labels {
    a != b
      and names.has(a)
      and names.has(b)
      and has_more(left[i], right[i])
      and has_more(right[j], left[j])
  }

  wider_on_right = wider(right, left, labels, names)
  for at, a in labels {
    b = wider_on_right.first_where(name => name != a) else continue
    if exceeds(left[at], right[at]) and names.has(a) { fail :crossed_sides(min(a, b), max(a, b)) }
  }
}

// Those of `names` of which one side allows a value that the other doesn't.
fn wider(side: [Values?], other: [Values?], labels: [Text], names: [Text]) -> List<Text> {
  proved require side.size == labels.size, other.size == labels.size
  claim every name: Text {
    result.has(name)
      == (names.has(name)
        and any at, label in labels { label == name and has_more(side[at], other[at]) })
  }

  var found = List<Text>()
  for at, label in labels {
    if exceeds(side[at], other[at]) and names.has(label) { found.push(label) }
  }

  found
}

// The rule, in terms of the values that some data could give each side.
pub spec fn crosses(expr: Expr, names: [Text]) -> Bool {
  claim if result { names.size >= 2 }

  match expr {
    :select(_) | :change(_, _, _) | :set(_, :or_zero, _, _) => false
    :aggregate(_, _, inner) | :percentile(_, inner) | :ranked(_, inner, _) => crosses(inner, names)
    :with_number(inner, _, _) | :complement(inner) | :set(inner, :except_where, _, _) =>
      crosses(inner, names)
    :binary(left, _, matching, right) => crosses(
      left,
      names.filter(name => matching.keeps_left(name)),
    ) or crosses(right, names.filter(name => matching.keeps_right(name)))
    :set(left, :only_where, matching, right) =>
      crosses(left, names) or crosses(right, names.filter(name => matching.is_on(name)))
    :set(left, :or_else, _, right) => crosses(left, names)
      or crosses(right, names)
      or any a in names, b in names {
        a != b and allows_more(left, right, a) and allows_more(right, left, b)
      }
  }
}

spec fn allows_more(side: Expr, other: Expr, label: Text) -> Bool {
  any value: Text {
    may_have(side, label, value) and not may_have(other, label, value)
  }
}

// Whether an expression's lists allow a series' values of these labels together. After an
// `or_else`, one side has to allow them all.
pub spec fn asks_for(expr: Expr, names: [Text], labels: [Label]) -> Bool {
  match expr {
    // An earlier `or_zero` has zeros for any combination, and had to answer for them itself.
    :select(_) | :change(_, _, _) | :set(_, :or_zero, _, _) => every name in names {
      may_have(expr, name, value_of(labels, name))
    }
    :aggregate(_, _, inner) | :percentile(_, inner) => asks_for(inner, names, labels)
    :with_number(inner, _, _) | :complement(inner) => asks_for(inner, names, labels)
    :ranked(_, inner, later) => asks_for(inner, names, labels)
      and every name in names { permits(later.labels, name, value_of(labels, name)) }
    :binary(left, _, matching, right) => asks_for(
      left,
      names.filter(name => matching.keeps_left(name)),
      labels,
    ) and asks_for(right, names.filter(name => matching.keeps_right(name)), labels)
    :set(left, :only_where, matching, right) => asks_for(left, names, labels)
      and asks_for(right, names.filter(name => matching.is_on(name)), labels)
    :set(left, :except_where, _, _) => asks_for(left, names, labels)
    :set(left, :or_else, _, right) =>
      asks_for(left, names, labels) or asks_for(right, names, labels)
  }
}

// Whether, on any data, each series that `after` has beyond those of `before` is one that `before`
// asks for.
pub spec fn adds_what_is_asked_for(after: Expr, before: Filtered) -> Bool {
  opaque

  every data: Database, server: Server {
    count = results(before.expr, data.stored, server).size
    are_asked_for(results(after, data.stored, server), count, before)
  }
}

spec fn are_asked_for(all: [Series], from: Int, query: Filtered) -> Bool {
  opaque

  names = query.filters.labels.keys()
  0 <= from <= all.size and every added in all[from..] {
    if fit_in_memory(names, added.labels) { asks_for(query.expr, names, added.labels) }
  }
}

// A proof's texts can be of any length, and a real one can't.
spec fn fit_in_memory(names: [Text], labels: [Label]) -> Bool {
  every name in names { value_of(labels, name).size <= Size.max_items() }
}

// If no sides cross, nothing is lost by taking the filters label by label.
proof fn each_label_is_enough(expr: Expr, names: [Text], labels: [Label]) {
  require matches_safely(expr), not crosses(expr, names), fit_in_memory(names, labels)
  require every name in names { may_have(expr, name, value_of(labels, name)) }
  claim asks_for(expr, names, labels)

  match expr {
    :select(_) | :change(_, _, _) | :set(_, :or_zero, _, _) => {}
    :aggregate(_, _, inner) | :percentile(_, inner) | :ranked(_, inner, _) =>
      each_label_is_enough(inner, names, labels)
    :with_number(inner, _, _) | :complement(inner) | :set(inner, :except_where, _, _) =>
      each_label_is_enough(inner, names, labels)
    :binary(left, _, matching, right) => {
      each_label_is_enough(left, names.filter(name => matching.keeps_left(name)), labels)
      each_label_is_enough(right, names.filter(name => matching.keeps_right(name)), labels)
    }
    :set(left, :only_where, matching, right) => {
      each_label_is_enough(left, names, labels)
      each_label_is_enough(right, names.filter(name => matching.is_on(name)), labels)
    }
    :set(left, :or_else, _, right) => {
      // If each side lacked one of the values, they'd be of different labels, and the sides would
      // cross.
      if every name in names { may_have(left, name, value_of(labels, name)) } {
        each_label_is_enough(left, names, labels)
      } else {
        each_label_is_enough(right, names, labels)
      }
    }
  }
}

pub proof fn gaps_are_asked_for(after: Expr, first: Filtered) {
  require only_fills_gaps(after, first), describes(first.filters.labels, first.expr)
  require matches_safely(first.expr), not crosses(first.expr, first.filters.labels.keys())
  claim adds_what_is_asked_for(after, first)

  prove every data: Database, server: Server {
    count = results(first.expr, data.stored, server).size
    are_asked_for(results(after, data.stored, server), count, first)
  } by {
    spec real = results(first.expr, data.stored, server)
    obeying_is_enough(results(after, data.stored, server), real, first, server)
  }
}

proof fn obeying_is_enough(all: [Series], real: [Series], first: Filtered, server: Server) {
  spec names = first.filters.labels.keys()

  require fills_gaps(all, real, first, server), describes(first.filters.labels, first.expr)
  require matches_safely(first.expr), not crosses(first.expr, names)

  claim are_asked_for(all, real.size, first)

  prove every added in all[real.size..] {
    if fit_in_memory(names, added.labels) { asks_for(first.expr, names, added.labels) }
  } by {
    if fit_in_memory(names, added.labels) { each_label_is_enough(first.expr, names, added.labels) }
  }
}
