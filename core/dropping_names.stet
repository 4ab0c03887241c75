// The server tells series apart by their metric's name too. So a series that an `or` takes now from
// one side and now from the other would be drawn as two lines, unless the names are dropped.

import ./filters { Labels, intersected }
import ./matching { Matching }
import ./meaning { has_or }
import ./tree { Expr, Operator, Selector }

// The metric names that an expression's series could have. "" stands for no name.
type Names = no_series | just(Text) | several

// Drops the names, by multiplying by 1, if the series could differ in them. This is only done to a
// finished query, so the rule on copies never takes it for a step.
pub fn with_one_name(expr: Frozen<Expr>, labels: Labels) -> Frozen<Expr> {
  claim is_same_but_for_names(result, expr)

  if names_in(expr, labels) is :several {
    Frozen.of(:with_number(expr, :multiply, 1.0))
  } else {
    expr
  }
}

pub spec fn is_same_but_for_names(after: Frozen<Expr>, before: Frozen<Expr>) -> Bool {
  identical(after, before)
    or has_or(before)
      and after is :with_number(inner, :multiply, factor)
      and identical(inner, before)
      and identical(factor, 1.0)
}

// Only the series whose labels have the `wanted` values count, since no others reach the result.
fn names_in(expr: Expr, wanted: Labels) -> Names {
  claim if result is :several { has_or(expr) }

  match expr {
    :select(selector) => name_of(selector, wanted)
    :change(_, selector, _) => name_of(selector, wanted).dropped()
    :with_number(inner, :compare(_), _) | :set(inner, :except_where, _, _) =>
      names_in(inner, wanted)
    :aggregate(_, _, inner) | :percentile(_, inner) => names_in(inner, wanted).dropped()
    :with_number(inner, _, _) | :complement(inner) => names_in(inner, wanted).dropped()
    :ranked(_, inner, later) => names_in(inner, intersected(copy wanted, later.labels))
    :binary(left, operator, matching, right) => names_of_pair(
      names_in(left, wanted.filter((label, _) => matching.keeps_left(label))),
      operator,
      matching,
      names_in(right, wanted.filter((label, _) => matching.keeps_right(label))),
    )
    :set(left, :only_where, matching, right) => {
      partners = names_in(right, wanted.filter((label, _) => matching.is_on(label)))
      if partners is :no_series { :no_series } else { names_in(left, wanted) }
    }
    :set(left, :or_else | :or_zero, _, right) =>
      names_in(left, wanted).union(names_in(right, wanted))
  }
}

fn name_of(selector: Selector, wanted: Labels) -> Names {
  is_ruled_out = selector.filters.labels.any((label, values) => {
    values.is_empty()
      or wanted.get(label) is some(others) and values.intersection(others).is_empty()
  })

  if is_ruled_out { :no_series } else { :just(selector.name) }
}

// A comparison keeps the name of the side whose labels it keeps, and arithmetic keeps none.
fn names_of_pair(left: Names, operator: Operator, matching: Matching, right: Names) -> Names {
  if left is :no_series or right is :no_series { return :no_series }
  match (operator, matching) {
    (:compare(_), :all_labels | :group_left(_, _)) => left
    (:compare(_), :group_right(_, _)) => right
    else => :just("")
  }
}

fn Names.dropped(self) -> Names {
  if self is :no_series { :no_series } else { :just("") }
}

fn Names.union(self, other: Names) -> Names {
  if self is :no_series { return other }
  if other is :no_series or other == self { self } else { :several }
}
