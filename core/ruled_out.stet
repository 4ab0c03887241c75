// Finds the filters that would leave a query no series, so that they can be refused.

import ./filters { Filter, Values, are_filters_of, filters_of }
import ./meaning { has_ranking, matches_safely, needs_no_value, survives }
import ./problems { Problem }
import ./pushdown { filtered }
import ./pushdown_proofs { is_pushed_down, picks_out_results, pushing_down_picks_out }
import ./results {
  Database, Server, can_return, keeps_passing, passes_all, passing, results, returns_nothing,
}
import ./tree { Expr }
import ./values { are_values_of, values_after }

// Whether each series that an expression could return needs a metric that has been left no value.
// allow(may-not-terminate): filters leave a ranking's operand as deep as it was.
pub fn is_ruled_out(expr: Expr) -> Bool fails Problem {
  claim if matches_safely(expr) { succeeds }
  claim if succeeds and not has_ranking(expr) { result == needs_no_value(expr) }
  claim if succeeds and needs_no_value(expr) { result }
  claim if succeeds and matches_safely(expr) and result { returns_nothing(expr) }

  match expr {
    :select(selector) | :change(_, selector, _) =>
      selector.filters.labels.any((_, values) => values.is_empty())
    :aggregate(_, _, inner) | :percentile(_, inner) => is_ruled_out(inner)
    :with_number(inner, _, _) | :complement(inner) => is_ruled_out(inner)
    // A ranking has no series that passes its later filters if its operand has none.
    :ranked(_, inner, later) => {
      filters = filters_of(later.labels)
      passed = filtered_by_each(inner, filters)
      proof {
        if matches_safely(expr) and returns_nothing(passed) {
          nothing_to_rank(expr, passed, filters)
        }
      }

      is_ruled_out(passed)
    }
    :binary(left, _, _, right) => is_ruled_out(left) or is_ruled_out(right)
    :set(left, operator, _, right) => match operator {
      :only_where => is_ruled_out(left) or is_ruled_out(right)
      :except_where => is_ruled_out(left)
      :or_else | :or_zero => is_ruled_out(left) and is_ruled_out(right)
    }
  }
}

fn filtered_by_each(expr: Frozen<Expr>, filters: [Filter]) -> Frozen<Expr> fails Problem {
  decreases filters.size
  claim if succeeds and needs_no_value(expr) { needs_no_value(result) }
  claim if matches_safely(expr) and every filter in filters { survives(expr, filter.label) } {
    succeeds and matches_safely(result) and keeps_passing(result, expr, filters)
  }

  filter = filters.first() else return expr
  fewer = filtered(expr, filter, :sources)
  proof {
    if matches_safely(expr) and survives(expr, filter.label) {
      pushing_down_picks_out(fewer, expr, filter)
    }
  }

  // allow(deep-input): there's one filter for each label.
  filtered_by_each(fewer, filters[1..])
}

// Fails if a filter on the inputs would take the last value that the sides of a match have in
// common, at any depth, since the match would then find nothing. The same goes for a ranking and
// its later filters.
pub fn check_matches_keep_a_value(expr: Expr, filter: Filter) fails Problem {
  _ = values_unless_emptied(expr, filter)
}

// Makes that check, and returns the values of the filter's label for the step above.
fn values_unless_emptied(expr: Expr, filter: Filter) -> Values? fails Problem {
  claim if succeeds and matches_safely(expr) { are_values_of(result, expr, filter.label) }

  label = filter.label
  values = match expr {
    :select(_) | :change(_, _, _) => values_after(expr, label, none, none)
    :aggregate(_, _, inner) | :percentile(_, inner) | :ranked(_, inner, _) =>
      values_after(expr, label, values_unless_emptied(inner, filter), none)
    :with_number(inner, _, _) | :complement(inner) => return values_unless_emptied(inner, filter)
    :binary(left, _, _, right) | :set(left, _, _, right) => values_after(
      expr,
      label,
      values_unless_emptied(left, filter),
      values_unless_emptied(right, filter),
    )
  }

  if needs_agreement(expr, label) and values is some(common) and not common.is_empty() {
    if common.intersection(filter.values()).is_empty() { fail :contradictory_filters(label) }
  }

  values
}

// Whether a step only returns series whose value of a label suits both of its sides.
fn needs_agreement(step: Expr, label: Text) -> Bool {
  match step {
    :binary(_, _, matching, _) | :set(_, :only_where, matching, _) => matching.is_on(label)
    :ranked(_, _, _) => true
    else => false
  }
}

proof fn nothing_to_rank(expr: Expr, passed: Expr, filters: [Filter]) {
  require expr is :ranked(_, inner, later)
    and are_filters_of(filters, later.labels)
    and keeps_passing(passed, inner, filters)
  require returns_nothing(passed)
  claim returns_nothing(expr)

  :ranked(_, inner, later) = expr else return
  prove every data: Database, server: Server { results(expr, data.stored, server).size == 0 } by {
    prove results(passed, data.stored, server).size == 0
    prove every series in results(inner, data.stored, server) {
      not passes_all(series.labels, later, server)
    }
  }
}

pub proof fn ruling_out_loses_nothing(after: Expr, before: Expr, filter: Filter) {
  require is_pushed_down(after, before, filter, :sources), returns_nothing(after)
  require matches_safely(before), survives(before, filter.label)
  claim not can_return(before, filter)

  prove every data: Database, server: Server {
    passing(results(before, data.stored, server), filter, server).size == 0
  } by {
    picks_out_results(after, before, filter, data.stored, server)
  }
}
