// What each call is asked to build, for the claims of promql.stet.

part of promql

// Whether this is `left` and `right` joined by an operator, with the labels that README.md's table
// gives. Its series are paired by just the labels on which the sides can agree.
spec fn Query.is_pairing(self, left: Query, operator: Operator, right: Query) -> Bool {
  @body is :value(expr)
    and expr is :binary(a, written, clause, b)
    and written == operator
    and left.has_tree(a)
    and right.has_tree(b)
    and clause.lines_up(left.labels, right.labels)
    and every label: Text {
      @labels.has(label) == is_in_pair(left.labels, right.labels, label)
    }
}

spec fn Query.has_tree(self, expr: Frozen<Expr>) -> Bool {
  @body is :value(own) and identical(own, expr)
}

spec fn Query.has_just(self, names: [Text]) -> Bool {
  every label: Text { @labels.has(label) == names.has(label) }
}

spec fn Query.has_labels_of(self, other: Query) -> Bool {
  every label: Text { @labels.has(label) == other.labels.has(label) }
}

spec fn Query.has_all(self, names: [Text]) -> Bool {
  every name in names { @labels.has(name) }
}

// Whether this aggregates `inner`. The sum of a counter or a histogram is only noted, until its
// rate is taken.
spec fn Query.is_aggregate(self, aggregation: Aggregation, inner: Query) -> Bool {
  match (@body, inner.body) {
    (:raw(summed), :raw(raw)) =>
      aggregation == :sum and summed.is_summed and identical(summed.selector, raw.selector)
    (:value(expr), :value(_)) =>
      expr is :aggregate(written, _, operand) and written == aggregation and inner.has_tree(operand)
    else => false
  }
}

spec fn Query.is_with_number(self, inner: Query, operator: Operator, number: F64) -> Bool {
  @has_labels_of(inner)
    and @body is :value(expr)
    and expr is :with_number(operand, written, written_number)
    and inner.has_tree(operand)
    and written == operator
    and identical(written_number, number)
}

spec fn Query.is_complement(self, inner: Query) -> Bool {
  @has_labels_of(inner)
    and @body is :value(expr)
    and expr is :complement(operand)
    and inner.has_tree(operand)
}
