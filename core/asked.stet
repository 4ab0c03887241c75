// What each call is asked to build, for the claims of promql.stet.

part of promql

// Whether this is `left` and `right` joined by an operator, with the labels that README.md's table
// gives. Its series are paired by just the labels on which the sides can agree.
spec fn Query.is_pairing(self, left: Query, operator: Operator, right: Query) -> Bool {
  @body is :value(expr)
    and expr is :binary(a, written, clause, b)
    and written == operator
    and left.has_tree(a)
    and right.has_tree(b)
    and clause.lines_up(left.labels, right.labels)
    and every label: Text {
      @labels.has(label) == is_in_pair(left.labels, right.labels, label)
    }
}

spec fn Query.has_tree(self, expr: Frozen<Expr>) -> Bool {
  @body is :value(own) and identical(own, expr)
}
