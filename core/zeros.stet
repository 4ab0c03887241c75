// The zeros that stand in for the series that a query lacks.

import ./filters { Filter }
import ./problems { Problem }
import ./tree { Expr, filtered }

// One 0 for each combination of these labels that `source` has, and that passes every filter. It's
// made from a count, since NaN or infinity times 0 isn't 0.
pub fn zeros_for(source: Frozen<Expr>, labels: List<Text>, filters: [Filter]) -> Frozen<Expr>
    fails Problem {
  counts: Expr = :aggregate(:count, labels, source)
  var zeros: Frozen<Expr> = Frozen.of(:with_number(Frozen.of(counts), :multiply, 0.0))
  for filter in filters { zeros = filtered(zeros, filter, :sources) }
  zeros
}
