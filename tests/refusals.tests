// What a caller is told of a call.

import promql { Problem, Query }

pub fn refusal(call: fn() -> Query fails Problem) -> Text {
  _ = call() catch problem { return "{problem}" }
  "accepted"
}
