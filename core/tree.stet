// The tree of a PromQL expression.

// A counter only rises, until its process restarts. A gauge rises and falls.
pub type Kind = counter | gauge

pub data Selector { name: Text, kind: Kind }

pub type Expr = | select(Selector)
