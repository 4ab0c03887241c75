// Builds Prometheus queries, and keeps track of their labels and units.

pub module
