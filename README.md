# promql
A Stet package that builds Prometheus queries, and keeps track of their labels and units.
