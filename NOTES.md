# Notes
## Open questions about the spec
- **Which query language?** The spec names none. Its words are Prometheus's, so the package writes PromQL, with legends in Grafana's `{{label}}` form.
- **Is a counter that's summed before its rate refused, or put right?** It's put right: the rate is written inside the sum. A sum whose rate is never asked for is refused.

## Rules that must always hold
1. A counter's rate is always taken before its series are summed.
2. The labels that I'm told of are exactly those that survive the operations.
3. A match that could pair many series with many is refused.
4. Different units are never added, subtracted or compared.
5. A filter on a result picks out series, and never changes their values.
6. No name or label value, however odd, changes what the rest of my query means.
