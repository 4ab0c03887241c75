# Notes
## Open questions about the spec
- **Which query language?** The spec names none. Its words are Prometheus's, so the package writes PromQL, with legends in Grafana's `{{label}}` form.
- **Is a counter that's summed before its rate refused, or put right?** It's put right: the rate is written inside the sum. A sum whose rate is never asked for is refused.
- **Does a filter go beneath a sum that drops its label?** That changes the values, so it's a call of its own, `filter_inputs`. `filter` refuses such a label.
- **Which kinds of metric?** Counters, gauges and classic histograms. Native histograms and summaries have no kind of their own, though a summary's quantiles can be declared as a gauge.
- **Should one status over all of them be a share?** `status="500"` over the same query unfiltered pairs each series with itself, and is always 1. The alternative is to refuse it, but `used{job="api"} / limit` has the same shape and is right.
- **Should there be a limit on a query's size?** There's none, so the extremes at the end of README.md panic. A limit would make them refusals, but `per` and `times` on units could then fail.

## Rules that must always hold
1. A counter's rate is always taken before its series are summed.
2. The labels that I'm told of are exactly those that survive the operations.
3. A match that could pair many series with many is refused.
4. Different units are never added, subtracted or compared.
5. A filter on a result picks out series, and never changes their values.
6. No name or label value, however odd, changes what the rest of my query means.
7. A label that only one side of a pair has is never lost.

## Other rules
- A counter can be built as it is, but can otherwise only be filtered and summed until its rate or increase is taken. A histogram can't be built as it is. A gauge has no rate.
- Units with different names are never converted, so milliseconds can't be added to seconds. A unit's name is one word. As in the printed "1/second", the name "1" means `ratio`, and "second" means `seconds`. `scaled` takes the caller's word for its unit.
- Filters that leave a label no value are refused, as is `one_of` with no values. So is one that leaves the sides of a match no value to agree on, even beneath a sum that drops the label. Filters on one label are merged.
- When a match is checked for a regular expression, a side's lists on the label are merged too, across all the parts that it takes the label from. They count as one list, of the values that are left after `not_equals` and `none_of` as well.
- As in Prometheus, the value "" stands for a missing label. A label that's filtered to "" is still reported. `__name__` never is.
- Labels are reported and written in the order of their declaration, with the left side's first. A repeated label counts once.
- A comparison keeps the left side's value, and the labels that a ratio of the two sides would have.
- A legend has the percentile, as in "p99", and the labels that no filter fixes. If that leaves nothing, it has the labels that are fixed to anything but "", or else the unit. A percentile is still named after a filter, `scaled`, `threshold` or `compare`, but not after an aggregation or other arithmetic.
- A name can't be empty, or have a brace, a comma, a space or a control character. A label can't begin with `__`. A label that isn't a plain word, such as `service.name`, is quoted, which needs Prometheus 3.
- A window is a whole number of milliseconds, from 1 ms to 292 years, as in Prometheus. It can't be a dashboard's variable, such as `$__rate_interval`.
