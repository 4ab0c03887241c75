# Notes
## Open questions about the spec
None.

## Rules that must always hold
1. A counter's rate is always taken before its series are summed.
2. The labels that I'm told of are exactly those that survive the operations.
3. A match that could pair many series with many is refused.
4. Different units are never added, subtracted or compared.
5. A filter on a result picks out series, and never changes their values.
6. No name or label value, however odd, changes what the rest of my query means.
7. A label that only one side of a pair has is never lost.
8. A query is never paired, series by series, with a differently filtered copy of itself.
9. A filled-in zero never replaces or doubles a real series, and never has a label value that my query's filters ruled out.
10. `highest` and `lowest` never change a series' labels or value.
11. `only_where` and `except_where` never ignore a label that both sides have.
12. A filled-in zero never stands for a series that both sides of an `or_else` filtered out.
13. A series is one line on a graph, whichever side supplies it.

## Other rules
- Native histograms and summaries have no kind of their own, though a summary's quantiles can be declared as a gauge.
- A counter can be built as it is, but can otherwise only be filtered and summed until its rate or increase is taken, and such a sum can't be built. A histogram can't be built as it is. A gauge has no rate.
- Units with different names are never converted, so milliseconds can't be added to seconds. A unit's name is one word. As in the printed "1/second", the name "1" means `ratio`, and "second" means `seconds`. `scaled` takes the caller's word for its unit.
- Filters that leave a label no value are refused, as is `one_of` with no values. So is one that leaves the sides of a match no value to agree on, even beneath a sum that drops the label. Filters on one label are merged.
- That holds for the sides of an `only_where` too. `filter` may rule out one side of an `or_else`, or the second query of an `or_zero` or an `except_where`. It's refused if it leaves an `or_else` neither side, even when an earlier filter on another label ruled out the first.
- A side that's ruled out is still part of the query. It counts toward the values of the other labels, the rule on percentiles and the rule on copies. `filter_inputs` needs its metrics to have the label, but isn't refused for a value that they had already lost.
- `or_zero` writes the first query's filters on the second's metrics, and `filter_inputs` takes them to be those metrics' own.
- `or_zero`'s limit on `or_else` is its last reason to refuse, and holds even for one within a side of another. It goes by the filters that are on the sides when `or_zero` is called. So a later filter can lift it, unless it stops at a ranking. Ruling out a side isn't enough, since its other labels' values still count.
- `filter_inputs` is refused if it would turn the sides of a pair, an `only_where` or an `except_where` into copies with different filters, by making them alike on a label that's summed away.
- For the rule on copies, the filters on a label that survives an `or_else`, an `or_zero` or an `except_where` are those of its result. If the label is summed away later, or the second query isn't matched on it, a different filter on either side makes a different query.
- A pair that's refused for more than one reason is refused first for its units, then as many with many, then as a copy, then for a regular expression, and last, if it's a comparison, for a label that it would take from the right. `or_else` and `or_zero` look at labels where a pair looks for many with many.
- `only_where` and `except_where` are refused, naming the label, if both sides have one and can't agree on it when the call is made. That comes before a pair's reasons.
- `highest` and `lowest` are refused first for their count, then for a query that needs its rate or is a histogram, and last for a label.
- By rule 5, `filter` picks among the series that a ranking kept, and never lets another in. So do the filters that `or_zero` puts on its second query. `filter_inputs` applies before the ranking, and is refused if it takes the last value that such a filter left. If it leaves a ranked `or_else` neither side, it's refused unless the whole query can do without that part, as with a side of another `or_else`.
- For the rule on copies, a ranking with another direction, count or labels is another step. Once a label that it isn't by is summed away, a filter on that label before the ranking and the same filter after it make different queries.
- When a match is checked for a regular expression, a side's lists on the label are merged too, across all the parts that it takes the label from. They count as one list, of the values that are left after `not_equals` and `none_of` as well.
- Whether series could differ in their metric names goes by lists of values, and not by regular expressions, the series' own values or one side hiding the other. So `used` or zero for `up` loses its name even above a threshold that no zero passes. A side doesn't count if a metric that it needs is ruled out by its own lists, by those after a ranking or by those on the result's labels.
- As in Prometheus, the value "" stands for a missing label. A label that's filtered to "" is still reported. `__name__` never is.
- Labels are reported and written in the order of their declaration, with the left side's first. A repeated label counts once.
- A comparison keeps the left side's value, and the labels that a ratio of the two sides would have.
- A legend has the percentile, as in "p99", and the labels that no filter fixes. If that leaves nothing, it has the labels that are fixed to anything but "", or else the unit. A percentile is still named after a filter, a ranking, `scaled`, `threshold` or `compare`, but not after an aggregation or other arithmetic. `or_zero`, `only_where` and `except_where` name the first query's, and `or_else` one that both sides name.
- A name can't be empty, or have a brace, a comma, a space or a control character. A label can't begin with `__`. A label that isn't a plain word, such as `service.name`, is quoted, which needs Prometheus 3. A filter or an aggregation whose label has an invisible character is refused with its code point, as a declaration is.
- A window is a whole number of milliseconds, from 1 ms to 292 years, as in Prometheus. It can't be a dashboard's variable, such as `$__rate_interval`.
