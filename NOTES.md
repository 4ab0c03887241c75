# Notes
## Open questions about the spec
None.

## Rules that must always hold
1. A counter's rate is always taken before its series are summed.
2. The labels that I'm told of are exactly those that survive the operations.
3. A match that could pair many series with many is refused.
4. Different units are never added, subtracted or compared.
5. A filter on a result picks out series, and never changes their values.
6. No name or label value, however odd, changes what the rest of my query means.
7. A label that only one side of a pair has is never lost.
8. A query is never paired, series by series, with a differently filtered copy of itself.
9. A filled-in zero never replaces or doubles a real series, has a label value that my query's filters ruled out, or stands for a series that both sides of an `or_else` filtered out.
10. `highest` and `lowest` never change a series' labels or value.
11. `only_where` and `except_where` never ignore a label that both sides have.
12. A series is one line on a graph, whichever side supplies it.

## Other rules
### Metrics and units
- **Kinds.** Until its rate or increase is taken, a counter can only be filtered, summed or, if it isn't summed, built as it is. A histogram can only be filtered, summed or read. A gauge has no rate. Native histograms and summaries have no kind, though a summary's quantiles can be declared as a gauge.
- **Names.** A name can't be empty, or have a brace, a space or a control character. A metric's or a label's can't have a comma, a unit's can't have any of `/*^()`, a label's can't begin with `__`, and a histogram's can't end in `_bucket`. Any call refuses a name with U+00AD, U+200B, U+200C, U+200D, U+2060 or U+FEFF, and gives the code point. Other lookalikes, such as Cyrillic letters, aren't caught. A label that isn't a plain word, such as `service.name`, is quoted, which needs Prometheus 3.
- **Units** with different names are never converted, so milliseconds can't be added to seconds. The name "1" means `ratio`, and "second" means `seconds`. A count is in `series`, and a rate is per second.
- **Numbers** have to be finite. A percentile is from 0 to 100, and a ranking's count from 1 to 1,000,000. A window is whole milliseconds, from 1 ms to 292 years, and can't be a variable such as `$__rate_interval`.

### Results
- **Labels** are reported and written in the order of their declaration, with the left side's first, and a repeated one counts once. The value "" stands for a missing label, which is still reported. `__name__` never is.
- **Percentiles** stay percentiles after a filter, a ranking, `scaled`, `threshold` or `compare`, and as the first query of `or_zero`, `only_where` or `except_where`. An `or_else` can't be summed or averaged if either side is one. Any other aggregation or arithmetic ends that, so `p99.max_by(…)` and `p99.times(…)` can be averaged.
- **A legend** has the percentile, as in "p99", and the labels that no filter fixes. If that leaves nothing, it has the labels that are fixed to anything but "", or else the unit. After an `or_else`, it only names a percentile that both sides name.
- **Metric names** are dropped, as in `(quota or standard) * 1`, if a query's series could differ in them or only some could have one. That goes by lists of values, and not by regular expressions, the series' own values or one side hiding the other. A side doesn't count if a metric that it needs is ruled out by its own lists, by those after a ranking or by those on the result's labels.

### Filters
- **Filters that leave no series** are refused, once those on one label have been merged. That covers `one_of` with no values, and a filter that leaves the sides of a pair or an `only_where` no value to agree on, even beneath a sum. It also covers one that leaves an `or_else` neither side, even if a filter on another label ruled out the first.
- **A side may be ruled out** by `filter`, if it's one side of an `or_else` or the second query of an `or_zero` or an `except_where`. It's then written with `job="", job!=""`. It still counts toward the values of the other labels and the rules on percentiles, copies and crossed sides, and `filter_inputs` needs its metrics to have the label.
- **`filter_inputs`** is refused wherever `filter` would be for leaving no series, even if the label has since been summed away. It's also refused if it takes a metric's last value, unless that was lost already, or the last value that a filter after a ranking left. So a ranking can make it refuse what it would otherwise accept. It may leave a ranked `or_else` neither side only if the whole query can do without that part.
- **After a ranking,** a `filter` by one of the ranking's labels is written on the metrics, and any other as an `and` with the metrics that its label comes from. The server settles ties.

### Two sides
- **A comparison** has the left side's values, and the labels that a ratio would have. It's refused if it would take from the right a label that both sides have and can't agree on, as `quota{job="api"}` at least `used{job="web"}` would.
- **Copies** are refused in a pair, `only_where`, `except_where` or `or_zero` that would match them on all of their labels, even where a ranking, an `or_else` or an `except_where` could make their values differ. `filter_inputs` is refused if it would turn the sides of a pair, an `only_where` or an `except_where` into such copies. Filtering both sides alike, or after the pair, usually gives the answer.
  - Another metric, window or step makes a different query, as does a ranking with another direction, count or labels.
  - The filters on a label that survives are those of the result, at whichever step they were put on.
  - A different filter on a label that's later summed away, or that a second query isn't matched on, makes a different query, whichever part it's on. So does the same filter on such a label, if one side has it before a ranking that isn't by that label and the other has it after.
- **Regular expressions** aren't evaluated. So a pair, `only_where`, `except_where` or `or_zero` is refused if, on a matched label, each side has a filter that the other lacks and one of those is a regular expression. A side has the filters of every part that it takes the label from. Its lists count as one list of the values that are left, and `not_equals` and `none_of` don't count by themselves.
- **Partners** for `only_where` and `except_where` are found as in a pair, in any units. They're refused if both sides have a label and can't agree on it when the call is made, so aggregate it away to act across jobs. `only_where` takes on the second query's filters on the matched labels, `except_where` and `or_zero` take on none, and after `or_else` a label has any value that either side leaves it.
- **Zeros** need the second query to have each of the first's labels and to agree on it. Its unit and values don't matter, even NaN. The first's filters go on it as `filter` would put them, and `filter_inputs` takes them to be its own. Only filters on labels that survive go on it, so errors that were filtered to one cluster and summed by job take their zeros from every cluster.
- **Crossed sides.** `or_zero` is refused, naming two labels, if its first query takes the filters on both from an `or_else`, at any depth, whose sides each allow a value of a different one that the other doesn't. An example is `used{job="api", pod="a"}` or else `used{job="web", pod="d"}`, whose sides can be filled in beforehand instead. It goes by the filters that are on the sides at that time, so a filter after the `or_else` can lift it, unless it stops at a ranking.
- **The order of refusals.** A pair is refused first for its units, then as many with many, as a copy, for a regular expression, and last for a label that a comparison would take from the right. `or_else` and `or_zero` look at labels where a pair looks for many with many, and crossed sides come last. `only_where` and `except_where` look at agreement before a pair's reasons. A ranking is refused first for its count, then for the kind of query, and last for a label.

### Limits
- **Some queries that are always empty are accepted.** A regular expression is never found to contradict another filter, as with `job=~"api.*"` and `job="web"` on one query, or `job=~"api"` over `job!="api"`. Matches go label by label, so the crossed sides above can be kept only where `up{job="api", pod="d"}`.
- **A sum of `up` is still a ratio,** so two pods make 200 percent. That sum over its count is in "1/series", which `as_percent` refuses. Use `average_by` for the share that's up.
- **A unit's powers** are checked at run time, so squaring one 63 times panics.
- **A query's size** has no limit. A chain of 100,000 operations takes a fraction of a second, but a million overflow the stack. Some chains slow down sooner, and each of these takes up to about a second: 10,000 uses of `or_else` that each add a value, 2,000 that are each followed by `or_zero`, 4,000 filters on one label, and 2,000 rankings with the same filter after each. With a different filter after each ranking, 500 take that long, and 2,000 take about a minute.
