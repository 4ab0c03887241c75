# promql
A Stet package that builds Prometheus queries. You declare metrics with their labels, units and kinds, and compose rates, sums, percentiles and ratios. It works out which labels survive, writes the matching clauses and pushes filters down to the metrics. You get the query's text, with its unit, its labels and a Grafana legend.

Add it with `stet add PATH/TO/THIS/FOLDER local/promql`.

```stet
import local/promql { equals, metric, unit }

fn main() {
  requests = metric("requests_total", :counter, unit("requests"), ["job", "pod", "status"])
  by_status = requests.sum_by(["job", "status"]).rate(5m)
  total = requests.sum_by(["job"]).rate(5m)

  share = by_status.divided_by(total).filter(equals("job", "api")).build()
  Console.print(share.text)
  Console.print("{share.unit}, {share.labels}, {share.legend}")
}
```
```text
sum by (job, status) (rate(requests_total{job="api"}[5m])) / on (job) group_left () sum by (job) (rate(requests_total{job="api"}[5m]))
ratio, ["job", "status"], {{status}}
```
demo/main.stet builds a small dashboard, and shows some refusals.

## The calls
Each method returns a new Query, or fails with a `Problem` that prints as a sentence.

| Call | What it does |
|-|-|
| `metric(name, kind, unit, labels)` | Declares a `:counter`, a `:gauge` or a `:histogram`. List every label, including `job` and `instance`. For a histogram, leave out `_bucket` and `le`. A name that ends in `_bucket` is refused, so a histogram that's really named so can't be declared. |
| `rate(window)`, `increase(window)` | How a counter rose. It's written inside any sum, whichever you ask for first. |
| `percentile(99.9, window)`, `mean(window)`, `observations(unit)` | Read a histogram. Sum it first, since percentiles can't be added up. `observations` is a counter. |
| `sum_by`, `sum_without`, `average_by`, `min_by`, `max_by`, `count_by` | Aggregate by a list of labels. The first three refuse whatever the legend names as a percentile, and an `or_else` with one on either side. |
| `divided_by`, `times`, `plus`, `minus` | Pair the series of two queries. The last two need the same unit on both sides. |
| `compare(:above, other)`, `threshold(:above, 0.5, seconds)` | Keep the series that pass, in the same unit. There are also `:at_least`, `:below`, `:at_most`, `:equal` and `:not_equal`. |
| `or_zero`, `only_where`, `except_where`, `or_else` | Take a second query, and handle the series that one side lacks. See below. |
| `highest(5, labels)`, `lowest(5, labels)` | Keep that many series among those that agree on the labels, of which there may be none. See below. |
| `scaled(8.0, bits)`, `as_percent()`, `complement()` | Multiply by a number into a unit that you name, turn a ratio into percent, or subtract it from 1. |
| `filter(f)` | Picks out series of the result, by a label that survives. |
| `filter_inputs(f)` | Filters every metric, even by a label that's summed away. They all have to have it. |
| `build()` | Returns `text`, `unit`, `labels` and `legend`. |

The filters are `equals`, `not_equals`, `one_of`, `none_of`, `matches` and `not_matches`. The first four take any text. The last two take a regular expression, which is passed to the server unchecked.

The units are `seconds`, `bytes`, `ratio`, `percent`, `series` and your own, such as `unit("requests")`. They combine, as in `bytes.per(seconds)`, and cancel to `ratio`.

The name of a metric, a label or a unit is refused if it has one of these invisible characters, which can come with pasted text: U+00AD, U+200B, U+200C, U+200D, U+2060 or U+FEFF. The message gives the code point. Other lookalikes, such as a Cyrillic letter in place of a Latin one, aren't caught. A label's value may be any text.

## How series are paired
Series are paired by the labels that both sides have. At least one side has to have no other label, apart from those that a filter fixes to one value. The result keeps every label that just one side has.

| Left | Right | Clause | Labels of the result |
|-|-|-|-|
| job, pod | job, pod | none | job, pod |
| job, pod | job | `on (job) group_left ()` | job, pod |
| job | job, pod | `on (job) group_right ()` | job, pod |
| job | job, pod="a" | `on (job) group_right ()` | job, pod |
| job, pod | job, resource="memory" | `on (job) group_left (resource)` | job, pod, resource |
| job, resource="memory" | job, pod | `on (job) group_right (resource)` | job, resource, pod |
| job, pod="a" | job, resource="memory" | `on (job) group_left (resource)`, since the left comes first | job, pod, resource |
| job, area="heap" | job, area="stack" | `on (job)`, since the areas can't agree | job |
| job, pod | job, device | refused | |

A comparison keeps the left side's values. So it's refused, naming the label, if both sides have one, can't agree on it, and the result would take it from the right. `quota{job="api"}` at least `used{job="web"}` would show api's quota as web's. Turn the comparison round, or aggregate the label away.

A pair is refused if its sides are the same query under different filters and would be matched on all of their labels, since a series could only meet itself. So to divide the requests with one status by all of them, sum `status` away first, at least on the right. It doesn't matter at which step a filter was put on, if its label survives from there. Another metric, window or step makes a different query, as does a filter on a label that's then summed away.

Copies are refused even where a ranking, an `or_else` or an `except_where` could make the sides' values differ. So the highest 2 of `used{job="api"}`, except where the highest 2 of `used`, is refused. Filtering both sides alike, or filtering after the pair, usually gives the answer.

Regular expressions aren't evaluated. So a pair is refused if it would be matched on a label on which each side has a filter that the other lacks, and one of those is `matches` or `not_matches`, as in `used{job="kubelet"} / capacity{job=~"kube-state.*"}`. Filter both sides alike, or sum the label away. A side has the filters of every part that it takes the label from. `not_equals` and `none_of` don't count, and lists are the same if they leave the same values.

A limit remains: a regular expression is never found to contradict another filter. `job=~"api.*"` and `job="web"` on one query are accepted and find nothing, even if one is put on a pair afterward. So is `job=~"api"` over `job!="api"`.

## Series that one side lacks
A job that has never failed has no 5xx series, so a ratio would leave it out. `or_zero` gives it a 0, and this availability query has every job that serves requests:

```stet
import local/promql { matches, metric, unit }

fn main() {
  requests = metric("requests_total", :counter, unit("requests"), ["job", "status"])
  total = requests.sum_by(["job"]).rate(5m)
  errors = total.filter_inputs(matches("status", "5.."))

  availability = errors.or_zero(total).divided_by(total).complement()
  Console.print(availability.build().text)
}
```
```text
1 - (sum by (job) (rate(requests_total{status=~"5.."}[5m])) or on (job) count by (job) (sum by (job) (rate(requests_total[5m]))) * 0) / sum by (job) (rate(requests_total[5m]))
```

| Call | What it returns | What it needs |
|-|-|-|
| `a.or_zero(b)` | a's series, and a 0 for each combination of a's labels that only b has, if it passes a's filters. b's values don't matter, even NaN. | b has each of a's labels, and can agree on it. It's refused as a copy or for a regular expression where a pair would be, and after some uses of `or_else` (see below). |
| `a.only_where(b)` | a's series that have a partner in b. It takes on b's filters on the matched labels. | The sides could be paired, in any units, and can agree on each label that both have. |
| `a.except_where(b)` | The rest of a's series. It takes on none of b's filters. | The same. |
| `a.or_else(b)` | a's series, and those of b whose labels none of a's has. A label may have any value that either side leaves it. | The same unit, the same labels, and the same regular expressions on those. |

Neither side may still need its rate. Each result has a's unit and labels, and can be used in any later call. The first three are percentiles if a is. An `or_else` can't be summed or averaged if either side is one, and its legend names only one that both sides name.

`or_zero` takes a's filters label by label. After `used{job="api", pod="a"}` or else `used{job="web", pod="d"}`, that would show a zero for api's pod d, which neither side asked for. So it's refused, naming two labels, if a takes its filters on both from an `or_else` in which one side allows a value of the first that the other doesn't, and the other does so for the second. You can fill in each side beforehand instead, as in `x.or_zero(up).or_else(y.or_zero(up))`.

Partners agree on every label that both sides have. So `used{job="web"}` except where `paused{job="api", reason="deploy"}` is refused, naming `job`. To act across jobs, aggregate that label away first, as with `max_by([])` on the second. This is decided when the call is made, so the result can still be filtered to web.

The server tells series apart by their metric's name too, so one that switched sides would be drawn as two lines. If a query's series could have different names, or only some could have one, `build` drops them all, as in `(quota or standard) * 1`.

`filter` may rule out one side of an `or_else`, or the second query of an `or_zero` or an `except_where`. That side is then written with `job="", job!=""`, which no series passes. `filter_inputs` reaches both sides, and is refused if it takes a metric's last value. It's also refused wherever `filter` would be for leaving no series, even if the label has since been summed away.

## The highest or lowest few
`highest` and `lowest` take a count and a list of labels, which may be empty. Among the series that agree on those labels, they keep that many with the highest or the lowest values, or all of them if there are fewer. The server settles ties.

**A graph may show more series than the count,** since the server ranks each instant afresh.

```stet
import local/promql { bytes, equals, metric }

fn main() {
  used = metric("used", :gauge, bytes, ["job", "pod"])
  worst = used.highest(5, [])

  Console.print(worst.build().text)
  Console.print(used.lowest(1, ["job"]).build().text)
  Console.print(worst.filter(equals("job", "api")).build().text)
  Console.print(worst.filter_inputs(equals("job", "api")).build().text)
}
```
```text
topk(5, used)
bottomk by (job) (1, used)
topk(5, used) and on (job) used{job="api"}
topk(5, used{job="api"})
```

The result has the query's unit, all of its labels and its legend, and can be used in any later call. A percentile is still one. The count is from 1 to 1,000,000, and the query has to have each of the labels. It can't be a histogram or still need its rate.

It matters when you filter. The third line above gives those of the worst five that are api's, which may be none. The fourth gives api's own worst five, as filtering before `highest` does. A `filter` by one of the ranking's labels is written on the metrics as usual. Any other is written as an `and` with the metrics that its label comes from.

## What's proved and what's tested
The calls build a tree of operations, which `build` writes out as text. These are proved of that tree, for any sequence of calls:
- **Rates.** A counter's rate or increase is always taken before anything is summed or computed from it.
- **Percentiles.** `sum_by`, `sum_without` and `average_by` never take a percentile. It's still one after a filter, a ranking, `scaled`, `threshold` or `compare`, as the first query of `or_zero`, `only_where` or `except_where`, and on either side of `or_else`. After `min_by`, `max_by` or other arithmetic it isn't, so nothing stops you from averaging it then.
- **The right tree.** Each call builds what it was asked for, with its own metric, operator, operands, number and window. A percentile's sum keeps the buckets apart. `build` adds at most a `* 1`, and only to a query with an `or`.
- **Labels.** The reported labels are exactly those that survive the operations. An aggregation leaves just the labels that it was given (or for `sum_without`, the others), even if a rate, a percentile or a mean is taken afterward. A pair has the labels given under "How series are paired", and never loses one that just one side has. A comparison never gives one of its left side's labels a value that the left's lists rule out.
- **Matches.** No match can pair many series with many, whatever is filtered afterward. A pair is matched on just the labels on which its sides can agree when the call is made, leaving regular expressions aside. It's refused if it would rest on a regular expression.
- **Copies.** Once two sides are found to be the same query, their pair is refused if their filters differ and they'd be matched on all of their labels. Sides with another metric, window or step are never taken for the same query. The rest of finding copies is only tested.
- **Zeros.** On any data, `or_zero` returns each of the first query's series as it was. It adds one zero for each combination of labels that only the second has, if the first's filters allow each of its values. So a zero never replaces or doubles one of the first's series. Nor does it stand for a series that both sides of an `or_else` filtered out: one side allows all of its values together. Only filters on the labels that survive count.
- **Partners and fallbacks.** `only_where`, `except_where` and `or_else` build `and`, `unless` and `or`, with the first query's labels. Each is matched on every label that both sides have. Later calls take a matched label to have the values that both sides allow after `only_where`, the first's after `except_where` or `or_zero`, and either side's after `or_else`.
- **Rankings.** `highest` and `lowest` build `topk` and `bottomk`, with your count and labels. On any data, each series that they return is one of the query's, with the labels and the value that it had. Picking them is left to the server. Where a later filter needs an `and`, the metrics chosen for it let through just the series that pass.
- **Units.** A product adds the powers of its sides' units, a ratio subtracts them, and a rate divides by seconds. A count is in `series`, a percentage is in `percent`, and every other call keeps its unit or takes the one that you give it. Units are equal just when all their powers are, and `plus`, `minus`, `compare`, `threshold` and `or_else` refuse sides whose units differ.
- **Filters.** On any data, `filter` leaves just the series of the result that pass, each with the labels and the value that it had. `filter_inputs` gives what the query would if only the series that pass were stored. On a counter or a histogram whose rate hasn't been taken, both select just the stored series that pass, and leave its sum as it was.
- **What's accepted.**
  - Two queries can be paired if neither still needs its rate, their units suit the operator, each label of one of them is fixed by a filter or can agree with the other's, and they aren't refused as copies or for a regular expression.
  - `compare` is accepted just when that holds and it wouldn't take from the right a label that the sides can't agree on.
  - `only_where` and `except_where` are accepted, in any units, just when the sides could be paired and can agree on each label that both have. `or_zero` needs the second to have each of the first's labels as well, and the first to be within the limit on `or_else` that's given above.
  - `or_else` is accepted just when its sides have the same unit, labels and regular expressions, and neither needs its rate.
  - `filter` is accepted if some data could give a series that passes, and is refused if its label doesn't survive.
  - A declaration is refused only for one of its names, and always for a histogram's that ends in `_bucket`.
  - Rates, percentiles, means, aggregations, rankings, operations with a number and `build` are refused only for the wrong kind of query, an unknown label, the wrong unit, a sum or an average of percentiles, or a window, a count or a number that's out of range.

The proofs take your declarations to be true, and your word for the unit of `scaled` and `observations`. They rest on core/meaning.stet and core/results.stet, which say what Prometheus does with a tree, and core/asked.stet, which says what each call should build. They say nothing about a call that panics, and don't rule out an accepted query that's always empty.

They stop at the tree. These are only tested:
- Turning the tree into text, including the `and` after a ranking, parentheses, numbers, windows, quoting and escaping. So it's only tested that no name or value can change what the rest of a query means.
- Finding copies: that two sides with the same steps are the same query unless a label that they drop was filtered differently, and that no later filter leaves a query paired with a copy of itself.
- That a query's series all have one metric name or none, and when `* 1` is left out.
- Which names and windows are accepted, when `filter_inputs` is, and which label a refusal names.
- That a filter is refused if it would leave a match nothing to agree on, or a ranked `or_else` neither side.
- The order of labels, legends, and how units and refusals print.

The tests compose queries at random, in several units, and run their text on a small Prometheus of their own (tests/prometheus.tests). Some series are missing there, and some lack a label. None has been run on a real server.

A unit's powers are checked at run time, so squaring one 63 times panics. There's no limit on a query's size, and writing, filtering and looking for a copy recurse through it. A chain of 100,000 operations takes a fraction of a second, but a million overflow the stack. Each `or_else` copies the values that its labels list, so a chain of 10,000 that each add one takes most of a second. So does a chain of 2,000 that are each followed by `or_zero`, which reads both sides, or of 2,000 rankings with the same filter after each. With a different filter after each, 500 take that long, and 2,000 take about a minute.
