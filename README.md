# promql
This Stet package builds Prometheus queries for dashboards. A query that's written by hand often returns nothing, because its two sides have different labels. Here you declare each metric once, and then compose rates, sums, percentiles and ratios. The package writes the matching clauses, pushes your filters down to the metrics, and refuses a query that would mislead you.

## A first query
Add the package with `stet add PATH/TO/THIS/FOLDER local/promql`. This program builds each status's share of the API's requests.

```stet
import local/promql { equals, metric, unit }

fn main() {
  requests = metric("requests_total", :counter, unit("requests"), ["job", "pod", "status"])
  by_status = requests.sum_by(["job", "status"]).rate(5m)
  total = requests.sum_by(["job"]).rate(5m)
  Console.print("{total.unit}, {total.label_names()}")

  share = by_status.divided_by(total).filter(equals("job", "api")).build()
  Console.print(share.text)
  Console.print("{share.unit}, {share.labels}, {share.legend}")

  _ = total.filter(equals("pod", "a")) catch problem { Console.print("{problem}") }
}
```
```text
requests/second, ["job"]
sum by (job, status) (rate(requests_total{job="api"}[5m])) / on (job) group_left () sum by (job) (rate(requests_total{job="api"}[5m]))
ratio, ["job", "status"], {{status}}
the label "pod" has been dropped, or one of the query's metrics doesn't declare it
```

`metric` declares a `:counter`, a `:gauge` or a `:histogram`. List all of its labels, including `job` and `instance`, since they decide how its series are matched. For a histogram, leave out `_bucket` and `le`.

Each step returns a new `Query`, or fails with a `Problem` that prints as a sentence. You can read a query's `unit` and `label_names()` at any step. At the end, `build` gives you its `text`, `unit` and `labels`, and a `legend` for Grafana. demo/main.stet builds a small dashboard.

## The calls
| Call | What it does |
|-|-|
| `rate(window)`, `increase(window)` | Say how a counter rose. The rate is written inside any sum, whichever you ask for first. |
| `percentile(99.9, window)`, `mean(window)`, `observations(unit)` | Read a histogram. Sum it first, since percentiles can't be summed or averaged. `observations` is a counter. |
| `sum_by`, `sum_without`, `average_by`, `min_by`, `max_by`, `count_by` | Aggregate by a list of labels. |
| `divided_by`, `times`, `plus`, `minus` | Pair the series of two queries. The last two need the same unit on both sides. |
| `compare(:above, other)`, `threshold(:above, 0.5, seconds)` | Keep the series that pass a comparison in the same unit. There are also `:at_least`, `:below`, `:at_most`, `:equal` and `:not_equal`. |
| `or_zero`, `or_else`, `only_where`, `except_where` | Handle the series that one of two queries lacks. |
| `highest(5, labels)`, `lowest(5, labels)` | Keep that many series from each group that agrees on the labels, of which there may be none. |
| `scaled(8.0, bits)`, `as_percent()`, `complement()` | Multiply by a number into a unit that you name, turn a ratio into percent, or subtract a ratio from 1. |
| `filter(f)` | Picks out series of the result, by a label that it still has. |
| `filter_inputs(f)` | Filters every metric, even by a label that's summed away. They all have to have the label. |

The filters `equals`, `not_equals`, `one_of` and `none_of` take any text. `matches` and `not_matches` take a regular expression, which goes to the server unchecked.

The units are `seconds`, `bytes`, `ratio`, `percent`, `series` and your own, such as `unit("requests")`. They combine, as in `bytes.per(seconds)`, and cancel to `ratio`.

## Series that one side lacks
A job that has never failed has no 5xx series, so a ratio would leave it out. `or_zero` gives it a 0, and so this availability query has every job that serves requests.

```stet
import local/promql { matches, metric, unit }

fn main() {
  requests = metric("requests_total", :counter, unit("requests"), ["job", "status"])
  total = requests.sum_by(["job"]).rate(5m)
  errors = total.filter_inputs(matches("status", "5.."))

  availability = errors.or_zero(total).divided_by(total).complement()
  Console.print(availability.build().text)
}
```
```text
1 - (sum by (job) (rate(requests_total{status=~"5.."}[5m])) or on (job) count by (job) (sum by (job) (rate(requests_total[5m]))) * 0) / sum by (job) (rate(requests_total[5m]))
```

Each of these four calls keeps the unit and the labels of its first query.
- `a.or_zero(b)` adds a 0 for each combination of a's labels that only b has, if it passes a's filters.
- `a.or_else(b)` adds the series of b that a lacks. The two need the same unit, labels and regular expressions.
- `a.only_where(b)` keeps the series that have a partner in b, and `a.except_where(b)` keeps the rest.

## The highest or lowest few
After a ranking, the two kinds of filter differ. `filter` picks among the series that the ranking kept, and `filter_inputs` changes which are ranked.

```stet
import local/promql { bytes, equals, metric }

fn main() {
  used = metric("used", :gauge, bytes, ["job", "pod"])
  worst = used.highest(5, [])

  Console.print(worst.filter(equals("job", "api")).build().text)
  Console.print(worst.filter_inputs(equals("job", "api")).build().text)
}
```
```text
topk(5, used) and on (job) used{job="api"}
topk(5, used{job="api"})
```

The first query gives those of the worst five that are api's, and the second gives api's own worst five. A graph may show more than five series, since the server ranks each instant afresh.

## How series are paired
Series are paired by the labels that both sides have. One side has to have no other label, apart from those that a filter fixes to one value.

| Left | Right | Clause | Labels of the result |
|-|-|-|-|
| job, pod | job, pod | none | job, pod |
| job, pod | job | `on (job) group_left ()` | job, pod |
| job | job, pod | `on (job) group_right ()` | job, pod |
| job | job, pod="a" | `on (job) group_right ()` | job, pod |
| job, pod | job, resource="memory" | `on (job) group_left (resource)` | job, pod, resource |
| job, resource="memory" | job, pod | `on (job) group_right (resource)` | job, resource, pod |
| job, pod="a" | job, resource="memory" | `on (job) group_left (resource)` | job, pod, resource |
| job, area="heap" | job, area="stack" | `on (job)`, since the areas can't agree | job |
| job, pod | job, device | refused, as many with many | |

A pair is also refused if it would match a query with a differently filtered copy of itself on all of its labels, since a series could only meet itself. So to divide one status's requests by all of them, sum `status` away first. Nor can a match rest on a regular expression, as in `used{job="kubelet"} / capacity{job=~"kube.*"}`, so filter both sides alike.

NOTES.md has the exact rules for these and the rarer refusals, and the package's limits.

## What's proved and what's tested
The calls build a tree of operations, which `build` writes out as text. These things are proved of the tree, for any sequence of calls:
- Each call builds what you asked for, with your metrics, numbers and windows. `build` adds at most a `* 1`, and only to a query with an `or`.
- A counter's rate is always taken before anything is summed or computed from it, and a percentile is never summed or averaged. After another aggregation, or any arithmetic but `scaled`, it no longer counts as one.
- The reported labels are exactly those that survive the operations. A pair never loses a label that just one side has, and a comparison never gives a label a value that its left side's lists rule out.
- No match can pair many series with many, whatever is filtered afterward. A pair is matched on just the labels on which its sides can agree when it's made, and is refused if that would rest on a regular expression.
- Sides that are found to be copies are refused if their filters differ and they'd be matched on all of their labels. Sides with another metric, window or step are never taken for copies.
- Each result has the unit that its steps call for, and different units are never added, subtracted, compared or joined by `or_else`.
- On any data, `filter` leaves just the series that pass, with their values unchanged. `filter_inputs` gives what the query would if only the series that pass were stored.
- On any data, `or_zero` keeps each real series, and adds just the zeros described above. None replaces or doubles a real series, or stands for one that both sides of an `or_else` filtered out by the labels that survive.
- `only_where`, `except_where` and `or_else` are matched on every label that both sides have.
- A ranking never changes a series' labels or value. Where a later filter needs an `and`, the metrics that are chosen for it let through just the series that pass.
- A call is accepted unless it breaks a rule that's given here or in NOTES.md. `filter` is accepted if some data could give a series that passes, and `compare` and the four calls for missing series are accepted just when their rules allow. None of this is proved of `filter_inputs`, and it takes the package's word for which names and windows are valid and which sides are copies.

The proofs take your declarations to be true, along with the units that you give `scaled` and `observations`. They rest on core/meaning.stet and core/results.stet, which say what Prometheus does with a tree, and on core/asked.stet, which says what each call should build. They say nothing about a call that panics, and don't rule out an accepted query that's always empty.

These things are only tested:
- The tree is written out correctly, with its parentheses, numbers, windows and escapes. So it's only tested that no name or value can change what the rest of a query means.
- All copies are found, and no later filter leaves a query paired with a copy of itself.
- A query's series all have one metric name or none, and `* 1` is left out where it isn't needed.
- The right names, windows and uses of `filter_inputs` are accepted, and a refusal names the right label.
- A filter is refused if it would leave a match nothing to agree on, or a ranked `or_else` neither side.
- Labels come in the right order, and legends, units and refusals read as they should.

The examples in tests/ share the metrics and series of tests/world.tests, and the tests in tests/random/ compose queries at random. Both run their text on a small Prometheus of their own, in tests/prometheus.tests. No query has been run on a real server.
