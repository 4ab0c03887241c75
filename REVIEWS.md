# Reviews
## 2027-01-09, at 7664d92
One small bug, and no wrong value, label or legend.

### What I tried
- About 477,000 queries, composed at random from the calls by a caller outside the package. Their text ran on a PromQL evaluator that I wrote apart from the tests' own, with missing series, missing labels and many ties. Series, values and labels always matched a model of README.md, and legends always told the series apart. Nothing ran on a real Prometheus.
- By hand: both kinds of filter around rankings, `or_else` and `or_zero`, in each order; keywords, quotes and line breaks as names and values after a ranking; extreme numbers, percentiles and windows; and the gaps that README.md and NOTES.md name.
- Chains of 100,000 sums, rankings, `or_else`, `except_where` and `or_zero`. Each was built, filtered and checked for a copy in about a second.

### Bugs
**1. `filter_inputs` can leave a ranked `or_else` neither side, and isn't refused.** This is minor, since it takes three filters on two labels. `used` is a gauge (job, pod).
```stet
api = used.filter(equals("job", "api"))
web = used.filter(equals("job", "web")).filter(one_of("pod", ["c", "d"]))
worst = api.or_else(web).highest(2, [])
web_d = worst.filter(equals("job", "web")).filter(one_of("pod", ["a", "d"]))
web_d.filter_inputs(one_of("pod", ["a", "c"])).build()
```
- **Right answer:** `contradictory_filters("pod")`. `web_d` can only return web d, and the last filter rules that out. README.md says that a filter which would leave a ranked `or_else` neither side is refused, and NOTES.md that `filter_inputs` is refused if it takes the last value that a filter after a ranking left. It is refused without `highest`, with `filter` as the last call, or with `filter_inputs` before the two filters.
- **What it did:** it built this query, which is empty on any data, with no warning. Filtering that to `job="web"` again is then refused, naming `job`.
```text
topk(2, used{job="api", pod=~"a|c"} or used{job="web", pod="c"}) and on (job) (used{job="", job!="", pod=~"a|c"} or on (job) used{job="web", pod="c"}) and on (pod) (used{job="api", pod="a"} or on (pod) used{job="web", pod="", pod!=""})
```

### For the owner to decide
Each of these follows README.md or NOTES.md, and could still hurt a user.
1. **Useful rankings are refused as copies** (the open question in NOTES.md). The highest 2 of `used{job="api"}`, except where the highest 2 of `used`, would return api b 30 on the ticket's data. The ratio of their sums by job would be 1.6. Both are refused with "a series could only meet itself: sum it away first", which is untrue of the sums. Filtering the second side to api as well gets both answers, but the refusal doesn't say so.
2. **Percentiles can be averaged after one more step.** `p99.times(build_info).average_by(["version"])`, a common way to attach a label, is accepted. So is `p99.max_by(["job", "pod"]).average_by(["job"])`, where the maximum changes nothing. Both average the pods' p99s.
3. **A zero can stand for a series that was filtered out.** (`used{job="api", pod="a"}` or else `used{job="web", pod="d"}`) or zero for `up` shows 0 for api d, which neither side allows and whose real value was 7. Likewise, errors whose inputs were filtered to `cluster="eu"` and summed by job take their zeros from every cluster, unless the second query is filtered too.
4. **A ranking makes `filter_inputs` refuse more.** `quota{job="api"}` or else `standard{job="web"}`, filtered to web, accepts `filter_inputs` to web. With `highest` on each side, or on the whole, it's refused with "no value of "job" passes all of its filters", though web does.
5. **Some queries that are always empty are accepted.** Examples are `used{job="web", job=~"api.*"}`, and (api a or else web d) only where `up{job="api", pod="d"}`.
6. **A different filter after each of many rankings is slow.** With `highest(5, [])` and then `not_equals("pod", "p{i}")`, 100 rounds take 0.01 s, 500 take 0.7 s and 2,000 take 54 s. README.md's "most of a second" for 2,000 held only for one repeated filter. No dashboard is likely to be that deep.

## 2027-01-09, at a678462
No new bug. The one above is still there, and its six points aren't repeated here.

### What I tried
The review above checked the answers of accepted queries, so I looked mostly at what's refused.
- About 438,000 queries, composed at random by a caller outside the package, each compared with variants of itself: sides swapped, a filter repeated, two filters in either order, and `filter_inputs` against the same filter on each metric beforehand. I read the smallest cases of each kind of difference, and NOTES.md or README.md allows them. No query was refused against itself, or for a `filter_inputs` on a label that nothing had filtered. None was paired with a filtered copy of itself.
- Their text ran on a new evaluator of mine, which keeps `__name__` and raises Prometheus's errors for duplicate series. It raised none. Nothing ran on a real Prometheus.
- README.md's three examples from another project, the demo, and names with Unicode spaces and invisible characters.
- 4,000 filters in a row took 1 to 3 s. A metric with 1,000 labels, and lists of 100,000 values through a ranking, `or_zero` and a ratio, took under a second.

### For the owner to decide
None of these breaks README.md or NOTES.md. `used` and `quota` are the ticket's.
1. **A graph may draw one series as two lines after `or_zero` or `or_else` on a gauge.** The server tells series apart by the metric's name too, which the proofs leave out. `used.or_zero(up)` returns `used{job="api", pod="a"}` while that pod reports, and a nameless `{job="api", pod="a"}` while it doesn't. Over time those are two series with one legend. `quota.or_else(standard)` switches names in the same way. Each instant is right, and `scaled(1.0, bytes)` on the result drops the name, but README.md doesn't warn of it. I saw this on my evaluator only.
2. **The open question on copies isn't only about rankings.** Let `standard` (job) be 40 for every job, and `a` be `quota{job="api"}` or else `standard`. `a`, filtered to `job!="cron"`, minus (`quota` or else `standard`) is refused with "a series could only meet itself", though web would be 40 - 100. Filtering after the subtraction is accepted, and gives api 0 and web -60. The same happens to two sums by job of `used` except where `draining` (job, pod), if one has `draining{job="api"}`.
3. **A comparison across jobs puts one job's value under another's name.** `quota{job="api"}.compare(:at_least, used{job="web"})` returns web c 200 and web d 200. That's api's quota, and web's is 100. Filtering the result to api is refused.
4. **A sum of `up` is still a ratio, and its true share isn't.** With two pods up, `up.sum_by(["job"]).as_percent()` is accepted and gives 200 percent, and its `complement()` gives -1. The usual `sum by (job) (up) / count by (job) (up)` is in "1/series", so `as_percent` refuses it. `average_by` gets the answer.
5. **A name may have an invisible character.** A metric or a label that's pasted with U+200B, U+FEFF or U+00AD is accepted, and the character is written as it is. The text looks right, and names something that the server doesn't have. A no-break space is refused.
