// A small Prometheus, which parses a query's text and runs it on series in memory. It's written
// from PromQL's rules, and shares no code with the package. It's stricter than the real one in that
// it fails if a counter is aggregated.

import scan { Scanner }

// For a counter, the value stands for its rate too, whatever the window. No label has the value "",
// which stands for a missing one. A result has its metric's name until some step drops it.
pub data Series { labels: Map<Text, Text>, value: F64, is_counter: Bool = false, name: Text = "" }
pub data Stored { name: Text, series: Series }
pub data Rejected { reason: Text }

pub const bucket_bounds: List<Text> = ["0.1", "+Inf"]

type Value = number(F64) | vector(List<Series>)
type Group = neither | left | right
type Clause { on: List<Text>?, group: Group, copied: List<Text> = [] }

const word = ascii_set_where(c => c.is_letter() or c.is_digit() or c is '_' | ':')
const numeral = ascii_set("0123456789.e+-")

// PromQL reads these as its own words, in either case. Most of them can still be labels.
pub const reserved_words: List<Text> = [
  "sum", "avg", "min", "max", "count", "count_values", "group", "stddev", "stdvar", "topk",
  "bottomk", "quantile", "by", "without", "on", "ignoring", "group_left", "group_right", "bool",
  "and", "or", "unless", "atan2", "offset", "start", "end", "limitk", "limit_ratio", "inf", "nan",
]

// From the loosest to the tightest.
const operators: List<List<Text>> = [
  ["or"],
  ["and", "unless"],
  [">=", "<=", "==", "!=", ">", "<"],
  ["+", "-"],
  ["*", "/"],
]

pub fn run(query: Str, stored: [Stored]) -> List<Series> {
  var input = scan.new(query)
  series = vector(expression(edit input, stored))
  input.expect_end()
  if Set.of(series.map(each => identity(each.labels))).size < series.size {
    fail Rejected { reason: "two series have the same labels" }
  }

  series
}

// The same text for the same labels, in any order.
pub fn identity(labels: Map<Text, Text>) -> Text {
  labels.map((label, value) => "{label}={value.size}:{value}").sorted().join(",")
}

fn vector(take value: Value) -> List<Series> {
  :vector(series) = value else fail Rejected { reason: "expected a vector" }
  series
}

fn expression(edit input: Scanner, stored: [Stored], level: Int = 0) -> Value {
  if level == operators.size { return operand(edit input, stored) }

  var left = expression(edit input, stored, level + 1)
  while eat_one_of(edit input, operators[level]) is some(operator) {
    clause = matching_clause(edit input)
    left = binary(left, operator, clause, expression(edit input, stored, level + 1))
  }

  left
}

fn eat_one_of(edit input: Scanner, tokens: [Text]) -> Text? {
  for token in tokens {
    is_next = if token[0].is_letter() {
      input.eat_keyword(token, word)
    } else {
      input.eat_token(token)
    }

    if is_next { return token }
  }

  none
}

fn matching_clause(edit input: Scanner) -> Clause {
  if not input.eat_keyword("on", word) { return Clause { on: none, group: :neither } }

  on = label_list(edit input)
  for group in [Group.left, Group.right] {
    if not input.eat_keyword("group_{group.name}", word) { continue }
    copied = if input.skip_to_token() == '(' { label_list(edit input) } else { List<Text>() }
    if copied.any(label => on.has(label)) {
      fail Rejected { reason: "a label is both matched on and copied" }
    }

    return Clause { on, group, copied }
  }

  Clause { on, group: :neither }
}

fn operand(edit input: Scanner, stored: [Stored]) -> Value {
  if input.skip_to_token() is some('0'..='9' | '-') { return :number(number(edit input)) }
  if input.skip_to_token() == '(' { return parenthesized(edit input, stored) }

  name = copy input.eat_word(word)
  match name {
    // A function's name isn't a keyword, so a metric can have it too.
    "rate" | "increase" if input.peek_byte() == '(' => {
      input.expect_token("(")
      metric = copy input.eat_word(word)
      counters = select(edit input, metric, stored)
      input.expect_token("[")
      _ = input.eat_word(word)
      input.expect_token("])")
      if not counters.all(each => each.is_counter) { fail Rejected { reason: "a gauge's rate" } }
      :vector(counters.map(each => Series { ..each, is_counter: false, name: "" }))
    }
    "sum" | "avg" | "min" | "max" | "count" => {
      by_labels = if input.eat_keyword("by", word) { label_list(edit input) } else { List<Text>() }
      :vector(aggregate(name, by_labels, vector(parenthesized(edit input, stored))))
    }
    "topk" | "bottomk" => {
      by_labels = if input.eat_keyword("by", word) { label_list(edit input) } else { List<Text>() }
      input.expect_token("(")
      _ = input.skip_to_token()
      count = input.eat_word(numeral).to_int() else fail input.error("expected a count")
      input.expect_token(",")
      series = vector(expression(edit input, stored))
      input.expect_token(")")
      :vector(first_few(name, count, by_labels, series))
    }
    "histogram_quantile" if input.peek_byte() == '(' => {
      input.expect_token("(")
      fraction = number(edit input)
      input.expect_token(",")
      buckets = vector(expression(edit input, stored))
      input.expect_token(")")
      :vector(quantile(fraction, buckets))
    }
    else => :vector(select(edit input, name, stored))
  }
}

fn parenthesized(edit input: Scanner, stored: [Stored]) -> Value {
  input.expect_token("(")
  value = expression(edit input, stored)
  input.expect_token(")")
  value
}

fn number(edit input: Scanner) -> F64 {
  input.eat_word(numeral).to_float() else fail input.error("expected a number")
}

fn label_list(edit input: Scanner) -> List<Text> {
  input.expect_token("(")
  var labels = List<Text>()
  while not input.eat_token(")") {
    if not labels.is_empty() { input.expect_token(",") }
    labels.push(label_name(edit input))
  }

  labels
}

fn label_name(edit input: Scanner) -> Text {
  if input.skip_to_token() == '"' { return string(edit input) }
  name = copy input.eat_word(word)
  if name.is_empty() or name[0].is_digit() or name.has(':') { fail input.error("expected a label") }
  if name.lower_ascii() is "without" | "inf" | "nan" { fail input.error("expected a label") }
  name
}

fn string(edit input: Scanner) -> Text {
  input.expect_token("\"")
  var text = ""
  loop {
    text.add(input.eat_chars_while(c => c is not '"' | '\\' | '\n' | '\u{fffd}'))
    if input.eat("\"") { return text }
    if input.eat(`\u`) {
      text.push_char(code_point(edit input, 4))
    } else if input.eat(`\U`) {
      text.push_char(code_point(edit input, 8))
    } else if input.eat(`\\`) {
      text.add(`\`)
    } else if input.eat(`\"`) {
      text.add(`"`)
    } else {
      fail input.error("expected the rest of a string")
    }
  }
}

fn code_point(edit input: Scanner, length: Int) -> Char {
  var digits = ""
  for _ in 0..length {
    digits.push_char(input.next() else fail input.error("expected a digit"))
  }

  code = digits.parse_digits(16) else fail input.error("expected hex")
  Char.of(u32(code)) else fail input.error("expected a character")
}

fn select(edit input: Scanner, name: Str, stored: [Stored]) -> List<Series> {
  if reserved_words.has(name.lower_ascii()) { fail input.error("expected a metric") }

  var found = stored.filter(each => name.is_empty() or each.name == name)
  if input.eat("\{") {
    loop {
      label = label_name(edit input)
      operator = eat_one_of(edit input, ["=~", "!~", "!=", "="]) else fail input.error("expected =")
      text = string(edit input)
      listed: List<Text> = if operator.ends_with("~") { alternatives(text) } else { [text] }
      found.retain(each => {
        value = if label == "__name__" { each.name } else { each.series.labels.get(label) else "" }
        listed.has(value) == operator.starts_with("=")
      })

      if input.eat_token("}") { break }
      input.expect_token(",")
    }
  }

  found.map(each => Series { ..each.series, name: each.name })
}

// The only regular expressions that it knows are choices among literal texts, and two classes of
// status.
fn alternatives(regex: Str) -> List<Text> {
  if regex is "4.." | "5.." {
    return List.filled_by(100, i => "{regex[..1]}{i.zero_pad(2)}")
  }

  var texts: List<Text> = [""], is_escaped = false
  for c in regex.chars {
    is_special =
      c is '\\' | '|' | '.' | '*' | '+' | '?' | '^' | '$' | '(' | ')' | '[' | ']' | '{' | '}'
    if is_escaped == is_special {
      texts[texts.size - 1].push_char(c)
      is_escaped = false
    } else if c == '\\' {
      is_escaped = true
    } else if c == '|' {
      texts.push("")
    } else {
      fail Rejected { reason: "not a literal: {regex}" }
    }
  }

  texts
}

pub fn keeping(labels: Map<Text, Text>, names: [Text]) -> Map<Text, Text> {
  labels.filter((label, _) => names.has(label))
}

fn groups(series: [Series], names: [Text]) -> List<List<Series>> {
  if series.any(each => each.is_counter) { fail Rejected { reason: "a counter was aggregated" } }
  series.group_by(each => identity(keeping(each.labels, names))).values()
}

pub fn aggregate(name: Str, by_labels: [Text], series: [Series]) -> List<Series> {
  groups(series, by_labels).map(group => {
    var total = 0.0, lowest = group[0].value, highest = group[0].value
    for each in group {
      total += each.value
      if each.value < lowest { lowest = each.value }
      if each.value > highest { highest = each.value }
    }

    value = match name {
      "sum" => total
      "avg" => total / F64(group.size)
      "min" => lowest
      "max" => highest
      else => F64(group.size)
    }

    Series { labels: keeping(group[0].labels, by_labels), value }
  })
}

// NaN comes last either way, as in Prometheus. This server settles ties by the labels.
pub fn first_few(name: Str, count: Int, by_labels: [Text], series: [Series]) -> List<Series> {
  groups(series, by_labels).flat_map(group => {
    ranked = group.sorted_by(each => {
      place = if each.value.is_nan() {
        0.0
      } else if name == "topk" {
        -each.value
      } else {
        each.value
      }

      (each.value.is_nan(), place, identity(each.labels))
    })

    copy ranked.first_items(count)
  })
}

// The value is a stand-in for the real estimate. Like that, it depends on every bucket.
fn quantile(fraction: F64, buckets: [Series]) -> List<Series> {
  others =
    Set.of(buckets.flat_map(each => each.labels.keys())).filter(label => label != "le").keys()
  if buckets.any(each => not each.labels.has("le"))
      or groups(buckets, others).any(group => group.size != bucket_bounds.size) {
    fail Rejected { reason: "some buckets are missing" }
  }

  aggregate("sum", others, buckets).map(each => Series { ..each, value: each.value * fraction })
}

fn binary(left: Value, operator: Str, clause: Clause, right: Value) -> Value {
  if operator is "and" | "unless" | "or" {
    return :vector(as_sets(vector(left), operator, clause, vector(right)))
  }

  :vector(match (left, right) {
    (:vector(a), :vector(b)) => paired(a, operator, clause, b)
    _ if clause.on is not none => fail Rejected { reason: "only vectors can be matched" }
    (:vector(a), :number(n)) =>
      a.filter_map(each => some(each.after(operator, try apply(each.value, operator, n))))
    (:number(n), :vector(b)) =>
      b.filter_map(each => some(each.after(operator, try apply(n, operator, each.value))))
    (:number(_), :number(_)) => fail Rejected { reason: "expected a vector" }
  })
}

// Arithmetic drops the metric's name, and a comparison doesn't.
fn Series.after(self, operator: Str, value: F64) -> Series {
  Series { ..self, value, name: if operator is "+" | "-" | "*" | "/" { "" } else { @name } }
}

fn paired(left: [Series], operator: Str, clause: Clause, right: [Series]) -> List<Series> {
  (many, one) = if clause.group == :right { (right, left) } else { (left, right) }
  partners = Map.of(one, each => (identity(clause.matched(each)), copy each))
  if partners.size < one.size { fail Rejected { reason: "many-to-many matching" } }

  var results = List<Series>(), used = Set<Text>()
  for each in many {
    key = identity(clause.matched(each))
    partner = partners.get(key) else continue
    if clause.group == :neither and not used.add(key) {
      fail Rejected { reason: "many-to-one matching must be explicit" }
    }

    (a, b) = if clause.group == :right { (partner, each) } else { (each, partner) }
    value = apply(a.value, operator, b.value) else continue
    var labels = if clause.group == :neither { clause.matched(each) } else { each.labels }
    labels.retain((label, _) => not clause.copied.has(label))
    for label, text in keeping(partner.labels, clause.copied) { labels[label] = text }

    // `on` without a group keeps just the labels that it lists, and the name counts as one.
    var result = Series { ..each.after(operator, value), labels }
    if clause.group == :neither and clause.on is not none { result.name = "" }
    results.push(result)
  }

  results
}

fn as_sets(left: [Series], operator: Str, clause: Clause, right: [Series]) -> List<Series> {
  if clause.group != :neither {
    fail Rejected { reason: "a set operator can't have a group" }
  }

  (judged, others) = if operator == "or" { (right, left) } else { (left, right) }
  keys = Set.of(others.map(each => identity(clause.matched(each))))
  kept = judged.filter(each => keys.has(identity(clause.matched(each))) == (operator == "and"))
  if operator == "or" { left + kept } else { kept }
}

fn Clause.matched(self, series: Series) -> Map<Text, Text> {
  if @on is some(names) { keeping(series.labels, names) } else { series.labels }
}

// A comparison gives its left value if it holds, and otherwise drops the series.
pub fn apply(a: F64, operator: Str, b: F64) -> F64? {
  holds = match operator {
    "+" => return a + b
    "-" => return a - b
    "*" => return a * b
    "/" => return a / b
    ">" => a > b
    ">=" => a >= b
    "<" => a < b
    "<=" => a <= b
    "==" => a == b
    else => a != b
  }

  if holds { a } else { none }
}

pub fn sample(
  name: Str,
  labels: List<(Text, Text)>,
  value: F64,
  is_counter: Bool = false,
) -> Stored {
  Stored { name, series: Series { labels: Map.of_pairs(labels), value, is_counter } }
}

fn results_of(query: Str) -> List<Series> {
  stored = [
    sample("errors", [("method", "get"), ("code", "500")], 24.0),
    sample("errors", [("method", "get"), ("code", "404")], 30.0),
    sample("errors", [("method", "put"), ("code", "501")], 3.0),
    sample("requests", [("method", "get")], 600.0),
    sample("starts_total", [], 2.0, is_counter: true),
  ]

  run(query, stored)
}

fn values_of(query: Str) -> List<F64> { results_of(query).map(each => each.value) }

fn names_of(query: Str) -> List<Text> { results_of(query).map(each => each.name) }

test "the small Prometheus matches series as the real one does" {
  expect values_of("errors / requests") == []
  expect values_of(`errors{code="500"} / on (method) requests`) == [0.04]
  expect values_of("errors / on (method) group_left requests") == [0.04, 0.05]
  expect values_of("requests > on (method) group_right () errors") == [600.0, 600.0]
  expect values_of("1 - sum(errors) * 2") == [-113.0]
  expect values_of("errors / on (method) requests") fails Rejected { .. }
  expect values_of("errors / on (method) group_left () errors") fails Rejected { .. }
  expect values_of(`sum by (code) (requests + on (method) group_left (code) errors{code="500"})`)
    == [624.0]
  expect values_of("sum by (code) (errors / on (method) group_left (code) requests)") == [0.09]
  expect values_of("errors / on (method) group_left (method) requests") fails Rejected { .. }
  expect values_of("sum(starts_total)") fails Rejected { .. }
}

test "the small Prometheus has the real one's set operators" {
  expect values_of("errors and requests") == []
  expect values_of("errors and on (method) requests") == [24.0, 30.0]
  expect values_of("requests and on (method) errors") == [600.0]
  expect values_of("errors unless on (method) requests") == [3.0]
  expect values_of(`requests or errors{code=~"5.."}`) == [600.0, 24.0, 3.0]
  expect values_of("requests or on (method) errors") == [600.0, 3.0]
  expect values_of("requests or errors and errors < 5") == [600.0, 3.0]
  expect values_of("errors unless errors > 5 and errors > 25") == []
  expect values_of("errors and on (method) group_left () requests") fails Rejected { .. }
  expect values_of("errors or 0") fails Rejected { .. }
}

test "the small Prometheus ranks series as the real one does" {
  expect values_of("topk(2, errors)") == [30.0, 24.0]
  expect values_of("bottomk(2, errors)") == [3.0, 24.0]
  expect values_of("topk(9, errors)") == [30.0, 24.0, 3.0]
  expect values_of("topk by (method) (1, errors)") == [30.0, 3.0]
  expect values_of("errors unless topk(1, errors)") == [24.0, 3.0]
  expect values_of("bottomk(1, (errors - 3) / (errors - 3))") == [1.0]
  expect values_of("topk(1, starts_total)") fails Rejected { .. }
}

test "the small Prometheus keeps a metric's name where the real one does" {
  expect names_of("requests or on (method) errors") == ["requests", "errors"]
  expect names_of("topk(1, errors > 5) and on (method) requests") == ["errors"]
  expect names_of("requests >= requests") == ["requests"]
  expect names_of("errors < on (method) group_left () requests") == ["errors", "errors"]
  expect names_of("requests > on (method) group_right () errors") == ["errors", "errors"]
  expect names_of(
    each(
      "requests >= on (method) requests",
      "requests * 1",
      "1 - requests",
      "requests + requests",
      "max by (method) (requests)",
      "rate(starts_total[5m])",
    )
  ) == [""]
}
