// Writes a tree as PromQL. All of a caller's text is quoted or escaped here, and nowhere else.

import ./filters { Condition }
import ./matching { Matching }
import ./origins { filtered_labels, origins }
import ./tree { Expr, Operator, Selector, SetOperator, Window }

pub fn text_of(expr: Expr) -> Text {
  var out = ""
  write(edit out, expr)
  out
}

// allow(may-not-terminate): a ranking's origins are no deeper than its operand.
fn write(edit out: Text, expr: Expr) {
  match expr {
    :select(selector) => out.add(selector_text(selector))
    :change(change, selector, window) =>
      out.add("{change.name}({selector_text(selector)}[{window_text(window)}])")
    :aggregate(aggregation, kept, inner) => {
      out.add(aggregation.name)
      out.add(grouping_text(kept))
      out.add("(")
      write(edit out, inner)
      out.add(")")
    }
    :percentile(rank, buckets) => {
      out.add("histogram_quantile({hundredth_of(rank)}, ")
      write(edit out, buckets)
      out.add(")")
    }
    :ranked(ranking, inner, later) => {
      out.add(ranking.direction.name)
      out.add(grouping_text(ranking.within))
      out.add("({ranking.count}, ")
      write(edit out, inner)
      out.add(")")
      for label in filtered_labels(later) {
        out.add(" and on ({label_text(label)}) ")

        write_operand(edit out, origins(inner, label, later), set_precedence(:only_where) + 1)
      }
    }
    :binary(left, operator, matching, right) => {
      write_operand(edit out, left, precedence(operator))
      out.add(" {symbol(operator)}{matching_text(matching)} ")
      write_operand(edit out, right, precedence(operator) + 1)
    }
    :with_number(inner, operator, number) => {
      write_operand(edit out, inner, precedence(operator))
      out.add(" {symbol(operator)} {number}")
    }
    :complement(inner) => {
      out.add("1 - ")
      write_operand(edit out, inner, precedence(:subtract) + 1)
    }
    :set(left, operator, matching, right) => {
      write_operand(edit out, left, set_precedence(operator))
      out.add(" {keyword(operator)}{partners_text(matching)} ")
      write_operand(edit out, right, set_precedence(operator) + 1)
    }
  }
}

// Adds parentheses if the operand's own operator has less precedence than its place needs.
fn write_operand(edit out: Text, operand: Expr, needed: Int) {
  is_loose = match operand {
    :binary(_, operator, _, _) | :with_number(_, operator, _) => precedence(operator) < needed
    :complement(_) => precedence(:subtract) < needed
    :set(_, operator, _, _) => set_precedence(operator) < needed
    :ranked(_, _, later) =>
      not filtered_labels(later).is_empty() and set_precedence(:only_where) < needed
    :select(_) | :change(_, _, _) | :aggregate(_, _, _) | :percentile(_, _) => false
  }

  if is_loose { out.add("(") }
  write(edit out, operand)
  if is_loose { out.add(")") }
}

table set_precedence(operator: SetOperator) -> Int {
  :or_else or :or_zero         => 1
  :only_where or :except_where => 2
}

table precedence(operator: Operator) -> Int {
  :compare(_)          => 3
  :add or :subtract    => 4
  :multiply or :divide => 5
}

table keyword(operator: SetOperator) -> Str {
  :only_where          => "and"
  :except_where        => "unless"
  :or_else or :or_zero => "or"
}

table symbol(operator: Operator) -> Str {
  :add                 => "+"
  :subtract            => "-"
  :multiply            => "*"
  :divide              => "/"
  :compare(:above)     => ">"
  :compare(:at_least)  => ">="
  :compare(:below)     => "<"
  :compare(:at_most)   => "<="
  :compare(:equal)     => "=="
  :compare(:not_equal) => "!="
}

fn grouping_text(labels: [Text]) -> Text {
  if labels.is_empty() { "" } else { " by {label_list(labels)} " }
}

// The list after group_left is written even if it's empty, or an operand in parentheses would be
// read as that list.
fn matching_text(matching: Matching) -> Text {
  match matching {
    :all_labels => ""
    :on(shared) => " on {label_list(shared)}"
    :group_left(shared, copied) => " on {label_list(shared)} group_left {label_list(copied)}"
    :group_right(shared, copied) => " on {label_list(shared)} group_right {label_list(copied)}"
  }
}

// A set operator can't have a group.
fn partners_text(matching: Matching) -> Text {
  match matching {
    :all_labels => ""
    :on(shared) | :group_left(shared, _) | :group_right(shared, _) => " on {label_list(shared)}"
  }
}

// Moves the decimal point, since dividing 99.9 by 100 would give 0.9990000000000001.
fn hundredth_of(number: F64) -> F64 {
  text = "{number}"
  (digits, exponent) = text.cut('e')
  power = (exponent else "0").to_int() else panic("an exponent is a whole number")
  "{digits}e{power - 2}".to_float() else panic("a finite number reads back")
}

const time_units: List<(Text, Duration)> = [
  ("d", 24h),
  ("h", 1h),
  ("m", 1m),
  ("s", 1s),
  ("ms", 1ms),
]

fn window_text(window: Window) -> Text {
  var out = "", rest: Duration = window
  for (suffix, length) in time_units {
    count = rest / length
    if count > 0 { out.add("{count}{suffix}") }
    rest -= length * count
  }

  out
}

fn label_list(labels: [Text]) -> Text { "({labels.map(label => label_text(label)).join(", ")})" }

fn selector_text(selector: Selector) -> Text {
  var parts = List<Text>()
  for label, values in selector.filters.labels { parts.append(matchers(label, :among(values))) }
  for filter in selector.filters.patterns { parts.append(matchers(filter.label, filter.condition)) }

  if not is_bare_metric_name(selector.name) {
    parts.insert(0, "__name__={quoted(selector.name)}")
    return "\{{parts.join(", ")}}"
  }

  if parts.is_empty() { selector.name } else { "{selector.name}\{{parts.join(", ")}}" }
}

fn matchers(label: Str, condition: Condition) -> List<Text> {
  name = label_text(label)
  match condition {
    // No series passes both of these, whereas an empty list would pass those that lack the label.
    :among(:only(values)) if values.is_empty() => ["{name}=\"\"", "{name}!=\"\""]
    :among(:only(values)) if values.size == 1 => ["{name}={quoted(values.key_at(0))}"]
    :among(:only(values)) => ["{name}=~{quoted(values.map(value => as_regex(value)).join("|"))}"]
    :among(:all_but(values)) => values.map(value => "{name}!={quoted(value)}")
    :matches(regex) => ["{name}=~{quoted(regex)}"]
    :not_matches(regex) => ["{name}!~{quoted(regex)}"]
  }
}

// A regular expression that matches just this text.
fn as_regex(text: Str) -> Text {
  var out = ""
  for c in text.chars {
    if `\.+*?()|[]{}^$`.chars.has(c) { out.push('\\') }
    out.push_char(c)
  }

  out
}

// Prometheus accepts its other keywords as labels.
fn label_text(label: Str) -> Text {
  is_bare = is_identifier(label) and label.lower_ascii() is not "without" | "inf" | "nan"
  if is_bare { label } else { quoted(label) }
}

// Prometheus reads these as keywords or numbers, in either case.
const keywords: List<Text> = [
  "and", "anchored", "atan2", "avg", "bool", "bottomk", "by", "count", "count_values", "end",
  "fill", "fill_left", "fill_right", "group", "group_left", "group_right", "ignoring", "inf",
  "limit_ratio", "limitk", "max", "min", "nan", "offset", "on", "or", "quantile", "smoothed",
  "start", "stddev", "stdvar", "step", "sum", "topk", "unless", "without",
]

fn is_bare_metric_name(name: Str) -> Bool {
  is_identifier(name.replace(":", "_")) and not keywords.has(name.lower_ascii())
}

fn is_identifier(name: Str) -> Bool {
  first = name.get(0) else return false
  not first.is_digit() and name.bytes.all(b => b.is_letter() or b.is_digit() or b == '_')
}

fn quoted(text: Str) -> Text {
  var out = "\""
  for c in text.chars {
    if c is '"' | '\\' {
      out.add("\\{c}")
    } else if c.is_unsafe_to_print() or Int(c) == 0xfffd {
      // Prometheus takes a bare U+FFFD for invalid UTF-8.
      out.add(if Int(c) <= 0xffff { "\\u{Int(c).hex(4)}" } else { "\\U{Int(c).hex(8)}" })
    } else {
      out.push_char(c)
    }
  }

  out + "\""
}
