// The metrics that composed queries start from, with series that are drawn for them.

import promql { Kind, Query }
import random { Rng }

import ../../prometheus { Series, Stored, bucket_bounds, identity, run }
import ./composed { Composed }

// A series lacks a label whose value is "". Filters only list the first three, so a label that
// isn't fixed always has at least two values.
pub const label_values: List<Text> = ["a", "b", "", "c", "d"]
pub const label_names: List<Text> = ["job", "pod", "cloud.zone"]

pub const declarations: List<(Text, Kind, List<Text>)> = [
  ("hits", :counter, ["job", "pod"]),
  ("misses", :counter, ["cloud.zone", "job"]),
  ("heap", :gauge, ["job", "pod", "cloud.zone"]),
  ("budget", :gauge, ["job"]),
  ("price", :gauge, ["cloud.zone"]),
  ("delay", :histogram, ["job", "pod"]),
]

// In `complete`, every combination of labels has a series. Some may be missing from `stored`.
pub data World { complete: List<Stored>, stored: List<Stored>, rng: Rng }

pub fn World.new(seed: u64, is_complete: Bool) -> World {
  var rng = random.new(seed), complete = List<Stored>(), stored = List<Stored>()
  for (name, kind, names) in declarations {
    for labels in combinations(names) {
      var parts: List<(Text, Map<Text, Text>)> = [(name, labels)]
      if kind == :histogram {
        parts = [("{name}_sum", labels), ("{name}_count", labels)]
        for bound in bucket_bounds {
          parts.push(("{name}_bucket", with_label(labels, "le", bound)))
        }
      }

      is_stored = is_complete or rng.chance(0.7)
      for (part, part_labels) in parts {
        value = F64(rng.between(1, 99))
        series = Series { labels: part_labels, value, is_counter: kind != :gauge }
        complete.push(Stored { name: part, series })
        if is_stored { stored.push(Stored { name: part, series }) }
      }
    }
  }

  World { complete, stored, rng }
}

fn combinations(names: [Text]) -> List<Map<Text, Text>> {
  first = names.first() else return [Map()]
  combinations(names[1..])
    .flat_map(rest => label_values.map(value => with_label(rest, first, value)))
}

fn with_label(take labels: Map<Text, Text>, label: Str, value: Str) -> Map<Text, Text> {
  if not value.is_empty() { labels[label] = value }
  labels
}

pub fn value_of(series: Series, label: Str) -> Text { series.labels.get(label) else "" }

pub fn values_of(series: [Series], label: Str) -> Set<Text> {
  Set.of(series.map(each => value_of(each, label)))
}

pub fn World.results(self, query: Query) -> List<Series> { run(query.build().text, @stored) }

pub fn World.possible(self, made: Composed) -> List<Series> {
  run(made.outline.build().text, @complete)
}

pub fn lines(series: [Series]) -> List<Text> {
  series.map(each => "{identity(each.labels)} {each.value}").sorted()
}
