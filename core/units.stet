// Units of measure, which multiply, divide and cancel as they do in physics.

// Maps each named unit to its power, so bytes per second is bytes: 1, seconds: -1. A power of 0 is
// never stored, or two units that are the same could compare as different.
pub type Unit { powers: Map<Text, Int> }

Unit is Equal

pub data InvalidUnit { name: Text }

InvalidUnit is Shown {
  fn text(self) -> Text {
    "\"{@name}\" can't name a unit: use one word, and combine units with `per` and `times`"
  }
}

pub const ratio: Unit = Unit { powers: Map() }
pub const seconds: Unit = base("seconds")
pub const bytes: Unit = base("bytes")
pub const percent: Unit = base("percent")
pub const series: Unit = base("series")

// A unit named "bytes/second" would print like bytes.per(seconds), and yet differ from it.
const reserved_characters = ascii_set(" \t\r\n/*^()\{}")

pub fn named(name: Str) -> Unit fails InvalidUnit {
  if name.is_empty() or name.find_in(reserved_characters) is not none { fail InvalidUnit { name } }
  if name == "ratio" { ratio } else { base(name) }
}

fn base(name: Str) -> Unit { Unit { powers: Map.of_pairs([(copy name, 1)]) } }

pub fn Unit.times(self, other: Unit) -> Unit { @times_power(other, 1) }

pub fn Unit.per(self, other: Unit) -> Unit { @times_power(other, -1) }

fn Unit.times_power(self, other: Unit, exponent: Int) -> Unit {
  var powers = @powers
  for name, power in other.powers { powers.get_or_insert(name, 0) += power * exponent }
  powers.retain((_, power) => power != 0)
  Unit { powers }
}

pub Unit is Shown {
  fn text(self) -> Text {
    if @powers.is_empty() { return "ratio" }

    names = @powers.keys().sorted()
    above = names.filter(name => @powers[name] > 0).map(name => raised(name, @powers[name]))
    var text: Text = if above.is_empty() { "1" } else { above.join("*") }
    for name in names.filter(name => @powers[name] < 0) {
      text.add("/{raised(if name == "seconds" { "second" } else { name }, -@powers[name])}")
    }

    text
  }
}

fn raised(name: Str, power: Int) -> Text {
  if power == 1 { name } else { "{name}^{power}" }
}
