// Units of measure, which multiply, divide and cancel as they do in physics.

import ./valid_names { complaint, is_unit_name }

// Maps each named unit to its power, so bytes per second is bytes: 1, seconds: -1.
pub type Unit { powers: Map<Text, Int> }
  // If a power of 0 were stored, two units that are the same could compare as different.
  claim every _, power in @powers { power != 0 }

Unit is Equal

pub spec fn Unit.power_of(self, name: Text) -> Int { @powers.get(name) else 0 }

// Whether this is the named unit itself, to the power of 1.
pub spec fn Unit.is_just(self, name: Str) -> Bool {
  every other: Text {
    @power_of(other) == if other == name { 1 } else { 0 }
  }
}

pub spec fn Unit.is_named(self, name: Str) -> Bool {
  match name {
    "ratio" | "1" => self == ratio
    "second" => self == seconds
    else => @is_just(name)
  }
}

pub spec fn Unit.is_product(self, left: Unit, right: Unit) -> Bool {
  every name: Text {
    @power_of(name) == left.power_of(name) + right.power_of(name)
  }
}

pub spec fn Unit.is_quotient(self, left: Unit, right: Unit) -> Bool {
  every name: Text {
    @power_of(name) == left.power_of(name) - right.power_of(name)
  }
}

// So it doesn't matter how a unit was arrived at, or in which order.
pub proof fn equal_units_have_equal_powers(a: Unit, b: Unit) {
  claim (a == b) == every name: Text { a.power_of(name) == b.power_of(name) }
}

pub data InvalidUnit { name: Text }

InvalidUnit is Shown {
  fn text(self) -> Text {
    if complaint(@name) is some(text) { return text }
    "\"{@name}\" can't name a unit: use one word, and combine units with `per` and `times`"
  }
}

pub const ratio: Unit = Unit { powers: Map() }
pub const seconds: Unit = base("seconds")
pub const bytes: Unit = base("bytes")
pub const percent: Unit = base("percent")
pub const series: Unit = base("series")

pub fn named(name: Str) -> Unit fails InvalidUnit {
  claim if succeeds { result.is_named(name) }

  if not is_unit_name(name) { fail InvalidUnit { name } }

  // These words are printed for other units, as in "1/second", so they have to mean those units.
  match name {
    "ratio" | "1" => ratio
    "second" => seconds
    else => base(name)
  }
}

fn base(name: Str) -> Unit { Unit { powers: Map.of_pairs([(copy name, 1)]) } }

pub fn Unit.times(self, other: Unit) -> Unit {
  claim result.is_product(self, other)

  @times_power(other, 1)
}

pub fn Unit.per(self, other: Unit) -> Unit {
  claim result.is_quotient(self, other)

  @times_power(other, -1)
}

fn Unit.times_power(self, other: Unit, exponent: Int) -> Unit {
  claim every name: Text {
    result.power_of(name) == @power_of(name) + other.power_of(name) * exponent
  }

  var powers = @powers
  for name, power in other.powers { powers.get_or_insert(name, 0) += power * exponent }
  powers.retain((_, power) => power != 0)
  Unit { powers }
}

pub Unit is Shown {
  fn text(self) -> Text {
    if @powers.is_empty() { return "ratio" }

    names = @powers.keys().sorted()
    above = names.filter(name => @powers[name] > 0).map(name => raised(name, @powers[name]))
    var text: Text = if above.is_empty() { "1" } else { above.join("*") }
    for name in names.filter(name => @powers[name] < 0) {
      text.add("/{raised(if name == "seconds" { "second" } else { name }, -@powers[name])}")
    }

    text
  }
}

fn raised(name: Str, power: Int) -> Text {
  if power == 1 { name } else { "{name}^{power}" }
}
