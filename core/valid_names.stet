// Which names a metric, a label or a unit can have.

// A name such as "job, instance" or `up{job="api"}` is a mistake that would silently find nothing.
pub fn is_metric_name(name: Str) -> Bool { is_one_word(name) and not name.has(',') }

// Prometheus keeps labels such as __name__ for itself, and drops them by rules of its own.
pub fn is_label_name(name: Str) -> Bool { is_metric_name(name) and not name.starts_with("__") }

// A unit named "bytes/second" would print like bytes.per(seconds), and yet differ from it.
pub fn is_unit_name(name: Str) -> Bool {
  is_one_word(name) and not name.bytes.any(b => b is '/' | '*' | '^' | '(' | ')')
}

// What every name needs. A brace would begin or end a legend's placeholder.
fn is_one_word(name: Str) -> Bool {
  not name.is_empty() and not name.chars.any(c => {
    c is '{' | '}' or c.is_space() or c.is_unsafe_to_print() or is_invisible(c)
  })
}

// These come along when a name is pasted. It looks right, and the server has no such name.
fn is_invisible(c: Char) -> Bool {
  c is '\u{ad}' | '\u{200b}' | '\u{200c}' | '\u{200d}' | '\u{2060}' | '\u{feff}'
}

// What to say of a name with an invisible character, since quoting it wouldn't show what's wrong.
pub fn complaint(name: Str) -> Text? {
  c = try name.chars.first_where(is_invisible)
  code = Int(c).hex(4).upper_ascii()
  "the name \"{name}\" has the invisible character U+{code}, so type it in by hand"
}
