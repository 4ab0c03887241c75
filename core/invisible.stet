// Characters that come along when a name is pasted. It looks right, and the server has no such
// name.

pub fn is_invisible(c: Char) -> Bool {
  c is '\u{ad}' | '\u{200b}' | '\u{200c}' | '\u{200d}' | '\u{2060}' | '\u{feff}'
}

// What to say of a name that has one, since quoting the name wouldn't show what's wrong.
pub fn complaint(name: Str) -> Text? {
  c = try name.chars.first_where(is_invisible)
  code = Int(c).hex(4).upper_ascii()
  "the name \"{name}\" has the invisible character U+{code}, so type it in by hand"
}
