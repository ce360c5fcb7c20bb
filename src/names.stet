// The names of members and characters. Those that were saved long ago may have line breaks, so
// their types can't rule those out.

// These are all that Unicode has, apart from a return and a line feed together.
fn is_line_break(c: Char) -> Bool {
  c is '\n' | '\u{b}' | '\u{c}' | '\r' | '\u{85}' | '\u{2028}' | '\u{2029}'
}

pub fn is_one_line(name: Str) -> Bool {
  for c in name.chars {
    if is_line_break(c) { return false }
  }

  true
}
