// The names of members, characters, teams and battles. Those that were saved long ago may have
// line breaks or direction marks, so their types can't rule those out.
import calls

// All that Unicode has. The pair comes first, since it's just one break.
const breaks: [Str] = ["\r\n", "\n", "\r", "\u{b}", "\u{c}", "\u{85}", "\u{2028}", "\u{2029}"]

pub fn is_one_line(name: Str) -> Bool { not breaks.any(it => name.contains(it)) }

// These marks are invisible, and can turn the words that follow a name backward.
pub fn has_direction_mark(name: Str) -> Bool {
  name.chars.any(it => it is '\u{202a}'..='\u{202e}' | '\u{2066}'..='\u{2069}')
}

pub fn check_new(name: Str) {
  if not is_one_line(name) {
    fail calls.invalid("Keep the name to one line.", field: "name")
  }

  check_direction(name, "name")
}

const retype_it = "This has an invisible mark that can turn text backward. Delete it all, and type"
  + " it again without pasting."

pub fn check_direction(name: Str, field: Str) {
  if has_direction_mark(name) { fail calls.invalid(retype_it, field: field) }
}

pub fn on_one_line(text: Str) -> Text {
  var line = Text(text)
  for it in breaks { line = line.replace(it, " ") }
  line
}
