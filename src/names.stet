// The names of members and characters. Those that were saved long ago may have line breaks, so
// their types can't rule those out.
import calls

// All that Unicode has. The pair comes first, since it's just one break.
const breaks: [Str] = ["\r\n", "\n", "\r", "\u{b}", "\u{c}", "\u{85}", "\u{2028}", "\u{2029}"]

pub fn is_one_line(name: Str) -> Bool { not breaks.any(it => name.contains(it)) }

pub fn check_new(name: Str) {
  if not is_one_line(name) {
    fail calls.invalid("Keep the name to one line.", field: "name")
  }
}

pub fn on_one_line(text: Str) -> Text {
  var line = Text(text)
  for it in breaks { line = line.replace(it, " ") }
  line
}
