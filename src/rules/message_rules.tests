import server/private_rows { Private }
import ../rows { Message }
import ../state { is_allowed, sample }

fn write(edit db: State, text: Str) {
  message = Message { author_id: "ann", sent_at: Moment.epoch(), decision: none, text }
  db.messages.put(("sketch", "1"), Private("sketch", message))
}

test "only the artist, the owner and the host add messages, and nobody changes one" {
  involved = each("ann", "bo", "hana")
  expect is_allowed(involved, db => write(edit db, "Lovely"))
  expect not is_allowed("di", db => write(edit db, "Lovely"))

  var start = sample()
  write(edit start, "Lovely")
  expect not is_allowed(involved, starting_from: copy start, db => write(edit db, "Awful"))
  expect not is_allowed(involved, starting_from: start, db => db.messages.remove(("sketch", "1")))
}
