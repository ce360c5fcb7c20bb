import server/private_rows { Private }
import ../../share/artwork { Decision }
import ../rows { Message }
import ../state { closing_time, is_allowed, sample }

fn message_by(author_id: Str, text: Str = "Lovely") -> Message {
  Message { author_id, sent_at: closing_time() - 1h, decision: none, text }
}

fn write(edit db: State, message: Message, readers_of: Str = "sketch") {
  db.messages.put(("sketch", "1"), Private(readers_of, message))
}

test "only the artist, the owner and the host add messages, and nobody changes one" {
  involved = each("ann", "bo", "hana")
  expect is_allowed(involved, db => write(edit db, message_by(involved)))
  expect not is_allowed("di", db => write(edit db, message_by("di")))
  expect not is_allowed(involved, db => write(edit db, message_by(involved), readers_of: "another"))

  var start = sample()
  write(edit start, message_by(involved))
  rewritten = message_by(involved, text: "Awful")
  expect not is_allowed(involved, starting_from: copy start, db => write(edit db, rewritten))
  expect not is_allowed(involved, starting_from: start, db => db.messages.remove(("sketch", "1")))
}

test "a message bears its author's name, and the time that it was sent" {
  expect not is_allowed(each("bo", "hana"), db => write(edit db, message_by("ann")))

  backdated = Message { ..message_by("ann"), sent_at: closing_time() - 2h }
  expect not is_allowed("ann", db => write(edit db, backdated))
}

test "nobody but the host adds a 501st message, and anyone can add a decision" {
  (who, sent, adding) = (each("ann", "bo", "hana"), each(498, 499, 500, 600), each(1, 2))
  var start = sample()
  for i in 0..sent {
    start.messages.put(("sketch", "old-{i}"), Private("sketch", message_by(who)))
  }

  message = Message { ..message_by(who), decision: each(none, some(Decision.acknowledge)) }
  expect is_allowed(who, starting_from: start, db => {
    for i in 0..adding {
      db.messages.put(("sketch", "new-{i}"), Private("sketch", message))
    }
  }) == (who == "hana" or message.decision is not none or sent + adding <= 500)
}
