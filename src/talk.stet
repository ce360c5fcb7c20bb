// The private conversation about a drawing, which also records each decision on it.
import calls
import server/backend { Tx, User }
import server/private_rows { Private }
import ../share/artwork { Decision, Note, Part }
import ./access
import ./account
import ./rows { Drawing, Message }
import ./state { State }

pub data Remark {
  author: Text,
  author_part: Part,
  sent_at: Moment,
  decision: Decision?,
  text: Text,
}

// `State.rules` lets only those who have a part in a drawing write about it.
pub fn Remark.new(db: State, drawing: Drawing, message: Message) -> Remark {
  Message { author_id, sent_at, decision, text } = message
  author_part = drawing.part_of(author_id)
  Remark { author: account.name_of(db, author_id), author_part, sent_at, decision, text }
}

// Gives none to someone who isn't part of the conversation.
export query about(user: User, db: State, drawing_id: Text) -> List<Remark>? {
  claim (succeeds and result is not none)
    == (db.drawings.row(drawing_id) is some(row)
      and (row.artist_id == user.id
        or row.owner_id == user.id
        or db.battles.row(row.battle_id)?.host_id == user.id))

  drawing = access.drawing(db, user, drawing_id)
  if not access.is_involved(db, user, drawing) { return none }
  access.messages(db, user, drawing_id).map(message => Remark(db, drawing, message))
}

export mutation send(user: User, edit db: State, edit tx: Tx, drawing_id: Text, text: Note) {
  access.check_may_talk(db, user, drawing_id)
  if text.is_blank() { fail calls.invalid("Write a message first.", field: "text") }
  record(edit db, edit tx, drawing_id, none, text)
}

pub fn record(edit db: State, edit tx: Tx, drawing_id: Str, decision: Decision?, text: Note) {
  // A decision never counts toward its author's limit.
  claim if decision is not none {
    db.messages.rows_with(it => it.sender, tx.user_id).size()
      == (old db).messages.rows_with(it => it.sender, tx.user_id).size()
  }

  message = Message { author_id: tx.user_id, sent_at: tx.now, decision, text }
  db.messages.insert((drawing_id, tx.new_id()), Private(drawing_id, message))
}
