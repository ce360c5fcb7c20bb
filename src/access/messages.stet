// Who may read and write the messages about a drawing.
part of access

pub fn check_may_talk(db: State, user: User, drawing_id: Str) {
  saved = drawing(db, user, drawing_id)
  if not is_involved(db, user, saved) {
    fail calls.forbidden("That's between the artist, the character's owner and the host.")
  }

  // Decisions aren't counted, and aren't held up, so a drawing can always be settled.
  if not db.is_host(saved.battle_id, user.id)
      and db.messages_sent(saved.battle_id, user.id) >= max_own_messages {
    fail calls.forbidden(
      "You've sent {max_own_messages} messages in this battle, which is the limit."
    )
  }

  sent = messages(db, user, drawing_id).count(it => it.author_id == user.id and it.decision is none)
  if sent >= max_own_messages_per_drawing {
    fail calls.forbidden(
      "You've sent {max_own_messages_per_drawing} messages about this drawing, which is the limit."
    )
  }
}

// This is the only way to look inside a message, as main.stet claims.
pub fn read_message(db: State, user: User, stored: Private<Message>) -> Message? {
  claim if result is not none {
    db.drawings.row(stored.owner) is some(about)
      and (about.artist_id == user.id
        or about.owner_id == user.id
        or db.battles.row(about.battle_id)?.host_id == user.id)
  }

  saved = try db.drawings.get(stored.owner)
  if not is_involved(db, user, saved) { return none }
  stored.read(private_rows.read_as(stored.owner))
}

// The oldest comes first. An onlooker gets none.
pub fn messages(db: State, user: User, drawing_id: Str) -> List<Message> {
  db.messages.all().under(drawing_id).values().filter_map(stored => read_message(db, user, stored))
}
