// How the messages about a drawing may change. `State.rules` gives each of these its name.
import server/private_rows
import server/saved_state { Tx }
import ../../share/artwork { max_battle_messages }
import ../state { State }

pub fn added_by_those_involved(before: State, after: State, tx: Tx) -> Bool {
  after.messages.all_changes(before.messages, (key, old_message, new_message) => {
    (none, some(message)) = (old_message, new_message) else return false
    drawing = after.drawings.get(key.0) else return false
    is_involved = drawing.artist_id == tx.user_id
      or drawing.owner_id == tx.user_id
      or after.is_host(drawing.battle_id, tx.user_id)
    is_involved and message.owner == key.0
  })
}

// main.stet lets this look inside a message, so it mustn't return any part of one.
pub fn signed_by_its_author(before: State, after: State, tx: Tx) -> Bool {
  after.messages.all_changes(before.messages, (_, _, new_message) => {
    stored = new_message else return true
    stored.read(private_rows.read_as(stored.owner)) is some(message)
      and message.author_id == tx.user_id
      and message.sent_at == tx.now
  })
}

// A decision adds nothing to the count, so it's taken even from someone who is over the limit.
pub fn only_so_many(before: State, after: State, tx: Tx) -> Bool {
  added = after.messages.count_by(it => it.sender, tx.user_id)
    - before.messages.count_by(it => it.sender, tx.user_id)
  added <= 0 or after.messages.all_changes(before.messages, (key, _, _) => {
    drawing = after.drawings.get(key.0) else return false
    before.is_host(drawing.battle_id, tx.user_id)
      or before.messages_sent(drawing.battle_id, tx.user_id) + added <= max_battle_messages
  })
}
