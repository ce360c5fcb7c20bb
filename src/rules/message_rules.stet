// How the messages about a drawing may change. `State.rules` lists each of these.
import server/private_rows
import server/saved_state { Tx }
import ../../share/artwork { max_own_messages }
import ../state { State }

pub fn added_by_those_involved(before: State, after: State, edit tx: Tx) {
  holds = after.messages.all_changes(before.messages, (key, old_message, new_message) => {
    (none, some(message)) = (old_message, new_message) else return false
    drawing = after.drawings.get(key.0) else return false
    is_involved = drawing.artist_id == tx.user_id
      or drawing.owner_id == tx.user_id
      or after.is_host(drawing.battle_id, tx.user_id)
    is_involved and message.owner == key.0
  })

  kept = tx.keeps_rule(
    "only the artist, the owner and the host add messages, and nobody changes one",
    holds,
  )
  proved require kept
}

// main.stet lets this look inside a message, so it mustn't return any part of one.
pub fn signed_by_its_author(before: State, after: State, edit tx: Tx) {
  holds = after.messages.all_changes(before.messages, (_, _, new_message) => {
    stored = new_message else return true
    stored.read(private_rows.read_as(stored.owner)) is some(message)
      and message.author_id == tx.user_id
      and message.sent_at == tx.now
  })

  kept = tx.keeps_rule("a message bears its author's name, and the time that it was sent", holds)
  proved require kept
}

// A decision adds nothing to the count, so it's taken even from someone who is over the limit.
pub fn author_is_within_limit(before: State, after: State, edit tx: Tx) {
  added = after.messages.count_by(it => it.sender, tx.user_id)
    - before.messages.count_by(it => it.sender, tx.user_id)
  holds = added <= 0 or after.messages.all_changes(before.messages, (key, _, _) => {
    drawing = after.drawings.get(key.0) else return false
    before.is_host(drawing.battle_id, tx.user_id)
      or before.messages_sent(drawing.battle_id, tx.user_id) + added <= max_own_messages
  })

  kept = tx.keeps_rule("nobody but its host sends more than 500 messages in a battle", holds)
  proved require kept
}
