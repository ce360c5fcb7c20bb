// How a character may change. `State.rules` lists each of these.
import server/saved_state { Tx }
import ../../share/sheet { max_characters }
import ../state { State }

// Any change but taking a character out of play counts as writing it.
pub fn written_by_its_owner(before: State, after: State, edit tx: Tx) {
  holds = after.characters.all_changes(before.characters, (_, old_character, new_character) => {
    character = new_character else return true
    if old_character is some(was) {
      if was.owner_id != character.owner_id or was.battle_id != character.battle_id { return false }
      if character.is_retired and character.sheet == was.sheet { return true }
    } else if after.team_of(character.battle_id, character.owner_id) is none {
      return false
    }

    character.owner_id == tx.user_id and before.is_open(character.battle_id, tx.now)
  })

  kept =
    tx.keeps_rule("only its owner writes a character, while they play in an open battle", holds)
  proved require kept
}

pub fn removed_by_owner_or_host(before: State, after: State, edit tx: Tx) {
  holds = after.characters.all_old_rows(before.characters, character => {
    character.owner_id == tx.user_id or before.is_host(character.battle_id, tx.user_id)
  })

  kept = tx.keeps_rule("only its owner or the host takes a character out of play", holds)
  proved require kept
}

pub fn at_most_five_in_play(before: State, after: State, edit tx: Tx) {
  holds = after.characters.all_changes(before.characters, (_, old_character, new_character) => {
    character = new_character else return true
    comes_into_play = not character.is_retired and old_character?.is_retired != false
    not comes_into_play
      or after.characters_in_play(character.battle_id, character.owner_id) <= max_characters
  })

  kept = tx.keeps_rule("nobody has more than five characters in play", holds)
  proved require kept
}

// Otherwise an artist could take their character away again as soon as they'd logged a drawing.
pub fn last_one_stays(before: State, after: State, edit tx: Tx) {
  holds = after.characters.all_old_rows(before.characters, was => {
    was.is_retired
      or before.is_host(was.battle_id, tx.user_id)
      or not before.is_open(was.battle_id, tx.now)
      or not after.has_a_drawing(was.battle_id, was.owner_id)
      or after.characters_in_play(was.battle_id, was.owner_id) > 0
  })

  kept = tx.keeps_rule(
    "while the battle is open, only the host removes the last character of someone who has drawn",
    holds,
  )
  proved require kept
}

pub fn not_deleted_once_drawn(before: State, after: State, edit tx: Tx) {
  holds = after.characters.all_changes(before.characters, (id, _, character) => {
    character is not none or not after.has_been_drawn(id)
  })

  kept = tx.keeps_rule("a character that has been drawn is never deleted", holds)
  proved require kept
}
