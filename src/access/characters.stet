// Who may add, draw, change and remove a character. Everyone who is signed in may see every one.
part of access

// These two give ids, since a battle's sheets may not all fit in a request's memory.

// The oldest comes first.
pub fn character_ids_in_play(db: State, _: User, battle_id: Str) -> List<Text> {
  claim every id in result { rulebook.is_in_play(db, battle_id, id) }
  claim every id: Text {
    if rulebook.is_in_play(db, battle_id, id) { result.has(id) }
  }

  db.characters.all_with_key(it => it.all_in_play, battle_id).keys()
}

// The newest comes first.
pub fn own_character_ids(db: State, user: User) -> List<Text> {
  db.characters.all_with_key(it => it.owner_in_any_battle, user.id).reversed().keys()
}

pub fn new_character_refusal(db: State, user: User, now: Moment, battle_id: Str) -> Str? {
  if db.team_of(battle_id, user.id) is none { return no_team }
  if not db.is_open(battle_id, now) { return closed }
  if db.characters_in_play(battle_id, user.id) >= max_characters {
    return "You already have five characters in play. Remove one first."
  }

  none
}

pub fn check_may_add_character(db: State, user: User, now: Moment, battle_id: Str) {
  forbid(new_character_refusal(db, user, now, battle_id))
}

pub type CharacterAction = draw | update | remove

pub table CharacterRefusal | reason: Str {
  retired                  | "That character is no longer in play."
  battle_closed            | closed
  own_character            | "You can't log a drawing of your own character."
  not_playing              | no_team
  no_character             | "Describe a character first."
  owner_reserved           | "One of this owner's characters is reserved."
  not_owner                | "That isn't your character."
  being_drawn              | "This character is reserved, so it can't be rewritten or removed until that ends."
  last_character           | "That's your last character in play, and you have a drawing. Add another first."
}

// If there are several reasons, this gives the first.
pub fn character_refusal(
  db: State,
  user: User,
  now: Moment,
  id: Str,
  saved: Character,
  action: CharacterAction,
) -> CharacterRefusal? {
  if saved.is_retired { return :retired }
  if action is not :remove and not db.is_open(saved.battle_id, now) { return :battle_closed }
  is_owner = saved.owner_id == user.id
  held = db.reservation_on(saved.battle_id, saved.owner_id, now)
  match action {
    :draw if is_owner => :own_character
    :draw if db.team_of(saved.battle_id, user.id) is none => :not_playing
    :draw if db.characters_in_play(saved.battle_id, user.id) == 0 => :no_character
    :draw if held is some(it) and it.artist_id != user.id and is_opponent(db, user, saved) =>
      :owner_reserved
    :draw => none
    :remove if db.is_host(saved.battle_id, user.id) => none
    :update | :remove if not is_owner => :not_owner
    :update | :remove if held?.character_id == id => :being_drawn
    :remove if needs_their_last(db, now, saved.battle_id, user.id) => :last_character
    :update | :remove => none
  }
}

fn is_opponent(db: State, user: User, saved: Character) -> Bool {
  db.team_of(saved.battle_id, user.id) != db.team_of(saved.battle_id, saved.owner_id)
}

fn needs_their_last(db: State, now: Moment, battle_id: Str, user_id: Str) -> Bool {
  db.is_open(battle_id, now)
    and db.has_a_drawing(battle_id, user_id)
    and db.characters_in_play(battle_id, user_id) <= 1
}

// Whether the user could draw or remove this character, if only they added one of their own.
pub fn must_add_one_to(
  action: CharacterAction,
  db: State,
  user: User,
  now: Moment,
  id: Str,
  saved: Character,
) -> Bool {
  character_refusal(db, user, now, id, saved, action) is some(:no_character | :last_character)
}

pub fn character(db: State, _: User, id: Str) -> Character {
  db.characters.get(id) else fail calls.not_found("That character has been removed.")
}

// For a screen, whose address names both.
pub fn character_in(db: State, user: User, battle_id: Str, id: Str) -> Character {
  saved = character(db, user, id)
  if saved.battle_id != battle_id {
    fail calls.not_found("That character wasn't found in this battle.")
  }

  saved
}

pub fn character_to(
  action: CharacterAction,
  db: State,
  user: User,
  now: Moment,
  id: Str,
) -> Character {
  saved = character(db, user, id)
  forbid(character_refusal(db, user, now, id, saved, action)?.reason)
  saved
}
