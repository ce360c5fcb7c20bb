// How a reservation may change. `State.rules` lists each of these. They spell out their hours, so
// that a slip in share/reserving.stet would be noticed.
import server/saved_state { Tx }
import ../rows { Reservation }
import ../state { State }
import ./drawing_rules

// Any row that's saved for an owner who was free counts as a new reservation.
pub fn made_honestly(before: State, after: State, edit tx: Tx) {
  holds = all_new(before, after, tx, (battle_id, owner_id, made) => {
    character = after.characters.get(made.character_id) else return false
    team = after.team_of(battle_id, made.artist_id) else return false
    made.artist_id == tx.user_id
      and character.battle_id == battle_id
      and character.owner_id == owner_id
      and not character.is_retired
      and after.team_of(battle_id, owner_id) != team
      and after.characters_in_play(battle_id, made.artist_id) > 0
  })

  kept =
    tx.keeps_rule("an artist who has a character reserves an opponent's, in their own name", holds)
  proved require kept
}

pub fn ends_in_time(before: State, after: State, edit tx: Tx) {
  holds = all_new(before, after, tx, (battle_id, _, made) => {
    battle = after.battles.get(battle_id) else return false
    made.made_at == tx.now
      and made.ends_at == min(tx.now + 72h, battle.setup.closes_at - 24h)
      and made.ends_at > tx.now
  })

  kept = tx.keeps_rule(
    "a new reservation ends in 72 hours, or 24 before the closing date if that's sooner",
    holds,
  )
  proved require kept
}

pub fn artist_has_waited(before: State, after: State, edit tx: Tx) {
  holds = all_new(before, after, tx, (battle_id, owner_id, made) => {
    ended_at = after.last_ended.get((battle_id, made.artist_id, owner_id)) else return true
    ended_at + 24h <= tx.now
  })

  kept = tx.keeps_rule("an artist waits 24 hours to reserve for the same owner again", holds)
  proved require kept
}

pub fn one_for_each_artist(before: State, after: State, edit tx: Tx) {
  holds = all_new(before, after, tx, (battle_id, _, made) => {
    after.reservations.count_by(it => it.artist, (battle_id, made.artist_id)) <= 1
  })

  kept = tx.keeps_rule("no artist has two reservations in a battle", holds)
  proved require kept
}

// `rule` is given the battle's id and the owner's.
fn all_new(before: State, after: State, tx: Tx, rule: fn(Text, Text, Reservation) -> Bool) -> Bool {
  after.reservations.all_changes(before.reservations, (key, old_row, new_row) => {
    made = new_row else return true
    old_row?.stands(tx.now) == true or rule(key.0, key.1, made)
  })
}

// An owner has room for just one, so this is also what keeps a second from taking its place.
pub fn only_shortened(before: State, after: State, edit tx: Tx) {
  holds = after.reservations.all_changes(before.reservations, (key, old_row, new_row) => {
    (some(was), some(row)) = (old_row, new_row) else return true
    if not was.stands(tx.now) { return true }
    battle = after.battles.get(key.0) else return false
    row == Reservation { ..was, ends_at: min(was.ends_at, battle.setup.closes_at - 24h) }
  })

  kept = tx.keeps_rule("a standing reservation is never replaced or lengthened", holds)
  proved require kept
}

pub fn last_day_is_free(before: State, after: State, edit tx: Tx) {
  holds = after.battles.all_changes(before.battles, (id, old_battle, new_battle) => {
    (some(was), some(battle)) = (old_battle, new_battle) else return true
    was.setup.closes_at == battle.setup.closes_at
      or after.reservations.all()
        .under(id)
        .values()
        .all(it => it.ends_at <= battle.setup.closes_at - 24h)
  })

  kept = tx.keeps_rule("a new closing date leaves no reservation in the last 24 hours", holds)
  proved require kept
}

pub fn ended_by_artist_or_host(before: State, after: State, edit tx: Tx) {
  holds = after.reservations.all_changes(before.reservations, (key, old_row, new_row) => {
    (some(was), none) = (old_row, new_row) else return true
    not was.stands(tx.now) or was.artist_id == tx.user_id or before.is_host(key.0, tx.user_id)
  })

  kept = tx.keeps_rule("only its artist or the host ends a reservation early", holds)
  proved require kept
}

pub fn other_opponents_wait(before: State, after: State, edit tx: Tx) {
  holds = drawing_rules.all_new(before, after, drawing => {
    if drawing.artist_team == drawing.owner_team { return true }
    held = before.reservation_on(drawing.battle_id, drawing.owner_id, tx.now) else return true
    held.artist_id == drawing.artist_id
      and not after.reservations.has((drawing.battle_id, drawing.owner_id))
  })

  kept = tx.keeps_rule(
    "while an owner is reserved, only its artist logs for them from the other team, which ends it",
    holds,
  )
  proved require kept
}

pub fn sheet_holds_still(before: State, after: State, edit tx: Tx) {
  holds = after.characters.all_changes(before.characters, (id, old_character, new_character) => {
    was = old_character else return true
    if before.reservation_on(was.battle_id, was.owner_id, tx.now)?.character_id != id {
      return true
    }

    keeps_sheet = new_character is none or new_character?.sheet == was.sheet
    keeps_sheet and before.is_host(was.battle_id, tx.user_id)
  })

  kept = tx.keeps_rule("a reserved character isn't rewritten, and only the host removes it", holds)
  proved require kept
}

pub fn ends_with_its_characters(before: State, after: State, edit tx: Tx) {
  holds = after.characters.all_changes(before.characters, (id, old_character, new_character) => {
    was = old_character else return true
    if new_character?.is_retired == false { return true }
    after.reservations.get((was.battle_id, was.owner_id))?.character_id != id
      and (after.characters_in_play(was.battle_id, was.owner_id) > 0
        or after.reservations.count_by(it => it.artist, (was.battle_id, was.owner_id)) == 0)
  })

  kept = tx.keeps_rule(
    "a reservation ends when its character, or its artist's last one, is removed",
    holds,
  )
  proved require kept
}

pub fn endings_are_recorded(before: State, after: State, edit tx: Tx) {
  none_is_missed = after.reservations.all_changes(before.reservations, (key, _, _) => {
    was = ended(before, after, tx, key) else return true
    after.last_ended.get((key.0, was.artist_id, key.1)) == min(tx.now, was.ends_at)
  })

  none_is_made_up = after.last_ended.all_changes(before.last_ended, (key, _, _) => {
    (battle_id, artist_id, owner_id) = key
    ended(before, after, tx, (battle_id, owner_id))?.artist_id == artist_id
  })

  holds = none_is_missed and none_is_made_up

  kept = tx.keeps_rule(
    "the time at which a reservation ends is recorded, and nothing else changes that record",
    holds,
  )
  proved require kept
}

// Returns the reservation that this change has removed or replaced under that key, if any.
fn ended(before: State, after: State, tx: Tx, key: (Text, Text)) -> Reservation? {
  was = try before.reservations.get(key)
  row = after.reservations.get(key) else return was
  if row == was or was.stands(tx.now) { none } else { was }
}
