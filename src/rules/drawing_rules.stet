// How a drawing may change. `State.rules` lists each of these.
import server/private_rows { Private }
import server/saved_state { Tx }
import ../../share/artwork { max_total_drawings, max_own_drawings }
import ../rows { Drawing, KeptSheet }
import ../state { State }

pub fn all_new(before: State, after: State, rule: fn(Drawing) -> Bool) -> Bool {
  after.drawings.all_changes(before.drawings, (_, old_drawing, new_drawing) => {
    (none, some(drawing)) = (old_drawing, new_drawing) else return true
    rule(drawing)
  })
}

pub fn logged_honestly(before: State, after: State, edit tx: Tx) {
  holds = all_new(before, after, drawing => {
    drawing.artist_id == tx.user_id
      and drawing.status == :pending
      and drawing.logged_at == tx.now
      and before.is_open(drawing.battle_id, tx.now)
      and matches_the_battle(after, drawing)
  })

  kept = tx.keeps_rule(
    "a player logs their own drawing, of a character in play, while the battle is open",
    holds,
  )
  proved require kept
}

// A drawing keeps its own copy of its owner and of both teams, and the scores go by those.
fn matches_the_battle(db: State, drawing: Drawing) -> Bool {
  db.characters.get(drawing.character_id) is some(character)
    and not character.is_retired
    and character.battle_id == drawing.battle_id
    and character.owner_id == drawing.owner_id
    and db.team_of(drawing.battle_id, drawing.owner_id) == drawing.owner_team
    and db.team_of(drawing.battle_id, drawing.artist_id) == drawing.artist_team
}

pub fn artist_has_a_character(before: State, after: State, edit tx: Tx) {
  holds = all_new(before, after, drawing => {
    after.characters_in_play(drawing.battle_id, drawing.artist_id) > 0
  })

  kept = tx.keeps_rule("nobody logs a drawing without a character in play", holds)
  proved require kept
}

pub fn artist_is_within_limit(before: State, after: State, edit tx: Tx) {
  holds = all_new(before, after, drawing => {
    after.drawings_logged(drawing.battle_id, drawing.artist_id) <= max_own_drawings
  })

  kept = tx.keeps_rule("nobody logs more than 1,000 drawings in a battle", holds)
  proved require kept
}

pub fn battle_is_within_limit(before: State, after: State, edit tx: Tx) {
  holds = after.drawings.all_new_values(
    before.drawings,
    drawing => drawing.battle_id,
    battle_id => after.drawings_in(battle_id) <= max_total_drawings,
  )

  kept = tx.keeps_rule("no battle takes over 20,000 drawings", holds)
  proved require kept
}

// The scores go by the order of the ids, so a lower one would take points from an earlier drawing.
// It isn't proved, since `tx.new_id` promises this but has no claim for a proof to rest on.
pub fn logged_at_the_end(before: State, after: State, edit tx: Tx) {
  holds = after.drawings.all_changes(before.drawings, (id, old_drawing, _) => {
    old_drawing is not none or comes_last(before, id)
  })

  tx.guard_rule("a new drawing comes after every older one", holds)
}

fn comes_last(db: State, id: Text) -> Bool {
  claim every other: Text {
    if result and db.drawings.row(other) is not none { other <= id }
  }

  db.drawings.all().after(id).keys().is_empty()
}

pub fn only_kind_and_status_change(before: State, after: State, edit tx: Tx) {
  holds = after.drawings.all_changes(before.drawings, (_, old_drawing, new_drawing) => {
    was = old_drawing else return true
    drawing = new_drawing else return false
    drawing == Drawing { ..was, kind: drawing.kind, status: drawing.status }
  })

  kept = tx.keeps_rule("a drawing is never deleted, and only its kind and status change", holds)
  proved require kept
}

pub fn sheet_is_kept(before: State, after: State, edit tx: Tx) {
  holds = all_new(before, after, drawing => {
    sheet_id = drawing.sheet_id else return false
    character = before.characters.get(drawing.character_id) else return false
    after.kept_sheets.get(sheet_id)
      == Private(drawing.character_id, KeptSheet { sheet: character.sheet })
  })

  kept = tx.keeps_rule("a new drawing keeps its character's sheet as it stands", holds)
  proved require kept
}

pub fn kept_sheets_never_change(before: State, after: State, edit tx: Tx) {
  holds = after.kept_sheets.all_old_rows(before.kept_sheets, _ => false)

  kept = tx.keeps_rule("a kept sheet is never changed or deleted", holds)
  proved require kept
}

pub fn acknowledged_by_owner_or_host(before: State, after: State, edit tx: Tx) {
  holds = after.drawings.all_changes(before.drawings, (_, _, new_drawing) => {
    drawing = new_drawing else return true
    may_acknowledge =
      drawing.owner_id == tx.user_id or before.is_host(drawing.battle_id, tx.user_id)
    drawing.status != :acknowledged or (may_acknowledge and drawing.artist_id != tx.user_id)
  })

  kept = tx.keeps_rule("only the character's owner or the host acknowledges a drawing", holds)
  proved require kept
}

// A drawing that went back to pending would drop off the host's list of disputes.
pub fn disputed_by_its_owner(before: State, after: State, edit tx: Tx) {
  holds = after.drawings.all_changes(before.drawings, (_, old_drawing, new_drawing) => {
    (some(was), some(drawing)) = (old_drawing, new_drawing) else return true
    if drawing.status == was.status { return true }
    drawing.status != :pending and (drawing.status != :disputed or was.owner_id == tx.user_id)
  })

  kept = tx.keeps_rule(
    "only the character's owner disputes a drawing, and none goes back to pending",
    holds,
  )
  proved require kept
}

// An owner's team gains if a drawing earns less, so an owner can hold one up, but no more.
pub fn host_has_the_last_word(before: State, after: State, edit tx: Tx) {
  holds = after.drawings.all_changes(before.drawings, (_, old_drawing, new_drawing) => {
    (some(was), some(drawing)) = (old_drawing, new_drawing) else return true
    is_ruling =
      not was.status.is_unsettled() or drawing.status == :turned_down or drawing.kind != was.kind
    is_involved = was.artist_id == tx.user_id or was.owner_id == tx.user_id
    before.is_host(was.battle_id, tx.user_id) or (is_involved and not is_ruling)
  })

  kept = tx.keeps_rule(
    "only the host turns a drawing down, changes its kind or reverses a decision",
    holds,
  )
  proved require kept
}

// It has to be for good, since the artist may then change teams.
pub fn withdrawn_by_its_artist(before: State, after: State, edit tx: Tx) {
  holds = after.drawings.all_changes(before.drawings, (_, old_drawing, new_drawing) => {
    (some(was), some(drawing)) = (old_drawing, new_drawing) else return true
    may_withdraw = was.artist_id == tx.user_id and was.status.is_unsettled()
    was.status != :withdrawn and (drawing.status != :withdrawn or may_withdraw)
  })

  kept =
    tx.keeps_rule("only its artist withdraws a drawing, before it's settled, and for good", holds)
  proved require kept
}
