// How a drawing may change. `State.rules` gives each of these its name.
import server/private_rows { Private }
import server/saved_state { Tx }
import ../../share/artwork { max_battle_drawings, max_drawings }
import ../rows { Drawing, KeptSheet }
import ../state { State }

pub fn logged_honestly(before: State, after: State, tx: Tx) -> Bool {
  after.drawings.all_changes(before.drawings, (_, old_drawing, new_drawing) => {
    (none, some(drawing)) = (old_drawing, new_drawing) else return true
    drawing.artist_id == tx.user_id
      and drawing.status == :pending
      and drawing.logged_at == tx.now
      and before.is_open(drawing.battle_id, tx.now)
      and matches_the_battle(after, drawing)
  })
}

// A drawing keeps its own copy of its owner and of both teams, and the scores go by those.
fn matches_the_battle(db: State, drawing: Drawing) -> Bool {
  db.characters.get(drawing.character_id) is some(character)
    and not character.is_retired
    and character.battle_id == drawing.battle_id
    and character.owner_id == drawing.owner_id
    and db.team_of(drawing.battle_id, drawing.owner_id) == drawing.owner_team
    and db.team_of(drawing.battle_id, drawing.artist_id) == drawing.artist_team
}

pub fn artist_has_a_character(before: State, after: State) -> Bool {
  after.drawings.all_changes(before.drawings, (_, old_drawing, new_drawing) => {
    (none, some(drawing)) = (old_drawing, new_drawing) else return true
    after.characters_in_play(drawing.battle_id, drawing.artist_id) > 0
  })
}

pub fn only_so_many(before: State, after: State) -> Bool {
  after.drawings.all_changes(before.drawings, (_, old_drawing, new_drawing) => {
    (none, some(drawing)) = (old_drawing, new_drawing) else return true
    after.drawings_logged(drawing.battle_id, drawing.artist_id) <= max_drawings
  })
}

pub fn battle_has_room(before: State, after: State) -> Bool {
  after.drawings.all_new_values(
    before.drawings,
    drawing => drawing.battle_id,
    battle_id => after.drawings_in(battle_id) <= max_battle_drawings,
  )
}

// The scores go by the order of the ids, so a lower one would take points from an earlier drawing.
pub fn logged_at_the_end(before: State, after: State) -> Bool {
  after.drawings.all_changes(before.drawings, (id, old_drawing, _) => {
    old_drawing is not none or comes_last(before, id)
  })
}

fn comes_last(db: State, id: Text) -> Bool {
  claim every other: Text {
    if result and db.drawings.row(other) is not none { other <= id }
  }

  db.drawings.all().after(id).keys().is_empty()
}

pub fn log_is_kept(before: State, after: State) -> Bool {
  after.drawings.all_changes(before.drawings, (_, old_drawing, new_drawing) => {
    was = old_drawing else return true
    drawing = new_drawing else return false
    drawing == Drawing { ..was, kind: drawing.kind, status: drawing.status }
  })
}

pub fn sheet_is_kept(before: State, after: State) -> Bool {
  after.drawings.all_changes(before.drawings, (_, old_drawing, new_drawing) => {
    (none, some(drawing)) = (old_drawing, new_drawing) else return true
    sheet_id = drawing.sheet_id else return false
    character = before.characters.get(drawing.character_id) else return false
    after.kept_sheets.get(sheet_id)
      == Private(drawing.character_id, KeptSheet { sheet: character.sheet })
  })
}

pub fn acknowledged_by_owner_or_host(before: State, after: State, tx: Tx) -> Bool {
  after.drawings.all_changes(before.drawings, (_, _, new_drawing) => {
    drawing = new_drawing else return true
    may_acknowledge =
      drawing.owner_id == tx.user_id or before.is_host(drawing.battle_id, tx.user_id)
    drawing.status != :acknowledged or (may_acknowledge and drawing.artist_id != tx.user_id)
  })
}

// A drawing that went back to pending would drop off the host's list of disputes.
pub fn disputed_by_its_owner(before: State, after: State, tx: Tx) -> Bool {
  after.drawings.all_changes(before.drawings, (_, old_drawing, new_drawing) => {
    (some(was), some(drawing)) = (old_drawing, new_drawing) else return true
    if drawing.status == was.status { return true }
    drawing.status != :pending and (drawing.status != :disputed or was.owner_id == tx.user_id)
  })
}

// An owner's team gains if a drawing earns less, so an owner can hold one up, but no more.
pub fn host_has_the_last_word(before: State, after: State, tx: Tx) -> Bool {
  after.drawings.all_changes(before.drawings, (_, old_drawing, new_drawing) => {
    (some(was), some(drawing)) = (old_drawing, new_drawing) else return true
    is_ruling =
      not was.status.is_unsettled() or drawing.status == :turned_down or drawing.kind != was.kind
    is_involved = was.artist_id == tx.user_id or was.owner_id == tx.user_id
    before.is_host(was.battle_id, tx.user_id) or (is_involved and not is_ruling)
  })
}

// It has to be for good, since the artist may then change teams.
pub fn withdrawn_by_its_artist(before: State, after: State, tx: Tx) -> Bool {
  after.drawings.all_changes(before.drawings, (_, old_drawing, new_drawing) => {
    (some(was), some(drawing)) = (old_drawing, new_drawing) else return true
    may_withdraw = was.artist_id == tx.user_id and was.status.is_unsettled()
    was.status != :withdrawn and (drawing.status != :withdrawn or may_withdraw)
  })
}
