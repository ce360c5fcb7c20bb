// How a drawing may change. `State.rules` gives each of these its name.
import server/saved_state { Tx }
import ../rows { Drawing }
import ../state { State }

pub fn logged_honestly(before: State, after: State, tx: Tx) -> Bool {
  after.drawings.all_changes(before.drawings, (_, old_drawing, new_drawing) => {
    (none, some(drawing)) = (old_drawing, new_drawing) else return true
    drawing.artist_id == tx.user_id
      and drawing.status == :pending
      and drawing.logged_at == tx.now
      and before.is_open(drawing.battle_id, tx.now)
      and matches_the_battle(after, drawing)
  })
}

// A drawing keeps its own copy of its owner and of both teams, and the scores go by those.
fn matches_the_battle(db: State, drawing: Drawing) -> Bool {
  db.characters.get(drawing.character_id) is some(character)
    and not character.is_retired
    and character.battle_id == drawing.battle_id
    and character.owner_id == drawing.owner_id
    and db.team_of(drawing.battle_id, drawing.owner_id) == drawing.owner_team
    and db.team_of(drawing.battle_id, drawing.artist_id) == drawing.artist_team
}

pub fn log_is_kept(before: State, after: State) -> Bool {
  after.drawings.all_changes(before.drawings, (_, old_drawing, new_drawing) => {
    was = old_drawing else return true
    drawing = new_drawing else return false
    drawing == Drawing { ..was, kind: drawing.kind, status: drawing.status }
  })
}
