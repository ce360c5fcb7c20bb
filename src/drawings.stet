// Logging a drawing.
import calls
import server/backend { Tx, User }
import ../share/artwork { Caption, Kind, Link, link_key }
import ./access
import ./notices
import ./rows { Drawing }
import ./state { State }

// Each id sorts after the ones before it, so the ids give the order in which drawings were logged.
export mutation log(
  user: User,
  edit db: State,
  edit tx: Tx,
  character_id: Text,
  kind: Kind,
  link: Link,
  caption: Caption,
) -> Text {
  // The rules can't see the request, so they wouldn't notice if something else were saved.
  claim if succeeds {
    db.drawings.row(result) is some(saved)
      and saved.character_id == character_id
      and saved.kind == kind
      and saved.link == link
      and saved.caption == caption
  }

  character = access.character_to(:draw, db, user, tx.now, character_id)
  battle_id = character.battle_id
  access.check_may_log_another(db, user, battle_id)
  drawing = Drawing {
    battle_id,
    character_id,
    owner_id: character.owner_id,
    owner_team: db.team_of(battle_id, character.owner_id) else panic("an owner can't leave"),
    artist_id: user.id,
    artist_team: db.team_of(battle_id, user.id) else panic("only a player may draw"),
    link,
    caption,
    logged_at: tx.now,
    kind,
  }

  check_is_new(db, drawing)
  id = tx.new_id()
  db.drawings.insert(id, drawing)
  notices.tell(edit tx, drawing.owner_id, :drawn, id)
  id
}

// This only catches an honest slip. A picture can have many links, so it's for the owner to notice
// one that they've seen before.
fn check_is_new(db: State, drawing: Drawing) {
  key = (drawing.character_id, drawing.artist_id, link_key(drawing.link))
  if db.drawings.count_by(it => it.link, key) > 0 {
    fail calls.invalid("You've already logged that link for this character.", field: "link")
  }
}
