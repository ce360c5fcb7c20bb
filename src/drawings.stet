// Logging a drawing.
import calls
import server/backend { Tx, User }
import server/private_rows { Private }
import ../share/artwork { Caption, Kind }
import ../share/links { Link, link_key }
import ../share/sheet { Sheet }
import ./access
import ./notices
import ./reservations
import ./rows { Drawing, KeptSheet }
import ./state { State }

// Each id sorts after the ones before it, so the ids give the order in which drawings were logged.
export mutation log(
  user: User,
  edit db: State,
  edit tx: Tx,
  character_id: Text,
  kind: Kind,
  link: Link,
  caption: Caption,
) -> Text {
  // The rules can't see the request, so they wouldn't notice if something else were saved.
  claim if succeeds {
    db.drawings.row(result) is some(saved)
      and saved.character_id == character_id
      and saved.kind == kind
      and saved.link == link
      and saved.caption == caption
  }

  character = access.character_to(:draw, db, user, tx.now, character_id)
  battle_id = character.battle_id
  access.check_may_log_another(db, user, battle_id)
  check_is_new(db, character_id, user.id, link)
  id = tx.new_id()
  sheet_id = keep_sheet(edit db, id, character_id, character.sheet)
  drawing = Drawing {
    battle_id,
    character_id,
    owner_id: character.owner_id,
    owner_team: db.team_of(battle_id, character.owner_id) else panic("an owner can't leave"),
    artist_id: user.id,
    artist_team: db.team_of(battle_id, user.id) else panic("only a player may draw"),
    link,
    caption,
    logged_at: tx.now,
    kind,
    sheet_id,
  }

  db.drawings.insert(id, drawing)
  reservations.after_logging(edit db, tx.now, drawing)
  notices.tell(edit tx, drawing.owner_id, :drawn(id))
  id
}

// This only catches an honest slip. A picture can have many links, so it's for the owner to notice
// one that they've seen before.
fn check_is_new(db: State, character_id: Str, artist_id: Str, link: Str) {
  if db.drawings.count_by(it => it.link, (character_id, artist_id, link_key(link))) > 0 {
    fail calls.invalid("You've already logged that link for this character.", field: "link")
  }
}

// Returns the kept sheet's id, which is that of the first drawing to keep it. Drawings share one
// until the character is rewritten, since a full battle's could otherwise take over 300 MB.
fn keep_sheet(edit db: State, drawing_id: Str, character_id: Str, sheet: Sheet) -> Text {
  kept = Private(character_id, KeptSheet { sheet })
  latest = db.drawings.all_with_key(it => it.character, character_id).reversed().limit(1).values()
  if latest.first()?.sheet_id is some(id) and db.kept_sheets.get(id) == kept { return id }

  db.kept_sheets.insert(drawing_id, kept)
  drawing_id
}
