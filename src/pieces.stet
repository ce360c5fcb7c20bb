// A drawing as the page shows it, in any list.
import fields
import ../share/artwork { Kind, Status }
import ../share/contest { Team }
import ./account
import ./ledger { Entry }
import ./rulebook
import ./state { State }

// It earns its `worth` as `points` while it's acknowledged.
pub data Piece {
  key id: Text,
  battle_id: Text,
  character_id: Text,
  character: Text,
  owner_id: Text,
  owner: Text,
  owner_team: Team,
  artist_id: Text,
  artist: Text,
  artist_team: Team,
  kind: Kind,
  status: Status,
  logged_at: Moment,
  is_gift: Bool,
  worth: Int,
  points: Int,
}

pub Piece is fields.Fields

pub spec fn Piece.is_right(self, db: State) -> Bool {
  drawing = db.drawings.row(@id) else return false
  log = rulebook.log_of(db, drawing.battle_id)
  @character_id == drawing.character_id
    and @artist_id == drawing.artist_id
    and @logged_at == drawing.logged_at
    and @kind == drawing.kind
    and @status == drawing.status
    and @is_gift != rulebook.is_for_an_opponent(drawing)
    and @worth == rulebook.worth(log, @id, drawing)
    and @points == rulebook.pay(log, @id, drawing)
}

// Every query lists its drawings through this, so each has to prove that it has the right scores.
pub fn Piece.new(db: State, entry: Entry) -> Piece {
  proved require entry.is_saved_in(db)
  claim result.id == entry.id and result.is_right(db)

  drawing = entry.drawing
  character = db.characters.get(drawing.character_id) else panic("a drawn character is kept")
  Piece {
    id: entry.id,
    battle_id: drawing.battle_id,
    character_id: drawing.character_id,
    character: character.sheet.name,
    owner_id: drawing.owner_id,
    owner: account.name_of(db, drawing.owner_id),
    owner_team: drawing.owner_team,
    artist_id: drawing.artist_id,
    artist: account.name_of(db, drawing.artist_id),
    artist_team: drawing.artist_team,
    kind: drawing.kind,
    status: drawing.status,
    logged_at: drawing.logged_at,
    is_gift: drawing.is_gift(),
    worth: entry.score.worth,
    points: entry.score.points,
  }
}
