// The drawings that have been logged, as the page shows them.
import fields
import server/backend { User }
import ../share/artwork { Kind, Status }
import ../share/contest { Team }
import ./access
import ./account
import ./ledger { Entry, Ledger }
import ./rows { Drawing }
import ./state { State }

// A drawing as it's listed. It earns its `worth` as `points` while it's acknowledged.
pub data Piece {
  key id: Text,
  battle_id: Text,
  character_id: Text,
  character: Text,
  owner: Text,
  owner_team: Team,
  artist: Text,
  artist_team: Team,
  kind: Kind,
  status: Status,
  logged_at: Moment,
  is_gift: Bool,
  worth: Int,
  points: Int,
}

pub Piece is fields.Fields

pub fn Piece.new(db: State, entry: Entry) -> Piece {
  drawing = entry.drawing
  character = db.characters.get(drawing.character_id) else panic("a drawn character is kept")
  Piece {
    id: entry.id,
    battle_id: drawing.battle_id,
    character_id: drawing.character_id,
    character: character.sheet.name,
    owner: account.name_of(db, drawing.owner_id),
    owner_team: drawing.owner_team,
    artist: account.name_of(db, drawing.artist_id),
    artist_team: drawing.artist_team,
    kind: drawing.kind,
    status: drawing.status,
    logged_at: drawing.logged_at,
    is_gift: drawing.is_gift(),
    worth: entry.score.worth,
    points: entry.score.points,
  }
}

pub fn newest_pieces(db: State, ledger: Ledger, is_wanted: fn(Drawing) -> Bool) -> List<Piece> {
  ledger.entries.filter(entry => is_wanted(entry.drawing)).reversed().map(entry => Piece(db, entry))
}

export query in_battle(user: User, db: State, battle_id: Text) -> List<Piece> {
  newest_pieces(db, Ledger(db, user, battle_id), _ => true)
}

export query of_character(user: User, db: State, character_id: Text) -> List<Piece> {
  battle_id = access.character(db, user, character_id).battle_id
  newest_pieces(db, Ledger(db, user, battle_id), drawing => drawing.character_id == character_id)
}
