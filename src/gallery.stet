// The queries that list a battle's drawings. The one for a drawing's own screen is in showing.stet.
part showing

import server/backend { User }
import ../share/artwork { Decision }
import ../share/sheet { Sheet }
import ./access
import ./ledger { Ledger }
import ./paging { Listing, listing }
import ./pieces { Piece }
import ./rulebook
import ./same_link { SameLink, seen_by }
import ./state { State }

// The page's table sorts and searches these itself, and draws only a few at a time.
export query in_battle(user: User, db: State, battle_id: Text) -> List<Piece> {
  claim succeeds and every piece in result { piece.is_right(db) }
  claim succeeds
    and result.map(piece => piece.id)
      == access.visible_part(db, user.id, rulebook.log_of(db, battle_id))
        .map(((id, _)) => id)
        .reversed()

  Ledger(db, user, battle_id).entries.reversed().map(entry => Piece(db, entry))
}

export query of_character(user: User, db: State, character_id: Text, page: Int = 1) -> Listing {
  battle_id = access.character(db, user, character_id).battle_id
  listing(
    db,
    Ledger(db, user, battle_id),
    :newest_first,
    page,
    it => it.character_id == character_id,
  )
}
