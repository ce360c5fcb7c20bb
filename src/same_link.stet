// What a drawing's screen says of the others that have its link.
part proofs/same_link

import ../share/links { link_key }
import ./access
import ./ledger { Entry }
import ./pieces { Piece }
import ./rows { Drawing }
import ./rulebook
import ./state { State }

const most_with_same_link = 10

// The first few of a battle's other drawings with one drawing's link, and how many `more` there
// are. `forerunner` is the first that was logged with that link, if it's another artist's.
pub data SameLink { pieces: List<Piece>, more: Size, forerunner: Piece? }

// `seen` is the part of the battle's log that the reader may see.
pub spec fn SameLink.is_right(self, seen: [(Text, Drawing)], id: Str, drawing: Drawing) -> Bool {
  sharing = seen.filter(((_, it)) => link_key(it.link) == link_key(drawing.link))
  others = sharing.filter(((other_id, _)) => other_id != id)
  (first_id, first) = sharing.first() else return false
  @pieces.map(piece => piece.id) == others[..min(others.size, 10)].map(((other_id, _)) => other_id)
    and @pieces.size + @more == others.size
    and @forerunner?.id == if first.artist_id == drawing.artist_id { none } else { some(first_id) }
}

spec fn has_link_of(piece: Piece, seen: [(Text, Drawing)], id: Str, drawing: Drawing) -> Bool {
  piece.id != id and any (other_id, other) in seen {
    other_id == piece.id and link_key(other.link) == link_key(drawing.link)
  }
}

// The entries are those that the user may see, so nothing here can give away a hidden drawing.
pub fn SameLink.new(db: State, entries: [Entry], id: Str, drawing: Drawing) -> SameLink {
  spec seen = entries.map(entry => (entry.id, entry.drawing))
  proved require every entry in entries { entry.is_saved_in(db) }
  proved require rulebook.is_in_order(seen) and seen.has((id, drawing))
  claim result.is_right(seen, id, drawing)
  claim every piece in result.pieces {
    piece.is_right(db) and has_link_of(piece, seen, id, drawing)
  }

  claim if result.forerunner is some(first) {
    result.pieces.has(first) and first.id < id and first.artist_id != drawing.artist_id
  }

  key = link_key(drawing.link)
  var pieces = List<Piece>(), more: Size = 0
  for done, entry in entries {
    spec others = seen[..done]
      .filter(((_, it)) => link_key(it.link) == key)
      .filter(((other_id, _)) => other_id != id)

    invariant pieces.map(piece => piece.id)
      == others[..min(others.size, 10)].map(((other_id, _)) => other_id)
    invariant pieces.size + more == others.size
    invariant every piece in pieces { piece.is_right(db) and has_link_of(piece, seen, id, drawing) }

    if entry.id == id or link_key(entry.drawing.link) != key { continue }
    if pieces.size < most_with_same_link { pieces.push(Piece(db, entry)) } else { more += 1 }
  }

  proof first_is_own_or_earlier(seen.filter(((_, it)) => link_key(it.link) == key), id, drawing)
  is_beaten = pieces.first() is some(it) and it.id < id and it.artist_id != drawing.artist_id
  SameLink { forerunner: if is_beaten { pieces[0] } else { none }, pieces, more }
}
