// A long list of drawings, a page at a time.
import ./ledger { Ledger }
import ./pieces { Piece }
import ./rows { Drawing }
import ./state { State }

const pieces_per_page = 50

// One page of a list of drawings, which has `total` in all. The first page is 1.
pub data Listing { pieces: List<Piece>, total: Size, page: Size, page_count: Size }

pub type Order = oldest_first | newest_first

// A list can shrink while someone reads it, so if there's no such page, this gives the nearest.
pub fn listing(
  db: State,
  ledger: Ledger,
  order: Order,
  asked_page: Int,
  is_wanted: fn(Drawing) -> Bool,
) -> Listing {
  proved require every entry in ledger.entries { entry.is_saved_in(db) }

  spec ids = ledger.entries.filter(entry => is_wanted(entry.drawing)).map(entry => entry.id)
  spec ordered = if order == :oldest_first { ids } else { ids.reversed() }
  claim every piece in result.pieces { piece.is_right(db) }
  claim result.total == ids.size and ids.size <= result.page_count * pieces_per_page
  claim if 1 <= asked_page <= result.page_count { result.page == asked_page }
  claim result.pieces.map(piece => piece.id)
    == ordered[(result.page - 1) * pieces_per_page..min(result.page * pieces_per_page, ids.size)]

  var wanted = ledger.entries.filter(entry => is_wanted(entry.drawing))
  if order == :newest_first { wanted.reverse() }
  page_count = max(1, wanted.size.ceil_div(pieces_per_page))
  page = asked_page.clamp(1, page_count)
  shown = wanted[(page - 1) * pieces_per_page..min(page * pieces_per_page, wanted.size)]
  Listing { pieces: shown.map(entry => Piece(db, entry)), total: wanted.size, page, page_count }
}
