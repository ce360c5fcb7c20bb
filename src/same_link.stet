// What a drawing's screen says of the others that have its link.
part proofs/same_link

import ../share/links { link_key }
import ./access
import ./ledger { Entry }
import ./pieces { Piece }
import ./rows { Drawing }
import ./rulebook
import ./state { State }

const most_with_same_link = 10

// The first few of a battle's other drawings with one drawing's link, and how many `more` there
// are. `forerunner` is the first that was logged with that link, if it's another artist's.
pub data SameLink { pieces: List<Piece>, more: Size, forerunner: Piece? }

// What has to be shown for the drawing `id`, where `seen` is the part of its battle's log that the
// reader may see.
pub spec fn SameLink.is_right(self, db: State, seen: [(Text, Drawing)], id: Str) -> Bool {
  drawing = db.drawings.row(id) else return false
  sharing = seen.filter(((_, it)) => link_key(it.link) == link_key(drawing.link))
  others = sharing.filter(((other_id, _)) => other_id != id)
  (first_id, first) = sharing.first() else return false
  seen.has((id, drawing))
    and @pieces.map(piece => piece.id)
      == others[..min(others.size, 10)].map(((other_id, _)) => other_id)
    and (every piece in @pieces { piece.is_right(db) })
    and @pieces.size + @more == others.size
    and @forerunner?.id
      == (if first.artist_id == drawing.artist_id { none } else { some(first_id) })
    and (if @forerunner is some(piece) { @pieces.has(piece) })
}

pub spec fn seen_by(db: State, reader_id: Str, battle_id: Str) -> [(Text, Drawing)] {
  access.visible_part(db, reader_id, rulebook.log_of(db, battle_id))
}

// The entries are those that the user may see, so nothing here can give away a hidden drawing.
pub fn SameLink.new(db: State, entries: [Entry], id: Str, drawing: Drawing) -> SameLink {
  spec seen = entries.map(entry => (entry.id, entry.drawing))
  proved require every entry in entries { entry.is_saved_in(db) }
  proved require rulebook.is_in_order(seen) and seen.has((id, drawing))
  claim result.is_right(db, seen, id)

  key = link_key(drawing.link)
  var pieces = List<Piece>(), more: Size = 0
  for done, entry in entries {
    spec others = seen[..done]
      .filter(((_, it)) => link_key(it.link) == key)
      .filter(((other_id, _)) => other_id != id)

    invariant pieces.map(piece => piece.id)
      == others[..min(others.size, 10)].map(((other_id, _)) => other_id)
    invariant pieces.size + more == others.size
    invariant every piece in pieces { piece.is_right(db) }

    if entry.id == id or link_key(entry.drawing.link) != key { continue }
    if pieces.size < most_with_same_link { pieces.push(Piece(db, entry)) } else { more += 1 }
  }

  proof first_is_own_or_earlier(seen.filter(((_, it)) => link_key(it.link) == key), id, drawing)
  is_beaten = pieces.first() is some(it) and it.id < id and it.artist_id != drawing.artist_id
  SameLink { forerunner: if is_beaten { pieces[0] } else { none }, pieces, more }
}

// ## The harm that it must never do
// `is_right` restates the rule, and would share its mistakes. These hold of whatever meets it.

pub proof fn nothing_unrelated_or_hidden_is_listed(
  db: State,
  reader_id: Str,
  battle_id: Str,
  id: Str,
  shown: SameLink,
) {
  require shown.is_right(db, seen_by(db, reader_id, battle_id), id)

  claim every piece in shown.pieces {
    piece.id != id
      and piece.is_right(db)
      and db.drawings.row(id) is some(own)
      and db.drawings.row(piece.id) is some(other)
      and other.battle_id == battle_id
      and link_key(other.link) == link_key(own.link)
      and access.is_visible(db, reader_id, other)
  }

  seen_drawings_are_saved(db, reader_id, battle_id)
}

pub proof fn a_warning_is_about_an_earlier_drawing_by_another_artist(
  db: State,
  reader_id: Str,
  battle_id: Str,
  id: Str,
  shown: SameLink,
) {
  require shown.is_right(db, seen_by(db, reader_id, battle_id), id)

  claim if shown.forerunner is some(first) {
    shown.pieces.has(first)
      and first.id < id
      and db.drawings.row(first.id)?.artist_id != db.drawings.row(id)?.artist_id
  }

  seen_drawings_are_saved(db, reader_id, battle_id)
}

// Only the host is told flatly that an artist was first, so that has to be true of the whole
// battle.
pub proof fn nothing_is_left_out_for_the_host(
  db: State,
  host_id: Str,
  battle_id: Str,
  id: Str,
  shown: SameLink,
) {
  require shown.is_right(db, seen_by(db, host_id, battle_id), id)
  require db.battles.row(battle_id)?.host_id == host_id

  claim shown.is_right(db, rulebook.log_of(db, battle_id), id)

  prove identical(seen_by(db, host_id, battle_id), rulebook.log_of(db, battle_id))
}
