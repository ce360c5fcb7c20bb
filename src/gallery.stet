// The drawings that have been logged, as the page shows them.
part proofs/gallery

import fields
import server/backend { User }
import ../share/artwork { Decision, Kind, Status }
import ../share/contest { Team }
import ../share/links { link_key }
import ../share/sheet { Sheet }
import ./access
import ./account
import ./ledger { Entry, Ledger }
import ./rows { Drawing }
import ./rulebook
import ./state { State }

// A drawing as it's listed. It earns its `worth` as `points` while it's acknowledged.
pub data Piece {
  key id: Text,
  battle_id: Text,
  character_id: Text,
  character: Text,
  owner_id: Text,
  owner: Text,
  owner_team: Team,
  artist_id: Text,
  artist: Text,
  artist_team: Team,
  kind: Kind,
  status: Status,
  logged_at: Moment,
  is_gift: Bool,
  worth: Int,
  points: Int,
}

pub Piece is fields.Fields

pub spec fn Piece.is_right(self, db: State) -> Bool {
  drawing = db.drawings.row(@id) else return false
  log = rulebook.log_of(db, drawing.battle_id)
  @character_id == drawing.character_id
    and @artist_id == drawing.artist_id
    and @logged_at == drawing.logged_at
    and @kind == drawing.kind
    and @status == drawing.status
    and @is_gift != rulebook.is_for_an_opponent(drawing)
    and @worth == rulebook.worth(log, @id, drawing)
    and @points == rulebook.pay(log, @id, drawing)
}

// Every query lists its drawings through this, so each has to prove that it has the right scores.
pub fn Piece.new(db: State, entry: Entry) -> Piece {
  proved require entry.is_saved_in(db)
  claim result.id == entry.id and result.is_right(db)

  drawing = entry.drawing
  character = db.characters.get(drawing.character_id) else panic("a drawn character is kept")
  Piece {
    id: entry.id,
    battle_id: drawing.battle_id,
    character_id: drawing.character_id,
    character: character.sheet.name,
    owner_id: drawing.owner_id,
    owner: account.name_of(db, drawing.owner_id),
    owner_team: drawing.owner_team,
    artist_id: drawing.artist_id,
    artist: account.name_of(db, drawing.artist_id),
    artist_team: drawing.artist_team,
    kind: drawing.kind,
    status: drawing.status,
    logged_at: drawing.logged_at,
    is_gift: drawing.is_gift(),
    worth: entry.score.worth,
    points: entry.score.points,
  }
}

const pieces_per_page = 50

// One page of a list of drawings, which has `total` in all. The first page is 1.
pub data Listing { pieces: List<Piece>, total: Size, page: Size, page_count: Size }

pub type Order = oldest_first | newest_first

// A list can shrink while someone reads it, so if there's no such page, this gives the nearest.
pub fn listing(
  db: State,
  ledger: Ledger,
  order: Order,
  asked_page: Int,
  is_wanted: fn(Drawing) -> Bool,
) -> Listing {
  proved require every entry in ledger.entries { entry.is_saved_in(db) }

  spec ids = ledger.entries.filter(entry => is_wanted(entry.drawing)).map(entry => entry.id)
  spec ordered = if order == :oldest_first { ids } else { ids.reversed() }
  claim every piece in result.pieces { piece.is_right(db) }
  claim result.total == ids.size and ids.size <= result.page_count * pieces_per_page
  claim if 1 <= asked_page <= result.page_count { result.page == asked_page }
  claim result.pieces.map(piece => piece.id)
    == ordered[(result.page - 1) * pieces_per_page..min(result.page * pieces_per_page, ids.size)]

  var wanted = ledger.entries.filter(entry => is_wanted(entry.drawing))
  if order == :newest_first { wanted.reverse() }
  page_count = max(1, wanted.size.ceil_div(pieces_per_page))
  page = asked_page.clamp(1, page_count)
  shown = wanted[(page - 1) * pieces_per_page..min(page * pieces_per_page, wanted.size)]
  Listing { pieces: shown.map(entry => Piece(db, entry)), total: wanted.size, page, page_count }
}

// The page's table sorts and searches these itself, and draws only a few at a time.
export query in_battle(user: User, db: State, battle_id: Text) -> List<Piece> {
  claim succeeds and every piece in result { piece.is_right(db) }
  claim succeeds
    and result.map(piece => piece.id)
      == access.visible_part(db, user.id, rulebook.log_of(db, battle_id))
        .map(((id, _)) => id)
        .reversed()

  Ledger(db, user, battle_id).entries.reversed().map(entry => Piece(db, entry))
}

export query of_character(user: User, db: State, character_id: Text, page: Int = 1) -> Listing {
  battle_id = access.character(db, user, character_id).battle_id
  listing(
    db,
    Ledger(db, user, battle_id),
    :newest_first,
    page,
    it => it.character_id == character_id,
  )
}

const most_with_same_link = 10

// The first few of a battle's other drawings with one drawing's link, and how many `more` there
// are. `forerunner` is the first that was logged with that link, if it's another artist's.
pub data SameLink { pieces: List<Piece>, more: Size, forerunner: Piece? }

// `seen` is the part of the battle's log that the reader may see.
pub spec fn SameLink.is_right(self, seen: [(Text, Drawing)], id: Str, drawing: Drawing) -> Bool {
  sharing = seen.filter(((_, it)) => link_key(it.link) == link_key(drawing.link))
  others = sharing.filter(((other_id, _)) => other_id != id)
  (first_id, first) = sharing.first() else return false
  @pieces.map(piece => piece.id) == others[..min(others.size, 10)].map(((other_id, _)) => other_id)
    and @pieces.size + @more == others.size
    and @forerunner?.id == if first.artist_id == drawing.artist_id { none } else { some(first_id) }
}

spec fn Piece.has_link_of(self, seen: [(Text, Drawing)], id: Str, drawing: Drawing) -> Bool {
  @id != id and any (other_id, other) in seen {
    other_id == @id and link_key(other.link) == link_key(drawing.link)
  }
}

// The entries are those that the user may see, so nothing here can give away a hidden drawing.
fn same_link(db: State, entries: [Entry], id: Str, drawing: Drawing) -> SameLink {
  spec seen = entries.map(entry => (entry.id, entry.drawing))
  proved require every entry in entries { entry.is_saved_in(db) }
  proved require rulebook.is_in_order(seen) and seen.has((id, drawing))
  claim result.is_right(seen, id, drawing)
  claim every piece in result.pieces { piece.is_right(db) and piece.has_link_of(seen, id, drawing) }
  claim if result.forerunner is some(first) {
    result.pieces.has(first) and first.id < id and first.artist_id != drawing.artist_id
  }

  key = link_key(drawing.link)
  var pieces = List<Piece>(), more: Size = 0
  for done, entry in entries {
    spec others = seen[..done]
      .filter(((_, it)) => link_key(it.link) == key)
      .filter(((other_id, _)) => other_id != id)

    invariant pieces.map(piece => piece.id)
      == others[..min(others.size, 10)].map(((other_id, _)) => other_id)
    invariant pieces.size + more == others.size
    invariant every piece in pieces { piece.is_right(db) and piece.has_link_of(seen, id, drawing) }

    if entry.id == id or link_key(entry.drawing.link) != key { continue }
    if pieces.size < most_with_same_link { pieces.push(Piece(db, entry)) } else { more += 1 }
  }

  proof first_is_own_or_earlier(seen.filter(((_, it)) => link_key(it.link) == key), id, drawing)
  is_beaten = pieces.first() is some(it) and it.id < id and it.artist_id != drawing.artist_id
  SameLink { forerunner: if is_beaten { pieces[0] } else { none }, pieces, more }
}

// `earlier` is how many drawings count against this one, and `unsettled_earlier` is how many more
// may yet. `decisions` is what the user may do with it. `old_sheet` is the one that it has kept, if
// that differs from today's and the user may see it. `sees_all` is whether the user sees every
// drawing in the battle, whatever becomes of it.
pub data Showing {
  piece: Piece,
  link: Text,
  caption: Text,
  earlier: Int,
  unsettled_earlier: Int,
  decisions: List<Decision>,
  old_sheet: Sheet?,
  same_link: SameLink,
  sees_all: Bool,
}

pub spec fn Showing.is_right(self, db: State) -> Bool {
  drawing = db.drawings.row(@piece.id) else return false
  log = rulebook.log_of(db, drawing.battle_id)
  @piece.is_right(db)
    and @earlier == rulebook.received_before(log, @piece.id, drawing.owner_id)
    and @unsettled_earlier == rulebook.on_the_way_before(log, @piece.id, drawing.owner_id)
}

export query one(user: User, db: State, battle_id: Text, id: Text) -> Showing {
  claim if succeeds { result.piece.id == id and result.is_right(db) }
  claim if succeeds { db.drawings.row(id)?.battle_id == battle_id }
  claim if succeeds {
    seen = access.visible_part(db, user.id, rulebook.log_of(db, battle_id))
    db.drawings.row(id) is some(own) and result.same_link.is_right(seen, id, own)
  }

  // No drawing is tied to one that has nothing to do with it, and no hidden one is given away.
  claim if succeeds {
    every piece in result.same_link.pieces {
      piece.id != id
        and piece.is_right(db)
        and db.drawings.row(id) is some(own)
        and db.drawings.row(piece.id) is some(other)
        and other.battle_id == battle_id
        and link_key(other.link) == link_key(own.link)
        and access.is_visible(db, user.id, other)
    }
  }

  // No artist is said to have come after their own drawing, or a later one.
  claim if succeeds and result.same_link.forerunner is some(first) {
    result.same_link.pieces.has(first)
      and first.id < id
      and db.drawings.row(first.id)?.artist_id != db.drawings.row(id)?.artist_id
  }

  // Nobody is told flatly that an artist was first unless that's true of all the battle's drawings.
  claim if succeeds and result.sees_all {
    db.drawings.row(id) is some(own)
      and result.same_link.is_right(rulebook.log_of(db, battle_id), id, own)
  }

  // The warning's words don't depend on whether anything is hidden, which would give that away.
  claim if succeeds {
    result.sees_all == (db.battles.row(battle_id)?.host_id == user.id)
  }

  drawing = access.drawing_in(db, user, battle_id, id)
  kept_sheet = access.kept_sheet(db, user, id)
  is_rewritten = kept_sheet != access.character(db, user, drawing.character_id).sheet
  entries = Ledger(db, user, battle_id).entries
  place = entries.find_where(entry => entry.id == id) else panic("it's in its battle's log")
  proof ledger.unsettled_are_in_front(db, user.id, battle_id, entries, place, drawing.owner_id)
  proof seen_drawings_are_saved(db, user.id, battle_id)
  Showing {
    piece: Piece(db, entries[place]),
    link: drawing.link,
    caption: drawing.caption,
    earlier: entries[place].score.earlier,
    unsettled_earlier: entries[..place].count(entry => {
      entry.drawing.owner_id == drawing.owner_id and entry.drawing.may_yet_count()
    }),
    decisions: Decision.all.filter(it => access.decision_refusal(db, user, drawing, it) is none),
    old_sheet: if is_rewritten { kept_sheet } else { none },
    same_link: same_link(db, entries, id, drawing),
    sees_all: access.sees_all_drawings(db, user, battle_id),
  }
}
