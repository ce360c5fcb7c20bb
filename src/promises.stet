// Ties the points that an artist is shown to the points that they're paid. Nothing calls this code.
//
// `then` is the saved data when they looked, and `later` is the saved data at any time after that.
// The queries claim the `is_right` that's required of each card and piece here.
part proofs/promises

import ../share/artwork { Status }
import ../share/points { value_of }
import ./characters { Card }
import ./gallery { Showing }
import ./pieces { Piece }
import ./rows { Drawing }
import ./rulebook { price }
import ./state { State }

// The status of the drawing `id`, if it's one that could lower the value of `drawing`.
spec fn rival_status(db: State, id: Str, drawing: Drawing) -> Status? {
  other = db.drawings.row(id) else return none
  has_same_owner = other.battle_id == drawing.battle_id and other.owner_id == drawing.owner_id
  if has_same_owner and rulebook.is_for_an_opponent(other) { other.status } else { none }
}

// Unsettled drawings for that owner may have been settled. But nobody else has logged one ahead of
// this one, and the host hasn't reversed a decision on one.
spec fn has_no_surprise(then: State, later: State, id: Str, drawing: Drawing) -> Bool {
  every other: Text {
    was = rival_status(then, other, drawing)
    other >= id or was is some(:pending | :disputed) or rival_status(later, other, drawing) == was
  }
}

// A character's price is the `value_of` what its owner has received. The page warns that a drawing
// may be paid less if others are on the way.
pub proof fn the_price_is_paid(
  then: State,
  later: State,
  card: Card,
  paid: Piece,
  drawing: Drawing,
) {
  require card.is_right(then, drawing.artist_id)
  require paid.is_right(later), later.drawings.row(paid.id) == drawing, paid.status == :acknowledged
  require has_no_surprise(then, later, paid.id, drawing)

  // `State.rules` demands these of a new drawing of that character.
  require drawing.battle_id == card.battle_id, drawing.owner_id == card.owner_id
  require then.players.row((card.battle_id, drawing.owner_id))?.team == drawing.owner_team
  require then.players.row((card.battle_id, drawing.artist_id))?.team == drawing.artist_team
  require every older: Text { then.drawings.row(older) is none or older < paid.id }

  spec tally = card.owner_tally
  spec most = value_of(paid.kind, tally.received)
  spec least = price(paid.kind, tally.received + tally.on_the_way)
  claim if card.relation == :teammate {
    paid.points == 0
  } else {
    1 <= least <= paid.points <= most
  }

  claim if card.relation != :teammate and tally.on_the_way == 0 { paid.points == most }

  log = rulebook.log_of(then, card.battle_id)
  prove rulebook.received_before(log, paid.id, card.owner_id) == tally.received
  prove rulebook.on_the_way_before(log, paid.id, card.owner_id) == tally.on_the_way
  none_stops_counting(then, later, paid.id, drawing)
  only_the_unsettled_start_counting(then, later, paid.id, drawing)
}

// A drawing's screen gives its worth, and warns that it may fall if earlier ones are unsettled.
pub proof fn the_worth_is_paid(
  then: State,
  later: State,
  shown: Showing,
  paid: Piece,
  drawing: Drawing,
) {
  require shown.is_right(then), then.drawings.row(shown.piece.id) == drawing
  require paid.is_right(later), paid.id == shown.piece.id
  require later.drawings.row(paid.id) == Drawing { ..drawing, status: :acknowledged }
  require has_no_surprise(then, later, paid.id, drawing)

  spec least = price(paid.kind, shown.earlier + shown.unsettled_earlier)
  claim if shown.piece.is_gift {
    paid.points == 0
  } else {
    1 <= least <= paid.points <= shown.piece.worth
  }

  claim if shown.unsettled_earlier == 0 { paid.points == shown.piece.worth }

  none_stops_counting(then, later, paid.id, drawing)
  only_the_unsettled_start_counting(then, later, paid.id, drawing)
}
