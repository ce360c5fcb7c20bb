// What each figure in a battle has to be, in the plainest terms. Only claims use this file.
//
// It goes by every saved drawing, and has no viewer, index or running total. It shares no helper
// with the code that it judges, so that one slip can't change both.
import ../share/artwork { Kind }
import ../share/contest { Team }
import ./rows { Drawing }
import ./state { State }

pub spec fn price(kind: Kind, earlier: Int) -> Int {
  if earlier >= 5 { 1 } else if kind == :sketch { 5 - earlier } else { 10 - 2 * earlier }
}

pub spec fn is_for_an_opponent(drawing: Drawing) -> Bool {
  drawing.artist_team != drawing.owner_team
}

pub spec fn earns(drawing: Drawing) -> Bool {
  drawing.status == :acknowledged and is_for_an_opponent(drawing)
}

pub spec fn may_yet_earn(drawing: Drawing) -> Bool {
  drawing.status is :pending | :disputed and is_for_an_opponent(drawing)
}

// A battle's drawings by id. One was logged before another if its id is lower.
pub spec fn log_of(db: State, battle_id: Str) -> [(Text, Drawing)] {
  claim is_in_order(result)

  db.drawings.entries().filter(((_, it)) => it.battle_id == battle_id)
}

pub spec fn is_in_order(log: [(Text, Drawing)]) -> Bool { log.strictly_sorted((a, b) => a.0 < b.0) }

// ## One drawing

pub spec fn received_before(log: [(Text, Drawing)], id: Str, owner_id: Str) -> Int {
  log.count(((other_id, it)) => other_id < id and it.owner_id == owner_id and earns(it))
}

pub spec fn on_the_way_before(log: [(Text, Drawing)], id: Str, owner_id: Str) -> Int {
  log.count(((other_id, it)) => other_id < id and it.owner_id == owner_id and may_yet_earn(it))
}

// What a drawing would earn if it were acknowledged.
pub spec fn worth(log: [(Text, Drawing)], id: Str, drawing: Drawing) -> Int {
  if not is_for_an_opponent(drawing) { return 0 }
  price(drawing.kind, received_before(log, id, drawing.owner_id))
}

pub spec fn pay(log: [(Text, Drawing)], id: Str, drawing: Drawing) -> Int {
  if drawing.status == :acknowledged { worth(log, id, drawing) } else { 0 }
}

// ## An illustrator, and a team

pub spec fn points_of(log: [(Text, Drawing)], artist_id: Str) -> Int {
  log.sum(((id, it)) => if it.artist_id == artist_id { pay(log, id, it) } else { 0 })
}

pub spec fn drawn_by(log: [(Text, Drawing)], artist_id: Str) -> Int {
  log.count(((_, it)) => it.artist_id == artist_id and earns(it))
}

pub spec fn received_by(log: [(Text, Drawing)], owner_id: Str) -> Int {
  log.count(((_, it)) => it.owner_id == owner_id and earns(it))
}

pub spec fn on_the_way_to(log: [(Text, Drawing)], owner_id: Str) -> Int {
  log.count(((_, it)) => it.owner_id == owner_id and may_yet_earn(it))
}

pub spec fn total_of(log: [(Text, Drawing)], team: Team) -> Int {
  log.sum(((id, it)) => if it.artist_team == team { pay(log, id, it) } else { 0 })
}

// ## Who is still waiting

pub spec fn is_in_play(db: State, battle_id: Str, character_id: Str) -> Bool {
  db.characters.row(character_id) is some(it) and it.battle_id == battle_id and not it.is_retired
}

pub spec fn is_waiting(db: State, battle_id: Str, user_id: Str) -> Bool {
  has_character = any id: Text {
    is_in_play(db, battle_id, id) and db.characters.row(id)?.owner_id == user_id
  }

  db.players.row((battle_id, user_id)) is not none
    and has_character
    and received_by(log_of(db, battle_id), user_id) == 0
}
