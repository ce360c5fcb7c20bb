// A battle's drawings with their scores, and what those add up to.
part proofs/ledger

import fields
import server/backend { User }
import ../share/contest { Team }
import ./access
import ./rows { Drawing }
import ./rulebook
import ./scoring { Score }
import ./state { State }

pub data Entry { id: Text, drawing: Drawing, score: Score }

pub spec fn Entry.is_right(self, log: [(Text, Drawing)]) -> Bool {
  @score.earlier == rulebook.received_before(log, @id, @drawing.owner_id)
    and @score.worth == rulebook.worth(log, @id, @drawing)
    and @score.points == rulebook.pay(log, @id, @drawing)
}

// One illustrator's figures, which leave out gifts. `drawn` and `received` count acknowledged
// drawings, and `on_the_way` those for them that haven't been settled.
pub data Tally { points: Int = 0, drawn: Size = 0, received: Size = 0, on_the_way: Size = 0 }

pub Tally is fields.Fields

pub spec fn Tally.is_right(self, log: [(Text, Drawing)], user_id: Str) -> Bool {
  @points == rulebook.points_of(log, user_id)
    and @drawn == rulebook.drawn_by(log, user_id)
    and @received == rulebook.received_by(log, user_id)
    and @on_the_way == rulebook.on_the_way_to(log, user_id)
}

// The entries are in the order in which they were logged.
pub type Ledger { pub readonly entries: List<Entry>, tallies: Map<Text, Tally> }

pub spec fn Ledger.is_right(self, log: [(Text, Drawing)]) -> Bool {
  (every entry in @entries { entry.is_right(log) })
    and (every user_id: Text { @tally(user_id).is_right(log, user_id) })
    and (every team: Team { points_for(team, @entries) == rulebook.total_of(log, team) })
}

pub spec fn Entry.is_saved_in(self, db: State) -> Bool {
  db.drawings.row(@id) == @drawing and @is_right(rulebook.log_of(db, @drawing.battle_id))
}

// The drawings that are hidden from a user never count, so everyone gets the same scores.
pub fn Ledger.new(db: State, user: User, battle_id: Str) -> Ledger {
  spec whole_log = rulebook.log_of(db, battle_id)
  claim result.entries.map(entry => (entry.id, entry.drawing))
    == access.visible_part(db, user.id, whole_log)
  claim result.is_right(whole_log)
  claim every entry in result.entries { entry.is_saved_in(db) }

  log = access.drawings(db, user, battle_id)
  scores = scoring.score_all(log.map(((_, drawing)) => drawing))
  prove every i in 0..log.size {
    scores[i].earlier == rulebook.received_before(whole_log, log[i].0, log[i].1.owner_id)
  } by {
    lower_ids_are_in_front(log, i, log[i].1.owner_id)
    hidden_drawings_lower_nothing(db, user.id, whole_log, log[i].0, log[i].1.owner_id)
  }

  entries =
    List.filled_by(log.size, i => Entry { id: log[i].0, drawing: log[i].1, score: scores[i] })
  prove every entry in entries { entry.is_right(whole_log) }
  prove every team: Team {
    points_for(team, entries) == rulebook.total_of(whole_log, team)
  } by {
    total_is_right(db, user.id, whole_log, entries, team)
  }

  prove every user_id: Text {
    every tally: Tally {
      if tally.adds_up(entries, user_id) { tally.is_right(whole_log, user_id) }
    }
  } by {
    tally_is_right(db, user.id, whole_log, entries, user_id, tally)
  }

  Ledger { tallies: add_up(entries), entries }
}

spec fn Tally.adds_up(self, entries: [Entry], user_id: Str) -> Bool {
  @points == entries.sum(it => if it.drawing.artist_id == user_id and rulebook.earns(it.drawing) {
    it.score.points
  } else {
    0
  })
    and @drawn
      == entries.count(it => it.drawing.artist_id == user_id and rulebook.earns(it.drawing))
    and @received
      == entries.count(it => it.drawing.owner_id == user_id and rulebook.earns(it.drawing))
    and @on_the_way
      == entries.count(it => it.drawing.owner_id == user_id and rulebook.may_yet_earn(it.drawing))
}

fn add_up(entries: [Entry]) -> Map<Text, Tally> {
  claim every user_id: Text {
    (result.get(user_id) else Tally {}).adds_up(entries, user_id)
  }

  var tallies = Map<Text, Tally>()
  for done, entry in entries {
    invariant every id: Text { (tallies.get(id) else Tally {}).adds_up(entries[..done], id) }

    drawing = entry.drawing
    if drawing.counts() {
      tallies.get_or_insert(drawing.artist_id, Tally {}).points += entry.score.points
      tallies.get_or_insert(drawing.artist_id, Tally {}).drawn += 1
      tallies.get_or_insert(drawing.owner_id, Tally {}).received += 1
    } else if drawing.may_yet_count() {
      tallies.get_or_insert(drawing.owner_id, Tally {}).on_the_way += 1
    }
  }

  tallies
}

pub fn Ledger.tally(self, user_id: Str) -> Tally { @tallies.get(user_id) else Tally {} }

spec fn points_for(team: Team, entries: [Entry]) -> Int {
  entries.sum(entry => if entry.drawing.artist_team == team { entry.score.points } else { 0 })
}

pub fn Ledger.team_points(self, team: Team) -> Int {
  claim result == points_for(team, @entries)

  @entries.sum(entry => if entry.drawing.artist_team == team { entry.score.points } else { 0 })
}
