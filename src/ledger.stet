// A battle's drawings with their scores, and what those add up to.
import server/backend { User }
import ./access
import ./rows { Drawing }
import ./scoring { Score }
import ./state { State }

pub data Entry { id: Text, drawing: Drawing, score: Score }

// The entries are in the order in which they were logged.
pub type Ledger { pub readonly entries: List<Entry> }

// The drawings that are hidden from a user never count, so everyone gets the same scores.
pub fn Ledger.new(db: State, user: User, battle_id: Str) -> Ledger {
  log = access.drawings(db, user, battle_id)
  scores = scoring.score_all(log.map(((_, drawing)) => drawing))
  entries =
    List.filled_by(log.size, i => Entry { id: log[i].0, drawing: log[i].1, score: scores[i] })
  Ledger { entries }
}
