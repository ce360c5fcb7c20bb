// Works out each drawing's points from a battle's log.
import ../share/points { value_of }
import ./rows { Drawing }
import ./rulebook { earns, is_for_an_opponent, price }

// `earlier` is how many drawings count against this one. It earns its `worth` as `points` while
// it's acknowledged.
pub data Score { earlier: Size, worth: Int, points: Int }

pub spec fn received_by(owner_id: Str, log: [Drawing]) -> Int {
  log.count(it => it.owner_id == owner_id and earns(it))
}

// Returns a score for each drawing. They have to be in the order in which they were logged.
pub fn score_all(log: [Drawing]) -> List<Score> {
  claim result.size == log.size
  claim every i in 0..log.size { result[i].earlier == received_by(log[i].owner_id, log[..i]) }
  claim every i in 0..log.size { result[i] == score(log[i], result[i].earlier) }

  var scores = List<Score>(), received = Map<Text, Size>()
  for done, drawing in log {
    invariant scores.size == done
    invariant every id: Text { (received.get(id) else 0) == received_by(id, log[..done]) }
    invariant every i in 0..done { scores[i].earlier == received_by(log[i].owner_id, log[..i]) }

    earlier = received.get(drawing.owner_id) else 0
    scores.push(score(drawing, earlier))
    if drawing.counts() { received[drawing.owner_id] = earlier + 1 }
  }

  scores
}

fn score(drawing: Drawing, earlier: Size) -> Score {
  claim result.worth == if is_for_an_opponent(drawing) { price(drawing.kind, earlier) } else { 0 }
  claim result.points == if earns(drawing) { price(drawing.kind, earlier) } else { 0 }

  // Nobody's acknowledged work for an opponent goes unpaid.
  claim if earns(drawing) { result.points >= 1 }

  worth = if drawing.is_gift() { 0 } else { value_of(drawing.kind, earlier) }
  Score { earlier, worth, points: if drawing.status == :acknowledged { worth } else { 0 } }
}
