// How far the count of earlier drawings can move. Each lemma compares two lists of their ids.
part of promises

proof fn none_stops_counting(then: State, later: State, id: Str, drawing: Drawing) {
  require has_no_surprise(then, later, id, drawing)

  spec was = rulebook.log_of(then, drawing.battle_id)
  spec now = rulebook.log_of(later, drawing.battle_id)
  claim rulebook.received_before(was, id, drawing.owner_id)
    <= rulebook.received_before(now, id, drawing.owner_id)

  fewer = was.filter(
    ((other, it)) => other < id and it.owner_id == drawing.owner_id and rulebook.earns(it)
  )
  more = now.filter(
    ((other, it)) => other < id and it.owner_id == drawing.owner_id and rulebook.earns(it)
  )
  prove every (other, _) in fewer {
    later.drawings.row(other) is some(row) and more.has((other, row))
  } by {
    is_in_its_log(later, other)
  }

  is_no_longer(fewer, more, later)
}

proof fn only_the_unsettled_start_counting(then: State, later: State, id: Str, drawing: Drawing) {
  require has_no_surprise(then, later, id, drawing)

  spec was = rulebook.log_of(then, drawing.battle_id)
  spec now = rulebook.log_of(later, drawing.battle_id)
  claim rulebook.received_before(now, id, drawing.owner_id)
    <= rulebook.received_before(was, id, drawing.owner_id)
      + rulebook.on_the_way_before(was, id, drawing.owner_id)

  fewer = now.filter(
    ((other, it)) => other < id and it.owner_id == drawing.owner_id and rulebook.earns(it)
  )
  more = was.filter(
    ((other, it)) => other < id
      and it.owner_id == drawing.owner_id
      and (rulebook.earns(it) or rulebook.may_yet_earn(it))
  )
  prove every (other, _) in fewer {
    then.drawings.row(other) is some(row) and more.has((other, row))
  } by {
    prove rival_status(later, other, drawing) == :acknowledged
    is_in_its_log(then, other)
  }

  is_no_longer(fewer, more, then)
}

proof fn is_in_its_log(db: State, id: Text) {
  claim if db.drawings.row(id) is some(row) { rulebook.log_of(db, row.battle_id).has((id, row)) }
}

proof fn is_no_longer(fewer: [(Text, Drawing)], more: [(Text, Drawing)], db: State) {
  require rulebook.is_in_order(fewer)
  require every (id, _) in fewer { db.drawings.row(id) is some(row) and more.has((id, row)) }
  claim fewer.size <= more.size

  pigeonhole(fewer, ((id, _)) => id, more.map(((id, _)) => id))
}
