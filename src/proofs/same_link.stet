// Why the drawings that are listed as having the same link are the right ones.
part of same_link

// The first of some drawings is the one with `id`, unless the first of the others has a lower id.
proof fn first_is_own_or_earlier(sharing: [(Text, Drawing)], id: Str, drawing: Drawing) {
  spec others = sharing.filter(((other_id, _)) => other_id != id)

  require rulebook.is_in_order(sharing), sharing.has((id, drawing))

  claim sharing[0] == if others.size > 0 and others[0].0 < id { others[0] } else { (id, drawing) }
}

proof fn seen_drawings_are_saved(db: State, reader_id: Str, battle_id: Str) {
  claim every (id, it) in seen_by(db, reader_id, battle_id) {
    db.drawings.row(id) == it and it.battle_id == battle_id and access.is_visible(db, reader_id, it)
  }
}
