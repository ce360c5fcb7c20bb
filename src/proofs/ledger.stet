// Why scoring the drawings that one user sees gives the rulebook's figures for all of them.
part of ledger

// In a list that's in order, the drawings with lower ids are those in front.
proof fn lower_ids_are_in_front(log: [(Text, Drawing)], at: Int, owner_id: Str) {
  require rulebook.is_in_order(log), 0 <= at < log.size
  claim rulebook.received_before(log, log[at].0, owner_id)
    == scoring.received_by(owner_id, log.map(((_, drawing)) => drawing)[..at])

  prove log == log[..at] + log[at..]
  prove rulebook.received_before(log[at..], log[at].0, owner_id) == 0
  prove rulebook.received_before(log[..at], log[at].0, owner_id)
    == log[..at].count(((_, it)) => it.owner_id == owner_id and rulebook.earns(it))
  prove log.map(((_, drawing)) => drawing)[..at] == log[..at].map(((_, drawing)) => drawing)
}

proof fn hidden_drawings_lower_nothing(
  db: State,
  user_id: Str,
  log: [(Text, Drawing)],
  id: Str,
  owner_id: Str,
) {
  claim rulebook.received_before(access.visible_part(db, user_id, log), id, owner_id)
    == rulebook.received_before(log, id, owner_id)
}
