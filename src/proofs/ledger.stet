// Why scoring the drawings that one user sees gives the rulebook's figures for all of them.
part of ledger

// In a list that's in order, the drawings with lower ids are those in front.
proof fn lower_ids_are_in_front(log: [(Text, Drawing)], at: Int, owner_id: Str) {
  require rulebook.is_in_order(log), 0 <= at < log.size
  claim rulebook.received_before(log, log[at].0, owner_id)
    == scoring.received_by(owner_id, log.map(((_, drawing)) => drawing)[..at])

  // None from here on has a lower id.
  prove rulebook.received_before(log[at..], log[at].0, owner_id) == 0
}

proof fn hidden_drawings_lower_nothing(
  db: State,
  user_id: Str,
  log: [(Text, Drawing)],
  id: Str,
  owner_id: Str,
) {
  claim rulebook.received_before(access.visible_part(db, user_id, log), id, owner_id)
    == rulebook.received_before(log, id, owner_id)
}

spec fn are_visible_entries(
  db: State,
  viewer_id: Str,
  log: [(Text, Drawing)],
  entries: [Entry],
) -> Bool {
  entries.map(entry => (entry.id, entry.drawing)) == access.visible_part(db, viewer_id, log)
    and every entry in entries { entry.is_right(log) }
}

// In this lemma and the next two, the hidden drawings add nothing, since they earn nothing.
proof fn total_is_right(
  db: State,
  viewer_id: Str,
  log: [(Text, Drawing)],
  entries: [Entry],
  team: Team,
) {
  require are_visible_entries(db, viewer_id, log, entries)
  claim points_for(team, entries) == rulebook.total_of(log, team)

  prove rulebook.total_of(log, team)
    == access.visible_part(db, viewer_id, log)
      .sum(((id, it)) => if it.artist_team == team { rulebook.pay(log, id, it) } else { 0 })
}

proof fn tally_is_right(
  db: State,
  viewer_id: Str,
  log: [(Text, Drawing)],
  entries: [Entry],
  user_id: Str,
  tally: Tally,
) {
  require are_visible_entries(db, viewer_id, log, entries)
  claim if tally.adds_up(entries, user_id) { tally.is_right(log, user_id) }

  listed = entries.map(entry => (entry.id, entry.drawing))
  visible = access.visible_part(db, viewer_id, log)
  if not tally.adds_up(entries, user_id) { return }
  prove tally.points == entries.sum(it => if it.drawing.artist_id == user_id {
    rulebook.pay(log, it.id, it.drawing)
  } else {
    0
  })

  prove tally.points
    == listed.sum(((id, it)) => if it.artist_id == user_id { rulebook.pay(log, id, it) } else { 0 })
  prove rulebook.points_of(log, user_id) == visible.sum(((id, it)) => if it.artist_id == user_id {
    rulebook.pay(log, id, it)
  } else {
    0
  })

  prove tally.drawn == rulebook.drawn_by(listed, user_id)
  prove rulebook.drawn_by(visible, user_id) == rulebook.drawn_by(log, user_id)
  prove tally.received == rulebook.received_by(listed, user_id)
  prove rulebook.received_by(visible, user_id) == rulebook.received_by(log, user_id)
  prove tally.on_the_way == rulebook.on_the_way_to(listed, user_id)
  prove rulebook.on_the_way_to(visible, user_id) == rulebook.on_the_way_to(log, user_id)
}

pub proof fn unsettled_are_in_front(
  db: State,
  viewer_id: Str,
  battle_id: Str,
  entries: [Entry],
  at: Int,
  owner_id: Str,
) {
  spec log = rulebook.log_of(db, battle_id)

  require are_visible_entries(db, viewer_id, log, entries), 0 <= at < entries.size

  claim rulebook.on_the_way_before(log, entries[at].id, owner_id) == entries[..at].count(
    it => it.drawing.owner_id == owner_id and rulebook.may_yet_earn(it.drawing)
  )

  (id, visible) = (entries[at].id, access.visible_part(db, viewer_id, log))
  prove rulebook.is_in_order(visible)
  prove visible[at].0 == id
  prove rulebook.on_the_way_before(log, id, owner_id)
    == rulebook.on_the_way_before(visible, id, owner_id)
  prove rulebook.on_the_way_before(visible[at..], id, owner_id) == 0
  prove visible[..at] == entries[..at].map(entry => (entry.id, entry.drawing))
}
