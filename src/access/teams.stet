// Who may choose a team. Everyone who is signed in may see who is on each.
part of access

pub fn team_choice_refusal(db: State, user: User, now: Moment, battle_id: Str) -> Str? {
  if db.is_host(battle_id, user.id) { return "You're the host, so you can't take a side." }
  if not db.is_open(battle_id, now) { return closed }
  if db.is_committed(battle_id, user.id) {
    return "Your team is settled, since you have a character or a drawing in this battle."
  }

  none
}

pub fn check_may_choose_team(db: State, user: User, now: Moment, battle_id: Str) {
  _ = battle(db, user, battle_id)
  forbid(team_choice_refusal(db, user, now, battle_id))
}

// The players, by user id.
pub fn players(db: State, _: User, battle_id: Str) -> List<(Text, Player)> {
  claim every (id, player) in result { db.players.row((battle_id, id)) == player }
  claim every id: Text {
    if db.players.row((battle_id, id)) is some(player) { result.has((id, player)) }
  }

  claim result.all_distinct(((id, _)) => id)

  rows = db.players.all().under(battle_id).to_list()
  prove every (key, _) in rows { key.0 == battle_id }

  rows.map(((key, player)) => (key.1, player))
}
