// How the teams may change. `State.rules` lists each of these.
import server/saved_state { Tx }
import ../state { State }

pub fn chosen_in_time(before: State, after: State, edit tx: Tx) {
  holds = after.players.all_changes(before.players, (key, _, _) => {
    (battle_id, user_id) = key
    user_id == tx.user_id and before.is_open(battle_id, tx.now)
  })

  kept = tx.keeps_rule("people choose their own team, while the battle is open", holds)
  proved require kept
}

// A host could come to play by joining a team, or by being handed a battle that they play in. A new
// battle has no players, since only an open one can be joined.
pub fn host_never_plays(before: State, after: State, edit tx: Tx) {
  no_host_joins = after.players.all_changes(before.players, (key, _, player) => {
    (battle_id, user_id) = key
    player is none or not after.is_host(battle_id, user_id)
  })

  no_player_takes_over = after.battles.all_changes(before.battles, (id, old_battle, new_battle) => {
    (some(was), some(battle)) = (old_battle, new_battle) else return true
    was.host_id == battle.host_id or after.team_of(id, battle.host_id) is none
  })

  holds = no_host_joins and no_player_takes_over

  kept = tx.keeps_rule("the host never plays", holds)
  proved require kept
}

pub fn committed_players_stay(before: State, after: State, edit tx: Tx) {
  holds = after.players.all_changes(before.players, (key, old_player, _) => {
    (battle_id, user_id) = key
    old_player is none or not after.is_committed(battle_id, user_id)
  })

  kept = tx.keeps_rule("someone who has a character or a drawing stays on their team", holds)
  proved require kept
}
