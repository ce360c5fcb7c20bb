// How a battle may change. `State.rules` gives each of these its name.
import server/saved_state { Tx }
import ../roles { Role }
import ../state { State }

pub fn opened_by_a_host(before: State, after: State, tx: Tx) -> Bool {
  after.battles.all_changes(before.battles, (_, old_battle, new_battle) => {
    old_battle is not none or (new_battle?.host_id == tx.user_id and tx.role >= Role.host.rank())
  })
}

pub fn never_backdated(before: State, after: State, tx: Tx) -> Bool {
  after.battles.all_new_values(
    before.battles,
    battle => battle.setup.closes_at,
    date => date >= tx.now,
  )
}
