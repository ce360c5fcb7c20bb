// How a profile may change. `State.rules` lists each of these.
import server/saved_state { Tx }
import ../state { State }

pub fn written_by_its_owner(before: State, after: State, edit tx: Tx) {
  holds = after.profiles.all_changes(before.profiles, (id, _, _) => id == tx.user_id)

  kept = tx.keeps_rule("people write only their own profile", holds)
  proved require kept
}
