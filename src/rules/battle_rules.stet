// How a battle may change. `State.rules` lists each of these.
import server/saved_state { Tx }
import ../roles { Role }
import ../rows { Battle }
import ../state { State }

pub fn opened_by_a_host(before: State, after: State, edit tx: Tx) {
  holds = after.battles.all_changes(before.battles, (_, old_battle, new_battle) => {
    old_battle is not none or (new_battle?.host_id == tx.user_id and tx.role >= Role.host.rank())
  })

  kept = tx.keeps_rule("only a host opens a battle, in their own name", holds)
  proved require kept
}

pub fn never_backdated(before: State, after: State, edit tx: Tx) {
  holds = after.battles.all_new_values(
    before.battles,
    battle => battle.setup.closes_at,
    date => date >= tx.now,
  )

  kept = tx.keeps_rule("a closing date is never set in the past", holds)
  proved require kept
}

pub fn changed_by_its_host(before: State, after: State, edit tx: Tx) {
  holds = after.battles.all_changes(before.battles, (_, old_battle, new_battle) => {
    was = old_battle else return true
    battle = new_battle else return false
    is_hand_over = battle == Battle { ..was, host_id: battle.host_id }
    was.host_id == tx.user_id or (is_hand_over and tx.role >= Role.admin.rank())
  })

  kept = tx.keeps_rule("only its host changes a battle, though an admin can hand it over", holds)
  proved require kept
}

// Someone who loses the role later keeps their battles, so only a change of host is tested.
pub fn handed_to_a_host(before: State, after: State, edit tx: Tx) {
  holds = after.battles.all_changes(before.battles, (_, old_battle, new_battle) => {
    (some(was), some(battle)) = (old_battle, new_battle) else return true
    if was.host_id == battle.host_id { return true }
    successor = tx.members.get(battle.host_id) else return false
    successor.role >= Role.host.rank() and not successor.disabled and not successor.invited
  })

  kept = tx.keeps_rule("a battle is handed only to a host who can sign in", holds)
  proved require kept
}

pub fn decided_when_settled(before: State, after: State, edit tx: Tx) {
  holds = after.battles.all_changes(before.battles, (id, _, new_battle) => {
    battle = new_battle else return true
    not battle.is_decided or (battle.setup.closes_at <= tx.now and after.unsettled_count(id) == 0)
  })

  kept = tx.keeps_rule(
    "the result waits until the battle has closed and every drawing is settled",
    holds,
  )
  proved require kept
}

pub fn result_is_final(before: State, after: State, edit tx: Tx) {
  drawings_stay = after.drawings.all_changes(before.drawings, (_, _, new_drawing) => {
    drawing = new_drawing else return true
    not before.is_decided(drawing.battle_id)
  })

  holds =
    drawings_stay and after.battles.all_old_rows(before.battles, battle => not battle.is_decided)

  kept = tx.keeps_rule("a battle and its drawings never change once the result is out", holds)
  proved require kept
}
