// Which names may be given. `State.rules` lists each of these.
import server/saved_state { Tx }
import ../names { has_direction_mark, is_one_line }
import ../roles { Role }
import ../state { State }

pub fn set_by_self_or_staff(before: State, after: State, edit tx: Tx) {
  holds = after.names.all_changes(before.names, (member_id, _, _) => member_id == tx.user_id)
    or tx.role >= Role.host.rank()

  tx.guard_rule("only staff can set someone else's name", holds)
}

// These two don't test a name that's left as it was, so an old one stops nothing else from being
// saved.

pub fn no_new_line_breaks(before: State, after: State, edit tx: Tx) {
  holds = after.names.all_new_values(before.names, name => name, name => is_one_line(name))
    and after.characters.all_new_values(
      before.characters,
      it => it.sheet.name,
      name => is_one_line(name),
    )

  kept = tx.keeps_rule("no member or character is given a name with a line break", holds)
  proved require kept
}

pub fn no_new_direction_marks(before: State, after: State, edit tx: Tx) {
  holds = after.names.all_new_values(before.names, name => name, is_unmarked)
    and after.characters.all_new_values(before.characters, it => it.sheet.name, is_unmarked)
    and after.battles.all_new_values(before.battles, it => it.setup.title, is_unmarked)
    and after.battles.all_new_values(before.battles, it => it.setup.red_name, is_unmarked)
    and after.battles.all_new_values(before.battles, it => it.setup.blue_name, is_unmarked)

  kept = tx.keeps_rule(
    "no member, character, team or battle is given a name with a direction mark",
    holds,
  )
  proved require kept
}

fn is_unmarked(name: Text) -> Bool { not has_direction_mark(name) }
