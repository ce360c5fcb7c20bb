// Which names may be given. `State.rules` gives each of these its name.
import ../names { has_direction_mark }
import ../state { State }

// A name that's left as it was isn't tested, so an old one stops nothing else from being saved.
pub fn no_new_direction_marks(before: State, after: State) -> Bool {
  after.names.all_new_values(before.names, name => name, is_unmarked)
    and after.characters.all_new_values(before.characters, it => it.sheet.name, is_unmarked)
    and after.battles.all_new_values(before.battles, it => it.setup.title, is_unmarked)
    and after.battles.all_new_values(before.battles, it => it.setup.red_name, is_unmarked)
    and after.battles.all_new_values(before.battles, it => it.setup.blue_name, is_unmarked)
}

fn is_unmarked(name: Text) -> Bool { not has_direction_mark(name) }
