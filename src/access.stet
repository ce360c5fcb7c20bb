// Who may see and do what. Queries and mutations get their rows from these functions, and don't
// test the user themselves.
import calls
import server/backend { User }
import ./roles { Role }
import ./rows { Battle }
import ./state { State }

// ## Battles
// Everyone who is signed in may see every battle.

pub fn newest_battles(db: State, _: User) -> List<(Text, Battle)> {
  db.battles.all().reversed().to_list()
}

pub fn may_open_battles(user: User) -> Bool { user.role >= Role.host.rank() }

pub fn check_may_open_battles(user: User) {
  if not may_open_battles(user) {
    fail calls.forbidden("Only a host can open a battle. An admin can make you one.")
  }
}
