// Who may see and do what. Queries and mutations get their rows from these functions, and don't
// test the user themselves.
import calls
import server/backend { User }
import ./roles { Role }
import ./rows { Battle, Player }
import ./state { State }

const closed = "This battle has closed."

fn forbid(refusal: Str?) {
  if refusal is some(reason) { fail calls.forbidden(reason) }
}

// ## Battles
// Everyone who is signed in may see every battle.

pub fn newest_battles(db: State, _: User) -> List<(Text, Battle)> {
  db.battles.all().reversed().to_list()
}

pub fn battle(db: State, _: User, id: Str) -> Battle {
  db.battles.get(id) else fail calls.not_found("There's no such battle.")
}

pub fn may_open_battles(user: User) -> Bool { user.role >= Role.host.rank() }

pub fn check_may_open_battles(user: User) {
  if not may_open_battles(user) {
    fail calls.forbidden("Only a host can open a battle. An admin can make you one.")
  }
}

// ## Teams
// Each `refusal` function returns why the user may not do something, or none if they may. The
// queries ask them too, so the page offers only what the server would allow.

pub fn team_choice_refusal(db: State, user: User, now: Moment, battle_id: Str) -> Str? {
  if db.is_host(battle_id, user.id) { return "You're the host, so you can't take a side." }
  if not db.is_open(battle_id, now) { return closed }
  none
}

pub fn check_may_choose_team(db: State, user: User, now: Moment, battle_id: Str) {
  _ = battle(db, user, battle_id)
  forbid(team_choice_refusal(db, user, now, battle_id))
}

// The players, by user id.
pub fn players(db: State, _: User, battle_id: Str) -> List<(Text, Player)> {
  db.players.all().under(battle_id).map(row => (row.key().1, row.value()))
}
