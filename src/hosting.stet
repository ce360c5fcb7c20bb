// What a host does with a battle.
import calls
import unicode
import server/backend { Tx, User }
import ../share/contest { Setup }
import ./access
import ./rows { Battle }
import ./state { State }

export mutation open(user: User, edit db: State, edit tx: Tx, setup: Setup) -> Text {
  access.check_may_open_battles(user)
  check_team_names(setup)
  check_closing_date(setup, tx.now)
  id = tx.new_id()
  db.battles.insert(id, Battle { host_id: user.id, setup })
  id
}

fn check_team_names(setup: Setup) {
  if unicode.name_key(setup.red_name) == unicode.name_key(setup.blue_name) {
    fail calls.invalid("Give the teams different names.", field: "blue_name")
  }
}

fn check_closing_date(setup: Setup, now: Moment) {
  if setup.closes_at <= now {
    fail calls.invalid("That time has passed. Choose a later one.", field: "closes_at")
  }
}
