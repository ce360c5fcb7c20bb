// What a host does with a battle.
import calls { Edit, Seen }
import unicode
import server/backend { Now, Tx, User }
import ../share/contest { Setup }
import ./access
import ./account
import ./ledger { Ledger }
import ./names
import ./reservations
import ./rows { Battle }
import ./rulebook
import ./state { State, database }

export mutation open(user: User, edit db: State, edit tx: Tx, setup: Setup) -> Text {
  access.check_may_open_battles(user)
  check_new_names(setup, none)
  check_team_names(setup)
  check_closing_date(setup, tx.now)
  id = tx.new_id()
  db.battles.insert(id, Battle { host_id: user.id, setup })
  id
}

// A later date reopens a battle that has closed.
export mutation update(
  user: User,
  edit db: State,
  now: Now,
  id: Text,
  change: Edit<Setup>,
) -> Setup {
  battle = access.battle_to_run(db, user, id)
  setup = change.over(battle.setup)
  check_new_names(setup, battle.setup)
  check_team_names(setup)
  if setup.closes_at != battle.setup.closes_at {
    check_closing_date(setup, now)
    reservations.after_new_date(edit db, now, id, setup.closes_at)
  }

  db.battles.put(id, Battle { ..battle, setup })
  setup
}

export mutation close_now(user: User, edit db: State, now: Now, id: Text) {
  var battle = access.battle_to_run(db, user, id)
  if battle.phase(now) != :open { return }
  battle.setup.closes_at = now
  db.battles.put(id, battle)
  reservations.after_new_date(edit db, now, id, now)
}

pub data Totals { red: Int, blue: Int }

// This can't be undone, so the host announces just the score that they were shown.
export mutation announce(user: User, edit db: State, now: Now, id: Text, seen: Seen<Totals>) {
  spec log = rulebook.log_of(old db, id)
  claim if succeeds {
    seen.value.red == rulebook.total_of(log, :red)
      and seen.value.blue == rulebook.total_of(log, :blue)
  }

  battle = access.battle_to_run(db, user, id)
  if battle.phase(now) == :open { fail calls.invalid("The battle is still open.") }
  if db.unsettled_count(id) > 0 { fail calls.invalid("Settle every drawing first.") }
  ledger = Ledger(db, user, id)
  seen.check_unchanged(Totals { red: ledger.team_points(:red), blue: ledger.team_points(:blue) })
  db.battles.put(id, Battle { ..battle, is_decided: true })
}

pub data Successor { key id: Text, name: Text }

export query successors(user: User, id: Text) -> List<Successor> {
  db = database.state()
  battle = access.battle_to_hand_over(db, user, id)
  database.members()
    .list().items
    .filter(member => member.id != battle.host_id and access.may_take_over(db, member, id))
    .map(member => Successor { id: member.id, name: account.name_of(db, member.id) })
}

export mutation hand_over(user: User, edit db: State, edit tx: Tx, id: Text, host_id: Text) {
  battle = access.battle_to_hand_over(db, user, id)
  successor = tx.members.get(host_id) else fail calls.invalid("There's no such host.")
  if not access.may_take_over(db, successor, id) {
    fail calls.invalid("Choose a host who isn't playing in this battle.", field: "host_id")
  }

  db.battles.put(id, Battle { ..battle, host_id })
}

// A name that's left as it was isn't a new one.
fn check_new_names(setup: Setup, was: Setup?) {
  if was?.title != setup.title { names.check_direction(setup.title, "title") }
  if was?.red_name != setup.red_name { names.check_direction(setup.red_name, "red_name") }
  if was?.blue_name != setup.blue_name { names.check_direction(setup.blue_name, "blue_name") }
}

fn check_team_names(setup: Setup) {
  if unicode.name_key(setup.red_name) == unicode.name_key(setup.blue_name) {
    fail calls.invalid("Give the teams different names.", field: "blue_name")
  }
}

fn check_closing_date(setup: Setup, now: Moment) {
  if setup.closes_at <= now {
    fail calls.invalid("That time has passed. Choose a later one.", field: "closes_at")
  }
}
