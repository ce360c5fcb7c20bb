import system
import server/members
import ../rows { Battle }
import ../scenes { spring_swap }
import ../state { closing_time, database, is_allowed, sample }

with system

fn change(edit db: State, make_edit: fn(edit Battle)) { _ = db.battles.update("spring", make_edit) }

test "only a host opens a battle, in their own name" {
  battle = Battle { host_id: "ivo", setup: spring_swap() }
  expect is_allowed("ivo", role: :host, db => db.battles.put("new", battle))
  expect not is_allowed("ivo", db => db.battles.put("new", battle))
  expect not is_allowed("hana", role: :host, db => db.battles.put("new", battle))
}

test "a closing date is never set in the past" {
  now = closing_time() - 1h
  expect is_allowed("hana", db => change(edit db, it => { it.setup.closes_at = now }))
  expect not is_allowed("hana", db => change(edit db, it => { it.setup.closes_at = now - 1s }))
}

test "only its host changes a battle, though an admin can hand it over" {
  expect is_allowed("hana", db => change(edit db, it => { it.setup.title = "Mine" }))
  expect not is_allowed("ivo", role: :admin, db => change(edit db, it => {
    it.setup.title = "Mine"
  }))

  expect may_hand_over("ivo", :admin, to: :host)
  expect not may_hand_over("ivo", :host, to: :host)
  expect not is_allowed("hana", db => db.battles.remove("spring"))
}

test "a battle is handed only to a host who can sign in" {
  expect may_hand_over("hana", :host, to: each(:host, :admin))
  expect not may_hand_over("hana", :host, to: :member)
  expect not may_hand_over("hana", :host, to: :host, account: each(:invited, :disabled))
  expect not is_allowed("hana", db => change(edit db, it => { it.host_id = "nobody" }))
}

type Account = active | invited | disabled

// Returns whether the rules let this user hand the battle to a new member with the role `to`.
fn may_hand_over(user_id: Str, role: Role, to: Role, account: Account = :active) -> Bool {
  var tx = saved_state.fake_tx(user_id, closing_time() - 1h, role.rank())
  password = if account == :invited { members.no_password() } else { hashed_password() }
  id = members.add_account(edit tx, "jo@example.com", password, database).id
  members.set_role(edit tx, id, to.rank(), members.allowed_by_app(), database)
  if account == :disabled {
    members.disable(edit tx, id, members.allowed_by_app(), database)
  }

  before = sample()
  var after = copy before
  change(edit after, it => { it.host_id = id })
  saved_state.run_rules(before, after, edit tx)
  tx.broken_rule is none
}

// Hashing reads a store's options, so this opens one on a fake disk.
fn hashed_password() -> members.PasswordHash {
  with saved_state.Store = database.open_in("data") {
    members.hash_password("a-password", database)
  }
}

fn announce(edit db: State) {
  change(edit db, it => { it.is_decided = true })
}

fn settled() -> State {
  var db = sample()
  _ = db.drawings.update("sketch", it => { it.status = :acknowledged })
  db
}

test "the result waits until the battle has closed and every drawing is settled" {
  expect is_allowed("hana", is_late: true, starting_from: settled(), announce)
  expect not is_allowed("hana", starting_from: settled(), announce)
  expect not is_allowed("hana", is_late: true, announce)
}

test "a battle and its drawings never change once the result is out" {
  var decided = settled()
  announce(edit decided)
  expect not is_allowed("hana", starting_from: copy decided, db => change(edit db, it => {
    it.is_decided = false
  }))

  expect not is_allowed("hana", starting_from: decided, db => {
    _ = db.drawings.update("sketch", it => { it.status = :turned_down })
  })
}
