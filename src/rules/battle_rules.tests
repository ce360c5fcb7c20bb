import ../rows { Battle }
import ../scenes { spring_swap }
import ../state { closing_time, is_allowed, sample }

fn change(edit db: State, make_edit: fn(edit Battle)) { _ = db.battles.update("spring", make_edit) }

test "only a host opens a battle, in their own name" {
  battle = Battle { host_id: "ivo", setup: spring_swap() }
  expect is_allowed("ivo", role: :host, db => db.battles.put("new", battle))
  expect not is_allowed("ivo", db => db.battles.put("new", battle))
  expect not is_allowed("hana", role: :host, db => db.battles.put("new", battle))
}

test "a closing date is never set in the past" {
  now = closing_time() - 1h
  expect is_allowed("hana", db => change(edit db, it => { it.setup.closes_at = now }))
  expect not is_allowed("hana", db => change(edit db, it => { it.setup.closes_at = now - 1s }))
}

test "only its host changes a battle, though an admin can hand it over" {
  expect is_allowed("hana", db => change(edit db, it => { it.setup.title = "Mine" }))
  expect not is_allowed("ivo", role: :admin, db => change(edit db, it => {
    it.setup.title = "Mine"
  }))

  expect is_allowed("ivo", role: :admin, db => change(edit db, it => { it.host_id = "ivo" }))
  expect not is_allowed("ivo", role: :host, db => change(edit db, it => { it.host_id = "ivo" }))
  expect not is_allowed("hana", db => db.battles.remove("spring"))
}

fn announce(edit db: State) {
  change(edit db, it => { it.is_decided = true })
}

fn settled() -> State {
  var db = sample()
  _ = db.drawings.update("sketch", it => { it.status = :acknowledged })
  db
}

test "the result waits until the battle has closed and every drawing is settled" {
  expect is_allowed("hana", is_late: true, starting_from: settled(), announce)
  expect not is_allowed("hana", starting_from: settled(), announce)
  expect not is_allowed("hana", is_late: true, announce)
}

test "a battle and its drawings never change once the result is out" {
  var decided = settled()
  announce(edit decided)
  expect not is_allowed("hana", starting_from: copy decided, db => change(edit db, it => {
    it.is_decided = false
  }))

  expect not is_allowed("hana", starting_from: decided, db => {
    _ = db.drawings.update("sketch", it => { it.status = :turned_down })
  })
}
