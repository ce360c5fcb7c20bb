import ../rows { Battle }
import ../scenes { spring_swap }
import ../state { closing_time, is_allowed }

fn change(edit db: State, make_edit: fn(edit Battle)) { _ = db.battles.update("spring", make_edit) }

test "only a host opens a battle, in their own name" {
  battle = Battle { host_id: "ivo", setup: spring_swap() }
  expect is_allowed("ivo", role: :host, db => db.battles.put("new", battle))
  expect not is_allowed("ivo", db => db.battles.put("new", battle))
  expect not is_allowed("hana", role: :host, db => db.battles.put("new", battle))
}

test "a closing date is never set in the past" {
  now = closing_time() - 1h
  expect is_allowed("hana", db => change(edit db, it => { it.setup.closes_at = now }))
  expect not is_allowed("hana", db => change(edit db, it => { it.setup.closes_at = now - 1s }))
}
