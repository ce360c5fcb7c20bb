import ../rows { Player }
import ../state { is_allowed, sample }

fn join_blue(edit db: State, user_id: Str) {
  db.players.put(("spring", user_id), Player { team: :blue })
}

test "people choose their own team, while the battle is open" {
  expect is_allowed("ed", db => join_blue(edit db, "ed"))
  expect not is_allowed("ed", is_late: true, db => join_blue(edit db, "ed"))
  expect not is_allowed("hana", db => join_blue(edit db, "ed"))
  expect not is_allowed("bo", db => db.players.remove(("spring", "di")))
}

test "the host never plays" {
  expect not is_allowed("hana", db => join_blue(edit db, "hana"))
  expect not is_allowed("hana", db => {
    _ = db.battles.update("spring", it => { it.host_id = "ann" })
  })
}

test "someone who has a character or a drawing stays on their team" {
  expect is_allowed("di", db => join_blue(edit db, "di"))
  expect not is_allowed("ann", db => join_blue(edit db, "ann"))
  expect not is_allowed("ann", db => db.players.remove(("spring", "ann")))

  var start = sample()
  start.characters.remove("pike")
  expect not is_allowed("bo", starting_from: start, db => db.players.remove(("spring", "bo")))
}
