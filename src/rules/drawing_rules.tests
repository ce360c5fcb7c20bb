import ../state { bos_sketch, is_allowed }

fn log(edit db: State, make_edit: fn(edit Drawing)) {
  var drawing = bos_sketch()
  make_edit(edit drawing)
  db.drawings.put("new", drawing)
}

fn change(edit db: State, make_edit: fn(edit Drawing)) {
  _ = db.drawings.update("sketch", make_edit)
}

test "a player logs their own drawing, of a character in play, while the battle is open" {
  expect is_allowed("bo", db => log(edit db, _ => {}))
  expect not is_allowed("bo", is_late: true, db => log(edit db, _ => {}))
  expect not is_allowed("di", db => log(edit db, _ => {}))
  expect not is_allowed("ed", db => log(edit db, it => { it.artist_id = "ed" }))
  expect not is_allowed("di", db => log(edit db, it => { it.artist_id = "di" }))
  expect not is_allowed("bo", db => log(edit db, it => { it.status = :acknowledged }))
  expect not is_allowed("bo", db => log(edit db, it => { it.owner_id = "di" }))
  expect not is_allowed("bo", db => log(edit db, it => { it.owner_team = :blue }))
  expect not is_allowed("bo", db => log(edit db, it => { it.character_id = "nobody" }))
}

test "a drawing is never deleted, and only its kind and status change" {
  anyone = each("ann", "bo", "hana")
  expect not is_allowed(anyone, db => db.drawings.remove("sketch"))
  expect not is_allowed(anyone, db => change(edit db, it => { it.link = "https://b.example/" }))
}
