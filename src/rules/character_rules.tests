import ../rows { Character }
import ../state { character_of, is_allowed }

fn change(edit db: State, make_edit: fn(edit Character)) {
  _ = db.characters.update("moss", make_edit)
}

test "only its owner writes a character, while they play in an open battle" {
  expect is_allowed("bo", db => db.characters.put("fern", character_of("bo")))
  expect not is_allowed("bo", is_late: true, db => db.characters.put("fern", character_of("bo")))
  expect not is_allowed("bo", db => db.characters.put("fern", character_of("ann")))
  expect not is_allowed("ed", db => db.characters.put("fern", character_of("ed")))
  expect is_allowed("ann", db => change(edit db, it => { it.sheet.name = "Mud" }))
  expect not is_allowed("hana", db => change(edit db, it => { it.sheet.name = "Mud" }))
  expect not is_allowed(each("ann", "bo"), db => change(edit db, it => { it.owner_id = "bo" }))
}

test "only its owner or the host takes a character out of play" {
  expect is_allowed(each("ann", "hana"), db => change(edit db, it => { it.is_retired = true }))
  expect not is_allowed("bo", db => change(edit db, it => { it.is_retired = true }))
}

fn add_several(edit db: State, count: Int) {
  for i in 0..count { db.characters.put("new-{i}", character_of("ann")) }
}

test "nobody has more than five characters in play" {
  expect is_allowed("ann", db => add_several(edit db, 4))
  expect not is_allowed("ann", db => add_several(edit db, 5))
}

test "a character that has been drawn is never deleted" {
  expect not is_allowed(each("ann", "hana"), db => db.characters.remove("moss"))
}

test "while the battle is open, only the host removes the last character of someone who has drawn" {
  expect not is_allowed("bo", db => db.characters.remove("pike"))
  expect not is_allowed("bo", db => {
    _ = db.characters.update("pike", it => { it.is_retired = true })
  })

  expect is_allowed("hana", db => db.characters.remove("pike"))
  expect is_allowed("bo", is_late: true, db => db.characters.remove("pike"))
  expect is_allowed("bo", db => {
    db.characters.put("reed", character_of("bo"))
    db.characters.remove("pike")
  })
}
