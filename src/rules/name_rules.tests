import ../names { setups_with }
import ../state { is_allowed }

test "only staff can set someone else's name" {
  expect is_allowed("ann", db => db.names.put("ann", "Ann"))
  expect not is_allowed("bo", db => db.names.put("ann", "Ann"))
  expect is_allowed("bo", role: :host, db => db.names.put("ann", "Ann"))
}

test "no member or character is given a name with a line break" {
  name = each("Bo B", "Bo\nB")
  expect is_allowed("ann", db => db.names.put("ann", name)) == (name == "Bo B")
  expect is_allowed("ann", db => {
    _ = db.characters.update("moss", it => { it.sheet.name = name })
  }) == (name == "Bo B")
}

test "no member, character, team or battle is given a name with a direction mark" {
  name = each("Bo", "Bo\u{202e}")
  expect is_allowed("ann", db => db.names.put("ann", name)) == (name == "Bo")
  expect is_allowed("ann", db => {
    _ = db.characters.update("moss", it => { it.sheet.name = name })
  }) == (name == "Bo")

  for setup in setups_with(name) {
    expect is_allowed("hana", db => {
      _ = db.battles.update("spring", it => { it.setup = setup })
    }) == (name == "Bo")
  }
}
