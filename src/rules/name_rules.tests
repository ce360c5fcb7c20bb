import ../names { setups_with }
import ../state { is_allowed }

test "no member, character, team or battle is given a name with a direction mark" {
  name = each("Bo", "Bo\u{202e}")
  expect is_allowed("ann", db => db.names.put("ann", name)) == (name == "Bo")
  expect is_allowed("ann", db => {
    _ = db.characters.update("moss", it => { it.sheet.name = name })
  }) == (name == "Bo")

  for setup in setups_with(name) {
    expect is_allowed("hana", db => {
      _ = db.battles.update("spring", it => { it.setup = setup })
    }) == (name == "Bo")
  }
}
