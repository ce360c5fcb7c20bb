import ../../share/artwork { Kind, Status }
import ../scenes { sheet_for }
import ../state { bos_sketch, character_of, is_allowed, sample }

fn log(edit db: State, make_edit: fn(edit Drawing)) {
  var drawing = bos_sketch()
  make_edit(edit drawing)
  db.drawings.put("sketch-2", drawing)
}

fn change(edit db: State, make_edit: fn(edit Drawing)) {
  _ = db.drawings.update("sketch", make_edit)
}

test "a player logs their own drawing, of a character in play, while the battle is open" {
  expect is_allowed("bo", db => log(edit db, _ => {}))
  expect not is_allowed("bo", is_late: true, db => log(edit db, _ => {}))
  expect not is_allowed("di", db => log(edit db, _ => {}))
  for not_a_heron in ["di", "ed"] {
    var start = sample()
    start.characters.put("theirs", character_of(not_a_heron))
    expect not is_allowed(not_a_heron, starting_from: start, db => {
      log(edit db, it => { it.artist_id = not_a_heron })
    })
  }

  expect not is_allowed("bo", db => log(edit db, it => { it.status = :acknowledged }))
  expect not is_allowed("bo", db => log(edit db, it => { it.owner_id = "di" }))
  expect not is_allowed("bo", db => log(edit db, it => { it.owner_team = :blue }))
  expect not is_allowed("bo", db => log(edit db, it => { it.character_id = "nobody" }))
  expect not is_allowed("bo", db => log(edit db, it => { it.logged_at = it.logged_at - 1s }))
}

test "nobody logs a drawing without a character in play" {
  var start = sample()
  match each("deleted", "retired", "in another battle") {
    "deleted" => start.characters.remove("pike")
    "retired" => _ = start.characters.update("pike", it => { it.is_retired = true })
    else => _ = start.characters.update("pike", it => { it.battle_id = "autumn" })
  }

  expect not is_allowed("bo", starting_from: start, db => log(edit db, _ => {}))
}

test "nobody logs more than 1,000 drawings in a battle" {
  var start = sample()
  count = each(999, 1_000)
  for i in 1..count {
    start.drawings.put("{i}", Drawing { ..bos_sketch(), status: :withdrawn })
  }

  expect is_allowed("bo", starting_from: start, db => log(edit db, _ => {})) == (count == 999)
}

test "no battle takes over 20,000 drawings, though one that has more can be settled" {
  set_time_limit(2m)
  var start = sample()
  start.drawings.put("0", Drawing { ..bos_sketch(), battle_id: "autumn" })
  for size in 1..=20_001 {
    if size >= 19_999 {
      expect is_allowed("bo", starting_from: copy start, db => log(edit db, _ => {}))
        == (size < 20_000)
      expect is_allowed("hana", starting_from: copy start, db => change(edit db, it => {
        it.status = :turned_down
      }))
    }

    start.drawings.put("{size}", Drawing { ..bos_sketch(), artist_id: "cy", status: :withdrawn })
  }
}

test "a new drawing comes after every older one" {
  var start = sample()
  start.drawings.put("sketch-5", bos_sketch())
  id = each("a-sketch", "sketch-4", "sketch-6")
  expect is_allowed("bo", starting_from: start, db => db.drawings.put(id, bos_sketch()))
    == (id == "sketch-6")
}

test "a drawing is never deleted, and only its kind and status change" {
  anyone = each("ann", "bo", "hana")
  expect not is_allowed(anyone, db => db.drawings.remove("sketch"))
  expect not is_allowed(anyone, db => change(edit db, it => { it.link = "https://b.example/" }))
}

test "a new drawing keeps its character's sheet as it stands" {
  sheet_id: Text? = each(none, some("missing"))
  expect not is_allowed("bo", db => log(edit db, it => { it.sheet_id = sheet_id }))

  var start = sample()
  _ = start.characters.update("moss", it => { it.sheet.please_avoid = "Fire." })
  expect not is_allowed("bo", starting_from: start, db => log(edit db, _ => {}))
}

test "a kept sheet is never changed or deleted, or swapped for another" {
  anyone = each("ann", "bo", "hana")
  expect not is_allowed(anyone, db => db.kept_sheets.remove("first"))
  expect not is_allowed(anyone, db => db.kept_sheets.put("first", Private("moss", KeptSheet {
    sheet: sheet_for("Mud"),
  })))

  expect not is_allowed(anyone, db => change(edit db, it => { it.sheet_id = none }))
}

fn may_set(user_id: Str, was: Status, status: Status, kind: Kind = :sketch) -> Bool {
  var start = sample()
  change(edit start, it => { it.status = was })
  is_allowed(user_id, starting_from: start, db => {
    db.drawings.put("sketch", Drawing { ..bos_sketch(), kind, status })
  })
}

test "only the character's owner or the host acknowledges a drawing" {
  expect may_set(each("ann", "hana"), :pending, :acknowledged)
  expect not may_set(each("bo", "di", ""), :pending, :acknowledged)
}

test "only the host turns a drawing down, changes its kind or reverses a decision" {
  for user_id in ["ann", "bo", "di", "hana"] {
    is_host = user_id == "hana"
    expect may_set(user_id, :disputed, :turned_down) == is_host
    expect may_set(user_id, :disputed, :acknowledged, kind: :finished) == is_host
    expect may_set(user_id, :turned_down, :acknowledged) == is_host
    expect may_set(user_id, :acknowledged, :turned_down) == is_host
    expect not may_set(user_id, :acknowledged, :disputed)
  }

  expect may_set("ann", :pending, :disputed) and not may_set("di", :pending, :disputed)
}

test "only its artist withdraws a drawing, before it's settled, and for good" {
  expect may_set("bo", :disputed, :withdrawn)
  expect not may_set(each("ann", "hana"), :pending, :withdrawn)
  expect not may_set("bo", :acknowledged, :withdrawn)
  expect not may_set("hana", :withdrawn, :acknowledged)
}

test "only the character's owner disputes a drawing, and none goes back to pending" {
  expect may_set("ann", :pending, :disputed)
  expect not may_set(each("bo", "hana"), :pending, :disputed)
  expect not may_set(each("ann", "bo", "hana"), :disputed, :pending)
}

test "the rules together allow these changes of status, and no others" {
  var allowed = List<Text>()
  for was in Status.all {
    for status in Status.all.filter(it => it != was) {
      people = ["ann", "bo", "di", "hana", ""].filter(user_id => may_set(user_id, was, status))
      if not people.is_empty() {
        allowed.push("{was.name} to {status.name}: {people.join(" ")}")
      }
    }
  }

  expect allowed == [
    "pending to disputed: ann",
    "pending to acknowledged: ann hana",
    "pending to turned_down: hana",
    "pending to withdrawn: bo",
    "disputed to acknowledged: ann hana",
    "disputed to turned_down: hana",
    "disputed to withdrawn: bo",
    "acknowledged to turned_down: hana",
    "turned_down to acknowledged: hana",
  ]
}
