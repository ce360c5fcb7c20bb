// The tests in rules/ break each rule on purpose, with these helpers. The mutations never do, so
// nothing else would notice if a rule were weakened or removed.
import ./scenes { sheet_for, spring_swap }

// Hana hosts the battle "spring". Ann and Di are on the red team, and Bo is on the blue. Ann has
// the character "moss", which Bo has drawn in "sketch". Bo has "pike".
pub fn sample() -> State {
  var db = State {}
  db.battles.insert("spring", Battle { host_id: "hana", setup: spring_swap() })
  for id in ["ann", "di"] { db.players.insert(("spring", id), Player { team: :red }) }
  db.players.insert(("spring", "bo"), Player { team: :blue })
  db.characters.insert("moss", character_of("ann"))
  db.characters.insert("pike", Character { ..character_of("bo"), sheet: sheet_for("Pike") })
  db.kept_sheets.insert("first", Private("moss", KeptSheet { sheet: sheet_for("Moss") }))
  db.drawings.insert("sketch", bos_sketch())
  db
}

pub fn character_of(owner_id: Str) -> Character {
  Character { battle_id: "spring", owner_id, sheet: sheet_for("Moss") }
}

pub fn bos_sketch() -> Drawing {
  Drawing {
    battle_id: "spring",
    character_id: "moss",
    owner_id: "ann",
    owner_team: :red,
    artist_id: "bo",
    artist_team: :blue,
    link: "https://gallery.example/1",
    caption: "",
    logged_at: closing_time() - 1h,
    kind: :sketch,
    sheet_id: "first",
  }
}

pub fn closing_time() -> Moment { spring_swap().closes_at }

// Returns whether the rules let `user_id` make this edit.
pub fn is_allowed(
  user_id: Str,
  role: Role = :member,
  is_late: Bool = false,
  starting_from: State? = none,
  make_edit: fn(edit State),
) -> Bool {
  before = starting_from else sample()
  now = if is_late { closing_time() } else { closing_time() - 1h }
  var after = copy before, tx = saved_state.fake_tx(user_id, now, role.rank())
  make_edit(edit after)
  saved_state.run_rules(before, after, edit tx)
  tx.broken_rule is none
}
