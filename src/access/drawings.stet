// Who may log another drawing, and who may see one and the sheet that it has kept.
part of access

// The page still offers the form, so that an artist at a limit is told why.
pub fn check_may_log_another(db: State, user: User, battle_id: Str) {
  if db.drawings_in(battle_id) >= max_total_drawings {
    limit = max_total_drawings.with_commas()
    fail calls.forbidden("This battle is full. It has taken {limit} drawings, which is the limit.")
  }

  if db.drawings_logged(battle_id, user.id) >= max_own_drawings {
    limit = max_own_drawings.with_commas()
    fail calls.forbidden("You've logged {limit} drawings in this battle, which is the limit.")
  }
}

// An onlooker has none.
fn part_in(db: State, user: User, saved: Drawing) -> Part? {
  part = saved.part_of(user.id)
  if part == :host and not db.is_host(saved.battle_id, user.id) { none } else { part }
}

pub fn is_involved(db: State, user: User, saved: Drawing) -> Bool {
  part_in(db, user, saved) is not none
}

pub spec fn is_visible(db: State, user_id: Str, saved: Drawing) -> Bool {
  saved.status is :pending | :disputed | :acknowledged
    or saved.artist_id == user_id
    or saved.owner_id == user_id
    or db.battles.row(saved.battle_id)?.host_id == user_id
}

pub spec fn visible_part(db: State, user_id: Str, log: [(Text, Drawing)]) -> [(Text, Drawing)] {
  log.filter(((_, saved)) => is_visible(db, user_id, saved))
}

// A drawing may have been dropped because its link is spam or worse, so it isn't left on show.
pub fn may_see(db: State, user: User, saved: Drawing) -> Bool {
  claim result == is_visible(db, user.id, saved)

  not saved.status.is_dropped() or is_involved(db, user, saved)
}

pub fn sees_all_drawings(db: State, user: User, battle_id: Str) -> Bool {
  spec log = rulebook.log_of(db, battle_id)
  claim if result { identical(visible_part(db, user.id, log), log) }

  db.is_host(battle_id, user.id)
}

// A battle's drawings by id, in the order in which they were logged.
pub fn drawings(db: State, user: User, battle_id: Str) -> List<(Text, Drawing)> {
  claim result == visible_part(db, user.id, rulebook.log_of(db, battle_id))
  claim rulebook.is_in_order(result)

  log = db.drawings.all_with_key(it => it.battle, battle_id).to_list()
  proof same_members_sorted(log, rulebook.log_of(db, battle_id), (a, b) => a.0 < b.0)
  log.filter(((_, saved)) => may_see(db, user, saved))
}

pub fn drawing(db: State, user: User, id: Str) -> Drawing {
  claim succeeds == (db.drawings.row(id) is some(row) and is_visible(db, user.id, row))
  claim if succeeds { db.drawings.row(id) == result }

  // A hidden drawing can't be told from one that doesn't exist.
  claim if fails refusal {
    identical(refusal, calls.not_found("There's no such drawing."))
  }

  if db.drawings.get(id) is some(saved) and may_see(db, user, saved) { return saved }
  fail calls.not_found("There's no such drawing.")
}

// For a screen, whose address names both.
pub fn drawing_in(db: State, user: User, battle_id: Str, id: Str) -> Drawing {
  saved = drawing(db, user, id)
  if saved.battle_id != battle_id {
    fail calls.not_found("That drawing wasn't found in this battle.")
  }

  saved
}

// This is the only way to look inside a kept sheet, as main.stet claims.
pub fn kept_sheet(db: State, user: User, drawing_id: Str) -> Sheet? {
  claim if result is some(sheet) {
    db.drawings.row(drawing_id) is some(about)
      and (about.artist_id == user.id
        or about.owner_id == user.id
        or db.battles.row(about.battle_id)?.host_id == user.id)
      and about.sheet_id is some(id)
      and db.kept_sheets.row(id) == Private(about.character_id, KeptSheet { sheet })
  }

  saved = try db.drawings.get(drawing_id)
  if not is_involved(db, user, saved) { return none }
  stored = db.kept_sheets.get(try saved.sheet_id) else panic("a kept sheet is never deleted")
  stored.read(private_rows.read_as(saved.character_id))?.sheet
}
