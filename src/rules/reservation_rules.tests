import ../rows { Drawing, Player }
import ../state { bos_sketch, character_of, closing_time, is_allowed, sample }

// This is the time in `is_allowed`.
fn now() -> Moment { closing_time() - 1h }

// The sample battle, which now has ten days to go. Di has "dusk", and Cy is a Heron with "wren".
fn free() -> State {
  var db = sample()
  close_in(edit db, 240h)
  db.players.put(("spring", "cy"), Player { team: :blue })
  db.characters.put("dusk", character_of("di"))
  db.characters.put("wren", character_of("cy"))
  db
}

fn close_in(edit db: State, time: Duration) {
  _ = db.battles.update("spring", it => { it.setup.closes_at = now() + time })
}

// Bo has reserved Moss.
fn reserved(ago: Duration = 1h) -> State {
  var db = free()
  reserve(edit db, it => {
    it = Reservation { ..it, made_at: now() - ago, ends_at: it.ends_at - ago }
  })

  db
}

fn reserve(edit db: State, owner_id: Str = "ann", make_edit: fn(edit Reservation)) {
  var made = Reservation {
    id: "on-{owner_id}",
    character_id: if owner_id == "ann" { "moss" } else { "dusk" },
    artist_id: "bo",
    made_at: now(),
    ends_at: now() + 72h,
  }

  make_edit(edit made)
  db.reservations.put(("spring", owner_id), made)
}

fn may_reserve(user_id: Str, start: State, make_edit: fn(edit Reservation)) -> Bool {
  is_allowed(user_id, starting_from: copy start, db => reserve(edit db, make_edit))
}

fn end(edit db: State, at: Moment) {
  db.reservations.remove(("spring", "ann"))
  db.last_ended.put(("spring", "bo", "ann"), at)
}

test "an artist who has a character reserves an opponent's, in their own name" {
  expect may_reserve("bo", free(), _ => {})
  expect not may_reserve("cy", free(), _ => {})
  expect not may_reserve("bo", free(), it => { it.character_id = each("dusk", "nobody") })
  for other in ["ann", "di", "hana"] {
    expect not may_reserve(other, free(), it => { it.artist_id = other })
  }

  var start = free()
  _ = start.characters.update(each("moss", "pike"), it => { it.is_retired = true })
  expect not may_reserve("bo", start, _ => {})
}

test "a new reservation ends in 72 hours, or 24 before the closing date if that's sooner" {
  expect not may_reserve("bo", free(), it => { it.ends_at += each(-1ms, 1ms) })
  expect not may_reserve("bo", free(), it => { it.made_at += 1ms })

  var start = free()
  close_in(edit start, 30h)
  expect may_reserve("bo", start, it => { it.ends_at = now() + 6h })
  expect not may_reserve("bo", start, _ => {})
  close_in(edit start, 24h)
  expect not may_reserve("bo", start, it => { it.ends_at = now() })
}

test "an artist waits 24 hours to reserve for the same owner again" {
  var start = free()
  ago = each(24h - 1ms, 24h)
  start.last_ended.put(("spring", "bo", "ann"), now() - ago)
  expect may_reserve("bo", start, _ => {}) == (ago == 24h)
  expect may_reserve("cy", start, it => { it.artist_id = "cy" })
}

test "no artist has two reservations in a battle" {
  expect not is_allowed(
    "bo",
    starting_from: reserved(),
    db => reserve(edit db, owner_id: "di", _ => {}),
  )
  expect is_allowed("cy", starting_from: reserved(), db => {
    reserve(edit db, owner_id: "di", it => { it.artist_id = "cy" })
  })
}

test "a standing reservation is never replaced or lengthened" {
  expect not may_reserve("cy", reserved(), it => { it.artist_id = "cy" })
  expect not is_allowed(each("bo", "hana"), starting_from: reserved(), db => {
    _ = db.reservations.update(("spring", "ann"), it => { it.ends_at += each(-1ms, 1ms) })
  })
}

test "only its artist or the host ends a reservation early" {
  expect is_allowed(each("bo", "hana"), starting_from: reserved(), db => end(edit db, now()))
  expect not is_allowed(each("ann", "cy", ""), starting_from: reserved(), db => end(edit db, now()))
  expect is_allowed("", starting_from: reserved(ago: 72h), db => end(edit db, now()))
}

test "the time at which a reservation ends is recorded, and nothing else changes that record" {
  expect not is_allowed(
    "bo",
    starting_from: reserved(),
    db => db.reservations.remove(("spring", "ann")),
  )
  expect not is_allowed("bo", starting_from: reserved(), db => end(edit db, now() - 1h))
  expect not may_reserve("bo", reserved(ago: 73h), _ => {})

  var start = reserved()
  end(edit start, now())
  expect not is_allowed(
    "bo",
    starting_from: start,
    db => db.last_ended.remove(("spring", "bo", "ann")),
  )
}

fn log(edit db: State, artist_id: Str) {
  artist_team = db.team_of("spring", artist_id) else panic("they're playing")
  db.drawings.put("sketch-2", Drawing { ..bos_sketch(), artist_id, artist_team })
}

test "while an owner is reserved, only its artist logs for them from the other team, which ends it" {
  expect not is_allowed("cy", starting_from: reserved(), db => log(edit db, "cy"))
  expect is_allowed("cy", starting_from: reserved(ago: 72h), db => log(edit db, "cy"))
  expect is_allowed("di", starting_from: reserved(), db => log(edit db, "di"))
  expect not is_allowed("bo", starting_from: reserved(), db => log(edit db, "bo"))
  expect is_allowed("bo", starting_from: reserved(), db => {
    log(edit db, "bo")
    end(edit db, now())
  })
}

fn change_looks(edit db: State) {
  _ = db.characters.update("moss", it => { it.sheet.looks = "Red." })
}

fn retire(edit db: State, id: Str) {
  _ = db.characters.update(id, it => { it.is_retired = true })
}

test "a reserved character isn't rewritten, and only the host removes it" {
  expect not is_allowed("ann", starting_from: reserved(), change_looks)
  expect is_allowed("ann", starting_from: reserved(ago: 72h), change_looks)
  expect not is_allowed("ann", starting_from: reserved(), db => retire(edit db, "moss"))
}

test "a reservation ends when its character, or its artist's last one, is removed" {
  (id, is_ended) = (each("moss", "pike"), each(true, false))
  expect is_allowed("hana", starting_from: reserved(), db => {
    retire(edit db, id)
    if is_ended { end(edit db, now()) }
  }) == is_ended
}

test "a new closing date leaves no reservation in the last 24 hours" {
  expect is_allowed("hana", starting_from: reserved(), db => close_in(edit db, 95h))
  expect not is_allowed("hana", starting_from: reserved(), db => close_in(edit db, 95h - 1ms))
  expect is_allowed("hana", starting_from: reserved(), db => {
    close_in(edit db, 30h)
    _ = db.reservations.update(("spring", "ann"), it => { it.ends_at = now() + 6h })
  })
}
