// Anyone may join, and little is ever deleted. So what one member sends mustn't pile up without
// end, or make other people's screens need ever more memory.
import calls { Edit, Seen }
import tasks
import server/backend { fake_user }
import server/saved_state { Tx }
import ../share/artwork { Decision, Status, max_own_messages_per_drawing }
import ../share/profile { Profile }
import ../share/sheet { Sheet }
import ./battles
import ./characters
import ./decisions { Standing }
import ./desks
import ./drawings
import ./gallery
import ./profiles
import ./reservations
import ./rows { Character, Drawing, Player, Reservation }
import ./scenes { sheet_for }
import ./scoreboard
import ./state { State, bos_sketch, character_of, closing_time, sample }
import ./talk
import ./teams

// Bo does these in the sample battle, with Ann's help.
type Step =
  | write_profile
  | join
  | leave
  | invent
  | remove
  | draw
  | be_drawn
  | withdraw
  | be_disputed
  | send
  | be_answered
  | reserve
  | wait

// Each step is about Bo's latest character or drawing.
data Flood { db: State, tx: Tx, character: Text = "pike", drawing: Text = "sketch" }

fn Flood.new() -> Flood {
  // There are years to go, so that Bo can keep on reserving.
  Flood { db: sample(), tx: saved_state.fake_tx("", closing_time() - 96h * 2_000) }
}

fn Flood.decide(edit self, decision: Decision) {
  saved = @db.drawings.get(@drawing) else panic("a drawing is never deleted")
  seen = Seen.of(Standing { id: @drawing, kind: saved.kind, status: saved.status })
  decisions.decide(fake_user(@tx.user_id), edit @db, edit @tx, seen, decision, "Because.")
}

fn Flood.take_step(edit self, step: Step, round: Int) {
  who = if step is :be_drawn | :be_disputed | :be_answered { "ann" } else { "bo" }
  saved_state.act_as(edit @tx, who)
  (user, now, link) = (fake_user(who), @tx.now, "https://a.example/{round}")
  match step {
    :write_profile => {
      change = Edit.of(profiles.mine(user, @db), Profile { about: "{round}" })
      _ = profiles.update(user, edit @db, change)
    }
    :join => teams.join(user, edit @db, now, "spring", :blue)
    :leave => teams.leave(user, edit @db, now, "spring")
    :invent => @character = characters.add(user, edit @db, edit @tx, "spring", sheet_for("Pike"))
    :remove => characters.remove(user, edit @db, edit @tx, @character, Seen.of(sheet_for("Pike")))
    :draw => @drawing = drawings.log(user, edit @db, edit @tx, "moss", :sketch, link, "")
    :be_drawn => _ = drawings.log(user, edit @db, edit @tx, @character, :sketch, link, "")
    :withdraw => @decide(:withdraw)
    :be_disputed => @decide(:dispute)
    :send | :be_answered => talk.send(user, edit @db, edit @tx, @drawing, "🐸".repeat(1_000))
    :reserve => _ = reservations.reserve(user, edit @db, edit @tx, "moss")
    :wait => @tx = saved_state.fake_tx("", now + 96h)
  }
}

// A step that's refused is skipped.
fn Flood.repeat(edit self, steps: [Step], first_round: Int, rounds: Int) {
  for round in first_round..first_round + rounds {
    for step in steps {
      @take_step(step, round) catch _ { continue }
    }
  }
}

// A new table won't compile until it's counted here. Give it a step above too.
fn row_count(db: State) -> Int {
  State {
    names,
    profiles: shown,
    battles: all_battles,
    players,
    characters: cast,
    drawings: log,
    messages,
    kept_sheets,
    reservations: holds,
    last_ended,
  } = db

  names.size()
    + shown.size()
    + all_battles.size()
    + players.size()
    + cast.size()
    + log.size()
    + messages.size()
    + kept_sheets.size()
    + holds.size()
    + last_ended.size()
}

test "whatever a member keeps on doing, the server stops adding rows for it" {
  set_time_limit(2m)
  steps: List<Step> = each(
    [:write_profile, :withdraw, :remove, :leave, :join],
    [:invent],
    [:invent, :be_drawn, :remove],
    [:draw],
    [:draw, :be_disputed, :withdraw],
    [:send, :be_answered],
    [:be_disputed, :withdraw, :send],
    [:reserve, :wait],
  )

  var flood = Flood()
  flood.repeat(steps, 0, 1_200)
  rows = row_count(flood.db)
  flood.repeat(steps, 1_200, 10)
  expect row_count(flood.db) == rows
}

test "an artist can log 1,000 drawings, and uses up nobody else's" {
  var flood = Flood()
  for round in 1..1_000 { flood.take_step(:draw, round) }  // The sample has the first.
  flood.take_step(:withdraw, 0)
  expect flood.take_step(:draw, 1_000) fails e and "{e}".contains("You've logged 1,000 drawings")

  expect flood.take_step(:reserve, 0) fails e and "{e}".contains("You've logged 1,000 drawings")

  flood.take_step(:invent, 0)
  flood.take_step(:be_drawn, 0)
}

test "drawings of a sheet that hasn't changed share one copy of it" {
  var flood = Flood()
  flood.repeat([:draw], 0, 10)
  expect flood.db.drawings.size() == 11 and flood.db.kept_sheets.size() == 1
}

test "a desk needs far less memory than all of its messages would" {
  var flood = Flood()
  for round in 0..40 {
    flood.repeat([:draw], round, 1)

    // An earlier build let Bo send this many.
    for _ in 0..40 {
      talk.record(edit flood.db, edit flood.tx, flood.drawing, none, "🐸".repeat(1_000))
    }
  }

  // The messages take over 6 MB.
  (db, limits) = (flood.db, tasks.Limits { memory: 2 << 20 })
  expect tasks.isolated(limits: limits, () => {
    desks.host_desk(fake_user("hana"), db, "spring").news.size
      + desks.studio(fake_user("ann"), db, "spring").news.size
      + desks.studio(fake_user("bo"), db, "spring").news.size
  }) == 16
}

// The sample battle, with 2,000 more drawings for Ann and every text at its longest.
fn flooded(status: Status, is_one_character: Bool, is_one_artist: Bool) -> State {
  long = "🐸".repeat(1_000)
  sheet = Sheet {
    name: "🐸".repeat(60),
    hook: "🐸".repeat(120),
    looks: long + long,
    personality: long,
    please_avoid: long,
  }

  (link, caption) = ("https://a.example/".pad_end(500, 'x'), "🐸".repeat(200))

  var db = sample()
  db.names.put("ann", "🐸".repeat(100))
  db.reservations.put(("spring", "bo"), Reservation {
    id: "held",
    character_id: "pike",
    artist_id: "ann",
    made_at: closing_time() - 96h,
    ends_at: closing_time() - 24h,
  })

  db.characters.put("moss", Character { ..character_of("ann"), sheet })
  for i in 0..2_000 {
    artist_id = if is_one_artist { "bo" } else { "artist-{i % 100}" }
    db.names.put(artist_id, "🐸".repeat(100))
    db.players.put(("spring", artist_id), Player { team: :blue })
    character_id = if is_one_character { "moss" } else { "retired-{i}" }
    if not is_one_character {
      db.characters.put(character_id, Character { ..character_of("ann"), sheet, is_retired: true })
    }

    db.drawings.put("{i}", Drawing {
      ..bos_sketch(),
      character_id,
      artist_id,
      link,
      caption,
      status,
    })
  }

  db
}

// A tenth of a full battle gets a sixteenth of a request's memory. A new query of a battle belongs
// in this list.
test "every screen has memory to spare, whatever a battle was flooded with" {
  set_time_limit(2m)
  db = flooded(each(:pending, :disputed, :acknowledged), each(true, false), each(true, false))
  (ann, hana, now) = (fake_user("ann"), fake_user("hana"), closing_time() - 25h)
  expect tasks.isolated(limits: tasks.Limits { memory: 16 << 20 }, () => {
    _ = battles.lobby(ann, db, now)
    _ = characters.in_play(ann, db, "spring")
    _ = characters.one(ann, db, now, "spring", "moss")
    _ = characters.favorites(ann, db, "spring")
    _ = desks.studio(ann, db, "spring")
    _ = desks.host_desk(hana, db, "spring")
    _ = gallery.of_character(ann, db, "moss")
    _ = gallery.one(ann, db, "spring", "sketch")
    expect gallery.one(ann, db, "spring", "0").same_link.more == 1_989
    _ = profiles.of_player(ann, db, "spring", "bo")
    expect reservations.standing(ann, db, now, "spring").size == 1
    expect reservations.own(ann, db, now, "spring") is not none
    _ = scoreboard.of_battle(ann, db, "spring")
    gallery.in_battle(ann, db, "spring").size
  }) == 2_001
}

test "a desk has the last eight messages from others, whichever drawings they're about" (
  sent: List<(u8, Bool)>,
) {
  var flood = Flood(), ids = List<Text>(), from_bo = List<(Text, Text)>()
  for round in 0..4 {
    flood.take_step(:draw, round)
    ids.push(flood.drawing)
  }

  for i, (choice, is_from_bo) in sent[..min(sent.size, max_own_messages_per_drawing)] {
    (who, id) = (if is_from_bo { "bo" } else { "ann" }, ids[choice % 4])
    saved_state.act_as(edit flood.tx, who)
    talk.send(fake_user(who), edit flood.db, edit flood.tx, id, "{i}")
    if is_from_bo { from_bo.insert(0, (id, "{i}")) }
  }

  from_bo.truncate(8)
  news = desks.studio(fake_user("ann"), flood.db, "spring").news
  expect news.map(it => (it.piece.id, it.remark.text)) == from_bo
  expect desks.studio(fake_user("di"), flood.db, "spring").news.is_empty()
}
