// Reserving a character, which keeps other opponents from logging a drawing for its owner.
import fields
import server/backend { Now, Tx, User }
import server/jobs
import server/saved_state
import ../share/contest { Team, hours_left }
import ../share/reserving { last_day, longest }
import ./access
import ./account
import ./characters { Card }
import ./ledger { Ledger }
import ./notices
import ./rows { Character, Drawing, Reservation }
import ./state { State, database }

// A standing reservation, as everyone sees it.
pub data Hold {
  key id: Text,
  battle_id: Text,
  character_id: Text,
  character: Text,
  owner_id: Text,
  owner: Text,
  artist_id: Text,
  artist: Text,
  artist_team: Team,
  ends_at: Moment,
  hours_left: Int?,
  is_yours: Bool,
}

pub Hold is fields.Fields

spec fn Hold.is_right(self, db: State, now: Moment) -> Bool {
  saved = db.reservations.row((@battle_id, @owner_id)) else return false
  @id == saved.id
    and @character_id == saved.character_id
    and @artist_id == saved.artist_id
    and @ends_at == saved.ends_at
    and now < @ends_at
}

fn Hold.new(db: State, user: User, now: Moment, key: (Text, Text), saved: Reservation) -> Hold {
  (battle_id, owner_id) = key
  Reservation { id, character_id, artist_id, ends_at, .. } = saved
  character = db.characters.get(character_id) else panic("a reserved character is in play")
  Hold {
    id,
    battle_id,
    character_id,
    character: character.sheet.name,
    owner_id,
    owner: account.name_of(db, owner_id),
    artist_id,
    artist: account.name_of(db, artist_id),
    artist_team: db.team_of(battle_id, artist_id) else panic("its artist has a character"),
    ends_at,
    hours_left: hours_left(ends_at, now),
    is_yours: artist_id == user.id,
  }
}

// The soonest to end comes first. An open page asks for this every two seconds, since it goes by
// the time. So it's kept apart from the queries that work out the scores.
export query standing(user: User, db: State, now: Now, battle_id: Text) -> List<Hold> {
  claim succeeds and every it in result { it.is_right(db, now) and it.battle_id == battle_id }
  claim succeeds and every owner_id: Text {
    if db.reservations.row((battle_id, owner_id)) is some(saved) and now < saved.ends_at {
      any it in result { it.owner_id == owner_id }
    }
  }

  claim succeeds and every i in 1..result.size { result[i - 1].ends_at <= result[i].ends_at }

  access.standing_reservations(db, user, now, battle_id)
    .map(((key, saved)) => Hold(db, user, now, key, saved))
    .sorted_by(it => it.ends_at)
}

// The user's own reservation. The page works out what it would pay from its character's card.
pub data Own { hold: Hold, card: Card }

export query own(user: User, db: State, now: Now, battle_id: Text) -> Own? {
  claim if succeeds and result is some(it) {
    it.card.id == it.hold.character_id and it.card.is_right(db, user.id)
  }

  (key, saved) = try db.reservation_by(battle_id, user.id)
  if not saved.stands(now) { return none }
  character = access.character_in(db, user, battle_id, saved.character_id)
  Own {
    hold: Hold(db, user, now, key, saved),
    card: characters.card(db, user, Ledger(db, user, battle_id), saved.character_id, character),
  }
}

// Returns the reservation's id.
export mutation reserve(user: User, edit db: State, edit tx: Tx, character_id: Text) -> Text {
  // The rules can't see the request, so they wouldn't notice if another character were reserved.
  claim if succeeds {
    db.characters.row(character_id) is some(it)
      and db.reservations.row((it.battle_id, it.owner_id)) is some(made)
      and made.id == result
      and made.character_id == character_id
  }

  character = access.character(db, user, character_id)
  (battle_id, now) = (character.battle_id, tx.now)
  access.check_may_reserve(db, user, now, character_id, character)

  // The owner's and the user's may have run out, and still be in the new one's way.
  lapse(edit db, edit tx, (battle_id, character.owner_id))
  if db.reservation_by(battle_id, user.id) is some((key, _)) { lapse(edit db, edit tx, key) }
  prove every key: (Text, Text) {
    key.0 != battle_id or db.reservations.row(key)?.artist_id != user.id
  }

  ends_at = min(now + longest, access.battle(db, user, battle_id).setup.closes_at - last_day)
  id = tx.new_id()
  db.reservations.insert((battle_id, character.owner_id), Reservation {
    id,
    character_id,
    artist_id: user.id,
    made_at: now,
    ends_at,
  })

  id
}

// ## What ends a reservation

// Its artist gives it up, or the host ends it.
export mutation end(user: User, edit db: State, edit tx: Tx, id: Text) {
  (key, saved) = access.reservation_to_end(db, user, tx.now, id)
  finish(edit db, tx.now, key)
  if saved.artist_id != user.id {
    character = access.character(db, user, saved.character_id)
    notices.tell(edit tx, saved.artist_id, :reservation_ended(key.0, character.sheet.name))
  }
}

pub fn after_logging(edit db: State, now: Moment, drawing: Drawing) {
  key = (drawing.battle_id, drawing.owner_id)
  if db.reservations.get(key)?.artist_id == drawing.artist_id { finish(edit db, now, key) }
}

// This may end two: the one on that character, and the one that its owner holds.
pub fn after_removal(edit db: State, edit tx: Tx, character_id: Str, character: Character) {
  Character { battle_id, owner_id, .. } = character
  if db.reservations.get((battle_id, owner_id)) is some(saved)
      and saved.character_id == character_id {
    // While it stands, only the host can have removed the character.
    if saved.stands(tx.now) {
      notices.tell(edit tx, saved.artist_id, :character_removed(battle_id, character.sheet.name))
    }

    finish(edit db, tx.now, (battle_id, owner_id))
  }

  if db.characters_in_play(battle_id, owner_id) == 0
      and db.reservation_by(battle_id, owner_id) is some((key, _)) {
    finish(edit db, tx.now, key)
  }
}

// One that this ends at once has ended now, however long ago the last day began.
pub fn after_new_date(edit db: State, now: Moment, battle_id: Str, closes_at: Moment) {
  claim every key: (Text, Text) {
    is_fitted(old db, db, now, closes_at, key, key.0 == battle_id)
  }

  latest = closes_at - last_day
  keys = db.reservations.all().under(battle_id).keys()
  for done, key in keys {
    invariant every other: (Text, Text) {
      is_fitted(old db, db, now, closes_at, other, keys[..done].has(other))
    }

    saved = db.reservations.get(key) else continue
    shortened = Reservation { ..saved, ends_at: min(saved.ends_at, latest) }
    if shortened.stands(now) {
      db.reservations.put(key, shortened)
    } else {
      finish(edit db, now, key)
    }
  }
}

// What a new closing date does to the rows about one owner. They stay as they were unless
// `applies`.
spec fn is_fitted(
  before: State,
  after: State,
  now: Moment,
  closes_at: Moment,
  key: (Text, Text),
  applies: Bool,
) -> Bool {
  (was, row) = (before.reservations.row(key), after.reservations.row(key))
  is_row_right = if applies and was is some(saved) {
    ends_at = min(saved.ends_at, closes_at - 24h)
    if now < ends_at { row == Reservation { ..saved, ends_at } } else { row is none }
  } else {
    row == was
  }

  is_row_right and every artist_id: Text {
    pair = (key.0, artist_id, key.1)
    if row is none and was is some(saved) and saved.artist_id == artist_id {
      after.last_ended.row(pair) == min(now, saved.ends_at)
    } else {
      after.last_ended.row(pair) == before.last_ended.row(pair)
    }
  }
}

// Every reservation ends here, so that its artist's wait always begins.
fn finish(edit db: State, now: Moment, key: (Text, Text)) {
  saved = db.reservations.get(key) else return
  (battle_id, owner_id) = key
  db.reservations.remove(key)
  db.last_ended.put((battle_id, saved.artist_id, owner_id), min(now, saved.ends_at))
}

fn lapse(edit db: State, edit tx: saved_state.Tx, key: (Text, Text)) {
  if db.reservations.get(key) is some(saved) and not saved.stands(tx.now) {
    finish(edit db, tx.now, key)
  }
}

// Removes each reservation when its time is up, so that setting the clock back can't revive it.
// This runs until the server stops.
pub fn lapse_all() {
  jobs.when_due(database, db => db.reservations.times(it => it.ends), lapse)
}
