// Who may make and end a reservation. Everyone who is signed in may see every one.
part of access

const already_ended = "That reservation has already ended."

// Each comes with its key.
pub fn standing_reservations(
  db: State,
  _: User,
  now: Moment,
  battle_id: Str,
) -> List<((Text, Text), Reservation)> {
  claim every (key, saved) in result {
    key.0 == battle_id and db.reservations.row(key) == saved and now < saved.ends_at
  }

  claim every owner_id: Text {
    if db.reservations.row((battle_id, owner_id)) is some(saved) and now < saved.ends_at {
      result.has(((battle_id, owner_id), saved))
    }
  }

  db.reservations.all().under(battle_id).to_list().filter(((_, saved)) => saved.stands(now))
}

// The page still offers the button, so that an artist who can't reserve is told why.
pub fn check_may_reserve(db: State, user: User, now: Moment, id: Str, saved: Character) {
  Character { battle_id, owner_id, .. } = saved
  if not is_opponent(db, user, saved) {
    fail calls.forbidden("You can only reserve an opponent's character.")
  }

  forbid(character_refusal(db, user, now, id, saved, :draw)?.reason)
  check_may_log_another(db, user, battle_id)
  if db.reservation_on(battle_id, owner_id, now) is not none {
    fail calls.forbidden(CharacterRefusal.owner_reserved.reason)
  }

  if db.reservation_by(battle_id, user.id) is some((_, held)) and held.stands(now) {
    fail calls.forbidden("You already have a reservation in this battle.")
  }

  if now >= battle(db, user, battle_id).setup.closes_at - last_day {
    fail calls.forbidden("Nothing can be reserved in a battle's last 24 hours.")
  }

  if latest_end(db, battle_id, user.id, owner_id) is some(ended_at) and now < ended_at + rest {
    fail calls.forbidden("Your last reservation for this owner ended less than 24 hours ago.")
  }
}

// The end of an artist's latest reservation for an owner. One that has just run out may still have
// its row, and isn't in `last_ended` until that's removed.
fn latest_end(db: State, battle_id: Str, artist_id: Str, owner_id: Str) -> Moment? {
  if db.reservations.get((battle_id, owner_id)) is some(held) and held.artist_id == artist_id {
    return held.ends_at
  }

  db.last_ended.get((battle_id, artist_id, owner_id))
}

// Returns its key too. An id is never used again, so a stale screen can't end a later reservation.
pub fn reservation_to_end(
  db: State,
  user: User,
  now: Moment,
  id: Str,
) -> ((Text, Text), Reservation) {
  (key, saved) = db.reservations.find(it => it.id, id) else fail calls.not_found(already_ended)
  if not saved.stands(now) { fail calls.not_found(already_ended) }
  if saved.artist_id != user.id and not db.is_host(key.0, user.id) {
    fail calls.forbidden("Only its artist or the host can end a reservation.")
  }

  (key, saved)
}
