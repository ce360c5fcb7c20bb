// Who may decide on a drawing, and when.
part of access

// Whether a drawing is waiting for this user's decision.
pub fn is_their_turn(db: State, user: User, saved: Drawing) -> Bool {
  (saved.status, part_in(db, user, saved)) is (:pending, some(:owner)) | (:disputed, some(:host))
}

pub fn decision_refusal(db: State, user: User, saved: Drawing, decision: Decision) -> Str? {
  asker = part_in(db, user, saved) else return who_decides(decision)
  if not is_up_to(decision, asker) { return who_decides(decision) }
  if db.is_decided(saved.battle_id) { return decided }
  too_late(saved.status, asker, decision)
}

table is_up_to(decision: Decision, asker: Part) -> Bool {
  :acknowledge              | :owner or :host => true
  :reclassify or :turn_down | :host           => true
  :dispute                  | :owner          => true
  :withdraw                 | :artist         => true
  _                         | _               => false
}

table who_decides(decision: Decision) -> Str {
  :acknowledge => "Only the character's owner or the host can acknowledge a drawing."
  :dispute     => "Only the character's owner can dispute a drawing."
  :withdraw    => "Only its artist can withdraw a drawing."
  else         => "Only the host can rule on a drawing."
}

// The first row that matches wins.
table too_late(status: Status, asker: Part, decision: Decision) -> Str? {
  :disputed             | _     | :dispute                    => "It's already disputed."
  :pending or :disputed | _     | _                           => none
  :acknowledged         | :host | :reclassify or :turn_down   => none
  :acknowledged         | _     | _                           => "It's already been acknowledged."
  :turned_down          | :host | :acknowledge or :reclassify => none
  :turned_down          | _     | _                           => "The host has turned it down."
  :withdrawn            | _     | _                           => "Its artist has withdrawn it."
}

pub fn check_may_decide(db: State, user: User, saved: Drawing, decision: Decision) {
  forbid(decision_refusal(db, user, saved, decision))
}

pub spec fn is_in_backlog(saved: Drawing, battle_id: Str, artist_id: Str) -> Bool {
  saved.battle_id == battle_id
    and saved.artist_id == artist_id
    and saved.status is :pending | :disputed
}

// The ids of an artist's pending and disputed drawings, the oldest first.
pub fn ids_to_turn_down(db: State, user: User, battle_id: Str, artist_id: Str) -> List<Text> {
  claim if succeeds {
    db.is_host(battle_id, user.id) and not db.is_decided(battle_id)
  }

  claim if succeeds {
    every id: Text {
      result.has(id)
        == (db.drawings.row(id) is some(saved) and is_in_backlog(saved, battle_id, artist_id))
    }
  }

  _ = battle_to_run(db, user, battle_id)
  db.drawings
    .all_with_key(it => it.artist, (battle_id, artist_id))
    .keys()
    .filter(id => db.drawings.get(id) is some(saved) and saved.status.is_unsettled())
}
