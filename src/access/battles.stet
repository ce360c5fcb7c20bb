// Who may open, run and hand over a battle. Everyone who is signed in may see every one.
part of access

pub fn newest_battles(db: State, _: User, cursor: Str, count: Int) -> store.Page<(Text, Battle)> {
  db.battles.all().reversed().page(cursor, count, (id, saved) => some((copy id, copy saved)))
}

pub fn battle(db: State, _: User, id: Str) -> Battle {
  db.battles.get(id) else fail calls.not_found("There's no such battle.")
}

pub fn may_open_battles(user: User) -> Bool { user.role >= Role.host.rank() }

pub fn check_may_open_battles(user: User) {
  if not may_open_battles(user) {
    fail calls.forbidden("Only a host can open a battle. An admin can make you one.")
  }
}

pub fn hosted_battle(db: State, user: User, id: Str) -> Battle {
  saved = battle(db, user, id)
  if saved.host_id != user.id { fail calls.forbidden("Only this battle's host can do that.") }
  saved
}

pub fn battle_to_run(db: State, user: User, id: Str) -> Battle {
  saved = hosted_battle(db, user, id)
  if saved.is_decided { fail calls.forbidden(decided) }
  saved
}

// An admin can do this too, so that a battle isn't stuck if its host goes missing.
pub fn hand_over_refusal(user: User, saved: Battle) -> Str? {
  if saved.host_id != user.id and user.role < Role.admin.rank() {
    return "Only its host or an admin can hand a battle over."
  }

  if saved.is_decided { decided } else { none }
}

pub fn battle_to_hand_over(db: State, user: User, id: Str) -> Battle {
  saved = battle(db, user, id)
  forbid(hand_over_refusal(user, saved))
  saved
}

pub fn may_take_over(db: State, member: Member, battle_id: Str) -> Bool {
  member.role >= Role.host.rank()
    and not (member.disabled or member.invited)
    and db.team_of(battle_id, member.id) is none
}
