// What's true of all the rows together. A new server starts out so, and `State.rules` has the
// prover show that every change keeps it so.
part of state

// The scores go by a drawing's own copy of its owner and of both teams. If that went stale, someone
// could earn points from a teammate, or for a team that they've left.
spec fn State.has_true_teams(self) -> Bool {
  every id: Text {
    if @drawings.row(id) is some(drawing) {
      @characters.row(drawing.character_id) is some(character)
        and character.battle_id == drawing.battle_id
        and character.owner_id == drawing.owner_id
        and @players.row((drawing.battle_id, drawing.owner_id))?.team == drawing.owner_team
        and (drawing.status == :withdrawn
          or @players.row((drawing.battle_id, drawing.artist_id))?.team == drawing.artist_team)
    }
  }
}

pub proof fn a_new_server_has_true_teams() { claim State {}.has_true_teams() }

// These two are what would hurt the other players, whichever change led to it: an owner who is kept
// from them for too long or on the last day, and one artist keeping several. Neither has a `now`,
// so they hold even if the clock is set back.
spec fn State.frees_owners_in_time(self) -> Bool {
  every key: (Text, Text) {
    if @reservations.row(key) is some(held) {
      held.ends_at <= held.made_at + 72h
        and @battles.row(key.0) is some(battle)
        and held.ends_at <= battle.setup.closes_at - 24h
    }
  }
}

spec fn State.has_no_hoarder(self) -> Bool {
  every key: (Text, Text) {
    every other: (Text, Text) {
      if @reservations.row(key) is some(first) and @reservations.row(other) is some(second) {
        key == other or key.0 != other.0 or first.artist_id != second.artist_id
      }
    }
  }
}

pub proof fn a_new_server_has_fair_reservations() {
  claim State {}.frees_owners_in_time() and State {}.has_no_hoarder()
}
