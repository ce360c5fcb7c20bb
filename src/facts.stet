// Facts that the rules and the mutations both go by. A slip in one would change both alike, so the
// claims here say what each has to mean.
part of state

pub fn State.is_open(self, battle_id: Str, now: Moment) -> Bool {
  claim result
    == (@battles.row(battle_id) is some(row) and not row.is_decided and now < row.setup.closes_at)

  @battles.get(battle_id) is some(battle) and battle.phase(now) == :open
}

pub fn State.is_decided(self, battle_id: Str) -> Bool {
  claim result == (@battles.row(battle_id)?.is_decided == true)

  @battles.get(battle_id) is some(battle) and battle.is_decided
}

pub fn State.is_host(self, battle_id: Str, user_id: Str) -> Bool {
  claim result == (@battles.row(battle_id)?.host_id == user_id)

  @battles.get(battle_id) is some(battle) and battle.host_id == user_id
}

pub fn State.team_of(self, battle_id: Str, user_id: Str) -> Team? {
  claim result == @players.row((battle_id, user_id))?.team

  @players.get((battle_id, user_id))?.team
}

// An index stops counting here.
const most_counted = 1 << 50

pub fn State.characters_in_play(self, battle_id: Str, owner_id: Str) -> Int {
  spec theirs = @characters.contents().filter((_, it) => {
    it.battle_id == battle_id and it.owner_id == owner_id and not it.is_retired
  })

  claim result == min(theirs.size(), most_counted)

  @characters.count_by(it => it.in_play, (battle_id, owner_id))
}

pub fn State.drawings_logged(self, battle_id: Str, artist_id: Str) -> Int {
  spec theirs = @drawings.contents()
    .filter((_, it) => { it.battle_id == battle_id and it.artist_id == artist_id })

  claim result == min(theirs.size(), most_counted)

  @drawings.count_by(it => it.logged, (battle_id, artist_id))
}

pub fn State.drawings_in(self, battle_id: Str) -> Int {
  spec logged = @drawings.contents().filter((_, it) => it.battle_id == battle_id)

  claim result == min(logged.size(), most_counted)

  @drawings.count_by(it => it.battle, battle_id)
}

// A message doesn't name its battle, so this goes through all that they've sent in any.
pub fn State.messages_sent(self, battle_id: Str, author_id: Str) -> Int {
  spec theirs = @messages.contents().filter((_, stored) => counts_against(author_id, stored)).keys()

  claim result == theirs.count(key => @drawings.row(key.0)?.battle_id == battle_id)

  keys = @keys_of_messages_sent(author_id)
  prove is_permutation(keys, theirs)
  keys.count(key => @drawings.get(key.0)?.battle_id == battle_id)
}

fn State.keys_of_messages_sent(self, author_id: Str) -> List<(Text, Text)> {
  claim result.all_distinct(key => key)
  claim every key: (Text, Text) {
    result.has(key) == (@messages.row(key) is some(stored) and counts_against(author_id, stored))
  }

  @messages.all_with_key(it => it.sender, author_id).keys()
}

spec fn counts_against(author_id: Str, stored: Private<Message>) -> Bool {
  stored.read(private_rows.read_as(stored.owner)) is some(message)
    and message.author_id == author_id
    and message.decision is none
}

// Whether others may have come to rely on which team someone is on.
pub fn State.is_committed(self, battle_id: Str, user_id: Str) -> Bool {
  spec has_character = any id: Text {
    @characters.row(id) is some(row) and row.battle_id == battle_id and row.owner_id == user_id
  }

  spec has_drawing = any id: Text {
    @drawings.row(id) is some(row)
      and row.battle_id == battle_id
      and row.artist_id == user_id
      and row.status != :withdrawn
  }

  claim result == (has_character or has_drawing)

  @characters.count_by(it => it.owner, (battle_id, user_id)) > 0
    or @has_a_drawing(battle_id, user_id)
}

pub fn State.has_a_drawing(self, battle_id: Str, artist_id: Str) -> Bool {
  claim result == any id: Text {
    @drawings.row(id) is some(row)
      and row.battle_id == battle_id
      and row.artist_id == artist_id
      and row.status != :withdrawn
  }

  @drawings.count_by(it => it.artist, (battle_id, artist_id)) > 0
}

pub fn State.has_been_drawn(self, character_id: Str) -> Bool {
  claim result == any id: Text { @drawings.row(id)?.character_id == character_id }

  @drawings.count_by(it => it.character, character_id) > 0
}

pub fn State.unsettled_count(self, battle_id: Str) -> Int {
  spec unsettled = @drawings.contents().filter((_, it) => {
    it.battle_id == battle_id and it.status is :pending | :disputed
  })

  claim result == min(unsettled.size(), most_counted)

  @drawings.count_by(it => it.unsettled, battle_id)
}

// Returns its key too. Its time may be up.
pub fn State.reservation_by(self, battle_id: Str, artist_id: Str) -> ((Text, Text), Reservation)? {
  claim if result is some((key, saved)) {
    key.0 == battle_id and @reservations.row(key) == saved and saved.artist_id == artist_id
  }

  claim every key: (Text, Text) {
    if key.0 == battle_id and @reservations.row(key)?.artist_id == artist_id { result is not none }
  }

  @reservations.find(it => it.artist, (battle_id, artist_id))
}

pub fn State.reservation_on(self, battle_id: Str, owner_id: Str, now: Moment) -> Reservation? {
  spec row = @reservations.row((battle_id, owner_id))
  claim result == if row is some(saved) and now < saved.ends_at { row } else { none }

  saved = try @reservations.get((battle_id, owner_id))
  if saved.stands(now) { saved } else { none }
}
