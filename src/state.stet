// What the server saves, and the rules that it follows. Rows are held in memory, and each change is
// synced to a log on disk before the reply is sent.
import server/members
import server/private_rows { Private }
import server/saved_state
import server/store
import ../share/contest { Team }
import ./roles { Role }
import ./rows {
  Battle, Character, CharacterIndexes, Drawing, DrawingIndexes, KeptSheet, Message, MessageIndexes,
  Player, Reservation, ReservationIndexes, SavedProfile,
}
import ./rules/battle_rules
import ./rules/character_rules
import ./rules/drawing_rules
import ./rules/message_rules
import ./rules/name_rules
import ./rules/profile_rules
import ./rules/reservation_rules
import ./rules/team_rules

// A form shows the message that follows each `where`.
pub type UserName = Text
  where not it.is_blank() and it.char_count() <= 100, "Enter a name of up to 100 characters."

// access.stet says who may see which rows.
pub type State {
  // By user id. Show these to others, and not email addresses.
  pub names: store.Table<Text, UserName> = store.Table(),
  pub profiles: store.Table<Text, SavedProfile> = store.Table(),   // by user id
  pub battles: store.Table<Text, Battle> = store.Table(),          // by id
  pub players: store.Table<(Text, Text), Player> = store.Table(),  // by battle id and user id
  pub characters: store.Table<Text, Character, store.InMemory, CharacterIndexes> = store.Table(),
  pub drawings: store.Table<Text, Drawing, store.InMemory, DrawingIndexes> = store.Table(),

  // By the drawing's id and the message's. Each row's owner is the drawing that it's about.
  pub messages: store.Table<(Text, Text), Private<Message>, store.InMemory, MessageIndexes> =
    store.Table(),

  // By `Drawing.sheet_id`. Each row's owner is its character. These are large, and every screen
  // reads all of a battle's drawings, so they aren't in the drawings' own rows.
  pub kept_sheets: store.Table<Text, Private<KeptSheet>> = store.Table(),

  // By the battle's id and the owner's.
  pub reservations: store.Table<(Text, Text), Reservation, store.InMemory, ReservationIndexes> =
    store.Table(),

  // When an artist's last reservation for an owner ended, by the battle's id, the artist's and the
  // owner's.
  pub last_ended: store.Table<(Text, Text, Text), Moment> = store.Table(),
}

pub State is store.Tables

pub const database = saved_state.Database<State>.new()

// Users sign in with an email address that they've shown is theirs. Their session is in a cookie.
pub const store_options: saved_state.Options = saved_state.Options {
  members: members.Options {
    token_transport: :cookie,
    names: :confirmed_emails,
    // So that an admin who leaves can be removed by another. Any admin can then demote or disable
    // the rest.
    top_role: Role.admin.rank(),
  },
}

pub State is saved_state.Stored {
  keeps_members = true
  keeps_jobs = true
  staff_role = Role.host.rank()  // The lowest rank for an export that takes `Staff`.

  // This runs after every change, whichever mutation, job or sign-up made it. If a rule is broken,
  // nothing is saved. Each is in rules/, where its `proved require` has the prover show that no
  // mutation can break it.
  fn rules(before: State, after: State, edit tx: saved_state.Tx) {
    // A new table won't compile until it's listed here. Give it its rules below.
    State {
      names: _,
      profiles: _,
      battles: _,
      players: _,
      characters: _,
      drawings: _,
      messages: _,
      kept_sheets: _,
      reservations: _,
      last_ended: _,
    } = after

    // Names and profiles
    name_rules.set_by_self_or_staff(before, after, edit tx)
    name_rules.no_new_line_breaks(before, after, edit tx)
    name_rules.no_new_direction_marks(before, after, edit tx)
    profile_rules.written_by_its_owner(before, after, edit tx)

    // Battles
    battle_rules.opened_by_a_host(before, after, edit tx)
    battle_rules.never_backdated(before, after, edit tx)
    battle_rules.changed_by_its_host(before, after, edit tx)
    battle_rules.handed_to_a_host(before, after, edit tx)
    battle_rules.decided_when_settled(before, after, edit tx)
    battle_rules.result_is_final(before, after, edit tx)

    // Teams
    team_rules.chosen_in_time(before, after, edit tx)
    team_rules.host_never_plays(before, after, edit tx)
    team_rules.committed_players_stay(before, after, edit tx)

    // Characters
    character_rules.written_by_its_owner(before, after, edit tx)
    character_rules.removed_by_owner_or_host(before, after, edit tx)
    character_rules.at_most_five_in_play(before, after, edit tx)
    character_rules.last_one_stays(before, after, edit tx)
    character_rules.not_deleted_once_drawn(before, after, edit tx)

    // Drawings
    drawing_rules.logged_honestly(before, after, edit tx)
    drawing_rules.artist_has_a_character(before, after, edit tx)
    drawing_rules.artist_is_within_limit(before, after, edit tx)
    drawing_rules.battle_is_within_limit(before, after, edit tx)
    drawing_rules.logged_at_the_end(before, after, edit tx)
    drawing_rules.only_kind_and_status_change(before, after, edit tx)
    drawing_rules.sheet_is_kept(before, after, edit tx)
    drawing_rules.kept_sheets_never_change(before, after, edit tx)
    drawing_rules.acknowledged_by_owner_or_host(before, after, edit tx)
    drawing_rules.disputed_by_its_owner(before, after, edit tx)
    drawing_rules.host_has_the_last_word(before, after, edit tx)
    drawing_rules.withdrawn_by_its_artist(before, after, edit tx)

    // Messages
    message_rules.added_by_those_involved(before, after, edit tx)
    message_rules.signed_by_its_author(before, after, edit tx)
    message_rules.author_is_within_limit(before, after, edit tx)

    // Reservations
    reservation_rules.made_honestly(before, after, edit tx)
    reservation_rules.ends_in_time(before, after, edit tx)
    reservation_rules.artist_has_waited(before, after, edit tx)
    reservation_rules.one_for_each_artist(before, after, edit tx)
    reservation_rules.only_shortened(before, after, edit tx)
    reservation_rules.last_day_is_free(before, after, edit tx)
    reservation_rules.ended_by_artist_or_host(before, after, edit tx)
    reservation_rules.other_opponents_wait(before, after, edit tx)
    reservation_rules.sheet_holds_still(before, after, edit tx)
    reservation_rules.ends_with_its_characters(before, after, edit tx)
    reservation_rules.endings_are_recorded(before, after, edit tx)

    // Only the tests that break a rule on purpose skip their proofs.
    if not tx.skips_proof {
      proved require if before.has_true_teams() { after.has_true_teams() }
      proved require if before.frees_owners_in_time() { after.frees_owners_in_time() }
      proved require if before.has_no_hoarder() { after.has_no_hoarder() }
    }
  }
}

// The scores go by a drawing's own copy of its owner and of both teams. If that went stale, someone
// could earn points from a teammate, or for a team that they've left.
spec fn State.has_true_teams(self) -> Bool {
  every id: Text {
    if @drawings.row(id) is some(drawing) {
      @characters.row(drawing.character_id) is some(character)
        and character.battle_id == drawing.battle_id
        and character.owner_id == drawing.owner_id
        and @players.row((drawing.battle_id, drawing.owner_id))?.team == drawing.owner_team
        and (drawing.status == :withdrawn
          or @players.row((drawing.battle_id, drawing.artist_id))?.team == drawing.artist_team)
    }
  }
}

pub proof fn a_new_server_has_true_teams() { claim State {}.has_true_teams() }

// These two are what would hurt the other players, whichever change led to it: an owner who is kept
// from them for too long or on the last day, and one artist keeping several. Neither has a `now`,
// so they hold even if the clock is set back.
spec fn State.frees_owners_in_time(self) -> Bool {
  every key: (Text, Text) {
    if @reservations.row(key) is some(held) {
      held.ends_at <= held.made_at + 72h
        and @battles.row(key.0) is some(battle)
        and held.ends_at <= battle.setup.closes_at - 24h
    }
  }
}

spec fn State.has_no_hoarder(self) -> Bool {
  every key: (Text, Text) {
    every other: (Text, Text) {
      if @reservations.row(key) is some(first) and @reservations.row(other) is some(second) {
        key == other or key.0 != other.0 or first.artist_id != second.artist_id
      }
    }
  }
}

pub proof fn a_new_server_has_fair_reservations() {
  claim State {}.frees_owners_in_time() and State {}.has_no_hoarder()
}

// ## Facts that the rules and the mutations both go by
// A slip in one would change both alike, so the claims here say what each has to mean.

pub fn State.is_open(self, battle_id: Str, now: Moment) -> Bool {
  claim result
    == (@battles.row(battle_id) is some(row) and not row.is_decided and now < row.setup.closes_at)

  @battles.get(battle_id) is some(battle) and battle.phase(now) == :open
}

pub fn State.is_decided(self, battle_id: Str) -> Bool {
  claim result == (@battles.row(battle_id)?.is_decided == true)

  @battles.get(battle_id) is some(battle) and battle.is_decided
}

pub fn State.is_host(self, battle_id: Str, user_id: Str) -> Bool {
  claim result == (@battles.row(battle_id)?.host_id == user_id)

  @battles.get(battle_id) is some(battle) and battle.host_id == user_id
}

pub fn State.team_of(self, battle_id: Str, user_id: Str) -> Team? {
  claim result == @players.row((battle_id, user_id))?.team

  @players.get((battle_id, user_id))?.team
}

// An index stops counting here.
const most_counted = 1 << 50

pub fn State.characters_in_play(self, battle_id: Str, owner_id: Str) -> Int {
  spec theirs = @characters.contents().filter((_, it) => {
    it.battle_id == battle_id and it.owner_id == owner_id and not it.is_retired
  })

  claim result == min(theirs.size(), most_counted)

  @characters.count_by(it => it.in_play, (battle_id, owner_id))
}

pub fn State.drawings_logged(self, battle_id: Str, artist_id: Str) -> Int {
  spec theirs = @drawings.contents()
    .filter((_, it) => { it.battle_id == battle_id and it.artist_id == artist_id })

  claim result == min(theirs.size(), most_counted)

  @drawings.count_by(it => it.logged, (battle_id, artist_id))
}

pub fn State.drawings_in(self, battle_id: Str) -> Int {
  spec logged = @drawings.contents().filter((_, it) => it.battle_id == battle_id)

  claim result == min(logged.size(), most_counted)

  @drawings.count_by(it => it.battle, battle_id)
}

// A message doesn't name its battle, so this goes through all that they've sent in any.
pub fn State.messages_sent(self, battle_id: Str, author_id: Str) -> Int {
  spec theirs = @messages.contents().filter((_, stored) => counts_against(author_id, stored)).keys()

  claim result == theirs.count(key => @drawings.row(key.0)?.battle_id == battle_id)

  keys = @keys_of_messages_sent(author_id)
  prove is_permutation(keys, theirs)
  keys.count(key => @drawings.get(key.0)?.battle_id == battle_id)
}

fn State.keys_of_messages_sent(self, author_id: Str) -> List<(Text, Text)> {
  claim result.all_distinct(key => key)
  claim every key: (Text, Text) {
    result.has(key) == (@messages.row(key) is some(stored) and counts_against(author_id, stored))
  }

  @messages.all_with_key(it => it.sender, author_id).keys()
}

spec fn counts_against(author_id: Str, stored: Private<Message>) -> Bool {
  stored.read(private_rows.read_as(stored.owner)) is some(message)
    and message.author_id == author_id
    and message.decision is none
}

// Whether others may have come to rely on which team someone is on.
pub fn State.is_committed(self, battle_id: Str, user_id: Str) -> Bool {
  spec has_character = any id: Text {
    @characters.row(id) is some(row) and row.battle_id == battle_id and row.owner_id == user_id
  }

  spec has_drawing = any id: Text {
    @drawings.row(id) is some(row)
      and row.battle_id == battle_id
      and row.artist_id == user_id
      and row.status != :withdrawn
  }

  claim result == (has_character or has_drawing)

  @characters.count_by(it => it.owner, (battle_id, user_id)) > 0
    or @has_a_drawing(battle_id, user_id)
}

pub fn State.has_a_drawing(self, battle_id: Str, artist_id: Str) -> Bool {
  claim result == any id: Text {
    @drawings.row(id) is some(row)
      and row.battle_id == battle_id
      and row.artist_id == artist_id
      and row.status != :withdrawn
  }

  @drawings.count_by(it => it.artist, (battle_id, artist_id)) > 0
}

pub fn State.has_been_drawn(self, character_id: Str) -> Bool {
  claim result == any id: Text { @drawings.row(id)?.character_id == character_id }

  @drawings.count_by(it => it.character, character_id) > 0
}

pub fn State.unsettled_count(self, battle_id: Str) -> Int {
  spec unsettled = @drawings.contents().filter((_, it) => {
    it.battle_id == battle_id and it.status is :pending | :disputed
  })

  claim result == min(unsettled.size(), most_counted)

  @drawings.count_by(it => it.unsettled, battle_id)
}

// Returns its key too. Its time may be up.
pub fn State.reservation_by(self, battle_id: Str, artist_id: Str) -> ((Text, Text), Reservation)? {
  claim if result is some((key, saved)) {
    key.0 == battle_id and @reservations.row(key) == saved and saved.artist_id == artist_id
  }

  claim every key: (Text, Text) {
    if key.0 == battle_id and @reservations.row(key)?.artist_id == artist_id { result is not none }
  }

  @reservations.find(it => it.artist, (battle_id, artist_id))
}

pub fn State.reservation_on(self, battle_id: Str, owner_id: Str, now: Moment) -> Reservation? {
  spec row = @reservations.row((battle_id, owner_id))
  claim result == if row is some(saved) and now < saved.ends_at { row } else { none }

  saved = try @reservations.get((battle_id, owner_id))
  if saved.stands(now) { saved } else { none }
}
