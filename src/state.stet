// What the server saves, and the rules that it follows. Rows are held in memory, and each change is
// synced to a log on disk before the reply is sent.
import server/members
import server/private_rows { Private }
import server/saved_state
import server/store
import ../share/contest { Team }
import ./names { is_one_line }
import ./roles { Role }
import ./rows {
  Battle, Character, CharacterIndexes, Drawing, DrawingIndexes, KeptSheet, Message, MessageIndexes,
  Player, Reservation, ReservationIndexes, SavedProfile,
}
import ./rules/battle_rules
import ./rules/character_rules
import ./rules/drawing_rules
import ./rules/message_rules
import ./rules/name_rules
import ./rules/reservation_rules
import ./rules/team_rules

// A form shows the message that follows each `where`.
pub type UserName = Text
  where not it.is_blank() and it.char_count() <= 100, "Enter a name of up to 100 characters."

// access.stet says who may see which rows.
pub type State {
  // By user id. Show these to others, and not email addresses.
  pub names: store.Table<Text, UserName> = store.Table(),
  pub profiles: store.Table<Text, SavedProfile> = store.Table(),   // by user id
  pub battles: store.Table<Text, Battle> = store.Table(),          // by id
  pub players: store.Table<(Text, Text), Player> = store.Table(),  // by battle id and user id
  pub characters: store.Table<Text, Character, store.InMemory, CharacterIndexes> = store.Table(),
  pub drawings: store.Table<Text, Drawing, store.InMemory, DrawingIndexes> = store.Table(),

  // By the drawing's id and the message's. Each row's owner is the drawing that it's about.
  pub messages: store.Table<(Text, Text), Private<Message>, store.InMemory, MessageIndexes> =
    store.Table(),

  // By `Drawing.sheet_id`. Each row's owner is its character. These are large, and every screen
  // reads all of a battle's drawings, so they aren't in the drawings' own rows.
  pub kept_sheets: store.Table<Text, Private<KeptSheet>> = store.Table(),

  // By the battle's id and the owner's.
  pub reservations: store.Table<(Text, Text), Reservation, store.InMemory, ReservationIndexes> =
    store.Table(),

  // When an artist's last reservation for an owner ended, by the battle's id, the artist's and the
  // owner's.
  pub last_ended: store.Table<(Text, Text, Text), Moment> = store.Table(),
}

pub State is store.Tables

pub const database = saved_state.Database<State>.new()

// Users sign in with an email address that they've shown is theirs. Their session is in a cookie.
pub const store_options: saved_state.Options = saved_state.Options {
  members: members.Options {
    token_transport: :cookie,
    names: :confirmed_emails,
    // So that an admin who leaves can be removed by another. Any admin can then demote or disable
    // the rest.
    top_role: Role.admin.rank(),
  },
}

pub State is saved_state.Stored {
  keeps_members = true
  keeps_jobs = true
  staff_role = Role.host.rank()  // The lowest rank for an export that takes `Staff`.

  // This runs after every change, whichever mutation, job or sign-up made it. If a rule is broken,
  // nothing is saved. `proved require` has the prover show that no mutation can break one.
  fn rules(before: State, after: State, edit tx: saved_state.Tx) {
    // A new table won't compile until it's listed here. Give it a rule, or write `name: _`.
    State {
      names,
      profiles,
      battles: _,
      players: _,
      characters,
      drawings: _,
      messages: _,
      kept_sheets,
      reservations: _,
      last_ended: _,
    } = after

    only_own_name = names.all_changes(before.names, (member_id, _, _) => member_id == tx.user_id)
    tx.guard_rule(
      "only staff can set someone else's name",
      only_own_name or tx.role >= Role.host.rank(),
    )

    kept_lines = tx.keeps_rule(
      "no member or character is given a name with a line break",
      names.all_new_values(before.names, name => name, name => is_one_line(name))
        and characters.all_new_values(
          before.characters,
          it => it.sheet.name,
          name => is_one_line(name),
        ),
    )
    proved require kept_lines

    kept_direction = tx.keeps_rule(
      "no member, character, team or battle is given a name with a direction mark",
      name_rules.no_new_direction_marks(before, after),
    )
    proved require kept_direction

    only_own_profile = profiles.all_changes(before.profiles, (id, _, _) => id == tx.user_id)
    kept_profiles = tx.keeps_rule("people write only their own profile", only_own_profile)
    proved require kept_profiles

    kept_hosts = tx.keeps_rule(
      "only a host opens a battle, in their own name",
      battle_rules.opened_by_a_host(before, after, tx),
    )
    proved require kept_hosts

    kept_dates = tx.keeps_rule(
      "a closing date is never set in the past",
      battle_rules.never_backdated(before, after, tx),
    )
    proved require kept_dates

    kept_changes = tx.keeps_rule(
      "only its host changes a battle, though an admin can hand it over",
      battle_rules.changed_by_its_host(before, after, tx),
    )
    proved require kept_changes

    kept_successors = tx.keeps_rule(
      "a battle is handed only to a host who can sign in",
      battle_rules.handed_to_a_host(before, after, tx),
    )
    proved require kept_successors

    kept_settled = tx.keeps_rule(
      "the result waits until the battle has closed and every drawing is settled",
      battle_rules.decided_when_settled(before, after, tx),
    )
    proved require kept_settled

    kept_final = tx.keeps_rule(
      "a battle and its drawings never change once the result is out",
      battle_rules.result_is_final(before, after),
    )
    proved require kept_final

    kept_teams = tx.keeps_rule(
      "people choose their own team, while the battle is open",
      team_rules.chosen_in_time(before, after, tx),
    )
    proved require kept_teams

    kept_neutral = tx.keeps_rule("the host never plays", team_rules.host_never_plays(before, after))
    proved require kept_neutral

    kept_loyal = tx.keeps_rule(
      "someone who has a character or a drawing stays on their team",
      team_rules.committed_players_stay(before, after),
    )
    proved require kept_loyal

    kept_authors = tx.keeps_rule(
      "only its owner writes a character, while they play in an open battle",
      character_rules.written_by_its_owner(before, after, tx),
    )
    proved require kept_authors

    kept_removals = tx.keeps_rule(
      "only its owner or the host takes a character out of play",
      character_rules.removed_by_owner_or_host(before, after, tx),
    )
    proved require kept_removals

    kept_few = tx.keeps_rule(
      "nobody has more than five characters in play",
      character_rules.only_a_few(before, after),
    )
    proved require kept_few

    kept_drawn = tx.keeps_rule(
      "a character that has been drawn is never deleted",
      character_rules.kept_once_drawn(before, after),
    )
    proved require kept_drawn

    kept_last = tx.keeps_rule(
      "while the battle is open, only the host removes the last character of someone who has drawn",
      character_rules.last_one_stays(before, after, tx),
    )
    proved require kept_last

    kept_logging = tx.keeps_rule(
      "a player logs their own drawing, of a character in play, while the battle is open",
      drawing_rules.logged_honestly(before, after, tx),
    )
    proved require kept_logging

    kept_fair = tx.keeps_rule(
      "nobody logs a drawing without a character in play",
      drawing_rules.artist_has_a_character(before, after),
    )
    proved require kept_fair

    kept_bounded = tx.keeps_rule(
      "nobody logs more than 1,000 drawings in a battle",
      drawing_rules.only_so_many(before, after),
    )
    proved require kept_bounded

    kept_small = tx.keeps_rule(
      "no battle takes over 20,000 drawings",
      drawing_rules.battle_has_room(before, after),
    )
    proved require kept_small

    // `tx.new_id` promises this in its documentation, but has no claim for a proof to rest on.
    tx.guard_rule(
      "a new drawing comes after every older one",
      drawing_rules.logged_at_the_end(before, after),
    )

    kept_log = tx.keeps_rule(
      "a drawing is never deleted, and only its kind and status change",
      drawing_rules.log_is_kept(before, after),
    )
    proved require kept_log

    kept_copies = tx.keeps_rule(
      "a new drawing keeps its character's sheet as it stands",
      drawing_rules.sheet_is_kept(before, after),
    )
    proved require kept_copies

    kept_goalposts = tx.keeps_rule(
      "a kept sheet is never changed or deleted",
      kept_sheets.all_old_rows(before.kept_sheets, _ => false),
    )
    proved require kept_goalposts

    kept_acknowledging = tx.keeps_rule(
      "only the character's owner or the host acknowledges a drawing",
      drawing_rules.acknowledged_by_owner_or_host(before, after, tx),
    )
    proved require kept_acknowledging

    kept_disputes = tx.keeps_rule(
      "only the character's owner disputes a drawing, and none goes back to pending",
      drawing_rules.disputed_by_its_owner(before, after, tx),
    )
    proved require kept_disputes

    kept_rulings = tx.keeps_rule(
      "only the host turns a drawing down, changes its kind or reverses a decision",
      drawing_rules.host_has_the_last_word(before, after, tx),
    )
    proved require kept_rulings

    kept_withdrawals = tx.keeps_rule(
      "only its artist withdraws a drawing, before it's settled, and for good",
      drawing_rules.withdrawn_by_its_artist(before, after, tx),
    )
    proved require kept_withdrawals

    kept_messages = tx.keeps_rule(
      "only the artist, the owner and the host add messages, and nobody changes one",
      message_rules.added_by_those_involved(before, after, tx),
    )
    proved require kept_messages

    kept_signatures = tx.keeps_rule(
      "a message bears its author's name, and the time that it was sent",
      message_rules.signed_by_its_author(before, after, tx),
    )
    proved require kept_signatures

    kept_quiet = tx.keeps_rule(
      "nobody but its host sends more than 500 messages in a battle",
      message_rules.only_so_many(before, after, tx),
    )
    proved require kept_quiet

    kept_reserving = tx.keeps_rule(
      "an artist who has a character reserves an opponent's, in their own name",
      reservation_rules.made_honestly(before, after, tx),
    )
    proved require kept_reserving

    kept_terms = tx.keeps_rule(
      "a new reservation ends in 72 hours, or 24 before the closing date if that's sooner",
      reservation_rules.end_is_set(before, after, tx),
    )
    proved require kept_terms

    kept_waits = tx.keeps_rule(
      "an artist waits 24 hours to reserve for the same owner again",
      reservation_rules.artist_has_waited(before, after, tx),
    )
    proved require kept_waits

    kept_single = tx.keeps_rule(
      "no artist has two reservations in a battle",
      reservation_rules.one_for_each_artist(before, after, tx),
    )
    proved require kept_single

    kept_holds = tx.keeps_rule(
      "a standing reservation is never replaced or lengthened",
      reservation_rules.only_shortened(before, after, tx),
    )
    proved require kept_holds

    kept_last_day = tx.keeps_rule(
      "a new closing date leaves no reservation in the last 24 hours",
      reservation_rules.last_day_is_free(before, after),
    )
    proved require kept_last_day

    kept_enders = tx.keeps_rule(
      "only its artist or the host ends a reservation early",
      reservation_rules.ended_by_artist_or_host(before, after, tx),
    )
    proved require kept_enders

    kept_endings = tx.keeps_rule(
      "the time at which a reservation ends is recorded, and nothing else changes that record",
      reservation_rules.endings_are_recorded(before, after, tx),
    )
    proved require kept_endings

    kept_turns = tx.keeps_rule(
      "while an owner is reserved, only its artist logs for them from the other team, which ends it",
      reservation_rules.others_wait(before, after, tx),
    )
    proved require kept_turns

    kept_models = tx.keeps_rule(
      "a reserved character isn't rewritten, and only the host removes it",
      reservation_rules.sheet_holds_still(before, after, tx),
    )
    proved require kept_models

    kept_grounds = tx.keeps_rule(
      "a reservation ends when its character, or its artist's last one, is removed",
      reservation_rules.ends_with_its_characters(before, after),
    )
    proved require kept_grounds

    // Only the tests that break a rule on purpose skip their proofs.
    if not tx.skips_proof {
      proved require if before.has_true_teams() { after.has_true_teams() }
      proved require if before.frees_owners_in_time() { after.frees_owners_in_time() }
      proved require if before.has_no_hoarder() { after.has_no_hoarder() }
    }
  }
}

// The scores go by a drawing's own copy of its owner and of both teams. If that went stale, someone
// could earn points from a teammate, or for a team that they've left.
spec fn State.has_true_teams(self) -> Bool {
  every id: Text {
    if @drawings.row(id) is some(drawing) {
      @characters.row(drawing.character_id) is some(character)
        and character.battle_id == drawing.battle_id
        and character.owner_id == drawing.owner_id
        and @players.row((drawing.battle_id, drawing.owner_id))?.team == drawing.owner_team
        and (drawing.status == :withdrawn
          or @players.row((drawing.battle_id, drawing.artist_id))?.team == drawing.artist_team)
    }
  }
}

pub proof fn a_new_server_has_true_teams() { claim State {}.has_true_teams() }

// These two are what would hurt the other players, whichever change led to it: an owner who is kept
// from them for too long or on the last day, and one artist keeping several. Neither has a `now`,
// so they hold even if the clock is set back.
spec fn State.frees_owners_in_time(self) -> Bool {
  every key: (Text, Text) {
    if @reservations.row(key) is some(held) {
      held.ends_at <= held.made_at + 72h
        and @battles.row(key.0) is some(battle)
        and held.ends_at <= battle.setup.closes_at - 24h
    }
  }
}

spec fn State.has_no_hoarder(self) -> Bool {
  every key: (Text, Text) {
    every other: (Text, Text) {
      if @reservations.row(key) is some(first) and @reservations.row(other) is some(second) {
        key == other or key.0 != other.0 or first.artist_id != second.artist_id
      }
    }
  }
}

pub proof fn a_new_server_has_fair_reservations() {
  claim State {}.frees_owners_in_time() and State {}.has_no_hoarder()
}

// ## Facts that the rules and the mutations both go by
// A slip in one would change both alike, so the claims here say what each has to mean.

pub fn State.is_open(self, battle_id: Str, now: Moment) -> Bool {
  claim result
    == (@battles.row(battle_id) is some(row) and not row.is_decided and now < row.setup.closes_at)

  @battles.get(battle_id) is some(battle) and battle.phase(now) == :open
}

pub fn State.is_decided(self, battle_id: Str) -> Bool {
  claim result == (@battles.row(battle_id)?.is_decided == true)

  @battles.get(battle_id) is some(battle) and battle.is_decided
}

pub fn State.is_host(self, battle_id: Str, user_id: Str) -> Bool {
  claim result == (@battles.row(battle_id)?.host_id == user_id)

  @battles.get(battle_id) is some(battle) and battle.host_id == user_id
}

pub fn State.team_of(self, battle_id: Str, user_id: Str) -> Team? {
  claim result == @players.row((battle_id, user_id))?.team

  @players.get((battle_id, user_id))?.team
}

// An index stops counting here.
const most_counted = 1 << 50

pub fn State.characters_in_play(self, battle_id: Str, owner_id: Str) -> Int {
  spec theirs = @characters.contents().filter((_, it) => {
    it.battle_id == battle_id and it.owner_id == owner_id and not it.is_retired
  })

  claim result == min(theirs.size(), most_counted)

  @characters.count_by(it => it.in_play, (battle_id, owner_id))
}

pub fn State.drawings_logged(self, battle_id: Str, artist_id: Str) -> Int {
  spec theirs = @drawings.contents()
    .filter((_, it) => { it.battle_id == battle_id and it.artist_id == artist_id })

  claim result == min(theirs.size(), most_counted)

  @drawings.count_by(it => it.logged, (battle_id, artist_id))
}

pub fn State.drawings_in(self, battle_id: Str) -> Int {
  spec logged = @drawings.contents().filter((_, it) => it.battle_id == battle_id)

  claim result == min(logged.size(), most_counted)

  @drawings.count_by(it => it.battle, battle_id)
}

// A message doesn't name its battle, so this goes through all that they've sent in any.
pub fn State.messages_sent(self, battle_id: Str, author_id: Str) -> Int {
  spec theirs = @messages.contents().filter((_, stored) => counts_against(author_id, stored)).keys()

  claim result == theirs.count(key => @drawings.row(key.0)?.battle_id == battle_id)

  keys = @keys_of_messages_sent(author_id)
  prove is_permutation(keys, theirs)
  keys.count(key => @drawings.get(key.0)?.battle_id == battle_id)
}

fn State.keys_of_messages_sent(self, author_id: Str) -> List<(Text, Text)> {
  claim result.all_distinct(key => key)
  claim every key: (Text, Text) {
    result.has(key) == (@messages.row(key) is some(stored) and counts_against(author_id, stored))
  }

  @messages.all_with_key(it => it.sender, author_id).keys()
}

spec fn counts_against(author_id: Str, stored: Private<Message>) -> Bool {
  stored.read(private_rows.read_as(stored.owner)) is some(message)
    and message.author_id == author_id
    and message.decision is none
}

// Whether others may have come to rely on which team someone is on.
pub fn State.is_committed(self, battle_id: Str, user_id: Str) -> Bool {
  spec has_character = any id: Text {
    @characters.row(id) is some(row) and row.battle_id == battle_id and row.owner_id == user_id
  }

  spec has_drawing = any id: Text {
    @drawings.row(id) is some(row)
      and row.battle_id == battle_id
      and row.artist_id == user_id
      and row.status != :withdrawn
  }

  claim result == (has_character or has_drawing)

  @characters.count_by(it => it.owner, (battle_id, user_id)) > 0
    or @has_a_drawing(battle_id, user_id)
}

pub fn State.has_a_drawing(self, battle_id: Str, artist_id: Str) -> Bool {
  claim result == any id: Text {
    @drawings.row(id) is some(row)
      and row.battle_id == battle_id
      and row.artist_id == artist_id
      and row.status != :withdrawn
  }

  @drawings.count_by(it => it.artist, (battle_id, artist_id)) > 0
}

pub fn State.has_been_drawn(self, character_id: Str) -> Bool {
  claim result == any id: Text { @drawings.row(id)?.character_id == character_id }

  @drawings.count_by(it => it.character, character_id) > 0
}

pub fn State.unsettled_count(self, battle_id: Str) -> Int {
  spec unsettled = @drawings.contents().filter((_, it) => {
    it.battle_id == battle_id and it.status is :pending | :disputed
  })

  claim result == min(unsettled.size(), most_counted)

  @drawings.count_by(it => it.unsettled, battle_id)
}

// Returns its key too. Its time may be up.
pub fn State.reservation_by(self, battle_id: Str, artist_id: Str) -> ((Text, Text), Reservation)? {
  claim if result is some((key, saved)) {
    key.0 == battle_id and @reservations.row(key) == saved and saved.artist_id == artist_id
  }

  claim every key: (Text, Text) {
    if key.0 == battle_id and @reservations.row(key)?.artist_id == artist_id { result is not none }
  }

  @reservations.find(it => it.artist, (battle_id, artist_id))
}

pub fn State.reservation_on(self, battle_id: Str, owner_id: Str, now: Moment) -> Reservation? {
  spec row = @reservations.row((battle_id, owner_id))
  claim result == if row is some(saved) and now < saved.ends_at { row } else { none }

  saved = try @reservations.get((battle_id, owner_id))
  if saved.stands(now) { saved } else { none }
}
