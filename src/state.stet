// What the server saves, and the rules that it follows. Rows are held in memory, and each change is
// synced to a log on disk before the reply is sent.
part facts, rules/valid_states

import server/members
import server/private_rows { Private }
import server/saved_state
import server/store
import ../share/contest { Team }
import ./roles { Role }
import ./rows {
  Battle, Character, CharacterIndexes, Drawing, DrawingIndexes, KeptSheet, Message, MessageIndexes,
  Player, Reservation, ReservationIndexes, SavedProfile,
}
import ./rules/battle_rules
import ./rules/character_rules
import ./rules/drawing_rules
import ./rules/message_rules
import ./rules/name_rules
import ./rules/profile_rules
import ./rules/reservation_rules
import ./rules/team_rules

// A form shows the message that follows each `where`.
pub type UserName = Text
  where not it.is_blank() and it.char_count() <= 100, "Enter a name of up to 100 characters."

// access/ says who may see which rows.
pub type State {
  // By user id. Show these to others, and not email addresses.
  pub names: store.Table<Text, UserName> = store.Table(),
  pub profiles: store.Table<Text, SavedProfile> = store.Table(),   // by user id
  pub battles: store.Table<Text, Battle> = store.Table(),          // by id
  pub players: store.Table<(Text, Text), Player> = store.Table(),  // by battle id and user id
  pub characters: store.Table<Text, Character, store.InMemory, CharacterIndexes> = store.Table(),
  pub drawings: store.Table<Text, Drawing, store.InMemory, DrawingIndexes> = store.Table(),

  // By the drawing's id and the message's. Each row's owner is the drawing that it's about.
  pub messages: store.Table<(Text, Text), Private<Message>, store.InMemory, MessageIndexes> =
    store.Table(),

  // By `Drawing.sheet_id`. Each row's owner is its character. These are large, and every screen
  // reads all of a battle's drawings, so they aren't in the drawings' own rows.
  pub kept_sheets: store.Table<Text, Private<KeptSheet>> = store.Table(),

  // By the battle's id and the owner's.
  pub reservations: store.Table<(Text, Text), Reservation, store.InMemory, ReservationIndexes> =
    store.Table(),

  // When an artist's last reservation for an owner ended, by the battle's id, the artist's and the
  // owner's.
  pub last_ended: store.Table<(Text, Text, Text), Moment> = store.Table(),
}

pub State is store.Tables

pub const database = saved_state.Database<State>.new()

// Users sign in with an email address that they've shown is theirs. Their session is in a cookie.
pub const store_options: saved_state.Options = saved_state.Options {
  members: members.Options {
    token_transport: :cookie,
    names: :confirmed_emails,
    // So that an admin who leaves can be removed by another. Any admin can then demote or disable
    // the rest.
    top_role: Role.admin.rank(),
  },
}

pub State is saved_state.Stored {
  keeps_members = true
  keeps_jobs = true
  staff_role = Role.host.rank()  // The lowest rank for an export that takes `Staff`.

  // This runs after every change, whichever mutation, job or sign-up made it. If a rule is broken,
  // nothing is saved. Each is in rules/, where its `proved require` has the prover show that no
  // mutation can break it.
  fn rules(before: State, after: State, edit tx: saved_state.Tx) {
    // A new table won't compile until it's listed here. Give it its rules below.
    State {
      names: _,
      profiles: _,
      battles: _,
      players: _,
      characters: _,
      drawings: _,
      messages: _,
      kept_sheets: _,
      reservations: _,
      last_ended: _,
    } = after

    // Names and profiles
    name_rules.set_by_self_or_staff(before, after, edit tx)
    name_rules.no_new_line_breaks(before, after, edit tx)
    name_rules.no_new_direction_marks(before, after, edit tx)
    profile_rules.written_by_its_owner(before, after, edit tx)

    // Battles
    battle_rules.opened_by_a_host(before, after, edit tx)
    battle_rules.never_backdated(before, after, edit tx)
    battle_rules.changed_by_its_host(before, after, edit tx)
    battle_rules.handed_to_a_host(before, after, edit tx)
    battle_rules.decided_when_settled(before, after, edit tx)
    battle_rules.result_is_final(before, after, edit tx)

    // Teams
    team_rules.chosen_in_time(before, after, edit tx)
    team_rules.host_never_plays(before, after, edit tx)
    team_rules.committed_players_stay(before, after, edit tx)

    // Characters
    character_rules.written_by_its_owner(before, after, edit tx)
    character_rules.removed_by_owner_or_host(before, after, edit tx)
    character_rules.at_most_five_in_play(before, after, edit tx)
    character_rules.last_one_stays(before, after, edit tx)
    character_rules.not_deleted_once_drawn(before, after, edit tx)

    // Drawings
    drawing_rules.logged_honestly(before, after, edit tx)
    drawing_rules.artist_has_a_character(before, after, edit tx)
    drawing_rules.artist_is_within_limit(before, after, edit tx)
    drawing_rules.battle_is_within_limit(before, after, edit tx)
    drawing_rules.logged_at_the_end(before, after, edit tx)
    drawing_rules.only_kind_and_status_change(before, after, edit tx)
    drawing_rules.sheet_is_kept(before, after, edit tx)
    drawing_rules.kept_sheets_never_change(before, after, edit tx)
    drawing_rules.acknowledged_by_owner_or_host(before, after, edit tx)
    drawing_rules.disputed_by_its_owner(before, after, edit tx)
    drawing_rules.host_has_the_last_word(before, after, edit tx)
    drawing_rules.withdrawn_by_its_artist(before, after, edit tx)

    // Messages
    message_rules.added_by_those_involved(before, after, edit tx)
    message_rules.signed_by_its_author(before, after, edit tx)
    message_rules.author_is_within_limit(before, after, edit tx)

    // Reservations
    reservation_rules.made_honestly(before, after, edit tx)
    reservation_rules.ends_in_time(before, after, edit tx)
    reservation_rules.artist_has_waited(before, after, edit tx)
    reservation_rules.one_for_each_artist(before, after, edit tx)
    reservation_rules.only_shortened(before, after, edit tx)
    reservation_rules.last_day_is_free(before, after, edit tx)
    reservation_rules.ended_by_artist_or_host(before, after, edit tx)
    reservation_rules.other_opponents_wait(before, after, edit tx)
    reservation_rules.sheet_holds_still(before, after, edit tx)
    reservation_rules.ends_with_its_characters(before, after, edit tx)
    reservation_rules.endings_are_recorded(before, after, edit tx)

    // What stays true of all the rows together (rules/valid_states.stet). Only the tests that break
    // a rule on purpose skip these proofs.
    if not tx.skips_proof {
      proved require if before.has_true_teams() { after.has_true_teams() }
      proved require if before.frees_owners_in_time() { after.frees_owners_in_time() }
      proved require if before.has_no_hoarder() { after.has_no_hoarder() }
    }
  }
}
