// Who may see and do what. Queries and mutations get their rows from these functions, and don't
// test the user themselves.
//
// Each `refusal` function returns why the user may not do something, or none if they may. The
// queries ask them too, so the page offers only what the server would allow.
import calls
import server/backend { User }
import server/members { Member }
import server/private_rows { Private }
import server/store
import ../share/artwork {
  Decision, Status, max_battle_drawings, max_battle_messages, max_drawings, max_messages,
}
import ../share/reserving { last_day, rest }
import ../share/sheet { Sheet, max_characters }
import ./roles { Role }
import ./rows { Battle, Character, Drawing, KeptSheet, Message, Player, Reservation }
import ./rulebook
import ./state { State }

const closed = "This battle has closed."
const no_team = "Join a team first."
const no_character = "Describe a character first."

const owner_is_reserved = "One of this owner's characters is reserved."

const already_ended = "That reservation has already ended."

const being_drawn =
  "This character is reserved, so it can't be rewritten or removed until that ends."

const last_character =
  "That's your last character in play, and you have a drawing. Add another first."

const decided = "The result has been announced, so that can't change."

fn forbid(refusal: Str?) {
  if refusal is some(reason) { fail calls.forbidden(reason) }
}

// ## Battles
// Everyone who is signed in may see every battle.

pub fn newest_battles(db: State, _: User, cursor: Str, count: Int) -> store.Page<(Text, Battle)> {
  db.battles.all().reversed().page(cursor, count, (id, saved) => some((copy id, copy saved)))
}

pub fn battle(db: State, _: User, id: Str) -> Battle {
  db.battles.get(id) else fail calls.not_found("There's no such battle.")
}

pub fn may_open_battles(user: User) -> Bool { user.role >= Role.host.rank() }

pub fn check_may_open_battles(user: User) {
  if not may_open_battles(user) {
    fail calls.forbidden("Only a host can open a battle. An admin can make you one.")
  }
}

pub fn hosted_battle(db: State, user: User, id: Str) -> Battle {
  saved = battle(db, user, id)
  if saved.host_id != user.id { fail calls.forbidden("Only this battle's host can do that.") }
  saved
}

pub fn battle_to_run(db: State, user: User, id: Str) -> Battle {
  saved = hosted_battle(db, user, id)
  if saved.is_decided { fail calls.forbidden(decided) }
  saved
}

// An admin can do this too, so that a battle isn't stuck if its host goes missing.
pub fn hand_over_refusal(user: User, saved: Battle) -> Str? {
  if saved.host_id != user.id and user.role < Role.admin.rank() {
    return "Only its host or an admin can hand a battle over."
  }

  if saved.is_decided { decided } else { none }
}

pub fn battle_to_hand_over(db: State, user: User, id: Str) -> Battle {
  saved = battle(db, user, id)
  forbid(hand_over_refusal(user, saved))
  saved
}

pub fn may_take_over(db: State, member: Member, battle_id: Str) -> Bool {
  member.role >= Role.host.rank()
    and not (member.disabled or member.invited)
    and db.team_of(battle_id, member.id) is none
}

// ## Teams

pub fn team_choice_refusal(db: State, user: User, now: Moment, battle_id: Str) -> Str? {
  if db.is_host(battle_id, user.id) { return "You're the host, so you can't take a side." }
  if not db.is_open(battle_id, now) { return closed }
  if db.is_committed(battle_id, user.id) {
    return "Your team is settled, since you have a character or a drawing in this battle."
  }

  none
}

pub fn check_may_choose_team(db: State, user: User, now: Moment, battle_id: Str) {
  _ = battle(db, user, battle_id)
  forbid(team_choice_refusal(db, user, now, battle_id))
}

// The players, by user id.
pub fn players(db: State, _: User, battle_id: Str) -> List<(Text, Player)> {
  claim every (id, player) in result { db.players.row((battle_id, id)) == player }
  claim every id: Text {
    if db.players.row((battle_id, id)) is some(player) { result.has((id, player)) }
  }

  claim result.all_distinct(((id, _)) => id)

  rows = db.players.all().under(battle_id).to_list()
  prove every (key, _) in rows { key.0 == battle_id }

  rows.map(((key, player)) => (key.1, player))
}

// ## Characters
// Everyone who is signed in may see every character.

// These two give ids, since a battle's sheets may not all fit in a request's memory.

// The oldest comes first.
pub fn character_ids_in_play(db: State, _: User, battle_id: Str) -> List<Text> {
  claim every id in result { rulebook.is_in_play(db, battle_id, id) }
  claim every id: Text {
    if rulebook.is_in_play(db, battle_id, id) { result.has(id) }
  }

  db.characters.all_with_key(it => it.all_in_play, battle_id).keys()
}

// The newest comes first.
pub fn own_character_ids(db: State, user: User) -> List<Text> {
  db.characters.all_with_key(it => it.owner_in_any_battle, user.id).reversed().keys()
}

pub fn new_character_refusal(db: State, user: User, now: Moment, battle_id: Str) -> Str? {
  if db.team_of(battle_id, user.id) is none { return no_team }
  if not db.is_open(battle_id, now) { return closed }
  if db.characters_in_play(battle_id, user.id) >= max_characters {
    return "You already have five characters in play. Remove one first."
  }

  none
}

pub fn check_may_add_character(db: State, user: User, now: Moment, battle_id: Str) {
  forbid(new_character_refusal(db, user, now, battle_id))
}

pub type CharacterAction = draw | update | remove

pub fn character_refusal(
  db: State,
  user: User,
  now: Moment,
  id: Str,
  saved: Character,
  action: CharacterAction,
) -> Str? {
  if saved.is_retired { return "That character is no longer in play." }
  if action is not :remove and not db.is_open(saved.battle_id, now) { return closed }
  is_owner = saved.owner_id == user.id
  held = db.reservation_on(saved.battle_id, saved.owner_id, now)
  match action {
    :draw if is_owner => "You can't log a drawing of your own character."
    :draw if db.team_of(saved.battle_id, user.id) is none => no_team
    :draw if db.characters_in_play(saved.battle_id, user.id) == 0 => no_character
    :draw if held is some(it) and it.artist_id != user.id and is_opponent(db, user, saved) =>
      owner_is_reserved
    :draw => none
    :remove if db.is_host(saved.battle_id, user.id) => none
    :update | :remove if not is_owner => "That isn't your character."
    :update | :remove if held?.character_id == id => being_drawn
    :remove if needs_their_last(db, now, saved.battle_id, user.id) => last_character
    :update | :remove => none
  }
}

fn is_opponent(db: State, user: User, saved: Character) -> Bool {
  db.team_of(saved.battle_id, user.id) != db.team_of(saved.battle_id, saved.owner_id)
}

fn needs_their_last(db: State, now: Moment, battle_id: Str, user_id: Str) -> Bool {
  db.is_open(battle_id, now)
    and db.has_a_drawing(battle_id, user_id)
    and db.characters_in_play(battle_id, user_id) <= 1
}

// Whether the user could draw or remove this character, if only they added one of their own.
pub fn must_add_one_to(
  action: CharacterAction,
  db: State,
  user: User,
  now: Moment,
  id: Str,
  saved: Character,
) -> Bool {
  character_refusal(db, user, now, id, saved, action) is some(reason)
    and (reason == no_character or reason == last_character)
}

pub fn character(db: State, _: User, id: Str) -> Character {
  db.characters.get(id) else fail calls.not_found("That character has been removed.")
}

// For a screen, whose address names both.
pub fn character_in(db: State, user: User, battle_id: Str, id: Str) -> Character {
  saved = character(db, user, id)
  if saved.battle_id != battle_id {
    fail calls.not_found("That character wasn't found in this battle.")
  }

  saved
}

pub fn character_to(
  action: CharacterAction,
  db: State,
  user: User,
  now: Moment,
  id: Str,
) -> Character {
  saved = character(db, user, id)
  forbid(character_refusal(db, user, now, id, saved, action))
  saved
}

// ## Reservations
// Everyone who is signed in may see every reservation.

// Each comes with its key.
pub fn standing_reservations(
  db: State,
  _: User,
  now: Moment,
  battle_id: Str,
) -> List<((Text, Text), Reservation)> {
  claim every (key, saved) in result {
    key.0 == battle_id and db.reservations.row(key) == saved and now < saved.ends_at
  }

  claim every owner_id: Text {
    if db.reservations.row((battle_id, owner_id)) is some(saved) and now < saved.ends_at {
      result.has(((battle_id, owner_id), saved))
    }
  }

  db.reservations.all().under(battle_id).to_list().filter(((_, saved)) => saved.stands(now))
}

// The page still offers the button, so that an artist who can't reserve is told why. If the user's
// or the owner's reservation has run out, it has to have been removed.
pub fn check_may_reserve(db: State, user: User, now: Moment, id: Str, saved: Character) {
  Character { battle_id, owner_id, .. } = saved
  if not is_opponent(db, user, saved) {
    fail calls.forbidden("You can only reserve an opponent's character.")
  }

  forbid(character_refusal(db, user, now, id, saved, :draw))
  check_may_log_another(db, user, battle_id)
  if db.reservations.has((battle_id, owner_id)) { fail calls.forbidden(owner_is_reserved) }
  if db.reservation_by(battle_id, user.id) is not none {
    fail calls.forbidden("You already have a reservation in this battle.")
  }

  if now >= battle(db, user, battle_id).setup.closes_at - last_day {
    fail calls.forbidden("Nothing can be reserved in a battle's last 24 hours.")
  }

  if db.last_ended.get((battle_id, user.id, owner_id)) is some(ended_at) and now < ended_at + rest {
    fail calls.forbidden("Your last reservation for this owner ended less than 24 hours ago.")
  }
}

// Returns its key too. An id is never used again, so a stale screen can't end a later reservation.
pub fn reservation_to_end(
  db: State,
  user: User,
  now: Moment,
  id: Str,
) -> ((Text, Text), Reservation) {
  (key, saved) = db.reservations.find(it => it.id, id) else fail calls.not_found(already_ended)
  if not saved.stands(now) { fail calls.not_found(already_ended) }
  if saved.artist_id != user.id and not db.is_host(key.0, user.id) {
    fail calls.forbidden("Only its artist or the host can end a reservation.")
  }

  (key, saved)
}

// ## Drawings

// The page still offers the form, so that an artist at a limit is told why.
pub fn check_may_log_another(db: State, user: User, battle_id: Str) {
  if db.drawings_in(battle_id) >= max_battle_drawings {
    fail calls.forbidden("This battle is full. It has taken 20,000 drawings, which is the limit.")
  }

  if db.drawings_logged(battle_id, user.id) >= max_drawings {
    fail calls.forbidden("You've logged 1,000 drawings in this battle, which is the limit.")
  }
}

// What the user is to a drawing.
pub type Party = artist | owner | host | onlooker

pub fn party(db: State, user: User, saved: Drawing) -> Party {
  if saved.artist_id == user.id { return :artist }
  if saved.owner_id == user.id { return :owner }
  if db.is_host(saved.battle_id, user.id) { :host } else { :onlooker }
}

// Whether a drawing is waiting for this user's decision.
pub fn is_their_turn(db: State, user: User, saved: Drawing) -> Bool {
  (saved.status, party(db, user, saved)) is (:pending, :owner) | (:disputed, :host)
}

pub spec fn is_visible(db: State, user_id: Str, saved: Drawing) -> Bool {
  saved.status is :pending | :disputed | :acknowledged
    or saved.artist_id == user_id
    or saved.owner_id == user_id
    or db.battles.row(saved.battle_id)?.host_id == user_id
}

pub spec fn visible_part(db: State, user_id: Str, log: [(Text, Drawing)]) -> [(Text, Drawing)] {
  log.filter(((_, saved)) => is_visible(db, user_id, saved))
}

// A drawing may have been dropped because its link is spam or worse, so it isn't left on show.
pub fn may_see(db: State, user: User, saved: Drawing) -> Bool {
  claim result == is_visible(db, user.id, saved)

  not saved.status.is_dropped() or is_involved(db, user, saved)
}

pub fn sees_all_drawings(db: State, user: User, battle_id: Str) -> Bool {
  spec log = rulebook.log_of(db, battle_id)
  claim if result { identical(visible_part(db, user.id, log), log) }

  db.is_host(battle_id, user.id)
}

// A battle's drawings by id, in the order in which they were logged.
pub fn drawings(db: State, user: User, battle_id: Str) -> List<(Text, Drawing)> {
  claim result == visible_part(db, user.id, rulebook.log_of(db, battle_id))
  claim rulebook.is_in_order(result)

  log = db.drawings.all_with_key(it => it.battle, battle_id).to_list()
  proof same_members_sorted(log, rulebook.log_of(db, battle_id), (a, b) => a.0 < b.0)
  log.filter(((_, saved)) => may_see(db, user, saved))
}

pub fn drawing(db: State, user: User, id: Str) -> Drawing {
  claim succeeds == (db.drawings.row(id) is some(row) and is_visible(db, user.id, row))
  claim if succeeds { db.drawings.row(id) == result }

  // A hidden drawing can't be told from one that doesn't exist.
  claim if fails refusal {
    identical(refusal, calls.not_found("There's no such drawing."))
  }

  if db.drawings.get(id) is some(saved) and may_see(db, user, saved) { return saved }
  fail calls.not_found("There's no such drawing.")
}

// For a screen, whose address names both.
pub fn drawing_in(db: State, user: User, battle_id: Str, id: Str) -> Drawing {
  saved = drawing(db, user, id)
  if saved.battle_id != battle_id {
    fail calls.not_found("That drawing wasn't found in this battle.")
  }

  saved
}

// This is the only way to look inside a kept sheet, as main.stet claims.
pub fn kept_sheet(db: State, user: User, drawing_id: Str) -> Sheet? {
  claim if result is some(sheet) {
    db.drawings.row(drawing_id) is some(about)
      and (about.artist_id == user.id
        or about.owner_id == user.id
        or db.battles.row(about.battle_id)?.host_id == user.id)
      and about.sheet_id is some(id)
      and db.kept_sheets.row(id) == Private(about.character_id, KeptSheet { sheet })
  }

  saved = try db.drawings.get(drawing_id)
  if not is_involved(db, user, saved) { return none }
  stored = db.kept_sheets.get(try saved.sheet_id) else panic("a kept sheet is never deleted")
  stored.read(private_rows.read_as(saved.character_id))?.sheet
}

pub fn decision_refusal(db: State, user: User, saved: Drawing, decision: Decision) -> Str? {
  asker = party(db, user, saved)
  if not is_up_to(decision, asker) { return who_decides(decision) }
  if db.is_decided(saved.battle_id) { return decided }
  too_late(saved.status, asker, decision)
}

table is_up_to(decision: Decision, asker: Party) -> Bool {
  :acknowledge              | :owner or :host => true
  :reclassify or :turn_down | :host           => true
  :dispute                  | :owner          => true
  :withdraw                 | :artist         => true
  _                         | _               => false
}

table who_decides(decision: Decision) -> Str {
  :acknowledge => "Only the character's owner or the host can acknowledge a drawing."
  :dispute     => "Only the character's owner can dispute a drawing."
  :withdraw    => "Only its artist can withdraw a drawing."
  else         => "Only the host can rule on a drawing."
}

// The first row that matches wins.
table too_late(status: Status, asker: Party, decision: Decision) -> Str? {
  :disputed             | _     | :dispute                    => "It's already disputed."
  :pending or :disputed | _     | _                           => none
  :acknowledged         | :host | :reclassify or :turn_down   => none
  :acknowledged         | _     | _                           => "It's already been acknowledged."
  :turned_down          | :host | :acknowledge or :reclassify => none
  :turned_down          | _     | _                           => "The host has turned it down."
  :withdrawn            | _     | _                           => "Its artist has withdrawn it."
}

pub fn check_may_decide(db: State, user: User, saved: Drawing, decision: Decision) {
  forbid(decision_refusal(db, user, saved, decision))
}

pub spec fn is_in_backlog(saved: Drawing, battle_id: Str, artist_id: Str) -> Bool {
  saved.battle_id == battle_id
    and saved.artist_id == artist_id
    and saved.status is :pending | :disputed
}

// The ids of an artist's pending and disputed drawings, the oldest first.
pub fn ids_to_turn_down(db: State, user: User, battle_id: Str, artist_id: Str) -> List<Text> {
  claim if succeeds {
    db.is_host(battle_id, user.id) and not db.is_decided(battle_id)
  }

  claim if succeeds {
    every id: Text {
      result.has(id)
        == (db.drawings.row(id) is some(saved) and is_in_backlog(saved, battle_id, artist_id))
    }
  }

  _ = battle_to_run(db, user, battle_id)
  db.drawings
    .all_with_key(it => it.artist, (battle_id, artist_id))
    .keys()
    .filter(id => db.drawings.get(id) is some(saved) and saved.status.is_unsettled())
}

// ## Messages

pub fn is_involved(db: State, user: User, saved: Drawing) -> Bool {
  party(db, user, saved) != :onlooker
}

pub fn check_may_talk(db: State, user: User, drawing_id: Str) {
  saved = drawing(db, user, drawing_id)
  if not is_involved(db, user, saved) {
    fail calls.forbidden("That's between the artist, the character's owner and the host.")
  }

  // Decisions aren't counted, and aren't held up, so a drawing can always be settled.
  if not db.is_host(saved.battle_id, user.id)
      and db.messages_sent(saved.battle_id, user.id) >= max_battle_messages {
    fail calls.forbidden(
      "You've sent {max_battle_messages} messages in this battle, which is the limit."
    )
  }

  sent = messages(db, user, drawing_id).count(it => it.author_id == user.id and it.decision is none)
  if sent >= max_messages {
    fail calls.forbidden(
      "You've sent {max_messages} messages about this drawing, which is the limit."
    )
  }
}

// This is the only way to look inside a message, as main.stet claims.
pub fn read_message(db: State, user: User, stored: Private<Message>) -> Message? {
  claim if result is not none {
    db.drawings.row(stored.owner) is some(about)
      and (about.artist_id == user.id
        or about.owner_id == user.id
        or db.battles.row(about.battle_id)?.host_id == user.id)
  }

  saved = try db.drawings.get(stored.owner)
  if not is_involved(db, user, saved) { return none }
  stored.read(private_rows.read_as(stored.owner))
}

// The oldest comes first. An onlooker gets none.
pub fn messages(db: State, user: User, drawing_id: Str) -> List<Message> {
  db.messages.all().under(drawing_id).values().filter_map(stored => read_message(db, user, stored))
}
