// The characters that illustrators bring to a battle.
import calls { Edit, Seen }
import server/backend { Now, Tx, User }
import ../share/contest { Team }
import ../share/sheet { Palette, Sheet }
import ./access
import ./account
import ./ledger { Ledger, Tally }
import ./names
import ./reservations
import ./rows { Character }
import ./rulebook
import ./state { State }

// What a character's owner is to the user. To someone who has no team, everyone is `other`.
pub type Relation = own | teammate | opponent | other

// A character as it's listed.
pub data Card {
  key id: Text,
  battle_id: Text,
  name: Text,
  hook: Text,
  palette: Palette,
  owner_id: Text,
  owner: Text,
  owner_tally: Tally,
  team: Team,
  relation: Relation,
}

// The page works out a character's price from these two fields.
pub spec fn Card.is_right(self, db: State, viewer_id: Str) -> Bool {
  saved = db.characters.row(@id) else return false
  are_teammates = viewer_id != @owner_id
    and db.players.row((@battle_id, viewer_id))?.team
      == db.players.row((@battle_id, @owner_id))?.team
  @battle_id == saved.battle_id
    and @owner_id == saved.owner_id
    and @owner_tally.is_right(rulebook.log_of(db, @battle_id), @owner_id)
    and (@relation == :teammate) == are_teammates
}

pub data Reference {
  card: Card,
  sheet: Sheet,
  is_retired: Bool,
  may_draw: Bool,
  may_edit: Bool,
  may_remove: Bool,
  must_add_one_to_draw: Bool,
  must_add_one_to_remove: Bool,
}

pub fn card(db: State, user: User, ledger: Ledger, id: Str, character: Character) -> Card {
  proved require db.characters.row(id) == character
  proved require ledger.is_right(rulebook.log_of(db, character.battle_id))
  claim result.id == id and result.is_right(db, user.id)

  Character { battle_id, owner_id, sheet, .. } = character
  team = db.team_of(battle_id, owner_id) else panic("an owner can't leave their team")
  Card {
    id,
    battle_id,
    name: sheet.name,
    hook: sheet.hook,
    palette: sheet.palette,
    owner_id,
    owner: account.name_of(db, owner_id),
    owner_tally: ledger.tally(owner_id),
    team,
    relation: match db.team_of(battle_id, user.id) {
      none => :other
      some(_) if owner_id == user.id => :own
      some(own_team) => if own_team == team { :teammate } else { :opponent }
    },
  }
}

// The most neglected come first.
pub fn cards_in_play(db: State, user: User, ledger: Ledger, battle_id: Str) -> List<Card> {
  proved require ledger.is_right(rulebook.log_of(db, battle_id))
  claim every it in result {
    it.is_right(db, user.id) and rulebook.is_in_play(db, battle_id, it.id)
  }

  claim every id: Text {
    if rulebook.is_in_play(db, battle_id, id) {
      any it in result { it.id == id }
    }
  }

  access.character_ids_in_play(db, user, battle_id)
    .map(id => card(db, user, ledger, id, db.characters.get(id) else panic("it's in play")))
    .sorted_by(it => (it.owner_tally.received, it.owner_tally.on_the_way))
}

export query in_play(user: User, db: State, battle_id: Text) -> List<Card> {
  claim succeeds and every it in result { it.is_right(db, user.id) }

  cards_in_play(db, user, Ledger(db, user, battle_id), battle_id)
}

export query one(user: User, db: State, now: Now, battle_id: Text, id: Text) -> Reference {
  claim if succeeds { result.card.id == id and result.card.is_right(db, user.id) }
  claim if succeeds { db.characters.row(id)?.battle_id == battle_id }

  character = access.character_in(db, user, battle_id, id)
  Reference {
    card: card(db, user, Ledger(db, user, battle_id), id, character),
    sheet: character.sheet,
    is_retired: character.is_retired,
    may_draw: access.character_refusal(db, user, now, id, character, :draw) is none,
    may_edit: access.character_refusal(db, user, now, id, character, :update) is none,
    may_remove: access.character_refusal(db, user, now, id, character, :remove) is none,
    must_add_one_to_draw: access.must_add_one_to(:draw, db, user, now, id, character),
    must_add_one_to_remove: access.must_add_one_to(:remove, db, user, now, id, character),
  }
}

// The latest sheet of each character that the user has had in other battles, but not in this one.
export query favorites(user: User, db: State, battle_id: Text) -> List<Sheet> {
  own = access.own_character_ids(db, user)
  var seen = Set<Text>(), sheets = List<Sheet>()
  for id in own {
    character = access.character(db, user, id)
    if character.battle_id == battle_id { _ = seen.add(character.sheet.name) }
  }

  for id in own {
    character = access.character(db, user, id)
    if seen.add(character.sheet.name) { sheets.push(character.sheet) }
  }

  sheets
}

export mutation add(
  user: User,
  edit db: State,
  edit tx: Tx,
  battle_id: Text,
  sheet: Sheet,
) -> Text {
  access.check_may_add_character(db, user, tx.now, battle_id)
  names.check_new(sheet.name)
  id = tx.new_id()
  db.characters.insert(id, Character { battle_id, owner_id: user.id, sheet })
  id
}

export mutation update(
  user: User,
  edit db: State,
  now: Now,
  id: Text,
  change: Edit<Sheet>,
) -> Sheet {
  var character = access.character_to(:update, db, user, now, id)
  sheet = change.over(character.sheet)
  if sheet.name != character.sheet.name { names.check_new(sheet.name) }
  character.sheet = sheet
  db.characters.put(id, character)
  character.sheet
}

export mutation remove(user: User, edit db: State, edit tx: Tx, id: Text, seen: Seen<Sheet>) {
  character = access.character_to(:remove, db, user, tx.now, id)
  seen.check_unchanged(character.sheet)
  if db.has_been_drawn(id) {
    db.characters.put(id, Character { ..character, is_retired: true })
  } else {
    db.characters.remove(id)
  }

  reservations.after_removal(edit db, edit tx, id, character)
}
