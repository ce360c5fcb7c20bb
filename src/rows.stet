// The rows that the server saves, and the indexes that find them.
import server/private_rows { Private }
import server/store
import ../share/artwork { Caption, Decision, Kind, Note, Part, Status }
import ../share/contest { Phase, Setup, Team }
import ../share/links { Link, link_key }
import ../share/profile { Profile }
import ../share/sheet { Sheet }

pub data SavedProfile { shown: Profile = Profile {}, wants_mail: Bool = true }

pub data Battle { host_id: Text, setup: Setup, is_decided: Bool = false }

pub fn Battle.phase(self, now: Moment) -> Phase {
  // The rules and the mutations both call this, so only these claims would notice a slip in it.
  claim (result == :open) == (not @is_decided and now < @setup.closes_at)
  claim (result == :decided) == @is_decided

  if @is_decided { :decided } else if now < @setup.closes_at { :open } else { :closed }
}

pub data Player { team: Team }

// A character that has been drawn is retired, and not deleted, so that its drawings still make
// sense.
pub data Character { battle_id: Text, owner_id: Text, sheet: Sheet, is_retired: Bool = false }

// `owner` and `in_play` go by the battle's id and the owner's, and `all_in_play` by the battle's.
pub data CharacterIndexes {
  owner: store.Index<(Text, Text)>,
  in_play: store.Index<(Text, Text)>,
  all_in_play: store.Index<Text>,
  owner_in_any_battle: store.Index<Text>,
}

pub CharacterIndexes is store.Indexes<Text, Character> {
  fn add_keys(edit self, _id: Text, character: Character) {
    @owner.add((character.battle_id, character.owner_id))
    @owner_in_any_battle.add(character.owner_id)
    if not character.is_retired {
      @in_play.add((character.battle_id, character.owner_id))
      @all_in_play.add(character.battle_id)
    }
  }
}

// Only `kind` and `status` ever change. A drawing's points aren't saved, since they depend on what
// becomes of the drawings before it.
pub data Drawing {
  battle_id: Text,
  character_id: Text,
  owner_id: Text,
  owner_team: Team,
  artist_id: Text,
  artist_team: Team,
  link: Link,
  caption: Caption,
  logged_at: Moment,
  kind: Kind,
  status: Status = :pending,
  sheet_id: Text? = none,  // The oldest drawings have no kept sheet.
} where artist_id != owner_id

pub fn Drawing.is_gift(self) -> Bool { @artist_team == @owner_team }

// For someone who is known to have a part in the drawing, or to have had one. Only the host can
// change, so whoever is neither the artist nor the owner is or was the host.
pub fn Drawing.part_of(self, person_id: Str) -> Part {
  if person_id == @artist_id { :artist } else if person_id == @owner_id { :owner } else { :host }
}

// Whether a drawing earns points, and lowers the value of later ones.
pub fn Drawing.counts(self) -> Bool { @status == :acknowledged and not @is_gift() }
pub fn Drawing.may_yet_count(self) -> Bool { @status.is_unsettled() and not @is_gift() }

// `logged` goes by the battle's id and the artist's. So does `artist`, which leaves out what
// they've withdrawn. `link` leaves that out too, and goes by the character, the artist and the
// link.
pub data DrawingIndexes {
  battle: store.Index<Text>,
  character: store.Index<Text>,
  logged: store.Index<(Text, Text)>,
  artist: store.Index<(Text, Text)>,
  link: store.Index<(Text, Text, Text)>,
  unsettled: store.Index<Text>,  // by battle id
}

pub DrawingIndexes is store.Indexes<Text, Drawing> {
  fn add_keys(edit self, _id: Text, drawing: Drawing) {
    @battle.add(drawing.battle_id)
    @character.add(drawing.character_id)
    @logged.add((drawing.battle_id, drawing.artist_id))
    if drawing.status != :withdrawn {
      @artist.add((drawing.battle_id, drawing.artist_id))
      @link.add((drawing.character_id, drawing.artist_id, link_key(drawing.link)))
    }

    if drawing.status.is_unsettled() { @unsettled.add(drawing.battle_id) }
  }
}

// An artist's hold on an owner, while they draw one of that owner's characters. Its row is removed
// when it ends, which may be a little after its time is up.
pub data Reservation {
  id: Text,
  character_id: Text,
  artist_id: Text,
  made_at: Moment,
  ends_at: Moment,
}

pub fn Reservation.stands(self, now: Moment) -> Bool { now < @ends_at }

// `artist` goes by the battle's id and the artist's.
pub data ReservationIndexes {
  id: store.Index<Text>,
  artist: store.Index<(Text, Text)>,
  ends: store.Due,
}

pub ReservationIndexes is store.Indexes<(Text, Text), Reservation> {
  fn add_keys(edit self, key: (Text, Text), reservation: Reservation) {
    @id.add_unique(reservation.id)
    @artist.add_unique((key.0, reservation.artist_id))
    @ends.add(reservation.ends_at)
  }
}

// A character's sheet as it stood when a drawing was logged.
pub data KeptSheet { sheet: Sheet }

// Something that was said about a drawing, or decided, or both.
pub data Message { author_id: Text, sent_at: Moment, decision: Decision?, text: Note }

// `sender` goes by the author's id, and leaves out decisions and their notes.
pub data MessageIndexes { sender: store.Index<Text> }

pub MessageIndexes is store.Indexes<(Text, Text), Private<Message>> {
  fn add_keys(edit self, _key: (Text, Text), stored: Private<Message>) {
    message = stored.read_for_index(@sender)
    if message.decision is none { @sender.add(message.author_id) }
  }
}
