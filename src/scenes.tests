// The helpers that scenes share. A scene starts on Monday 2027-03-01, just after 09:00 UTC.
//
// `draw`, `decide` and `take_out` act as a person. `logging`, `deciding` and `taking_out` give the
// same calls unsent, for a scene that races them or needs the whole reply.
import calls { Edit, ExportCall, Seen }
import time
import server/scenarios { TestClient, checkpoint, wait }
import ../share/artwork { Decision, Kind, Status }
import ../share/contest { Setup, Team }
import ../share/sheet { Sheet }
import ./account { joined }
import ./battles
import ./characters
import ./decisions { Standing }
import ./drawings
import ./gallery
import ./hosting
import ./people { invited }
import ./reservations
import ./talk
import ./teams

// ## Battles and players

pub fn moment(text: Str) -> Moment { time.parse(text) else panic("not a time") }
pub fn server_time() -> Moment { Moment.from_ms(checkpoint().at) }

pub fn spring_swap() -> Setup {
  Setup {
    title: "Spring Swap",
    theme: "Things that wake up in March.",
    red_name: "Foxes",
    blue_name: "Herons",
    closes_at: moment("2027-03-31T09:00:00Z"),
  }
}

// Hana hosts the Spring Swap. Ann is a Fox with Moss and Fern, and Di is a Fox with Dusk. Bo is a
// Heron with Pike, and Cy is a Heron with Wren.
pub data Cast {
  battle: Text,
  hana: TestClient,
  ann: TestClient,
  di: TestClient,
  bo: TestClient,
  cy: TestClient,
  moss: Text,
  fern: Text,
  dusk: Text,
  pike: Text,
  wren: Text,
}

// Start a scene with this. `player` and `artist` add to the cast, and `joined` gives an outsider.
pub fn gather() -> Cast {
  (hana, _) = invited("Hana", :host)
  (ann, bo, di, cy) = (joined("Ann"), joined("Bo"), joined("Di"), joined("Cy"))
  battle = open_battle(hana, foxes: [ann, di], herons: [bo, cy])
  (pike, wren) = (invent(bo, battle, "Pike"), invent(cy, battle, "Wren"))
  (moss, fern) = (invent(ann, battle, "Moss"), invent(ann, battle, "Fern"))
  dusk = invent(di, battle, "Dusk")
  Cast { battle, hana, ann, di, bo, cy, moss, fern, dusk, pike, wren }
}

// For a second battle, or one that has no characters yet. Returns its id.
pub fn open_battle(
  host: TestClient,
  foxes: [TestClient] = [],
  herons: [TestClient] = [],
  title: Str = "Spring Swap",
) -> Text {
  battle = host.send(Server.hosting.open(Setup { ..spring_swap(), title }))
  for fox in foxes { fox.send(Server.teams.join(battle, :red)) }
  for heron in herons { heron.send(Server.teams.join(battle, :blue)) }
  battle
}

// The battle closes by the clock, and not because its host closed it early.
pub fn run_out_of_time(host: TestClient, battle: Str) {
  close_at(host, battle, server_time() + 48h)
  wait(48h)
}

pub fn close_at(host: TestClient, battle: Str, closes_at: Moment) {
  setup = host.send(Server.battles.one(battle)).setup
  _ = host.send(Server.hosting.update(battle, Edit.of(setup, Setup { ..setup, closes_at })))
}

// A new member, who has joined a team but has no character.
pub fn player(name: Str, battle: Str, team: Team) -> TestClient {
  member = joined(name)
  member.send(Server.teams.join(battle, team))
  member
}

// A new player who has a character, and so can draw.
pub fn artist(name: Str, battle: Str, team: Team) -> TestClient {
  member = player(name, battle, team)
  _ = invent(member, battle, "{name}'s own")
  member
}

// ## Characters

pub fn sheet_for(name: Str) -> Sheet {
  Sheet {
    name,
    hook: "A small, damp knight",
    looks: "Green, with an acorn for a helmet.",
    palette: ["#4a7c3a"],
  }
}

// Returns the character's id.
pub fn invent(owner: TestClient, battle: Str, name: Str) -> Text {
  owner.send(Server.characters.add(battle, sheet_for(name)))
}

pub fn rewrite(owner: TestClient, battle: Str, character: Str, looks: Str) {
  was = owner.send(Server.characters.one(battle, character)).sheet
  _ = owner.send(Server.characters.update(character, Edit.of(was, Sheet { ..was, looks })))
}

pub fn take_out(person: TestClient, character: Str, name: Str) {
  person.send(taking_out(character, name))
}

pub fn taking_out(character: Str, name: Str) -> ExportCall<()> {
  Server.characters.remove(character, Seen.of(sheet_for(name)))
}

// ## Drawings

pub const knight = "https://art.example/knight"

// Logs a drawing, and returns its id. An artist needs a new link for each picture of a character.
pub fn draw(
  person: TestClient,
  character: Str,
  kind: Kind,
  link: Str = knight,
  caption: Str = "",
) -> Text {
  person.send(logging(character, kind, link: link, caption: caption))
}

pub fn logging(
  character: Str,
  kind: Kind,
  link: Str = knight,
  caption: Str = "",
) -> ExportCall<Text> {
  Server.drawings.log(character, kind, link, caption)
}

// Decides on a drawing as it now stands.
pub fn decide(person: TestClient, battle: Str, id: Str, decision: Decision) {
  piece = person.send(Server.gallery.one(battle, id)).piece
  person.send(deciding(id, piece.status, decision, kind: piece.kind))
}

// The status and the kind are those that the drawing was last seen with.
pub fn deciding(
  id: Str,
  status: Status,
  decision: Decision,
  kind: Kind = :finished,
) -> ExportCall<()> {
  Server.decisions.decide(Seen.of(Standing { id, kind, status }), decision, "Because.")
}

// ## Messages

// Sends fifty about each drawing in turn, until there are `count` in all.
pub fn chatter(writer: TestClient, ids: [Text], count: Int) {
  for i in 0..count { writer.send(Server.talk.send(ids[i / 50], "{i}")) }
}

pub const battle_limit = "You've sent 500 messages in this battle, which is the limit."

// ## Reservations

// Returns the reservation's id.
pub fn book(person: TestClient, character: Str) -> Text {
  person.send(Server.reservations.reserve(character))
}

pub fn holds(viewer: TestClient, battle: Str) -> List<Text> {
  viewer.send(Server.reservations.standing(battle)).map(it => "{it.artist} has {it.character}")
}
