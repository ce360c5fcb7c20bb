// The helpers that scenes share. A scene starts on Monday 2027-03-01, just after 09:00 UTC.
//
// `draw`, `decide` and `take_out` act as a person. `logging`, `deciding` and `taking_out` give the
// same calls unsent, for a scene that races them or needs the whole reply.
import calls { Edit, ExportCall, Seen }
import time
import server/scenarios { TestClient, checkpoint }
import ../share/artwork { Decision, Kind, Status }
import ../share/contest { Setup, Team }
import ../share/sheet { Sheet }
import ./account { joined }
import ./battles
import ./characters
import ./decisions { Standing }
import ./drawings
import ./gallery
import ./hosting
import ./people { invited }
import ./reservations
import ./talk
import ./teams

// ## Battles and players

pub fn moment(text: Str) -> Moment { time.parse(text) else panic("not a time") }
pub fn server_time() -> Moment { Moment.from_ms(checkpoint().at) }

// It closes two days into a scene.
pub fn spring_swap() -> Setup {
  Setup {
    title: "Spring Swap",
    theme: "Things that wake up in March.",
    red_name: "Foxes",
    blue_name: "Herons",
    closes_at: moment("2027-03-03T09:00:00Z"),
  }
}

// Hana hosts a battle in which Ann is a Fox and Bo is a Heron. Bo has the character Pike.
pub data Cast { battle: Text, hana: TestClient, ann: TestClient, bo: TestClient, pike: Text }

pub fn gather() -> Cast {
  (hana, _) = invited("Hana", :host)
  battle = hana.send(Server.hosting.open(spring_swap()))
  (ann, bo) = (player("Ann", battle, :red), player("Bo", battle, :blue))
  Cast { battle, hana, ann, bo, pike: invent(bo, battle, "Pike") }
}

pub fn close_at(host: TestClient, battle: Str, closes_at: Moment) {
  setup = host.send(Server.battles.one(battle)).setup
  _ = host.send(Server.hosting.update(battle, Edit.of(setup, Setup { ..setup, closes_at })))
}

pub fn player(name: Str, battle: Str, team: Team) -> TestClient {
  member = joined(name)
  member.send(Server.teams.join(battle, team))
  member
}

// A player who has a character of their own.
pub fn artist(name: Str, battle: Str, team: Team) -> TestClient {
  member = player(name, battle, team)
  _ = invent(member, battle, "{name}'s own")
  member
}

// ## Characters

pub fn sheet_for(name: Str) -> Sheet {
  Sheet {
    name,
    hook: "A small, damp knight",
    looks: "Green, with an acorn for a helmet.",
    palette: ["#4a7c3a"],
  }
}

// Returns the character's id.
pub fn invent(owner: TestClient, battle: Str, name: Str) -> Text {
  owner.send(Server.characters.add(battle, sheet_for(name)))
}

pub fn rewrite(owner: TestClient, battle: Str, character: Str, looks: Str) {
  was = owner.send(Server.characters.one(battle, character)).sheet
  _ = owner.send(Server.characters.update(character, Edit.of(was, Sheet { ..was, looks })))
}

pub fn take_out(person: TestClient, character: Str, name: Str) {
  person.send(taking_out(character, name))
}

pub fn taking_out(character: Str, name: Str) -> ExportCall<()> {
  Server.characters.remove(character, Seen.of(sheet_for(name)))
}

// ## Drawings

pub const knight = "https://art.example/knight"

// Logs a drawing, and returns its id. An artist needs a new link for each picture of a character.
pub fn draw(
  person: TestClient,
  character: Str,
  kind: Kind,
  link: Str = knight,
  caption: Str = "",
) -> Text {
  person.send(logging(character, kind, link: link, caption: caption))
}

pub fn logging(
  character: Str,
  kind: Kind,
  link: Str = knight,
  caption: Str = "",
) -> ExportCall<Text> {
  Server.drawings.log(character, kind, link, caption)
}

// Decides on a drawing as it now stands.
pub fn decide(person: TestClient, battle: Str, id: Str, decision: Decision) {
  piece = person.send(Server.gallery.one(battle, id)).piece
  person.send(deciding(id, piece.status, decision, kind: piece.kind))
}

// The status and the kind are those that the drawing was last seen with.
pub fn deciding(
  id: Str,
  status: Status,
  decision: Decision,
  kind: Kind = :finished,
) -> ExportCall<()> {
  Server.decisions.decide(Seen.of(Standing { id, kind, status }), decision, "Because.")
}

// ## Messages

// Sends fifty about each drawing in turn, until there are `count` in all.
pub fn chatter(writer: TestClient, ids: [Text], count: Int) {
  for i in 0..count { writer.send(Server.talk.send(ids[i / 50], "{i}")) }
}

pub const battle_limit = "You've sent 500 messages in this battle, which is the limit."

// ## Reservations

// Returns the reservation's id.
pub fn book(person: TestClient, character: Str) -> Text {
  person.send(Server.reservations.reserve(character))
}

pub fn holds(viewer: TestClient, battle: Str) -> List<Text> {
  viewer.send(Server.reservations.standing(battle)).map(it => "{it.artist} has {it.character}")
}
