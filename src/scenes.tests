// What the scenes share. A scene starts on Monday 2027-03-01, just after 09:00 UTC.
import calls { Seen }
import time
import server/scenarios { TestClient }
import ../share/artwork { Decision, Kind }
import ../share/contest { Setup, Team }
import ../share/sheet { Sheet }
import ./account { joined }
import ./characters
import ./decisions { Standing }
import ./drawings
import ./gallery
import ./hosting
import ./people { invited }
import ./teams

pub fn moment(text: Str) -> Moment { time.parse(text) else panic("not a time") }

// It closes two days into a scene.
pub fn spring_swap() -> Setup {
  Setup {
    title: "Spring Swap",
    theme: "Things that wake up in March.",
    red_name: "Foxes",
    blue_name: "Herons",
    closes_at: moment("2027-03-03T09:00:00Z"),
  }
}

// Hana hosts a battle in which Ann is a Fox and Bo is a Heron. Bo has the character Pike.
pub data Cast { battle: Text, hana: TestClient, ann: TestClient, bo: TestClient, pike: Text }

pub fn gather() -> Cast {
  (hana, _) = invited("Hana", :host)
  battle = hana.send(Server.hosting.open(spring_swap()))
  (ann, bo) = (player("Ann", battle, :red), player("Bo", battle, :blue))
  Cast { battle, hana, ann, bo, pike: invent(bo, battle, "Pike") }
}

pub fn player(name: Str, battle: Str, team: Team) -> TestClient {
  member = joined(name)
  member.send(Server.teams.join(battle, team))
  member
}

// A player who has a character of their own.
pub fn artist(name: Str, battle: Str, team: Team) -> TestClient {
  member = player(name, battle, team)
  _ = invent(member, battle, "{name}'s own")
  member
}

pub fn sheet_for(name: Str) -> Sheet {
  Sheet {
    name,
    hook: "A small, damp knight",
    looks: "Green, with an acorn for a helmet.",
    palette: ["#4a7c3a"],
  }
}

// Returns the character's id.
pub fn invent(owner: TestClient, battle: Str, name: Str) -> Text {
  owner.send(Server.characters.add(battle, sheet_for(name)))
}

pub fn take_out(person: TestClient, character: Str, name: Str) {
  person.send(Server.characters.remove(character, Seen.of(sheet_for(name))))
}

// Returns the drawing's id. Each picture of a character needs a title of its own.
pub fn draw(person: TestClient, character: Str, kind: Kind, title: Str = "one") -> Text {
  person.send(Server.drawings.log(character, kind, "https://gallery.example/{title}", title))
}

// Decides on a drawing as it now stands.
pub fn decide(person: TestClient, battle: Str, id: Str, decision: Decision) {
  piece = person.send(Server.gallery.one(battle, id)).piece
  seen = Seen.of(Standing { id, kind: piece.kind, status: piece.status })
  person.send(Server.decisions.decide(seen, decision, "Because."))
}
