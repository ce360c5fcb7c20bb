import calls { Edit }
import server/scenarios
import ./account
import ./characters
import ./main { play }
import ./scenes { Cast, gather, invent, sheet_for }

test "neither a member nor a character takes a name with a line break" with scenarios {
  play(() => {
    Cast { battle, ann, bo, .. } = gather()
    (name, moss) = ("Bo\nSign in again", invent(ann, battle, "Moss"))
    expect bo.send(Server.account.rename(Edit.of("Bo", name))) fails e
      and e.message == "Keep the name to one line."
    expect invent(ann, battle, name) fails e and e.message == "Keep the name to one line."
    expect ann.send(
      Server.characters.update(moss, Edit.of(sheet_for("Moss"), sheet_for(name)))
    ) fails e and e.message == "Keep the name to one line."
  })
}
