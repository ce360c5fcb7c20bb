import calls { Seen }
import server/scenarios { wait }
import ./account { joined }
import ./characters
import ./main { play }
import ./scenes { Cast, draw, gather, invent, sheet_for }
import ./teams

with scenarios

test "only another player logs a drawing, once, and before the battle closes" {
  play(() => {
    Cast { battle, hana, ann, bo } = gather()
    moss = invent(ann, battle, "Moss")
    expect draw(ann, moss, :sketch) fails e
      and e.message == "You can't log a drawing of your own character."
    expect draw(hana, moss, :sketch) fails e and e.kind is :forbidden
    expect draw(joined("Cy"), moss, :sketch) fails e and e.message == "Join a team first."

    _ = draw(bo, moss, :sketch)
    expect draw(bo, moss, :finished) fails e and e.message.contains("already logged that link")
    expect bo.send(Server.teams.join(battle, :red)) fails e
      and e.message.contains("team is settled")
    wait(48h)
    expect draw(bo, moss, :sketch, title: "late") fails e and e.message == "This battle has closed."
  })
}

test "a character that has been drawn is retired, which makes room for another" {
  play(() => {
    Cast { battle, ann, bo, .. } = gather()
    moss = invent(ann, battle, "Moss")
    for i in 0..4 { _ = invent(ann, battle, "{i}") }
    _ = draw(bo, moss, :sketch)
    ann.send(Server.characters.remove(moss, Seen.of(sheet_for("Moss"))))

    expect bo.send(Server.characters.one(moss)).is_retired
    expect bo.send(Server.characters.in_play(battle)).size == 4
    expect draw(bo, moss, :sketch, title: "two") fails e
      and e.message == "That character is no longer in play."
    _ = invent(ann, battle, "Fern")
  })
}
