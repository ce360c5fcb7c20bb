import tasks
import server/scenarios { wait }
import ./account { joined }
import ./main { play }
import ./scenes { Cast, gather, invent, sheet_for }
import ./teams

with scenarios

test "only someone on a team adds a character, and only its owner edits it" {
  play(() => {
    Cast { battle, hana, ann, bo } = gather()
    (moss, sheet) = (invent(ann, battle, "Moss"), sheet_for("Moss"))
    expect invent(joined("Cy"), battle, "Fern") fails e and e.message == "Join a team first."

    renaming = Server.characters.update(moss, Edit.of(sheet, sheet_for("Mud")))
    expect bo.send(renaming) fails e and e.message == "That isn't your character."
    expect hana.send(renaming) fails e and e.kind is :forbidden
    expect bo.send(Server.characters.remove(moss, Seen.of(sheet))) fails e and e.kind is :forbidden
    expect ann.send(renaming).name == "Mud"
  })
}

test "the host can remove a character, but not one that has changed since they read it" {
  play(() => {
    Cast { battle, hana, ann, .. } = gather()
    moss = invent(ann, battle, "Moss")
    expect hana.send(Server.characters.remove(moss, Seen.of(sheet_for("Mud")))) fails e
      and e.code == "changed_elsewhere"
    hana.send(Server.characters.remove(moss, Seen.of(sheet_for("Moss"))))
    expect ann.send(Server.characters.one(moss)) fails e and e.kind is :not_found
  })
}

test "of seven characters that are sent at once, five are added" {
  play(() => {
    Cast { battle, ann, .. } = gather()
    replies =
      tasks.map_index(7, i => ann.post_call(Server.characters.add(battle, sheet_for("{i}"))))
    expect replies.count(reply => reply.contains("You already have five characters")) == 2
    expect ann.send(Server.characters.in_play(battle)).size == 5
  })
}

test "someone who has a character stays on their team" {
  play(() => {
    Cast { battle, ann, .. } = gather()
    moss = invent(ann, battle, "Moss")
    ann.send(Server.teams.join(battle, :red))
    expect ann.send(Server.teams.join(battle, :blue)) fails e
      and e.message.contains("team is settled")
    expect ann.send(Server.teams.leave(battle)) fails e and e.kind is :forbidden
    ann.send(Server.characters.remove(moss, Seen.of(sheet_for("Moss"))))
    ann.send(Server.teams.join(battle, :blue))
  })
}

test "no character is written once the battle has closed" {
  play(() => {
    Cast { battle, ann, .. } = gather()
    moss = invent(ann, battle, "Moss")
    wait(48h)
    expect invent(ann, battle, "Fern") fails e and e.message == "This battle has closed."
    expect ann.send(
      Server.characters.update(moss, Edit.of(sheet_for("Moss"), sheet_for("Mud")))
    ) fails e and e.message == "This battle has closed."
  })
}
