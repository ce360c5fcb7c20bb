import calls { ExportCall }
import tasks
import server/scenarios
import ./account { signed_in }
import ./main { play }
import ./scenes { Cast, draw, gather, invent, player }

with scenarios

// A decision on a finished piece that was last seen with this status.
fn deciding(id: Str, status: Status, decision: Decision) -> ExportCall<()> {
  Server.decisions.decide(Seen.of(Standing { id, kind: :finished, status }), decision)
}

test "neither the artist, nor a teammate, nor an admin can acknowledge a drawing" {
  play(() => {
    Cast { battle, hana, ann, bo } = gather()
    id = draw(bo, invent(ann, battle, "Moss"), :finished)
    for outsider in [bo, player("Di", battle, :red), signed_in("admin")] {
      expect outsider.send(deciding(id, :pending, :acknowledge)) fails e
        and e.message == "Only the character's owner or the host can acknowledge a drawing."
    }

    (if each(true, false) { ann } else { hana }).send(deciding(id, :pending, :acknowledge))
  })
}

test "an owner can't turn a drawing down, or go back on acknowledging it" {
  play(() => {
    Cast { battle, hana, ann, bo } = gather()
    id = draw(bo, invent(ann, battle, "Moss"), :finished)
    expect ann.send(deciding(id, :pending, :turn_down)) fails e and e.kind is :forbidden
    ann.send(deciding(id, :pending, :acknowledge))
    expect ann.send(deciding(id, :acknowledged, :dispute)) fails e
      and e.message == "It's already been acknowledged."
    hana.send(deciding(id, :acknowledged, :turn_down))
  })
}

test "the host can't acknowledge a drawing without having seen that it's disputed" {
  play(() => {
    Cast { battle, hana, ann, bo } = gather()
    id = draw(bo, invent(ann, battle, "Moss"), :finished)
    ann.send(deciding(id, :pending, :dispute))
    expect hana.send(deciding(id, :pending, :acknowledge)) fails e and e.code == "changed_elsewhere"
    hana.send(deciding(id, :disputed, :acknowledge))
  })
}

test "when the owner, the artist and the host decide at once, just one of them succeeds" {
  play(() => {
    Cast { battle, hana, ann, bo } = gather()
    id = draw(bo, invent(ann, battle, "Moss"), :finished)
    racers = [(ann, Decision.acknowledge), (bo, Decision.withdraw), (hana, Decision.turn_down)]
    simulate(only: [], () => {
      replies = tasks.map_index(3, i => racers[i].0.post_call(deciding(id, :pending, racers[i].1)))
      expect replies.count(reply => reply.status() == 200) == 1
    })
  })
}
