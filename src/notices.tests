import test_tabs
import server/scenarios { Checkpoint, checkpoint, last_as_reply, wait }
import ./main { play }
import ./scenes { Cast, decide, draw, gather, invent }

with scenarios

// How many emails Ann, Bo and Hana have each been sent.
fn mail_counts(since: Checkpoint) -> List<Int> {
  wait(1m)
  ["Ann", "Bo", "hana"].map(name => Int(since.outgoing_calls("MAIL {name}@example.com").size))
}

test "the owner hears of a drawing, the host of a dispute, and the artist of both it and the ruling" {
  play(() => {
    Cast { battle, hana, ann, bo } = gather()
    since = checkpoint()
    id = draw(bo, invent(ann, battle, "Moss"), :finished)
    expect mail_counts(since) == [1, 0, 0]
    expect last_as_reply(since.outgoing_calls("MAIL Ann@example.com")).body.lines()[..2]
      == ["Moss, by Bo", "https://app.example/battles/{battle}/drawings/{id}"]

    decide(ann, id, :dispute)
    expect mail_counts(since) == [1, 1, 1]
    decide(hana, id, :reclassify)
    expect mail_counts(since) == [1, 2, 1]
  })
}

test "someone who turns email off gets none" with test_tabs {
  play(() => {
    Cast { battle, ann, bo, .. } = gather()
    ann.open_tab("/account").click("Email me about drawings")
    since = checkpoint()
    _ = draw(bo, invent(ann, battle, "Moss"), :finished)
    expect mail_counts(since) == [0, 0, 0]
  })
}
