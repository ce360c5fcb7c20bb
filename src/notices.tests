import calls { Seen }
import test_tabs
import server/scenarios { Checkpoint, checkpoint, last_as_reply, wait }
import ./battles
import ./decisions
import ./desks
import ./hosting
import ./main { play }
import ./names { line_breaks }
import ./people { invited }
import ./profiles
import ./reservations
import ./scenes { Cast, book, decide, draw, gather, invent, take_out }
import ./state { bos_sketch, sample }
import ./talk
import ./teams

with scenarios

// How many emails Ann, Bo and Hana have each been sent.
fn mail_counts(since: Checkpoint) -> List<Int> {
  wait(1m)
  ["Ann", "Bo", "hana"].map(name => Int(since.outgoing_calls("MAIL {name}@example.com").size))
}

test "the owner hears of a drawing, the host of a dispute, and the artist of both it and the ruling" {
  play(() => {
    Cast { battle, hana, ann, bo, moss, .. } = gather()
    since = checkpoint()
    id = draw(bo, moss, :finished)
    expect mail_counts(since) == [1, 0, 0]
    expect last_as_reply(since.outgoing_calls("MAIL Ann@example.com")).body.lines()[..2]
      == ["Moss, by Bo", "https://app.example/battles/{battle}/drawings/{id}"]

    decide(ann, battle, id, :dispute)
    expect mail_counts(since) == [1, 1, 1]
    decide(hana, battle, id, :reclassify)
    expect mail_counts(since) == [1, 2, 1]
  })
}

fn subjects(since: Checkpoint, name: Str) -> List<Text> {
  wait(1m)
  since.outgoing_calls("MAIL {name}@example.com").map(it => it.header("subject"))
}

test "each email's subject says what has happened" {
  play(() => {
    Cast { battle, hana, ann, bo, moss, dusk, .. } = gather()
    since = checkpoint()
    id = draw(bo, moss, :finished)
    expect subjects(since, "Ann") == ["Someone has drawn your character"]
    decide(ann, battle, id, :dispute)
    expect subjects(since, "hana") == ["A drawing has been disputed"]

    backlog = hana.send(Server.desks.host_desk(battle)).artists[0].backlog
    hana.send(Server.decisions.turn_down_all(battle, Seen.of(backlog), "Traced"))
    decide(hana, battle, id, :acknowledge)
    hana.send(Server.reservations.end(book(bo, moss)))
    _ = book(bo, dusk)
    take_out(hana, dusk, "Dusk")
    expect subjects(since, "Bo") == [
      "A drawing has been disputed",
      "The host has turned down your unsettled drawings",
      "The host has ruled on your drawing",
      "The host has ended your reservation",
      "The host has removed the character that you reserved",
    ]
  })
}

test "someone who turns email off gets none" with test_tabs {
  play(() => {
    Cast { ann, bo, moss, .. } = gather()
    ann.open_tab("/account").click("Email me about drawings")
    since = checkpoint()
    _ = draw(bo, moss, :finished)
    expect mail_counts(since) == [0, 0, 0]
  })
}

test "no email and no log has the text of a message" {
  play(() => {
    Cast { battle, hana, ann, di, bo, .. } = gather()
    since = checkpoint()
    id = draw(bo, invent(ann, battle, "Mossbeard"), :finished)
    decide(ann, battle, id, :dispute)
    bo.send(Server.talk.send(id, "He is slouching"))
    expect di.send(Server.talk.send(id, "He is slouching")) fails e and e.kind is :forbidden
    decide(hana, battle, id, :turn_down)
    wait(1m)

    expect since.places_reached("Mossbeard").size == 3
    for text in ["Because.", "He is slouching"] { expect since.places_reached(text).is_empty() }
  })
}

test "a disabled member gets no email, but keeps their points, and can still be drawn for" {
  play(() => {
    Cast { battle, hana, bo, pike, .. } = gather()
    (ed, ed_id) = invited("Ed")
    ed.send(Server.teams.join(battle, :red))
    ivy = invent(ed, battle, "Ivy")
    decide(bo, battle, draw(ed, pike, :sketch), :acknowledge)
    is_disabled = each(false, true)
    if is_disabled { hana.send(Server.people.set_disabled(ed_id, true)) }

    since = checkpoint()
    decide(hana, battle, draw(bo, ivy, :finished), :acknowledge)
    wait(1m)
    expect since.outgoing_calls("MAIL ed@example.com").size == if is_disabled { 0 } else { 1 }
    summary = bo.send(Server.battles.one(battle))
    expect summary.red.points == 5 and summary.blue.points == 10
  })
}

test "a notice shows each line break in a saved name as one space" {
  (first, second) = (each(line_breaks), each(line_breaks))
  var db = sample()
  db.names.put("bo", "Bo{first}Sign in{second}{second}again")
  _ = db.characters.update("moss", it => { it.sheet.name = "Sir{second}Moss" })
  expect describe(db, bos_sketch()) == "Sir Moss, by Bo Sign in  again"
}

test "an artist gets one email if the host ends their reservation or removes its character" {
  play(() => {
    Cast { battle, hana, bo, moss, .. } = gather()
    (is_removal, wants_mail) = (each(true, false), each(true, false))
    bo.send(Server.profiles.set_wants_mail(wants_mail))
    (id, since) = (book(bo, moss), checkpoint())
    if is_removal { take_out(hana, moss, "Moss") } else { hana.send(Server.reservations.end(id)) }
    expect hana.send(Server.reservations.end(id)) fails e and e.kind is :not_found
    expect mail_counts(since) == [0, if wants_mail { 1 } else { 0 }, 0]
    if wants_mail {
      expect last_as_reply(since.outgoing_calls("MAIL Bo@example.com")).body.lines()[..2]
        == ["Your reservation of Moss has ended.", "https://app.example/battles/{battle}/studio"]
    }
  })
}

test "nobody is emailed when a reservation ends in any other way" {
  play(() => {
    Cast { battle, hana, bo, moss, pike, .. } = gather()
    (id, since) = (book(bo, moss), checkpoint())
    match each("given up", "no character", "closed", "run out") {
      "given up" => bo.send(Server.reservations.end(id))
      "no character" => take_out(hana, pike, "Pike")
      "closed" => hana.send(Server.hosting.close_now(battle))
      else => wait(72h)
    }

    take_out(hana, moss, "Moss")
    expect mail_counts(since) == [0, 0, 0]
  })
}
