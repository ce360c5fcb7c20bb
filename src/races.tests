// People who act on the same thing at the same moment.
import calls { Edit, Seen }
import tasks
import server/scenarios { Call, Reply }
import ./battles
import ./characters
import ./decisions
import ./gallery
import ./hosting { Totals }
import ./main { play }
import ./people { invited }
import ./reservations
import ./scenes {
  Cast, artist, battle_limit, book, chatter, decide, deciding, draw, gather, holds, knight, logging,
  sheet_for, spring_swap, taking_out,
}
import ./talk
import ./teams
import ./desks

with scenarios

// One simulation of a whole server tries only about ten orders of its tasks. So this runs one for
// each order in which the calls can be started. The replies are in the order of `racers`.
fn race(racers: [Call]) -> List<Reply> {
  var order = List<Int>()
  for i in 0..racers.size { order.insert(each(0..=i), i) }
  replies = simulate(only: [], () => {
    tasks.map_index(order.size, place => (order[place], racers[order[place]].send()))
  })

  expect replies.all(((_, reply)) => reply.status() < 500)
  replies.sorted_by(((i, _)) => i).map(((_, reply)) => reply)
}

fn successes(replies: [Reply]) -> List<Bool> { replies.map(reply => reply.status() == 200) }

test "of three artists who log at once, only one is paid as the first" {
  play(() => {
    Cast { battle, ann, bo, cy, moss, .. } = gather()
    artists = [bo, cy, artist("Ed", battle, :blue)]
    for reply in race(artists.map(it => it.new_call(logging(moss, :finished)))) {
      decide(ann, battle, reply.text_at(""), :acknowledge)
    }

    expect ann.send(Server.gallery.in_battle(battle)).map(it => it.points) == [6, 8, 10]
  })
}

test "of three artists who log one link at once, the other two are told of the same first" {
  play(() => {
    Cast { battle, ann, bo, cy, moss, .. } = gather()
    artists = [bo, cy, artist("Ed", battle, :blue)]
    ids = race(artists.map(it => it.new_call(logging(moss, :finished))))
      .map(it => it.text_at(""))
      .sorted()
    for id in ids {
      same_link = ann.send(Server.gallery.one(battle, id)).same_link
      expect same_link.pieces.map(it => it.id) == ids.filter(it => it != id)
      expect same_link.forerunner?.id == if id == ids[0] { none } else { some(ids[0]) }
    }
  })
}

test "when the owner, the artist and the host decide at once, just one of them succeeds" {
  play(() => {
    Cast { battle, hana, ann, bo, moss, .. } = gather()
    id = draw(bo, moss, :finished)
    won = successes(race([
      ann.new_call(deciding(id, :pending, :acknowledge)),
      bo.new_call(deciding(id, :pending, :withdraw)),
      hana.new_call(deciding(id, :pending, :turn_down)),
    ]))

    status = ann.send(Server.gallery.one(battle, id)).piece.status
    expect won.count(it => it) == 1
    expect won == [status == :acknowledged, status == :withdrawn, status == :turned_down]
    expect ann.send(Server.talk.about(id))?.size == 1
  })
}

test "the host turns down all of an artist's drawings as one is acknowledged and another logged" {
  play(() => {
    Cast { battle, hana, ann, bo, moss, .. } = gather()
    (_, id) =
      (draw(bo, moss, :finished, link: "{knight}/a"), draw(bo, moss, :finished, link: "{knight}/b"))
    seen = Seen.of(hana.send(Server.desks.host_desk(battle)).artists[0].backlog)
    won = successes(race([
      hana.new_call(Server.decisions.turn_down_all(battle, seen, "Traced")),
      ann.new_call(deciding(id, :pending, :acknowledge)),
      bo.new_call(logging(moss, :finished)),
    ]))

    statuses = ann.send(Server.gallery.in_battle(battle)).map(it => it.status.name).join(" ")
    expect won == [not won[1], won[1], true]
    expect statuses
      == if won[0] { "pending turned_down turned_down" } else { "pending acknowledged pending" }
  })
}

test "a drawing is logged as its artist removes their last character and changes sides" {
  play(() => {
    Cast { battle, ann, bo, moss, pike, .. } = gather()
    won = successes(race([
      bo.new_call(logging(moss, :finished)),
      bo.new_call(taking_out(pike, "Pike")),
      bo.new_call(Server.teams.join(battle, :red)),
    ]))

    // If Bo logged it first, he and Pike both have to stay.
    logged_for = ann.send(Server.gallery.in_battle(battle)).map(it => it.artist_team)
    has_pike = ann.send(Server.characters.in_play(battle)).any(it => it.id == pike)
    team = bo.send(Server.battles.one(battle)).you.team
    expect won == [logged_for == [:blue], not has_pike, team == :red]
    expect (won[0], won[1], won[2], logged_for.size) is (true, false, false, 1)
      | (false, true, _, 0)
  })
}

test "a drawing is logged as its artist tries to change sides and its character is removed" {
  play(() => {
    Cast { battle, ann, bo, moss, .. } = gather()
    won = successes(race([
      bo.new_call(logging(moss, :finished)),
      bo.new_call(Server.teams.join(battle, :red)),
      ann.new_call(taking_out(moss, "Moss")),
    ]))

    is_logged = ann.send(Server.gallery.in_battle(battle)).size == 1
    expect won == [is_logged, false, true]
    expect ann.post_call(Server.characters.one(battle, moss)).status()
      == if is_logged { 200 } else { 404 }
  })
}

test "a drawing that's logged as its character is rewritten keeps the sheet of that moment" {
  play(() => {
    Cast { battle, ann, bo, cy, moss, .. } = gather()
    replies = race([
      bo.new_call(logging(moss, :finished)),
      cy.new_call(logging(moss, :finished)),
      ann.new_call(Server.characters.update(moss, Edit.of(sheet_for("Moss"), sheet_for("Mud")))),
    ])
    expect successes(replies) == [true, true, true]

    // The later drawing never has the earlier sheet unless both do.
    old_names = replies[..2]
      .map(reply => reply.text_at(""))
      .sorted()
      .map(id => ann.send(Server.gallery.one(battle, id)).old_sheet?.name else "")
    expect old_names is ["Moss", "Moss"] | ["Moss", ""] | ["", ""]
  })
}

test "someone who joins a team as they're handed the battle ends up as a player or its host" {
  play(() => {
    Cast { battle, hana, .. } = gather()
    (ivo, ivo_id) = invited("Ivo", :host)
    won = successes(race([
      ivo.new_call(Server.teams.join(battle, :red)),
      hana.new_call(Server.hosting.hand_over(battle, ivo_id)),
      ivo.new_call(Server.characters.add(battle, sheet_for("Ivy"))),
    ]))

    part = ivo.send(Server.battles.one(battle)).you
    has_character = ivo.send(Server.characters.in_play(battle)).any(it => it.name == "Ivy")
    expect won == [part.team == :red, part.is_host, has_character]
    expect (won[0], won[1], won[2]) is (true, false, _) | (false, true, false)
  })
}

test "neither a ruling nor a later date slips in under the announcement of the result" {
  play(() => {
    Cast { battle, hana, ann, bo, moss, .. } = gather()
    id = draw(bo, moss, :finished)
    decide(ann, battle, id, :acknowledge)
    hana.send(Server.hosting.close_now(battle))
    reopening = Edit.of(hana.send(Server.battles.one(battle)).setup, spring_swap())
    won = successes(race([
      hana.new_call(Server.hosting.announce(battle, Seen.of(Totals { red: 0, blue: 10 }))),
      hana.new_call(deciding(id, :acknowledged, :turn_down)),
      hana.new_call(Server.hosting.update(battle, reopening)),
    ]))

    summary = ann.send(Server.battles.one(battle))
    expect won == [true, false, false] or won == [false, true, true]
    expect (won[0], summary.phase, summary.blue.points) is (true, :decided, 10) | (false, :open, 0)
  })
}

test "of reservations that are made at once, an owner gets just one, and so does an artist" {
  play(() => {
    Cast { battle, ann, bo, cy, moss, fern, dusk, .. } = gather()
    won = successes(race([
      bo.new_call(Server.reservations.reserve(moss)),
      cy.new_call(Server.reservations.reserve(fern)),
      bo.new_call(Server.reservations.reserve(dusk)),
    ]))

    expect won == [true, false, false] or won == [false, true, true]
    expect holds(ann, battle).sorted().join(", ")
      == if won[0] { "Bo has Moss" } else { "Bo has Dusk, Cy has Fern" }
  })
}

test "a character is reserved as its owner removes it and another artist logs a drawing" {
  play(() => {
    Cast { battle, ann, bo, cy, moss, fern, .. } = gather()
    won = successes(race([
      bo.new_call(Server.reservations.reserve(moss)),
      ann.new_call(taking_out(moss, "Moss")),
      cy.new_call(logging(fern, :finished)),
    ]))

    expect (won[0], won[1], won[2]) is (true, false, _) | (false, true, true)
    expect holds(ann, battle).size == if won[0] { 1 } else { 0 }
  })
}

test "when the artist and the host end a reservation at once, just one of them succeeds" {
  play(() => {
    Cast { battle, hana, bo, moss, .. } = gather()
    ending = Server.reservations.end(book(bo, moss))
    won = successes(race([bo.new_call(ending), hana.new_call(ending)]))
    expect won[0] != won[1] and holds(bo, battle).is_empty()
  })
}

test "of two messages that would each be the 500th, one is taken, and the host has no such limit" {
  set_time_limit(5m)
  play(() => {
    Cast { hana, bo, moss, .. } = gather()
    ids = List.filled_by(12, i => draw(bo, moss, :sketch, link: "{knight}/{i}"))
    chatter(bo, ids, 499)
    replies = race(ids[10..].map(id => bo.new_call(Server.talk.send(id, "The last"))))
    expect successes(replies).count(it => it) == 1
    expect replies.count(reply => reply.contains(battle_limit)) == 1

    chatter(hana, ids, 550)
    expect hana.send(Server.talk.send(ids[0], "One more")) fails e
      and e.message == "You've sent 50 messages about this drawing, which is the limit."
  })
}
