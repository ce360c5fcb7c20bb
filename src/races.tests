// People who act on the same thing at the same moment.
import calls { ExportCall, Seen }
import tasks
import server/scenarios { Call, Reply }
import ../share/artwork { Decision, Status }
import ./account { signed_in }
import ./battles
import ./characters
import ./decisions { Standing }
import ./drawings
import ./gallery
import ./hosting { Totals }
import ./main { play }
import ./people { invited }
import ./scenes { Cast, decide, draw, gather, invent, player, sheet_for }
import ./talk
import ./teams

with scenarios

// One simulation of a whole server tries only about ten orders of its tasks. So this runs one for
// each order in which the calls can be started. The replies are in the order of `racers`.
fn race(racers: [Call]) -> List<Reply> {
  var order = List<Int>()
  for i in 0..racers.size { order.insert(each(0..=i), i) }
  replies = simulate(only: [], () => {
    tasks.map_index(order.size, place => (order[place], racers[order[place]].send()))
  })

  expect replies.all(((_, reply)) => reply.status() < 500)
  replies.sorted_by(((i, _)) => i).map(((_, reply)) => reply)
}

fn successes(replies: [Reply]) -> List<Bool> { replies.map(reply => reply.status() == 200) }

fn logging(character: Str) -> ExportCall<Text> {
  Server.drawings.log(character, :finished, "https://gallery.example/one", "")
}

fn deciding(id: Str, status: Status, decision: Decision) -> ExportCall<()> {
  Server.decisions.decide(Seen.of(Standing { id, kind: :finished, status }), decision, "Because.")
}

test "of three artists who log at once, only one is paid as the first" {
  play(() => {
    Cast { battle, ann, bo, .. } = gather()
    moss = invent(ann, battle, "Moss")
    artists = [bo, player("Cy", battle, :blue), player("Ed", battle, :blue)]
    for reply in race(artists.map(artist => artist.new_call(logging(moss)))) {
      decide(ann, reply.text_at(""), :acknowledge)
    }

    expect ann.send(Server.gallery.in_battle(battle)).map(it => it.points) == [6, 8, 10]
  })
}

test "when the owner, the artist and the host decide at once, just one of them succeeds" {
  play(() => {
    Cast { battle, hana, ann, bo } = gather()
    id = draw(bo, invent(ann, battle, "Moss"), :finished)
    won = successes(race([
      ann.new_call(deciding(id, :pending, :acknowledge)),
      bo.new_call(deciding(id, :pending, :withdraw)),
      hana.new_call(deciding(id, :pending, :turn_down)),
    ]))

    status = ann.send(Server.gallery.one(id)).piece.status
    expect won.count(it => it) == 1
    expect won == [status == :acknowledged, status == :withdrawn, status == :turned_down]
    expect ann.send(Server.talk.about(id))?.size == 1
  })
}

test "a drawing is logged as its artist changes sides and its character is removed" {
  play(() => {
    Cast { battle, ann, bo, .. } = gather()
    moss = invent(ann, battle, "Moss")
    won = successes(race([
      bo.new_call(logging(moss)),
      bo.new_call(Server.teams.join(battle, :red)),
      ann.new_call(Server.characters.remove(moss, Seen.of(sheet_for("Moss")))),
    ]))

    // If Bo changed sides first, it's a gift. If he logged it first, he has to stay.
    logged_for = ann.send(Server.gallery.in_battle(battle)).map(it => it.artist_team)
    is_logged = logged_for.size == 1
    expect won == [is_logged, not logged_for.has(:blue), true]
    expect ann.post_call(Server.characters.one(moss)).status() == if is_logged { 200 } else { 404 }
  })
}

test "someone who joins a team as they're handed the battle ends up as a player or its host" {
  play(() => {
    Cast { battle, hana, .. } = gather()
    (ivo, ivo_id) = invited("Ivo", :host)
    won = successes(race([
      ivo.new_call(Server.teams.join(battle, :red)),
      hana.new_call(Server.hosting.hand_over(battle, ivo_id)),
    ]))

    part = ivo.send(Server.battles.one(battle)).you
    expect won[0] != won[1] and won == [part.team == :red, part.is_host]
  })
}

test "a ruling can't slip in under the announcement of the result" {
  play(() => {
    Cast { battle, hana, ann, bo } = gather()
    id = draw(bo, invent(ann, battle, "Moss"), :finished)
    decide(ann, id, :acknowledge)
    hana.send(Server.hosting.close_now(battle))
    won = successes(race([
      hana.new_call(Server.hosting.announce(battle, Seen.of(Totals { red: 0, blue: 10 }))),
      hana.new_call(deciding(id, :acknowledged, :turn_down)),
    ]))

    summary = ann.send(Server.battles.one(battle))
    expect (won[0], won[1], summary.phase, summary.blue.points) is (true, false, :decided, 10)
      | (false, true, :closed, 0)
  })
}
