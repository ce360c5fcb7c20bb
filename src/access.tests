import calls { Edit, Seen }
import server/access_test { Customer }
import server/scenarios { Reply, TestClient, anonymous }
import server/two_worlds
import ../share/artwork { Kind }
import ./account { joined, signed_in }
import ./characters
import ./decisions { Standing }
import ./desks
import ./hosting
import ./main { play }
import ./people { invited }
import ./scenes {
  Cast, book, decide, draw, gather, invent, knight, logging, open_battle, rewrite, sheet_for,
}
import ./talk
import ./teams
import ./gallery
import ./scoreboard
import ./profiles

// This fails if a user can see or change what's another's, or use what's only for staff. It finds
// each export by itself, so whatever the app means to share is listed here.
test "each route keeps users apart" with scenarios {
  set_time_limit(5m)
  access_test.run(play, set_up_users, [
    :shared("/_calls/account/join"),
    :shared("/_calls/reset/*"),
    :shared("/_calls/battles/* /_calls/gallery/* /_calls/scoreboard/*"),
    :shared_input("/_calls/teams/* /_calls/desks/studio /_calls/reservations/own", "battle_id"),
    :shared("/_calls/characters/in_play /_calls/characters/one /_calls/profiles/of_player"),
    :shared_input("/_calls/characters/add", "battle_id"),
    :shared_input("/_calls/drawings/log /_calls/reservations/reserve", "character_id"),
    :shared("/_calls/reservations/standing"),
    :shared_input("/_calls/talk/about", "drawing_id"),
  ])
}

// The test above lets a `:shared` route send anything. This one plays a scene twice, changing only
// a secret, and fails if any route then sends an outsider something different.
test "only staff can tell what a member's email address is" with scenarios {
  set_time_limit(5m)
  two_worlds.run(play, worlds => {
    Cast { battle, di, dusk, .. } = gather()
    prepare_to_pry(di, battle, dusk)
    admin = signed_in("admin")
    _ = worlds.secretly_either(
      owner: admin,
      outsiders: [di, anonymous()],
      () => admin.post_call(Server.people.invite("Flo", "flo@example.com", :member)),
      () => admin.post_call(Server.people.invite("Flo", "fay@example.com", :member)),
    )
  })
}

test "another player can't tell that anything was said about a drawing" with scenarios {
  set_time_limit(5m)
  two_worlds.run(play, worlds => {
    Cast { battle, ann, di, bo, moss, dusk, .. } = gather()
    prepare_to_pry(di, battle, dusk)
    id = draw(bo, moss, :sketch)
    _ = worlds.secretly(
      owner: ann,
      outsiders: [di, anonymous()],
      () => ann.post_call(Server.talk.send(id, "Is it traced?")),
    )
    look_for([di, anonymous()], battle, moss, id)
  })
}

test "another player can't tell what a withdrawn drawing linked to" with scenarios {
  set_time_limit(5m)
  two_worlds.run(play, worlds => {
    Cast { battle, di, bo, moss, dusk, .. } = gather()
    prepare_to_pry(di, battle, dusk)
    logged = worlds.secretly_either(
      owner: bo,
      outsiders: [di],
      () => post_withdrawn(bo, moss, "first-try"),
      () => post_withdrawn(bo, moss, "other-try"),
    )
    look_for([di], battle, moss, logged.text_at(""))
  })
}

test "another player can't tell that a hidden drawing was the first with a link" with scenarios {
  set_time_limit(5m)
  two_worlds.run(play, worlds => {
    Cast { battle, hana, di, bo, cy, moss, fern, dusk, .. } = gather()
    prepare_to_pry(di, battle, dusk)
    _ = worlds.secretly_either(
      owner: bo,
      outsiders: [di],
      () => post_both_hidden(bo, hana, moss, "knight"),
      () => post_both_hidden(bo, hana, moss, "dragon"),
    )

    for heron in [cy, bo] {
      id = draw(heron, fern, :sketch, link: "https://knight.example/")
      look_for([di], battle, fern, id)
    }
  })
}

test "neither a player nor the last host can tell what was turned down, or why" with scenarios {
  set_time_limit(5m)
  two_worlds.run(play, worlds => {
    Cast { battle, hana, di, bo, moss, dusk, .. } = gather()
    prepare_to_pry(di, battle, dusk)
    (ivo, ivo_id) = invited("Ivo", :host)
    hana.send(Server.hosting.hand_over(battle, ivo_id))
    logged = worlds.secretly_either(
      owner: bo,
      outsiders: [di, hana],
      () => post_turned_down(bo, ivo, moss, :sketch, "spam"),
      () => post_turned_down(bo, ivo, moss, :finished, "traced"),
    )
    look_for([di, hana], battle, moss, logged.text_at(""))
  })
}

test "another player can't tell what a drawn character's sheet used to say" with scenarios {
  set_time_limit(5m)
  two_worlds.run(play, worlds => {
    Cast { battle, ann, di, bo, moss, dusk, .. } = gather()
    prepare_to_pry(di, battle, dusk)
    logged = worlds.secretly_either(
      owner: bo,
      outsiders: [di],
      () => post_drawn_as(ann, bo, moss, "Knight"),
      () => post_drawn_as(ann, bo, moss, "Moss"),
    )
    look_for([di], battle, moss, logged.text_at(""))
  })
}

// Moss has this name only while he's drawn.
fn post_drawn_as(owner: TestClient, artist: TestClient, moss: Str, name: Str) -> Reply {
  _ = owner.send(Server.characters.update(moss, Edit.of(sheet_for("Moss"), sheet_for(name))))
  reply = artist.post_call(logging(moss, :sketch))
  _ = owner.send(Server.characters.update(moss, Edit.of(sheet_for(name), sheet_for("Moss"))))
  reply
}

// These take two ids that have to agree, which makes too many pairs for two_worlds to try.
fn look_for(outsiders: [TestClient], battle: Str, character: Str, id: Str) {
  players = outsiders[0].send(Server.scoreboard.of_battle(battle)).ranking
  for outsider in outsiders {
    _ = outsider.post_call(Server.gallery.one(battle, id))
    _ = outsider.post_call(Server.characters.one(battle, character))
    for it in players {
      _ = outsider.post_call(Server.profiles.of_player(battle, it.id))
    }
  }
}

// Returns the reply that has the drawing's id, so that the outsiders can ask for it.
fn post_turned_down(
  artist: TestClient,
  host: TestClient,
  character: Str,
  kind: Kind,
  word: Str,
) -> Reply {
  reply = artist.post_call(logging(character, kind, link: "https://{word}.example/", caption: word))
  seen = Seen.of(Standing { id: reply.text_at(""), kind, status: :pending })
  host.send(Server.decisions.decide(seen, :turn_down, "It's {word}."))
  reply
}

fn post_withdrawn(artist: TestClient, character: Str, word: Str) -> Reply {
  reply =
    artist.post_call(logging(character, :sketch, link: "https://{word}.example/", caption: word))
  seen = Seen.of(Standing { id: reply.text_at(""), kind: :sketch, status: :pending })
  artist.send(Server.decisions.decide(seen, :withdraw, ""))
  reply
}

fn post_both_hidden(artist: TestClient, host: TestClient, character: Str, word: Str) -> Reply {
  _ = post_withdrawn(artist, character, word)
  post_turned_down(artist, host, character, :sketch, word)
}

// Makes the call that two_worlds can't make up by itself.
fn prepare_to_pry(onlooker: TestClient, battle: Str, own_character: Str) {
  rewrite(onlooker, battle, own_character, "Gray.")
}

// List what a lower role may use after `except`, so that a route that's added later is refused too.
const only_for_admins = """
  /_calls/people/* except /_calls/people/list /_calls/people/invite /_calls/people/withdraw
  /_calls/people/set_disabled
  """

// This is called for each of two users, on one server. If the test can't make an export work, it
// prints a line to add here, and a release waits for that.
fn set_up_users(name: Str) -> Customer {
  (user, signed_out, admin) = (joined(name), joined("old-{name}"), signed_in("admin"))
  expect signed_out.post("/_calls/sign_out", "").status() == 204
  ((clerk, _), (leaver, leaver_id)) =
    (invited("clerk-{name}", :host), invited("left-{name}", :host))
  admin.send(Server.people.invite("Newcomer", "new-{name}@example.com", :member))
  rival = joined("rival-{name}")
  play_a_battle(name, clerk, user, rival)
  Customer {
    people: [user, rival],
    staff: [copy admin, copy clerk],  // They may see every user's data.
    staff_only: [
      "/_calls/people/*", "/_calls/hosting/*", "/_calls/desks/host_desk",
      "/_calls/decisions/turn_down_all",
    ],
    refused: [(signed_out, "/_calls/account/my_name"), (clerk, only_for_admins)],
    leavers: [(leaver, admin.new_call(Server.people.set_disabled(leaver_id, true)))],
  }
}

// The tests make up their calls from these.
fn play_a_battle(name: Str, host: TestClient, owner: TestClient, artist: TestClient) {
  battle = open_battle(host, foxes: [owner], herons: [artist])
  moss = invent(owner, battle, "Moss of {name}")
  _ = owner.send(
    Server.characters.update(moss, Edit.of(sheet_for("Moss of {name}"), sheet_for("Sir {name}")))
  )
  ruled_on = draw(
    owner,
    invent(artist, battle, "Pike of {name}"),
    :finished,
    link: "{knight}/{name}",
    caption: name,
  )
  decide(host, battle, ruled_on, :turn_down)
  decide(host, battle, ruled_on, :reclassify)
  id = draw(artist, moss, :sketch, link: "{knight}/{name}", caption: name)
  seen = Seen.of(Standing { id, kind: :sketch, status: :pending })
  owner.send(Server.decisions.decide(seen, :dispute, "That's a toad, says {name}."))
  reed = invent(artist, battle, "Reed of {name}")
  decide(owner, battle, draw(owner, reed, :sketch), :withdraw)
  _ = draw(owner, reed, :sketch, link: "{knight}/spam-{name}", caption: "spam-{name}")

  // Each try of drawings/log first has `artist` add another character, so they need room for five.
  for card in artist.send(Server.desks.studio(battle)).characters {
    host.send(Server.characters.remove(card.id, Seen.of(sheet_for(card.name))))
  }

  spare_battle = open_battle(host, herons: [owner])
  owner.send(Server.teams.leave(spare_battle))
  host.send(Server.hosting.close_now(spare_battle))

  // These work only once, so the test needs them to come last.
  backlog = host.send(Server.desks.host_desk(battle)).artists[0].backlog
  host.send(Server.hosting.announce(spare_battle, Seen.of(hosting.Totals { red: 0, blue: 0 })))
  host.send(Server.decisions.turn_down_all(battle, Seen.of(backlog), "That's spam, says {name}."))
  third_battle = open_battle(host, foxes: [owner], herons: [artist])
  _ = invent(owner, third_battle, "Fern of {name}")
  _ = book(owner, invent(artist, third_battle, "Wren of {name}"))
}
