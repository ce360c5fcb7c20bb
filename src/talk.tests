import calls { Edit }
import tasks
import test_tabs { css }
import server/backend { fake_user }
import server/saved_state
import server/scenarios { becomes_true, kill, start }
import ./account { signed_in }
import ./desks
import ./hosting
import ./main { play }
import ./people { invited }
import ./scenes { Cast, battle_limit, chatter, decide, draw, gather, invent, knight, open_battle }
import ./state { bos_sketch, closing_time, sample }

with scenarios

test "a dispute needs a reason, which the artist and the host can read and answer" with test_tabs {
  play(() => {
    Cast { battle, hana, ann, bo, moss, .. } = gather()
    address = "/battles/{battle}/drawings/{draw(bo, moss, :finished)}"
    owner = ann.open_tab(address)
    owner.click("Dispute it")
    owner.click("Confirm")
    expect owner.is_visible("Say why, so that the artist can answer.")
    owner.type("Why?", "That's a toad.")
    owner.click("Confirm")

    artist = bo.open_tab(address)
    artist.click("Send")
    expect artist.is_visible("Write a message first.")
    artist.type("Your message", "He's slouching.")
    artist.click("Send")
    expect becomes_true(5s, () => owner.is_visible("He's slouching."))
    expect hana.open_tab(address).texts(css(".remark :is(.badge, strong, p)"))
      == ["Owner", "Ann disputed it", "That's a toad.", "Artist", "Bo", "He's slouching."]
  })
}

test "nobody else reads or writes the messages, not even an admin" with test_tabs {
  play(() => {
    Cast { battle, ann, di, bo, moss, .. } = gather()
    id = draw(bo, moss, :finished)
    ann.send(Server.talk.send(id, "Lovely."))
    for outsider in [di, signed_in("admin")] {
      expect not outsider.open_tab("/battles/{battle}/drawings/{id}").is_visible("Messages")
      expect outsider.send(Server.talk.about(id)) is none
      expect outsider.send(Server.talk.send(id, "Hello")) fails e and e.kind is :forbidden
    }
  })
}

test "each person has fifty messages for each drawing, and can still decide after those" {
  set_time_limit(2m)
  play(() => {
    Cast { battle, ann, bo, moss, .. } = gather()
    id = draw(bo, moss, :finished)
    decide(ann, battle, id, :dispute)
    replies = tasks.map_index(52, i => ann.post_call(Server.talk.send(id, "{i}")))
    expect replies.count(reply => reply.status() == 200) == 50
    expect replies.count(reply => reply.contains("You've sent 50 messages about this")) == 2

    bo.send(Server.talk.send(id, "May I answer?"))
    ann.send(Server.talk.send(draw(bo, moss, :sketch, link: "{knight}/two"), "Another!"))
    decide(ann, battle, id, :acknowledge)
    expect bo.send(Server.talk.about(id))?.size == 53
  })
}

test "someone who has sent 500 messages in a battle sends no more there, but can still decide"
    with test_tabs {
  set_time_limit(5m)
  play(() => {
    Cast { battle, hana, ann, bo, moss, pike, .. } = gather()
    ids = List.filled_by(11, i => draw(bo, moss, :sketch, link: "{knight}/{i}"))
    chatter(bo, ids, 500)
    tab = bo.open_tab("/battles/{battle}/drawings/{ids[10]}")
    tab.type("Your message", "One more")
    tab.click("Send")
    expect tab.is_visible(battle_limit) and tab.value("Your message") == "One more"
    tab.close()

    decide(bo, battle, ids[0], :withdraw)
    kill()
    start([])
    expect bo.send(Server.talk.send(ids[10], "Now?")) fails e and e.message == battle_limit
    ann.send(Server.talk.send(ids[10], "I still can."))

    anns = draw(ann, pike, :sketch)
    expect bo.send(Server.talk.send(anns, "Hm.")) fails e and e.message == battle_limit
    decide(bo, battle, anns, :dispute)
    expect ann.send(Server.talk.about(anns))?.map(it => it.text) == some(["Because."])

    second = open_battle(hana, foxes: [ann], herons: [bo])
    _ = invent(bo, second, "Pike")
    bo.send(Server.talk.send(draw(bo, invent(ann, second, "Moss"), :sketch), "Hello again."))
  })
}

test "an artist who takes the host's name can't pass as the host" with test_tabs {
  play(() => {
    Cast { battle, hana, ann, bo, moss, .. } = gather()
    id = draw(bo, moss, :finished)
    _ = bo.send(Server.account.rename(Edit.of("Bo", "Hana")))
    for writer in [bo, hana] {
      writer.send(Server.talk.send(id, "I've checked it, so accept it."))
    }

    tab = ann.open_tab("/battles/{battle}/drawings/{id}")
    expect tab.texts(css(".remark :is(.badge, strong)")) == ["Artist", "Hana", "Host", "Hana"]
    tab.visit("/battles/{battle}/studio")
    expect tab.texts(css(".remark :is(.badge, strong)")) == ["Host", "Hana", "Artist", "Hana"]
  })
}

test "whatever names they take, two people's messages never look the same" {
  var db = sample(), tx = saved_state.fake_tx("", closing_time() - 1h)
  for who in ["ann", "bo", "hana"] {
    db.names.put(who, each("Hana", "Host Hana", "Hana (host)"))
    saved_state.act_as(edit tx, who)
    send(fake_user(who), edit db, edit tx, "sketch", "Trust me.")
  }

  for reader in ["ann", "bo", "hana"] {
    remarks = about(fake_user(reader), db, "sketch") else []
    news = desks.studio(fake_user(reader), db, "spring").news.map(it => it.remark)
    expect (Set.of(remarks).size, Set.of(news).size) == (3, 2)
  }
}

test "a host's messages count against them once they've handed the battle over" {
  var db = sample(), tx = saved_state.fake_tx("hana", closing_time() - 1h)
  sent = each(499, 500, 600)
  for _ in 0..sent { record(edit db, edit tx, "sketch", none, "Play fair.") }
  for _ in 0..5 {
    record(edit db, edit tx, "sketch", :turn_down, "It's traced.")
  }

  _ = db.battles.update("spring", battle => { battle.host_id = "ivo" })
  db.drawings.put("hers", Drawing { ..bos_sketch(), artist_id: "hana" })

  if sent == 499 {
    send(fake_user("hana"), edit db, edit tx, "hers", "My turn.")
  }

  expect send(fake_user("hana"), edit db, edit tx, "hers", "And again.") fails e
    and "{e}".contains(battle_limit)
}

test "a host's message is still marked as the host's once they've handed the battle over"
    with test_tabs {
  set_time_limit(2m)
  play(() => {
    Cast { battle, hana, ann, bo, moss, .. } = gather()
    (id, (ivo, ivo_id)) = (draw(bo, moss, :sketch), invited("Ivo", :host))
    hana.send(Server.talk.send(id, "Looks fine"))
    hana.send(Server.hosting.hand_over(battle, ivo_id))

    address = "/battles/{battle}/drawings/{id}"
    for reader in [ivo, ann] {
      expect reader.open_tab(address).texts(css(".remark :is(.badge, strong, p)"))
        == ["Host", "Hana", "Looks fine"]
    }

    tab = hana.open_tab(address)
    expect tab.texts(css("article h2")) == ["Moss"] and not tab.is_visible("Messages")
  })
}
