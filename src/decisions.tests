import test_tabs { BrowserTab, css }
import server/scenarios { TestClient, becomes_true, checkpoint, last_as_reply, wait }
import ./account { signed_in }
import ./main { play }
import ./scenes { Cast, deciding, draw, gather, knight }
import ./desks
import ./gallery
import ./battles
import ./profiles

with scenarios

test "neither the artist, nor a teammate, nor an admin can acknowledge a drawing" {
  play(() => {
    Cast { hana, ann, di, bo, moss, .. } = gather()
    id = draw(bo, moss, :finished)
    for outsider in [bo, di, signed_in("admin")] {
      expect outsider.send(deciding(id, :pending, :acknowledge)) fails e
        and e.message == "Only the character's owner or the host can acknowledge a drawing."
    }

    (if each(true, false) { ann } else { hana }).send(deciding(id, :pending, :acknowledge))
  })
}

test "an owner can't turn a drawing down, or go back on acknowledging it" {
  play(() => {
    Cast { hana, ann, bo, moss, .. } = gather()
    id = draw(bo, moss, :finished)
    expect ann.send(deciding(id, :pending, :turn_down)) fails e and e.kind is :forbidden
    ann.send(deciding(id, :pending, :acknowledge))
    expect ann.send(deciding(id, :acknowledged, :dispute)) fails e
      and e.message == "It's already been acknowledged."
    hana.send(deciding(id, :acknowledged, :turn_down))
  })
}

test "the host can't acknowledge a drawing without having seen that it's disputed" {
  play(() => {
    Cast { hana, ann, bo, moss, .. } = gather()
    id = draw(bo, moss, :finished)
    ann.send(deciding(id, :pending, :dispute))
    expect hana.send(deciding(id, :pending, :acknowledge)) fails e and e.code == "changed_elsewhere"
    hana.send(deciding(id, :disputed, :acknowledge))
  })
}

// ## Through the page

fn choose(tab: BrowserTab, button: Str) {
  tab.click(button)
  tab.type(css("dialog textarea"), "Because.")
  tab.click("Confirm")
}

fn offered(tab: BrowserTab) -> List<Text> { tab.texts(css(".decisions button")) }

test "an owner disputes a finished piece, and the host counts it as a sketch" with test_tabs {
  play(() => {
    Cast { battle, hana, ann, di, bo, moss, .. } = gather()
    address = "/battles/{battle}/drawings/{draw(bo, moss, :finished)}"
    (owner, artist) = (ann.open_tab(address), bo.open_tab(address))
    expect offered(owner) == ["Acknowledge it", "Dispute it"] and offered(artist) == ["Withdraw it"]
    expect offered(di.open_tab(address)).is_empty()
    expect owner.attribute("See it on art.example", "href") == knight
    expect artist.is_visible("Worth 10 points, once acknowledged")
    choose(owner, "Dispute it")
    expect owner.is_visible("Disputed") and offered(owner) == ["Acknowledge it"]

    host = hana.open_tab(address)
    expect offered(host) == ["Acknowledge it", "Count it as a sketch", "Turn it down"]
    choose(host, "Count it as a sketch")
    expect becomes_true(5s, () => artist.is_visible("Earns 5 points"))
    expect offered(artist).is_empty()
  })
}

test "an owner whose screen is behind is told that the drawing was withdrawn" with test_tabs {
  play(() => {
    Cast { battle, ann, bo, moss, .. } = gather()
    id = draw(bo, moss, :finished)
    owner = ann.open_tab("/battles/{battle}/drawings/{id}")
    owner.set_network(:late_request(2s))
    choose(owner, "Acknowledge it")
    bo.send(deciding(id, :pending, :withdraw))
    expect becomes_true(10s, () => owner.is_visible("Its artist has withdrawn it."))
  })
}

test "a drawing's screen explains its value, and warns that it may fall" with test_tabs {
  play(() => {
    Cast { battle, ann, bo, moss, pike, .. } = gather()
    ann.send(deciding(draw(bo, moss, :finished), :pending, :acknowledge))
    _ = (draw(bo, moss, :sketch, link: "{knight}/two"), draw(ann, pike, :sketch))
    third = draw(bo, moss, :finished, link: "{knight}/three")
    _ = draw(bo, moss, :sketch, link: "{knight}/four")

    tab = bo.open_tab("/battles/{battle}/drawings/{third}")
    expect tab.texts(css(".worth h2, .worth p, .ladder .filled")) == [
      "Worth 8 points, once acknowledged",
      "1 acknowledged drawing for Ann was logged before it. Gifts don't count.",
      "8",
      "That may go down, with 1 earlier drawing still to be settled.",
    ]
  })
}

// ## All of an artist's at once

fn backlog_of(host: TestClient, battle: Str, name: Str) -> Seen<Backlog> {
  artists = host.send(Server.desks.host_desk(battle)).artists
  Seen.of((artists.first_where(it => it.artist == name) else panic("not listed")).backlog)
}

test "the host turns down all of an artist's unsettled drawings, and can reverse one"
    with test_tabs {
  set_time_limit(2m)
  play(() => {
    Cast { battle, hana, ann, bo, cy, moss, .. } = gather()
    bos = List.filled_by(4, i => draw(bo, moss, :finished, link: "{knight}/{i}"))
    cys = draw(cy, moss, :finished)
    ann.send(deciding(bos[0], :pending, :acknowledge))
    ann.send(deciding(bos[1], :pending, :dispute))
    for outsider in [ann, bo, signed_in("admin")] {
      expect outsider.send(
        Server.decisions.turn_down_all(battle, backlog_of(hana, battle, "Bo"), "Traced")
      ) fails e and e.kind is :forbidden
    }

    wait(1m)
    (tab, since) = (hana.open_tab("/battles/{battle}/desk"), checkpoint())
    expect tab.texts(css(".backlogs tbody tr > :not(:last-child)")) == ["Bo", "3", "Cy", "1"]
    tab.click("Turn down all by Bo")
    expect tab.is_visible("Turn down 3 drawings by Bo?")
    tab.type("Why?", " ")
    tab.click("Confirm")
    expect tab.is_visible("Say why, so that the artist can answer.")
    tab.type("Why?", "Traced")
    tab.click("Confirm")
    expect tab.count(css("dialog[open]")) == 0 and tab.texts(css(".backlogs tbody a")) == ["Cy"]

    wait(1m)
    expect since.outgoing_calls("MAIL").size == 1
    expect last_as_reply(since.outgoing_calls("MAIL Bo@example.com")).body.lines()[..2] == [
      "The reason is in each drawing's messages.",
      "https://app.example/battles/{battle}/studio",
    ]
    expect since.places_reached("Traced").is_empty()
    for id in bos[1..] {
      said = (bo.send(Server.talk.about(id)) else []).map(it => (it.author, it.decision, it.text))
      expect said.last() == ("Hana", some(Decision.turn_down), "Traced")
    }

    newest_first = Server.gallery.in_battle(battle)
    expect ann.send(newest_first).map(it => "{it.status.name} {it.points}")
      == ["pending 0", "turned_down 0", "turned_down 0", "turned_down 0", "acknowledged 10"]
    ann.send(deciding(cys, :pending, :acknowledge))
    expect ann.send(newest_first).map(it => it.points) == [8, 0, 0, 0, 10]
    expect ann.send(Server.battles.one(battle)).blue.points == 18
    hana.send(deciding(bos[1], :turned_down, :acknowledge))
    expect ann.send(newest_first).map(it => it.points) == [6, 0, 0, 8, 10]
    expect ann.send(Server.battles.one(battle)).blue.points == 24
  })
}

test "the host turns down only the drawings that they were asked about" {
  play(() => {
    Cast { battle, hana, bo, moss, .. } = gather()
    (first, _) = (draw(bo, moss, :finished), draw(bo, moss, :finished, link: "{knight}/two"))
    ruling = Server.decisions.turn_down_all(battle, backlog_of(hana, battle, "Bo"), "Traced")
    (withdraws, logs) = each((true, false), (false, true), (true, true))
    if withdraws { bo.send(deciding(first, :pending, :withdraw)) }
    if logs { _ = draw(bo, moss, :finished, link: "{knight}/three") }
    expect hana.send(ruling) fails e and e.code == "changed_elsewhere"
  })
}

test "the host's question follows the count, and an artist who turned email off gets none"
    with test_tabs {
  play(() => {
    Cast { battle, hana, bo, moss, .. } = gather()
    bo.send(Server.profiles.set_wants_mail(false))
    _ = draw(bo, moss, :finished)
    (tab, since) = (hana.open_tab("/battles/{battle}/desk"), checkpoint())
    tab.click("Turn down all by Bo")
    tab.type("Why?", "Traced")
    _ = draw(bo, moss, :finished, link: "{knight}/two")
    expect becomes_true(5s, () => tab.is_visible("Turn down 2 drawings by Bo?"))

    // The first press only points out the change.
    tab.click("Confirm")
    expect hana.send(Server.desks.host_desk(battle)).pending.total == 2
    tab.click("Confirm")
    expect tab.is_visible("Nothing is pending") and tab.count(css("dialog[open]")) == 0
    wait(1m)
    expect since.outgoing_calls("MAIL Bo@example.com").is_empty()
  })
}
