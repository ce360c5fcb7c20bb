import calls { ExportCall }
import test_tabs { BrowserTab, css }
import server/scenarios { becomes_true }
import ./account { signed_in }
import ./main { play }
import ./scenes { Cast, draw, gather, invent, player }

with scenarios

// A decision on a finished piece that was last seen with this status.
fn deciding(id: Str, status: Status, decision: Decision) -> ExportCall<()> {
  Server.decisions.decide(Seen.of(Standing { id, kind: :finished, status }), decision, "Because.")
}

test "neither the artist, nor a teammate, nor an admin can acknowledge a drawing" {
  play(() => {
    Cast { battle, hana, ann, bo, .. } = gather()
    id = draw(bo, invent(ann, battle, "Moss"), :finished)
    for outsider in [bo, player("Di", battle, :red), signed_in("admin")] {
      expect outsider.send(deciding(id, :pending, :acknowledge)) fails e
        and e.message == "Only the character's owner or the host can acknowledge a drawing."
    }

    (if each(true, false) { ann } else { hana }).send(deciding(id, :pending, :acknowledge))
  })
}

test "an owner can't turn a drawing down, or go back on acknowledging it" {
  play(() => {
    Cast { battle, hana, ann, bo, .. } = gather()
    id = draw(bo, invent(ann, battle, "Moss"), :finished)
    expect ann.send(deciding(id, :pending, :turn_down)) fails e and e.kind is :forbidden
    ann.send(deciding(id, :pending, :acknowledge))
    expect ann.send(deciding(id, :acknowledged, :dispute)) fails e
      and e.message == "It's already been acknowledged."
    hana.send(deciding(id, :acknowledged, :turn_down))
  })
}

test "the host can't acknowledge a drawing without having seen that it's disputed" {
  play(() => {
    Cast { battle, hana, ann, bo, .. } = gather()
    id = draw(bo, invent(ann, battle, "Moss"), :finished)
    ann.send(deciding(id, :pending, :dispute))
    expect hana.send(deciding(id, :pending, :acknowledge)) fails e and e.code == "changed_elsewhere"
    hana.send(deciding(id, :disputed, :acknowledge))
  })
}

// ## Through the page

fn choose(tab: BrowserTab, button: Str) {
  tab.click(button)
  tab.type(css("dialog textarea"), "Because.")
  tab.click("Confirm")
}

fn offered(tab: BrowserTab) -> List<Text> { tab.texts(css(".decisions button")) }

test "an owner disputes a finished piece, and the host counts it as a sketch" with test_tabs {
  play(() => {
    Cast { battle, hana, ann, bo, .. } = gather()
    address = "/battles/{battle}/drawings/{draw(bo, invent(ann, battle, "Moss"), :finished)}"
    (owner, artist) = (ann.open_tab(address), bo.open_tab(address))
    expect offered(owner) == ["Acknowledge it", "Dispute it"] and offered(artist) == ["Withdraw it"]
    expect offered(player("Di", battle, :red).open_tab(address)).is_empty()
    expect owner.attribute("See it on gallery.example", "href") == "https://gallery.example/one"
    expect artist.is_visible("Worth 10 points, once acknowledged")
    choose(owner, "Dispute it")
    expect owner.is_visible("Disputed") and offered(owner) == ["Acknowledge it"]

    host = hana.open_tab(address)
    expect offered(host) == ["Acknowledge it", "Count it as a sketch", "Turn it down"]
    choose(host, "Count it as a sketch")
    expect becomes_true(5s, () => artist.is_visible("Earns 5 points"))
    expect offered(artist).is_empty()
  })
}

test "an owner whose screen is behind is told that the drawing was withdrawn" with test_tabs {
  play(() => {
    Cast { battle, ann, bo, .. } = gather()
    id = draw(bo, invent(ann, battle, "Moss"), :finished)
    owner = ann.open_tab("/battles/{battle}/drawings/{id}")
    owner.set_network(:late_request(2s))
    choose(owner, "Acknowledge it")
    bo.send(deciding(id, :pending, :withdraw))
    expect becomes_true(10s, () => owner.is_visible("Its artist has withdrawn it."))
  })
}

test "a drawing's screen explains its value, and warns that it may fall" with test_tabs {
  play(() => {
    Cast { battle, ann, bo, pike, .. } = gather()
    moss = invent(ann, battle, "Moss")
    ann.send(deciding(draw(bo, moss, :finished), :pending, :acknowledge))
    _ = (draw(bo, moss, :sketch, title: "two"), draw(ann, pike, :sketch))
    third = draw(bo, moss, :finished, title: "three")
    _ = draw(bo, moss, :sketch, title: "four")

    tab = bo.open_tab("/battles/{battle}/drawings/{third}")
    expect tab.texts(css(".worth h2, .worth p, .ladder .filled")) == [
      "Worth 8 points, once acknowledged",
      "1 acknowledged drawing for Ann was logged before it. Gifts don't count.",
      "8",
      "That may go down, with 1 earlier drawing still to be settled.",
    ]
  })
}
