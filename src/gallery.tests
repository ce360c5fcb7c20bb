import test_tabs { BrowserTab, css, role }
import server/scenarios { TestClient, kill, move_clock, power_loss, start, wait }
import ./account { joined, signed_in }
import ./characters
import ./main { play }
import ./scenes { Cast, decide, draw, gather, knight, open_battle, rewrite }

with scenarios

test "points go by the order of logging and not of acknowledging, even after a restart" {
  play(() => {
    Cast { battle, hana, ann, bo, moss, fern, .. } = gather()
    first = draw(bo, moss, :sketch)
    kill()
    start([])
    second = draw(bo, fern, :finished)
    newest_first = Server.gallery.in_battle(battle)

    decide(ann, battle, second, :acknowledge)
    expect bo.send(newest_first).map(it => it.points) == [10, 0]
    decide(ann, battle, first, :acknowledge)
    expect bo.send(newest_first).map(it => it.points) == [8, 5]
    decide(hana, battle, first, :turn_down)
    expect bo.send(newest_first).map(it => it.points) == [10, 0]
  })
}

test "a drawing that's logged after the clock is set back still comes last" {
  play(() => {
    Cast { battle, ann, bo, moss, .. } = gather()
    move_clock(2h)
    first = draw(bo, moss, :sketch)
    match each("no restart", "a crash", "a power cut") {
      "no restart" => move_clock(-1h)
      how => {
        if how == "a crash" { kill() } else { power_loss() }
        move_clock(-1h)
        start([])
      }
    }

    second = draw(bo, moss, :finished, link: "{knight}/two")
    for id in [second, first] { decide(ann, battle, id, :acknowledge) }
    pieces = bo.send(Server.gallery.in_battle(battle))
    expect pieces.map(it => it.id) == [second, first] and pieces.map(it => it.points) == [8, 5]
    expect pieces[0].logged_at < pieces[1].logged_at
  })
}

test "the table has each drawing and its points, but an onlooker sees no withdrawn one"
    with test_tabs {
  play(() => {
    Cast { battle, ann, di, bo, moss, pike, .. } = gather()
    decide(ann, battle, draw(di, moss, :finished), :acknowledge)
    decide(ann, battle, draw(bo, moss, :sketch), :acknowledge)
    decide(ann, battle, draw(ann, pike, :sketch), :withdraw)
    _ = draw(ann, pike, :finished)

    tab = joined("Flo").open_tab("/battles/{battle}/drawings")
    rows =
      tab.texts(css("tbody tr > *")).chunks(7).map(cells => (cells[..4] + cells[5..]).join(", "))
    expect rows == [
      "Pike, Bo, Ann, Finished piece, Pending, –",
      "Moss, Ann, Bo, Sketch, Acknowledged, +5",
      "Moss, Ann, Di, Finished piece, Acknowledged, Gift",
    ]
    tab.visit("/battles/{battle}/characters/{moss}")
    expect tab.texts(css(".pieces a")) == ["Moss, by Bo", "Moss, by Di"]
  })
}

// Returns the artist of each row that's found, the newest first.
fn search(tab: BrowserTab, words: Str) -> List<Text> {
  tab.type(css("input[type=search]"), words)
  wait(1s)
  tab.texts(css("tbody tr > :nth-child(3)"))
}

test "the search finds a drawing by its kind, and a gift unless it's hidden" with test_tabs {
  set_time_limit(2m)
  play(() => {
    Cast { battle, ann, di, bo, cy, moss, dusk, .. } = gather()
    (_, _, gift) = (draw(bo, moss, :finished), draw(cy, dusk, :sketch), draw(di, moss, :finished))
    tab = cy.open_tab("/battles/{battle}/drawings")
    expect search(tab, "Sketch") == ["Cy"]
    for words in ["Finished piece", "piece", "FINISHED PIECE"] {
      expect search(tab, words) == ["Di", "Bo"]
    }

    for words in ["Gift", "gift"] { expect search(tab, words) == ["Di"] }

    decide(di, battle, gift, :withdraw)
    expect search(ann.open_tab("/battles/{battle}/drawings"), "Gift") == ["Di"]
    expect search(tab, "Gift") == [] and tab.screen().contains("No results")
  })
}

fn table_rows(tab: BrowserTab) -> List<List<Text>> {
  tab.texts(css("tbody tr > *")).chunks(7).map(cells => cells.list())
}

test "whatever a cell of the table says, a search for that finds its row" with test_tabs {
  set_time_limit(2m)
  play(() => {
    Cast { battle, hana, ann, di, bo, cy, moss, fern, dusk, pike, .. } = gather()
    decide(ann, battle, draw(bo, moss, :finished), :acknowledge)
    decide(ann, battle, draw(di, fern, :sketch), :acknowledge)
    wait(5h)
    decide(di, battle, draw(cy, dusk, :sketch), :dispute)
    decide(hana, battle, draw(ann, pike, :finished), :turn_down)
    decide(cy, battle, draw(cy, moss, :sketch), :withdraw)
    _ = draw(di, pike, :finished)

    tab = hana.open_tab("/battles/{battle}/drawings")
    rows = table_rows(tab)
    var missed = Set<Text>()
    expect rows.size == 6
    for row in rows {
      for cell in row {
        _ = search(tab, cell)
        if not table_rows(tab).has(row) { _ = missed.add(cell) }
      }
    }

    expect missed == Set<Text>()
  })
}

test "a drawing's artist, the owner and the host see the sheet that it was drawn from"
    with test_tabs {
  set_time_limit(2m)
  play(() => {
    Cast { battle, hana, ann, bo, cy, moss, .. } = gather()
    rewrite(ann, battle, moss, "A green knight")
    bos = draw(bo, moss, :sketch)
    expect not bo.open_tab("/battles/{battle}/drawings/{bos}").screen().contains("changed")
    rewrite(ann, battle, moss, "A red dragon")
    decide(ann, battle, bos, :dispute)
    cys = draw(cy, moss, :sketch)
    rewrite(ann, battle, moss, "A blue whale")
    if each(false, true) {
      kill()
      start([])
    }

    for (person, id, looks) in [(bo, bos, "A green knight"), (cy, cys, "A red dragon")] {
      for reader in [person, ann, hana] {
        tab = reader.open_tab("/battles/{battle}/drawings/{id}")
        expect tab.texts(css("#kept-sheet :is(h2, h3, hgroup p, dd)")) == [
          "The sheet has changed",
          "This is how it stood when the drawing was logged.",
          "Moss",
          "A small, damp knight",
          looks,
          "#4a7c3a",
        ]
        tab.close()
      }
    }

    onlooker = cy.open_tab("/battles/{battle}/drawings/{bos}")
    expect onlooker.is_visible("Disputed") and not onlooker.screen().contains("changed")
    onlooker.click("Read the description")
    expect onlooker.is_visible("A blue whale")
    expect not onlooker.received_text().contains("A green knight")
  })
}

test "a drawing and a character aren't found under another battle" with test_tabs {
  play(() => {
    Cast { battle, hana, bo, moss, .. } = gather()
    path = each("drawings/{draw(bo, moss, :sketch)}", "characters/{moss}")
    autumn = open_battle(hana, title: "Autumn Swap")

    tab = bo.open_tab("/battles/{autumn}/{path}")
    expect tab.has_text(css("h1"), "wasn't found in this battle.")
    tab.visit("/battles/{battle}/{path}")
    expect tab.texts(css("h1")) == ["Spring Swap"] and tab.texts(css("article h2")) == ["Moss"]
  })
}

// A new screen of a battle belongs in this list.
test "no screen shows one battle's contents under another's id" with test_tabs {
  set_time_limit(2m)
  play(() => {
    Cast { battle, hana, ann, bo, moss, .. } = gather()
    id = draw(bo, moss, :sketch)
    ann_id = ann.send(Server.characters.one(battle, moss)).card.owner_id
    autumn = open_battle(hana)
    screens: List<(TestClient, Text)> = [
      (bo, ""),
      (bo, "/characters?team=red"),
      (bo, "/characters/{moss}"),
      (ann, "/characters/{moss}/edit"),
      (bo, "/drawings"),
      (bo, "/drawings/{id}"),
      (bo, "/illustrators/{ann_id}"),
      (ann, "/studio"),
      (hana, "/desk"),
    ]

    var astray = List<Text>()
    for (person, path) in screens {
      tab = person.open_tab("/battles/{battle}{path}")
      expect tab.screen().contains("Moss")
      tab.visit("/battles/{autumn}{path}")
      if tab.screen().contains("Moss") { astray.push(path) }
      tab.close()
    }

    expect astray == []
  })
}

test "the table is sorted by points, and filtered by status" with test_tabs {
  play(() => {
    Cast { battle, ann, di, bo, cy, moss, fern, pike, wren, .. } = gather()
    decide(ann, battle, draw(bo, moss, :finished), :acknowledge)
    decide(ann, battle, draw(cy, fern, :sketch), :acknowledge)
    decide(cy, battle, draw(di, wren, :sketch), :acknowledge)
    _ = draw(ann, pike, :sketch)

    (tab, points) = (bo.open_tab("/battles/{battle}/drawings"), css("tbody tr > :last-child"))
    expect tab.texts(points) == ["–", "+5", "+4", "+10"]
    tab.click(css("th button", text: "Points"))
    expect tab.texts(points) == ["–", "+4", "+5", "+10"]
    tab.click(css("th button", text: "Points"))
    expect tab.texts(points) == ["+10", "+5", "+4", "–"]
    tab.click("Filter by Status")
    tab.click(role(:checkbox, name: "Pending"))
    expect table_rows(tab).map(cells => cells[2]) == ["Ann"]
  })
}

test "a drawing's screen says why it earns nothing, and a hidden one isn't found" with test_tabs {
  set_time_limit(2m)
  play(() => {
    Cast { battle, hana, ann, di, bo, cy, moss, .. } = gather()
    gift = draw(di, moss, :finished, caption: "For you")
    decide(ann, battle, gift, :acknowledge)
    expect di.open_tab("/battles/{battle}/drawings/{gift}")
        .texts(css(".caption, .worth :is(h2, p)"))
      == ["“For you”", "A gift", "Di and Ann are teammates, so it earns no points."]

    bos = draw(bo, moss, :finished)
    decide(hana, battle, bos, :turn_down)
    address = "/battles/{battle}/drawings/{bos}"
    expect ann.open_tab(address).texts(css(".worth h2")) == ["No points"]
    for onlooker in [cy, signed_in("admin")] {
      expect onlooker.open_tab(address).has_text(css("h1"), "There's no such drawing.")
    }
  })
}
