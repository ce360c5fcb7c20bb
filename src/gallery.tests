import test_tabs { css }
import server/scenarios { kill, move_clock, power_loss, start }
import ../share/contest { Setup }
import ./account { joined }
import ./hosting
import ./main { play }
import ./scenes { Cast, decide, draw, gather, invent, player, spring_swap }

with scenarios

test "points go by the order of logging and not of acknowledging, even after a restart" {
  play(() => {
    Cast { battle, hana, ann, bo } = gather()
    first = draw(bo, invent(ann, battle, "Moss"), :sketch)
    kill()
    start([])
    second = draw(bo, invent(ann, battle, "Fern"), :finished)
    newest_first = Server.gallery.in_battle(battle)

    decide(ann, second, :acknowledge)
    expect bo.send(newest_first).map(it => it.points) == [10, 0]
    decide(ann, first, :acknowledge)
    expect bo.send(newest_first).map(it => it.points) == [8, 5]
    decide(hana, first, :turn_down)
    expect bo.send(newest_first).map(it => it.points) == [10, 0]
  })
}

test "a drawing that's logged after the clock is set back still comes last" {
  play(() => {
    Cast { battle, ann, bo, .. } = gather()
    moss = invent(ann, battle, "Moss")
    move_clock(2h)
    first = draw(bo, moss, :sketch)
    match each("no restart", "a crash", "a power cut") {
      "no restart" => move_clock(-1h)
      how => {
        if how == "a crash" { kill() } else { power_loss() }
        move_clock(-1h)
        start([])
      }
    }

    second = draw(bo, moss, :finished, title: "two")
    for id in [second, first] { decide(ann, id, :acknowledge) }
    pieces = bo.send(Server.gallery.in_battle(battle))
    expect pieces.map(it => it.id) == [second, first] and pieces.map(it => it.points) == [8, 5]
    expect pieces[0].logged_at < pieces[1].logged_at
  })
}

test "the table has each drawing and its points, but an onlooker sees no withdrawn one"
    with test_tabs {
  play(() => {
    Cast { battle, ann, bo, .. } = gather()
    (moss, pike) = (invent(ann, battle, "Moss"), invent(bo, battle, "Pike"))
    decide(ann, draw(player("Di", battle, :red), moss, :finished), :acknowledge)
    decide(ann, draw(bo, moss, :sketch), :acknowledge)
    decide(ann, draw(ann, pike, :sketch), :withdraw)
    _ = draw(ann, pike, :finished)

    tab = joined("Cy").open_tab("/battles/{battle}/drawings")
    rows =
      tab.texts(css("tbody tr > *")).chunks(7).map(cells => (cells[..4] + cells[5..]).join(", "))
    expect rows == [
      "Pike, Bo, Ann, Finished piece, Pending, –",
      "Moss, Ann, Bo, Sketch, Acknowledged, +5",
      "Moss, Ann, Di, Finished piece, Acknowledged, Gift",
    ]
    tab.visit("/battles/{battle}/characters/{moss}")
    expect tab.texts(css(".pieces a")) == ["Moss, by Bo", "Moss, by Di"]
  })
}

test "a drawing and a character aren't found under another battle" with test_tabs {
  play(() => {
    Cast { battle, hana, ann, bo } = gather()
    moss = invent(ann, battle, "Moss")
    path = each("drawings/{draw(bo, moss, :sketch)}", "characters/{moss}")
    autumn = hana.send(Server.hosting.open(Setup { ..spring_swap(), title: "Autumn Swap" }))

    tab = bo.open_tab("/battles/{autumn}/{path}")
    expect tab.has_text(css("h1"), "wasn't found in this battle.")
    tab.visit("/battles/{battle}/{path}")
    expect tab.texts(css("h1")) == ["Spring Swap"] and tab.texts(css("article h2")) == ["Moss"]
  })
}
