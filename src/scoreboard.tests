import test_tabs { css }
import server/scenarios { becomes_true }
import ./hosting
import ./main { play }
import ./scenes { Cast, decide, draw, gather, invent, knight, player, take_out }

with scenarios

// Flo joins the Foxes with Flint, and Ed joins the Herons with no character.
fn busy_battle() -> Cast {
  cast = gather()
  Cast { battle, hana, ann, di, bo, cy, moss, fern, dusk, pike, wren } = cast
  (_, flo) = (player("Ed", battle, :blue), player("Flo", battle, :red))
  flint = invent(flo, battle, "Flint")

  decide(ann, battle, draw(bo, moss, :finished), :acknowledge)    // 10 for Bo
  decide(ann, battle, draw(cy, fern, :sketch), :acknowledge)      // 4 for Cy
  decide(hana, battle, draw(bo, fern, :finished), :reclassify)    // 3 for Bo
  decide(bo, battle, draw(di, pike, :sketch), :acknowledge)       // 5 for Di
  decide(flo, battle, draw(ann, flint, :finished), :acknowledge)  // a gift
  decide(hana, battle, draw(ann, wren, :finished), :turn_down)
  decide(di, battle, draw(cy, dusk, :finished), :dispute)
  _ = draw(cy, moss, :finished)
  _ = draw(di, flint, :sketch)  // a gift, which isn't counted as on the way
  cast
}

test "the scoreboard has the totals, the ranking and who is waiting" with test_tabs {
  play(() => {
    tab = busy_battle().ann.open_tab("/")
    expect tab.texts(css(".score")) == ["5", "17"]
    tab.click("Spring Swap")
    expect tab.texts(css(".score")) == ["5", "17"] and tab.is_visible("Herons ahead by 12 points")
    expect (tab.attribute(css(".rope .team-red"), "style") else "").contains("25%")

    rows = tab.texts(css(".ranking tbody tr > *")).chunks(4).map(cells => cells.join(" "))
    expect rows == ["Bo 2 1 13", "Di 1 0 5", "Cy 1 0 4", "Ann 0 3 0", "Ed 0 0 0", "Flo 0 0 0"]
    expect tab.texts(css(".waiting.team-red li :is(strong, small, a)"))
      == ["Flo", "Flint", "Di", "1 on the way", "Dusk"]
    expect tab.texts(css(".waiting.team-blue li :is(strong, small, a)")) == ["Cy", "Wren"]
    expect tab.texts(css(".pieces a"))
      == ["Flint, by Di", "Moss, by Cy", "Dusk, by Cy", "Flint, by Ann", "Pike, by Di"]
    expect tab.texts(css(".how td")).join(" ") == "10 8 6 4 2 1 5 4 3 2 1 1"
  })
}

test "the neglected characters come first, each with what it would pay" with test_tabs {
  play(() => {
    Cast { battle, hana, bo, .. } = busy_battle()
    tab = bo.open_tab("/battles/{battle}/characters")
    expect tab.texts(css(".character h3")) == ["Flint", "Dusk", "Moss", "Fern"]
    expect tab.texts(css(".price"))
      == ["Up to 10 points", "Up to 10 points", "Up to 4 points", "Up to 4 points"]
    tab.click("Fern")
    expect tab.texts(css(".kinds strong")) == ["2 points", "4 points"]
    expect tab.is_visible(
      "Ann has received 3 drawings. With 1 more on the way, yours may end up worth less."
    )

    tab.visit("/battles/{battle}/characters?team=blue")
    expect tab.texts(css(".price")) == ["Teammate", "Up to 8 points"]
    hana.send(Server.hosting.close_now(battle))
    expect becomes_true(5s, () => tab.count(css(".price")) == 0)
  })
}

test "an empty scoreboard says so, and follows the battle as it goes" with test_tabs {
  play(() => {
    Cast { battle, hana, ann, bo, pike, .. } = gather()
    tab = hana.open_tab("/battles/{battle}")
    expect tab.texts(css(".score")) == ["0", "0"] and tab.is_visible("All square")
    expect tab.is_visible("A blank page")
    decide(bo, battle, draw(ann, pike, :sketch), :acknowledge)
    expect becomes_true(5s, () => tab.is_visible("Foxes ahead by 5 points"))
  })
}

test "nothing breaks when a player or the host clicks around at random" with test_tabs {
  set_time_limit(5m)
  play(() => {
    Cast { battle, hana, ann, .. } = busy_battle()
    (if each(true, false) { ann } else { hana }).open_tab("/battles/{battle}").run_random_steps(40)
  })
}

test "a battle can end in a draw, and a character that's then removed changes only who is waiting"
    with test_tabs {
  play(() => {
    Cast { battle, hana, ann, di, bo, moss, dusk, pike, .. } = gather()
    decide(ann, battle, draw(bo, moss, :finished), :acknowledge)
    decide(bo, battle, draw(di, pike, :finished), :acknowledge)
    tab = hana.open_tab("/battles/{battle}/desk")
    tab.click("Close early")
    tab.click("Close it")
    expect tab.is_visible("Every drawing is settled.")
    tab.click("Announce the result")
    tab.click("Make it final")
    expect tab.is_visible("Final") and tab.is_visible("It ended in a draw")
    waiting = css(".waiting li strong")
    expect tab.texts(css(".score")) == ["10", "10"] and tab.texts(waiting) == ["Di", "Cy"]

    take_out(di, dusk, "Dusk")
    expect becomes_true(5s, () => tab.texts(waiting) == ["Cy"])
    expect tab.texts(css(".score")) == ["10", "10"]
  })
}

test "after five drawings for an owner, each of their characters shows and pays one point"
    with test_tabs {
  play(() => {
    Cast { battle, ann, bo, cy, moss, fern, .. } = gather()
    for i in 0..5 {
      decide(ann, battle, draw(bo, moss, :finished, link: "{knight}/{i}"), :acknowledge)
    }

    tab = cy.open_tab("/battles/{battle}/characters")
    expect tab.texts(css(".character h3")) == ["Dusk", "Moss", "Fern"]
    expect tab.texts(css(".price")) == ["Up to 10 points", "1 point", "1 point"]

    id = draw(cy, fern, :finished)
    decide(ann, battle, id, :acknowledge)
    tab.visit("/battles/{battle}/drawings/{id}")
    expect tab.is_visible("Earns 1 point")
    tab.click("Scoreboard")
    expect tab.texts(css(".score")) == ["0", "31"]
  })
}
