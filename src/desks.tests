import test_tabs { BrowserTab, css }
import server/scenarios { TestClient, becomes_true, wait }
import ./main { play }
import ./scenes { Cast, decide, draw, gather, knight }
import ./hosting

with scenarios

test "a studio has what's waiting, what's theirs, and only their own messages" with test_tabs {
  play(() => {
    Cast { battle, ann, di, bo, cy, moss, fern, pike, .. } = gather()
    _ = (draw(bo, moss, :sketch), draw(cy, fern, :sketch))
    decide(ann, battle, draw(cy, moss, :sketch), :dispute)
    decide(bo, battle, draw(di, pike, :sketch), :dispute)
    anns = draw(ann, pike, :finished)
    decide(bo, battle, anns, :acknowledge)
    wait(1m)
    bo.send(Server.talk.send(anns, "May I print it?"))

    tab = ann.open_tab("/")
    expect tab.is_visible("2 to acknowledge")
    tab.visit("/battles/{battle}/studio")
    expect tab.texts(css(".sections .count")) == ["2"]
    expect tab.texts(css("#to-acknowledge a")) == ["Moss, by Bo", "Fern, by Cy"]
    expect tab.texts(css(".character h3")) == ["Moss", "Fern"] and tab.is_visible("2 of 5")
    expect tab.texts(css("#drawn :is(a, .points)")) == ["Pike, by Ann", "+10"]
    expect tab.texts(css("#received :is(a, .badge)")) == ["Moss, by Cy", "Disputed"]
    expect tab.texts(css(".remark :is(strong, p)"))
      == ["Bo", "May I print it?", "Bo acknowledged it", "Because."]
  })
}

test "the host closes early, settles what's left and announces the result" with test_tabs {
  play(() => {
    Cast { battle, hana, ann, bo, moss, pike, .. } = gather()
    disputed = draw(bo, moss, :finished)
    pending = draw(ann, pike, :sketch)
    decide(ann, battle, disputed, :dispute)
    expect not ann.open_tab("/battles/{battle}").is_visible("Host's desk")
    expect ann.send(Server.desks.host_desk(battle)) fails e and e.kind is :forbidden

    tab = hana.open_tab("/battles/{battle}/desk")
    expect tab.texts(css("#disputed a")) == ["Moss, by Bo"]
    expect tab.texts(css("#pending a")) == ["Pike, by Ann"]
    expect tab.texts(css(".sections .count")) == ["1"]
    tab.click("Close early")
    tab.click("Close it")
    expect tab.is_visible("Settle 2 more drawings first.")
      and tab.is_disabled("Announce the result")

    for id in [disputed, pending] { decide(hana, battle, id, :acknowledge) }
    wait(5s)
    tab.click("Announce the result")
    expect tab.is_visible("Foxes 5, Herons 10. This can't be undone.")
    tab.click("Make it final")
    expect tab.is_visible("Herons won by 5 points")
  })
}

// Returns the ids of a panel's first and last drawings, and how many it has.
fn ends(tab: BrowserTab, panel: Str) -> (Text, Text, Int) {
  (first, last) = (css("{panel} .pieces li:first-child a"), css("{panel} .pieces li:last-child a"))
  [first_id, last_id] = [first, last].map(
    it => Text((tab.attribute(it, "href") else "").cut_last('/').1 else "")
  ) else panic("there are two")
  (first_id, last_id, tab.count(css("{panel} .pieces li")))
}

test "each long list of drawings has fifty to a page, and leaves none out" with test_tabs {
  set_time_limit(5m)
  play(() => {
    Cast { battle, hana, ann, bo, moss, pike, .. } = gather()
    ids = List.filled_by(104, i => draw(bo, moss, :sketch, link: "{knight}/{i}"))
    for id in ids[..51] { decide(ann, battle, id, :dispute) }
    bo_id = bo.send(Server.characters.one(battle, pike)).card.owner_id
    lists: List<(TestClient, Text, Text, List<Text>)> = [
      (hana, "desk", "#disputed", ids[..51]),
      (hana, "desk", "#pending", ids[51..]),
      (ann, "studio", "#to-acknowledge", ids[51..]),
      (ann, "studio", "#received", ids[..51].reversed()),
      (bo, "studio", "#drawn", ids.reversed()),
      (ann, "characters/{moss}", "main", ids.reversed()),
      (ann, "illustrators/{bo_id}", "main", ids.reversed()),
    ]

    for (person, path, panel, expected) in lists {
      tab = person.open_tab("/battles/{battle}/{path}")
      for number, page in expected.chunks(50) {
        if number > 0 {
          tab.click(css("{panel} .panel > nav button, {panel} > nav button", text: "{number + 1}"))
        }

        expect ends(tab, panel) == (page[0], page[page.size - 1], page.size)
      }

      tab.close()
    }

    // A page that has emptied gives way to the one before it.
    hana.send(Server.hosting.close_now(battle))
    desk = hana.open_tab("/battles/{battle}/desk?disputed_page=2")
    expect desk.is_visible("Settle 104 more drawings first.")
    decide(hana, battle, ids[0], :turn_down)
    expect becomes_true(5s, () => ends(desk, "#disputed") == (ids[1], ids[50], 50))
  })
}
