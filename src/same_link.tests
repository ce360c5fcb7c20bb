import calls { Edit, Seen }
import test_tabs { BrowserTab, css }
import server/scenarios { TestClient, becomes_true, kill, move_clock, start, wait }
import ../share/artwork { Decision }
import ./account { joined, signed_in }
import ./battles
import ./gallery
import ./hosting { Totals }
import ./main { play }
import ./people { invited }
import ./scenes { Cast, artist, decide, draw, gather, invent, knight, open_battle, take_out }

with scenarios

fn open(viewer: TestClient, battle: Str, id: Str) -> BrowserTab {
  viewer.open_tab("/battles/{battle}/drawings/{id}")
}

// The warning, the section's entries, and then its count of the rest.
fn lines(tab: BrowserTab) -> List<Text> {
  section = tab.texts(css("#same-link :is(a, p)"))
  expect tab.is_visible("Same link") == not section.is_empty()
  tab.texts(css("#logged-first")) + section
}

fn warning(name: Str, time: Str = "9:00 AM") -> Text {
  "Of the drawings that you can see, {hosts_warning(name, time: time)}"
    + " The host can also see any that were withdrawn or turned down."
}

fn hosts_warning(name: Str, time: Str = "9:00 AM") -> Text {
  "{name} logged this link first, on Mar 1, 2027, {time}."
}

fn statuses(tab: BrowserTab) -> List<Text> { tab.texts(css("#same-link .badge")) }

fn shown(viewer: TestClient, battle: Str, id: Str) -> List<Text> {
  tab = open(viewer, battle, id)
  expect tab.count(css("article.label")) == 1
  found = lines(tab)
  tab.close()
  found
}

test "an owner sees who else has logged a link, and can still acknowledge it" with test_tabs {
  play(() => {
    Cast { battle, ann, di, bo, cy, moss, dusk, .. } = gather()
    bos = draw(bo, moss, :finished)
    expect shown(bo, battle, bos) == []
    wait(1h)
    (cys_moss, cys_dusk) = (draw(cy, moss, :finished), draw(cy, dusk, :finished))

    tab = open(di, battle, cys_dusk)
    expect lines(tab) == [warning("Bo"), "Moss, by Bo", "Moss, by Cy"]
    expect tab.count(css("#logged-first + .decisions")) == 1
    expect statuses(tab) == ["Pending", "Pending"]
    expect tab.texts(css("#same-link small"))
      == ["Finished piece · Mar 1, 2027, 9:00 AM", "Finished piece · Mar 1, 2027, 10:00 AM"]
    tab.click("Acknowledge it")
    tab.click("Confirm")

    tab.click("Moss, by Bo")
    expect tab.address() == "/battles/{battle}/drawings/{bos}"
    expect lines(tab) == ["Moss, by Cy", "Dusk, by Cy"]
    expect statuses(tab) == ["Pending", "Acknowledged"]
    for id in [bos, cys_moss] { decide(ann, battle, id, :acknowledge) }
    expect becomes_true(10s, () => statuses(tab) == ["Acknowledged", "Acknowledged"])
    expect di.send(Server.battles.one(battle)).blue.points == 28
  })
}

test "a picture of several characters is listed under each, and each is paid" with test_tabs {
  play(() => {
    Cast { battle, ann, di, bo, moss, fern, dusk, .. } = gather()
    ids = [draw(bo, moss, :finished), draw(bo, fern, :finished), draw(bo, dusk, :finished)]
    expect shown(ann, battle, ids[0]) == ["Fern, by Bo", "Dusk, by Bo"]
    expect shown(ann, battle, ids[1]) == ["Moss, by Bo", "Dusk, by Bo"]
    expect shown(di, battle, ids[2]) == ["Moss, by Bo", "Fern, by Bo"]
    expect draw(bo, moss, :finished) fails e
      and e.message == "You've already logged that link for this character."

    for i, owner in [ann, ann, di] { decide(owner, battle, ids[i], :acknowledge) }
    expect bo.send(Server.gallery.in_battle(battle)).reversed().map(it => it.points) == [10, 8, 10]
  })
}

test "only spaces around a link, and capitals in its scheme or site, leave it the same"
    with test_tabs {
  play(() => {
    Cast { battle, ann, di, bo, cy, moss, fern, dusk, .. } = gather()
    bos = draw(bo, moss, :finished)
    cys = draw(cy, fern, :finished, link: " HTTPS://Art.Example/knight ")
    for link in ["https://art.example/Knight", "{knight}?x=1", "http://art.example/knight"] {
      expect shown(di, battle, draw(cy, dusk, :finished, link: link)) == []
    }

    expect shown(ann, battle, bos) == ["Fern, by Cy"]
    expect shown(ann, battle, cys) == [warning("Bo"), "Moss, by Bo"]
  })
}

test "gifts, disputed drawings and those of retired characters are listed for everyone"
    with test_tabs {
  play(() => {
    Cast { battle, ann, di, bo, moss, fern, .. } = gather()
    (gift, bos) = (draw(di, moss, :finished), draw(bo, fern, :finished))
    decide(ann, battle, bos, :dispute)
    take_out(ann, moss, "Moss")

    for viewer in [ann, joined("Flo")] {
      expect shown(viewer, battle, bos) == [warning("Di"), "Moss, by Di"]
      tab = open(viewer, battle, gift)
      expect lines(tab) == ["Fern, by Bo"] and statuses(tab) == ["Disputed"]
    }
  })
}

test "a link in another battle doesn't count" with test_tabs {
  play(() => {
    Cast { battle, hana, ann, bo, cy, moss, .. } = gather()
    bos = draw(bo, moss, :finished)
    second = open_battle(hana, foxes: [ann], herons: [bo, cy])
    _ = (invent(bo, second, "Pike"), invent(cy, second, "Wren"))
    cys = draw(cy, invent(ann, second, "Moss"), :finished)
    expect shown(ann, battle, bos) == [] and shown(ann, second, cys) == []
  })
}

test "the warning goes by the person and not the name" with test_tabs {
  play(() => {
    Cast { battle, ann, bo, cy, moss, fern, dusk, .. } = gather()
    _ = cy.send(Server.account.rename(Edit.of("Cy", "Bo")))
    ids = [draw(bo, moss, :finished), draw(cy, fern, :finished), draw(bo, dusk, :finished)]
    expect shown(ann, battle, ids[0]) == ["Fern, by Bo", "Dusk, by Bo"]
    expect shown(ann, battle, ids[1]) == [warning("Bo"), "Moss, by Bo", "Dusk, by Bo"]
    expect shown(ann, battle, ids[2]) == ["Moss, by Bo", "Fern, by Bo"]
  })
}

test "the first to log a link stays first if the clock is set back" with test_tabs {
  play(() => {
    Cast { battle, ann, bo, cy, moss, fern, dusk, .. } = gather()
    move_clock(2h)
    bos = draw(bo, moss, :finished)
    move_clock(-1h)
    (cys, _) = (draw(cy, fern, :finished), draw(cy, dusk, :finished))
    expect shown(ann, battle, bos) == ["Fern, by Cy", "Dusk, by Cy"]
    expect shown(ann, battle, cys)
      == [warning("Bo", time: "11:00 AM"), "Moss, by Bo", "Dusk, by Cy"]
  })
}

test "the first ten are listed, and the rest are counted" with test_tabs {
  set_time_limit(2m)
  play(() => {
    Cast { battle, ann, bo, moss, .. } = gather()
    bos = draw(bo, moss, :finished)
    for n in 1..=10 { _ = draw(artist("Heron{n}", battle, :blue), moss, :finished) }
    ten = List.filled_by(10, i => "Moss, by Heron{i + 1}")
    expect shown(ann, battle, bos) == ten

    _ = draw(artist("Heron11", battle, :blue), moss, :finished)
    expect shown(ann, battle, bos) == ten + ["and 1 more"]
    last = draw(artist("Heron12", battle, :blue), moss, :finished)
    expect shown(ann, battle, bos) == ten + ["and 2 more"]
    expect shown(ann, battle, last) == [warning("Bo"), "Moss, by Bo"] + ten[..9] + ["and 2 more"]
  })
}

test "a withdrawn or turned-down drawing is listed, and is first, only for those who may see it"
    with test_tabs {
  set_time_limit(2m)
  play(() => {
    Cast { battle, hana, ann, di, bo, cy, moss, fern, dusk, .. } = gather()
    (bos, cys) = (draw(bo, moss, :finished), draw(cy, dusk, :finished))
    tab = open(di, battle, cys)
    expect lines(tab) == [warning("Bo"), "Moss, by Bo"]
    (who, decision) = each((bo, Decision.withdraw), (hana, Decision.turn_down))
    decide(who, battle, bos, decision)
    expect becomes_true(10s, () => tab.count(css("#same-link, #logged-first")) == 0)
    tab.close()
    expect shown(cy, battle, cys) == []
    for party in [bo, ann] {
      expect shown(party, battle, cys) == [warning("Bo"), "Moss, by Bo"]
    }

    expect shown(hana, battle, cys) == [hosts_warning("Bo"), "Moss, by Bo"]

    // Di would learn of the hidden drawing if this one had no warning for her.
    again = draw(bo, fern, :finished)
    expect shown(di, battle, again) == [warning("Cy"), "Dusk, by Cy"]
    expect shown(ann, battle, again) == ["Moss, by Bo", "Dusk, by Cy"]
  })
}

test "an artist who withdraws a link and logs it again isn't flatly called its copier"
    with test_tabs {
  set_time_limit(2m)
  play(() => {
    Cast { battle, hana, ann, di, bo, cy, moss, dusk, .. } = gather()
    sketch = draw(bo, moss, :sketch)
    wait(1h)
    cys = draw(cy, dusk, :finished)
    wait(1h)
    decide(bo, battle, sketch, :withdraw)
    bos = draw(bo, moss, :finished)

    for viewer in [di, cy] {
      expect shown(viewer, battle, bos) == [warning("Cy", time: "10:00 AM"), "Dusk, by Cy"]
    }

    for viewer in [ann, bo, hana] {
      expect shown(viewer, battle, bos) == ["Moss, by Bo", "Dusk, by Cy"]
    }

    expect shown(hana, battle, cys) == [hosts_warning("Bo"), "Moss, by Bo", "Moss, by Bo"]
    expect shown(ann, battle, cys) == [warning("Bo"), "Moss, by Bo", "Moss, by Bo"]
    expect shown(di, battle, cys) == ["Moss, by Bo"]
  })
}

test "only the battle's own host reads the shorter warning, even if nothing is hidden"
    with test_tabs {
  set_time_limit(2m)
  play(() => {
    Cast { battle, hana, di, bo, cy, moss, dusk, .. } = gather()
    (_, cys, (ivo, ivo_id)) =
      (draw(bo, moss, :finished), draw(cy, dusk, :finished), invited("Ivo", :host))
    for viewer in [di, signed_in("admin"), ivo] {
      expect shown(viewer, battle, cys) == [warning("Bo"), "Moss, by Bo"]
    }

    tab = open(hana, battle, cys)
    expect lines(tab) == [hosts_warning("Bo"), "Moss, by Bo"]
    hana.send(Server.hosting.hand_over(battle, ivo_id))
    expect becomes_true(10s, () => lines(tab) == [warning("Bo"), "Moss, by Bo"])
    expect shown(ivo, battle, cys) == [hosts_warning("Bo"), "Moss, by Bo"]
  })
}

test "the section appears on an open screen, and stays after the result and a restart"
    with test_tabs {
  play(() => {
    Cast { battle, hana, ann, di, bo, cy, moss, dusk, .. } = gather()
    bos = draw(bo, moss, :finished)
    tab = open(ann, battle, bos)
    expect lines(tab) == []

    // Ann is in the middle of deciding, and isn't held up.
    tab.click("Acknowledge it")
    cys = draw(cy, dusk, :finished)
    expect becomes_true(10s, () => tab.texts(css("#same-link a")) == ["Dusk, by Cy"])
    tab.click("Confirm")
    decide(di, battle, cys, :acknowledge)
    hana.send(Server.hosting.close_now(battle))
    hana.send(Server.hosting.announce(battle, Seen.of(Totals { red: 0, blue: 20 })))

    kill()
    start([])
    expect shown(ann, battle, bos) == ["Dusk, by Cy"]
    expect shown(ann, battle, cys) == [warning("Bo"), "Moss, by Bo"]
  })
}
