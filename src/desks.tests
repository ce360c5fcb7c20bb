import test_tabs { css }
import server/scenarios { wait }
import ./main { play }
import ./scenes { Cast, artist, decide, draw, gather, invent }

with scenarios

test "a studio has what's waiting, what's theirs, and only their own messages" with test_tabs {
  play(() => {
    Cast { battle, ann, bo, pike, .. } = gather()
    (cy, di) = (artist("Cy", battle, :blue), artist("Di", battle, :red))
    (moss, fern) = (invent(ann, battle, "Moss"), invent(ann, battle, "Fern"))
    _ = (draw(bo, moss, :sketch), draw(cy, fern, :sketch))
    decide(ann, battle, draw(cy, moss, :sketch), :dispute)
    decide(bo, battle, draw(di, pike, :sketch), :dispute)
    anns = draw(ann, pike, :finished)
    decide(bo, battle, anns, :acknowledge)
    wait(1m)
    bo.send(Server.talk.send(anns, "May I print it?"))

    tab = ann.open_tab("/")
    expect tab.is_visible("2 to acknowledge")
    tab.visit("/battles/{battle}/studio")
    expect tab.texts(css(".sections .count")) == ["2"]
    expect tab.texts(css("#to-acknowledge a")) == ["Moss, by Bo", "Fern, by Cy"]
    expect tab.texts(css(".character h3")) == ["Moss", "Fern"] and tab.is_visible("2 of 5")
    expect tab.texts(css("#drawn :is(a, .points)")) == ["Pike, by Ann", "+10"]
    expect tab.texts(css("#received :is(a, .badge)")) == ["Moss, by Cy", "Disputed"]
    expect tab.texts(css(".remark :is(strong, p)"))
      == ["Bo", "May I print it?", "Bo acknowledged it", "Because."]
  })
}

test "the host closes early, settles what's left and announces the result" with test_tabs {
  play(() => {
    Cast { battle, hana, ann, bo, pike } = gather()
    disputed = draw(bo, invent(ann, battle, "Moss"), :finished)
    pending = draw(ann, pike, :sketch)
    decide(ann, battle, disputed, :dispute)
    expect not ann.open_tab("/battles/{battle}").is_visible("Host's desk")
    expect ann.send(Server.desks.host_desk(battle)) fails e and e.kind is :forbidden

    tab = hana.open_tab("/battles/{battle}/desk")
    expect tab.texts(css("#disputed a")) == ["Moss, by Bo"]
    expect tab.texts(css("#pending a")) == ["Pike, by Ann"]
    expect tab.texts(css(".sections .count")) == ["1"]
    tab.click("Close early")
    tab.click("Close it")
    expect tab.is_visible("Settle 2 more drawings first.")
      and tab.is_disabled("Announce the result")

    for id in [disputed, pending] { decide(hana, battle, id, :acknowledge) }
    wait(5s)
    tab.click("Announce the result")
    expect tab.is_visible("Foxes 5, Herons 10. This can't be undone.")
    tab.click("Make it final")
    expect tab.is_visible("Herons won by 5 points")
  })
}
