import test_tabs { css }
import server/scenarios { wait }
import ./main { play }
import ./scenes { Cast, decide, draw, gather, invent, player }

with scenarios

test "a studio has what's waiting, what's theirs, and only their own messages" with test_tabs {
  play(() => {
    Cast { battle, ann, bo, .. } = gather()
    (cy, di) = (player("Cy", battle, :blue), player("Di", battle, :red))
    (moss, fern, pike) =
      (invent(ann, battle, "Moss"), invent(ann, battle, "Fern"), invent(bo, battle, "Pike"))
    _ = (draw(bo, moss, :sketch), draw(cy, fern, :sketch))
    decide(ann, draw(cy, moss, :sketch), :dispute)
    decide(bo, draw(di, pike, :sketch), :dispute)
    anns = draw(ann, pike, :finished)
    decide(bo, anns, :acknowledge)
    wait(1m)
    bo.send(Server.talk.send(anns, "May I print it?"))

    tab = ann.open_tab("/")
    expect tab.is_visible("2 to acknowledge")
    tab.visit("/battles/{battle}/studio")
    expect tab.texts(css(".sections .count")) == ["2"]
    expect tab.texts(css("#to-acknowledge a")) == ["Moss, by Bo", "Fern, by Cy"]
    expect tab.texts(css(".character h3")) == ["Moss", "Fern"] and tab.is_visible("2 of 5")
    expect tab.texts(css("#drawn :is(a, .points)")) == ["Pike, by Ann", "+10"]
    expect tab.texts(css("#received :is(a, .badge)")) == ["Moss, by Cy", "Disputed"]
    expect tab.texts(css(".remark :is(strong, p)"))
      == ["Bo", "May I print it?", "Bo acknowledged it", "Because."]
  })
}
