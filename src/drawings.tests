import test_tabs { BrowserTab, css }
import server/backend { fake_user }
import server/saved_state
import server/scenarios { TestClient, becomes_true, wait }
import ./account { joined }
import ./characters
import ./gallery
import ./hosting
import ./main { play }
import ./scenes { Cast, decide, draw, gather, invent, knight, logging, run_out_of_time, take_out }
import ./state { closing_time, sample }
import ./teams

with scenarios

test "only another player logs a drawing, once, and before the battle closes" {
  play(() => {
    Cast { battle, hana, ann, bo, moss, pike, .. } = gather()
    expect draw(ann, moss, :sketch) fails e
      and e.message == "You can't log a drawing of your own character."
    expect draw(hana, moss, :sketch) fails e and e.kind is :forbidden
    expect draw(joined("Flo"), moss, :sketch) fails e and e.message == "Join a team first."

    _ = draw(bo, moss, :sketch)
    expect draw(bo, moss, :finished) fails e and e.message.contains("already logged that link")
    take_out(hana, pike, "Pike")
    expect bo.send(Server.teams.join(battle, :red)) fails e
      and e.message.contains("team is settled")
    run_out_of_time(hana, battle)
    expect draw(bo, moss, :sketch, link: "{knight}/late") fails e
      and e.message == "This battle has closed."
  })
}

test "a link is the same with spaces around it, or capitals in its scheme or site" {
  play(() => {
    Cast { bo, moss, .. } = gather()
    _ = draw(bo, moss, :sketch, link: "https://gallery.example/a")
    for same in ["https://gallery.example/a ", "HTTPS://Gallery.Example/a"] {
      expect draw(bo, moss, :sketch, link: same) fails e
        and e.message.contains("already logged that link")
    }

    _ = draw(bo, moss, :sketch, link: "https://gallery.example/A")
    _ = draw(bo, moss, :sketch, link: "https://gallery.example/a#2")
  })
}

// No two of these are the same link. Each is its scheme and site, and the rest.
const different_links: [(Str, Str)] = [
  ("https://a.example", ""),
  ("https://a.example", "/"),
  ("http://a.example", "/"),
  ("https://www.a.example", "/"),
  ("https://a.example:443", "/"),
  ("https://a.example.", "/"),
  ("https://[::a]", "/"),
  ("https://a.example", "?x"),
  ("https://a.example", "?X"),
  ("https://a.example", "#x"),
  ("https://a.example", "#X"),
  ("https://a.example", "/x"),
  ("https://a.example", "/X"),
  ("https://a.example", "/./x"),
  ("https://a.example", "/x y"),
  ("https://a.example", "/xy"),
  ("https://a.example", "/x%20y"),
  ("https://a.example", "/é"),
  ("https://a.example", "/%C3%A9"),
  ("https://a.example", "/%c3%a9"),
  ("https://a.example", "/?to=https://b.example"),
  ("https://a.example", "/?to=https://B.example"),
]

const spaces: [Str] = ["", " ", "  ", "\t", "\n"]

// Each bit of `capitals` is for a letter of the scheme and the site.
data Spelling { link: u8, capitals: u32, before: u8, after: u8 }

fn Spelling.text(self) -> Text {
  (start, rest) = different_links[@link % different_links.size]
  var text = Text(spaces[@before % spaces.size])
  for i in 0..start.size {
    letter = start[i..i + 1]
    text.add(if (@capitals >> i) & 1 == 1 { letter.upper_ascii() } else { Text(letter) })
  }

  "{text}{rest}{spaces[@after % spaces.size]}"
}

test "each link is taken once, however it's spelled" (spellings: List<Spelling>) {
  var db = sample(), tx = saved_state.fake_tx("bo", closing_time() - 1h), logged = Set<Int>()
  plain = List.filled_by(different_links.size, i => {
    Spelling { link: u8(i), capitals: 0, before: 0, after: 0 }
  })

  for spelling in spellings + plain {
    is_taken = {
      _ = log(fake_user("bo"), edit db, edit tx, "moss", :sketch, spelling.text(), "")
      true
    } catch _ {
      false
    }

    expect is_taken == logged.add(spelling.link % different_links.size)
  }
}

test "a character that has been drawn is retired, which makes room for another" {
  play(() => {
    Cast { battle, ann, bo, moss, .. } = gather()
    for i in 0..3 { _ = invent(ann, battle, "{i}") }
    _ = draw(bo, moss, :sketch)
    take_out(ann, moss, "Moss")

    expect bo.send(Server.characters.one(battle, moss)).is_retired
    expect bo.send(Server.characters.in_play(battle)).count(it => it.owner == "Ann") == 4
    expect draw(bo, moss, :sketch, link: "{knight}/two") fails e
      and e.message == "That character is no longer in play."
    _ = invent(ann, battle, "Ivy")
  })
}

test "a drawing is logged once, even if the server crashes or its disk fails" {
  set_time_limit(5m)
  play(() => {
    Cast { battle, ann, bo, moss, .. } = gather()
    call = logging(moss, :sketch)
    same_call = bo.with_header("idempotency-key", "first")
    _ = simulate(() => same_call.post_call(call))
    _ = same_call.send(call)
    expect ann.send(Server.gallery.in_battle(battle)).size == 1
  })
}

test "someone who withdraws their only drawing may change teams again" {
  play(() => {
    Cast { battle, bo, moss, pike, .. } = gather()
    decide(bo, battle, draw(bo, moss, :sketch), :withdraw)
    take_out(bo, pike, "Pike")
    bo.send(Server.teams.join(battle, :red))
  })
}

// ## Through the page

test "an artist is told of a bad link, and logs a drawing once over a bad network" with test_tabs {
  set_time_limit(2m)
  play(() => {
    Cast { battle, bo, moss, .. } = gather()
    tab = bo.open_tab("/battles/{battle}/characters/{moss}")
    tab.click("Finished piece")
    tab.type("Link to the picture", "javascript:alert(1)")
    tab.click("Log it")
    expect tab.has_text(css("form"), "Paste a full link")

    tab.type("Link to the picture", "https://gallery.example/moss")
    tab.set_network(each(:lost_request(1), :lost_reply(1)))
    tab.click("Log it")
    wait(45s)
    expect tab.texts(css(".pieces a")) == ["Moss, by Bo"] and tab.is_visible("Pending")
    expect tab.has_text(css(".pieces"), "Finished piece for Ann")
    expect tab.value("Link to the picture") == ""
  })
}

test "a link that's too long is refused as that, whatever its alphabet" with test_tabs {
  set_time_limit(2m)
  play(() => {
    Cast { battle, bo, moss, .. } = gather()
    tab = bo.open_tab("/battles/{battle}/characters/{moss}")
    tab.click("Sketch")
    tab.type("Link to the picture", "https://a.example/" + each("狐".repeat(170), "x".repeat(483)))
    tab.click("Log it")
    expect tab.texts(css(".field-error")) == ["That link is too long. Use a shorter one."]
  })
}

test "a site's name with an accent is refused as that, and taken in its xn-- form" with test_tabs {
  play(() => {
    Cast { battle, bo, moss, .. } = gather()
    tab = bo.open_tab("/battles/{battle}/characters/{moss}")
    tab.click("Sketch")
    tab.type("Link to the picture", "https://zoé.example/a")
    tab.click("Log it")
    expect tab.texts(css(".field-error"))
      == ["A site's name can't have accents, or letters other than a to z. Use its xn-- form."]

    tab.type("Link to the picture", "https://xn--zo-cja.example/a")
    tab.click("Log it")
    expect tab.texts(css(".pieces a")) == ["Moss, by Bo"]
  })
}

test "a teammate is warned that it's a gift, and the owner and the host get no form"
    with test_tabs {
  play(() => {
    Cast { battle, hana, ann, di, moss, .. } = gather()
    address = "/battles/{battle}/characters/{moss}"
    expect di.open_tab(address).has_text(css("form"), "earns no points")
    expect not ann.open_tab(address).is_visible("Log it")
    expect not hana.open_tab(address).is_visible("Log it")
  })
}

test "an artist whose drawing arrives just after the close is told so" with test_tabs {
  play(() => {
    Cast { battle, hana, ann, bo, moss, .. } = gather()
    tab = bo.open_tab("/battles/{battle}/characters/{moss}")
    tab.click("Sketch")
    tab.type("Link to the picture", "https://gallery.example/moss")
    tab.set_network(:late_request(2s))
    tab.click("Log it")
    hana.send(Server.hosting.close_now(battle))
    expect becomes_true(10s, () => tab.has_text(css("body"), "This battle has closed."))
    expect ann.send(Server.gallery.in_battle(battle)).is_empty()
  })
}

fn log_in_form(person: TestClient, battle: Str, character: Str, link: Str) -> BrowserTab {
  tab = person.open_tab("/battles/{battle}/characters/{character}")
  tab.click("Sketch")
  tab.type("Link to the picture", link)
  tab.click("Log it")
  tab
}

// Goes from a character's screen to that of the drawing that's just been logged.
fn destination(tab: BrowserTab, label: Str) -> Text? {
  expect tab.texts(css(".field-error, .form-error")) == []
  tab.click(label)
  tab.attribute("See it on art.example", "href")
}

test "a link that's pasted with a space around it is taken, and leads to the address alone"
    with test_tabs {
  set_time_limit(2m)
  play(() => {
    Cast { battle, bo, cy, moss, fern, dusk, .. } = gather()
    space = each("\u{a0}", "\u{202f}", "\u{3000}")
    bos = log_in_form(bo, battle, moss, "{knight}{space}")
    expect destination(bos, "Moss, by Bo") == knight
    expect log_in_form(bo, battle, moss, knight).texts(css(".field-error"))
      == ["You've already logged that link for this character."]

    cys = log_in_form(cy, battle, dusk, "{space}{knight}")
    expect destination(cys, "Dusk, by Cy") == knight
    expect cys.texts(css("#same-link a")) == ["Moss, by Bo"]
    expect becomes_true(10s, () => bos.texts(css("#same-link a")) == ["Dusk, by Cy"])

    expect destination(log_in_form(bo, battle, fern, "https://art.example{space}"), "Fern, by Bo")
      == "https://art.example"
    expect log_in_form(cy, battle, fern, space + space).texts(css(".field-error"))
      == ["Paste a full link, starting with https://."]
  })
}
