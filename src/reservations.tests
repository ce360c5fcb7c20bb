import test_tabs { BrowserTab, css }
import server/backend { fake_user }
import server/scenarios { TestClient, becomes_true, kill, move_clock, start, wait }
import ./account { joined, signed_in }
import ./battles
import ./characters
import ./gallery
import ./hosting
import ./main { play }
import ./scenes {
  Cast, book, close_at, decide, draw, gather, holds, invent, moment, open_battle, player, rewrite,
  server_time, spring_swap, take_out,
}
import ./people { invited }
import ./rows { Player }
import ./state { character_of, closing_time, sample }

with scenarios

// In the order in which they were logged.
fn earnings(viewer: TestClient, battle: Str) -> List<Text> {
  viewer.send(Server.gallery.in_battle(battle)).reversed().map(it => "{it.artist} {it.points}")
}

fn refusal(artist: TestClient, character: Str) -> Text {
  _ = book(artist, character) catch e { return e.message }
  "It wasn't refused."
}

const reserved = "One of this owner's characters is reserved."
const too_soon = "Your last reservation for this owner ended less than 24 hours ago."

test "only an opponent who could log a drawing reserves a character" {
  play(() => {
    Cast { battle, hana, ann, di, bo, moss, .. } = gather()
    for fox in [ann, di] {
      expect refusal(fox, moss) == "You can only reserve an opponent's character."
    }

    for outsider in [hana, joined("Flo")] { expect refusal(outsider, moss) == "Join a team first." }
    expect refusal(player("Ed", battle, :blue), moss) == "Describe a character first."
    expect refusal(bo, "nobody") == "That character has been removed."
    expect holds(ann, battle).is_empty()
  })
}

test "an artist and an owner each have one reservation at a time, in each battle" {
  play(() => {
    Cast { battle, hana, ann, bo, cy, moss, fern, dusk, pike, .. } = gather()
    _ = book(bo, moss)
    for character in [moss, fern] { expect refusal(cy, character) == reserved }

    expect refusal(bo, dusk) == "You already have a reservation in this battle."
    wait(1h)
    _ = book(ann, pike)
    expect holds(joined("Flo"), battle) == ["Bo has Moss", "Ann has Pike"]

    second = open_battle(hana, foxes: [ann], herons: [bo])
    _ = invent(bo, second, "Pike")
    _ = book(bo, invent(ann, second, "Moss"))
    expect holds(ann, second) == ["Bo has Moss"]
  })
}

test "a reservation outlasts a restart and ends after 72 hours, and its artist then waits 24" {
  play(() => {
    Cast { battle, ann, bo, cy, moss, fern, .. } = gather()
    _ = book(bo, moss)
    kill()
    start([])
    wait(72h - 1m)
    expect holds(ann, battle) == ["Bo has Moss"]
    expect draw(cy, moss, :sketch) fails e and e.message == reserved
    wait(1m)
    expect holds(ann, battle).is_empty()
    cys = draw(cy, moss, :sketch)
    expect refusal(bo, fern) == too_soon
    for id in [cys, draw(bo, moss, :finished)] { decide(ann, battle, id, :acknowledge) }
    expect earnings(ann, battle) == ["Cy 5", "Bo 8"]

    wait(24h - 1m)
    expect refusal(bo, fern) == too_soon
    wait(1m)
    _ = book(bo, fern)
  })
}

test "a reservation that has run out counts as ended, even before its row is removed" {
  var db = sample(), tx = saved_state.fake_tx("bo", closing_time() - 240h)
  db.players.put(("spring", "cy"), Player { team: :blue })
  db.characters.put("wren", character_of("cy"))
  db.characters.put("dusk", character_of("di"))
  _ = reserve(fake_user("bo"), edit db, edit tx, "moss")

  (who, id, elapsed, why) = each(
    ("cy", "moss", 72h - 1ms, reserved),
    ("cy", "moss", 72h, ""),
    ("bo", "dusk", 72h - 1ms, "You already have a reservation in this battle."),
    ("bo", "dusk", 72h, ""),
    ("bo", "moss", 96h - 1ms, too_soon),
    ("bo", "moss", 96h, ""),
  )

  (user, now) = (fake_user(who), tx.now + elapsed)
  character = access.character(db, user, id)
  if why == "" {
    expect access.check_may_reserve(db, user, now, id, character) succeeds
  } else {
    expect access.check_may_reserve(db, user, now, id, character) fails e and "{e}".contains(why)
  }
}

test "a reservation that has run out doesn't come back if the clock is set back" {
  play(() => {
    Cast { battle, ann, bo, moss, .. } = gather()
    _ = book(bo, moss)
    wait(72h + 1m)
    move_clock(-2h)
    expect holds(ann, battle).is_empty()
  })
}

test "a reservation leaves the last day free, and none is made then" {
  play(() => {
    Cast { battle, hana, bo, cy, moss, dusk, .. } = gather()
    now = server_time()
    close_at(hana, battle, now + 30h)
    _ = book(bo, moss)
    expect bo.send(Server.reservations.standing(battle)).map(it => it.ends_at) == [now + 6h]
    wait(6h)
    expect holds(bo, battle).is_empty()
    expect refusal(cy, dusk) == "Nothing can be reserved in a battle's last 24 hours."
    _ = draw(cy, dusk, :sketch)
  })
}

test "other opponents can't log for a reserved owner until its artist has, but gifts are taken" {
  play(() => {
    Cast { battle, ann, di, bo, cy, moss, fern, dusk, .. } = gather()
    _ = book(bo, moss)
    for character in [moss, fern] {
      expect draw(cy, character, :sketch) fails e and e.message == reserved
    }

    _ = (draw(di, fern, :sketch), draw(bo, dusk, :sketch))
    wait(48h)
    expect holds(ann, battle) == ["Bo has Moss"]
    bos = draw(bo, moss, :finished)
    expect holds(ann, battle).is_empty()
    for id in [draw(cy, fern, :sketch), bos] { decide(ann, battle, id, :acknowledge) }
    expect earnings(ann, battle) == ["Di 0", "Bo 0", "Bo 10", "Cy 4"]
    expect ann.send(Server.battles.one(battle)).blue.points == 14
  })
}

test "logging any of the owner's characters ends a reservation, even if it's then withdrawn" {
  play(() => {
    Cast { battle, ann, bo, cy, moss, fern, .. } = gather()
    _ = book(bo, fern)
    decide(bo, battle, draw(bo, moss, :sketch), :withdraw)
    expect holds(ann, battle).is_empty() and refusal(bo, fern) == too_soon
    _ = book(cy, fern)
  })
}

test "an owner can't rewrite or remove a reserved character, but can their others" {
  play(() => {
    Cast { battle, ann, bo, moss, fern, .. } = gather()
    _ = book(bo, moss)
    why = "This character is reserved, so it can't be rewritten or removed until that ends."
    expect rewrite(ann, battle, moss, "Red.") fails e and e.message == why
    expect take_out(ann, moss, "Moss") fails e and e.message == why
    rewrite(ann, battle, fern, "Red.")
    take_out(ann, invent(ann, battle, "Ivy"), "Ivy")
    expect holds(ann, battle) == ["Bo has Moss"]
    wait(72h)
    rewrite(ann, battle, moss, "Red.")
  })
}

test "a reservation ends when its artist is left with no character in play" {
  play(() => {
    Cast { battle, hana, ann, di, dusk, pike, .. } = gather()
    (remover, dawn) = (if each(true, false) { copy di } else { hana }, invent(di, battle, "Dawn"))
    _ = book(di, pike)
    take_out(remover, dawn, "Dawn")
    expect holds(ann, battle) == ["Di has Pike"]
    take_out(remover, dusk, "Dusk")
    _ = invent(di, battle, "Dusk")
    expect holds(ann, battle).is_empty() and refusal(di, pike) == too_soon
    _ = book(ann, pike)
  })
}

test "the host's removal of a character ends the reservation on it, and its owner's if it was their last" {
  play(() => {
    Cast { battle, hana, ann, bo, cy, moss, fern, pike, .. } = gather()
    if each(true, false) { _ = draw(ann, pike, :sketch) }  // He's then retired, and not deleted.
    _ = (book(ann, pike), book(bo, moss))
    take_out(hana, fern, "Fern")
    expect holds(ann, battle).size == 2
    take_out(hana, pike, "Pike")
    expect holds(ann, battle).is_empty()
    _ = draw(cy, moss, :sketch)
  })
}

test "an earlier closing date shortens a reservation, and a later one doesn't lengthen it" {
  play(() => {
    Cast { battle, hana, ann, bo, cy, moss, dusk, .. } = gather()
    _ = book(bo, moss)
    for date in [moment("2027-03-03T09:00:00Z"), spring_swap().closes_at] {
      expect close_at(ann, battle, date) fails e
        and e.message == "Only this battle's host can do that."
      close_at(hana, battle, date)
      expect bo.send(Server.reservations.standing(battle)).map(it => it.ends_at)
        == [moment("2027-03-02T09:00:00Z")]
    }

    _ = book(cy, dusk)
    hana.send(Server.hosting.close_now(battle))
    close_at(hana, battle, spring_swap().closes_at)
    expect holds(bo, battle).is_empty() and refusal(cy, dusk) == too_soon
  })
}

test "if a new date ends a reservation at once, its artist still waits a full 24 hours" {
  play(() => {
    Cast { battle, hana, bo, moss, .. } = gather()
    _ = book(bo, moss)
    wait(30h)
    close_at(hana, battle, server_time() + 2h)
    close_at(hana, battle, spring_swap().closes_at)
    expect holds(bo, battle).is_empty()
    wait(24h - 1m)
    expect refusal(bo, moss) == too_soon
    wait(1m)
    _ = book(bo, moss)
  })
}

test "only its artist or the host ends a reservation, and the artist can then log but not reserve" {
  play(() => {
    Cast { battle, hana, ann, di, bo, cy, moss, fern, dusk, .. } = gather()
    ending = Server.reservations.end(book(bo, moss))
    _ = book(cy, dusk)
    for other in [ann, di, cy, signed_in("admin")] {
      expect other.send(ending) fails e
        and e.message == "Only its artist or the host can end a reservation."
    }

    (if each(true, false) { hana } else { copy bo }).send(ending)
    expect holds(ann, battle) == ["Cy has Dusk"]
    wait(24h - 1m)
    for character in [moss, fern] {
      expect refusal(bo, character) == too_soon
      _ = draw(bo, character, :sketch)
    }

    // A screen that still shows the old reservation can't end the new one.
    wait(1m)
    _ = book(bo, moss)
    expect bo.send(ending) fails e and e.message == "That reservation has already ended."
    expect holds(ann, battle) == ["Cy has Dusk", "Bo has Moss"]
  })
}

// ## Through the page
// A tab that's open while a scene's clock jumps floods the simulated server, so none is.

const bo_has_moss = "Bo has reserved Moss until Mar 4, 2027, 9:00 AM. That ends in 71 hours."

test "an opponent reserves a character, and all its owner's screens say who has it" with test_tabs {
  set_time_limit(2m)
  play(() => {
    Cast { battle, hana, ann, di, bo, cy, moss, fern, .. } = gather()
    tab = bo.open_tab("/battles/{battle}/characters/{moss}")
    tab.click("I'm drawing this")
    wait(5s)
    expect tab.texts(css("#reserved p"))
      == [bo_has_moss, "Logging any of Ann's characters ends it."]
    expect tab.is_visible("Log it") and not tab.is_visible("I'm drawing this")

    for (person, has_form) in [(ann, false), (cy, false), (hana, false), (di, true)] {
      for character in [moss, fern] {
        other = person.open_tab("/battles/{battle}/characters/{character}")
        expect other.texts(css("#reserved p"))[0] == bo_has_moss
        expect other.is_visible("Log it") == has_form and not other.is_visible("I'm drawing this")
        other.close()
      }
    }
  })
}

test "only an opponent who could log is offered a reservation, and is told why it's refused"
    with test_tabs {
  set_time_limit(2m)
  play(() => {
    Cast { battle, hana, ann, di, bo, moss, dusk, .. } = gather()
    for person in [hana, ann, di, player("Ed", battle, :blue), joined("Flo")] {
      expect not person.open_tab("/battles/{battle}/characters/{dusk}")
        .is_visible("I'm drawing this")
    }

    _ = book(bo, moss)
    tab = bo.open_tab("/battles/{battle}/characters/{dusk}")
    tab.click("I'm drawing this")
    expect tab.has_text(css("#reserve"), "You already have a reservation in this battle.")
  })
}

test "the form comes back to an open screen when the reservation runs out" with test_tabs {
  play(() => {
    Cast { battle, bo, cy, moss, .. } = gather()
    _ = book(bo, moss)
    wait(72h - 20s)
    tab = cy.open_tab("/battles/{battle}/characters/{moss}")
    expect not tab.is_visible("Log it")
    expect becomes_true(30s, () => tab.is_visible("Log it") and tab.is_visible("I'm drawing this"))
  })
}

test "an owner is told why a character can't change, and keeps what they had typed" with test_tabs {
  play(() => {
    Cast { battle, ann, bo, moss, fern, .. } = gather()
    editor = ann.open_tab("/battles/{battle}/characters/{moss}/edit")
    editor.type("Looks", "Red.")
    id = book(bo, moss)
    editor.click("Save")
    expect editor.has_text(css("form"), "This character is reserved")

    tab = ann.open_tab("/battles/{battle}/characters/{moss}")
    expect tab.has_text(css("#reserved"), "you can't edit or remove Moss until then")
    expect not tab.is_visible("Edit") and not tab.is_visible("Remove")
    tab.visit("/battles/{battle}/characters/{fern}")
    expect tab.is_visible("Edit") and tab.is_visible("Remove")

    bo.send(Server.reservations.end(id))
    editor.click("Save")
    expect bo.send(Server.characters.one(battle, moss)).sheet.looks == "Red."
  })
}

fn waiting_foxes(tab: BrowserTab) -> List<Text> { tab.texts(css(".waiting.team-red li strong")) }

test "a reserved owner is still waiting, but is marked and listed after the free ones"
    with test_tabs {
  set_time_limit(2m)
  play(() => {
    Cast { battle, hana, ann, di, bo, cy, moss, dusk, .. } = gather()
    tab = cy.open_tab("/battles/{battle}")
    expect waiting_foxes(tab) == ["Ann", "Di"] and tab.has_text(css(".how"), "for up to 72 hours")
    _ = book(bo, moss)
    wait(5s)
    for each_tab in [ann.open_tab("/battles/{battle}"), hana.open_tab("/battles/{battle}"), tab] {
      expect waiting_foxes(each_tab) == ["Di", "Ann"]
        and each_tab.texts(css(".held")) == [bo_has_moss]
    }

    // Dusk comes first even once she pays less.
    decide(di, battle, draw(cy, dusk, :sketch), :acknowledge)
    ann_id = ann.send(Server.characters.one(battle, moss)).card.owner_id
    marks = css(".character :is(h3, .reserved)")
    tab.visit("/battles/{battle}/characters")
    expect tab.texts(marks) == ["Dusk", "Moss", "Reserved", "Fern", "Reserved"]
    for screen in ["studio", "illustrators/{ann_id}"] {
      expect ann.open_tab("/battles/{battle}/{screen}").texts(marks)
        == ["Moss", "Reserved", "Fern", "Reserved"]
    }
  })
}

test "ten Herons who each reserve the first Fox who is waiting earn all 100 points" with test_tabs {
  set_time_limit(5m)
  play(() => {
    (hana, _) = invited("Hana", :host)
    battle = open_battle(hana)
    for i in 0..10 { _ = scenes.artist("Fox{i}", battle, :red) }
    herons = List.filled_by(10, i => scenes.artist("Heron{i}", battle, :blue))
    for heron in herons {
      tab = heron.open_tab("/battles/{battle}")
      tab.click(css(".waiting.team-red li:first-child .name-tag"))
      tab.click("I'm drawing this")
      tab.close()
    }

    for heron in herons {
      [own] = heron.send(Server.reservations.standing(battle)).filter(it => it.is_yours)
        else panic("they have one")
      decide(hana, battle, draw(heron, own.character_id, :finished), :acknowledge)
    }

    tab = hana.open_tab("/battles/{battle}")
    expect tab.texts(css(".score")) == ["0", "100"] and waiting_foxes(tab).is_empty()
  })
}

test "the studio has what a reservation would pay, and leads to the form" with test_tabs {
  play(() => {
    Cast { battle, ann, bo, cy, moss, fern, .. } = gather()
    cys = draw(cy, moss, :finished)
    _ = book(bo, fern)
    expect not cy.open_tab("/battles/{battle}/studio").is_visible("Your reservation")
    (tab, shown) =
      (bo.open_tab("/battles/{battle}/studio"), css("#your-reservation :is(dt, dd, small)"))
    expect tab.texts(css("#your-reservation p"))
      == ["You've reserved Fern until Mar 4, 2027, 9:00 AM. That ends in 71 hours."]
    expect tab.texts(shown) == [
      "Finished piece",
      "10 points",
      "Sketch",
      "5 points",
      "Ann has received 0 drawings. With 1 more on the way, yours may end up worth less.",
    ]

    decide(ann, battle, cys, :acknowledge)
    wait(5s)
    expect tab.texts(shown)
      == ["Finished piece", "8 points", "Sketch", "4 points", "Ann has received 1 drawing."]
    tab.click("Log your drawing")
    expect tab.address() == "/battles/{battle}/characters/{fern}" and tab.is_visible("Log it")

    decide(bo, battle, draw(bo, moss, :sketch), :withdraw)
    tab.visit("/battles/{battle}/studio")
    expect not tab.is_visible("Your reservation")
    expect ann.send(Server.battles.one(battle)).blue.points == 10
  })
}

test "an artist sees that their time has been cut short, and is asked before giving up"
    with test_tabs {
  play(() => {
    Cast { battle, hana, bo, moss, .. } = gather()
    _ = book(bo, moss)
    close_at(hana, battle, moment("2027-03-03T09:00:00Z"))
    wait(1m)
    tab = bo.open_tab("/battles/{battle}/studio")
    expect tab.texts(css(".deadline strong")) == ["in 47 hours"]
    expect tab.texts(css("#your-reservation p"))
      == ["You've reserved Moss until Mar 2, 2027, 9:00 AM. That ends in 23 hours."]

    tab.click("Give it up")
    tab.click("Keep it")
    expect holds(bo, battle) == ["Bo has Moss"]
    tab.click("Give it up")
    tab.click("Give up")
    expect holds(bo, battle).is_empty() and not tab.is_visible("Your reservation")
  })
}

test "the desk lists the soonest to end first, and the host is asked before ending one"
    with test_tabs {
  play(() => {
    Cast { battle, hana, ann, di, bo, cy, moss, dusk, pike, .. } = gather()
    for (artist, character) in [(di, pike), (bo, moss), (cy, dusk)] {
      wait(1h)
      _ = book(artist, character)
    }

    wait(1m)
    (tab, artists) = (hana.open_tab("/battles/{battle}/desk"), css(".reservations .who"))
    expect tab.texts(artists) == ["Di", "Bo", "Cy"]
    expect tab.texts(css(".reservations tbody tr:nth-child(2) td > div > *"))
      == ["Moss", "for Ann", "in 70 hours", "Mar 4, 2027, 11:00 AM"]

    tab.click("End it for Bo")
    expect tab.is_visible("End Bo's reservation of Moss?") and holds(ann, battle).size == 3
    tab.click("End the reservation")
    expect tab.texts(artists) == ["Di", "Cy"]
    tab.visit("/battles/{battle}")
    expect tab.texts(css(".score")) == ["0", "0"]
  })
}

test "the host's question goes when its reservation does, and doesn't pass to the next one"
    with test_tabs {
  play(() => {
    Cast { battle, hana, bo, cy, moss, .. } = gather()
    id = book(bo, moss)
    tab = hana.open_tab("/battles/{battle}/desk")
    tab.click("End it for Bo")
    bo.send(Server.reservations.end(id))
    _ = book(cy, moss)
    wait(5s)
    expect not tab.is_visible("End the reservation") and tab.is_visible("End it for Cy")
    expect holds(bo, battle) == ["Cy has Moss"]
  })
}

test "someone who is refused for two reasons is given the first, and is asked for a character only if that's it"
    with test_tabs {
  set_time_limit(2m)
  play(() => {
    Cast { battle, di, bo, cy, moss, fern, dusk, pike, .. } = gather()
    _ = (book(bo, moss), book(cy, dusk))
    for character in [dusk, fern] { expect refusal(bo, character) == reserved }

    ed = player("Ed", battle, :blue)
    expect refusal(ed, moss) == "Describe a character first."
    eds = ed.open_tab("/battles/{battle}/characters/{moss}")
    expect eds.is_visible("Reserved") and eds.is_visible("Describe a character first")
    cys = cy.open_tab("/battles/{battle}/characters/{moss}")
    expect cys.is_visible("Until then, no other opponent can log a drawing for Ann.")
    expect not cys.is_visible("Describe a character first")

    _ = draw(di, pike, :sketch)
    expect take_out(di, dusk, "Dusk") fails e
      and e.message.starts_with("This character is reserved")
    dis = di.open_tab("/battles/{battle}/characters/{dusk}")
    expect dis.is_visible("Reserved") and not dis.is_visible("Your only character in play")
  })
}
