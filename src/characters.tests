import tasks
import test_tabs { BrowserTab, css }
import server/scenarios
import ./account { joined, signed_in }
import ./battles
import ./hosting
import ./main { play }
import ./scenes {
  Cast, decide, draw, gather, invent, knight, open_battle, player, run_out_of_time, sheet_for,
  take_out,
}
import ./teams

with scenarios

test "only someone on a team adds a character, and only its owner edits it" {
  play(() => {
    Cast { battle, hana, ann, bo, moss, .. } = gather()
    sheet = sheet_for("Moss")
    expect invent(joined("Flo"), battle, "Fern") fails e and e.message == "Join a team first."

    renaming = Server.characters.update(moss, Edit.of(sheet, sheet_for("Mud")))
    expect bo.send(renaming) fails e and e.message == "That isn't your character."
    expect hana.send(renaming) fails e and e.kind is :forbidden
    expect bo.send(Server.characters.remove(moss, Seen.of(sheet))) fails e and e.kind is :forbidden
    expect ann.send(renaming).name == "Mud"
  })
}

test "the host can remove a character, but not one that has changed since they read it" {
  play(() => {
    Cast { battle, hana, ann, moss, .. } = gather()
    expect hana.send(Server.characters.remove(moss, Seen.of(sheet_for("Mud")))) fails e
      and e.code == "changed_elsewhere"
    hana.send(Server.characters.remove(moss, Seen.of(sheet_for("Moss"))))
    expect ann.send(Server.characters.one(battle, moss)) fails e and e.kind is :not_found
  })
}

test "of seven characters that are sent at once, five are added" {
  play(() => {
    Cast { battle, .. } = gather()
    ed = player("Ed", battle, :red)
    replies = tasks.map_index(7, i => ed.post_call(Server.characters.add(battle, sheet_for("{i}"))))
    expect replies.count(reply => reply.contains("You already have five characters")) == 2
    expect ed.send(Server.characters.in_play(battle)).count(it => it.relation == :own) == 5
  })
}

test "someone who has a character stays on their team" {
  play(() => {
    Cast { battle, .. } = gather()
    ed = player("Ed", battle, :red)
    ivy = invent(ed, battle, "Ivy")
    ed.send(Server.teams.join(battle, :red))
    expect ed.send(Server.teams.join(battle, :blue)) fails e
      and e.message.contains("team is settled")
    expect ed.send(Server.teams.leave(battle)) fails e and e.kind is :forbidden
    take_out(ed, ivy, "Ivy")
    ed.send(Server.teams.join(battle, :blue))
  })
}

test "no character is written once the battle has closed" {
  play(() => {
    Cast { battle, hana, ann, moss, .. } = gather()
    run_out_of_time(hana, battle)
    expect invent(ann, battle, "Ivy") fails e and e.message == "This battle has closed."
    expect ann.send(
      Server.characters.update(moss, Edit.of(sheet_for("Moss"), sheet_for("Mud")))
    ) fails e and e.message == "This battle has closed."
  })
}

// ## Through the page

test "an owner adds, edits and removes a character" with test_tabs {
  play(() => {
    ann = joined("Ann")
    tab = ann.open_tab("/battles/{open_battle(signed_in("admin"), foxes: [ann])}")
    tab.click("Add a character")
    tab.type("Name", "Moss")
    tab.type("In one line", "A damp knight")
    tab.type("Looks", " ")
    tab.click("Add a color")
    tab.type("Color 1", "#4a7c3a")
    tab.click("Put them in play")
    expect tab.is_visible("Describe them in up to 2,000 characters.")
    tab.type("Looks", "Green.")
    tab.click("Put them in play")
    expect tab.texts(css(".reference dd")) == ["Green.", "#4a7c3a"]

    tab.click("Edit")
    tab.type("Please avoid (optional)", "Fire.")
    tab.click("Remove the last")
    tab.click("Save")
    expect tab.texts(css(".reference dd")) == ["Green.", "Fire."]

    tab.click("Remove")
    tab.click("Remove them")
    expect tab.is_visible("No characters yet") and tab.is_visible("Foxes (0)")
  })
}

test "a player browses the other team's characters first, and can't change them" with test_tabs {
  play(() => {
    Cast { battle, ann, .. } = gather()
    tab = ann.open_tab("/battles/{battle}/characters")
    expect tab.texts(css(".character h3")) == ["Pike", "Wren"]
    tab.click("Foxes (3)")
    expect tab.texts(css(".character h3")) == ["Moss", "Fern", "Dusk"]

    tab.type("Search characters", "ren")
    expect tab.is_visible("Nobody matches")
    tab.click("Herons (1)")
    tab.click("Wren")
    expect tab.is_visible("Green, with an acorn for a helmet.")
    expect not tab.is_visible("Edit") and not tab.is_visible("Remove")
  })
}

test "an owner brings back their own character from an earlier battle" with test_tabs {
  play(() => {
    Cast { hana, ann, bo, .. } = gather()
    rematch = open_battle(hana, herons: [ann])
    _ = invent(ann, rematch, "Fern")

    tab = ann.open_tab("/battles/{rematch}/characters/new")
    expect tab.texts(css(".favorites button")) == ["Moss"]
    tab.click("Moss")
    expect tab.texts(css(".character h3")) == ["Moss"]
    tab.click("Put them in play")
    expect bo.send(Server.characters.in_play(rematch)).map(card => card.name) == ["Fern", "Moss"]
  })
}

// Ann had Moss and Fern in an earlier battle, and is about to add a character to a new one.
fn form_with_favorites() -> BrowserTab {
  Cast { hana, ann, .. } = gather()
  rematch = open_battle(hana, herons: [ann])
  ann.open_tab("/battles/{rematch}/characters/new")
}

test "an old favorite replaces what was typed only if its owner agrees" with test_tabs {
  play(() => {
    tab = form_with_favorites()
    tab.type("Looks", "An hour of writing.")
    if each(false, true) { tab.reload() }
    tab.click("Moss")
    expect tab.value("Looks") == "An hour of writing."
    tab.click("Keep mine")
    expect tab.value("Looks") == "An hour of writing."

    tab.click("Moss")
    tab.click("Replace it")
    expect tab.value("Name") == "Moss" and tab.value("Looks") == sheet_for("Moss").looks

    // Nothing of theirs is lost by going from one favorite to another.
    tab.click("Fern")
    expect tab.value("Name") == "Fern"
  })
}

// It finds the buttons by itself, so it also covers one that's added later.
test "no single click on a new character's screen loses what was typed" with test_tabs {
  set_time_limit(2m)
  play(() => {
    tab = form_with_favorites()
    if each(false, true) { tab.click("Fern") }
    field =
      each("Name", "In one line", "Looks", "Personality (optional)", "Please avoid (optional)")
    tab.type(field, "An hour of writing.")
    tab.click("Add a color")
    for button in tab.texts(css("main button:not(.primary)")) {
      tab.click(button)
      if tab.count(css("dialog[open]")) > 0 { tab.press("escape") }
      expect tab.value(field) == "An hour of writing."
    }
  })
}

// ## An artist needs a character

test "an artist needs a character in play, and can't remove their last once they've drawn"
    with test_tabs {
  set_time_limit(2m)
  play(() => {
    Cast { battle, hana, ann, moss, pike, .. } = gather()
    ed = player("Ed", battle, :blue)
    tab = ed.open_tab("/battles/{battle}/characters/{moss}")
    expect tab.is_visible("Describe a character first") and tab.count(css("form")) == 0
    for character in [moss, pike] {
      expect draw(ed, character, :finished) fails e and e.message == "Describe a character first."
    }

    tab.click("Describe a character")
    expect tab.address() == "/battles/{battle}/characters/new"
    reed = invent(ed, battle, "Reed")
    decide(ann, battle, draw(ed, moss, :finished), :acknowledge)
    expect ann.send(Server.battles.one(battle)).blue.points == 10

    expect take_out(ed, reed, "Reed") fails e and e.message.contains("last character")
    tab.visit("/battles/{battle}/characters/{reed}")
    expect tab.has_text(css("aside"), "Add another before you remove this one.")
    expect not tab.is_visible("Remove")
    lark = invent(ed, battle, "Lark")
    take_out(ed, reed, "Reed")
    take_out(hana, lark, "Lark")
    expect ann.send(Server.battles.one(battle)).blue.points == 10
    expect draw(ed, moss, :sketch, link: "{knight}/two") fails e
      and e.message == "Describe a character first."
  })
}

test "a last character can go once the drawing is withdrawn, or the battle has closed" {
  play(() => {
    Cast { battle, hana, bo, moss, pike, .. } = gather()
    id = draw(bo, moss, :sketch)
    expect take_out(bo, pike, "Pike") fails e and e.message.contains("last character")
    if each(true, false) {
      decide(bo, battle, id, :withdraw)
    } else {
      decide(hana, battle, id, :turn_down)
      expect take_out(bo, pike, "Pike") fails e and e.message.contains("last character")
      hana.send(Server.hosting.close_now(battle))
    }

    take_out(bo, pike, "Pike")
  })
}
