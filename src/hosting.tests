import calls { ExportCall }
import test_tabs { css }
import server/scenarios { anonymous, wait }
import ./account { joined, signed_in }
import ./battles
import ./main { play }
import ./people { id_of, invited }
import ./scenes { Cast, decide, draw, gather, invent, moment, run_out_of_time, spring_swap }
import ./teams

with scenarios

test "a host opens a battle, and is told of their mistakes" with test_tabs {
  play(() => {
    (hana, _) = invited("hana", :host)
    tab = hana.open_tab("/")
    expect tab.is_visible("No battles yet")
    tab.click("Host a battle")
    tab.type("Title", "Spring Swap")
    tab.type("Red team", "Foxes")
    tab.type("Blue team", " FOXES")
    tab.type("Closing date", "2027-02-28T18:00")
    tab.click("Open the battle")
    expect tab.is_visible("Give the teams different names.")
    tab.type("Blue team", "Herons")
    tab.click("Open the battle")
    expect tab.is_visible("That time has passed. Choose a later one.")
    tab.type("Closing date", "2027-03-31T18:00")
    tab.click("Open the battle")

    expect tab.has_text(css("main"), "Spring Swap")
    [battle] = hana.send(Server.battles.lobby()).battles else panic("there should be one")
    expect battle.host == "hana" and battle.setup.closes_at == moment("2027-03-31T18:00:00Z")
  })
}

test "a member can't open a battle, and a visitor can't see any" with test_tabs {
  play(() => {
    ann = joined("ann")
    expect not ann.open_tab("/").is_visible("Host a battle")
    expect ann.send(Server.hosting.open(spring_swap())) fails e and e.kind is :forbidden
    expect anonymous().send(Server.battles.lobby()) fails e and e.kind is :signed_out
  })
}

test "only its own host changes, closes or decides a battle" {
  play(() => {
    Cast { battle, ann, .. } = gather()
    (ivo, ivo_id) = invited("Ivo", :host)
    renaming = Edit.of(spring_swap(), Setup { ..spring_swap(), title: "Mine" })
    expect ann.send(Server.hosting.hand_over(battle, ivo_id)) fails e and e.kind is :forbidden
    expect ivo.send(Server.hosting.hand_over(battle, ivo_id)) fails e and e.kind is :forbidden
    for other in [ann, ivo, signed_in("admin")] {
      expect other.send(Server.hosting.update(battle, renaming)) fails e and e.kind is :forbidden
      expect other.send(Server.hosting.close_now(battle)) fails e and e.kind is :forbidden
      expect other.send(announcing(battle, 0, 0)) fails e and e.kind is :forbidden
    }
  })
}

fn announcing(battle: Str, red: Int, blue: Int) -> ExportCall<()> {
  Server.hosting.announce(battle, Seen.of(Totals { red, blue }))
}

test "a drawing is settled after the closing date, and then the result is final" {
  play(() => {
    Cast { battle, hana, ann, bo, moss, .. } = gather()
    id = draw(bo, moss, :finished)
    expect hana.send(announcing(battle, 0, 0)) fails e and e.message == "The battle is still open."
    run_out_of_time(hana, battle)
    expect hana.send(announcing(battle, 0, 0)) fails e
      and e.message == "Settle every drawing first."
    decide(ann, battle, id, :acknowledge)
    expect hana.send(announcing(battle, 0, 0)) fails e and e.code == "changed_elsewhere"
    hana.send(announcing(battle, 0, 10))

    later = Setup { ..spring_swap(), closes_at: moment("2027-04-01T00:00:00Z") }
    expect hana.send(Server.hosting.update(battle, Edit.of(spring_swap(), later))) fails e
      and e.message == "The result has been announced, so that can't change."
    expect decide(hana, battle, id, :turn_down) fails e and e.message.contains("has been announced")
  })
}

test "a battle is handed only to a host who isn't playing, and the old host loses their say" {
  play(() => {
    Cast { battle, hana, bo, moss, .. } = gather()
    id = draw(bo, moss, :finished)
    ((ivo, ivo_id), (jo, jo_id), (_, flo_id)) =
      (invited("Ivo", :host), invited("Jo", :host), invited("Flo"))
    jo.send(Server.teams.join(battle, :red))
    expect hana.send(Server.hosting.successors(battle)).map(it => it.name) == ["Admin", "Ivo"]
    for unfit in [jo_id, flo_id, "nobody"] {
      expect hana.send(Server.hosting.hand_over(battle, unfit)) fails e and e.kind is :invalid
    }

    (if each(true, false) { copy hana } else { signed_in("admin") }).send(
      Server.hosting.hand_over(battle, ivo_id)
    )
    expect decide(hana, battle, id, :acknowledge) fails e and e.kind is :forbidden
    decide(ivo, battle, id, :acknowledge)
  })
}

test "the host renames a closed battle, reopens it and hands it over" with test_tabs {
  play(() => {
    Cast { battle, hana, ann, .. } = gather()
    wait(90s)
    hana.send(Server.hosting.close_now(battle))
    tab = hana.open_tab("/battles/{battle}/settings")
    tab.type("Title", "Long Spring")
    tab.click("Save")
    expect tab.texts(css("h1")) == ["Long Spring"] and tab.is_visible("Pencils down")
    tab.type("Closing date", "2027-02-01T12:00")
    tab.click("Save")
    expect tab.is_visible("That time has passed. Choose a later one.")
    tab.type("Closing date", "2027-04-01T12:00")
    tab.click("Save")
    _ = invent(ann, battle, "Ivy")

    tab.type("New host", "Admin")
    tab.click("Hand over")
    expect tab.address() == "/battles/{battle}"
    expect tab.is_visible("Hosted by Admin") and not tab.is_visible("Settings")
  })
}

test "a host who is made a plain member still settles their battle, but opens no other"
    with test_tabs {
  play(() => {
    Cast { battle, hana, ann, bo, moss, .. } = gather()
    (id, admin) = (draw(bo, moss, :sketch), signed_in("admin"))
    decide(ann, battle, id, :dispute)
    admin.send(Server.people.set_role(id_of(admin, "hana"), :member))

    tab = hana.open_tab("/")
    expect tab.is_visible("1 to settle") and not tab.is_visible("Host a battle")
    expect hana.send(Server.hosting.open(spring_swap())) fails e
      and e.message == "Only a host can open a battle. An admin can make you one."
    tab.visit("/battles/{battle}/drawings/{id}")
    tab.click("Count it as a finished piece")
    tab.type("Why?", "It's fully colored.")
    tab.click("Confirm")
    expect tab.is_visible("Earns 10 points")
  })
}
