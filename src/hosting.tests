import test_tabs { css }
import server/scenarios { anonymous }
import ./account { joined }
import ./battles
import ./main { play }
import ./people { invited }
import ./scenes { moment, spring_swap }

with scenarios

test "a host opens a battle, and is told of their mistakes" with test_tabs {
  play(() => {
    (hana, _) = invited("hana", :host)
    tab = hana.open_tab("/")
    expect tab.is_visible("No battles yet")
    tab.click("Host a battle")
    tab.type("Title", "Spring Swap")
    tab.type("Red team", "Foxes")
    tab.type("Blue team", " FOXES")
    tab.type("Closing date", "2027-02-28T18:00")
    tab.click("Open the battle")
    expect tab.is_visible("Give the teams different names.")
    tab.type("Blue team", "Herons")
    tab.click("Open the battle")
    expect tab.is_visible("That time has passed. Choose a later one.")
    tab.type("Closing date", "2027-03-31T18:00")
    tab.click("Open the battle")

    expect tab.has_text(css("main"), "Spring Swap")
    [battle] = hana.send(Server.battles.lobby()).battles else panic("there should be one")
    expect battle.host == "hana" and battle.setup.closes_at == moment("2027-03-31T18:00:00Z")
  })
}

test "a member can't open a battle, and a visitor can't see any" with test_tabs {
  play(() => {
    ann = joined("ann")
    expect not ann.open_tab("/").is_visible("Host a battle")
    expect ann.send(Server.hosting.open(spring_swap())) fails e and e.kind is :forbidden
    expect anonymous().send(Server.battles.lobby()) fails e and e.kind is :signed_out
  })
}
