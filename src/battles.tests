import test_tabs { css }
import server/scenarios { becomes_true, move_clock, wait }
import ./account { signed_in }
import ./main { play }
import ./scenes { close_at, moment, open_battle }

test "the lobby lists the newest battles first, a page at a time" with scenarios, test_tabs {
  play(() => {
    admin = signed_in("admin")
    for number in 1..=9 { _ = open_battle(admin, title: "{number}") }

    tab = admin.open_tab("/")
    expect tab.texts(css(".tile h2")).join(" ") == "9 8 7 6 5 4 3"
    tab.click("Older battles")
    expect tab.texts(css(".tile h2")) == ["2", "1"] and not tab.is_visible("Older battles")
  })
}

test "a click on a battle's score opens it" with scenarios, test_tabs {
  play(() => {
    admin = signed_in("admin")
    battle = open_battle(admin)
    tab = admin.open_tab("/")
    tab.point_at(css(".tile"), 200.0, 150.0)
    tab.pointer_down()
    tab.pointer_up()
    expect tab.address() == "/battles/{battle}"
  })
}

test "from 72 hours down to one, the time left is in whole hours" with scenarios, test_tabs {
  play(() => {
    admin = signed_in("admin")
    battle = open_battle(admin)
    close_at(admin, battle, moment("2027-03-04T09:30:00Z"))
    steps = [
      (0h, "in 3 days"),
      (1h, "in 71 hours"),
      (24h, "in 47 hours"),
      (46h, "in 1 hour"),
      (1h, "in 29 minutes"),
    ]
    for (time, words) in steps {
      // A tab that's open while a scene's clock jumps floods the simulated server.
      wait(time)
      tab = admin.open_tab("/battles/{battle}")
      expect tab.texts(css(".deadline strong")) == [words]
      tab.close()
    }
  })
}

test "an open page counts down by the server's clock" with scenarios, test_tabs {
  play(() => {
    admin = signed_in("admin")
    close_at(admin, open_battle(admin), moment("2027-03-03T09:00:00Z"))
    tab = admin.open_tab("/")
    expect tab.texts(css(".deadline strong")) == ["in 47 hours"]
    move_clock(1h)
    expect becomes_true(5s, () => tab.texts(css(".deadline strong")) == ["in 46 hours"])
  })
}
