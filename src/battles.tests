import test_tabs { css }
import server/scenarios
import ./account { signed_in }
import ./hosting
import ./main { play }
import ./scenes { spring_swap }

test "the lobby lists the newest battles first, a page at a time" with scenarios, test_tabs {
  play(() => {
    admin = signed_in("admin")
    for number in 1..=9 {
      _ = admin.send(Server.hosting.open(Setup { ..spring_swap(), title: "{number}" }))
    }

    tab = admin.open_tab("/")
    expect tab.texts(css(".tile h2")).join(" ") == "9 8 7 6 5 4 3"
    tab.click("Older battles")
    expect tab.texts(css(".tile h2")) == ["2", "1"] and not tab.is_visible("Older battles")
  })
}

test "a click on a battle's score opens it" with scenarios, test_tabs {
  play(() => {
    admin = signed_in("admin")
    battle = admin.send(Server.hosting.open(spring_swap()))
    tab = admin.open_tab("/")
    tab.point_at(css(".tile"), 200.0, 150.0)
    tab.pointer_down()
    tab.pointer_up()
    expect tab.address() == "/battles/{battle}"
  })
}
