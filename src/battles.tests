import test_tabs { css }
import server/scenarios
import ./account { signed_in }
import ./hosting
import ./main { play }
import ./scenes { spring_swap }

test "the lobby lists the newest battles first, a page at a time" with scenarios, test_tabs {
  play(() => {
    admin = signed_in("admin")
    for number in 1..=9 {
      _ = admin.send(Server.hosting.open(Setup { ..spring_swap(), title: "{number}" }))
    }

    tab = admin.open_tab("/")
    expect tab.texts(css(".tile h2")).join(" ") == "9 8 7 6 5 4 3"
    tab.click("Older battles")
    expect tab.texts(css(".tile h2")) == ["2", "1"] and not tab.is_visible("Older battles")
  })
}
