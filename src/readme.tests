// Follows the example in README.md, click by click. Change the two together.
import test_tabs { BrowserTab, css, open_tab }
import server/scenarios
import ./account { join_by_form, sign_in_by_form }
import ./main { play }

fn sign_out(tab: BrowserTab) {
  tab.click("Your menu")
  tab.click("Sign out")
}

fn enter_with(tab: BrowserTab, name: Str, team: Str, character: Str) {
  join_by_form(tab, name)
  tab.click("Spring Swap")
  tab.click("Join {team}")
  tab.click("Add a character")
  tab.type("Name", character)
  tab.type("In one line", "A small, damp knight")
  tab.type("Looks", "Green, with an acorn for a helmet.")
  tab.click("Put them in play")
}

test "the README's example goes from an empty server to a result" with scenarios, test_tabs {
  set_time_limit(2m)
  play(() => {
    tab = open_tab("/")
    sign_in_by_form(tab, "admin", "a-password")
    tab.click("Host a battle")
    tab.type("Title", "Spring Swap")
    tab.type("Red team", "Foxes")
    tab.type("Blue team", "Herons")
    tab.type("Closing date", "2027-03-08T09:00")
    tab.click("Open the battle")
    sign_out(tab)

    enter_with(tab, "Ann", "Foxes", "Moss")
    sign_out(tab)

    enter_with(tab, "Bo", "Herons", "Pike")
    tab.click("Characters")
    expect tab.is_visible("Up to 10 points")
    tab.click("Moss")
    tab.click("Finished piece")
    tab.type("Link to the picture", "https://art.example/moss")
    tab.click("Log it")
    sign_out(tab)

    sign_in_by_form(tab, "Ann", "a-password")
    tab.click("Spring Swap")
    tab.click(css(".sections a", showing: "Your studio"))
    tab.click("Moss, by Bo")
    tab.click("Acknowledge it")
    tab.click("Confirm")
    expect tab.is_visible("Earns 10 points")
    tab.click("Scoreboard")
    expect tab.texts(css(".score")) == ["0", "10"]
      and tab.texts(css(".waiting li strong")) == ["Bo"]
    sign_out(tab)

    sign_in_by_form(tab, "admin", "a-password")
    tab.click("Spring Swap")
    tab.click("Host's desk")
    tab.click("Close early")
    tab.click("Close it")
    tab.click("Announce the result")
    tab.click("Make it final")
    expect tab.is_visible("Herons won by 10 points")
  })
}
