import test_tabs { css }
import server/scenarios
import ./account { joined, signed_in }
import ./main { play }
import ./scenes { Cast, gather, open_battle, player, run_out_of_time }

with scenarios

test "an illustrator joins a team, switches and leaves" with test_tabs {
  play(() => {
    (ann, di, bo) = (joined("Ann"), joined("Di"), joined("Bo"))
    _ = open_battle(signed_in("admin"), foxes: [ann, di], herons: [bo])
    tab = joined("Flo").open_tab("/")
    tab.click("Spring Swap")
    expect tab.has_text(css(".prompt"), "Herons could use you most.")

    tab.click("Join Foxes")
    expect tab.is_visible("You're on Foxes")
    expect tab.has_text(css(".corner.team-red"), "3 illustrators")
    tab.click("Switch to Herons")
    expect tab.is_visible("You're on Herons")
    expect tab.has_text(css(".corner.team-red"), "2 illustrators")
    expect tab.has_text(css(".corner.team-blue"), "2 illustrators")
    tab.click("Leave")
    expect tab.is_visible("Pick a side")
    expect tab.has_text(css(".corner.team-blue"), "1 illustrator")
  })
}

test "the host can't take a side" with test_tabs {
  play(() => {
    Cast { battle, hana, .. } = gather()
    expect not hana.open_tab("/battles/{battle}").is_visible("Join Foxes")
    expect hana.send(Server.teams.join(battle, :red)) fails e
      and e.message == "You're the host, so you can't take a side."
  })
}

test "nobody joins, switches or leaves once the battle has closed" with test_tabs {
  play(() => {
    Cast { battle, hana, .. } = gather()
    (ed, flo) = (player("Ed", battle, :red), joined("Flo"))
    run_out_of_time(hana, battle)
    tab = flo.open_tab("/battles/{battle}")
    expect tab.is_visible("Pencils down") and not tab.is_visible("Join Foxes")
    expect flo.send(Server.teams.join(battle, :red)) fails e
      and e.message == "This battle has closed."
    expect ed.send(Server.teams.join(battle, :blue)) fails e and e.kind is :forbidden
    expect ed.send(Server.teams.leave(battle)) fails e and e.kind is :forbidden
  })
}
