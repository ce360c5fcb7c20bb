import test_tabs { css }
import server/scenarios
import ./characters
import ./main { play }
import ./scenes { Cast, decide, draw, gather }

test "an owner follows a drawing to its artist's profile" with scenarios, test_tabs {
  play(() => {
    Cast { battle, ann, bo, moss, pike, .. } = gather()
    editor = bo.open_tab("/account")
    editor.type("About you", "I draw picture books.")
    editor.type("Portfolio", "https://bo.example/work")
    editor.click("Open for commissions")
    editor.click("Save profile")

    id = draw(bo, moss, :finished)
    decide(ann, battle, id, :acknowledge)
    _ = draw(ann, pike, :sketch)
    tab = ann.open_tab("/battles/{battle}/drawings/{id}")
    tab.click("Bo")
    expect tab.is_visible("I draw picture books.") and tab.is_visible("Open for commissions")
    expect tab.attribute("Portfolio on bo.example", "href") == "https://bo.example/work"
    expect tab.texts(css(".stats dd")) == ["10", "1", "0"]
    expect tab.texts(css(".character h3, .pieces a")) == ["Pike", "Moss, by Bo"]
  })
}

test "a portfolio that's pasted with a space around it leads to the address alone"
    with scenarios, test_tabs {
  set_time_limit(2m)
  play(() => {
    Cast { battle, ann, bo, pike, .. } = gather()
    bo_id = ann.send(Server.characters.one(battle, pike)).card.owner_id
    (editor, space) = (bo.open_tab("/account"), each("\u{a0}", "\u{202f}", "\u{3000}"))
    for (before, address, after) in [
      ("", "https://bo.example/work", space),
      (space, "https://bo.example/more", ""),
      ("", "https://bo.example", space),
    ] {
      editor.type("Portfolio", "{before}{address}{after}")
      editor.click("Save profile")
      expect editor.texts(css(".field-error, .form-error")) == []
      tab = ann.open_tab("/battles/{battle}/illustrators/{bo_id}")
      expect tab.attribute("Portfolio on bo.example", "href") == address
      tab.close()
    }

    editor.type("Portfolio", space)
    editor.click("Save profile")
    expect editor.texts(css(".field-error")) == ["Paste a full link, starting with https://."]
    expect bo.send(Server.profiles.mine()).portfolio is not none
    editor.type("Portfolio", "")
    editor.click("Save profile")
    expect bo.send(Server.profiles.mine()).portfolio is none
  })
}
