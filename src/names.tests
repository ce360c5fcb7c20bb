import calls { Edit }
import test_tabs { BrowserTab, css }
import server/backend { fake_user }
import server/saved_state
import server/scenarios { Reply, TestClient, anonymous }
import ../share/contest { Setup }
import ../share/sheet { Sheet }
import ./account
import ./characters
import ./drawings
import ./hosting
import ./main { play }
import ./people
import ./scenes { Cast, gather, invent, sheet_for, spring_swap }
import ./state { closing_time, sample }
import ./battles

test "neither a member nor a character takes a name with a line break" with scenarios {
  play(() => {
    Cast { battle, ann, bo, moss, .. } = gather()
    name = "Bo\nSign in again"
    expect bo.send(Server.account.rename(Edit.of("Bo", name))) fails e
      and e.message == "Keep the name to one line."
    expect invent(ann, battle, name) fails e and e.message == "Keep the name to one line."
    expect ann.send(
      Server.characters.update(moss, Edit.of(sheet_for("Moss"), sheet_for(name)))
    ) fails e and e.message == "Keep the name to one line."
  })
}

pub const line_breaks: [Str] = [
  "\n",
  "\r",
  "\r\n",
  "\u{b}",
  "\u{c}",
  "\u{85}",
  "\u{2028}",
  "\u{2029}",
]

// Tries each way to name a member or a character.
fn give_to_each(
  name: Str,
  battle: Str,
  hana: TestClient,
  ann: TestClient,
  moss: Str,
) -> List<Reply> {
  [
    anonymous().post_call(Server.account.join(name, "new@example.com", "a-password", none)),
    hana.post_call(Server.people.invite(name, "new@example.com", :member)),
    ann.post_call(Server.account.rename(Edit.of("Ann", name))),
    ann.post_call(Server.characters.add(battle, sheet_for(name))),
    ann.post_call(Server.characters.update(moss, Edit.of(sheet_for("Moss"), sheet_for(name)))),
  ]
}

test "every way to give a name refuses every kind of line break" with scenarios {
  set_time_limit(2m)
  play(() => {
    Cast { battle, hana, ann, moss, .. } = gather()
    for line_break in line_breaks {
      for name in ["{line_break}Bo", "B{line_break}o", "Bo{line_break}"] {
        replies = give_to_each(name, battle, hana, ann, moss)
        expect replies.all(reply => reply.contains("Keep the name to one line."))
      }
    }

    expect ann.send(Server.account.rename(Edit.of("Ann", "Zoé 狐\tÅ"))) == "Zoé 狐\tÅ"
  })
}

// ## Marks that change the direction of the text after them

const reason = "This has an invisible mark that can turn text backward. Delete it all, and type it"
  + " again without pasting."

fn errors(tab: BrowserTab) -> List<Text> { tab.texts(css(".field-error, .form-error")) }

test "each form refuses a name that could turn the app's words backward, and says what to do"
    with scenarios, test_tabs {
  set_time_limit(2m)
  play(() => {
    Cast { battle, hana, bo, pike, .. } = gather()
    name = each("Bo\u{202e}", "Bo\u{2067}")
    tab = bo.open_tab("/account")
    tab.type("The name that you sign your work with", name)
    tab.click("Save name")
    expect errors(tab) == ["Name: {reason}"] and bo.send(Server.account.my_name()) == "Bo"

    tab.visit("/battles/{battle}/characters/{pike}/edit")
    tab.type("Name", name)
    tab.click("Save")
    expect errors(tab) == [reason]

    settings = hana.open_tab("/battles/{battle}/settings")
    for label in ["Title", "Red team", "Blue team"] {
      was = settings.value(label)
      settings.type(label, name)
      settings.click("Save")
      expect errors(settings) == [reason] and settings.attribute(label, "aria-invalid") == "true"
      settings.type(label, was)
    }
  })
}

// Each has `name` in one place.
pub fn setups_with(name: Str) -> List<Setup> {
  [
    Setup { ..spring_swap(), title: name },
    Setup { ..spring_swap(), red_name: name },
    Setup { ..spring_swap(), blue_name: name },
  ]
}

const marks = "\u{202a}\u{202b}\u{202c}\u{202d}\u{202e}\u{2066}\u{2067}\u{2068}\u{2069}"

test "just those nine characters are direction marks" {
  for code in 0..0x11_0000 {
    c = Char.of(code) else continue
    expect has_direction_mark("B{c}o") == marks.contains("{c}")
  }
}

test "every way to give a name refuses every direction mark" with scenarios {
  set_time_limit(2m)
  play(() => {
    Cast { battle, hana, ann, moss, .. } = gather()
    for mark in marks.chars {
      for name in ["{mark}Bo", "B{mark}o", "Bo{mark}"] {
        var replies = give_to_each(name, battle, hana, ann, moss)
        for setup in setups_with(name) {
          replies.push(hana.post_call(Server.hosting.open(setup)))
          replies.push(hana.post_call(Server.hosting.update(battle, Edit.of(spring_swap(), setup))))
        }

        expect replies.all(reply => reply.contains(reason))
      }
    }
  })
}

test "names in Arabic, Hebrew or Persian, and those with emoji, are taken" with scenarios {
  play(() => {
    Cast { battle, hana, bo, .. } = gather()
    name = each("نور", "נועה\u{200f}", "علی\u{200c}رضا", "Bo 👩\u{200d}🎨", "Bo\u{202f}B")
    expect bo.send(Server.account.rename(Edit.of("Bo", name))) == name
    hana.send(Server.people.invite(name, "new@example.com", :member))
    anonymous().send(Server.account.join(name, "other@example.com", "a-long-password", none))
    _ = invent(bo, battle, name)
    for setup in setups_with(name) { _ = hana.send(Server.hosting.open(setup)) }
  })
}

test "a name that was saved with a mark stays, and stops nothing else from being saved" {
  var db = sample(), tx = saved_state.fake_tx("bo", closing_time() - 1h)
  (moss, now) = (sheet_for("Moss\u{202e}"), tx.now)
  was = Setup { ..spring_swap(), title: "A\u{202e}", red_name: "B\u{202e}", blue_name: "C\u{202e}" }
  db.drawings.remove("sketch")  // Its made-up id would come after a new drawing's.
  db.names.put("bo", "Bo\u{202e}")
  _ = db.characters.update("moss", it => { it.sheet = moss })
  _ = db.battles.update("spring", it => { it.setup = was })

  before = copy db
  match each("log", "keep name", "looks", "settings") {
    "log" =>
      _ = drawings.log(fake_user("bo"), edit db, edit tx, "moss", :sketch, "https://a.example", "")
    "keep name" => _ = account.rename(fake_user("bo"), edit db, Edit.of("Bo\u{202e}", "Bo\u{202e}"))
    "looks" => {
      saved_state.act_as(edit tx, "ann")
      dragon = Sheet { ..moss, looks: "A red dragon" }
      expect characters.update(fake_user("ann"), edit db, now, "moss", Edit.of(moss, dragon))
        == dragon
    }
    else => {
      saved_state.act_as(edit tx, "hana")
      setup = each(
        Setup { ..was, theme: "Frogs", closes_at: closing_time() + 24h },
        Setup { ..was, title: "A" },
        Setup { ..was, red_name: "B" },
        Setup { ..was, blue_name: "C" },
      )
      expect hosting.update(fake_user("hana"), edit db, now, "spring", Edit.of(was, setup)) == setup
    }
  }

  saved_state.run_rules(before, db, edit tx)
  expect tx.broken_rule is none
}

test "a line break is refused before a mark is, but a title or a team's name may have one"
    with scenarios {
  play(() => {
    Cast { battle, hana, bo, .. } = gather()
    name = "Bo\u{202e}\nB"
    expect bo.send(Server.account.rename(Edit.of("Bo", name))) fails e
      and e.message == "Keep the name to one line."
    expect invent(bo, battle, name) fails e and e.message == "Keep the name to one line."

    setup = Setup { ..spring_swap(), title: "Autumn\nSwap", red_name: "Red\nFoxes" }
    autumn = hana.send(Server.hosting.open(setup))
    expect hana.send(Server.battles.one(autumn)).setup == setup
  })
}
