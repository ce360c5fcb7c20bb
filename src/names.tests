import calls { Edit }
import server/scenarios { anonymous }
import ./account
import ./characters
import ./main { play }
import ./people
import ./scenes { Cast, gather, invent, sheet_for }

test "neither a member nor a character takes a name with a line break" with scenarios {
  play(() => {
    Cast { battle, ann, bo, .. } = gather()
    (name, moss) = ("Bo\nSign in again", invent(ann, battle, "Moss"))
    expect bo.send(Server.account.rename(Edit.of("Bo", name))) fails e
      and e.message == "Keep the name to one line."
    expect invent(ann, battle, name) fails e and e.message == "Keep the name to one line."
    expect ann.send(
      Server.characters.update(moss, Edit.of(sheet_for("Moss"), sheet_for(name)))
    ) fails e and e.message == "Keep the name to one line."
  })
}

pub const line_breaks: [Str] = [
  "\n",
  "\r",
  "\r\n",
  "\u{b}",
  "\u{c}",
  "\u{85}",
  "\u{2028}",
  "\u{2029}",
]

test "every way to give a name refuses every kind of line break" with scenarios {
  set_time_limit(2m)
  play(() => {
    Cast { battle, hana, ann, .. } = gather()
    moss = invent(ann, battle, "Moss")
    for line_break in line_breaks {
      for name in ["{line_break}Bo", "B{line_break}o", "Bo{line_break}"] {
        replies = [
          anonymous().post_call(Server.account.join(name, "new@example.com", "a-password", none)),
          hana.post_call(Server.people.invite(name, "new@example.com", :member)),
          ann.post_call(Server.account.rename(Edit.of("Ann", name))),
          ann.post_call(Server.characters.add(battle, sheet_for(name))),
          ann.post_call(
            Server.characters.update(moss, Edit.of(sheet_for("Moss"), sheet_for(name)))
          ),
        ]
        expect replies.all(reply => reply.contains("Keep the name to one line."))
      }
    }

    expect ann.send(Server.account.rename(Edit.of("Ann", "Zoé 狐\tÅ"))) == "Zoé 狐\tÅ"
  })
}
