# Swap Battle

A team drawing contest for illustrators. Pick a side, describe a few characters in words, and score by drawing the other team's. The fewer drawings an owner has had, the more the next one pays, and the scoreboard lists who is still waiting. An artist can reserve a character for up to 72 hours while they draw it. Pictures are posted elsewhere and logged here by their link. A drawing's screen lists the battle's others with the same link, and warns if another artist logged it first. The owner acknowledges or disputes each one, and the host settles disputes and announces the result. NOTES.md has the rules.

## Starting it
    ADMIN_EMAIL=you@example.com ADMIN_PASSWORD=a-long-password stet run --watch

Open http://127.0.0.1:8081, sign in as that admin and choose "Host a battle". Others create their own accounts, with a code that's mailed to them, which `stet run` prints instead. It needs Node 22.15 or later. The server also starts with no settings, but then nobody can host.

On the People screen, an admin makes people hosts, and can demote or disable any other admin. A host can see everyone's address, and invite or disable members. An admin can take over a battle that they aren't playing in, and can then read its messages.

## Limits
- A battle takes 20,000 drawings, and an artist 1,000 of those, whatever becomes of them. So twenty accounts can fill a battle, and turning their drawings down makes no room.
- Each person can send 50 messages about a drawing, and everyone but the host 500 in a battle. A decision's note isn't counted.
- The list of all drawings is sent whole. In a full battle with the longest names, that's 30 to 40 MB before compression.
- One member alone can still store about 11 MB in each battle: 500 of the longest messages, which are 2 MB, and 1,000 drawings with a note on withdrawing each. An owner can add about 45 KB for each drawing that they're given, with a new longest sheet and two notes. So two members who draw for each other can store about 100 MB in a battle, and a full battle of such drawings takes about 1 GB. Nothing limits a host's rulings and their notes.
- The server also keeps its reply to each save for up to a day, so that a repeat isn't saved twice. A member who saved the longest sheet 10,000 times over held about 200 MB that way. Stet refuses such a member when memory is 70% full, a little before it refuses the others.
- Nothing limits how many people join, and a server whose memory is full refuses whatever a member would add, even an owner's acknowledgment. A host's small changes still work.
- The form for a new character is sent all of its owner's old favorites, so it may not load for someone who has written many thousands.
- A link's site has to be named in plain ASCII, with no accents or other alphabets. So https://zoé.example/a is refused, and its other form, https://xn--zo-cja.example/a, is taken. That goes for a portfolio too.
- A name that an earlier build saved with a mark that turns text backward still does that, until its owner changes it.
- "Same link" compares links and not pictures, so the same picture at another address isn't noticed. Even http for https, or ?x=1 at the end, makes another link. Other battles aren't searched.
- "Same link" and its warning leave out a withdrawn or turned-down drawing for anyone who may not see it. So an owner can be told of a different first artist than the host is, or of none. Their warning says what it goes by.
- Anyone can join, so one person with two addresses can play on both teams and acknowledge their own drawings.
- A host or an admin keeps their powers while they play. A host can disable an opponent, and an admin can choose the host of a battle that they're playing in.
- A drawn character that the host removes can still be read at its address, and an undrawn one is deleted for good. After the result, a bad link or caption can't be hidden.
- Closing goes by the server's clock. If that's set back by over a minute, to before the closing date, an undecided battle takes drawings again, even one that the host closed early.
- Reservations go by that clock too. Setting it back gives a standing one more time, but doesn't bring back one that ran out while the server was up.
- Nothing stops teammates from taking turns to reserve an owner and never drawing, until the last day. The host can end each reservation. A disabled member's stands until it runs out or the host ends it.
- It's no secret that a withdrawn or turned-down drawing once existed. It was public until then, and its character is retired and not deleted.

## What's proved, and what's only tested
    stet prove --thorough && stet test --thorough --scripts

The proofs are about the server, and not the page. They trust Stet's store, and cover what this build saves, not what an earlier one did. Gaps that several rules share are under "Only tested", at the end.

**Proved of every change to the data** (`State.rules` in src/state.stet):
- Only a character's owner or the host acknowledges a drawing, and never its artist. Only the owner disputes one, and none goes back to pending.
- Only the host turns a drawing down, changes its kind or reverses a decision. Only its artist withdraws it.
- A drawing is logged in its artist's own name, with the true owner and teams, while the battle is open. Its artist has a character in play.
- A drawing is never deleted, and its link never changes. Nobody logs over 1,000 in a battle, and no battle takes over 20,000.
- A new drawing keeps a copy of its character's whole sheet as it stands. That copy is never changed, deleted or swapped for another.
- People choose only their own team and write only their own characters, while the battle is open. Nobody has over five characters in play in a battle.
- While the battle is open, someone with a drawing that they haven't withdrawn can't remove their last character in play. Only the host can.
- No member or character is given a name with a line break. What counts as a break is only tested.
- No member, character, team or battle is given a name with a mark that turns text backward. Which marks those are, and that an old name stops nothing else from being saved, are only tested.
- Nobody changes team while they have a character, or a drawing that they haven't withdrawn. So the teams that a drawing is scored by stay true.
- A host never plays in their own battle. It's handed only to a host or an admin who can sign in.
- A closing date is never set in the past. The result waits for every drawing to be settled, and then neither the battle nor its drawings change.
- Only a drawing's artist, its owner and the host write messages about it, each from their own account. Nobody changes one.
- Nobody but its host sends a message in a battle once they've sent 500 there. That count has all of theirs, whichever build saved them and whatever became of the drawings, and no decision's note. That a decision is still taken at the limit is only tested.

**Proved of reservations:**
- An artist reserves only in their own name, and only an opponent's character that's in play. They need a character in play too.
- An artist waits at least 24 hours after a reservation ends before reserving for the same owner again.
- In a battle, no artist and no owner has two.
- While one stands, no other opponent logs a drawing for that owner. The reserved character's sheet doesn't change, and only the host can remove it.
- It runs out after 72 hours, or 24 hours before the closing date if that's sooner. An earlier closing date can shorten it, and nothing lengthens it.
- Only its artist or the host ends one early. It always ends when its artist logs a drawing for that owner or is left with no character in play, and when the reserved character is removed. That their other actions leave it standing is only tested.
- One that has ended never comes back. The exception is one that has run out, if the clock is set back before the server has cleared it away. That the server clears it promptly is only tested.
- A battle's list of reservations has just those that stand, each with its true artist, character and end, and the soonest to end first. That the studio shows an artist their own is only tested.

**Proved of turning down all of an artist's drawings:** it turns down each of their pending and disputed ones in that battle, and changes no other drawing. Its messages, and that it stops if the count has changed, are only tested.

**Proved of the scores,** whoever is looking (src/rulebook.stet):
- An acknowledged drawing for an opponent earns the points in NOTES.md, from 1 to 10. They go by its kind, and by how many acknowledged drawings from opponents were logged before it for that owner. Any other drawing earns none.
- For the same kind of drawing, an owner who has had fewer never pays less. For the same place in the order, a finished piece never pays less than a sketch.
- Each illustrator's points and each team's total add up from those drawings, so everyone gets the same figures. The host can announce only the true totals.
- The ranking has each player once, with the most points first.
- "Still waiting" has every player with a character in play and no acknowledged drawing from an opponent, and nobody else.

**Proved of what an artist is promised** (src/promises.stet). Once a drawing is acknowledged, it earns what was shown for it: its character's price before it was logged, or its worth on its own screen. It may fall by one step for each earlier drawing for that owner that was still unsettled, but no further. The promise doesn't hold if:
- another drawing for that owner is logged between seeing the price and logging, even one by the same artist. Two of an owner's characters may each show 10, but drawing both earns 10 and 8;
- the host reverses a decision on an earlier drawing for that owner, or changes this one's kind.

**Proved of "Same link".** All of it goes only by the drawings that the reader may see.
- A drawing that's listed is another one in the same battle, with the same link. It has its true character, artist, kind, status and time.
- The first ten that were logged are listed, in that order, and the rest are counted exactly.
- There's a warning just when the first drawing with that link is another artist's, and it's about that drawing.
- Only the battle's host is marked as seeing every drawing, and their list and warning do go by all of them. That the page gives everyone else the longer wording is only tested.
- It can't change a score, or anything else that's saved.

**Proved of what's private:**
- A withdrawn or turned-down drawing is in a battle's list of drawings, or under "Same link", only for its artist, its owner and the host.
- The lookup of one drawing refuses it to anyone else, just as if it didn't exist. That every screen and action uses that lookup is only tested.
- A drawing's messages and its kept sheet are handed out only to those three. That the kept sheet is shown whenever it differs from today's is only tested.

**Checked on every save, but not proved:**
- A new drawing takes its place after every older one, even if the clock has been set back. "Logged before" and "first", above, rest on this.
- Only a host or an admin sets someone else's name.

**Only tested:**
- That what should be allowed is, that each decision does what its button says, and that a dispute or a ruling needs a reason. src/model.tests plays random games against a plain model.
- That the limits are 1,000 drawings, 20,000 drawings, 500 messages and five characters. The proofs read those numbers from the same place as the code does.
- That no other reply, count or refusal gives away a message, an email address, a kept sheet or what a hidden drawing was (src/access.tests).
- The names that are shown, even the one in the "Same link" warning, the link on a drawing's screen, and the mark that says whether the artist, the owner or the host wrote a message.
- Figures other than the scores, such as the hours left and how many drawings are waiting for someone.
- The limit of 50 messages about a drawing, that one member can't add rows without end, and that every screen of a flooded battle has memory to spare (src/floods.tests).
- Which links count as the same, that spaces around one never change where it leads, and why a link is refused.
- That a screen shows nothing from another battle. It's proved only that a drawing or a character isn't found at another battle's address.
- The order of "Still waiting" and of the characters, and which drawings go in the shorter lists, such as the studio's and the desk's.
- Races, in src/races.tests, and stale screens, lost replies and crashes.
- Email, accounts, and everything on the page.
- The built server. test/big_battle.py plays 3,000 drawings with disputes and rulings, and compares each person's scoreboard and list of drawings with a plain model. test/flood.py has a member and the host send all that the server will take, and test/small_server.py has two members do so with 512 MB of memory. slow/whole_flood.sh, which isn't in the command above, runs both at full size. test/full_battle.py fills a battle with the longest texts, makes each screen's calls, and has the host finish it. test/old_data.py and test/old_texts.py open earlier builds' data.

## Finding your way
- share/ has the terms that both sides use, and the point values.
- src/ is the server. Start with rows.stet, state.stet and rules/, and then access.stet, which says who may see and do what. Points aren't saved: ledger.stet works them out from the log, and rulebook.stet says what they have to be. The longer proofs are in src/proofs/.
- site/src/ is the page, which starts in app.stet.

The page uses Stet's look, data tables and their page buttons, tabs, menus, dialogs, toasts, avatars, relative times and icons. The hours left are the server's count and not a relative time, which would round them to days. The grid of point values is a plain table and not a data_table, since it's a fixed key with nothing to sort. "Same link" is a list like the other short lists of drawings, and not a data_table, since it has at most ten entries in a fixed order. A battle's sections are links and not tabs, since each has an address. A new host is chosen in a plain select and not a combobox, since there are only a few. There are no tooltips, since every control has its words beside it.

## Putting it online
Stet's pages are experimental, and `stet doc KNOWN.pages` lists their known bugs.

For a hosting service, run `stet release --verify --target x86_64-linux-gnu` and then `stet deploy docker`, which adds a Dockerfile and out/backup. Ship everything in out/, and give it these settings. `stet doc DEPLOY BACKUPS` has the rest.
- HOST=0.0.0.0 serves other machines, and PORT is 8080 by default. HOSTS lists the names that people call it by, separated by commas, such as notes.example.com or a router's nas.lan or nas.fritz.box. The server refuses any other, apart from an address or a local name such as localhost.
- STET_BEHIND_PROXY=https says that a proxy in front of it handles TLS. With no proxy, as on a local network, set it to `none`. Passwords and cookies then travel unencrypted.
- DATA is the folder that it saves in, which has to be on a disk that lasts. After the first start, set DATA_THERE=1, so that it won't start empty if that disk is missing. Back it up with `out/backup --from FOLDER --to NEW_FOLDER`, and never with cp. Do that before an upgrade too, since an earlier build may not start on newer data, such as a reservation or a link with a no-break space in front.
- ADMIN_EMAIL and ADMIN_PASSWORD add an admin. Use an address that's yours, since its mail can reset the password. If no admin can sign in, a new address adds another.
- SMTP is the mail relay's HOST:PORT, and SMTP_LOGIN is user:password@HOST if it needs a login. MAIL_FROM is the sender's address, and SITE_URL is where a mail's links lead.
