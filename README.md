# Swap Battle

A team drawing contest for illustrators. Pick a side, describe a few characters in words, and score by drawing the other team's. The fewer drawings an owner has had, the more the next one pays, and the scoreboard lists who is still waiting. An artist can reserve a character for up to 72 hours while they draw it. Pictures are posted elsewhere and logged here by their link. A drawing's screen lists the battle's others with the same link, and warns if another artist logged it first. The owner acknowledges or disputes each one, and the host settles disputes and announces the result. NOTES.md has the rules.

## Starting it
    ADMIN_EMAIL=you@example.com ADMIN_PASSWORD=a-long-password stet run --watch

Open http://127.0.0.1:8081, sign in as that admin and choose "Host a battle". Others create their own accounts, with a code that's mailed to them, which `stet run` prints instead. It needs Node 22.15 or later. The server also starts with no settings, but then nobody can host.

On the People screen, an admin makes people hosts, and can demote or disable any other admin. A host can see everyone's address, and invite or disable members. An admin can take over a battle that they aren't playing in, and can then read its messages.

## Limits
- A battle takes 20,000 drawings, and an artist 1,000 of those, whatever becomes of them. So twenty accounts can fill a battle, and turning their drawings down makes no room. Each person can send 50 messages about a drawing.
- The list of all drawings is sent whole. In a full battle with the longest names, that's 30 to 40 MB before compression.
- Nothing limits how many people join. Each can store about 200 MB of messages in a battle, and a server whose memory is full refuses whatever adds data, even a ruling. A full battle with a different longest sheet for every drawing takes about 1 GB.
- The form for a new character is sent all of its owner's old favorites, so it may not load for someone who has written many thousands.
- A link's site has to be named in plain ASCII, with no accents or other alphabets. So https://zoé.example/a is refused, and its other form, https://xn--zo-cja.example/a, is taken. That goes for a portfolio too.
- "Same link" compares links and not pictures, so the same picture at another address isn't noticed. Even http for https, or ?x=1 at the end, makes another link. Other battles aren't searched.
- "Same link" and its warning leave out a withdrawn or turned-down drawing for anyone who may not see it. So an owner can be told of a different first artist than the host is, or of none.
- Anyone can join, so one person with two addresses can play on both teams and acknowledge their own drawings.
- A host or an admin keeps their powers while they play. A host can disable an opponent, and an admin can choose the host of a battle that they're playing in.
- A drawn character that the host removes can still be read at its address, and an undrawn one is deleted for good. After the result, a bad link or caption can't be hidden.
- Closing goes by the server's clock. If that's set back by over a minute, to before the closing date, an undecided battle takes drawings again, even one that the host closed early.
- Reservations go by that clock too. Setting it back gives a standing one more time, but doesn't bring back one that ran out while the server was up.
- Nothing stops teammates from taking turns to reserve an owner and never drawing, until the last day. The host can end each reservation. A disabled member's stands until it runs out or the host ends it.
- It's no secret that a withdrawn or turned-down drawing once existed. It was public until then, and its character is retired and not deleted.

## What's proved, and what's only tested
    stet prove --thorough && stet test --thorough --scripts

The proofs are about the server's code, and take the store's word for how its tables and indexes work. They cover the changes that this build makes, and not rows that another build saved.

**Proved of every mutation,** and checked again on every save (`State.rules` in src/state.stet). None can opt out.
- Only a character's owner or the host acknowledges a drawing, and never its artist. Only the owner disputes one, and none goes back to pending.
- Only the host turns a drawing down, changes its kind or reverses a decision. Only its artist withdraws it.
- A drawing is logged in its artist's own name, with the true owner and teams, while the battle is open. Its artist has a character in play. It's never deleted, and its link never changes. Nobody logs over 1,000 in a battle, and no battle takes over 20,000.
- A new drawing keeps its character's whole sheet as it stands. That copy is never changed, deleted or swapped for another.
- People choose only their own team and write only their own characters, while the battle is open. Nobody has over five characters in play.
- While the battle is open, only the host can remove the last character in play of someone who has a drawing that they haven't withdrawn.
- No member or character is given a name with a line break. Which characters count as one is only tested.
- Nobody changes team while they have a character, or a drawing that they haven't withdrawn. So the teams that a drawing is scored by stay true.
- The host never plays, and a battle is handed only to a host or an admin who can sign in.
- A closing date is never set in the past. The result waits for every drawing to be settled, and then neither the battle nor its drawings change.
- Only a drawing's artist, its owner and the host write messages about it, each from their own account. Nobody changes one.

**Proved of reservations,** for every mutation and job, in the same way:
- One is made only in its artist's own name, of an opponent's character that's in play, by someone who has one in play too. Their last one for that owner ended at least 24 hours before.
- In a battle, no artist and no owner has two.
- While one stands, no other opponent logs a drawing for that owner. The reserved character's sheet doesn't change, and only the host can remove it.
- Its end is 72 hours after it's made, or 24 hours before the closing date if that's sooner. Only an earlier closing date moves that, and never to a later time. So none stands for over 72 hours or in the last 24.
- Only its artist or the host ends one early. It does end when its artist logs for that owner, and when its character or its artist's last one is removed.
- One that has ended early never comes back, and nor does one that has run out, unless the clock is set back before a job has removed it. That the job does so promptly is only tested.
- The list that the screens are sent has just those that stand, each with its true artist, character and end, and the soonest to end first. The price in the studio is covered by what an artist is promised, below.

That a reservation is taken whenever it should be, and that its artist's and the host's other actions leave it standing, are only tested. So is the email.

**Proved of turning down all of an artist's drawings:** it turns down each of their pending and disputed ones in that battle, and changes no other drawing. Its messages, its one email and its check of the count are only tested.

**Proved of the scores,** for any saved drawings and whoever is asking. src/rulebook.stet says what each figure has to be, and the queries are proved to send that.
- An acknowledged drawing for an opponent is paid the points in NOTES.md, by its kind and by how many like it have a lower id for that owner. It earns from 1 to 10, and any other drawing earns none.
- An owner who has had fewer drawings never pays less, and a finished piece never pays less than a sketch.
- Each illustrator's tally and each team's total add up from those drawings, so everyone gets the same figures. The host can announce only the true totals.
- The ranking has each player once, with the most points first. "Still waiting" has every player with a character in play and no acknowledged drawing from an opponent, and nobody else.

**Proved of what an artist is promised** (src/promises.stet). An acknowledged drawing is paid the price that its character had for that kind, or the worth that its own screen gave. If earlier drawings for that owner were still unsettled, it may fall by one step for each, but no further. That doesn't hold if someone else logs one for that owner first, or if the host reverses a decision on an earlier one or changes this one's kind. That the page prints those figures is only tested.

**Proved of "Same link",** for any saved drawings and whoever is asking:
- A drawing that's listed is another one in the same battle, with the same link, and one that the reader may see. It has its true character, artist, kind, status and time.
- Of all such drawings, the ten with the lowest ids are listed, in that order, and the rest are counted exactly.
- A warning is sent just when the first drawing with that link that the reader may see is another artist's, and it's about that drawing.

Which links count as the same is only tested, as is what the page prints. It's all worked out in a query, which can't change a score or anything else that's saved.

**Proved of what's private:**
- A withdrawn or turned-down drawing is in a battle's list of drawings only for its artist, its owner and the host. Anyone else who looks it up by its id is refused just as if it didn't exist.
- Only three functions can open a message or a kept sheet. One hands out a message, and one a drawing's own kept sheet, each only to the artist, the owner and the host. The third is the rule that checks a message's author. That a kept sheet is shown whenever it differs from today's is only tested.

**Checked on every save, but not proved:**
- A new drawing has a higher id than every older one, which is what "logged before it" goes by. A scene tests that across a restart with the clock set back.
- Only a host or an admin sets someone else's name.

**Only tested:**
- That what should be allowed is, and that a dispute or a ruling needs a reason. src/model.tests plays random games against a plain model.
- That no other reply, count or refusal gives away a message, an email address, a kept sheet or what a hidden drawing was (src/access.tests).
- The names beside each figure and message, and the mark that says whether the artist, the owner or the host wrote it.
- The limit on messages, that one member can't add rows without end, and that every screen of a flooded battle has memory to spare (src/floods.tests).
- Which links count as the same, and why a link is refused.
- That a screen shows nothing from another battle. Only the queries for one drawing and one character are proved to refuse that.
- The order of the waiting list and of the characters, in which the page puts reserved owners last, and which drawings the other lists pick out.
- Races, in src/races.tests, and stale screens, lost replies and crashes.
- Email, accounts, and everything on the page.
- The built server. test/big_battle.py plays 3,000 drawings with disputes and rulings, and compares each person's scoreboard and list of drawings with a plain model. test/flood.py has one member send all that the server will take, and slow/whole_flood.sh, which isn't in the command above, does so at full size. test/full_battle.py fills a battle with the longest texts, makes each screen's calls, and has the host finish it. test/old_data.py opens an earlier build's data.

## Finding your way
- share/ has the terms that both sides use, and the point values.
- src/ is the server. Start with rows.stet, state.stet and rules/, and then access.stet, which says who may see and do what. Points aren't saved: ledger.stet works them out from the log, and rulebook.stet says what they have to be. The longer proofs are in src/proofs/.
- site/src/ is the page, which starts in app.stet.

The page uses Stet's look, data tables and their page buttons, tabs, menus, dialogs, toasts, avatars, relative times and icons. The hours left are the server's count and not a relative time, which would round them to days. The grid of point values is a plain table and not a data_table, since it's a fixed key with nothing to sort. "Same link" is a list like the other short lists of drawings, and not a data_table, since it has at most ten entries in a fixed order. A battle's sections are links and not tabs, since each has an address. A new host is chosen in a plain select and not a combobox, since there are only a few. There are no tooltips, since every control has its words beside it.

## Putting it online
Stet's pages are experimental, and `stet doc KNOWN.pages` lists their known bugs.

For a hosting service, run `stet release --verify --target x86_64-linux-gnu` and then `stet deploy docker`, which adds a Dockerfile and out/backup. Ship everything in out/, and give it these settings. `stet doc DEPLOY BACKUPS` has the rest.
- HOST=0.0.0.0 serves other machines, and PORT is 8080 by default. HOSTS lists the names that people call it by, separated by commas, such as notes.example.com or a router's nas.lan or nas.fritz.box. The server refuses any other, apart from an address or a local name such as localhost.
- STET_BEHIND_PROXY=https says that a proxy in front of it handles TLS. With no proxy, as on a local network, set it to `none`. Passwords and cookies then travel unencrypted.
- DATA is the folder that it saves in, which has to be on a disk that lasts. After the first start, set DATA_THERE=1, so that it won't start empty if that disk is missing. Back it up with `out/backup --from FOLDER --to NEW_FOLDER`, and never with cp. Do that before an upgrade too, since a build from before reservations won't start once one has been made.
- ADMIN_EMAIL and ADMIN_PASSWORD add an admin. Use an address that's yours, since its mail can reset the password. If no admin can sign in, a new address adds another.
- SMTP is the mail relay's HOST:PORT, and SMTP_LOGIN is user:password@HOST if it needs a login. MAIL_FROM is the sender's address, and SITE_URL is where a mail's links lead.
