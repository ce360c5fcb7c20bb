# Swap Battle

Swap Battle is a team drawing contest for illustrators. Each player joins one of two teams, describes a few invented characters in words, and scores by drawing the other team's. Pictures are posted elsewhere, and logged here by their link. The fewer drawings an owner has had, the more the next one pays, so that nobody is left out. A host sets the closing date, settles disagreements and announces the result.

## Running a battle

### An example
You need Stet, and Node 22.15 or later. Start the server from this folder:

    ADMIN_EMAIL=admin@example.com ADMIN_PASSWORD=a-long-password stet run --watch

When it's ready, open http://127.0.0.1:8081. You'll play three people. To change from one to the next, click your name at the top and choose "Sign out".

1. Sign in as admin@example.com, with that password, and choose "Host a battle". Call it Spring Swap, name the red team Foxes and the blue team Herons, pick a closing date next week, and press "Open the battle".
2. Sign out, and choose "Create an account". Enter ann@example.com, the name Ann and a password, and press "Join". No mail is sent in this example, so copy her code from the terminal, where it's under "Your code to join", and press "Join" again.
3. Open Spring Swap, press "Join Foxes", and then "Add a character". Name him Moss, fill in "In one line" and "Looks", and press "Put them in play".
4. Sign out, and do the same for Bo, at bo@example.com. He joins the Herons, with a character called Pike.
5. As Bo, open "Characters", where Moss is worth "Up to 10 points", and click Moss. Choose "Finished piece", give the link https://art.example/moss, and press "Log it".
6. Sign in as Ann, and open Spring Swap and then "Your studio". Click "Moss, by Bo", and press "Acknowledge it" and "Confirm". The drawing says "Earns 10 points", and "Scoreboard" has the Foxes at 0 and the Herons at 10.
7. Sign in as the admin, and open Spring Swap and then "Host's desk". Press "Close early" and "Close it", and then "Announce the result" and "Make it final". The scoreboard says "Herons won by 10 points".

### While it's on
Anyone with an email address may join. A drawing earns points once its character's owner acknowledges it. In the order of logging, an owner's first five acknowledged drawings from opponents pay 10, 8, 6, 4 and 2 points as finished pieces, or half of that as sketches. Each later one pays 1. A drawing for a teammate is a gift, and earns nothing. The scoreboard's "Still waiting" lists everyone who has a character in play and no acknowledged drawing from an opponent.

An artist who needs time can reserve a character for up to 72 hours, and their teammates then can't log a drawing for its owner. If a link has been logged more than once, a drawing's screen lists the first ten others that were logged, under "Same link", and counts the rest, with a warning if another artist was first.

### Being the host
An owner who disagrees with a drawing disputes it, and it comes to the host's desk. The host can acknowledge it, count it as the other kind or turn it down. A dispute and those last two rulings each need a reason. The host can also acknowledge for a slow owner, reverse a decision, end a reservation or remove a character.

Drawings that were logged in time can still be acknowledged, disputed and settled after the closing date. Once all are settled, the host announces the result. The higher total wins, and equal totals are a draw. Until then, a later date under "Settings" reopens the battle. The host can hand the battle to another host there too.

On the People screen, an admin makes people hosts, and can demote or disable any other admin. A host can see everyone's address, and invite or disable members. An admin can take over a battle that they aren't playing in, and can then read its messages. A server that has never been given an admin still starts, but nobody can host.

## Limits

### Size
- A battle takes 20,000 drawings, and an artist 1,000 of those, whatever becomes of them. So twenty accounts can fill a battle, and turning their drawings down makes no room.
- Each person can send 50 messages about a drawing, and everyone but the host 500 in a battle. A decision's note isn't counted.
- The list of all drawings is sent whole. In a full battle with the longest names, that's 30 to 40 MB before compression.
- One member alone can store about 11 MB in each battle: 500 of the longest messages, which are 2 MB, and 1,000 drawings with a note on withdrawing each. An owner can add about 45 KB for each drawing that they're given, with a new longest sheet and two notes. So two members who draw for each other can store about 100 MB in a battle, and a full battle of such drawings takes about 1 GB. Nothing limits a host's rulings and their notes.
- The server also keeps its reply to each save for up to a day, so that a repeat isn't saved twice. A member who saved the longest sheet 10,000 times over held about 200 MB that way. Stet refuses such a member when memory is 70% full, a little before it refuses the others.
- Nothing limits how many people join, and a server whose memory is full refuses whatever a member would add, even an owner's acknowledgment. A host's small changes still work.
- The form for a new character is sent all of its owner's old favorites, so it may not load for someone who has written many thousands.

### Fair play
- Anyone can join, so one person with two addresses can play on both teams and acknowledge their own drawings.
- A host or an admin keeps their powers while they play. A host can disable an opponent, and an admin can choose the host of a battle that they're playing in.
- A host can let back in a member whom an admin disabled.
- An owner can rewrite an unreserved character just before its drawing is logged. The drawing then keeps the new sheet.
- Nothing stops teammates from taking turns to reserve an owner and never drawing, until the last day. The host can end each reservation. A disabled member's stands until it runs out or the host ends it.
- Each drawing that's logged emails its owner, even if it's withdrawn and logged again. The owner can only turn all such email off.
- A drawn character that the host removes can still be read at its address, and an undrawn one is deleted for good. After the result, a bad link or caption can't be hidden.
- It's no secret that a withdrawn or turned-down drawing once existed. It was public until then, and its character is retired and not deleted.

### Links and names
- A link's site has to be named in plain ASCII, with no accents or other alphabets. So https://zoé.example/a is refused, and its other form, https://xn--zo-cja.example/a, is taken. That goes for a portfolio too.
- "Same link" compares links and not pictures, so the same picture at another address isn't noticed. Even http for https, or ?x=1 at the end, makes another link. Other battles aren't searched.
- "Same link" and its warning leave out a withdrawn or turned-down drawing for anyone who may not see it. So an owner can be told of a different first artist than the host is, or of none. Their warning says what it goes by.
- A name can look blank, such as one that's only U+3164.
- A name that an earlier build saved with a mark that turns text backward still does that, until its owner changes it.

### Screens and the clock
- "New host" shows names alone, and two may match.
- A long site's name, or an old favorite's, runs off a phone's screen.
- Drawings forgets its search and its page after Back.
- Closing goes by the server's clock. If that's set back by over a minute, to before the closing date, an undecided battle takes drawings again, even one that the host closed early.
- Reservations go by that clock too. Setting it back gives a standing one more time, but doesn't bring back one that ran out while the server was up.

## What's proved, and what's only tested
This runs the proofs and the tests:

    stet prove --thorough && stet test --thorough --scripts

The proofs are about the server, and not the page. They trust Stet's store, and cover what this build saves, not what an earlier one did.

### Proved
**Scores.** Each drawing earns the points that are given above, and the illustrators' and the teams' totals add up from those, whoever is looking. The ranking has each player once, with the most points first, and "Still waiting" has everyone it should and nobody else. The host can announce only the true totals, once every drawing is settled, and then neither the battle nor its drawings change.

**Prices.** An acknowledged drawing earns the price that its artist was shown, or at worst one step less for each earlier drawing for that owner that was still unsettled. That doesn't hold if the host changes its kind or reverses a decision on an earlier one, or if another is logged for that owner between seeing the price and logging.

**Playing.** People choose only their own team, write only their own characters and log only their own drawings, while the battle is open and within the limits. An artist needs a character in play. Nobody changes team while they have a character, or a drawing that isn't withdrawn. A host never plays in their own battle. No member, character, team or battle is given a name with a mark that turns text backward, and no member or character one with a line break.

**Deciding.** Only the owner or the host acknowledges a drawing, and never its artist. Only the owner disputes it, and only the artist withdraws it. Only the host turns it down, changes its kind or reverses a decision. A drawing is never deleted, and neither its link nor its copy of the character's sheet ever changes.

**Privacy.** Only a drawing's artist, its owner and the host write its messages, which nobody changes, or are handed those or its copy of the sheet. If it was withdrawn or turned down, it's in the battle's list only for them, and the lookup of one drawing refuses it to anyone else as if it didn't exist.

**Reservations.** An artist reserves only an opponent's character, and waits 24 hours between reservations for one owner. No artist or owner has two in a battle. While one stands, no other opponent logs a drawing for that owner, and the character's sheet doesn't change. Each is set to run out within 72 hours, and before the battle's last 24, and only its artist or the host ends one early. One that has ended never comes back, unless it ran out and the clock is set back before the server clears it away.

**"Same link".** Of the drawings that the reader may see, it lists the first ten others in that battle with the same link, and counts the rest exactly. There's a warning just when the first with that link is another artist's. For the host, that goes by every drawing in the battle.

NOTES.md has these rules in full, along with others that aren't proved. src/rules/ and src/rulebook.stet have most of the exact claims.

### Checked on every save, but not proved
A new drawing takes its place after every older one, even if the clock has been set back. The order of logging, above, rests on this. The same kind of check lets only a host or an admin set someone else's name.

### Only tested
Take everything else as only tested, including email, accounts, races, crashes and all of the page. In particular, no proof shows that what should be allowed is, that each decision does what its button says, or that an artist's or the host's other actions leave a reservation standing. For those, src/model.tests plays random games against a plain model.

Some of what the proofs go by is only tested too. They read the limits on drawings, messages and characters from the same place as the code does. Tests alone say what counts as a line break, a backward mark or the same link, and that each screen uses the proved lookups and shows nothing from another battle. Tests alone cover the limit of 50 messages, the names and the figures other than scores that are shown, and that no other reply gives away something private (src/access.tests).

The scripts in test/ run the built server. They play 3,000 drawings against a plain model, flood a battle, fill one, and open data and mail that earlier builds saved. slow/whole_flood.sh, which isn't in the command above, runs the floods at full size. src/readme.tests follows the example above.

## Finding your way
NOTES.md has the rules, and AGENTS.md says where each kind of code goes. The terms and the point values that both sides use are in share/. The server is in src/, where you should start with rows.stet, state.stet and rules/, and then read access/, which says who may see and do what. Points aren't saved: ledger.stet works them out from the log, and rulebook.stet says what they have to be. The page is in site/src/, and starts in app.stet.

The page uses Stet's look, data tables and their page buttons, tabs, menus, dialogs, toasts, avatars, relative times and icons. The hours left are the server's count and not a relative time, which would round them to days. The grid of point values is a plain table and not a data_table, since it's a fixed key with nothing to sort. "Same link" is a list like the other short lists of drawings, and not a data_table, since it has at most ten entries in a fixed order. A battle's sections are links and not tabs, since each has an address. A new host is chosen in a plain select and not a combobox, since there are only a few. There are no tooltips, since every control has its words beside it.

## Putting it online
Stet's pages are experimental, and `stet doc KNOWN.pages` lists their known bugs.

For a hosting service, run `stet release --verify --target x86_64-linux-gnu` and then `stet deploy docker`, which adds a Dockerfile and out/backup. Ship everything in out/, and give it these settings. `stet doc DEPLOY BACKUPS` has the rest.
- HOST=0.0.0.0 serves other machines, and PORT is 8080 by default. HOSTS lists the names that people call it by, separated by commas, such as notes.example.com or a router's nas.lan or nas.fritz.box. The server refuses any other, apart from an address or a local name such as localhost.
- STET_BEHIND_PROXY=https says that a proxy in front of it handles TLS. With no proxy, as on a local network, set it to `none`. Passwords and cookies then travel unencrypted.
- DATA is the folder that it saves in, which has to be on a disk that lasts. After the first start, set DATA_THERE=1, so that it won't start empty if that disk is missing. Back it up with `out/backup --from FOLDER --to NEW_FOLDER`, and never with cp. Do that before an upgrade too, since an earlier build may not start on newer data, such as a reservation or a link with a no-break space in front, and won't send mail that this one has left waiting.
- ADMIN_EMAIL and ADMIN_PASSWORD add an admin. Use an address that's yours, since its mail can reset the password. If no admin can sign in, a new address adds another.
- SMTP is the mail relay's HOST:PORT, and SMTP_LOGIN is user:password@HOST if it needs a login. MAIL_FROM is the sender's address, and SITE_URL is where a mail's links lead.
