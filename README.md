# Swap Battle

A team drawing contest for illustrators. Pick a side, describe a few characters in words, and score by drawing the other team's. The fewer drawings an owner has had, the more the next one pays, and the scoreboard lists who is still waiting. Pictures are posted elsewhere and logged here by their link. The owner acknowledges or disputes each one, and the host settles disputes and announces the result. NOTES.md has the rules, and the open questions about them.

## Starting it
    ADMIN_EMAIL=you@example.com ADMIN_PASSWORD=a-long-password stet run --watch

Open http://127.0.0.1:8081, sign in as that admin and choose "Host a battle". Others create their own accounts, with a code that's mailed to them, which `stet run` prints instead. It needs Node 22.15 or later. The server also starts with no settings, but then nobody can host.

On the People screen, an admin makes people hosts, and can demote or disable any other admin. A host can see everyone's address, and invite or disable members. An admin can take over a battle that they aren't playing in, and can then read its messages.

## What's proved, and what's only tested
    stet prove --thorough && stet test --thorough --scripts

**Proved of every mutation,** and checked again on every save (`State.rules` in src/state.stet):
- Only a character's owner or the host acknowledges a drawing, and never its artist.
- Only the host turns a drawing down, changes its kind or reverses a decision. Only its artist withdraws it.
- A drawing is logged in its artist's own name, with the true owner and teams, while the battle is open. It's never deleted, and its link never changes.
- People choose only their own team and write only their own characters, while the battle is open. The host never plays.
- A closing date is never set in the past. Once the result is out, neither the battle nor its drawings change.
- Nobody has over five characters in play, nobody with a character or a drawing changes team, and the result waits for every drawing to be settled. These three go by counts from the tables' indexes, and that those count the right rows is only tested.

**Proved of the scoring** (src/scoring.stet and share/points.stet), for any log of drawings:
- An acknowledged drawing for an opponent is paid by its kind, and by how many like it come before it for that owner. It earns from 1 to 10 points, and any other drawing earns none.
- An owner who has had fewer drawings never pays less, and a finished piece never pays less than a sketch.

**Proved of messages:** the one function that can open a message opens it only for the drawing's artist, its owner or the host. That queries pass it the real caller is only tested.

**Only tested:** that what should be allowed is; the exact point values; that the log reaches the scoring in the order of logging; the teams' totals, the ranking and the waiting list; that withdrawn and turned-down drawings and email addresses stay hidden; email; accounts; and everything on the page. The scenes cover races, stale screens, lost replies and crashes, and test/big_battle.py checks a battle of 3,000 drawings against a plain model.

## Finding your way
- share/ has the terms that both sides use, and the point values.
- src/ is the server. Start with rows.stet, state.stet and rules/, and then access.stet, which says who may see and do what. Points aren't saved: ledger.stet works them out from the log.
- site/src/ is the page, which starts in app.stet.

The page uses Stet's look, data tables, tabs, menus, dialogs, toasts, avatars, relative times and icons. The grid of point values is a plain table and not a data_table, since it's a fixed key with nothing to sort. A battle's sections are links and not tabs, since each has an address. A new host is chosen in a plain select and not a combobox, since there are only a few. There are no tooltips, since every control has its words beside it.

## Putting it online
Stet's pages are experimental, and `stet doc KNOWN.pages` lists their known bugs.

For a hosting service, run `stet release --verify --target x86_64-linux-gnu` and then `stet deploy docker`, which adds a Dockerfile and out/backup. Ship everything in out/, and give it these settings. `stet doc DEPLOY BACKUPS` has the rest.
- HOST=0.0.0.0 serves other machines, and PORT is 8080 by default. HOSTS lists the names that people call it by, separated by commas, such as notes.example.com or a router's nas.lan or nas.fritz.box. The server refuses any other, apart from an address or a local name such as localhost.
- STET_BEHIND_PROXY=https says that a proxy in front of it handles TLS. With no proxy, as on a local network, set it to `none`. Passwords and cookies then travel unencrypted.
- DATA is the folder that it saves in, which has to be on a disk that lasts. After the first start, set DATA_THERE=1, so that it won't start empty if that disk is missing. Back it up with `out/backup --from FOLDER --to NEW_FOLDER`, and never with cp.
- ADMIN_EMAIL and ADMIN_PASSWORD add an admin. Use an address that's yours, since its mail can reset the password. If no admin can sign in, a new address adds another.
- SMTP is the mail relay's HOST:PORT, and SMTP_LOGIN is user:password@HOST if it needs a login. MAIL_FROM is the sender's address, and SITE_URL is where a mail's links lead.
