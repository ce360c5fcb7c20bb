# Reviews

## 8 January 2027, of commit 3e1ff12
Two small bugs. I found no wrong score, lost data, leak or panic.

I read the server and the page, and tried the built server by direct calls and in Chromium:
- Strangers, repeats, eight callers at once, a kill while drawings were being logged, and a data file cut short, which it warns of in its log.
- 45 odd links, 15 odd names in messages and email, and closing dates in the year 9999 and at a change of the clocks.
- Questions left open while the drawing or the count changed, and half-written forms through Back, a reload and an old favorite.
- Reservations at the edge of the last day, through a change of date, and running out while the server was down. These were scenes, with a simulated clock.
- A full battle with the longest texts, where the list of drawings took 2 seconds and three other screens under one. A lobby of seven full battles took 0.7 seconds.

I didn't fill the server's memory, or write thousands of old favorites.

### Bugs
The worst comes first.

**1. A no-break space around a link breaks it.** Text that's copied from a post or an email can have one (U+00A0), and it looks like any space.
- Input: in the form on Moss's screen, Bo logs `https://art.example/knight` with a no-break space after it.
- Right answer: "See it on art.example" leads to `https://art.example/knight`, as it does after a plain space. NOTES.md says that spaces around a link make no difference.
- What it did: the drawing was taken, and the button leads to `https://art.example/knight%C2%A0`, which isn't the picture's address. Logging the clean link was then refused with "You've already logged that link for this character." To mend it Bo has to withdraw, and lose the drawing's place in the order.
- With that space before the link, it was refused with "Paste a full link, starting with https://." With it after `https://art.example`, the reason was "A site's name can't have accents". Both should be taken.

**2. Searching the drawings for "Finished piece" finds none.**
- Input: in a battle with five finished pieces and a sketch, open Drawings and search for `Finished piece`.
- Right answer: those five, since each row has just those words under Kind. Searching for `Turned down`, as Status shows it, does work.
- What it did: it said "No results". `finished` finds the five, and `piece` none. `Gift` finds none either, though a gift's row says that under Points.

### For the owner to decide
README.md or NOTES.md already names each of these. I tried them, and each could hurt someone.
1. **The warning can name the wrong artist as first.** Bo logs a link for Moss as a sketch by mistake, and Cy copies it for Dusk. Bo withdraws and logs it again as a finished piece. Di, who decides Cy's, gets no warning on it, and on Bo's is told that Cy was first. The ticket says that an artist who was first gets no warning. This is the open question in NOTES.md.
2. **A link that the host has turned down can be used again unnoticed.** The host turns down Cy's drawing of Moss, and Cy logs the same link for Dusk. Di sees no "Same link" section.
3. **One extra character defeats "Same link".** Cy logs Bo's link with `#` or `?` after it, or with `:443` after the site. It leads to the same picture, and there's no section or warning.
4. **One person can score alone.** Cy joined the other team with a second address, acknowledged five of Cy's own drawings from it, and earned 30.
5. **Staff who play can tilt their battle.** Bo, a host, disabled an opponent, who then couldn't act. As an admin, Bo chose that battle's host.
6. **Bad content can't always be hidden.** After the result, the host can't turn down a drawing, so its link and caption stay on show. Any member can still read a drawn character that the host has removed.
7. **Teammates can keep an owner reserved.** Bo and Cy took turns on Moss for twelve days and drew nothing, and Ann couldn't remove him. A disabled member's reservation still keeps others out.
8. **Twenty accounts can fill a battle,** with 1,000 drawings each.
9. **Setting the server's clock back reopens a battle.** The host closed one early, the clock went back five minutes, and it took a drawing.

## 8 January 2027, a second review, of commit 5db923d
Two more small bugs, both in what the page shows. I found no wrong score, lost data, leak or panic. The code hasn't changed since the review above, so its two bugs stand.

I looked where that one didn't, on the built server, by direct calls and in Chromium:
- Accounts: invitations that were repeated, withdrawn or aimed at someone higher, resets, ten odd addresses, two admins demoting each other at once, and a session that ends under a half-written dispute.
- Mail: a relay that hangs, one that refuses an address for now or for good, and a kill with mail waiting. Nobody else's was held up, and ten that had been put off came after a restart.
- A full memory, and a limit on the data file's size. Both refuse a save with a clear reason. Every drawing that was taken under the file's limit was there after a kill.
- Crowds: with 2,000 players and 10,000 characters, the slowest screen took 6 seconds. With 40 open scoreboards and 19,900 drawings, saves took under half a second. A form with 4,000 old favorites loaded in 2 seconds.
- The profile, the settings of a battle that closes while they're edited, the table of drawings, and each battle screen at a phone's width with long names.

I didn't try a backup or the Dockerfile, since `stet deploy docker` needs a tool that wasn't installed. `stet release` passed, without its verifying step, for the same reason.

### Bugs
The worst comes first.

**1. One member's name can turn the app's own words backward on other people's screens.**
- Input: on "Your account", Bo saves the name `Bo` with U+202E after it, which is an invisible mark that reverses text. Bo reserves Moss, or is the first to log a link that Cy then logs.
- Right answer: others can read "Bo logged this link first", and who holds a reservation and until when, as NOTES.md says. A name is either refused or leaves the words around it alone.
- What it did: the name was taken. The owner's warning read `Bo.MP 61:5 ,7202 ,8 naJ no ,tsrif knil siht deggol`. On Moss's screen, the 71 hours that were left read `.sruoh 17`. The host's question read `End Bo?ssoM fo noitavreser s'`.

**2. A long site's name or old favorite runs off a phone's screen.** This is only ugly.
- Input: at a width of 375 pixels, open a drawing whose link is `https://annabelle-featherstonehaugh-illustration.artstation.example/projects/1`. Or open "A new character" with an old favorite whose name has 60 characters.
- Right answer: the screen fits, as it does with the same long names elsewhere.
- What it did: the "See it on" button ran out of its card, and made the page 538 pixels wide. The end of the site's name, which says whose site it is, was out of sight. The favorite's button made its page 464 wide.

### For the owner to decide
README.md or NOTES.md names the first three. I tried each of these, and each could hurt someone.
1. **Two members can stop a small server.** With 512 MB of memory, Bo and Cy filled it in three minutes with 79,000 messages, all within their limits. Nobody could then log a drawing, or acknowledge one as its owner. Turning theirs down and disabling Bo made no room, and a restart made only a little. The host could still close the battle and announce the result.
2. **An owner can rewrite a character just before its drawing is logged.** Bo had filled in the form for Moss, who wasn't reserved, when Ann rewrote him as Ember, a dragon. Bo's drawing was logged as one of Ember, and the host is shown no earlier sheet if Ann disputes it. In the last 24 hours, no reservation can prevent that.
3. **A battle can be handed to the wrong person.** Names needn't be unique, and "New host" offered just "Hana" and "Hana". The new host can read every message.
4. **One artist can flood an owner's inbox.** Cy logged and withdrew the same link 200 times, and Di got 200 emails. The limit is 1,000 in each battle. Di can only turn all such email off.
5. **A name can look blank.** A member and a character were each named with just U+3164. The warning then read " logged this link first".
6. **A host can let back in a member whom an admin has disabled.** README.md says only that a host can invite or disable.
7. **The list of drawings forgets its place.** After opening a drawing and going Back, the search was gone and the list was on its first page.
