# Reviews

## 8 January 2027, of commit 3e1ff12
Two small bugs. I found no wrong score, lost data, leak or panic.

I read the server and the page, and tried the built server by direct calls and in Chromium:
- Strangers, repeats, eight callers at once, a kill while drawings were being logged, and a data file cut short, which it warns of in its log.
- 45 odd links, 15 odd names in messages and email, and closing dates in the year 9999 and at a change of the clocks.
- Questions left open while the drawing or the count changed, and half-written forms through Back, a reload and an old favorite.
- Reservations at the edge of the last day, through a change of date, and running out while the server was down. These were scenes, with a simulated clock.
- A full battle with the longest texts, where the list of drawings took 2 seconds and three other screens under one. A lobby of seven full battles took 0.7 seconds.

I didn't fill the server's memory, or write thousands of old favorites.

### Bugs
The worst comes first.

**1. A no-break space around a link breaks it.** Text that's copied from a post or an email can have one (U+00A0), and it looks like any space.
- Input: in the form on Moss's screen, Bo logs `https://art.example/knight` with a no-break space after it.
- Right answer: "See it on art.example" leads to `https://art.example/knight`, as it does after a plain space. NOTES.md says that spaces around a link make no difference.
- What it did: the drawing was taken, and the button leads to `https://art.example/knight%C2%A0`, which isn't the picture's address. Logging the clean link was then refused with "You've already logged that link for this character." To mend it Bo has to withdraw, and lose the drawing's place in the order.
- With that space before the link, it was refused with "Paste a full link, starting with https://." With it after `https://art.example`, the reason was "A site's name can't have accents". Both should be taken.

**2. Searching the drawings for "Finished piece" finds none.**
- Input: in a battle with five finished pieces and a sketch, open Drawings and search for `Finished piece`.
- Right answer: those five, since each row has just those words under Kind. Searching for `Turned down`, as Status shows it, does work.
- What it did: it said "No results". `finished` finds the five, and `piece` none. `Gift` finds none either, though a gift's row says that under Points.

### For the owner to decide
README.md or NOTES.md already names each of these. I tried them, and each could hurt someone.
1. **The warning can name the wrong artist as first.** Bo logs a link for Moss as a sketch by mistake, and Cy copies it for Dusk. Bo withdraws and logs it again as a finished piece. Di, who decides Cy's, gets no warning on it, and on Bo's is told that Cy was first. The ticket says that an artist who was first gets no warning. This is the open question in NOTES.md.
2. **A link that the host has turned down can be used again unnoticed.** The host turns down Cy's drawing of Moss, and Cy logs the same link for Dusk. Di sees no "Same link" section.
3. **One extra character defeats "Same link".** Cy logs Bo's link with `#` or `?` after it, or with `:443` after the site. It leads to the same picture, and there's no section or warning.
4. **One person can score alone.** Cy joined the other team with a second address, acknowledged five of Cy's own drawings from it, and earned 30.
5. **Staff who play can tilt their battle.** Bo, a host, disabled an opponent, who then couldn't act. As an admin, Bo chose that battle's host.
6. **Bad content can't always be hidden.** After the result, the host can't turn down a drawing, so its link and caption stay on show. Any member can still read a drawn character that the host has removed.
7. **Teammates can keep an owner reserved.** Bo and Cy took turns on Moss for twelve days and drew nothing, and Ann couldn't remove him. A disabled member's reservation still keeps others out.
8. **Twenty accounts can fill a battle,** with 1,000 drawings each.
9. **Setting the server's clock back reopens a battle.** The host closed one early, the clock went back five minutes, and it took a drawing.
