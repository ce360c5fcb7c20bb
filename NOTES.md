# Notes

## Rules that always hold

### Who sees what
- A visitor sees only the sign-in screen. Anyone who is signed in sees every battle, with its teams, characters, reservations, drawings and scores.
- Only a drawing's artist, its character's owner and the battle's host read or write its messages, are shown the sheet that it has kept or told that this differs from today's, or see the drawing at all if it was withdrawn or turned down. No list, search, count or warning gives any of that away.
- Only hosts and admins see email addresses.

### Names and profiles
- People write only their own profile.
- No member or character is given a name with a line break. Neither they, a team nor a battle is given one with a mark from U+202A to U+202E or from U+2066 to U+2069, which can turn the words after it backward. A name that was saved earlier stays until it's changed, and stops nothing else from being saved.

### Battles
- Only someone whom an admin has made a host, or an admin, opens a battle. They are then its host until it's handed over, even if they lose that role.
- Only its host changes a battle. The host or an admin can hand it to another host, who can then read its messages. It's never handed to a member, or to someone who is disabled or hasn't accepted their invitation.
- The host never plays in their own battle. They may play in any other, and can join this one once they've handed it over.
- A closing date is never set in the past. Once a battle has closed, nobody joins it, changes team, writes a character or logs a drawing.
- The result is announced only after the battle has closed and every drawing is settled. No score changes after that.

### Teams and characters
- An illustrator chooses their own team, and is on just one in each battle.
- Nobody changes team or leaves while they have a character in the battle, even a retired one, or a drawing that they haven't withdrawn. So the teams that a drawing was logged with stay true.
- An illustrator has at most five characters in play in a battle.
- Only its owner writes a character. The owner or the host can take it out of play, and one that has been drawn is then retired, and never deleted.
- While the battle is open, someone with a drawing that they haven't withdrawn can't remove their last character in play. The host can.

### Drawings
- Only someone who is on a team, and has a character in play in that battle, logs a drawing, even a gift. It's in their own name, and of someone else's character that's in play.
- No artist logs over 1,000 drawings in a battle, and no battle takes over 20,000, whatever became of them. Every screen loads at that size, and the host can finish the battle.
- A new drawing comes after every older one, even if the server's clock has been set back, and keeps its character's whole sheet as it then stands.
- A drawing is never deleted, and its link, its kept sheet and its place in the order never change.
- Only the character's owner or the host acknowledges a drawing. Nobody acknowledges their own.
- Only the character's owner disputes a drawing, and no drawing goes back to pending.
- Only the host turns a drawing down, changes its kind or reverses a decision.
- Only its artist withdraws a drawing, and only before it's settled.

### Messages
- A message bears its real author's name and time, and is never changed. Names needn't be unique, so it also says whether the artist, the owner or the host wrote it.
- Nobody sends over 50 messages about a drawing, and nobody but its host sends one in a battle once they've sent 500 there. The 500 count all of theirs, whatever became of the drawings, even those that they sent as its host before handing it over. A decision's note counts toward neither limit, and is always taken.

### Links
- Spaces around a link never change where it leads, or which links it's the same as. That goes for a drawing's and a portfolio's, however long ago it was saved, and for every kind of space, even one with no width. They do count toward its 500 bytes. A link of nothing but spaces is refused, though a portfolio that's left empty, or with only plain spaces, is removed.
- A drawing that's listed under "Same link" is another one in the same battle, with the same link. The list and its warning change no score, and stop nothing from being logged or decided.
- Only the battle's host is told flatly who logged a link first. For everyone else, whether or not anything is hidden, the warning begins "Of the drawings that you can see", and adds that the host can also see any that were withdrawn or turned down.

### Reservations
- Only someone who could log a drawing of an opponent's character reserves it, in their own name. That rules out an artist who has reached a limit on drawings.
- In a battle, no artist and no owner ever has two reservations standing.
- While a reservation stands, no other opponent logs a drawing for that owner, of any character, though gifts are taken. The reserved character's sheet doesn't change, and only the host can remove it.
- It runs out 72 hours after it's made, or 24 hours before the closing date if that's sooner. An earlier closing date shortens it by the same rule, nothing lengthens it, and one that has ended never comes back.
- It ends early when its artist logs a drawing for that owner, gives it up or is left with no character in play, and when the host ends it or removes the reserved character. Nobody else can end it.
- An artist can't reserve for the same owner, in that battle, until 24 hours after their last one ended, however it ended. If an earlier closing date ends it at once, those hours begin then.
- A reservation earns nothing, and changes no drawing's place in the order.

### Points
- Only an acknowledged drawing earns points. One for a teammate is a *gift*, which earns nothing, lowers nothing, and leaves its owner on the waiting list.
- A drawing's value depends only on its kind, and on how many acknowledged drawings from opponents were logged before it for the same owner, whatever order they were acknowledged in. An owner's first five pay 10, 8, 6, 4 and 2 as finished pieces, or 5, 4, 3, 2 and 1 as sketches. Every later one pays 1.
- An artist is paid the price or the worth that they were shown, unless the host changes their drawing's kind, or an earlier drawing for that owner is acknowledged afterward, which lowers it, or turned down, which can raise it.
- Everyone is shown the same scores, whichever drawings are hidden from them.

## Other rules that you'd notice

### Battles and characters
- The teams needn't be the same size, and the smaller is suggested.
- From 72 hours down to one, a battle's or a reservation's time left is given in whole hours, rounded down, by the server's clock.
- A drawing or a character is found only at an address that has its own battle's id.
- An owner may rewrite a character that has been drawn. A drawing that was logged before sheets were kept has none.
- Bringing back an old favorite asks before it replaces what has been typed. It makes a new character, so its name is checked as a new one.
- A character can be removed even after the result, which changes who is listed as still waiting, but no score.
- A drawing keeps its points even if its artist is disabled, or left with no character in play. A disabled member's characters stay too, until the host removes them.

### Drawings
- An artist can't log the same link twice for one character, unless they withdrew it. Capitals in a link's scheme or site leave it the same. A picture of several characters can be logged once for each.
- "Same link" includes gifts and drawings of retired characters. Each entry gives its character, artist, kind, status, date and time, and leads to that drawing.
- The warning names the first artist above the buttons, with the date and time. It goes by the person and not the name, and is shown to those who have no buttons too, and after the result.
- Someone who has reached a limit on drawings or messages, or whose battle is full, is still offered the form, and is told why when they send it.
- The reason for disputing a drawing, turning it down or changing its kind goes in its messages.
- From the desk, the host can turn down all of one artist's pending and disputed drawings at once, after a question that names the artist and the count. If those change meanwhile, nothing is turned down until the host confirms the new count. Each drawing gets the reason, and each ruling can be reversed singly.
- The search in Drawings finds a row by any words that it shows, with or without capitals.
- The desk, the studio, and a character's or an illustrator's screen list drawings fifty to a page.

### Reservations
- "I'm drawing this" is offered wherever an opponent has the form and the owner is free. If it's refused, pressing it gives the reason.
- "Still waiting", and the screens of all of a reserved owner's characters, say who holds the reservation and until when. Their cards are marked. In "Still waiting" and the list of characters, reserved owners come after the free ones.
- The studio shows an artist's reservation, with what each kind would pay now, and the desk lists those that stand, the soonest to end first. Giving one up and ending one each ask first.

### Email
- An owner is emailed when their character is drawn, the host when a drawing is disputed, and an artist when theirs is disputed or ruled on. Turning down all of an artist's drawings sends just one. Anyone can turn these emails off.
- An artist gets one email if the host ends their reservation or removes the reserved character. They get none if it ends in another way, even by the host's closing early or removing the artist's own last character.
- An email shows each line break in an old name as a space.
