# Notes

## Open questions for the owner
- Should anything else that members store be limited? Only messages were asked for. Two members who draw for each other can still store about 100 MB in each open battle, and one who saves a long sheet over and over can hold about 200 MB for a day. README.md has the figures, under "Limits".

## Rules that always hold

### Who sees what
- A visitor sees only the sign-in screen.
- Anyone who is signed in sees every battle, with its teams, characters, reservations, drawings and scores.
- Only its artist, its character's owner and the battle's host see a drawing that was withdrawn or turned down.
- Only those three read or write the messages about a drawing. A message bears its real author's name and time, and is never changed.
- Nobody but its host sends a message in a battle once they've sent 500 there, and no limit on messages stops a decision.
- Only those three are shown the sheet that a drawing has kept, or told that it differs from today's.
- Names needn't be unique, so each message also says whether the artist, the owner or the host wrote it.
- Only hosts and admins see email addresses.
- People write only their own profile.
- No member or character is given a name with a line break. One that was saved earlier stays until it's changed, and a notice shows each break as a space.
- No member, character, team or battle is given a name or a title with a mark from U+202A to U+202E or from U+2066 to U+2069, which can turn the words after it backward. One that was saved earlier stays until it's changed, and stops nothing else from being saved.

### Battles
- Only someone whom an admin has made a host, or an admin, opens a battle. They are then its host.
- Only its host changes a battle. The host or an admin can hand it to another host, who can then read its messages. It's never handed to a member, or to someone who is disabled or hasn't accepted their invitation.
- The host never plays in their own battle. They may play in any other, and can join this one once they've handed it over.
- No battle takes over 20,000 drawings, whatever became of them. Every screen loads at that size, and the host can finish the battle.
- A closing date is never set in the past.
- Once a battle has closed, nobody joins it, changes team, writes a character or logs a drawing.
- The result is announced only after the battle has closed and every drawing is settled. No score changes after that.

### Teams and characters
- An illustrator chooses their own team, and is on just one in each battle.
- Nobody changes team or leaves while they have a character in the battle, even a retired one, or a drawing that they haven't withdrawn.
- An illustrator has at most five characters in play in a battle.
- Only its owner writes a character. The owner or the host can take it out of play.
- While the battle is open, someone with a drawing that they haven't withdrawn can't remove their last character in play. The host can.
- A character that has been drawn is retired, and never deleted.

### Drawings
- Only someone on a team logs a drawing, in their own name, of someone else's character that's in play.
- Nobody logs a drawing, even a gift, without a character of their own in play in that battle.
- A drawing keeps its character's whole sheet as it stood when the drawing was logged, and that never changes.
- Only the character's owner or the host acknowledges a drawing. Nobody acknowledges their own.
- Only the character's owner disputes a drawing, and no drawing goes back to pending.
- Only the host turns a drawing down, changes its kind or reverses a decision.
- Only its artist withdraws a drawing, and only before it's settled.
- A drawing's owner is always on the team that it was logged with, and so is its artist unless they've withdrawn it.
- A new drawing comes after every older one, even if the server's clock has been set back.
- Nobody logs more than 1,000 drawings in a battle, counting those that they've withdrawn.
- A logged drawing is never deleted, and its link and its place in the order never change.

### Links
- Spaces around a link never change where it leads. That goes for a drawing's and a portfolio's, however long ago it was saved, and for every kind of space, even one with no width.

### The same link
- A drawing that's listed under "Same link" is another one in the same battle, with the same link.
- The list, its count of the rest and the warning go only by the drawings that the reader may see. None of them gives away a hidden one.
- Only the battle's host is told flatly who logged a link first. For everyone else, whether or not anything is hidden, the warning begins "Of the drawings that you can see", and adds that the host can also see any that were withdrawn or turned down.
- They change no score, and stop nothing from being logged or decided.

### Reservations
- Only someone who could log a drawing of an opponent's character reserves it, in their own name.
- In a battle, no artist and no owner ever has two reservations standing.
- While a reservation stands, no other opponent logs a drawing for that owner, of any character. Gifts are still taken.
- While it stands, the reserved character's sheet doesn't change, and only the host can remove it.
- Its end is set when it's made: 72 hours later, or 24 hours before the closing date if that's sooner. An earlier closing date shortens it by the same rule, and nothing lengthens it.
- No reservation stands for over 72 hours or in the last 24, and one that has ended never comes back.
- It ends early when its artist logs a drawing for that owner, gives it up or is left with no character in play, and when the host ends it or removes the reserved character. Nobody else can end it.
- An artist can't reserve for the same owner, in that battle, until 24 hours after their last one ended, however it ended.
- A reservation earns nothing, and changes no drawing's place in the order.

### Points
- Only an acknowledged drawing earns points.
- A drawing for a teammate is a *gift*. It earns nothing, lowers nothing, and leaves its owner on the waiting list.
- An owner's first five drawings pay 10, 8, 6, 4 and 2 as finished pieces, or 5, 4, 3, 2 and 1 as sketches. Every later one pays 1.
- A drawing's value depends only on its kind, and on how many acknowledged drawings from opponents were logged before it for the same owner. It's never below 1.
- Everyone is shown the same scores, whichever drawings are hidden from them.
- An artist is paid the price or the worth that they were shown, unless an earlier drawing for that owner is acknowledged or turned down afterward, or the host changes their drawing's kind.
- The order in which drawings are acknowledged makes no difference to the final scores.

## Other rules that you'd notice
- Anyone with an email address may join.
- A drawing keeps its points even if its artist is left with no character in play.
- An owner may rewrite a character that has been drawn, unless it's reserved. A drawing that was logged before sheets were kept has none.
- A drawing's points go down if one that was logged before it is acknowledged later, and up if the host turns an earlier one down.
- A drawing or a character is found only at an address that has its own battle's id.
- "Still waiting" lists everyone who has a character in play and no acknowledged drawing from an opponent.
- "Still waiting", and the screens of all of a reserved owner's characters, say who holds the reservation and until when. Their cards are marked. In "Still waiting" and the list of characters, reserved owners come after the free ones.
- "I'm drawing this" is offered wherever an opponent has the form and the owner is free. If it's refused, pressing it gives the reason. An artist who has reached a limit on drawings can't reserve.
- If an earlier closing date ends a reservation at once, its artist's 24 hours of waiting begin then, and not 24 hours before the new date.
- The studio shows an artist's reservation, with what each kind would pay now. The desk lists those that stand, the soonest to end first. Giving one up and ending one each ask first.
- An artist gets one email if the host ends their reservation or removes the reserved character. They get none if it ends in another way, even by the host's closing early or removing the artist's own last character.
- From 72 hours down to one, a battle's or a reservation's time left is given in whole hours, rounded down, by the server's clock.
- Drawings that were logged in time can still be acknowledged, disputed and settled after the closing date.
- A character can be removed even after the result, which changes who is listed as still waiting, but no score.
- The host can reopen a closed battle by setting a later date, until the result is announced.
- An owner is emailed when their character is drawn, the host when a drawing is disputed, and an artist when theirs is disputed or ruled on. Anyone can turn that off.
- Disputing a drawing, turning it down and changing its kind each need a reason, which goes in its messages.
- From the desk, the host can turn down all of one artist's pending and disputed drawings in the battle at once, after a question that names the artist and the count. The reason goes in each drawing's messages, and the artist gets one email. Each ruling can be reversed singly.
- If an artist's unsettled drawings change while the host is being asked about them, nothing is turned down until the host confirms the new count.
- The search in Drawings finds a row by any words that it shows, with or without capitals. It goes only through the drawings that the reader may see.
- The desk, the studio, and a character's or an illustrator's screen list drawings fifty to a page.
- An artist in a full battle is still offered the form, and is told why when they send it.
- Each person, even the host, can send 50 messages about one drawing. The note that goes with a decision isn't counted, there or toward the 500, and is always taken.
- The 500 count all of someone's messages in the battle, whatever became of the drawings, even those that they sent as its host before handing it over. Someone at that limit is still offered the form, and is told why when they send it.
- An artist can't log the same link twice for one character, unless they withdrew it. Spaces around a link, and capitals in its scheme or site, make no difference. Any other difference makes another link, so it's for the owner to notice the same picture under that. A picture of several characters can be logged once for each.
- A link can have 500 bytes, counting any spaces around it. One of nothing but spaces is refused, though a portfolio that's left empty, or with only plain spaces, is removed.
- A drawing's screen has a section, "Same link", if the battle has other drawings whose links are the same by that rule. It lists the first ten in the order of logging, with gifts and those of retired characters, and counts the rest. Each entry gives its character, artist, kind, status, date and time, and leads to that drawing.
- If the first to log that link was another artist, the screen names them in a warning above the buttons, with the date and time. That goes by the person and not the name. It's shown to those who have no buttons too, and after the result.
- Bringing back an old favorite asks before it replaces what has been typed. It makes a new character, so its name is checked as a new one.
- The teams needn't be the same size. The smaller is suggested, and the higher total wins. Equal totals are a draw.
- Someone who loses the role of host still hosts their battles, until those are handed over.
- A disabled member's characters and points stay. The host can remove the characters, and acknowledge for them.
