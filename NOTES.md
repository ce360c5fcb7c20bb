# Notes

## Open questions for the owner
1. **Should a teammate's drawing lower what an owner is worth?** Read to the letter, the brief counts every acknowledged drawing for that owner. But a team could then doodle for each other until every drawing by their opponents paid 1. So a drawing for a teammate is a *gift*: it earns nothing, lowers nothing, and leaves its owner on the waiting list.
2. **How much is a drawing worth?** The brief gives no figures. An owner's first five drawings pay 10, 8, 6, 4 and 2 as finished pieces, or 5, 4, 3, 2 and 1 as sketches. Every later one pays 1.
3. **May the host play?** Not in the battle that they host, since they'd be ruling on their own team's points. They may play in any other, and can join this one once they've handed it over.
4. **Should someone need a character in play to score?** Today they don't. So a team that describes nobody, or removes its characters, scores freely while the other has nothing to draw. The alternative is to refuse a drawing from an artist who has no character in play.
5. **May an owner rewrite a character that has been drawn?** Today they may, and the old description isn't kept. So an owner can turn a knight into a dragon and then dispute the picture, and the host sees only the dragon. The alternatives are to lock a drawn character, or to keep the description with each drawing.
6. **Should a host or an admin keep their powers while they play?** Today any host can disable a member, even an opponent in a battle that they're playing in. An admin who is playing can also hand that battle to a host of their choice. The alternative is to refuse both while they're in an undecided battle together.
7. **Should anyone be able to join, and should a host be able to expel them?** Today each email address gets an account. One person can so play on both teams, and acknowledge their own drawings. One account can leave the host 1,000 drawings to turn down one by one, even once it's disabled, send 1,000 emails, and store about 200 MB in each battle. About 50 such accounts put the host's desk over a request's memory limit for good. The alternatives are invitations only (share/joining.stet), and a way to turn down all of an artist's drawings at once.
8. **Are 1,000 drawings in a battle, and 50 messages about a drawing, enough for one person?** The brief has no limits, but without them one member could stop a battle. They're in share/artwork.stet.
9. **Should a host be able to hide something offensive?** Today a drawn character that the host removes can still be read at its address, and an undrawn one is deleted for good. After the result, a bad link or caption can't be hidden at all.
10. **Should closing survive a wrong clock?** If the server's clock is set back by over a minute, to before the closing date, an undecided battle takes drawings again, even one that the host closed early. The alternative is to save that it has closed.
11. **Is it a secret that a hidden drawing once existed?** Today it isn't. It was public until it was hidden, and its character is then retired and not deleted.

## Rules that always hold

### Who sees what
- A visitor sees only the sign-in screen.
- Anyone who is signed in sees every battle, with its teams, characters, drawings and scores.
- Only its artist, its character's owner and the battle's host see a drawing that was withdrawn or turned down.
- Only those three read or write the messages about a drawing. A message bears its real author's name and time, and is never changed.
- Names needn't be unique, so each message also says whether the artist, the owner or the host wrote it.
- Only hosts and admins see email addresses.
- People write only their own profile.

### Battles
- Only someone whom an admin has made a host, or an admin, opens a battle. They are then its host.
- Only its host changes a battle. The host or an admin can hand it to another host, who can then read its messages. It's never handed to a member, or to someone who is disabled or hasn't accepted their invitation.
- The host never plays in their own battle.
- A closing date is never set in the past.
- Once a battle has closed, nobody joins it, changes team, writes a character or logs a drawing.
- The result is announced only after the battle has closed and every drawing is settled. No score changes after that.

### Teams and characters
- An illustrator chooses their own team, and is on just one in each battle.
- Nobody changes team or leaves while they have a character in the battle, even a retired one, or a drawing that they haven't withdrawn.
- An illustrator has at most five characters in play in a battle.
- Only its owner writes a character. The owner or the host can take it out of play.
- A character that has been drawn is retired, and never deleted.

### Drawings
- Only someone on a team logs a drawing, in their own name, of someone else's character that's in play.
- Only the character's owner or the host acknowledges a drawing. Nobody acknowledges their own.
- Only the character's owner disputes a drawing, and no drawing goes back to pending.
- Only the host turns a drawing down, changes its kind or reverses a decision.
- Only its artist withdraws a drawing, and only before it's settled.
- A drawing's owner is always on the team that it was logged with, and so is its artist unless they've withdrawn it.
- A new drawing comes after every older one, even if the server's clock has been set back.
- Nobody logs more than 1,000 drawings in a battle, counting those that they've withdrawn.
- A logged drawing is never deleted, and its link and its place in the order never change.

### Points
- Only an acknowledged drawing earns points, and a drawing for a teammate earns none.
- A drawing's value depends only on its kind, and on how many acknowledged drawings from opponents were logged before it for the same owner. It's never below 1.
- Everyone is shown the same scores, whichever drawings are hidden from them.
- An artist is paid the price or the worth that they were shown, unless an earlier drawing for that owner is acknowledged or turned down afterward, or the host changes their drawing's kind.
- The order in which drawings are acknowledged makes no difference to the final scores.

## Other rules that you'd notice
- A drawing's points go down if one that was logged before it is acknowledged later, and up if the host turns an earlier one down.
- "Still waiting" lists everyone who has a character in play and no acknowledged drawing from an opponent.
- Drawings that were logged in time can still be acknowledged, disputed and settled after the closing date.
- Closing goes by the server's clock (question 10).
- A character can be removed even after the result, which changes who is listed as still waiting, but no score.
- The host can reopen a closed battle by setting a later date, until the result is announced.
- An owner is emailed when their character is drawn, the host when a drawing is disputed, and an artist when theirs is disputed or ruled on. Anyone can turn that off.
- Disputing a drawing, turning it down and changing its kind each need a reason, which goes in its messages.
- Each person can send 50 messages about one drawing. The note that goes with a decision isn't counted, and is always taken.
- An artist can't log the same link twice for one character, unless they withdrew it. Links are compared as they're spelled, so it's for the owner to notice the same picture under another. A picture of several characters can be logged once for each.
- Bringing back an old favorite asks before it replaces what has been typed.
- The teams needn't be the same size. The smaller is suggested, and the higher total wins. Equal totals are a draw.
- Someone who loses the role of host still hosts their battles, until those are handed over.
- A disabled member's characters and points stay. The host can remove the characters, and acknowledge for them.
