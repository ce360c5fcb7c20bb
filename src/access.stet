// Who may see and do what. Queries and mutations get their rows from these functions, and don't
// test the user themselves.
//
// Each `refusal` function returns why the user may not do something, or none if they may. The
// queries ask them too, so the page offers only what the server would allow.
part access/battles
part access/teams
part access/characters
part access/reservations
part access/drawings
part access/decisions
part access/messages

import calls
import server/backend { User }
import server/members { Member }
import server/private_rows { Private }
import server/store
import ../share/artwork {
  Decision, Part, Status, max_total_drawings, max_own_messages, max_own_drawings,
  max_own_messages_per_drawing,
}
import ../share/reserving { last_day, rest }
import ../share/sheet { Sheet, max_characters }
import ./roles { Role }
import ./rows { Battle, Character, Drawing, KeptSheet, Message, Player, Reservation }
import ./rulebook
import ./state { State }

const closed = "This battle has closed."
const no_team = "Join a team first."
const decided = "The result has been announced, so that can't change."

fn forbid(refusal: Str?) {
  if refusal is some(reason) { fail calls.forbidden(reason) }
}
