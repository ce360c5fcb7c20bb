// The server's routes.
import server/backend
import server/http
import ./account
import ./account_mail
import ./battles
import ./characters
import ./decisions
import ./desks
import ./drawings
import ./gallery
import ./hosting
import ./notices
import ./old_notices
import ./people
import ./profiles
import ./reservations
import ./reset
import ./scoreboard
import ./state { database }
import ./talk
import ./teams

// To keep one user from filling the server, add `calls_per_tenant` (`stet doc OVERLOAD`).
pub fn config() -> http.Config {
  http.Config {
    logged_params: ["id"],  // The log shows each mutation's id, so it mustn't be a secret.
  }
}

// A file's add_routes serves its queries and mutations.
pub fn add(edit router: backend.Router) {
  account.add_routes(edit router)
  battles.add_routes(edit router)
  characters.add_routes(edit router)
  decisions.add_routes(edit router)
  desks.add_routes(edit router)
  drawings.add_routes(edit router)
  gallery.add_routes(edit router)
  hosting.add_routes(edit router)
  people.add_routes(edit router)
  profiles.add_routes(edit router)
  reservations.add_routes(edit router)
  reset.add_routes(edit router)
  scoreboard.add_routes(edit router)
  talk.add_routes(edit router)
  teams.add_routes(edit router)
  backend.add_sign_out(edit router, database)
  router.background(() => account_mail.send_codes(database))
  router.background(() => account_mail.send_links(database))
  router.background(() => notices.send_outbox())
  router.background(() => old_notices.drain())
  router.background(() => reservations.lapse_all())
}

// Says who sent each request.
pub fn identify(request: backend.Credentials) -> backend.Identity {
  backend.identify(request, database.members())
}
