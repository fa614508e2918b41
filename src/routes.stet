// The server's routes.
import server/backend
import server/http
import ./account
import ./account_mail
import ./board
import ./cover
import ./cover_mail
import ./log
import ./pager
import ./people
import ./reset
import ./rest_rule
import ./rota
import ./shifts
import ./state { database }
import ./trends

// To keep one user from filling the server, add `calls_per_tenant` (`stet doc OVERLOAD`).
pub fn config() -> http.Config {
  http.Config {
    logged_params: ["id"],  // The log shows each mutation's id, so it mustn't be a secret.
  }
}

// A file's add_routes serves its queries and mutations.
pub fn add(edit router: backend.Router) {
  account.add_routes(edit router)
  board.add_routes(edit router)
  cover.add_routes(edit router)
  log.add_routes(edit router)
  pager.add_routes(edit router)
  people.add_routes(edit router)
  reset.add_routes(edit router)
  rest_rule.add_routes(edit router)
  rota.add_routes(edit router)
  shifts.add_routes(edit router)
  trends.add_routes(edit router)
  backend.add_sign_out(edit router, database)
  router.background(() => account_mail.send_links(database))
  router.background(() => cover_mail.send_notices())
}

// Says who sent each request.
pub fn identify(request: backend.Credentials) -> backend.Identity {
  backend.identify(request, database.members())
}
