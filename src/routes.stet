// The server's routes.
import server/backend
import server/http
import ./account
import ./account_mail
import ./board
import ./chapters
import ./check_ins
import ./days_off
import ./pages
import ./reset
import ./state { database }
import ./studios
import ./team

// `State.rules` limits what one account can store. To limit its calls too, add `calls_per_tenant`.
pub fn config() -> http.Config {
  http.Config {
    logged_params: ["id"],  // The log shows each mutation's id, so it mustn't be a secret.
  }
}

// A file's add_routes serves its queries and mutations.
pub fn add(edit router: backend.Router) {
  account.add_routes(edit router)
  board.add_routes(edit router)
  chapters.add_routes(edit router)
  check_ins.add_routes(edit router)
  days_off.add_routes(edit router)
  pages.add_routes(edit router)
  reset.add_routes(edit router)
  studios.add_routes(edit router)
  team.add_routes(edit router)
  backend.add_sign_out(edit router, database)
  router.background(() => account_mail.send_codes(database))
  router.background(() => account_mail.send_links(database))
}

// Says who sent each request.
pub fn identify(request: backend.Credentials) -> backend.Identity {
  backend.identify(request, database.members())
}
