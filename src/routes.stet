// The server's routes.
import server/backend
import server/http
import ./account
import ./account_mail
import ./customers
import ./drawers
import ./finder
import ./fittings
import ./history
import ./people
import ./picks
import ./reset
import ./state { database }
import ./telescopes

pub fn config() -> http.Config {
  http.Config {
    logged_params: ["id"],  // The log shows each mutation's id, so it mustn't be a secret.
  }
}

// A file's add_routes serves its queries and mutations.
pub fn add(edit router: backend.Router) {
  account.add_routes(edit router)
  customers.add_routes(edit router)
  drawers.add_routes(edit router)
  finder.add_routes(edit router)
  fittings.add_routes(edit router)
  history.add_routes(edit router)
  people.add_routes(edit router)
  picks.add_routes(edit router)
  reset.add_routes(edit router)
  telescopes.add_routes(edit router)
  backend.add_sign_out(edit router, database)
  router.background(() => account_mail.send_codes(database))
  router.background(() => account_mail.send_links(database))
}

// Says who sent each request.
pub fn identify(request: backend.Credentials) -> backend.Identity {
  backend.identify(request, database.members())
}
