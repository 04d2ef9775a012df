// The server's routes.
import server/backend
import server/http
import ./account
import ./account_mail
import ./agenda
import ./apprentices
import ./binder
import ./deciding
import ./flagging
import ./handbook
import ./history
import ./managing
import ./people
import ./reset
import ./routines
import ./state { database }
import ./supervising
import ./trials
import ./writing

// To keep one user from filling the server, add `calls_per_tenant` (`stet doc OVERLOAD`).
pub fn config() -> http.Config {
  http.Config {
    logged_params: ["id"],  // The log shows each mutation's id, so it mustn't be a secret.
  }
}

// A file's add_routes serves its queries and mutations.
pub fn add(edit router: backend.Router) {
  account.add_routes(edit router)
  agenda.add_routes(edit router)
  apprentices.add_routes(edit router)
  binder.add_routes(edit router)
  deciding.add_routes(edit router)
  flagging.add_routes(edit router)
  handbook.add_routes(edit router)
  history.add_routes(edit router)
  managing.add_routes(edit router)
  routines.add_routes(edit router)
  people.add_routes(edit router)
  reset.add_routes(edit router)
  supervising.add_routes(edit router)
  trials.add_routes(edit router)
  writing.add_routes(edit router)
  backend.add_sign_out(edit router, database)
  router.background(() => account_mail.send_links(database))
}

// Says who sent each request.
pub fn identify(request: backend.Credentials) -> backend.Identity {
  backend.identify(request, database.members())
}
