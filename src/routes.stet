// The server's routes.
import server/backend
import server/http
import server/verbs { Verbs }
import ./account
import ./account_mail
import ./chains
import ./follow_ups
import ./history
import ./listing
import ./people
import ./photos
import ./readiness
import ./register
import ./repairs
import ./reset
import ./rooms
import ./sign_off
import ./state { database }
import ./waits
import ./workload

// To keep one user from filling the server, add `calls_per_tenant` (`stet doc OVERLOAD`).
pub fn config() -> http.Config {
  http.Config {
    logged_params: ["id"],  // The log shows each mutation's id, so it mustn't be a secret.
  }
}

// A file's add_routes serves its queries and mutations.
pub fn add(edit router: backend.Router) {
  account.add_routes(edit router)
  chains.add_routes(edit router)
  follow_ups.add_routes(edit router)
  history.add_routes(edit router)
  listing.add_routes(edit router)
  people.add_routes(edit router)
  photos.add_routes(edit router)
  readiness.add_routes(edit router)
  register.add_routes(edit router)
  repairs.add_routes(edit router)
  reset.add_routes(edit router)
  rooms.add_routes(edit router)
  sign_off.add_routes(edit router)
  waits.add_routes(edit router)
  workload.add_routes(edit router)
  router.read("GET /punch-list.csv", register.download)
  router.stream("GET /photos/:id", photos.send)
  backend.add_sign_out(edit router, database)
  router.background(() => account_mail.send_links(database))
}

// Says who sent each request.
pub fn identify(request: backend.Credentials) -> backend.Identity {
  backend.identify(request, database.members())
}
