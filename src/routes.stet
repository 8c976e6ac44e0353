// The server's routes.
import server/backend
import server/http
import ./account
import ./account_mail
import ./agreement
import ./follow_ups
import ./mediations
import ./nudges
import ./oversight
import ./people
import ./relay
import ./reports
import ./requests
import ./reset
import ./state { database }
import ./terms
import ./threads
import ./waiting

pub fn config() -> http.Config {
  http.Config {
    logged_params: ["id"],  // The log shows each mutation's id, so it mustn't be a secret.
  }
}

// A file's add_routes serves its queries and mutations.
pub fn add(edit router: backend.Router) {
  account.add_routes(edit router)
  agreement.add_routes(edit router)
  follow_ups.add_routes(edit router)
  mediations.add_routes(edit router)
  oversight.add_routes(edit router)
  people.add_routes(edit router)
  relay.add_routes(edit router)
  reports.add_routes(edit router)
  requests.add_routes(edit router)
  reset.add_routes(edit router)
  terms.add_routes(edit router)
  threads.add_routes(edit router)
  waiting.add_routes(edit router)
  backend.add_sign_out(edit router, database)
  router.background(() => account_mail.send_links(database))
  router.background(() => follow_ups.run_check_ins())
  router.background(() => nudges.queue_all())
  router.background(() => nudges.send_all())
}

// Says who sent each request.
pub fn identify(request: backend.Credentials) -> backend.Identity {
  backend.identify(request, database.members())
}
