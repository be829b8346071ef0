// The server's routes.
import server/backend
import server/http
import ./account
import ./account_mail
import ./claims
import ./days
import ./gang
import ./inbox
import ./pay
import ./people
import ./recounts
import ./reset
import ./runs
import ./sample
import ./sign_ins
import ./sign_off
import ./state { database }
import ./tally

// To keep one user from filling the server, add `calls_per_tenant` (`stet doc OVERLOAD`).
pub fn config() -> http.Config {
  http.Config {
    logged_params: ["id"],  // The log shows each mutation's id, so it mustn't be a secret.
  }
}

// A file's add_routes serves its queries and mutations.
pub fn add(edit router: backend.Router) {
  account.add_routes(edit router)
  claims.add_routes(edit router)
  days.add_routes(edit router)
  gang.add_routes(edit router)
  inbox.add_routes(edit router)
  pay.add_routes(edit router)
  people.add_routes(edit router)
  recounts.add_routes(edit router)
  reset.add_routes(edit router)
  runs.add_routes(edit router)
  sample.add_routes(edit router)
  sign_ins.add_routes(edit router)
  sign_off.add_routes(edit router)
  tally.add_routes(edit router)
  backend.add_sign_out(edit router, database)
  router.background(() => account_mail.send_codes(database))
  router.background(() => account_mail.send_links(database))
}

// Says who sent each request.
pub fn identify(request: backend.Credentials) -> backend.Identity {
  backend.identify(request, database.members())
}
