// The server's routes.
import server/backend
import server/http
import ./account
import ./account_mail
import ./diagram
import ./logs
import ./outings
import ./people
import ./questions
import ./readings
import ./reset
import ./sails
import ./state { database }
import ./stretches

// To keep one user from filling the server, add `calls_per_tenant` to this.
pub fn config() -> http.Config {
  http.Config {
    logged_params: ["id"],  // The log shows each mutation's id, so it mustn't be a secret.
  }
}

// A file's add_routes serves its queries and mutations.
pub fn add(edit router: backend.Router) {
  account.add_routes(edit router)
  diagram.add_routes(edit router)
  outings.add_routes(edit router)
  people.add_routes(edit router)
  questions.add_routes(edit router)
  readings.add_routes(edit router)
  reset.add_routes(edit router)
  sails.add_routes(edit router)
  stretches.add_routes(edit router)

  // A log may be 10 MB, and come over a phone's connection.
  router.with(http.Options { time_limit: 5m }, group => logs.add_routes(edit group))

  backend.add_sign_out(edit router, database)
  router.background(() => account_mail.send_codes(database))
  router.background(() => account_mail.send_links(database))
}

// Says who sent each request.
pub fn identify(request: backend.Credentials) -> backend.Identity {
  backend.identify(request, database.members())
}
