// The server's routes.
import server/backend
import server/http
import ./account
import ./account_mail
import ./corrections
import ./drafts
import ./exercises
import ./people
import ./proposals
import ./reset
import ./results
import ./setup
import ./state { database }

// To keep one user from filling the server, add `calls_per_tenant` (`stet doc OVERLOAD`).
pub fn config() -> http.Config {
  http.Config {
    logged_params: ["id"],  // The log shows each mutation's id, so it mustn't be a secret.
    max_body: 64 << 10,  // Other saves wait while a plan is checked, and a real one is under 2 KB.
  }
}

// A file's add_routes serves its queries and mutations.
pub fn add(edit router: backend.Router) {
  account.add_routes(edit router)
  corrections.add_routes(edit router)
  drafts.add_routes(edit router)
  people.add_routes(edit router)
  proposals.add_routes(edit router)
  reset.add_routes(edit router)
  results.add_routes(edit router)

  // Commissioners send whole towns.
  router.with(http.Options { max_body: 2_000_000 }, group => {
    exercises.add_routes(edit group)
    setup.add_routes(edit group)
  })

  backend.add_sign_out(edit router, database)
  router.background(() => account_mail.send_codes(database))
  router.background(() => account_mail.send_links(database))
}

// Says who sent each request.
pub fn identify(request: backend.Credentials) -> backend.Identity {
  backend.identify(request, database.members())
}
