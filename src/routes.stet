// The server's routes.
import server/backend
import server/http
import ./account
import ./account_mail
import ./campers
import ./invitations
import ./keeping
import ./needs
import ./packing
import ./plans
import ./pledges
import ./reset
import ./state { database }
import ./trips

// To keep one user from filling the server, add `calls_per_tenant` (`stet doc OVERLOAD`).
pub fn config() -> http.Config {
  http.Config {
    logged_params: ["trip_id"],  // The log shows these, so none may be a secret.
  }
}

// On a full trip, a warning can name 29 keepers for each of 5,000 items, which takes about 6 MB.
const room_for_warnings = http.Options { max_body: 8_000_000 }

// A file's add_routes serves its queries and mutations.
pub fn add(edit router: backend.Router) {
  account.add_routes(edit router)
  router.with(room_for_warnings, group => campers.add_routes(edit group))
  invitations.add_routes(edit router)
  keeping.add_routes(edit router)
  needs.add_routes(edit router)
  packing.add_routes(edit router)
  plans.add_routes(edit router)
  pledges.add_routes(edit router)
  reset.add_routes(edit router)
  trips.add_routes(edit router)
  backend.add_sign_out(edit router, database)
  router.background(() => account_mail.send_codes(database))
  router.background(() => account_mail.send_links(database))
}

// Says who sent each request.
pub fn identify(request: backend.Credentials) -> backend.Identity {
  backend.identify(request, database.members())
}
