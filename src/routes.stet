// The server's routes.
import server/backend
import server/http
import ./account
import ./account_mail
import ./arrivals
import ./calendar
import ./courses
import ./departures
import ./dossier
import ./flags
import ./follow_ups
import ./herd
import ./logbook
import ./moves
import ./pens
import ./people
import ./reset
import ./shipments
import ./shipping
import ./state { database }
import ./treatment_book
import ./treatments
import ./withdrawals

// To keep one user from filling the server, add `calls_per_tenant` (`stet doc OVERLOAD`).
pub fn config() -> http.Config {
  http.Config {
    logged_params: ["id"],  // The log shows each mutation's id, so it mustn't be a secret.
  }
}

// A file's add_routes serves its queries and mutations.
pub fn add(edit router: backend.Router) {
  account.add_routes(edit router)
  arrivals.add_routes(edit router)
  calendar.add_routes(edit router)
  courses.add_routes(edit router)
  departures.add_routes(edit router)
  dossier.add_routes(edit router)
  flags.add_routes(edit router)
  herd.add_routes(edit router)
  logbook.add_routes(edit router)
  moves.add_routes(edit router)
  pens.add_routes(edit router)
  people.add_routes(edit router)
  reset.add_routes(edit router)
  shipments.add_routes(edit router)
  shipping.add_routes(edit router)
  treatment_book.add_routes(edit router)
  treatments.add_routes(edit router)
  withdrawals.add_routes(edit router)

  // A follow-up sends back each flag that its author saw, at about 120 bytes each.
  router.with(http.Options { max_body: 20 << 20 }, group => follow_ups.add_routes(edit group))

  backend.add_sign_out(edit router, database)
  router.background(() => account_mail.send_links(database))
}

// Says who sent each request.
pub fn identify(request: backend.Credentials) -> backend.Identity {
  backend.identify(request, database.members())
}
