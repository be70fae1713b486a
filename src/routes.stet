// The server's routes.
import server/backend
import server/http
import ./account
import ./account_mail
import ./cards
import ./checks
import ./corrections
import ./desk
import ./door_import
import ./last_door
import ./loan_list
import ./log_list
import ./lookup
import ./losses
import ./overview
import ./people
import ./reset
import ./reviews
import ./roster
import ./security
import ./state { database }
import ./stock
import ./swipe_list
import ./timeline

pub fn config() -> http.Config {
  http.Config {
    logged_params: ["id"],  // The log shows each mutation's id, so it mustn't be a secret.
  }
}

// A file's add_routes serves its queries and mutations.
pub fn add(edit router: backend.Router) {
  account.add_routes(edit router)
  cards.add_routes(edit router)
  checks.add_routes(edit router)
  corrections.add_routes(edit router)
  desk.add_routes(edit router)
  door_import.add_routes(edit router)
  last_door.add_routes(edit router)
  loan_list.add_routes(edit router)
  log_list.add_routes(edit router)
  lookup.add_routes(edit router)
  losses.add_routes(edit router)
  overview.add_routes(edit router)
  people.add_routes(edit router)
  reset.add_routes(edit router)
  roster.add_routes(edit router)
  security.add_routes(edit router)
  stock.add_routes(edit router)
  swipe_list.add_routes(edit router)
  timeline.add_routes(edit router)

  // A review names each of its swipes, and one badge may have tens of thousands.
  router.with(http.Options { max_body: 24 << 20 }, group => reviews.add_routes(edit group))

  backend.add_sign_out(edit router, database)
  router.background(() => account_mail.send_links(database))
}

// Says who sent each request.
pub fn identify(request: backend.Credentials) -> backend.Identity {
  backend.identify(request, database.members())
}
