// The server's routes.
import server/backend
import server/http
import ./account
import ./account_mail
import ./applications
import ./assigning
import ./board
import ./district
import ./earlier
import ./home
import ./notices
import ./offers
import ./outlook
import ./outside
import ./parishes
import ./people
import ./reminders
import ./reports
import ./reset
import ./reviews
import ./state { database }
import ./treasurers

// To keep one user from filling the server, add `calls_per_tenant` (`stet doc OVERLOAD`).
pub fn config() -> http.Config {
  http.Config {
    logged_params: ["id"],  // The log shows each mutation's id, so it mustn't be a secret.
  }
}

// A file's add_routes serves its queries and mutations.
pub fn add(edit router: backend.Router) {
  account.add_routes(edit router)
  applications.add_routes(edit router)
  assigning.add_routes(edit router)
  board.add_routes(edit router)
  district.add_routes(edit router)
  earlier.add_routes(edit router)
  home.add_routes(edit router)
  offers.add_routes(edit router)
  outlook.add_routes(edit router)
  outside.add_routes(edit router)
  parishes.add_routes(edit router)
  people.add_routes(edit router)
  reminders.add_routes(edit router)
  reports.add_routes(edit router)
  reset.add_routes(edit router)
  reviews.add_routes(edit router)
  treasurers.add_routes(edit router)
  backend.add_sign_out(edit router, database)
  router.background(() => account_mail.send_codes(database))
  router.background(() => account_mail.send_links(database))
  router.background(() => notices.send_all())
  router.background(() => reminders.mail_all())
}

// Says who sent each request.
pub fn identify(request: backend.Credentials) -> backend.Identity {
  backend.identify(request, database.members())
}
