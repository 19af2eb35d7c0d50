// The server's routes.
import server/backend
import server/http
import ./account
import ./account_mail
import ./attendance
import ./bands
import ./mail_settings { with_mailer }
import ./notices
import ./offer_mail
import ./offers
import ./own_hours
import ./people
import ./register
import ./reset
import ./rounds
import ./state { database }
import ./visits
import ./waiting
import ./waiting_list

// To keep one user from filling the server, add `calls_per_tenant` (`stet doc OVERLOAD`).
pub fn config() -> http.Config {
  http.Config {
    logged_params: ["id"],  // The log shows each mutation's id, so it mustn't be a secret.
  }
}

// A file's add_routes serves its queries and mutations.
pub fn add(edit router: backend.Router) {
  account.add_routes(edit router)
  attendance.add_routes(edit router)
  bands.add_routes(edit router)
  offers.add_routes(edit router)
  own_hours.add_routes(edit router)
  people.add_routes(edit router)
  register.add_routes(edit router)
  reset.add_routes(edit router)
  rounds.add_routes(edit router)
  visits.add_routes(edit router)
  waiting.add_routes(edit router)
  waiting_list.add_routes(edit router)
  backend.add_sign_out(edit router, database)
  router.background(() => mail_settings.warn_if_wrong())
  router.background(() => with_mailer(account_mail.send_codes))
  router.background(() => with_mailer(account_mail.send_links))
  router.background(() => with_mailer(notices.send_all))
  router.background(() => with_mailer(offer_mail.send_all))
}

// Says who sent each request.
pub fn identify(request: backend.Credentials) -> backend.Identity {
  backend.identify(request, database.members())
}
