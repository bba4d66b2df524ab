// The server's routes.
import server/backend
import server/http
import ./account
import ./account_mail
import ./board
import ./borrowing
import ./classes
import ./holding
import ./lapses
import ./leaving
import ./owning
import ./people
import ./reminders
import ./reset
import ./state { database }
import ./update_mail
import ./updates
import ./waiting

// To keep one user from filling the server, add `calls_per_tenant` (`stet doc OVERLOAD`).
pub fn config() -> http.Config {
  http.Config {
    logged_params: ["id"],  // The log shows each mutation's id, so it mustn't be a secret.
  }
}

// The usual limits are too small for the largest removal. README.md says what that takes.
const for_any_class = http.Options { memory: 2 << 30, time_limit: 5m }

// A file's add_routes serves its queries and mutations.
pub fn add(edit router: backend.Router) {
  account.add_routes(edit router)
  board.add_routes(edit router)
  borrowing.add_routes(edit router)
  classes.add_routes(edit router)
  holding.add_routes(edit router)
  router.with(for_any_class, group => leaving.add_routes(edit group))
  owning.add_routes(edit router)
  people.add_routes(edit router)
  reset.add_routes(edit router)
  updates.add_routes(edit router)
  waiting.add_routes(edit router)
  backend.add_sign_out(edit router, database)
  router.background(() => account_mail.send_codes(database))
  router.background(() => account_mail.send_links(database))
  router.background(() => update_mail.send_all())
  router.background(() => reminders.send_all_for_loans())
  router.background(() => reminders.send_all_for_promises())
  router.background(() => lapses.save_all())
}

// Says who sent each request.
pub fn identify(request: backend.Credentials) -> backend.Identity {
  backend.identify(request, database.members())
}
