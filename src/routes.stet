// The server's routes.
import server/backend
import server/http
import ./account
import ./account_mail
import ./books
import ./disputes
import ./forfeits
import ./game_details
import ./games
import ./notes
import ./people
import ./remaining_games
import ./reset
import ./schedule
import ./scorers
import ./standings
import ./state { database }
import ./strikes
import ./teams
import ./to_do

// To keep one user from filling the server, add `calls_per_tenant` (`stet doc OVERLOAD`).
pub fn config() -> http.Config {
  http.Config {
    logged_params: ["id"],  // The log shows each mutation's id, so it mustn't be a secret.
  }
}

// A file's add_routes serves its queries and mutations.
pub fn add(edit router: backend.Router) {
  account.add_routes(edit router)
  books.add_routes(edit router)
  disputes.add_routes(edit router)
  forfeits.add_routes(edit router)
  game_details.add_routes(edit router)
  games.add_routes(edit router)
  notes.add_routes(edit router)
  people.add_routes(edit router)
  remaining_games.add_routes(edit router)
  reset.add_routes(edit router)
  schedule.add_routes(edit router)
  scorers.add_routes(edit router)
  standings.add_routes(edit router)
  strikes.add_routes(edit router)
  teams.add_routes(edit router)
  to_do.add_routes(edit router)
  backend.add_sign_out(edit router, database)
  router.background(() => account_mail.send_codes(database))
  router.background(() => account_mail.send_links(database))
}

// Says who sent each request.
pub fn identify(request: backend.Credentials) -> backend.Identity {
  backend.identify(request, database.members())
}
