// Starts the server, which embeds the built page. Its settings are HOST, PORT, HOSTS, DATA,
// STET_BEHIND_PROXY, ADMIN_EMAIL, ADMIN_PASSWORD and those in mail_settings.stet.

import cores
import settings
import system
import server/backend
import server/built_page
import server/compression
import server/config
import server/earlier_pages
import server/http
import server/members
import server/private_rows
import server/saved_state
import ./access
import ./books
import ./people
import ./routes
import ./secrecy  // so that its claims are proved
import ./state { database }

// A sealed book is read only for the scorer who entered it, or to open it along with the second.
claim never uses private_rows.read_as except [access.own_line, access.open_books]
claim never uses private_rows.Private.read_for_index

// Opening the books in a copy of the data would be a way to peek, so only a hand-in may open them,
// and nothing but its own route may call that.
claim never uses access.open_books except [books.hand_in]
claim never uses books.hand_in except [books.add_routes]

// `==` can test a guess at a sealed book, but the guess has to be sealed in its scorer's name
// first.
claim never uses private_rows.Private.new except [access.seal, state.State.rules]

// State.rules can't see an account being disabled or demoted. So only these functions may do that,
// and invitations.tests tries each of them on every kind of account.
claim never uses members.disable except [people.set_disabled]

claim never uses members.set_role except [
  people.set_role,
  people.Invitation.save,
  people.demote_invited,
]

claim never uses members.remove_account except [people.withdraw]

fn main() {
  system.private_file_modes()  // so that this machine's other users can't read what it saves
  host = settings.host("HOST") else "127.0.0.1"
  port = settings.port("PORT") else 8080
  routes.config().validate(host)  // so that a bad setting stops it before it upgrades the data
  var page = built_page.load()
  with saved_state.Store = database.open(state.store_options) {
    // After a deploy, a returning visitor then downloads only what has changed in the scripts.
    earlier_pages.remember(edit page, database.upload_folder().path)
    people.add_first_commissioner()

    // Up to four cores serve requests. They share what's provided above, and each has its own
    // copy of anything that's created inside this call (stet doc SERVICE.cores).
    cores.each(config.core_count(port), _ => {
      http.serve(
        host,
        port,
        routes.config(),
        routes.identify,
        backend.error_response,
        store: database.upkeep(),
        router => {
          routes.add(edit router)

          router.public_page("GET /*", page)
          router.health("/healthz", () => true)
        },
        order: compression.Gzipped(),
      )
    })
  }
}
