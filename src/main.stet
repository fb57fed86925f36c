// Starts the server, which embeds the built page. Its settings are HOST, PORT, HOSTS, DATA,
// STET_BEHIND_PROXY, ADMIN_EMAIL, ADMIN_PASSWORD and those in mail_settings.stet.

import cores
import settings
import system
import server/backend
import server/built_page
import server/compression
import server/config
import server/earlier_pages
import server/http
import server/members
import server/private_rows
import server/saved_state
import ./access
import ./answers
import ./cards
import ./people
import ./routes
import ./secrecy
import ./state { database }

// Only these can look inside a saved answer. This doesn't cover a copy of its words.
claim never uses private_rows.read_as except [
  access.find_answer,
  access.answer_to_take_out,
  state.State.rules,
]

// The rules can't see what a teller was shown, so nothing else may approve an answer for them.
claim never uses state.Story.new except [answers.approve]

// Nor can they see a card's code, so nothing else may hand an entry over.
claim never uses state.Takeover.new except [cards.take_over]

// The rules refuse a sign-up whose address isn't confirmed, but wouldn't see an account that one of
// these made. The first doesn't run them, and the second's change isn't its new member's.
claim never uses members.sign_up_by_name
claim never uses members.add_account

fn main() {
  system.private_file_modes()  // so that this machine's other users can't read what it saves
  host = settings.host("HOST") else "127.0.0.1"
  port = settings.port("PORT") else 8080
  routes.config().validate(host)  // so that a bad setting stops it before it upgrades the data
  var page = built_page.load()
  with saved_state.Store = database.open(state.store_options) {
    // After a deploy, a returning visitor then downloads only what has changed in the scripts.
    earlier_pages.remember(edit page, database.upload_folder().path)
    people.add_first_admin()

    // Up to four cores serve requests. They share what's provided above, and each has its own
    // copy of anything that's created inside this call (stet doc SERVICE.cores).
    cores.each(config.core_count(port), _ => {
      http.serve(
        host,
        port,
        routes.config(),
        routes.identify,
        backend.error_response,
        store: database.upkeep(),
        router => {
          routes.add(edit router)

          router.public_page("GET /*", page)
          router.health("/healthz", () => true)
        },
        order: compression.Gzipped(),
      )
    })
  }
}
