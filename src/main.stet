// Starts the server, which embeds the built page. Its settings are HOST, PORT, HOSTS, DATA,
// STET_BEHIND_PROXY, ADMIN_EMAIL, ADMIN_PASSWORD and those in mail_settings.stet.

import cores
import settings
import system
import server/backend
import server/built_page
import server/compression
import server/config
import server/earlier_pages
import server/http
import server/members
import server/private_rows
import server/saved_state
import ./access
import ./choices
import ./pairs
import ./people
import ./routes
import ./sample
import ./secrets
import ./state { database }

// No other code can look inside a saved choice, or a class's pairs.
claim never uses private_rows.read_as except [
  access.own_answer,
  access.students_answer,
  access.taught_pairs,
  state.State.rules,
  state.State.invariants,
]

// Nor can it copy one into an index, which any code could search, or make a guess to compare it
// with.
claim never uses private_rows.Private.read_for_index
claim never uses private_rows.Private.new except [choices.save, pairs.save, sample.SampleClass.save]

// Only these can disable an account or undo that, and their claims say that it takes an admin.
claim never uses members.disable except [people.set_disabled]
claim never uses members.enable except [people.set_disabled]
claim never uses members.withdraw_invitation except [people.withdraw]

// Only the sample class, whose rows are fixed, is let off the proofs of the store's rules.
claim never uses saved_state.Tx.skip_proof except [sample.SampleClass.save]

fn main() {
  system.private_file_modes()  // so that this machine's other users can't read what it saves
  host = settings.host("HOST") else "127.0.0.1"
  port = settings.port("PORT") else 8080
  routes.config().validate(host)  // so that a bad setting stops it before it upgrades the data
  var page = built_page.load()
  with saved_state.Store = database.open(state.store_options) {
    // After a deploy, a returning visitor then downloads only what has changed in the scripts.
    earlier_pages.remember(edit page, database.upload_folder().path)
    people.add_first_admin()

    // Up to four cores serve requests. They share what's provided above, and each has its own
    // copy of anything that's created inside this call (stet doc SERVICE.cores).
    cores.each(config.core_count(port), _ => {
      http.serve(
        host,
        port,
        routes.config(),
        routes.identify,
        backend.error_response,
        store: database.upkeep(),
        router => {
          routes.add(edit router)

          router.public_page("GET /*", page)
          router.health("/healthz", () => true)
        },
        order: compression.Gzipped(),
      )
    })
  }
}
