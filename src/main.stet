// Starts the server, which embeds the built page. Its settings are HOST, PORT, HOSTS, DATA,
// STET_BEHIND_PROXY, ADMIN_EMAIL, ADMIN_PASSWORD and those in chairs.stet and mail_settings.stet.

import cores
import settings
import system
import server/backend
import server/built_page
import server/compression
import server/config
import server/earlier_pages
import server/http
import server/jobs
import server/private_rows
import server/saved_state
import server/store
import ./access
import ./account
import ./ballots
import ./chairs
import ./people
import ./reset
import ./routes
import ./state { database }

// Nothing calls these two. They hold only proofs, which `stet prove` finds by these imports.
import ./privacy
import ./who_voted_proof

// Only these can look inside a saved paper. Each of them says when it does.
claim never uses private_rows.read_as except [access.own_paper, access.tally, state.State.rules]

// Anyone can list an address on any number of ballots, and each can be 700 KB. So nothing loads all
// of a walk's rows at once, apart from the count of at most 60 papers, and the library's mail
// queues.
claim never uses store.Iter.to_list except [access.tally]
claim never uses store.Iter.to_map
claim never uses store.Iter.values except [jobs.Queue.run_calls, account.join, reset.send_link]

// Every new ballot gets its id from the function that refuses a chair who isn't approved.
claim never uses saved_state.Tx.new_id except [ballots.add]

fn main() {
  system.private_file_modes()  // so that this machine's other users can't read what it saves
  host = settings.host("HOST") else "127.0.0.1"
  port = settings.port("PORT") else 8080
  routes.config().validate(host)  // so that a bad setting stops it before it upgrades the data
  approved = chairs.from_settings()
  var page = built_page.load()
  with settings.Given = settings.give(approved),
      saved_state.Store = database.open(state.store_options) {
    // After a deploy, a returning visitor then downloads only what has changed in the scripts.
    earlier_pages.remember(edit page, database.upload_folder().path)
    people.add_first_admin()

    // Up to four cores serve requests. They share what's provided above, and each has its own
    // copy of anything that's created inside this call (stet doc SERVICE.cores).
    cores.each(config.core_count(port), _ => {
      http.serve(
        host,
        port,
        routes.config(),
        routes.identify,
        backend.error_response,
        store: database.upkeep(),
        router => {
          routes.add(edit router)

          router.public_page("GET /*", page)
          router.health("/healthz", () => true)
        },
        order: compression.Gzipped(),
      )
    })
  }
}
