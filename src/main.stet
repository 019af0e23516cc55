// Starts the server, which embeds the built page. Its settings are HOST, PORT, HOSTS, DATA,
// STET_BEHIND_PROXY, ADMIN_EMAIL, ADMIN_PASSWORD and those in mail_settings.stet.

import cores
import settings
import system
import server/backend
import server/built_page
import server/compression
import server/config
import server/earlier_pages
import server/http
import server/members
import server/private_rows
import server/saved_state
import ./access
import ./bench
import ./boards
import ./history
import ./people
import ./planting
import ./privacy
import ./progress
import ./repairs
import ./routes
import ./state { database }

// A private row is only opened by the master key, by the apprentice who owns it, or by the rules.
claim never uses private_rows.read_as except [
  access.MasterKey.open,
  access.Apprentice.open,
  state.State.rules,
  state.State.invariants,
]

// The master key is only used by these exports, which each take `Staff`, and by the last three
// functions, whose claims say just what they return. Never list an export that apprentices may
// call.
claim never uses access.MasterKey.open except [
  boards.list,
  boards.details,
  boards.call_back,
  history.of_board,
  planting.plant,
  progress.class,
  progress.of_apprentice,
  repairs.condition,
  repairs.dismiss,
  repairs.reported,
  repairs.record,
  access.Apprentice.next_board,
  access.score_of,
  access.may_be_given,
]

// Those three use it for an apprentice, so only what privacy.stet covers may ask them. An
// export that scored her ticks before she handed them in would let her probe for the faults.
claim never uses access.Apprentice.next_board except [bench.sign_out]
claim never uses access.score_of except [bench.hand_in, state.State.rules]
claim never uses access.may_be_given except [state.State.rules]

// Only an admin changes a role, as that function claims.
claim never uses members.set_role except [people.give_role]

fn main() {
  system.private_file_modes()  // so that this machine's other users can't read what it saves
  host = settings.host("HOST") else "127.0.0.1"
  port = settings.port("PORT") else 8080
  routes.config().validate(host)  // so that a bad setting stops it before it upgrades the data
  var page = built_page.load()
  with saved_state.Store = database.open(state.store_options) {
    // After a deploy, a returning visitor then downloads only what has changed in the scripts.
    earlier_pages.remember(edit page, database.upload_folder().path)
    people.add_first_admin()

    // Up to four cores serve requests. They share what's provided above, and each has its own
    // copy of anything that's created inside this call (stet doc SERVICE.cores).
    cores.each(config.core_count(port), _ => {
      http.serve(
        host,
        port,
        routes.config(),
        routes.identify,
        backend.error_response,
        store: database.upkeep(),
        router => {
          routes.add(edit router)

          router.public_page("GET /*", page)
          router.health("/healthz", () => true)
        },
        order: compression.Gzipped(),
      )
    })
  }
}
