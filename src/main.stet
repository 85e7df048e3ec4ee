// Starts the server, which embeds the built page. Its settings are HOST, PORT, HOSTS, DATA,
// STET_BEHIND_PROXY, ADMIN_EMAIL, ADMIN_PASSWORD and those in mail_settings.stet.

import cores
import logging
import settings
import system
import server/backend
import server/built_page
import server/config
import server/earlier_pages
import server/http
import server/members
import server/private_rows
import server/saved_state
import ./access
import ./notices
import ./people
import ./privacy
import ./referees
import ./routes
import ./state { database }

// Only these can look inside a private row: the first a statement, and the second a file's history.
claim never uses private_rows.read_as except [access.statement, access.history]

// Only people.give_role can change a role.
claim never uses members.set_role except [people.give_role]

// Every mail to a referee is counted.
claim never uses notices.tell_referee except [referees.save_and_mail]

// An account keeps the address that's in its profile.
claim never uses members.set_name
claim never uses members.change_name
claim never uses backend.change_name

fn main() {
  system.private_file_modes()  // so that this machine's other users can't read what it saves
  host = settings.host("HOST") else "127.0.0.1"
  port = settings.port("PORT") else 8080
  routes.config().validate(host)  // so that a bad setting stops it before it upgrades the data
  var page = built_page.load()
  with saved_state.Store = database.open(state.store_options) {
    // After a deploy, a returning visitor then downloads only what has changed in the scripts.
    earlier_pages.remember(edit page, database.upload_folder().path)
    people.add_first_admin()
    notices.save_earlier_failures() catch e {
      logging.warn("couldn't mark the requests whose mail was given up: {e}")
    }

    // Up to four cores serve requests. They share what's provided above, and each has its own
    // copy of anything that's created inside this call (stet doc SERVICE.cores).
    cores.each(config.core_count(port), _ => {
      // Replies aren't compressed. The office's have an applicant's own words beside the
      // statements, so their compressed length could help that applicant to guess what's said.
      http.serve(
        host,
        port,
        routes.config(),
        routes.identify,
        backend.error_response,
        store: database.upkeep(),
        router => {
          routes.add(edit router)

          router.public_page("GET /*", page)
          router.health("/healthz", () => true)
        },
      )
    })
  }
}
