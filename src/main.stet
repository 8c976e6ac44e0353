// Starts the server, which embeds the built page. Its settings are HOST, PORT, HOSTS, DATA,
// STET_BEHIND_PROXY, ADMIN_EMAIL, ADMIN_PASSWORD and those in mail_settings.stet.

import cores
import settings
import system
import server/backend
import server/built_page
import server/compression
import server/config
import server/earlier_pages
import server/http
import server/jobs
import server/members
import server/password_reset
import server/private_rows
import server/saved_state
import ./access
import ./follow_ups
import ./people
import ./powers
import ./routes
import ./seats
import ./secrecy  // so that its claims are proved
import ./state { database }

// Nothing else can look inside a private row.
claim never uses private_rows.read_as except [
  access.message,
  access.answer,
  access.agreed_at,
  access.report,
  access.own_request,
  access.request,
  state.State.rules,
]

// Nothing else takes the seat of someone who hasn't called, and this only emails that same person.
claim never uses seats.seat_of_resident except [follow_ups.remind]

// Nothing else gives staff the permission to change someone's account.
claim never uses members.as_staff except [powers.power_over, people.mail_invitation]

// Nothing else sends an invitation.
claim never uses password_reset.invite except [people.Invitation.save]

// Nothing else can change someone's role.
claim never uses members.set_role except [people.give_role]

// Nothing else can remove an account.
claim never uses members.withdraw_invitation except [people.withdraw]
claim never uses members.remove_account
claim never uses members.delete_account

// A job is done as soon as it can be, so the log's warning of one that's waiting means an outage.
claim never uses jobs.again_in

fn main() {
  system.private_file_modes()  // so that this machine's other users can't read what it saves
  host = settings.host("HOST") else "127.0.0.1"
  port = settings.port("PORT") else 8080
  routes.config().validate(host)  // so that a bad setting stops it before it upgrades the data
  var page = built_page.load()
  with saved_state.Store = database.open(state.store_options) {
    // After a deploy, a returning visitor then downloads only what has changed in the scripts.
    earlier_pages.remember(edit page, database.upload_folder().path)
    people.add_first_coordinator()

    // Up to four cores serve requests. They share what's provided above, and each has its own
    // copy of anything that's created inside this call (stet doc SERVICE.cores).
    cores.each(config.core_count(port), _ => {
      http.serve(
        host,
        port,
        routes.config(),
        routes.identify,
        backend.error_response,
        store: database.upkeep(),
        router => {
          routes.add(edit router)

          router.public_page("GET /*", page)
          router.health("/healthz", () => true)
        },
        order: compression.Gzipped(),
      )
    })
  }
}
