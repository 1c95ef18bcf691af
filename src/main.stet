// The renewal office's server. Any number of copies can share the database. tables.sql has the
// tables, access.stet says who may do what, and NOTES.md lists the rules that must always hold.

import cores
import keys
import settings
import system
import server/config
import server/db { Db, Tx }
import server/http
import ./access { Role }
import ./accounts
import ./certificates
import ./cycles
import ./database
import ./deletions
import ./extensions
import ./numbers
import ./programs
import ./renewals
import ./reviews
import ./shortfalls
import ./standings
import ./submissions
import ./timeouts

// These are the only ways to open or close a cycle, so their claims cover every route.
claim never uses cycles.insert except [cycles.open]
claim never uses cycles.open except [certificates.issue, renewals.renew]
claim never uses renewals.close except [renewals.renew]

// This is the only way to correct a credit.
claim never uses reviews.save_correction except [reviews.correct]

// This is the only way to extend a deadline.
claim never uses extensions.save_extension except [extensions.extend]

// This is the only way to delete a certificate.
claim never uses deletions.erase except [deletions.delete_certificate]
claim never uses numbers.remove_certificate except [deletions.erase]

// Nothing else writes to the database. Before you list another, test who may call it.
claim never uses Db.write except [
  // These take an Administrator.
  accounts.add_account,
  accounts.replace_token,
  accounts.revoke_token,
  programs.add_program,
  programs.change_program,
  certificates.issue,
  deletions.erase,
  extensions.save_extension,
  // These take a Reviewer.
  reviews.decide,
  reviews.save_correction,
  // These reach the caller's own rows, though an administrator may renew anyone's.
  submissions.submit,
  submissions.withdraw,
  renewals.renew,
]

fn add_routes(edit router: http.Router<Text>) {
  accounts.add_routes(edit router)
  programs.add_routes(edit router)
  certificates.add_routes(edit router)
  deletions.add_routes(edit router)
  cycles.add_routes(edit router)
  extensions.add_routes(edit router)
  submissions.add_routes(edit router)
  reviews.add_routes(edit router)
  standings.add_routes(edit router)
  renewals.add_routes(edit router)
  shortfalls.add_routes(edit router)
  router.health("/healthz", () => true)
}

// HOSTS lists the names that the server answers to, and DATABASE_URL names the database.
fn main() {
  system.private_file_modes()  // so that this machine's other users can't read what it saves
  host = settings.host("HOST") else "127.0.0.1"
  port = settings.port("PORT") else 8080
  admin_token = Keys.get("ADMIN_TOKEN") else fail config.invalid("ADMIN_TOKEN", "it isn't set")
  if not keys.has_min_size(admin_token, 16) {
    fail config.invalid("ADMIN_TOKEN", "it's under 16 bytes, so it could be guessed")
  }

  http_config = http.Config {
    max_body: 65_536,
    time_limit: timeouts.request,
    staff_role: Int(Role.reviewer),
  }

  // Check the settings first, since a migration can't be undone.
  http_config.validate(host)

  // Transactions behave as if they ran one at a time, across all copies of the server. So what a
  // handler has checked is still true when it commits.
  var opened = db.open_from_settings(db.all_serializable())
  opened.max_write_pause = timeouts.write_pause
  opened.migrate<database.Migrations>()

  cores.each(config.core_count(port), _ => {
    with Db = opened {
      http.serve(
        host,
        port,
        http_config,
        request => access.sign_in(request, admin_token),
        http.json_errors,
        add_routes,
      )
    }
  })
}
