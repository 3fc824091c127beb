// An HTTP service on Postgres that encodes batches of payments for settlement partners. Any number
// of copies can share the database. NOTES.md lists the rules that must always hold.

import cores
import settings
import system
import server/account
import server/config
import server/db { Db }
import server/http
import server/members
import server/session
import server/session_sql
import ./access
import ./batches
import ./database
import ./doubts { Doubts, DoubtedVersions }
import ./edits
import ./exports
import ./operators
import ./partner_keys
import ./partners
import ./payments
import ./settlement

// Other programs write the rows too, so no number that's read from one may overflow unnoticed.
must only panic explicitly

// No route can seal a batch without the checks that `batches.seal` is proved to make.
claim never uses edits.Head.seal except [batches.seal]

// Nor can one take a batch, reject its payments or settle it without the checks of those routes.
claim never uses edits.Head.take_for except [settlement.take_batch]
claim never uses edits.Head.reject except [settlement.reject]
claim never uses edits.Head.settle except [settlement.settle]

// An account keeps the role that it was added with.
claim never uses members.set_role

fn add_routes(edit router: http.Router<Text>) {
  // Only a restart adds an admin.
  claim never uses members.add_admin_from_env
  claim never uses members.add_admin_from_env_with

  operators.add_routes(edit router)
  partners.add_routes(edit router)
  partner_keys.add_routes(edit router)
  batches.add_routes(edit router)
  payments.add_routes(edit router)
  exports.add_routes(edit router)
  settlement.add_routes(edit router)
  router.health("/healthz", () => true)
}

// HOSTS lists the names that the server answers to, and DATABASE_URL names the database.
fn main() {
  system.private_file_modes()
  host = settings.host("HOST") else "127.0.0.1"
  port = settings.port("PORT") else 8080
  admin_role = settings.int("ADMIN_ROLE", access.lowest_admin_role, access.highest_admin_role)
    else access.lowest_admin_role
  http_config = http.Config { max_body: 65_536, staff_role: access.lowest_admin_role }

  // Check the settings first, since a migration can't be undone.
  http_config.validate(host)
  session.bearer_only()
  account.reserve_hash_memory()

  var opened = db.open_from_settings(db.all_read_committed())
  opened.migrate<database.Migrations>()
  opened.track_changes()  // server/cached asks for this.

  with Db = opened, session.Sessions = session_sql.in_db() {
    members.add_admin_from_env("ADMIN_NAME", "ADMIN_PASSWORD", access.accounts, admin_role)
  }

  with Doubts = DoubtedVersions() {
    cores.each(config.core_count(port), _ => {
      with Db = opened, session.Sessions = session_sql.in_db() {
        http.serve(host, port, http_config, access.sign_in, doubts.answer_failure, add_routes)
      }
    })
  }
}
