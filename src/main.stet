// The Grant Rebudget Tracker's settings and startup. Any number of copies can share the database.
// NOTES.md lists the rules that must always hold.

import cores
import keys
import settings
import system
import server/config
import server/db { Db }
import server/http
import server/mail
import ./access { Role }
import ./account_routes
import ./amendment_routes
import ./award_routes
import ./database
import ./ledger
import ./mail_queue
import ./mail_sending
import ./transfer_routes

// Only these write to the database, so no route can change a balance but through `ledger.update`.
claim never uses Db.write except [
  ledger.open,
  ledger.update,
  ledger.add_transfer_justification,
  ledger.add_transfer_note,
  ledger.complete_amendment,
  ledger.add_amendment_note,
  mail_queue.queue_afresh,
  mail_queue.note_delivery,
  account_routes.add_account,
  account_routes.replace_token,
]

fn add_routes(edit router: http.Router<Text>) {
  account_routes.add_routes(edit router)
  award_routes.add_routes(edit router)
  transfer_routes.add_routes(edit router)
  amendment_routes.add_routes(edit router)
  router.health("/healthz", () => true)
}

fn mail_relay() -> mail.Relay {
  relay = mail.relay("SMTP")
  if settings.has("SMTP_LOGIN") { relay.with_login_from_env("SMTP_LOGIN") } else { relay }
}

// HOSTS lists the names that the server answers to, and DATABASE_URL names the database.
pub fn main() {
  system.private_file_modes()
  host = settings.host("HOST") else "127.0.0.1"
  port = settings.port("PORT") else 8080
  operator_token =
    Keys.get("OPERATOR_TOKEN") else fail config.invalid("OPERATOR_TOKEN", "it isn't set")
  if not keys.has_min_size(operator_token, 16) {
    fail config.invalid("OPERATOR_TOKEN", "it's under 16 bytes, so it could be guessed")
  }

  mail_config = mail_sending.config_from_settings()
  _ = mail_relay()  // This only checks its settings. Each core makes its own.
  http_config = http.Config { max_body: 524_288, staff_role: Int(Role.operator) }

  // Check the settings first, since a migration can't be undone.
  http_config.validate(host)

  // Read committed is enough, because every change to an award first takes its lock (ledger.stet).
  var opened = db.open_from_settings(db.all_read_committed())
  opened.migrate<database.Migrations>()

  cores.each(config.core_count(port), _ => {
    relay = mail_relay()
    with Db = opened {
      http.serve(
        host,
        port,
        http_config,
        request => access.sign_in(request, operator_token),
        http.json_errors,
        router => {
          add_routes(edit router)
          router.background(() => mail_sending.send_queued(relay, mail_config))
        },
      )
    }
  })
}
