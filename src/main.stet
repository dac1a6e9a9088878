// A queue of ebook conversion jobs, which publishers pay for with prepaid credits. NOTES.md lists
// the rules that must always hold, and the files in rules/ enforce them on every change.

import cores
import settings
import system
import server/config
import server/http
import server/saved_state
import ./access
import ./accounts
import ./billing
import ./expiry
import ./judging
import ./old_data
import ./privacy
import ./publishing
import ./state { admin_rank, database }
import ./uploads
import ./working

fn add_routes(edit router: http.Router<Text>) {
  accounts.add_routes(edit router)
  billing.add_routes(edit router)
  judging.add_routes(edit router)
  publishing.add_routes(edit router)
  working.add_routes(edit router)
  router.health("/healthz", () => true)
  add_background_tasks(edit router)
}

fn add_background_tasks(edit router: http.Router<Text>) {
  router.background(expiry.resume_timers)
  router.background(expiry.stop_overdue_timers)
  router.background(expiry.expire_other_revoked_leases)
  router.background(expiry.save_expiries)
  router.background(old_data.sort_old_retries)
}

fn main() {
  // No test fills the real quota, so only this would notice if it changed.
  claim before serve(limits) {
    limits.files.max_bytes_per_owner == 1_073_741_824
      and limits.files.max_files_per_owner == 100_000
  }

  serve(saved_state.Options { files: uploads.quota })
}

// The limits are a parameter so that a test can reach small ones.
fn serve(limits: saved_state.Options) {
  system.private_file_modes()  // so that this machine's other users can't read what it saves
  host = settings.host("HOST") else "127.0.0.1"
  port = settings.port("PORT") else 8080
  admins = config.tokens_from_env("ADMIN_TOKENS")
  http_config = http.Config { max_body: 65_536, staff_role: admin_rank, logged_params: ["id"] }

  // Check the settings first, since opening the data may upgrade it, and that can't be undone.
  http_config.validate(host)
  with saved_state.Store = database.open(limits) {
    expiry.resume_timers() catch e { Log.line("some leases have no timers yet: {e}") }
    cores.each(config.core_count(port), _ => {
      http.serve(
        host,
        port,
        http_config,
        request => access.sign_in(admins, request),
        http.coded_errors,
        add_routes,
        store: database.upkeep(),
      )
    })
  }
}
