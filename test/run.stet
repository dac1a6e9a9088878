// A check of the built server, for what a simulation can't show: real sockets and files, and the
// largest documents.
import exec
import json { Json }
import settings
import web

const admin_token = "the-administrators-token"
const largest = 16 << 20

data Account is Json { id: Text, token: Text }
data Created is Json { id: Text }
data Lease is Json { id: Text, expires_at: Moment }
data Balance is Json { available: Int, reserved: Int, spent: Int }

// Starts the server, and waits until it says that it's ready.
fn start() -> exec.Child {
  program = settings.program("PROGRAM") else panic("PROGRAM isn't set")
  options = exec.Start {
    output: :pipe,
    error: :inherit,
    env: [exec.Variable { name: "ADMIN_TOKENS", value: "root:{admin_token}" }],
    overrides: exec.any_environment(),
  }

  :started(server) = exec.start(program, options) else panic("the server didn't start")
  if Exec.stream(server, :output)?.next() is none { panic("the server didn't start") }
  server
}

fn client(token: Str) -> web.Client {
  url = settings.url("URL") else panic("URL isn't set")
  web.Client { site: web.site(url), auth: web.bearer_from_secret(copy token, url) }
}

fn with_text(method: Str, text: Str) -> web.Request {
  web.Request { method, body: :bytes("text/plain", text.bytes) }
}

fn check_balance(publisher: web.Client, expected: Balance) {
  found = publisher.get_json<Balance>("/balance")
  if found != expected { panic("the balance is {found}, and should be {expected}") }
}

fn main() {
  var server = start()
  admin = client(admin_token)
  account = admin.post_json<Account>("/admin/accounts", `{"name":"ann","role":"publisher"}`)
  publisher = client(account.token)
  worker =
    client(admin.post_json<Account>("/admin/accounts", `{"name":"wes","role":"worker"}`).token)
  _ = admin.post_json<Balance>(
    "/admin/accounts/{account.id}/top-ups",
    `{"reference":"a","credits":9000000}`,
  )

  // This has as many pages as will fit.
  manuscript = "a\u{c}".repeat(largest / 2)
  job = publisher.request("/jobs?reference=a", with_text("POST", manuscript)).parse_json<Created>()
  check_balance(publisher, Balance { available: 611_392, reserved: 8_388_608, spent: 0 })
  if publisher.send("/jobs?reference=b", with_text("POST", manuscript + "a")).status()
      != some(413) {
    panic("a manuscript over the limit wasn't refused")
  }

  lease = worker.post("/leases", :empty).parse_json<Lease>()
  extended = worker.post("/leases/{lease.id}/extension", :empty).parse_json<Lease>()
  if extended != (Lease { ..lease, expires_at: lease.expires_at + 50m }) {
    panic("the lease wasn't extended to an hour")
  }

  if worker.get("/leases/{lease.id}/manuscript").text() != manuscript {
    panic("the manuscript changed")
  }

  // The upload is repeated after a crash, and charged once.
  output = ("b".repeat(4_095) + "\u{c}").repeat(largest / 4_096)
  for status in [201, 200] {
    if worker.request("/leases/{lease.id}/output", with_text("PUT", output)).status != status {
      panic("the upload should have got {status}")
    }

    _ = exec.stop(server, :kill, 0s)
    server = start()
    check_balance(publisher, Balance { available: 8_995_904, reserved: 0, spent: 4_096 })
  }

  if publisher.get("/jobs/{job.id}/output").text() != output { panic("the output changed") }

  // The longest reason goes in the query, with every byte escaped.
  reason = "é".repeat(500)
  dispute = publisher.request(
    "/jobs/{job.id}/disputes?attempt=1&reason={reason}",
    with_text("POST", manuscript),
  ).parse_json<Created>()
  if admin.get("/admin/disputes/{dispute.id}/manuscript").text() != manuscript
      or admin.get("/admin/disputes/{dispute.id}/output").text() != output {
    panic("a disputed document changed")
  }

  // After a crash, another worker redoes the job in one page.
  other =
    client(admin.post_json<Account>("/admin/accounts", `{"name":"will","role":"worker"}`).token)
  _ = admin.post_json<Created>(
    "/admin/disputes/{dispute.id}/ruling",
    `{"decision":"redo","note":"junk"}`,
  )
  _ = exec.stop(server, :kill, 0s)
  server = start()
  redo = other.post("/leases", :empty).parse_json<Created>()
  if other.get("/leases/{redo.id}/manuscript").text() != manuscript {
    panic("the redo's manuscript changed")
  }

  _ = other.request("/leases/{redo.id}/output", with_text("PUT", "c".repeat(largest)))
  check_balance(publisher, Balance { available: 8_999_999, reserved: 0, spent: 1 })
  if exec.stop(server, :term, 10s) is not :exited(0) { panic("the server didn't stop cleanly") }
}
