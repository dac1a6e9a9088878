// A check of the built server, for what a simulation can't show: real sockets and files, the
// largest documents, and a revocation of thousands of leases.
import exec
import json { Json }
import settings
import tasks
import web

const admin_token = "the-administrators-token"
const largest = 16 << 20

data Account is Json { id: Text, token: Text }
data Created is Json { id: Text }
data Lease is Json { id: Text, expires_at: Moment }
data Job is Json { status: Text }
data JobPage is Json { items: List<Job>, next: Text? }
data Balance is Json { available: Int, reserved: Int, spent: Int }

// Starts the server, and waits until it says that it's ready.
fn start() -> exec.Child {
  program = settings.program("PROGRAM") else panic("PROGRAM isn't set")
  options = exec.Start {
    output: :pipe,
    error: :inherit,
    env: [exec.Variable { name: "ADMIN_TOKENS", value: "root:{admin_token}" }],
    overrides: exec.any_environment(),
  }

  :started(server) = exec.start(program, options) else panic("the server didn't start")
  if Exec.stream(server, :output)?.next() is none { panic("the server didn't start") }
  server
}

fn client(token: Str) -> web.Client {
  url = settings.url("URL") else panic("URL isn't set")
  web.Client { site: web.site(url), auth: web.bearer_from_secret(copy token, url) }
}

fn with_text(method: Str, text: Str) -> web.Request {
  web.Request { method, body: :bytes("text/plain", text.bytes) }
}

fn check_balance(publisher: web.Client, expected: Balance) {
  found = publisher.get_json<Balance>("/balance")
  if found != expected { panic("the balance is {found}, and should be {expected}") }
}

fn check_status(by: web.Client, path: Url, request: web.Request, expected: Int) {
  status = by.send(path, request).status() else 0
  if status != expected { panic("the status is {status}, and should be {expected}") }
}

fn count_jobs(publisher: web.Client, status: Str) -> Int {
  var count = 0, from = ""
  loop {
    page = publisher.get_json<JobPage>("/jobs?limit=200&from={from}")
    count += page.items.count(job => job.status == status)
    from = page.next else return count
  }
}

// A worker takes 20,000 jobs of one credit, and is revoked.
fn check_revocation(admin: web.Client, publisher: web.Client) {
  account = admin.post_json<Account>("/admin/accounts", `{"name":"greedy","role":"worker"}`)
  worker = client(account.token)
  leases = tasks.map_index(20_000, max_tasks: 32, i => {
    _ = publisher.request("/jobs?reference=small{i}", with_text("POST", "m"))
    worker.post("/leases", :empty).parse_json<Created>()
  })

  too_large = with_text("PUT", "a".repeat(largest))
  check_status(worker, "/leases/{leases[0].id}/output", too_large, 413)
  check_status(admin, "/admin/accounts/{account.id}/token", web.Request { method: "DELETE" }, 204)
  for _ in 0..60 {
    if count_jobs(publisher, "queued") == leases.size { return }
    _ = tasks.sleep(1s)
  }

  panic("a revoked worker's jobs weren't queued again")
}

fn main() {
  var server = start()
  admin = client(admin_token)
  account = admin.post_json<Account>("/admin/accounts", `{"name":"ann","role":"publisher"}`)
  publisher = client(account.token)
  worker =
    client(admin.post_json<Account>("/admin/accounts", `{"name":"wes","role":"worker"}`).token)
  _ = admin.post_json<Balance>(
    "/admin/accounts/{account.id}/top-ups",
    `{"reference":"a","credits":9000000}`,
  )

  // This has as many pages as will fit.
  manuscript = "a\u{c}".repeat(largest / 2)
  job = publisher.request("/jobs?reference=a", with_text("POST", manuscript)).parse_json<Created>()
  check_balance(publisher, Balance { available: 611_392, reserved: 8_388_608, spent: 0 })
  if publisher.send("/jobs?reference=b", with_text("POST", manuscript + "a")).status()
      != some(413) {
    panic("a manuscript over the limit wasn't refused")
  }

  lease = worker.post("/leases", :empty).parse_json<Lease>()
  extended = worker.post("/leases/{lease.id}/extension", :empty).parse_json<Lease>()
  if extended != (Lease { ..lease, expires_at: lease.expires_at + 50m }) {
    panic("the lease wasn't extended to an hour")
  }

  if worker.get("/leases/{lease.id}/manuscript").text() != manuscript {
    panic("the manuscript changed")
  }

  // The upload is repeated after a crash, and charged once.
  output = ("b".repeat(4_095) + "\u{c}").repeat(largest / 4_096)
  for status in [201, 200] {
    if worker.request("/leases/{lease.id}/output", with_text("PUT", output)).status != status {
      panic("the upload should have got {status}")
    }

    _ = exec.stop(server, :kill, 0s)
    server = start()
    check_balance(publisher, Balance { available: 8_995_904, reserved: 0, spent: 4_096 })
  }

  if publisher.get("/jobs/{job.id}/output").text() != output { panic("the output changed") }

  // The longest reason goes in the query, with every byte escaped.
  reason = "é".repeat(500)
  dispute = publisher.request(
    "/jobs/{job.id}/disputes?attempt=1&reason={reason}",
    with_text("POST", manuscript),
  ).parse_json<Created>()
  if admin.get("/admin/disputes/{dispute.id}/manuscript").text() != manuscript
      or admin.get("/admin/disputes/{dispute.id}/output").text() != output {
    panic("a disputed document changed")
  }

  // After a crash, another worker redoes the job in one page.
  other =
    client(admin.post_json<Account>("/admin/accounts", `{"name":"will","role":"worker"}`).token)
  _ = admin.post_json<Created>(
    "/admin/disputes/{dispute.id}/ruling",
    `{"decision":"redo","note":"junk"}`,
  )
  _ = exec.stop(server, :kill, 0s)
  server = start()
  redo = other.post("/leases", :empty).parse_json<Created>()
  if other.get("/leases/{redo.id}/manuscript").text() != manuscript {
    panic("the redo's manuscript changed")
  }

  check_status(other, "/leases/{redo.id}/output", with_text("PUT", output), 422)
  _ = other.request("/leases/{redo.id}/output", with_text("PUT", "c".repeat(largest)))
  check_balance(publisher, Balance { available: 8_999_999, reserved: 0, spent: 1 })
  check_revocation(admin, publisher)
  if exec.stop(server, :term, 10s) is not :exited(0) { panic("the server didn't stop cleanly") }
}
