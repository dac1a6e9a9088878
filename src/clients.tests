// Helpers for scenes, which run the real server on a simulated network, disk and clock.
import json
import time
import server/scenarios { Reply, TestClient, as_user, checkpoint, kill, start }

const admin_token = "the-administrators-token"

pub const server_settings: List<Text> = ["ADMIN_TOKENS=root:{admin_token}"]

pub fn server_time() -> Moment { Moment.from_ms(checkpoint().at) }

pub fn kill_and_restart() {
  kill()
  start([])
}

pub fn admin() -> TestClient { with_token("root", admin_token) }

pub fn with_token(name: Str, token: Str) -> TestClient {
  as_user(name).with_header("authorization", "Bearer {token}")
}

pub fn create_account(by: TestClient, name: Str, role: Str) -> Reply {
  by.post("/admin/accounts", json.object().put("name", name).put("role", role).finish())
}

pub data User { id: Text, client: TestClient }

pub fn admin_user() -> User { User { id: "root", client: admin() } }

pub fn new_user(name: Str, role: Str) -> User {
  created = create_account(admin(), name, role)
  User { id: created.text_at("id"), client: with_token(name, created.text_at("token")) }
}

pub fn with_header(user: User, name: Str, value: Str) -> User {
  User { ..user, client: user.client.with_header(name, value) }
}

pub fn with_key(user: User, key: Str) -> User { with_header(user, "idempotency-key", key) }

pub fn revoke(user: User) -> Reply { admin().delete("/admin/accounts/{user.id}/token") }

// Issues the account a token, in place of any that it has.
pub fn issue_token(id: Str) -> User {
  account = admin().post("/admin/accounts/{id}/token", "")
  User { id, client: with_token(account.text_at("name"), account.text_at("token")) }
}

pub fn with_new_token(user: User) -> User { issue_token(user.id) }

pub fn is_refusal(reply: Reply, status: Int, code: Str) -> Bool {
  reply.status() == status and reply.text_at("error") == code
}

pub fn is_over(reply: Reply) -> Bool { is_refusal(reply, 409, "lease_over") }

pub fn top_up(by: TestClient, publisher: Str, reference: Str, credits: Int) -> Reply {
  payment = json.object().put("reference", reference).put("credits", credits).finish()
  by.post("/admin/accounts/{publisher}/top-ups", payment)
}

pub fn new_publisher(name: Str, credits: Int) -> User {
  publisher = new_user(name, "publisher")
  expect top_up(admin(), publisher.id, "payment by {name}", credits).status() == 201
  publisher
}

// Returns the credits that are available, reserved and spent.
pub fn balance(publisher: User) -> (Int, Int, Int) {
  reply = publisher.client.get("/balance")
  (reply.int_at("available"), reply.int_at("reserved"), reply.int_at("spent"))
}

// Returns a document with that many short pages.
pub fn book(pages: Int, words: Str = "words") -> Text {
  List.filled_by(pages, page => "{words} on page {page}\n").join("\u{c}")
}

pub fn submit(publisher: User, reference: Str, manuscript: Str) -> Reply {
  publisher.client.post("/jobs?reference={reference}", manuscript, :text)
}

pub fn show_job(publisher: User, id: Str) -> Reply { publisher.client.get("/jobs/{id}") }

pub fn ask_for_job(worker: User) -> Reply { worker.client.post("/leases", "") }

// Takes a job that has to be ready, and returns the lease's id.
pub fn take_lease(worker: User) -> Text { ask_for_job(worker).text_at("id") }

pub fn expiry(lease: Reply) -> Moment {
  time.parse(lease.text_at("expires_at")) else panic("it isn't a time")
}

pub fn extend(worker: User, lease: Str) -> Reply {
  worker.client.post("/leases/{lease}/extension", "")
}

pub fn fetch(worker: User, lease: Str) -> Reply { worker.client.get("/leases/{lease}/manuscript") }

pub fn give_up(worker: User, lease: Str) -> Reply {
  worker.client.post("/leases/{lease}/failure", `{"reason":"bad fonts"}`)
}

pub fn upload(worker: User, lease: Str, output: Str) -> Reply {
  worker.client.put("/leases/{lease}/output", output, :text)
}

// Has the worker take a job and publish a page for it. Returns the job's id.
pub fn finish_next_job(worker: User) -> Text {
  lease = ask_for_job(worker)
  expect lease.status() == 201
  expect upload(worker, lease.text_at("id"), book(1)).status() == 201
  lease.text_at("job")
}

// Has the worker take each job that it's offered, and give it up. Returns those jobs' ids.
pub fn give_up_all(worker: User) -> List<Text> {
  var jobs = List<Text>()
  loop {
    lease = ask_for_job(worker)
    if lease.status() == 204 { return jobs }
    expect give_up(worker, lease.text_at("id")).status() == 204
    jobs.push(lease.text_at("job"))
  }
}

pub fn download(publisher: User, job: Str) -> Reply { publisher.client.get("/jobs/{job}/output") }

// Returns a junk output with that many pages.
pub fn dots(pages: Int) -> Text { ".\u{c}".repeat(pages) }

pub fn dispute(
  publisher: User,
  job: Str,
  manuscript: Str,
  attempt: Int = 1,
  reason: Str = "only dots",
) -> Reply {
  path = "/jobs/{job}/disputes?attempt={attempt}&reason={reason.percent_encode()}"
  publisher.client.post(path, manuscript, :text)
}

pub fn rule(
  dispute_id: Str,
  decision: Str,
  note: Str = "agreed",
  by: TestClient = admin(),
) -> Reply {
  ruling = json.object().put("decision", decision).put("note", note).finish()
  by.post("/admin/disputes/{dispute_id}/ruling", ruling)
}
