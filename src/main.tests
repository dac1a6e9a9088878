// Scenes about the server as a whole.
import tasks
import server/access_test { Customer }
import server/attachments
import server/request_search
import server/scenarios {
  TestClient, anonymous, count_writes_containing, move_clock, power_loss, send_sigterm, start, wait,
}
import server/two_worlds
import ./cast { with_cast, with_leases, with_server }
import ./clients {
  User, admin, admin_user, ask_for_job, balance, book, create_account, dispute, download, extend,
  fetch, give_up, is_refusal, new_publisher, new_user, revoke, rule, server_settings, show_job,
  submit, take_lease, top_up, upload, with_key, with_new_token, with_token,
}

test "only an administrator creates accounts" with scenarios {
  with_server(() => {
    expect create_account(anonymous(), "eve", "worker").status() == 401
    expect create_account(with_token("eve", "a-token-nobody-issued"), "eve", "worker").status()
      == 401
    for role in ["publisher", "worker"] {
      expect create_account(new_user(role, role).client, "eve", "worker").status() == 403
    }
  })
}

test "an account needs a name of its own, and a role other than administrator" with scenarios {
  with_server(() => {
    expect create_account(admin(), "ann", "publisher").status() == 201
    expect is_refusal(create_account(admin(), "ann", "worker"), 409, "name_taken")
    expect create_account(admin(), " ", "worker").status() == 400
    expect create_account(admin(), "bo", "admin").status() == 400
  })
}

test "a token is never written to the disk" with scenarios {
  with_server(() => {
    created = create_account(admin().with_header("idempotency-key", "k"), "annabel", "publisher")
    expect count_writes_containing("annabel") > 0
    expect count_writes_containing(created.text_at("token")) == 0
  })
}

test "a token that's replaced or revoked no longer signs in" with scenarios {
  with_server(() => {
    ann = new_user("ann", "publisher")
    expect ann.client.post("/admin/accounts/{ann.id}/token", "").status() == 403

    renewed = with_new_token(ann).client
    expect ann.client.get("/admin/accounts").status() == 401
    expect renewed.get("/admin/accounts").status() == 403

    expect admin().get("/admin/accounts").json_at("items.0.has_token") == "true"
    expect revoke(ann).status() == 204
    expect renewed.get("/admin/accounts").status() == 401
    expect admin().get("/admin/accounts").json_at("items.0.has_token") == "false"
    expect admin().delete("/admin/accounts/nobody/token").status() == 404
  })
}

test "revoking a publisher's token withdraws no job" with scenarios {
  with_server(() => {
    (ann, wes) = (new_publisher("ann", 9), new_user("wes", "worker"))
    expect submit(ann, "a", book(2)).status() == 201
    expect revoke(ann).status() == 204
    expect upload(wes, take_lease(wes), book(1)).status() == 201
  })
}

test "accounts are listed in pages, oldest first" with scenarios {
  with_server(() => {
    for name in ["c", "a", "b"] { _ = new_user(name, "worker") }
    first = admin().get("/admin/accounts?limit=2")
    expect first.int_at("items.size") == 2 and first.text_at("items.0.name") == "c"
    second = admin().get("/admin/accounts?limit=2&from={first.text_at("next")}")
    expect second.text_at("items.0.name") == "b" and second.json_at("next") == "null"
  })
}

test "a payment is credited once, however often it's sent" with scenarios {
  with_server(() => {
    (ann, bo) = (new_user("ann", "publisher"), new_user("bo", "publisher"))
    statuses = simulate(only: [], () => {
      tasks.map_index(3, _ => top_up(admin(), ann.id, "invoice 1", 50).status())
    })

    expect statuses.sorted() == [200, 200, 201]
    expect is_refusal(top_up(admin(), ann.id, "invoice 1", 60), 409, "reference_taken")
    expect is_refusal(top_up(admin(), bo.id, "invoice 1", 50), 409, "reference_taken")
    expect top_up(admin(), ann.id, "invoice 2", 5).int_at("available") == 55
    expect balance(ann) == (55, 0, 0) and balance(bo) == (0, 0, 0)
    expect admin().get("/admin/accounts/{ann.id}/balance").int_at("purchased") == 55
  })
}

test "only an administrator adds credits, to a publisher, and within the limit" with scenarios {
  with_server(() => {
    (ann, wes) = (new_publisher("ann", 1), new_user("wes", "worker"))
    expect top_up(ann.client, ann.id, "a", 5).status() == 403
    expect top_up(admin(), wes.id, "a", 5).status() == 404
    expect admin().get("/admin/accounts/{wes.id}/balance").status() == 404
    for credits in [0, -5, 1_000_000_000_001] {
      expect top_up(admin(), ann.id, "a", credits).status() == 400
    }

    expect is_refusal(top_up(admin(), ann.id, "a", 1_000_000_000_000), 409, "too_many_credits")
    expect balance(ann) == (1, 0, 0)
    expect wes.client.get("/balance").status() == 403 and admin().get("/balance").status() == 403
  })
}

test "a name or a reference may have 200 bytes" with scenarios {
  with_cast(100, cast => {
    longest = "é".repeat(100)
    for (label, status) in [(copy longest, 201), (longest + "a", 400)] {
      expect submit(cast.ann, label.percent_encode(), book(10)).status() == status
      expect create_account(admin(), label, "worker").status() == status
      expect top_up(admin(), cast.ann.id, label, 5).status() == status
    }

    expect balance(cast.ann) == (95, 10, 0)
  })
}

// This is the backup that README.md describes.
test "a server that's started on a copy of a stopped one's data folder carries on" with scenarios {
  with_leases(["novel", "poems"], cast => {
    expect upload(cast.wes, cast.lease(), book(8)).status() == 201
    send_sigterm()
    scenarios.main_host().edit_disk(disk => {
      originals = copy disk.files
      disk.files.clear()
      for path, contents in originals { disk.write_file(path.replace("data/", "copy/"), contents) }
    })

    wait(1m)
    start(["DATA=copy"])
    expect balance(cast.ann) == (82, 10, 8) and download(cast.ann, cast.job()).body == book(8)
    expect upload(cast.wes, cast.leases[1].id, book(8)).status() == 201
    expect balance(cast.ann) == (84, 0, 16)
  })
}

// Two documents of 500 bytes fill this quota, and so do three of any size.
fn serve_small_quota() -> u8 {
  quota = attachments.Options { max_bytes_per_owner: 1_000, max_files_per_owner: 3 }
  serve(saved_state.Options { files: quota }) catch e { panic("{e}") }
  0
}

fn with_small_quota(scene: fn()) {
  scenarios.run(serve_small_quota, settings: server_settings, scene)
}

test "a publisher's unfinished manuscripts are limited, in bytes and in number" with scenarios {
  (count, size) = each((2, 500), (3, 1))
  with_small_quota(() => {
    (ann, bo, wes) = (new_publisher("ann", 9), new_publisher("bo", 9), new_user("wes", "worker"))
    manuscript = "m".repeat(size)
    for i in 0..count { expect submit(ann, "job{i}", manuscript).status() == 201 }
    expect is_refusal(submit(ann, "more", "m"), 403, "over_quota")
    expect balance(ann) == (9 - count, count, 0)

    // It doesn't stop a repeat, or another publisher.
    expect submit(ann, "job0", manuscript).status() == 200
    expect submit(bo, "job0", manuscript).status() == 201

    // A finished job makes room, and its output takes none of it.
    expect upload(wes, take_lease(wes), "o".repeat(1_000)).status() == 201
    expect submit(ann, "more", manuscript).status() == 201
  })
}

test "a disputed manuscript counts against the quota just until it's judged or redone"
    with scenarios {
  decision = each("reject", "refund", "redo")
  with_small_quota(() => {
    (ann, wes, will) =
      (new_publisher("ann", 9), new_user("wes", "worker"), new_user("will", "worker"))
    manuscript = "m".repeat(600)
    job = finish_job(ann, wes, "first", manuscript)
    expect submit(ann, "second", manuscript).status() == 201
    expect is_refusal(dispute(ann, job, manuscript), 403, "over_quota")
    expect is_refusal(dispute(ann, job, manuscript, 2), 409, "not_done")

    expect upload(wes, take_lease(wes), book(1)).status() == 201
    id = dispute(ann, job, manuscript).text_at("id")
    expect is_refusal(submit(ann, "third", manuscript), 403, "over_quota")
    expect dispute(ann, job, manuscript).status() == 200

    expect rule(id, decision).status() == 201
    if decision == "redo" {
      expect is_refusal(submit(ann, "third", manuscript), 403, "over_quota")
      expect upload(will, take_lease(will), book(1, "better")).status() == 201
    }

    expect submit(ann, "third", manuscript).status() == 201
  })
}

// Submits a job to an empty queue, has the worker publish a page for it, and returns its id.
fn finish_job(publisher: User, worker: User, reference: Str, manuscript: Str) -> Text {
  job = submit(publisher, reference, manuscript).text_at("id")
  expect upload(worker, take_lease(worker), book(1)).status() == 201
  job
}

test "finished work is never refused for the outputs that came before it" with scenarios {
  with_small_quota(() => {
    (ann, wes) = (new_publisher("ann", 9), new_user("wes", "worker"))
    for i in 0..5 {
      job = submit(ann, "job{i}", book(1)).text_at("id")
      output = "{i}".repeat(1_000)
      expect upload(wes, take_lease(wes), output).status() == 201
      expect download(ann, job).body == output
    }
  })
}

// A caller may use 5 idempotency keys a day here, in place of 100,000.
fn serve_few_keys() -> u8 {
  serve(saved_state.Options { max_idempotency_keys_per_caller: 5 }) catch e { panic("{e}") }
  0
}

test "a worker that keeps asking while there's no work still gets the next job" with scenarios {
  scenarios.run(serve_few_keys, settings: server_settings, () => {
    (ann, wes) = (new_publisher("ann", 9), new_user("wes", "worker"))
    for i in 0..5 {
      expect ask_for_job(with_key(wes, "poll {i}")).status() == 204
    }

    expect submit(ann, "a", book(1)).status() == 201
    expect ask_for_job(with_key(wes, "one more")).status() == 201
  })
}

type IdleRequest = poll | old_payment | old_submission | old_upload | late_failure | unpaid_job

test "requests that change nothing don't use up a caller's keys" (requests: List<IdleRequest>)
    with scenarios {
  scenarios.run(serve_few_keys, settings: server_settings, () => {
    (ann, wes) = (new_publisher("ann", 9), new_user("wes", "worker"))
    root = admin_user()
    expect submit(ann, "a", book(1)).status() == 201
    lease = take_lease(wes)
    expect upload(wes, lease, book(1)).status() == 201

    for i, request in requests {
      key = "idle {i}"
      (reply, status) = match request {
        :poll => (ask_for_job(with_key(wes, key)), 204)
        :old_payment => (top_up(with_key(root, key).client, ann.id, "payment by ann", 9), 200)
        :old_submission => (submit(with_key(ann, key), "a", book(1)), 200)
        :old_upload => (upload(with_key(wes, key), lease, book(1)), 200)
        :late_failure => (give_up(with_key(wes, key), lease), 409)
        :unpaid_job => (submit(with_key(ann, key), "long", book(9)), 402)
      }

      expect reply.status() == status
    }

    for i in 0..5 {
      key = "real {i}"
      expect top_up(with_key(root, key).client, ann.id, key, 1).status() == 201
      expect submit(with_key(ann, key), "job{i}", book(1)).status() == 201
      expect ask_for_job(with_key(wes, key)).status() == 201
    }
  })
}

test "a repeated ruling doesn't use up an administrator's keys" with scenarios {
  scenarios.run(serve_few_keys, settings: server_settings, () => {
    ann = new_publisher("ann", 9)
    job = finish_job(ann, new_user("wes", "worker"), "a", book(2))
    id = dispute(ann, job, book(2)).text_at("id")
    for i in 0..7 {
      root = admin().with_header("idempotency-key", "key {i}")
      expect rule(id, "refund", by: root).status() == if i == 0 { 201 } else { 200 }
    }
  })
}

test "a repeated extension doesn't use up a worker's keys" with scenarios {
  scenarios.run(serve_few_keys, settings: server_settings, () => {
    wes = new_user("wes", "worker")
    expect submit(new_publisher("ann", 9), "a", book(1)).status() == 201
    lease = take_lease(wes)
    for i in 0..7 {
      expect extend(with_key(wes, "key {i}"), lease).status() == if i == 0 { 201 } else { 200 }
    }

    expect extend(with_key(wes, "key 0"), lease).status() == 200
  })
}

// Each run has a different fault inside `simulate`, such as a crash, a power loss or a full disk.
test "whatever fails, a retried submission makes one job and one reservation" with scenarios {
  with_server(() => {
    ann = new_publisher("ann", 10)
    first = simulate(() => submit(ann, "a", book(6)))
    retry = submit(ann, "a", book(6))
    if first.end is :status(201) { expect retry.text_at("id") == first.text_at("id") }

    power_loss()
    start([])
    expect ann.client.get("/jobs").int_at("items.size") == 1 and balance(ann) == (4, 6, 0)
    wes = new_user("wes", "worker")
    expect fetch(wes, take_lease(wes)).body == book(6)
  })
}

// A repeat saves nothing itself, so it has to wait until the payment that it found is on disk.
test "whatever fails, a payment that either of two callers saw credited is kept" with scenarios {
  with_server(() => {
    ann = new_user("ann", "publisher")
    replies = simulate(() => tasks.map_index(2, _ => top_up(admin(), ann.id, "invoice", 50)))

    power_loss()
    start([])
    if replies.any(reply => reply.end is :status(200 | 201)) { expect balance(ann) == (50, 0, 0) }
    expect top_up(admin(), ann.id, "invoice", 50).int_at("purchased") == 50
  })
}

test "whatever fails, an output and its charge are saved together, and once" with scenarios {
  with_server(() => {
    (ann, wes) = (new_publisher("ann", 10), new_user("wes", "worker"))
    job = submit(ann, "a", book(6)).text_at("id")
    lease = take_lease(wes)
    first = simulate(() => upload(wes, lease, book(4)))

    is_done = show_job(ann, job).text_at("status") == "done"
    if first.end is :status(201) { expect is_done }
    expect balance(ann) == if is_done { (6, 0, 4) } else { (4, 6, 0) }
    expect download(ann, job).status() == if is_done { 200 } else { 409 }

    expect upload(wes, lease, book(4)).status() == if is_done { 200 } else { 201 }
    power_loss()
    start([])
    expect balance(ann) == (6, 0, 4) and download(ann, job).body == book(4)
  })
}

test "whatever fails, an extension that either of two requests saw is kept" with scenarios {
  with_server(() => {
    (ann, wes) = (new_publisher("ann", 10), new_user("wes", "worker"))
    expect submit(ann, "a", book(6)).status() == 201
    lease = take_lease(wes)
    replies = simulate(() => tasks.map_index(2, _ => extend(wes, lease)))

    power_loss()
    start([])
    retry = extend(wes, lease)
    for reply in replies.filter(reply => reply.end is :status(200 | 201)) {
      expect retry.status() == 200 and retry.body == reply.body
    }

    move_clock(30m)
    expect upload(wes, lease, book(4)).status() == 201 and balance(ann) == (6, 0, 4)
  })
}

test "whatever fails, a retried dispute is opened once, with its manuscript" with scenarios {
  with_server(() => {
    ann = new_publisher("ann", 10)
    job = finish_job(ann, new_user("wes", "worker"), "a", book(6))
    first = simulate(() => dispute(ann, job, book(6)))
    id = dispute(ann, job, book(6)).text_at("id")
    if first.end is :status(201) { expect first.text_at("id") == id }

    power_loss()
    start([])
    expect admin().get("/admin/disputes").int_at("items.size") == 1 and balance(ann) == (9, 0, 1)
    expect admin().get("/admin/disputes/{id}/manuscript").body == book(6)
  })
}

test "whatever fails, a ruling and its effects are saved together, and once" with scenarios {
  (decision, status, credits) =
    each(("refund", "refunded", (10, 0, 0)), ("redo", "queued", (9, 0, 1)))
  with_server(() => {
    (ann, will) = (new_publisher("ann", 10), new_user("will", "worker"))
    job = finish_job(ann, new_user("wes", "worker"), "a", book(6))
    id = dispute(ann, job, book(6)).text_at("id")
    first = simulate(() => rule(id, decision))

    is_open = show_job(ann, job).json_at("dispute.decision") == "null"
    if is_open {
      expect first.end is not :status(201)
      expect balance(ann) == (9, 0, 1) and download(ann, job).body == book(1)
    }

    expect rule(id, decision).status() == if is_open { 201 } else { 200 }
    power_loss()
    start([])
    expect show_job(ann, job).text_at("status") == status and balance(ann) == credits
    if decision == "redo" { expect fetch(will, take_lease(will)).body == book(6) }
  })
}

// Returns a publisher, and a worker that has finished one of their jobs, given one up and has a
// lease on a third, which it has extended. The finished one is disputed.
fn set_up_jobs(name: Str) -> (TestClient, TestClient) {
  (publisher, worker) = (new_publisher(name, 20), new_user("{name}-worker", "worker"))
  _ = new_user("{name}-spare", "worker")  // so that a job can be redone
  done = submit(publisher, "{name}-done", book(2, name)).text_at("id")
  for title in ["dropped", "leased"] {
    expect submit(publisher, "{name}-{title}", book(2, name)).status() == 201
  }

  // Another publisher's jobs may be ahead of it.
  while show_job(publisher, done).text_at("status") != "done" {
    expect upload(worker, take_lease(worker), book(1, name)).status() == 201
  }

  expect dispute(publisher, done, book(2, name), reason: "{name}-reason").status() == 201
  expect give_up(worker, take_lease(worker)).status() == 204
  lease = take_lease(worker)
  expect fetch(worker, lease).status() == 200
  expect extend(worker, lease).status() == 201
  (publisher.client, worker.client)
}

test "no publisher's requests show in another's balance or jobs" with scenarios {
  set_time_limit(5m)
  access_test.run(
    with_server,
    name => {
      publisher = new_publisher(name, 20)
      expect submit(publisher, "{name}-novel", book(2, name)).status() == 201
      Customer { people: [publisher.client], staff: [admin()], staff_only: ["/admin/*"] }
    },
    [
      :untested("/leases/*"),
      :untested("GET /jobs/:id/output"),
      :untested("POST /jobs/:id/disputes"),
    ],
  )
}

// Workers take any publisher's jobs, so they count as staff here, and working.tests keeps them out
// of each other's leases. One set-up's worker also does the other's queued jobs, which moves that
// publisher's numbers. The test above checks those numbers with no workers about.
test "each route keeps publishers apart, and refuses the other roles" with scenarios {
  set_time_limit(5m)
  access_test.run(
    with_server,
    name => {
      (publisher, worker) = set_up_jobs(name)
      Customer {
        people: [publisher],
        staff: [admin(), worker],
        staff_only: ["/admin/*", "/leases/*"],
        refused: [
          (worker, "/* except /leases/* /healthz"),
          (admin(), "/* except /admin/* /healthz"),
        ],
      }
    },
    [:shared_reply("GET /balance"), :shared_reply("GET /jobs")],
  )
}

// `two_worlds` can't make up these requests by itself.
fn try_forbidden_routes(outsider: TestClient, account: Str) {
  for method in ["POST", "DELETE"] {
    expect outsider.call(method, "/admin/accounts/{account}/token", "").status() == 403
  }

  expect rule("unknown", "refund", by: outsider).status() == 403
  expect outsider.post("/leases/unknown/extension", "").status() == 403
}

// This plays a scene with Ann's secret and without it, and compares what Bo is sent by every route,
// byte for byte.
test "a publisher can't tell that another has a job, an output or more credits" with scenarios {
  set_time_limit(5m)
  secret = each("job", "output", "credits")
  two_worlds.run(with_server, worlds => {
    (ann, bo, wes) = (new_publisher("ann", 9), new_publisher("bo", 9), new_user("wes", "worker"))
    expect submit(bo, "done", book(2)).status() == 201
    expect upload(wes, take_lease(wes), book(1)).status() == 201
    job = submit(ann, "leased", book(2)).text_at("id")
    lease = take_lease(wes)
    expect submit(bo, "queued", book(2)).status() == 201

    _ = worlds.secretly(owner: ann.client, outsiders: [bo.client, anonymous()], () => match secret {
      "job" => submit(ann, "novel", book(3))
      "output" => upload(wes, lease, book(1))
      else => top_up(admin(), ann.id, "invoice", 50)
    })

    expect submit(bo, "long", book(20)).status() == 402
    expect submit(bo, "novel", book(3)).status() == 201
    expect download(bo, job).status() == 404
    try_forbidden_routes(bo.client, ann.id)
    worlds.also_get(["/jobs?limit=1", "/jobs?limit=3"])
  })
}

// An id that shows the time has to count instead whenever the clock doesn't move on.
test "a job's id doesn't count other publishers' jobs" with scenarios {
  set_time_limit(5m)
  two_worlds.run(with_server, worlds => {
    (ann, bo, wes) = (new_publisher("ann", 9), new_publisher("bo", 9), new_user("wes", "worker"))
    job = submit(bo, "a", book(1)).text_at("id")
    lease = take_lease(wes)
    move_clock(-1h)
    _ = worlds.secretly(owner: ann.client, outsiders: [bo.client], () => submit(ann, "a", book(1)))

    expect submit(bo, "b", book(1)).status() == 201
    expect bo.client.get("/jobs").text_at("items.0.reference") == "b"
    expect upload(wes, lease, book(1)).status() == 201 and download(bo, job).status() == 200
    try_forbidden_routes(bo.client, ann.id)
  })
}

test "a publisher can't tell that another has a dispute, even by their own one's id"
    with scenarios {
  set_time_limit(5m)
  two_worlds.run(with_server, worlds => {
    (ann, bo, wes) = (new_publisher("ann", 9), new_publisher("bo", 9), new_user("wes", "worker"))
    (anns, bos) = (finish_job(ann, wes, "a", book(2)), finish_job(bo, wes, "a", book(2)))
    move_clock(-1h)
    _ = worlds.secretly(
      owner: ann.client,
      outsiders: [bo.client],
      () => dispute(ann, anns, book(2)),
    )

    expect dispute(bo, anns, book(2)).status() == 404 and dispute(bo, bos, book(2)).status() == 201
    try_forbidden_routes(bo.client, ann.id)
  })
}

// A publisher's jobs show their account's id.
test "an account's id doesn't count the jobs before it" with scenarios {
  with_server(() => {
    ann = new_publisher("ann", 9)
    move_clock(-1h)
    for i in 0..each(0, 3) { expect submit(ann, "job{i}", book(1)).status() == 201 }
    (first, second) = (ann.id, new_user("bo", "publisher").id)
    expect second[..14].parse_digits(16) == first[..14].parse_digits(16).map(time => time + 1)
  })
}

test "no sequence of requests breaks a rule" (seed: request_search.Seed) with scenarios {
  request_search.run(with_server, seed, name => {
    (publisher, worker) = set_up_jobs(name)
    Customer { people: [publisher, worker, admin()] }
  })
}
