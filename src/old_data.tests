// Scenes on the stores in test/old_stores, each of which an earlier release wrote. In all of them,
// Ann is a publisher, and Wes and Will are workers.
import time
import server/scenarios { move_clock, start, stored_rows, wait }
import ./cast { Cast }
import ./clients {
  admin, ask_for_job, balance, book, dispute, dots, download, extend, give_up, is_over, is_refusal,
  issue_token, kill_and_restart, revoke, rule, server_settings, server_time, submit, take_lease,
  upload, with_key, with_new_token,
}
import ./main

// Starts the server on a store's files, with its clock at `starts_at`.
fn with_store(files: [(Str, [u8])], starts_at: Str, scene: fn(Cast)) {
  scenarios.run(main.main, autostart: false, settings: server_settings, () => {
    for (name, contents) in files { scenarios.write_file("data/{name}", contents) }
    move_clock((time.parse(starts_at) else panic("it isn't a time")) - server_time())
    start([])

    // A store has only the hashes of its tokens, so everyone needs a new one.
    accounts = admin().get("/admin/accounts")
    users = List.filled_by(3, i => issue_token(accounts.text_at("items.{i}.id")))
    scene(Cast { ann: users[0], wes: users[1], will: users[2] })
  })
}

const before_holds = embed "../test/old_stores/before_holds/"
const blank_lease = "066467931978681a7b673902402e03ae"
const live_lease = "06646793199b904d89fcf23e0d86b93f"

// That release also counted invisible pages. Ann bought 10 credits, and each of her three jobs was
// estimated at 2 pages:
// - "blank" has only invisible pages. Under `blank_lease`, Wes published a byte order mark for it,
//   which cost a credit.
// - Wes has just given up "dropped".
// - Wes has just been given `live_lease`, on "leased".
fn with_store_before_holds(scene: fn(Cast)) {
  with_store(before_holds, "2027-01-06T14:31:13Z", scene)
}

test "old jobs keep their estimates and charges, and an old lease is still live" with scenarios {
  with_store_before_holds(cast => {
    expect balance(cast.ann) == (5, 4, 1)
    expect upload(cast.wes, live_lease, "a\u{c}\u{a0}\u{c}b").int_at("verified_pages") == 2
    expect balance(cast.ann) == (5, 2, 3)
  })
}

test "an old job is held back from the worker that tried it" with scenarios {
  with_store_before_holds(cast => {
    // By then, `sort_old_retries` has written Wes into the `tried_by` of "dropped".
    wait(1s)
    expect stored_rows("jobs").count(row => row.value.contains("[\"{cast.wes.id}\"]")) == 1
    expect give_up(cast.wes, live_lease).status() == 204
    wait(31s)
    new = submit(cast.ann, "new", "words").text_at("id")
    expect ask_for_job(cast.wes).text_at("job") == new and ask_for_job(cast.wes).status() == 204
    for _ in 0..2 { expect ask_for_job(cast.will).int_at("attempt") == 2 }
  })
}

test "a blank document that was once accepted can still be sent again" with scenarios {
  with_store_before_holds(cast => {
    expect submit(cast.ann, "blank", "\u{feff}\u{c}\u{a0}").status() == 200
    expect upload(cast.wes, blank_lease, "\u{feff}").int_at("verified_pages") == 1

    for refused in [
      submit(cast.ann, "blank", "\u{feff}"),
      submit(cast.ann, "new", "\u{feff}\u{c}\u{a0}"),
      upload(cast.wes, blank_lease, "\u{a0}"),
      upload(cast.will, blank_lease, "\u{feff}"),
      upload(cast.wes, live_lease, "\u{feff}"),
    ] {
      expect is_refusal(refused, 422, "no_pages")
    }

    expect balance(cast.ann) == (5, 4, 1)
  })
}

test "a blank job that was once accepted can be refunded, and its upload is then over"
    with scenarios {
  with_store_before_holds(cast => {
    manuscript = "\u{feff}\u{c}\u{a0}"
    job = submit(cast.ann, "blank", manuscript).text_at("id")
    id = dispute(cast.ann, job, manuscript).text_at("id")
    expect upload(cast.wes, blank_lease, "\u{feff}").status() == 200

    expect rule(id, "refund").status() == 201 and balance(cast.ann) == (6, 4, 0)
    expect is_over(upload(cast.wes, blank_lease, "\u{feff}"))
    expect is_refusal(upload(cast.wes, blank_lease, "\u{a0}"), 422, "no_pages")
    expect is_refusal(upload(cast.will, blank_lease, "\u{feff}"), 422, "no_pages")
  })
}

const before_disputes = embed "../test/old_stores/before_disputes/"

// Ann bought 100 credits and submitted 10 pages, for which Wes published 8 pages of dots.
fn with_store_before_disputes(scene: fn(Cast)) {
  with_store(before_disputes, "2027-01-06T16:19:31Z", scene)
}

test "a job that an earlier release finished is disputed, and redone by another worker"
    with scenarios {
  with_store_before_disputes(cast => {
    jobs = cast.ann.client.get("/jobs")
    expect jobs.json_at("items.0.dispute") == "null" and balance(cast.ann) == (92, 0, 8)
    id = dispute(cast.ann, jobs.text_at("items.0.id"), book(10)).text_at("id")
    expect admin().get("/admin/disputes").text_at("items.0.worker") == cast.wes.id

    expect revoke(cast.will).status() == 204
    expect is_refusal(rule(id, "redo"), 409, "no_other_worker")
    will = with_new_token(cast.will)
    expect rule(id, "redo").status() == 201
    expect ask_for_job(cast.wes).status() == 204 and ask_for_job(will).int_at("attempt") == 2
  })
}

const before_extensions = embed "../test/old_stores/before_extensions/"
const unextended_lease = "066472a63f1fa04a3f557e32dc05457b"

// Ann bought 100 credits and submitted 10 pages. Wes was given `unextended_lease` four minutes ago.
fn with_store_before_extensions(scene: fn(Cast)) {
  with_store(before_extensions, "2027-01-07T03:47:58.468Z", scene)
}

test "a lease that an earlier release gave is extended, and stays so after a restart"
    with scenarios {
  with_store_before_extensions(cast => {
    wait(1m)
    extended = extend(cast.wes, unextended_lease)
    expect extended.status() == 201 and extended.text_at("expires_at") == "2027-01-07T04:43:58.468Z"
    wait(15m)
    kill_and_restart()
    wait(30m)
    expect upload(cast.wes, unextended_lease, book(8)).status() == 201
    expect balance(cast.ann) == (92, 0, 8)
  })
}

const before_output_limits = embed "../test/old_stores/before_output_limits/"
const large_lease = "066476b0ec88d0b788725c1930dc1c16"
const republished_lease = "066476b0ed30c85807316e9c2a3b0ce6"
const extended_lease = "066476b0ed6b60f0326f812088f7f564"

// To keep the repository small, it has only what follows the text in the large output's file.
const large_file_ending: [u8] = embed "../test/old_stores/large_file_ending"

fn large_output() -> Text { "a".repeat(1 << 20) }

// Ann bought 100 credits, and has four jobs:
// - "large" is one byte. Under `large_lease`, Wes published `large_output` for it.
// - Wes's 8 pages of dots for "republished" were withdrawn, and Will then published the same, under
//   `republished_lease`.
// - Wes has just been given `extended_lease`, and extended it with the idempotency key "k".
// - Wes's 8 pages of dots for "withdrawn" were withdrawn, and it's queued to be redone.
fn with_store_before_output_limits(scene: fn(Cast)) {
  large_file = concat([large_output(), large_file_ending])
  files = before_output_limits[..] + [("blobs/f39ad8de96272c2093f553c854ec610f", large_file[..])]
  with_store(files, "2027-01-07T08:33:18Z", scene)
}

test "an output that an earlier release withdrew isn't published again" with scenarios {
  with_store_before_output_limits(cast => {
    lease = take_lease(cast.will)
    expect is_refusal(upload(cast.will, lease, dots(8)), 422, "withdrawn_output")
    expect balance(cast.ann) == (73, 10, 17) and upload(cast.will, lease, book(6)).status() == 201
  })
}

test "a withdrawn output that an earlier release published again stands" with scenarios {
  with_store_before_output_limits(cast => {
    expect upload(cast.will, republished_lease, dots(8)).status() == 200
    job = submit(cast.ann, "republished", book(10)).text_at("id")
    expect download(cast.ann, job).body == dots(8) and balance(cast.ann) == (73, 10, 17)
  })
}

test "a key that an earlier release kept for an extension changes no answer" with scenarios {
  with_store_before_output_limits(cast => {
    keyed = with_key(cast.wes, "k")
    expect extend(keyed, extended_lease).status() == 200
    expect give_up(cast.wes, extended_lease).status() == 204
    expect is_over(extend(keyed, extended_lease))
  })
}

test "an output that's now too large stands, and is refused as that once it's withdrawn"
    with scenarios {
  with_store_before_output_limits(cast => {
    job = submit(cast.ann, "large", "m").text_at("id")
    expect download(cast.ann, job).body == large_output()
    expect upload(cast.wes, large_lease, large_output()).status() == 200

    _ = take_lease(cast.will)  // "withdrawn" is ahead of it.
    expect rule(dispute(cast.ann, job, "m").text_at("id"), "redo").status() == 201
    expect is_refusal(upload(cast.will, take_lease(cast.will), large_output()), 413, "too_large")
  })
}
