// Scenes in which an output is disputed, and the dispute is judged.
import tasks
import server/scenarios { Reply, count_files_containing, kill, move_clock, start, wait }
import ./cast { Cast, with_lease }
import ./clients {
  admin, admin_user, ask_for_job, balance, book, dispute, dots, download, fetch, give_up, is_over,
  is_refusal, kill_and_restart, new_publisher, new_user, rule, show_job, submit, take_lease, upload,
  with_header,
}

// Ann bought 100 credits, and submitted 10 pages. Under his lease, Wes published 8 pages of dots.
fn with_junk(scene: fn(Cast)) {
  with_lease(cast => {
    expect upload(cast.wes, cast.lease(), dots(8)).status() == 201
      and balance(cast.ann) == (92, 0, 8)
    scene(cast)
  })
}

fn Cast.dispute(self, attempt: Int = 1, reason: Str = "only dots") -> Reply {
  dispute(@ann, @job(), book(10), attempt, reason)
}

fn Cast.shown(self) -> Reply { show_job(@ann, @job()) }

// Follows `next` to the end of the administrator's list.
fn listed_ids(query: Str) -> List<Text> {
  var ids = List<Text>(), from = ""
  loop {
    page = admin().get("/admin/disputes?from={from}&{query}")
    for i in 0..page.int_at("items.size") { ids.push(page.text_at("items.{i}.id")) }
    if page.json_at("next") == "null" { return ids }
    from = page.text_at("next")
  }
}

fn stored_manuscripts() -> Int { count_files_containing("words on page 9") }

test "a dispute shows on its job and stores the manuscript, and changes nothing else"
    with scenarios {
  with_junk(cast => {
    before = cast.shown()
    expect before.json_at("dispute") == "null" and stored_manuscripts() == 0

    opened = cast.dispute()
    expect opened.status() == 201
    expect opened.body
      == `{"id":"ID","job":"JOB","attempt":1,"reason":"only dots","decision":null,"note":null}`
        .replace("ID", opened.text_at("id"))
        .replace("JOB", cast.job())

    after = before.body.replace(`"dispute":null`, `"dispute":` + opened.body)
    expect cast.shown().body == after and submit(cast.ann, "novel", book(10)).body == after
    expect cast.ann.client.get("/jobs").json_at("items.0") == after
    expect admin().get("/admin/jobs").json_at("items.0") == after
    expect balance(cast.ann) == (92, 0, 8) and download(cast.ann, cast.job()).body == dots(8)
    expect upload(cast.wes, cast.lease(), dots(8)).status() == 200 and stored_manuscripts() == 1
  })
}

test "a dispute needs the job's publisher, its manuscript and its output's attempt" with scenarios {
  with_junk(cast => {
    expect is_refusal(dispute(cast.ann, cast.job(), book(10) + "\n"), 422, "wrong_manuscript")
    for attempt in [2, 0, -1] { expect is_refusal(cast.dispute(attempt), 409, "not_done") }
    expect dispute(new_publisher("bo", 1), cast.job(), book(10)).status() == 404
    for other in [cast.wes, admin_user()] {
      expect dispute(other, cast.job(), book(10)).status() == 403
    }

    second = submit(cast.ann, "poems", book(2)).text_at("id")
    _ = take_lease(cast.will)
    expect is_refusal(dispute(cast.ann, second, book(2)), 409, "not_done")
    expect cast.shown().json_at("dispute") == "null" and stored_manuscripts() == 0
    expect listed_ids("").is_empty()
  })
}

test "the owner is checked before the manuscript, and that before the attempt and the reason"
    with scenarios {
  with_junk(cast => {
    expect cast.dispute().status() == 201
    expect dispute(new_publisher("bo", 1), cast.job(), "other").status() == 404
    for query in ["attempt=1&reason=only+dots", "attempt=1&reason=really", "attempt=2&reason=a"] {
      path = "/jobs/{cast.job()}/disputes?{query}"
      for refused in [
        cast.ann.client.post(path, "other", :text),
        cast.ann.client.post(path, "", :text),
        cast.ann.client.call_with_bytes("POST", path, [0xff]),
      ] {
        expect is_refusal(refused, 422, "wrong_manuscript")
      }
    }

    expect is_refusal(cast.dispute(reason: "really"), 409, "already_disputed")
  })
}

test "a malformed dispute is refused" with scenarios {
  with_junk(cast => {
    for query in ["attempt=1", "reason=a", "attempt=one&reason=a", "attempt=&reason=a"] {
      path = "/jobs/{cast.job()}/disputes?{query}"
      expect cast.ann.client.post(path, book(10), :text).status() == 400
    }

    for (header, value, status) in [
      ("content-range", "bytes 0-3/14", 400),
      ("content-encoding", "br", 415),
      ("content-type", "multipart/form-data; boundary=b", 415),
    ] {
      ann = with_header(cast.ann, header, value)
      expect dispute(ann, cast.job(), book(10)).status() == status
    }

    longest = "é".repeat(500)
    for reason in ["", " ", longest + "a"] { expect cast.dispute(reason: reason).status() == 400 }
    expect cast.dispute(reason: longest).text_at("reason") == longest
  })
}

test "two disputes at the same moment open one" with scenarios {
  with_junk(cast => {
    replies = simulate(only: [], () => tasks.map_index(2, _ => cast.dispute()))
    expect replies.map(reply => reply.status()).sorted() == [200, 201]
    expect replies[0].body == replies[1].body and stored_manuscripts() == 1
  })
}

test "an administrator sees who made a disputed output, and downloads both documents"
    with scenarios {
  with_junk(cast => {
    opened = cast.dispute()
    names = `,"publisher":"` + cast.ann.id + `","worker":"` + cast.wes.id + `"}`
    expect admin().get("/admin/disputes?open=true").json_at("items")
      == "[{opened.body.replace("}", names)}]"

    path = "/admin/disputes/{opened.text_at("id")}"
    for (name, document) in [("manuscript", book(10)), ("output", dots(8))] {
      expect admin().get("{path}/{name}").body == document
      expect admin().get("/admin/disputes/unknown/{name}").status() == 404
      for other in [cast.ann, cast.wes] { expect other.client.get("{path}/{name}").status() == 403 }
    }

    expect cast.ann.client.get("/admin/disputes").status() == 403
    expect not cast.shown().contains(cast.wes.id)
  })
}

test "disputes are listed in pages, oldest first, whatever the clock does" with scenarios {
  with_junk(cast => {
    bo = new_publisher("bo", 9)
    jobs = List.filled_by(3, i => submit(bo, "job{i}", book(1)).text_at("id"))
    for _ in jobs {
      expect upload(cast.wes, take_lease(cast.wes), dots(1)).status() == 201
    }

    var ids: List<Text> = [cast.dispute().text_at("id")]
    for job in reverse jobs {
      kill()
      move_clock(-1h)
      start([])
      ids.push(dispute(bo, job, book(1)).text_at("id"))
    }

    for query in ["", "limit=1", "open=true&limit=3"] { expect listed_ids(query) == ids }
    expect admin().get("/admin/disputes?limit=3").int_at("items.size") == 3
    for query in ["limit=0", "limit=201", "open=maybe"] {
      expect admin().get("/admin/disputes?{query}").status() == 400
    }
  })
}

test "a rejected dispute leaves the output and the charge, and can't be opened again"
    with scenarios {
  with_junk(cast => {
    id = cast.dispute().text_at("id")
    ruled = rule(id, "reject", "looks right")
    expect ruled.status() == 201 and cast.shown().json_at("dispute") == ruled.body
    expect ruled.text_at("decision") == "reject" and ruled.text_at("note") == "looks right"
    expect listed_ids("open=true").is_empty() and listed_ids("open=false") == [id]
    for name in ["manuscript", "output"] {
      expect is_refusal(admin().get("/admin/disputes/{id}/{name}"), 409, "dispute_closed")
    }

    expect cast.shown().text_at("status") == "done" and stored_manuscripts() == 0
    expect balance(cast.ann) == (92, 0, 8) and download(cast.ann, cast.job()).body == dots(8)

    again = cast.dispute()
    expect again.status() == 200 and again.body == ruled.body
    expect is_refusal(cast.dispute(reason: "really"), 409, "already_disputed")
    expect upload(cast.wes, cast.lease(), dots(8)).status() == 200 and stored_manuscripts() == 0
  })
}

test "a refund withdraws the output, and gives the charge back once" with scenarios {
  with_junk(cast => {
    id = cast.dispute().text_at("id")
    expect rule(id, "refund", by: cast.ann.client).status() == 403
    expect count_files_containing(dots(8)) == 1
    expect rule(id, "refund").status() == 201

    job = cast.shown()
    expect job.text_at("status") == "refunded" and job.int_at("charged") == 0
    expect job.json_at("verified_pages") == "null" and balance(cast.ann) == (100, 0, 0)
    expect cast.ann.client.get("/balance").int_at("purchased") == 100
    expect is_refusal(download(cast.ann, cast.job()), 409, "not_done")
    expect is_over(upload(cast.wes, cast.lease(), dots(8)))
    expect count_files_containing(dots(8)) == 0 and stored_manuscripts() == 0

    move_clock(48h)
    expect rule(id, "refund").status() == 200
    for other in ["reject", "redo"] { expect is_refusal(rule(id, other), 409, "dispute_closed") }
    expect is_refusal(rule(id, "refund", "another note"), 409, "dispute_closed")
    again = submit(cast.ann, "novel", book(10))
    expect again.status() == 200 and again.body == job.body
    expect cast.dispute().status() == 200 and balance(cast.ann) == (100, 0, 0)
  })
}

test "a ruling needs a dispute, a decision and a note of 1 to 1,000 bytes" with scenarios {
  with_junk(cast => {
    id = cast.dispute().text_at("id")
    longest = "é".repeat(500)
    expect rule("unknown", "reject").status() == 404 and rule(id, "ignore").status() == 400
    for note in ["", " ", longest + "a"] { expect rule(id, "reject", note).status() == 400 }
    for body in ["", `{"note":"a"}`, `{"decision":"reject"}`, `{"decision":"reject","note":null}`] {
      expect admin().post("/admin/disputes/{id}/ruling", body).status() == 400
    }

    expect rule(id, "reject", longest).status() == 201
  })
}

test "a download at the moment of a refund gets the whole document, or its refusal" with scenarios {
  with_junk(cast => {
    id = cast.dispute().text_at("id")
    (client, path, document, code) = each(
      (cast.ann.client, "/jobs/{cast.job()}/output", dots(8), "not_done"),
      (admin(), "/admin/disputes/{id}/output", dots(8), "dispute_closed"),
      (admin(), "/admin/disputes/{id}/manuscript", book(10), "dispute_closed"),
    )

    (_, reply) =
      simulate(only: [], () => tasks.all(() => rule(id, "refund"), () => client.get(path)))
    expect reply.body == document or is_refusal(reply, 409, code)
  })
}

// Disputes the first output and has it redone. Returns the dispute's id.
fn Cast.redo(self) -> Text {
  id = @dispute().text_at("id")
  expect rule(id, "redo").status() == 201
  id
}

test "a redo takes its turn in the queue, reserves nothing and is never charged" with scenarios {
  with_junk(cast => {
    second = submit(cast.ann, "long", book(92, "more")).text_at("id")
    _ = cast.redo()
    queued = cast.shown()
    expect queued.text_at("status") == "queued" and queued.json_at("verified_pages") == "null"
    expect queued.int_at("reserved") == 0 and queued.int_at("charged") == 8
    expect is_refusal(download(cast.ann, cast.job()), 409, "not_done")
    expect balance(cast.ann) == (0, 92, 8) and count_files_containing(dots(8)) == 0

    kill_and_restart()
    expect ask_for_job(cast.will).text_at("job") == second
    lease = ask_for_job(cast.will)
    expect lease.text_at("job") == cast.job() and lease.int_at("attempt") == 2
    expect is_over(upload(cast.wes, cast.lease(), dots(8)))
    expect fetch(cast.will, lease.text_at("id")).body == book(10)
    expect upload(cast.will, lease.text_at("id"), book(10, "better")).status() == 201

    done = cast.shown()
    expect done.text_at("status") == "done" and done.int_at("verified_pages") == 10
    expect done.int_at("charged") == 8 and balance(cast.ann) == (0, 92, 8)
    expect download(cast.ann, cast.job()).body == book(10, "better") and stored_manuscripts() == 0
  })
}

test "a redo gets three attempts, none by the first worker, and costs nothing if it fails"
    with scenarios {
  is_reported = each(true, false)
  with_junk(cast => {
    _ = cast.redo()
    expect ask_for_job(cast.wes).status() == 204
    wait(2h, jumps: 10)
    for attempt in 2..=4 {
      expect ask_for_job(cast.wes).status() == 204 and balance(cast.ann) == (92, 0, 8)
      lease = ask_for_job(cast.will)
      expect lease.int_at("attempt") == attempt
      if is_reported {
        expect give_up(cast.will, lease.text_at("id")).status() == 204
      } else {
        wait(601s)
      }

      expect ask_for_job(cast.will).status() == 204
      wait(31s)
    }

    job = cast.shown()
    expect job.text_at("status") == "failed" and job.int_at("attempts") == 4
    expect job.int_at("charged") == 0 and balance(cast.ann) == (100, 0, 0)
    expect stored_manuscripts() == 0
  })
}

test "a shorter redo gives the difference back, and can be disputed in its turn" with scenarios {
  with_junk(cast => {
    first = cast.redo()
    expect upload(cast.will, take_lease(cast.will), dots(6)).status() == 201
    expect balance(cast.ann) == (94, 0, 6)
    expect cast.dispute().status() == 200 and listed_ids("") == [first]

    opened = cast.dispute(2)
    second = opened.text_at("id")
    listed = admin().get("/admin/disputes")
    expect opened.status() == 201 and listed.text_at("items.1.worker") == cast.will.id
    expect listed.text_at("items.0.worker") == cast.wes.id
    expect is_refusal(admin().get("/admin/disputes/{first}/output"), 409, "dispute_closed")

    expect rule(first, "redo").status() == 200
    expect is_refusal(rule(second, "redo"), 409, "no_other_worker")
    expect cast.shown().text_at("status") == "done" and listed_ids("open=true") == [second]
    expect cast.shown().json_at("dispute") == opened.body
    expect rule(second, "refund").status() == 201 and balance(cast.ann) == (100, 0, 0)
  })
}

test "of two rulings at the same moment, just one takes effect" with scenarios {
  with_junk(cast => {
    id = cast.dispute().text_at("id")
    (refund, redo) =
      simulate(only: [], () => tasks.all(() => rule(id, "refund"), () => rule(id, "redo")))
    status = cast.shown().text_at("status")
    if refund.status() == 201 {
      expect is_refusal(redo, 409, "dispute_closed")
      expect status == "refunded" and balance(cast.ann) == (100, 0, 0)
    } else {
      expect redo.status() == 201 and is_refusal(refund, 409, "dispute_closed")
      expect status == "queued" and balance(cast.ann) == (92, 0, 8)
    }
  })
}

test "a lease from before a redo still counts as a try" with scenarios {
  with_junk(cast => {
    _ = new_user("wyn", "worker")
    job = submit(cast.ann, "poems", book(1)).text_at("id")
    expect give_up(cast.will, take_lease(cast.will)).status() == 204
    wait(2h, jumps: 10)
    expect upload(cast.wes, take_lease(cast.wes), dots(1)).status() == 201
    expect rule(dispute(cast.ann, job, book(1), 2).text_at("id"), "redo").status() == 201

    wait(59m, jumps: 10)
    expect ask_for_job(cast.will).status() == 204
    wait(1m)
    expect ask_for_job(cast.wes).status() == 204 and ask_for_job(cast.will).int_at("attempt") == 3
  })
}

test "a dispute and its ruling can be repeated on a full disk" with scenarios {
  with_junk(cast => {
    id = cast.redo()
    scenarios.set_disk_fault(:full, optional: true)
    expect cast.dispute().status() == 200 and rule(id, "redo").status() == 200
  })
}

test "no output that was withdrawn from a job is published for it again" with scenarios {
  with_junk(cast => {
    _ = cast.redo()
    second = take_lease(cast.will)
    expect is_refusal(upload(cast.will, second, dots(8)), 422, "withdrawn_output")
    job = cast.shown()
    expect job.text_at("status") == "leased" and job.int_at("attempts") == 2
    expect balance(cast.ann) == (92, 0, 8) and count_files_containing(dots(8)) == 0
    expect is_over(upload(cast.wes, cast.lease(), dots(8)))
    expect upload(cast.will, second, book(6)).status() == 201 and balance(cast.ann) == (94, 0, 6)

    wyn = new_user("wyn", "worker")
    expect rule(cast.dispute(2).text_at("id"), "redo").status() == 201
    third = take_lease(wyn)
    for output in [dots(8), book(6)] {
      expect is_refusal(upload(wyn, third, output), 422, "withdrawn_output")
    }

    expect submit(cast.ann, "poems", book(10)).status() == 201
    expect upload(wyn, take_lease(wyn), dots(8)).status() == 201
  })
}

test "a withdrawn output is refused after the lease is checked, and needs no room" with scenarios {
  with_junk(cast => {
    _ = cast.redo()
    lease = take_lease(cast.will)
    expect upload(cast.wes, lease, dots(8)).status() == 404
    scenarios.set_disk_fault(:full, optional: true)
    expect is_refusal(upload(cast.will, lease, dots(8)), 422, "withdrawn_output")
    move_clock(10m)
    expect is_over(upload(cast.will, lease, dots(8)))
  })
}
