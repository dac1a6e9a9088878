// Scenes in which an output is disputed, and the dispute is judged.
import tasks
import server/scenarios { Reply, count_files_containing }
import ./clients {
  User, admin, balance, book, dispute, dots, download, is_refusal, new_publisher, new_user,
  server_settings, show_job, submit, take_lease, upload,
}
import ./main

// Ann bought 100 credits, and submitted 10 pages. Under `lease`, Wes published 8 pages of dots.
data Cast { ann: User, wes: User, will: User, job: Text, lease: Text }

fn with_junk(scene: fn(Cast)) {
  scenarios.run(main.main, settings: server_settings, () => {
    (ann, wes) = (new_publisher("ann", 100), new_user("wes", "worker"))
    job = submit(ann, "novel", book(10)).text_at("id")
    lease = take_lease(wes)
    expect upload(wes, lease, dots(8)).status() == 201 and balance(ann) == (92, 0, 8)
    scene(Cast { ann, wes, will: new_user("will", "worker"), job, lease })
  })
}

fn Cast.dispute(self, attempt: Int = 1, reason: Str = "only dots") -> Reply {
  dispute(@ann, @job, book(10), attempt, reason)
}

fn Cast.shown(self) -> Reply { show_job(@ann, @job) }

fn stored_manuscripts() -> Int { count_files_containing("words on page 9") }

test "a dispute shows on its job and stores the manuscript, and changes nothing else"
    with scenarios {
  with_junk(cast => {
    before = cast.shown()
    expect before.json_at("dispute") == "null" and stored_manuscripts() == 0

    opened = cast.dispute()
    expect opened.status() == 201
    expect opened.body
      == `{"id":"ID","job":"JOB","attempt":1,"reason":"only dots","decision":null,"note":null}`
        .replace("ID", opened.text_at("id"))
        .replace("JOB", cast.job)

    after = before.body.replace(`"dispute":null`, `"dispute":` + opened.body)
    expect cast.shown().body == after and submit(cast.ann, "novel", book(10)).body == after
    expect cast.ann.client.get("/jobs").json_at("items.0") == after
    expect admin().get("/admin/jobs").json_at("items.0") == after
    expect balance(cast.ann) == (92, 0, 8) and download(cast.ann, cast.job).body == dots(8)
    expect upload(cast.wes, cast.lease, dots(8)).status() == 200 and stored_manuscripts() == 1
  })
}

test "a dispute needs the job's publisher, its manuscript and its output's attempt" with scenarios {
  with_junk(cast => {
    expect is_refusal(dispute(cast.ann, cast.job, book(10) + "\n"), 422, "wrong_manuscript")
    for attempt in [2, 0, -1] { expect is_refusal(cast.dispute(attempt), 409, "not_done") }
    expect dispute(new_publisher("bo", 1), cast.job, book(10)).status() == 404
    for other in [cast.wes, User { id: "root", client: admin() }] {
      expect dispute(other, cast.job, book(10)).status() == 403
    }

    second = submit(cast.ann, "poems", book(2)).text_at("id")
    _ = take_lease(cast.will)
    expect is_refusal(dispute(cast.ann, second, book(2)), 409, "not_done")
    expect cast.shown().json_at("dispute") == "null" and stored_manuscripts() == 0
  })
}

test "the owner is checked before the manuscript, and that before the attempt and the reason"
    with scenarios {
  with_junk(cast => {
    expect cast.dispute().status() == 201
    expect dispute(new_publisher("bo", 1), cast.job, "other").status() == 404
    for query in ["attempt=1&reason=only+dots", "attempt=1&reason=really", "attempt=2&reason=a"] {
      path = "/jobs/{cast.job}/disputes?{query}"
      for refused in [
        cast.ann.client.post(path, "other", :text),
        cast.ann.client.post(path, "", :text),
        cast.ann.client.call_with_bytes("POST", path, [0xff]),
      ] {
        expect is_refusal(refused, 422, "wrong_manuscript")
      }
    }

    expect is_refusal(cast.dispute(reason: "really"), 409, "already_disputed")
  })
}

test "a malformed dispute is refused" with scenarios {
  with_junk(cast => {
    for query in ["attempt=1", "reason=a", "attempt=one&reason=a", "attempt=&reason=a"] {
      path = "/jobs/{cast.job}/disputes?{query}"
      expect cast.ann.client.post(path, book(10), :text).status() == 400
    }

    for (header, value, status) in [
      ("content-range", "bytes 0-3/14", 400),
      ("content-encoding", "br", 415),
      ("content-type", "multipart/form-data; boundary=b", 415),
    ] {
      ann = User { ..cast.ann, client: cast.ann.client.with_header(header, value) }
      expect dispute(ann, cast.job, book(10)).status() == status
    }

    longest = "é".repeat(500)
    for reason in ["", " ", longest + "a"] { expect cast.dispute(reason: reason).status() == 400 }
    expect cast.dispute(reason: longest).text_at("reason") == longest
  })
}

test "two disputes at the same moment open one" with scenarios {
  with_junk(cast => {
    replies = simulate(only: [], () => tasks.map_index(2, _ => cast.dispute()))
    expect replies.map(reply => reply.status()).sorted() == [200, 201]
    expect replies[0].body == replies[1].body and stored_manuscripts() == 1
  })
}
