// Scenes in which a publisher submits jobs, and lists them.
import tasks
import time
import server/scenarios { TestClient, day, wait }
import ./cast { with_cast, with_server }
import ./clients {
  admin, balance, book, give_up, is_refusal, new_publisher, new_user, revoke, server_time, submit,
  take_lease,
}

test "submitting reserves the estimate, if there are enough credits" with scenarios {
  with_server(() => {
    ann = new_publisher("ann", 10)
    job = submit(ann, "a", book(4))
    expect job.status() == 201 and job.text_at("status") == "queued" and job.int_at("reserved") == 4
    expect is_refusal(submit(ann, "b", book(7)), 402, "not_enough_credits")
    expect balance(ann) == (6, 4, 0)
    expect submit(ann, "b", "x".repeat(12_000)).int_at("estimated_pages") == 6
    expect balance(ann) == (0, 10, 0)
  })
}

test "a job shows whose it is, and when it was submitted" with scenarios {
  with_server(() => {
    ann = new_publisher("ann", 10)
    sent_at = server_time()
    job = submit(ann, "a", book(4))
    submitted_at = time.parse(job.text_at("submitted_at")) else panic("it isn't a time")
    expect sent_at <= submitted_at <= server_time() and job.text_at("publisher") == ann.id
    expect job.json_at("verified_pages") == "null" and job.json_at("last_failure") == "null"
    expect admin().get("/admin/jobs").json_at("items.0") == job.body
  })
}

test "a repeated submission gets the same job, even days later with no credits left"
    with scenarios {
  with_server(() => {
    ann = new_publisher("ann", 4)
    id = submit(ann, "a", book(4)).text_at("id")
    wait(day * 3, jumps: 3)
    again = submit(ann, "a", book(4))
    expect again.status() == 200 and again.text_at("id") == id
    expect is_refusal(submit(ann, "a", book(4, "changed")), 409, "reference_taken")
    expect balance(ann) == (0, 4, 0)
  })
}

test "submissions at the same time neither overdraw nor double a job" with scenarios {
  with_server(() => {
    ann = new_publisher("ann", 9)
    replies = simulate(only: [], () => tasks.map_index(6, i => submit(ann, "job{i / 2}", book(4))))
    expect replies.map(reply => reply.status()).sorted() == [200, 200, 201, 201, 402, 402]
    expect balance(ann) == (1, 8, 0)
  })
}

test "a submission needs a publisher, a reference and a page of text" with scenarios {
  with_server(() => {
    ann = new_publisher("ann", 9)
    expect submit(new_user("wes", "worker"), "a", book(1)).status() == 403
    expect submit(ann, "", book(1)).status() == 400
    expect is_refusal(submit(ann, "a", ""), 422, "no_pages")
    expect is_refusal(
      ann.client.call_with_bytes("POST", "/jobs?reference=a", [0xff]),
      422,
      "not_text",
    )
    expect balance(ann) == (9, 0, 0)
  })
}

test "a publisher sees only their own jobs, and an administrator sees all" with scenarios {
  with_server(() => {
    (ann, bo) = (new_publisher("ann", 9), new_publisher("bo", 9))
    ids = [(ann, "a"), (bo, "a"), (ann, "b")].map(
      ((who, name)) => submit(who, name, book(1)).text_at("id")
    )
    expect ann.client.get("/jobs/{ids[0]}").text_at("reference") == "a"
    expect bo.client.get("/jobs/{ids[0]}").status() == 404

    listed = ann.client.get("/jobs")
    expect listed.int_at("items.size") == 2 and listed.text_at("items.0.id") == ids[2]
    expect admin().get("/admin/jobs").int_at("items.size") == 3
    expect ann.client.get("/admin/jobs").status() == 403
  })
}

// Follows `next` to the end of a list of jobs, and returns the references on each page.
fn pages_of(client: TestClient, path: Str, limit: Int) -> List<Text> {
  var pages = List<Text>(), from = ""
  loop {
    page = client.get("{path}?limit={limit}&from={from}")
    references = List.filled_by(page.int_at("items.size"), i => page.text_at("items.{i}.reference"))
    listed = references.join(" ")
    expect not pages.has(listed)
    pages.push(listed)
    if page.json_at("next") == "null" { return pages }
    from = page.text_at("next")
  }
}

test "jobs are listed in pages, newest first, with each on one page" with scenarios {
  with_server(() => {
    (ann, bo) = (new_publisher("ann", 9), new_publisher("bo", 9))
    expect pages_of(ann.client, "/jobs", 2) == [""]
    for (who, name) in [(ann, "c"), (bo, "x"), (ann, "a"), (ann, "d"), (bo, "y"), (ann, "b")] {
      expect submit(who, name, book(1)).status() == 201
    }

    expect pages_of(ann.client, "/jobs", 1) == ["b", "d", "a", "c"]
    expect pages_of(ann.client, "/jobs", 2) == ["b d", "a c"]
    expect pages_of(ann.client, "/jobs", 3) == ["b d a", "c"]
    expect pages_of(bo.client, "/jobs", 200) == ["y x"]
    expect pages_of(admin(), "/admin/jobs", 4) == ["b y d a", "x c"]
    expect ann.client.get("/jobs?from=0").int_at("items.size") == 4
    for limit in [0, 201] { expect ann.client.get("/jobs?limit={limit}").status() == 400 }
  })
}

test "a job that's submitted between two pages doesn't shift the second" with scenarios {
  with_server(() => {
    ann = new_publisher("ann", 9)
    for name in ["a", "b"] { _ = submit(ann, name, book(1)) }
    next = ann.client.get("/jobs?limit=1").text_at("next")
    _ = submit(ann, "c", book(1))
    expect ann.client.get("/jobs?limit=1&from={next}").text_at("items.0.reference") == "a"
  })
}

test "a list has 50 items unless it's given a limit" with scenarios {
  with_server(() => {
    ann = new_publisher("ann", 100)
    ids = List.filled_by(51, i => submit(ann, "job{i}", book(1)).text_at("id"))
    for (client, path) in [(ann.client, "/jobs"), (admin(), "/admin/jobs")] {
      first = client.get(path)
      expect first.int_at("items.size") == 50
      rest = client.get("{path}?from={first.text_at("next")}")
      expect rest.int_at("items.size") == 1 and rest.text_at("items.0.id") == ids[0]
      expect rest.json_at("next") == "null"
    }
  })
}

test "a page with nothing to see reserves nothing, and any other is estimated whole"
    with scenarios {
  with_server(() => {
    ann = new_publisher("ann", 100)
    blank = "\u{3000}\u{200b}\u{b}\u{0}"
    expect is_refusal(submit(ann, "a", blank), 422, "no_pages")
    expect submit(ann, "a", "{blank}\u{c}\u{feff}{"a".repeat(1_998)}").int_at("reserved") == 2
  })
}

test "a failed job's reference stays used, and is compared exactly" with scenarios {
  with_cast(100, cast => {
    expect revoke(cast.will).status() == 204
    id = submit(cast.ann, "j", book(10)).text_at("id")
    for _ in 0..3 {
      expect give_up(cast.wes, take_lease(cast.wes)).status() == 204
      wait(1m)
    }

    again = submit(cast.ann, "j", book(10))
    expect again.status() == 200 and again.text_at("id") == id
    expect again.text_at("status") == "failed" and balance(cast.ann) == (100, 0, 0)
    expect is_refusal(submit(cast.ann, "j", book(10, "changed")), 409, "reference_taken")
    expect submit(cast.ann, "J", book(10)).status() == 201 and balance(cast.ann) == (90, 10, 0)
  })
}
