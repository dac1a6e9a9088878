// Scenes in which a worker takes a job, fetches its manuscript or gives it up.
import json
import tasks
import server/scenarios { count_files_containing, wait }
import ./cast { with_cast, with_job }
import ./clients {
  ask_for_job, balance, book, extend, fetch, give_up, is_over, new_user, revoke, show_job, submit,
  take_lease, upload, with_key,
}

test "when workers ask at the same time, only one gets the job" with scenarios {
  with_job(cast => {
    workers = [cast.wes, cast.will, cast.wes]
    statuses = simulate(only: [], () => tasks.map_index(3, i => ask_for_job(workers[i]).status()))
    expect statuses.sorted() == [201, 204, 204]
  })
}

test "a request that repeats its idempotency key gets the same lease" with scenarios {
  with_job(cast => {
    _ = submit(cast.ann, "poems", book(1))
    wes = with_key(cast.wes, "k")
    lease = take_lease(wes)
    expect take_lease(wes) == lease

    // A key is its worker's own.
    will = with_key(cast.will, "k")
    expect ask_for_job(will).text_at("job") != cast.job()
  })
}

test "a repeated key gets its first reply, though the lease was extended or has ended"
    with scenarios {
  with_cast(100, cast => {
    jobs = ["novel", "poems"].map(title => submit(cast.ann, title, book(10)).text_at("id"))
    keyed = with_key(cast.wes, "k")
    first = ask_for_job(keyed)
    lease = first.text_at("id")
    expect extend(cast.wes, lease).status() == 201
    for has_given_up in [false, true] {
      if has_given_up { expect give_up(cast.wes, lease).status() == 204 }
      again = ask_for_job(keyed)
      expect again.status() == 201 and again.body == first.body
    }

    expect is_over(upload(cast.wes, lease, book(8)))
    second = show_job(cast.ann, jobs[1])
    expect second.text_at("status") == "queued" and second.int_at("attempts") == 0
  })
}

test "only the lease's holder gets the manuscript, and only while it lasts" with scenarios {
  with_job(cast => {
    lease = take_lease(cast.wes)
    expect fetch(cast.wes, lease).body == book(6)
    expect cast.wes.client.call("HEAD", "/leases/{lease}/manuscript", "").status() == 200
    expect fetch(cast.will, lease).status() == 404
    wait(10m)
    expect is_over(fetch(cast.wes, lease))
  })
}

test "a job that a worker gives up is offered again after 30 seconds" with scenarios {
  with_job(cast => {
    lease = take_lease(cast.wes)
    expect give_up(cast.will, lease).status() == 404
    expect give_up(cast.wes, lease).status() == 204
    expect show_job(cast.ann, cast.job()).text_at("last_failure") == "The worker gave up: bad fonts"
    expect balance(cast.ann) == (4, 6, 0)

    wait(29s)
    expect ask_for_job(cast.will).status() == 204
    expect revoke(cast.will).status() == 204
    expect ask_for_job(cast.wes).status() == 204
    wait(1s)
    expect ask_for_job(cast.wes).int_at("attempt") == 2

    // A late repeat of the report doesn't end the same worker's new lease.
    expect is_over(give_up(cast.wes, lease))
    expect show_job(cast.ann, cast.job()).text_at("status") == "leased"
  })
}

test "a reason for giving up has 1 to 1,000 bytes" with scenarios {
  with_job(cast => {
    path = "/leases/{take_lease(cast.wes)}/failure"
    for (size, status) in [(0, 400), (1_001, 400), (1_000, 204)] {
      failure = json.object().put("reason", "r".repeat(size)).finish()
      expect cast.wes.client.post(path, failure).status() == status
    }
  })
}

test "a job fails after three attempts, costs nothing and loses its manuscript" with scenarios {
  with_job(cast => {
    expect count_files_containing("words on page 5") == 1
    expect revoke(cast.will).status() == 204
    for is_reported in [true, false, each(true, false)] {
      lease = take_lease(cast.wes)
      if is_reported { expect give_up(cast.wes, lease).status() == 204 }
      wait(11m, jumps: 30)
    }

    job = show_job(cast.ann, cast.job())
    expect job.text_at("status") == "failed" and job.int_at("attempts") == 3
    expect balance(cast.ann) == (10, 0, 0)
    expect ask_for_job(new_user("wyn", "worker")).status() == 204
    expect count_files_containing("words on page 5") == 0
  })
}
