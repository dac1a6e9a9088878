import json
import tasks
import server/scenarios {
  Reply, count_files_containing, kill, move_clock, power_loss, set_disk_fault, start, wait,
}
import ./cast { with_cast, with_job, with_server }
import ./clients {
  User, ask_for_job, balance, book, download, expiry, extend, fetch, give_up, is_over, is_refusal,
  kill_and_restart, new_publisher, new_user, revoke, server_time, show_job, submit, take_lease,
  upload, with_key,
}

test "a lease lasts 10 minutes, and can be used until just the time that it gives" with scenarios {
  (time_left, fetched, uploaded) = each((1s, 200, 201), (0s, 409, 409))
  with_job(cast => {
    asked_at = server_time()
    lease = ask_for_job(cast.wes)
    expires_at = expiry(lease)
    expect asked_at + 10m <= expires_at <= server_time() + 10m
    expect lease.int_at("estimated_pages") == 6

    move_clock(expires_at - time_left - server_time())
    expect fetch(cast.wes, lease.text_at("id")).status() == fetched
    expect upload(cast.wes, lease.text_at("id"), book(2)).status() == uploaded
  })
}

test "when workers ask at the same time, only one gets the job" with scenarios {
  with_job(cast => {
    workers = [cast.wes, cast.will, cast.wes]
    statuses = simulate(only: [], () => tasks.map_index(3, i => ask_for_job(workers[i]).status()))
    expect statuses.sorted() == [201, 204, 204]
  })
}

test "a request that repeats its idempotency key gets the same lease" with scenarios {
  with_job(cast => {
    _ = submit(cast.ann, "poems", book(1))
    wes = with_key(cast.wes, "k")
    lease = take_lease(wes)
    expect take_lease(wes) == lease

    // A key is its worker's own.
    will = with_key(cast.will, "k")
    expect ask_for_job(will).text_at("job") != cast.job()
  })
}

test "only the lease's holder gets the manuscript, and only while it lasts" with scenarios {
  with_job(cast => {
    lease = take_lease(cast.wes)
    expect fetch(cast.wes, lease).body == book(6)
    expect cast.wes.client.call("HEAD", "/leases/{lease}/manuscript", "").status() == 200
    expect fetch(cast.will, lease).status() == 404
    wait(10m)
    expect is_over(fetch(cast.wes, lease))
  })
}

test "a job that a worker gives up is offered again after 30 seconds" with scenarios {
  with_job(cast => {
    lease = take_lease(cast.wes)
    expect give_up(cast.will, lease).status() == 404
    expect give_up(cast.wes, lease).status() == 204
    expect show_job(cast.ann, cast.job()).text_at("last_failure") == "The worker gave up: bad fonts"
    expect balance(cast.ann) == (4, 6, 0)

    wait(29s)
    expect ask_for_job(cast.will).status() == 204
    expect revoke(cast.will).status() == 204
    expect ask_for_job(cast.wes).status() == 204
    wait(1s)
    expect ask_for_job(cast.wes).int_at("attempt") == 2

    // A late repeat of the report doesn't end the same worker's new lease.
    expect is_over(give_up(cast.wes, lease))
    expect show_job(cast.ann, cast.job()).text_at("status") == "leased"
  })
}

test "a reason for giving up has 1 to 1,000 bytes" with scenarios {
  with_job(cast => {
    path = "/leases/{take_lease(cast.wes)}/failure"
    for (size, status) in [(0, 400), (1_001, 400), (1_000, 204)] {
      failure = json.object().put("reason", "r".repeat(size)).finish()
      expect cast.wes.client.post(path, failure).status() == status
    }
  })
}

test "a lease outlasts a restart, and its job is offered again once it expires" with scenarios {
  with_job(cast => {
    _ = take_lease(cast.wes)
    kill_and_restart()
    wait(9m)
    expect ask_for_job(cast.will).status() == 204
    wait(95s)
    expect show_job(cast.ann, cast.job()).text_at("last_failure") == "The lease expired."
    expect ask_for_job(cast.will).int_at("attempt") == 2
  })
}

test "an expired lease's job is offered again 30 seconds later" with scenarios {
  with_job(cast => {
    _ = take_lease(cast.wes)
    wait(10m)
    wait(29s)
    expect ask_for_job(cast.will).status() == 204
    wait(2100ms)
    expect ask_for_job(cast.will).status() == 201
  })
}

test "a job fails after three attempts, costs nothing and loses its manuscript" with scenarios {
  with_job(cast => {
    expect count_files_containing("words on page 5") == 1
    expect revoke(cast.will).status() == 204
    for is_reported in [true, false, each(true, false)] {
      lease = take_lease(cast.wes)
      if is_reported { expect give_up(cast.wes, lease).status() == 204 }
      wait(11m, jumps: 30)
    }

    job = show_job(cast.ann, cast.job())
    expect job.text_at("status") == "failed" and job.int_at("attempts") == 3
    expect balance(cast.ann) == (10, 0, 0)
    expect ask_for_job(new_user("wyn", "worker")).status() == 204
    expect count_files_containing("words on page 5") == 0
  })
}

test "an output is charged for its pages, up to the 6 that were reserved" with scenarios {
  (pages, charge) = each((1, 1), (4, 4), (6, 6), (7, 6), (500, 6))
  with_job(cast => {
    expect is_refusal(download(cast.ann, cast.job()), 409, "not_done")
    output = book(pages, "converted") + "\u{c} \u{c}"
    expect upload(cast.wes, take_lease(cast.wes), output).int_at("verified_pages") == pages

    job = show_job(cast.ann, cast.job())
    expect job.text_at("status") == "done" and job.int_at("verified_pages") == pages
    expect job.int_at("charged") == charge and job.int_at("reserved") == 0
    expect balance(cast.ann) == (10 - charge, 0, charge)
    expect download(cast.ann, cast.job()).body == output
  })
}

test "a receipt has the output's SHA-256, and a repeat gets the same one" with scenarios {
  with_job(cast => {
    lease = take_lease(cast.wes)
    receipt = upload(cast.wes, lease, "abc")
    expect receipt.text_at("sha256")
      == "ba7816bf8f01cfea414140de5dae2223b00361a396177a9cb410ff61f20015ad"
    expect upload(cast.wes, lease, "abc").body == receipt.body
  })
}

test "an upload that's repeated, at once or later, is charged once" with scenarios {
  with_job(cast => {
    lease = take_lease(cast.wes)
    statuses =
      simulate(only: [], () => tasks.map_index(3, _ => upload(cast.wes, lease, book(4)).status()))
    expect statuses.sorted() == [200, 200, 201]

    move_clock(48h)
    expect upload(cast.wes, lease, book(4)).status() == 200
    expect is_over(upload(cast.wes, lease, book(5)))
    expect is_over(give_up(cast.wes, lease))
    expect balance(cast.ann) == (6, 0, 4) and download(cast.ann, cast.job()).body == book(4)
  })
}

test "an upload that can't be verified costs nothing, and leaves the lease live" with scenarios {
  with_job(cast => {
    lease = take_lease(cast.wes)
    expect is_refusal(upload(cast.wes, lease, "\u{c}\u{c}"), 422, "no_pages")
    expect upload(cast.will, lease, book(2)).status() == 404
    expect balance(cast.ann) == (4, 6, 0)
    expect upload(cast.wes, lease, book(2)).status() == 201
  })
}

// This is what `curl -C 8 -T` sends to resume an upload that was cut off.
test "the rest of an interrupted upload isn't published as the whole output" with scenarios {
  with_job(cast => {
    lease = take_lease(cast.wes)
    resuming = cast.wes.client.with_header("content-range", "bytes 8-12/13")
    expect resuming.put("/leases/{lease}/output", "three", :text).status() == 400
    expect balance(cast.ann) == (4, 6, 0)
    expect upload(cast.wes, lease, "one\u{c}two\u{c}three").int_at("verified_pages") == 3
  })
}

test "an expired lease can't publish, whether or not the job has been taken over" with scenarios {
  with_job(cast => {
    stale = take_lease(cast.wes)
    move_clock(10m)
    expect show_job(cast.ann, cast.job()).text_at("status") == "leased"  // It's not swept up yet.
    expect is_over(upload(cast.wes, stale, book(2)))

    wait(1m)
    expect is_over(upload(cast.wes, stale, book(2)))
    successor = each(cast.wes, cast.will)
    if successor.id == cast.wes.id { expect revoke(cast.will).status() == 204 }
    lease = take_lease(successor)
    expect is_over(upload(cast.wes, stale, book(2)))
    expect upload(successor, lease, book(2)).status() == 201
    expect is_over(upload(cast.wes, stale, book(2)))
    expect balance(cast.ann) == (8, 0, 2)
  })
}

test "a lease that expires while its output is being saved can't publish" with scenarios {
  with_job(cast => {
    lease = take_lease(cast.wes)
    move_clock(599s)
    set_disk_fault(:slow(2s))
    expect is_over(upload(cast.wes, lease, book(2)))
    expect balance(cast.ann) == (4, 6, 0)
  })
}

test "setting the clock back doesn't revive an expired lease" with scenarios {
  with_job(cast => {
    lease = take_lease(cast.wes)
    wait(601s, jumps: 10)
    move_clock(-5m)
    expect is_over(upload(cast.wes, lease, book(2)))
  })
}

test "a worker whose token is revoked during an upload can't publish" with scenarios {
  with_job(cast => {
    lease = take_lease(cast.wes)
    slow = User { ..cast.wes, client: cast.wes.client.with_slow_body(10s) }
    (reply, _) = tasks.all(
      () => upload(slow, lease, book(2)),
      () => {
        wait(5s)
        revoke(cast.wes)
      },
    )

    expect reply.status() == 401 and balance(cast.ann) == (4, 6, 0)
  })
}

test "pages with nothing to see are neither published as a book nor charged" with scenarios {
  with_server(() => {
    (ann, wes) = (new_publisher("ann", 100), new_user("wes", "worker"))
    job = submit(ann, "a", "one\u{c}two\u{c}three").text_at("id")
    lease = take_lease(wes)
    expect is_refusal(upload(wes, lease, "\u{feff}"), 422, "no_pages")
    expect balance(ann) == (97, 3, 0)

    output = "\u{feff}\u{c}one\u{c}\u{a0}\n\u{c}two"
    receipt = upload(wes, lease, output)
    expect receipt.status() == 201 and receipt.int_at("verified_pages") == 2
    expect balance(ann) == (98, 0, 2) and download(ann, job).body == output
  })
}

test "a lease ends after 10 real minutes, though the clock was set back" with scenarios {
  with_job(cast => {
    lease = take_lease(cast.wes)
    move_clock(-1h)
    wait(9m)
    expect fetch(cast.wes, lease).status() == 200
    wait(1m)
    if each(true, false) { expect is_over(upload(cast.wes, lease, book(2))) }

    expect balance(cast.ann) == (4, 6, 0)
    wait(1m)
    expect ask_for_job(cast.will).int_at("attempt") == 2
  })
}

test "a lease that was refused as over stays over when the clock is set back" with scenarios {
  with_job(cast => {
    lease = take_lease(cast.wes)
    move_clock(10m)
    expect is_over(upload(cast.wes, lease, book(2)))
    move_clock(-5m)
    expect is_over(upload(cast.wes, lease, book(2)))
    expect is_over(fetch(cast.wes, lease))
    expect is_over(give_up(cast.wes, lease))
  })
}

type LeaseUse = download | publish | report

fn LeaseUse.by(self, worker: User, lease: Str) -> Reply {
  match self {
    :download => fetch(worker, lease)
    :publish => upload(worker, lease, book(2))
    :report => give_up(worker, lease)
  }
}

table Shift    | by: Duration {
  back_an_hour | -1h
  back_5m      | -5m
  back_20s     | -20s
  ahead_5m     | 5m
  ahead_10m    | 10m
}

type LeaseStep = pass_3m | set_clock(Shift) | try_to(LeaseUse) | fill_disk | free_disk

// A scene's full disk saves nothing at all, so a lease that's over then is over only in memory.
test "a lease is live just until the clock or real time first ends it" (steps: List<LeaseStep>)
    with scenarios {
  set_time_limit(120s)
  with_job(cast => {
    given = ask_for_job(cast.wes)
    (lease, given_at) = (given.text_at("id"), Clock.monotonic())
    expires_at = expiry(given)

    // The server sees the clock when it's asked, or as time passes.
    var has_ended = false
    for step in steps + [:free_disk, :try_to(:download)] {
      if step is :pass_3m { wait(3m) }
      if step is :pass_3m | :try_to(_) {
        has_ended = has_ended or server_time() >= expires_at or Clock.monotonic() - given_at >= 10m
      }

      match step {
        :pass_3m => {}
        :set_clock(shift) => move_clock(shift.by)
        :try_to(action) => if has_ended {
          expect is_over(action.by(cast.wes, lease))
        } else {
          expect fetch(cast.wes, lease).status() == 200
        }
        :fill_disk => set_disk_fault(:full, optional: true)
        :free_disk => set_disk_fault(:ok)
      }
    }

    expect upload(cast.wes, lease, book(2)).status() == if has_ended { 409 } else { 201 }
    wait(3m)
    expect show_job(cast.ann, cast.job()).text_at("status")
      == if has_ended { "queued" } else { "done" }
    expect balance(cast.ann) == if has_ended { (4, 6, 0) } else { (8, 0, 2) }
  })
}

test "however a lease was refused, it stays over, on a full disk or after a restart"
    with scenarios {
  (first, is_disk_full) = (each(LeaseUse.all), each(true, false))
  with_job(cast => {
    lease = take_lease(cast.wes)
    if is_disk_full { set_disk_fault(:full, optional: true) }
    move_clock(10m)
    expect is_over(first.by(cast.wes, lease))
    move_clock(-5m)
    if is_disk_full {
      set_disk_fault(:ok)
    } else {
      power_loss()
      start([])
    }

    for action in LeaseUse.all { expect is_over(action.by(cast.wes, lease)) }
  })
}

test "an upload that's being saved when its lease is refused can't publish" with scenarios {
  with_job(cast => {
    lease = take_lease(cast.wes)
    (uploaded, is_refused_first) = simulate(only: [], () => {
      tasks.all(
        () => upload(cast.wes, lease, book(2)),
        () => {
          move_clock(10m)
          status = fetch(cast.wes, lease).status()
          move_clock(-5m)
          status == 409 and show_job(cast.ann, cast.job()).text_at("status") != "done"
        },
      )
    })

    if is_refused_first { expect is_over(uploaded) }
    expect balance(cast.ann) == if uploaded.status() == 201 { (8, 0, 2) } else { (4, 6, 0) }
  })
}

test "after a restart, a lease has what the clock then leaves it, up to 10 minutes" with scenarios {
  (before_start, left) = each((0s, 6m), (-1h, 10m))
  with_job(cast => {
    lease = take_lease(cast.wes)
    wait(4m)
    kill()
    move_clock(before_start)
    start([])
    move_clock(-1h)
    wait(left - 5s)
    expect fetch(cast.wes, lease).status() == 200
    wait(5s)
    expect is_over(upload(cast.wes, lease, book(2)))
  })
}

test "a repeated key gets its first reply, though the lease was extended or has ended"
    with scenarios {
  with_cast(100, cast => {
    jobs = ["novel", "poems"].map(title => submit(cast.ann, title, book(10)).text_at("id"))
    keyed = with_key(cast.wes, "k")
    first = ask_for_job(keyed)
    lease = first.text_at("id")
    expect extend(cast.wes, lease).status() == 201
    for has_given_up in [false, true] {
      if has_given_up { expect give_up(cast.wes, lease).status() == 204 }
      again = ask_for_job(keyed)
      expect again.status() == 201 and again.body == first.body
    }

    expect is_over(upload(cast.wes, lease, book(8)))
    second = show_job(cast.ann, jobs[1])
    expect second.text_at("status") == "queued" and second.int_at("attempts") == 0
  })
}
