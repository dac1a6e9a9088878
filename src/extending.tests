// Scenes in which a worker extends its lease.
import tasks
import time
import server/scenarios { Reply, kill, move_clock, set_disk_fault, start, wait }
import ./cast { Cast, with_lease }
import ./clients {
  User, admin_user, ask_for_job, balance, book, dispute, expiry, extend, fetch, give_up, is_over,
  rule, server_time, show_job, submit, take_lease, upload, with_key,
}

fn Cast.extend(self) -> Reply { extend(@wes, @lease()) }

fn Cast.publish(self) -> Reply { upload(@wes, @lease(), book(8)) }

test "an extended lease keeps its job for an hour, and costs no attempt or credit" with scenarios {
  with_lease(cast => {
    cast.wait_until(9m)
    extended = cast.extend()
    expect extended.status() == 201
    expect extended.body
      == `{"id":"ID","job":"JOB","attempt":1,"estimated_pages":10,"expires_at":"TIME"}`
        .replace("ID", cast.lease())
        .replace("JOB", cast.job())
        .replace("TIME", time.format(cast.given_at() + 1h))

    cast.wait_until(30m)
    expect ask_for_job(cast.will).status() == 204
    job = show_job(cast.ann, cast.job())
    expect job.text_at("status") == "leased" and job.int_at("attempts") == 1
    expect balance(cast.ann) == (90, 10, 0) and fetch(cast.wes, cast.lease()).body == book(10)

    cast.wait_until(59m)
    expect cast.publish().status() == 201 and balance(cast.ann) == (92, 0, 8)
    expect is_over(cast.extend())
  })
}

test "asking again, at once or later, adds no time, and the next lease has 10 minutes"
    with scenarios {
  with_lease(cast => {
    cast.wait_until(1m)
    replies = simulate(only: [], () => tasks.map_index(2, _ => cast.extend()))
    expect replies.map(reply => reply.status()).sorted() == [200, 201]
    cast.wait_until(55m)
    again = cast.extend()
    expect again.status() == 200 and expiry(again) == cast.given_at() + 1h
    expect replies.all(reply => reply.body == again.body)

    cast.wait_until(60m)
    expect is_over(cast.publish()) and is_over(cast.extend())
    cast.wait_until(61m)
    next = ask_for_job(cast.will)
    expect next.int_at("attempt") == 2
    expect cast.given_at() + 71m <= expiry(next) <= server_time() + 10m
    cast.wait_until(71m + 1s)
    expect is_over(fetch(cast.will, next.text_at("id")))
  })
}

// This is short, so that many more orders are tried than above.
test "of several extensions at once, just one adds time" with scenarios {
  with_lease(cast => {
    replies = simulate(only: [], () => tasks.map_index(3, _ => cast.extend()))
    expect replies.map(reply => reply.status()).sorted() == [200, 200, 201]
    expect replies.all(reply => expiry(reply) == cast.given_at() + 1h)
  })
}

test "nobody but its worker extends a lease" with scenarios {
  with_lease(cast => {
    cast.wait_until(1m)
    expect extend(cast.will, cast.lease()).status() == 404
    expect extend(cast.ann, cast.lease()).status() == 403
    expect extend(admin_user(), cast.lease()).status() == 403
    expect extend(cast.wes, "made-up").status() == 404
    cast.wait_until(10m)
    expect is_over(cast.publish())
  })
}

test "a lease that was given up can't be extended, though the next one can" with scenarios {
  with_lease(cast => {
    if each(false, true) { expect cast.extend().status() == 201 }
    cast.wait_until(2m)
    expect give_up(cast.wes, cast.lease()).status() == 204 and is_over(cast.extend())
    cast.wait_until(3m)
    next = ask_for_job(cast.will)
    cast.wait_until(4m)
    expect is_over(cast.extend())
    extended = extend(cast.will, next.text_at("id"))
    expect extended.status() == 201 and extended.int_at("attempt") == 2
    expect expiry(extended) == expiry(next) + 50m
  })
}

test "an expired lease can't be extended, even if nobody has taken over" with scenarios {
  with_lease(cast => {
    match each("just now", "a while ago", "only in real time") {
      "just now" => move_clock(cast.given_at() + 10m - server_time())
      "a while ago" => cast.wait_until(15m)
      else => {
        move_clock(-2h)
        wait(10m)
      }
    }

    expect is_over(cast.extend())
    move_clock(cast.given_at() + 1m - server_time())
    expect is_over(cast.extend()) and is_over(cast.publish()) and balance(cast.ann) == (90, 10, 0)
  })
}

test "a job fails after three extended attempts, and its leases are then over" with scenarios {
  with_lease(cast => {
    var leases: List<(User, Text)> = [(cast.wes, cast.lease())]
    for attempt in 1..=3 {
      (worker, lease) = leases[attempt - 1]
      expect extend(worker, lease).int_at("attempt") == attempt
      wait(61m)
      wait(1m)
      if attempt < 3 { leases.push((cast.will, take_lease(cast.will))) }
    }

    expect show_job(cast.ann, cast.job()).text_at("status") == "failed"
    expect balance(cast.ann) == (100, 0, 0)
    for (worker, lease) in leases { expect is_over(extend(worker, lease)) }
  })
}

test "an extended lease ends after 60 real minutes, though the clock was set back" with scenarios {
  with_lease(cast => {
    cast.wait_until(5m)
    is_set_back_first = each(false, true)
    if is_set_back_first { move_clock(-2h) }
    expect expiry(cast.extend()) == cast.given_at() + 1h
    if not is_set_back_first { move_clock(-2h) }
    wait(54m)
    expect fetch(cast.wes, cast.lease()).status() == 200
    wait(1m)
    expect is_over(cast.publish())
  })
}

test "after a restart, an extended lease has what the clock then leaves it, up to an hour"
    with scenarios {
  (before_start, left) = each((0s, 40m), (-2h, 60m))
  with_lease(cast => {
    expect cast.extend().status() == 201
    cast.wait_until(20m)
    kill()
    move_clock(before_start)
    start([])
    move_clock(-2h)
    expect cast.extend().status() == 200
    wait(left - 5s)
    expect fetch(cast.wes, cast.lease()).status() == 200
    wait(5s)
    expect is_over(cast.publish())
  })
}

test "a redo's lease is extended like any other" with scenarios {
  with_lease(cast => {
    cast.wait_until(1m)
    expect cast.publish().status() == 201
    expect rule(dispute(cast.ann, cast.job(), book(10)).text_at("id"), "redo").status() == 201
    cast.wait_until(5m)
    redo = ask_for_job(cast.will)
    cast.wait_until(6m)
    extended = extend(cast.will, redo.text_at("id"))
    expect extended.status() == 201 and extended.int_at("attempt") == 2
    expect expiry(extended) == expiry(redo) + 50m and balance(cast.ann) == (92, 0, 8)

    cast.wait_until(45m)
    expect upload(cast.will, redo.text_at("id"), book(6)).status() == 201
    expect balance(cast.ann) == (94, 0, 6)
  })
}

test "a lease isn't ended by a request that comes while its extension is being saved"
    with scenarios {
  with_lease(cast => {
    is_upload = each(false, true)
    cast.wait_until(10m - 1s)
    set_disk_fault(:slow(3s))
    (extended, used) = tasks.all(
      () => cast.extend(),
      () => {
        wait(2s)
        if is_upload { cast.publish() } else { fetch(cast.wes, cast.lease()) }
      },
    )

    set_disk_fault(:ok)
    expect extended.status() == 201 and used.status() == if is_upload { 201 } else { 200 }
    cast.wait_until(30m)
    expect cast.publish().status() == if is_upload { 200 } else { 201 }
  })
}

test "an extension that can't be saved adds no time, and a repeat needs no room" with scenarios {
  with_lease(cast => {
    is_saved = each(false, true)
    if is_saved { expect cast.extend().status() == 201 }
    set_disk_fault(:full, optional: true)
    expect cast.extend().status() == if is_saved { 200 } else { 507 }
    set_disk_fault(:ok)
    move_clock(-2h)
    wait(10m)
    expect cast.publish().status() == if is_saved { 201 } else { 409 }
  })
}

test "an extension that races with giving up or publishing doesn't bring the lease back"
    with scenarios {
  is_upload = each(false, true)
  with_lease(cast => {
    (extended, ended) = simulate(only: [], () => {
      tasks.all(
        () => cast.extend(),
        () => if is_upload { cast.publish() } else { give_up(cast.wes, cast.lease()) },
      )
    })

    expect extended.status() == 201 or is_over(extended)
    expect ended.status() == if is_upload { 201 } else { 204 }
    expect is_over(fetch(cast.wes, cast.lease()))
    expect balance(cast.ann) == if is_upload { (92, 0, 8) } else { (90, 10, 0) }
  })
}

test "an extension that repeats its key isn't confirmed once another worker has the job"
    with scenarios {
  with_lease(cast => {
    keyed = with_key(cast.wes, "k")
    for status in [201, 200] { expect extend(keyed, cast.lease()).status() == status }
    expect give_up(cast.wes, cast.lease()).status() == 204
    wait(1m)
    expect ask_for_job(cast.will).status() == 201
    expect is_over(extend(keyed, cast.lease()))
  })
}

test "an extension ignores its key, even an odd one or one that another request used"
    with scenarios {
  with_lease(cast => {
    keyed = with_key(cast.wes, each("used", "", "é \"", "k".repeat(2_000)))
    expect submit(cast.ann, "poems", book(1)).status() == 201
    second = take_lease(with_key(cast.wes, "used"))
    for lease in [cast.lease(), second] {
      for status in [201, 200] { expect extend(keyed, lease).status() == status }
    }

    cast.wait_until(60m)
    expect is_over(extend(keyed, cast.lease()))
  })
}
