// Scenes in which a lease expires, and stays over whatever the clock does.
import tasks
import server/scenarios { Reply, kill, move_clock, power_loss, set_disk_fault, start, wait }
import ./cast { with_job }
import ./clients {
  User, ask_for_job, balance, book, expiry, fetch, give_up, is_over, kill_and_restart, revoke,
  server_time, show_job, take_lease, upload,
}

test "a lease lasts 10 minutes, and can be used until just the time that it gives" with scenarios {
  (time_left, fetched, uploaded) = each((1s, 200, 201), (0s, 409, 409))
  with_job(cast => {
    asked_at = server_time()
    lease = ask_for_job(cast.wes)
    expires_at = expiry(lease)
    expect asked_at + 10m <= expires_at <= server_time() + 10m
    expect lease.int_at("estimated_pages") == 6

    move_clock(expires_at - time_left - server_time())
    expect fetch(cast.wes, lease.text_at("id")).status() == fetched
    expect upload(cast.wes, lease.text_at("id"), book(2)).status() == uploaded
  })
}

test "an expired lease's job is offered again 30 seconds later" with scenarios {
  with_job(cast => {
    _ = take_lease(cast.wes)
    wait(10m)
    wait(29s)
    expect ask_for_job(cast.will).status() == 204
    wait(2100ms)
    expect ask_for_job(cast.will).status() == 201
  })
}

test "a lease outlasts a restart, and its job is offered again once it expires" with scenarios {
  with_job(cast => {
    _ = take_lease(cast.wes)
    kill_and_restart()
    wait(9m)
    expect ask_for_job(cast.will).status() == 204
    wait(95s)
    expect show_job(cast.ann, cast.job()).text_at("last_failure") == "The lease expired."
    expect ask_for_job(cast.will).int_at("attempt") == 2
  })
}

test "an expired lease can't publish, whether or not the job has been taken over" with scenarios {
  with_job(cast => {
    stale = take_lease(cast.wes)
    move_clock(10m)
    expect show_job(cast.ann, cast.job()).text_at("status") == "leased"  // It's not swept up yet.
    expect is_over(upload(cast.wes, stale, book(2)))

    wait(1m)
    expect is_over(upload(cast.wes, stale, book(2)))
    successor = each(cast.wes, cast.will)
    if successor.id == cast.wes.id { expect revoke(cast.will).status() == 204 }
    lease = take_lease(successor)
    expect is_over(upload(cast.wes, stale, book(2)))
    expect upload(successor, lease, book(2)).status() == 201
    expect is_over(upload(cast.wes, stale, book(2)))
    expect balance(cast.ann) == (8, 0, 2)
  })
}

test "a lease that expires while its output is being saved can't publish" with scenarios {
  with_job(cast => {
    lease = take_lease(cast.wes)
    move_clock(599s)
    set_disk_fault(:slow(2s))
    expect is_over(upload(cast.wes, lease, book(2)))
    expect balance(cast.ann) == (4, 6, 0)
  })
}

test "setting the clock back doesn't revive an expired lease" with scenarios {
  with_job(cast => {
    lease = take_lease(cast.wes)
    wait(601s, jumps: 10)
    move_clock(-5m)
    expect is_over(upload(cast.wes, lease, book(2)))
  })
}

test "a lease ends after 10 real minutes, though the clock was set back" with scenarios {
  with_job(cast => {
    lease = take_lease(cast.wes)
    move_clock(-1h)
    wait(9m)
    expect fetch(cast.wes, lease).status() == 200
    wait(1m)
    if each(true, false) { expect is_over(upload(cast.wes, lease, book(2))) }

    expect balance(cast.ann) == (4, 6, 0)
    wait(1m)
    expect ask_for_job(cast.will).int_at("attempt") == 2
  })
}

test "a lease that was refused as over stays over when the clock is set back" with scenarios {
  with_job(cast => {
    lease = take_lease(cast.wes)
    move_clock(10m)
    expect is_over(upload(cast.wes, lease, book(2)))
    move_clock(-5m)
    expect is_over(upload(cast.wes, lease, book(2)))
    expect is_over(fetch(cast.wes, lease))
    expect is_over(give_up(cast.wes, lease))
  })
}

type LeaseUse = download | publish | report

fn LeaseUse.by(self, worker: User, lease: Str) -> Reply {
  match self {
    :download => fetch(worker, lease)
    :publish => upload(worker, lease, book(2))
    :report => give_up(worker, lease)
  }
}

table Shift    | by: Duration {
  back_an_hour | -1h
  back_5m      | -5m
  back_20s     | -20s
  ahead_5m     | 5m
  ahead_10m    | 10m
}

type LeaseStep = pass_3m | set_clock(Shift) | try_to(LeaseUse) | fill_disk | free_disk

// A scene's full disk saves nothing at all, so a lease that's over then is over only in memory.
test "a lease is live just until the clock or real time first ends it" (steps: List<LeaseStep>)
    with scenarios {
  set_time_limit(120s)
  with_job(cast => {
    given = ask_for_job(cast.wes)
    (lease, given_at) = (given.text_at("id"), Clock.monotonic())
    expires_at = expiry(given)

    // The server sees the clock when it's asked, or as time passes.
    var has_ended = false
    for step in steps + [:free_disk, :try_to(:download)] {
      if step is :pass_3m { wait(3m) }
      if step is :pass_3m | :try_to(_) {
        has_ended = has_ended or server_time() >= expires_at or Clock.monotonic() - given_at >= 10m
      }

      match step {
        :pass_3m => {}
        :set_clock(shift) => move_clock(shift.by)
        :try_to(action) => if has_ended {
          expect is_over(action.by(cast.wes, lease))
        } else {
          expect fetch(cast.wes, lease).status() == 200
        }
        :fill_disk => set_disk_fault(:full, optional: true)
        :free_disk => set_disk_fault(:ok)
      }
    }

    expect upload(cast.wes, lease, book(2)).status() == if has_ended { 409 } else { 201 }
    wait(3m)
    expect show_job(cast.ann, cast.job()).text_at("status")
      == if has_ended { "queued" } else { "done" }
    expect balance(cast.ann) == if has_ended { (4, 6, 0) } else { (8, 0, 2) }
  })
}

test "however a lease was refused, it stays over, on a full disk or after a restart"
    with scenarios {
  (first, is_disk_full) = (each(LeaseUse.all), each(true, false))
  with_job(cast => {
    lease = take_lease(cast.wes)
    if is_disk_full { set_disk_fault(:full, optional: true) }
    move_clock(10m)
    expect is_over(first.by(cast.wes, lease))
    move_clock(-5m)
    if is_disk_full {
      set_disk_fault(:ok)
    } else {
      power_loss()
      start([])
    }

    for action in LeaseUse.all { expect is_over(action.by(cast.wes, lease)) }
  })
}

test "an upload that's being saved when its lease is refused can't publish" with scenarios {
  with_job(cast => {
    lease = take_lease(cast.wes)
    (uploaded, is_refused_first) = simulate(only: [], () => {
      tasks.all(
        () => upload(cast.wes, lease, book(2)),
        () => {
          move_clock(10m)
          status = fetch(cast.wes, lease).status()
          move_clock(-5m)
          status == 409 and show_job(cast.ann, cast.job()).text_at("status") != "done"
        },
      )
    })

    if is_refused_first { expect is_over(uploaded) }
    expect balance(cast.ann) == if uploaded.status() == 201 { (8, 0, 2) } else { (4, 6, 0) }
  })
}

test "after a restart, a lease has what the clock then leaves it, up to 10 minutes" with scenarios {
  (before_start, left) = each((0s, 6m), (-1h, 10m))
  with_job(cast => {
    lease = take_lease(cast.wes)
    wait(4m)
    kill()
    move_clock(before_start)
    start([])
    move_clock(-1h)
    wait(left - 5s)
    expect fetch(cast.wes, lease).status() == 200
    wait(5s)
    expect is_over(upload(cast.wes, lease, book(2)))
  })
}
