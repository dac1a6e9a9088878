// Scenes in which a worker's token is revoked or replaced.
import tasks
import server/scenarios { power_loss, start, wait }
import ./cast { with_job, with_lease, with_leases }
import ./clients {
  User, ask_for_job, balance, book, dispute, extend, fetch, give_up, is_over, kill_and_restart,
  revoke, rule, show_job, submit, take_lease, upload, with_new_token,
}

fn expect_over(worker: User, lease: Str) {
  for reply in [
    fetch(worker, lease),
    extend(worker, lease),
    upload(worker, lease, book(8)),
    give_up(worker, lease),
  ] {
    expect is_over(reply)
  }
}

test "a revoked worker's jobs are offered again 30 seconds later" with scenarios {
  with_leases(["novel", "sequel"], cast => {
    expect extend(cast.wes, cast.lease()).status() == 201
    wait(5m)
    expect revoke(cast.wes).status() == 204
    wait(20s)
    expect ask_for_job(cast.will).status() == 204
    wait(40s)
    for job in cast.jobs {
      expect show_job(cast.ann, job).text_at("last_failure") == "The lease expired."
    }

    for _ in cast.jobs { expect ask_for_job(cast.will).int_at("attempt") == 2 }
    expect balance(cast.ann) == (80, 20, 0)
  })
}

test "neither a new token nor a restart brings a revoked worker's leases back" with scenarios {
  with_leases(["novel", "sequel"], cast => {
    expect extend(cast.wes, cast.lease()).status() == 201
    wait(5m)
    expect revoke(cast.wes).status() == 204
    wes = with_new_token(cast.wes)
    if each(false, true) { kill_and_restart() }

    for lease in cast.leases { expect_over(wes, lease.id) }
    expect balance(cast.ann) == (80, 20, 0)
  })
}

test "replacing a token ends no lease, and revoking it changes no finished job" with scenarios {
  with_lease(cast => {
    wes = with_new_token(cast.wes)
    wait(1m)
    expect upload(wes, cast.lease(), book(8)).status() == 201 and balance(cast.ann) == (92, 0, 8)

    done = show_job(cast.ann, cast.job()).body
    expect revoke(wes).status() == 204
    wait(1m)
    expect show_job(cast.ann, cast.job()).body == done and balance(cast.ann) == (92, 0, 8)
    expect upload(with_new_token(wes), cast.lease(), book(8)).status() == 200
  })
}

test "a job fails, at no cost, if the worker on its last attempt is revoked" with scenarios {
  with_lease(cast => {
    expect revoke(cast.will).status() == 204
    var lease = cast.lease()
    for _ in 0..2 {
      expect give_up(cast.wes, lease).status() == 204
      wait(31s)
      lease = take_lease(cast.wes)
    }

    expect revoke(cast.wes).status() == 204
    job = show_job(cast.ann, cast.job())
    expect job.text_at("status") == "failed" and job.int_at("attempts") == 3
    expect balance(cast.ann) == (100, 0, 0)
  })
}

test "revoking one worker leaves another's lease, and its own next one, live" with scenarios {
  with_lease(cast => {
    for title in ["poems", "essays"] { expect submit(cast.ann, title, book(10)).status() == 201 }
    wills = take_lease(cast.will)
    expect revoke(cast.wes).status() == 204
    wes = with_new_token(cast.wes)
    next = take_lease(wes)
    if each(false, true) { kill_and_restart() }

    wait(1m)
    expect upload(cast.will, wills, book(8)).status() == 201
    expect upload(wes, next, book(8)).status() == 201
  })
}

test "whatever fails, a token is revoked just when its leases end and their jobs are freed"
    with scenarios {
  with_lease(cast => {
    first = simulate(() => revoke(cast.wes))
    power_loss()
    start([])

    is_revoked = fetch(cast.wes, cast.lease()).status() == 401
    if first.end is :status(204) { expect is_revoked }
    wait(35s)
    expect ask_for_job(cast.will).status() == if is_revoked { 201 } else { 204 }
    expect upload(with_new_token(cast.wes), cast.lease(), book(8)).status()
      == if is_revoked { 409 } else { 201 }
  })
}

test "a request that races with a revocation leaves its worker no live lease" with scenarios {
  request = each("lease", "extension", "upload")
  with_lease(cast => {
    expect submit(cast.ann, "poems", book(10)).status() == 201
    (reply, revoked) = simulate(only: [], () => {
      tasks.all(
        () => match request {
          "lease" => ask_for_job(cast.wes)
          "extension" => extend(cast.wes, cast.lease())
          else => upload(cast.wes, cast.lease(), book(8))
        },
        () => revoke(cast.wes),
      )
    })

    expect revoked.status() == 204 and reply.status() is 201 | 401
    expect not cast.ann.client.get("/jobs").contains("leased")
    is_published = request == "upload" and reply.status() == 201
    expect balance(cast.ann) == if is_published { (82, 10, 8) } else { (80, 20, 0) }
  })
}

test "revoking a redo's worker twice uses one attempt, and it may try again with a new token"
    with scenarios {
  with_lease(cast => {
    expect upload(cast.wes, cast.lease(), book(8)).status() == 201
    expect rule(dispute(cast.ann, cast.job(), book(10)).text_at("id"), "redo").status() == 201
    _ = take_lease(cast.will)
    for _ in 0..2 { expect revoke(cast.will).status() == 204 }

    wait(1m)
    job = show_job(cast.ann, cast.job())
    expect job.text_at("status") == "queued" and job.int_at("attempts") == 2
    expect job.text_at("last_failure") == "The lease expired." and balance(cast.ann) == (92, 0, 8)
    expect ask_for_job(cast.wes).status() == 204

    will = with_new_token(cast.will)
    lease = ask_for_job(will)
    expect lease.int_at("attempt") == 3
    expect upload(will, lease.text_at("id"), book(6)).status() == 201
    expect balance(cast.ann) == (94, 0, 6)
  })
}

test "a worker whose token is revoked during an upload can't publish" with scenarios {
  with_job(cast => {
    lease = take_lease(cast.wes)
    slow = User { ..cast.wes, client: cast.wes.client.with_slow_body(10s) }
    (reply, _) = tasks.all(
      () => upload(slow, lease, book(2)),
      () => {
        wait(5s)
        revoke(cast.wes)
      },
    )

    expect reply.status() == 401 and balance(cast.ann) == (4, 6, 0)
  })
}
