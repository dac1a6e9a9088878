// Scenes in which a retry is held back from a worker that has tried it.
import tasks
import server/scenarios { kill, move_clock, start, wait }
import ./cast { with_job, with_lease, with_server }
import ./clients {
  ask_for_job, balance, book, extend, finish_next_job, give_up, give_up_all, kill_and_restart,
  new_publisher, new_user, revoke, server_time, show_job, submit, take_lease, upload,
  with_new_token,
}

test "a retry waits for a worker that hasn't tried it, until every one has" with scenarios {
  with_job(cast => {
    expect give_up(cast.wes, take_lease(cast.wes)).status() == 204
    wait(31s)
    expect ask_for_job(cast.wes).status() == 204
    second = ask_for_job(cast.will)
    expect second.int_at("attempt") == 2
    expect give_up(cast.will, second.text_at("id")).status() == 204

    wait(29s)
    expect ask_for_job(cast.wes).status() == 204 and ask_for_job(cast.will).status() == 204
    wait(2s)
    expect ask_for_job(cast.wes).int_at("attempt") == 3
  })
}

test "a worker gets a later job in place of one that's held back from it" with scenarios {
  with_job(cast => {
    _ = take_lease(cast.wes)
    wait(10m)
    wait(1m)
    later = submit(cast.ann, "poems", book(1)).text_at("id")
    expect ask_for_job(cast.wes).text_at("job") == later
    expect ask_for_job(cast.will).text_at("job") == cast.job()
  })
}

test "a job waits for a worker that isn't active only until it has been ready for an hour"
    with scenarios {
  with_job(cast => {
    expect give_up(cast.wes, take_lease(cast.wes)).status() == 204
    wait(60m)
    expect ask_for_job(cast.wes).status() == 204
    wait(1m)
    expect ask_for_job(cast.wes).int_at("attempt") == 2
  })
}

test "a job isn't held back for a worker whose token was revoked" with scenarios {
  with_job(cast => {
    expect give_up(cast.wes, take_lease(cast.wes)).status() == 204
    wait(5m)
    expect ask_for_job(cast.wes).status() == 204
    expect revoke(cast.will).status() == 204
    expect ask_for_job(cast.wes).int_at("attempt") == 2
  })
}

test "a new worker puts a job on hold, even from one whose token is then replaced" with scenarios {
  with_lease(cast => {
    expect revoke(cast.will).status() == 204 and give_up(cast.wes, cast.lease()).status() == 204
    wait(1m)
    wyn = new_user("wyn", "worker")
    expect ask_for_job(cast.wes).status() == 204
    expect ask_for_job(with_new_token(cast.wes)).status() == 204
    retry = ask_for_job(wyn)
    expect retry.text_at("job") == cast.job() and retry.int_at("attempt") == 2
  })
}

test "when workers ask at the same time, a retry goes to the one that hasn't tried it"
    with scenarios {
  with_job(cast => {
    expect give_up(cast.wes, take_lease(cast.wes)).status() == 204
    wait(31s)
    workers = [cast.wes, cast.will, cast.wes]
    statuses = simulate(only: [], () => tasks.map_index(3, i => ask_for_job(workers[i]).status()))
    expect statuses == [204, 201, 204]
  })
}

test "a worker that gives everything up at once fails no job beside a slow, healthy one"
    with scenarios {
  with_job(cast => {
    bo = new_publisher("bo", 9)
    for i in 0..9 { expect submit(bo, "job{i}", book(1)).status() == 201 }

    for _ in 0..10 {
      healthy = take_lease(cast.will)
      for _ in 0..4 {
        loop {
          lease = ask_for_job(cast.wes)
          if lease.status() == 204 { break }
          expect give_up(cast.wes, lease.text_at("id")).status() == 204
        }

        wait(10s)
      }

      expect upload(cast.will, healthy, book(1)).status() == 201
    }

    expect balance(cast.ann) == (9, 0, 1) and balance(bo) == (0, 0, 9)
  })
}

test "a worker that gives everything up fails no job while a healthy one is busy with long books"
    with scenarios {
  set_time_limit(120s)
  with_server(() => {
    (ann, healthy, broken) =
      (new_publisher("ann", 100), new_user("wes", "worker"), new_user("will", "worker"))
    jobs = List.filled_by(10, i => submit(ann, "job{i}", book(10)).text_at("id"))

    var dropped = List<Text>()
    for _ in jobs {
      lease = take_lease(healthy)
      expect extend(healthy, lease).status() == 201
      for minute in 0..=40 {
        if minute == 40 { expect upload(healthy, lease, book(8)).status() == 201 }
        dropped += give_up_all(broken)
        expect dropped == jobs[1..]
        move_clock(1m)
      }
    }

    expect jobs.all(job => show_job(ann, job).text_at("status") == "done")
    expect balance(ann) == (20, 0, 80)
  })
}

test "a job is held back for two hours after another worker's lease, while that has a token"
    with scenarios {
  is_revoked = each(false, true)
  with_job(cast => {
    second = submit(cast.ann, "poems", book(1)).text_at("id")
    (noon, lease) = (server_time(), take_lease(cast.will))
    wait(1m)
    expect upload(cast.will, lease, book(1)).status() == 201
    wait(1m)
    expect give_up_all(cast.wes) == [second]
    wait(63m)
    expect ask_for_job(cast.wes).status() == 204

    if is_revoked {
      wait(5m)
      expect revoke(cast.will).status() == 204
    } else {
      wait(25m)
      kill_and_restart()
      wait(noon + 119m - server_time())
      expect ask_for_job(cast.wes).status() == 204
      wait(2m)
    }

    expect ask_for_job(cast.wes).int_at("attempt") == 2
  })
}

test "a worker is active for two hours from its lease, though it publishes or gets a new token"
    with scenarios {
  is_revoked = each(false, true)
  with_lease(cast => {
    second = submit(cast.ann, "poems", book(10)).text_at("id")
    expect extend(cast.wes, cast.lease()).status() == 201
    cast.wait_until(2m)
    expect give_up_all(cast.will) == [second]
    cast.wait_until(50m)
    expect upload(cast.wes, cast.lease(), book(8)).status() == 201
    if is_revoked {
      cast.wait_until(55m)
      expect revoke(cast.wes).status() == 204
      _ = with_new_token(cast.wes)
    }

    cast.wait_until(119m)
    expect ask_for_job(cast.will).status() == 204
    cast.wait_until(121m)
    retry = ask_for_job(cast.will)
    expect retry.text_at("job") == second and retry.int_at("attempt") == 2
    expect balance(cast.ann) == (82, 10, 8)
  })
}

test "setting the clock back neither lengthens a hold nor ends it" with scenarios {
  (after, step) = (each(1s, 30m), each(-20s, -10m, -48h))
  with_job(cast => {
    expect give_up(cast.wes, take_lease(cast.wes)).status() == 204
    wait(after)
    move_clock(step)
    wait(60m - after)
    expect ask_for_job(cast.wes).status() == 204
    wait(1m)
    expect ask_for_job(cast.wes).status() == 201
  })
}

test "a hold ends within an hour of a restart, though the clock was set back" with scenarios {
  with_job(cast => {
    expect give_up(cast.wes, take_lease(cast.wes)).status() == 204
    kill()
    move_clock(-48h)
    start([])
    wait(60m)
    expect ask_for_job(cast.wes).status() == 204
    wait(1m)
    expect ask_for_job(cast.wes).status() == 201
  })
}

test "setting the clock back neither lengthens a worker's two hours nor ends them" with scenarios {
  (after, step) = (each(1s, 90m), each(-20s, -10m, -48h))
  with_job(cast => {
    second = submit(cast.ann, "poems", book(1)).text_at("id")
    expect finish_next_job(cast.will) == cast.job() and give_up_all(cast.wes) == [second]
    wait(after)
    move_clock(step)
    wait(119m - after)
    expect ask_for_job(cast.wes).status() == 204
    wait(2m)
    expect ask_for_job(cast.wes).status() == 201
  })
}
