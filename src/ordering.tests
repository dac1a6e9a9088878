// Scenes about the order in which jobs are leased.
import server/scenarios { becomes_true, move_clock, wait }
import ./cast { with_job }
import ./clients {
  admin, ask_for_job, book, finish_next_job, give_up, kill_and_restart, new_publisher, show_job,
  submit, take_lease,
}

test "jobs are leased oldest first, and only to workers" with scenarios {
  with_job(cast => {
    later = submit(cast.ann, "poems", book(1)).text_at("id")
    expect ask_for_job(cast.ann).status() == 403 and admin().post("/leases", "").status() == 403

    first = ask_for_job(cast.wes)
    expect first.status() == 201
      and first.text_at("job") == cast.job()
      and first.int_at("attempt") == 1
    expect show_job(cast.ann, cast.job()).text_at("status") == "leased"
    expect ask_for_job(cast.wes).text_at("job") == later
    expect ask_for_job(cast.will).status() == 204
  })
}

test "a retried job goes behind those that were ready before it, and ahead of the rest"
    with scenarios {
  with_job(cast => {
    expect give_up(cast.wes, take_lease(cast.wes)).status() == 204
    wait(20s)
    earlier = submit(cast.ann, "poems", book(1)).text_at("id")
    wait(20s)
    later = submit(cast.ann, "essays", book(1)).text_at("id")

    for job in [earlier, cast.job(), later] { expect ask_for_job(cast.will).text_at("job") == job }
  })
}

test "a job that was queued before the clock was set back is still the next one" with scenarios {
  with_job(cast => {
    move_clock(-1h)
    expect ask_for_job(cast.wes).text_at("job") == cast.job()
  })
}

// The store's time stands still through a step back of under a minute, and follows a longer one.
table ClockStep | by: Duration {
  little_back   | -20s
  far_back      | -48h
  little_ahead  | 20s
  far_ahead     | 48h
}

type QueueStep = from_bo | from_cy | work | set_clock(ClockStep) | restart

test "jobs are leased in the order that they came, whatever the clock does" (steps: List<QueueStep>)
    with scenarios {
  set_time_limit(120s)
  with_job(cast => {
    (cy, bo) = (new_publisher("cy", 9_999), new_publisher("bo", 9_999))
    var waiting: List<Text> = [cast.job()]
    for i, step in steps {
      match step {
        :from_cy => waiting.push(submit(cy, "job{i}", book(1)).text_at("id"))
        :from_bo => waiting.push(submit(bo, "job{i}", book(1)).text_at("id"))
        :work => if waiting.is_empty() {
          expect ask_for_job(cast.wes).status() == 204
        } else {
          expect finish_next_job(cast.wes) == waiting.remove(0)
        }
        :set_clock(change) => move_clock(change.by)
        :restart => { kill_and_restart() }
      }
    }

    for job in waiting { expect finish_next_job(cast.wes) == job }
  })
}

// The wait's 30 seconds are longer by as much as the store's time stands still.
test "a retry is offered within a minute, whatever the clock does" with scenarios {
  with_job(cast => {
    expect give_up(cast.wes, take_lease(cast.wes)).status() == 204
    move_clock(each(ClockStep.all).by)
    expect becomes_true(1m, () => ask_for_job(cast.will).status() == 201)
  })
}
