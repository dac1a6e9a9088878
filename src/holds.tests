// Tests of the lines that queued jobs wait in. The first compares them with a plain model of holds.

type Small = Int where 0 <= it <= 3

type Turn = fail_one(Small) | pass_40s | pass_35m | revoke(Small) | forget | sort

test "looking at the first job of each line finds what looking at every job would" (
  turns: List<Turn>,
) {
  var state = with_backlog(6, 4), now = Moment.epoch() + 1s
  var tried = Set<(Text, Text)>(), with_tokens: List<Text> = ["w0", "w1", "w2", "w3"]
  var active_until = Map<Text, Moment>()
  for turn in [:fail_one(0), :fail_one(1), :fail_one(0), :fail_one(2)] + turns + turns {
    now += 1s
    match turn {
      :pass_40s => now += 40s
      :pass_35m => now += 35m
      :revoke(n) => {
        add_account(edit state, "w{n}", :worker)
        with_tokens.retain(worker => worker != "w{n}")
      }
      :forget => forget_tries(edit state)
      :sort => for id in state.unsorted_retries() { state.sort_into_line(id) }
      :fail_one(n) => {
        (worker, jobs) = ("w{n}", state.jobs.all().to_list())
        given = ask(edit state, worker, now)
        on_offer = jobs.filter_map(((id, job)) => {
          :queued(ready_at) = job.stage else return none
          is_held_back = tried.has((id, worker)) and with_tokens.any(other => {
            is_active = active_until.get(other) is some(until) and state.clock.time < until
            not tried.has((id, other)) and (is_active or state.clock.time < ready_at + 1h)
          })

          if ready_at <= state.clock.time and not is_held_back { (ready_at, id) } else { none }
        })

        expect given?.job_id == on_offer.sorted().first()?.1
        leased = given else continue
        tried.add((leased.job_id, worker))
        active_until[worker] = state.clock.time + 2h
        drop(edit state, leased, now + 1ms)
      }
    }
  }
}

test "a job can be redone until its workers' names wouldn't fit in an index's key" {
  var state = with_backlog(1, 1)
  workers = List.filled_by(500, i => i.hex(ids.size))
  for i, worker in workers {
    state.accounts.put(worker, Account { name: "{i}", role: :worker, token_hash: worker })
    spoil_all(edit state, worker, Moment.from_seconds(i))
  }

  later = Moment.epoch() + 2h
  expect state.jobs.all().to_list().all(((id, job)) => line_of(id, job).size < 32_000)
  for worker in workers { expect ask(edit state, worker, later) is none }
  expect ask(edit state, "w0", later)?.job.attempts == some(501)
}
