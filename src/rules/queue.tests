// Breaks each rule on the queue on purpose.

test "the queue's clock keeps pace with the server's, and never goes back" {
  rule = "the queue's clock keeps pace with the server's, and never goes back"
  now = Moment.epoch() + each(-1h, 0s, 1h)
  expect broken_rule(with_job(), tx_of("wes", now), state => state.tick(now)) == ""
  expect broken_rule(with_job(), tx_of("wes", now), state => state.tick(now + 1ms)) == rule
  expect broken_rule(with_job(), tx_of("wes", now), state => state.clock = QueueClock.new()) == rule
  expect broken_rule(with_job(), tx_of("wes", now), state => state.clock.tick(now, 2h)) == rule
  expect broken_rule(with_job(), tx_of("wes", now), state => state.last_tick.put(0, start)) == rule
}

test "a new job is ready at once, and a retry after 30 seconds" {
  rule = "a new job is ready at once, and a retry after 30 seconds"
  for offset in [-1us, 1us] {
    expect broken_rule(funded(), tx_of("ann"), state => {
      _ = submit(edit state, "ann", "a")
      queue_for(edit state, state.clock.time + offset)
    }) == rule

    expect broken_rule(with_lease(), tx_of("wes"), state => {
      requeue(edit state)
      queue_for(edit state, state.clock.time + 30s + offset)
    }) == rule
  }

  // A retry's wait would be cut short if it began at the clock's last tick.
  expect broken_rule(with_lease(), tx_of("wes"), state => {
    queue_for(edit state, state.clock.time + 30s)
    state.timers.clear()
  }) == rule

  // Nor can a job that's waiting be moved in the queue.
  expect broken_rule(with_job(), tx_of("ann"), state => requeue(edit state)) == rule
}

test "a worker gets a job again only once all have tried it, or after an hour all that are active" {
  rule =
    "a worker gets a job again only once all have tried it, or after an hour all that are active"
  var tried = with_job()
  drop(edit tried, ask(edit tried, "wes", Moment.epoch()) else panic("it's ready"), Moment.epoch())
  var awaited = copy tried
  issue_token(edit awaited, "will")
  var busy = copy awaited
  busy.activity.put("will", Activity { leased_at: busy.clock.time })

  for (before, worker, waited, broken) in [
    (copy tried, "wes", 30s, ""),
    (copy awaited, "will", 30s, ""),
    (copy awaited, "wes", 1h + 30s, ""),
    (copy awaited, "wes", 1h + 30s - 1ms, rule),
    (copy busy, "wes", 2h, ""),
    (copy busy, "wes", 2h - 1ms, rule),
  ] {
    now = Moment.epoch() + waited
    expect broken_rule(before, tx_of(worker, now), state => {
      add_account(edit state, "will", :worker)  // so that the code sees no reason to hold it back
      expect ask(edit state, worker, now) is not none
      if before.accounts.get("will")?.token_hash is not none { issue_token(edit state, "will") }
    }) == broken
  }
}

test "each lease makes its worker active from then on, and nothing else changes who is" {
  rule = "each lease makes its worker active from then on, and nothing else changes who is"
  expect broken_rule(with_job(), tx_of("wes"), state => {
    lease(edit state, "wes")
    match each("missing", "early", "another") {
      "missing" => state.activity.clear()
      "early" => state.activity.put("wes", Activity { leased_at: state.clock.time - 1us })
      else => state.activity.put("will", Activity { leased_at: state.clock.time })
    }
  }) == rule

  expect broken_rule(with_lease(), tx_of("wes"), state => state.activity.clear()) == rule
}
