// Breaks each rule on a job's life on purpose.

test "only a publisher submits a job, and at their own expense" {
  expect broken_rule(funded(), tx_of("ann"), state => { _ = submit(edit state, "ann", "a") }) == ""
  expect broken_rule(funded(), tx_of("wes"), state => { _ = submit(edit state, "ann", "a") })
    == "only a publisher submits a job, and at their own expense"
}

test "a job is never removed, and its terms never change" {
  rule = "a job is never removed, and its terms never change"
  expect broken_rule(
    with_job(),
    tx_of("ann"),
    state => edit_job(edit state, job => job.reference = "b"),
  ) == rule
  expect broken_rule(with_job(), tx_of("ann"), state => {
    state.jobs.remove(state.job_id())
    state.balances.put("ann", funded().balance_of("ann"))
  }) == rule
}

test "a failed job never changes" {
  var failed = with_job()
  edit_job(edit failed, job => job.stage = :failed)
  expect broken_rule(failed, tx_of("root"), state => edit_job(edit state, job => job.attempts = 9))
    == "only a dispute changes a finished job"
}

test "a refunded job never changes" {
  expect broken_rule(with_ruling(:refund), tx_of("root"), state => {
    edit_job(edit state, job => job.stage = :failed)
  }) == "only a dispute changes a finished job"
}

test "a done job can't be queued again" {
  expect broken_rule(with_output(), tx_of("wes"), state => {
    requeue(edit state)
    state.balances.put("ann", with_job().balance_of("ann"))
  }) == "only a dispute changes a finished job"
}

test "each lease is one attempt, and nothing else is" {
  rule = "each lease is one attempt, and nothing else is"
  for attempts in [0, 2] {
    expect broken_rule(with_job(), tx_of("wes"), state => {
      lease(edit state, "wes")
      edit_job(edit state, job => job.attempts = attempts)
    }) == rule

    expect broken_rule(with_lease(), tx_of("wes"), state => {
      requeue(edit state)
      edit_job(edit state, job => job.attempts = attempts)
    }) == rule
  }
}

// Wes has the lease on Ann's job, and it's that attempt.
fn on_attempt(attempts: Size) -> State {
  var state = with_lease()
  edit_job(edit state, job => job.attempts = attempts)
  state
}

fn fail_job(edit state: State) {
  edit_job(edit state, job => job.stage = :failed)
  state.balances.put("ann", funded().balance_of("ann"))
  state.manuscripts.remove(state.job_id())
  state.timers.clear()
}

test "a job fails just when its third attempt has no output" {
  rule = "a job fails just when its third attempt has no output"
  expect broken_rule(on_attempt(2), tx_of("wes"), state => requeue(edit state)) == ""
  expect broken_rule(on_attempt(2), tx_of("wes"), state => fail_job(edit state)) == rule
  expect broken_rule(on_attempt(3), tx_of("wes"), state => requeue(edit state)) == rule
  expect broken_rule(on_attempt(3), tx_of("wes"), state => fail_job(edit state)) == ""
  expect broken_rule(with_job(), tx_of("ann"), state => fail_job(edit state)) == rule
}
