// Breaks each rule on leases on purpose.

fn edit_lease(edit state: State, make_edit: fn(edit Lease)) {
  edit_job(edit state, job => if edit job.stage is :leased(terms) { make_edit(edit terms) })
}

test "only a queued job is leased, to the caller, for a limited time" {
  rule = "only a queued job is leased, to the caller, for a limited time"
  expect broken_rule(with_job(), tx_of("wes"), state => lease(edit state, "wes")) == ""
  expect broken_rule(with_job(), tx_of("will"), state => lease(edit state, "wes")) == rule

  for (before, length) in [(with_lease(), 10m), (with_job(), 11m)] {
    stolen = Lease { id: "l", worker: "will", expires_at: Moment.epoch() + length }
    expect broken_rule(
      before,
      tx_of("will"),
      state => edit_job(edit state, job => job.stage = :leased(stolen)),
    ) == rule
  }

  expect broken_rule(with_job(), tx_of("wes"), state => {
    lease(edit state, "wes")
    edit_lease(edit state, new => new.is_extended = true)
  }) == rule
}

// Extends the lease, without asking whether it may be.
fn lengthen(edit state: State) {
  edit_lease(edit state, terms => {
    terms.expires_at += 50m
    terms.is_extended = true
  })

  state.extend_timer(state.job_id())
}

const extension_rule =
  "all that changes in a leased job is that its worker extends a live lease, once, to an hour"

test "only its worker extends a lease, while it's live, and once" {
  var extended = with_lease()
  lengthen(edit extended)
  for (before, by, waited, broken) in [
    (with_lease(), "wes", 10m - 1ms, ""),
    (with_lease(), "wes", 10m, extension_rule),
    (with_lease(), "will", 0s, extension_rule),
    (with_stopped_timer(), "wes", 0s, extension_rule),
    (extended, "wes", 0s, extension_rule),
  ] {
    expect broken_rule(before, tx_of(by, Moment.epoch() + waited), state => {
      lengthen(edit state)
      edit_timer(edit state, timer => timer.stopped_at = none)
    }) == broken
  }
}

test "an extension adds just 50 minutes, by the clock and in real time" {
  expect broken_rule(with_lease(), tx_of("wes"), state => {
    lengthen(edit state)
    match each("clock", "real time", "mark", "attempt") {
      "clock" => edit_lease(edit state, terms => terms.expires_at += 1ms)
      "real time" => edit_timer(edit state, timer => timer.deadline += 1us)
      "mark" => edit_lease(edit state, terms => terms.is_extended = false)
      else => edit_job(edit state, job => job.attempts += 1)
    }
  }) == extension_rule
}

test "only a worker takes a lease" {
  expect broken_rule(with_job(), tx_of("ann"), state => lease(edit state, "ann"))
    == "only a worker takes a lease"
}

test "until a lease expires, only its worker changes the job" {
  ends = Moment.epoch() + 10m
  expect broken_rule(with_lease(), tx_of("wes"), state => requeue(edit state)) == ""
  expect broken_rule(with_stopped_timer(), tx_of("", ends), state => requeue(edit state, ends))
    == ""
  expect broken_rule(with_lease(), tx_of("will", ends - 1ms), state => requeue(edit state))
    == "until a lease expires, only its worker changes the job"
}

const revocation_rule =
  "a lease neither publishes nor is extended once its worker's token has been revoked"

test "a revoked lease can only end with no output" {
  var revoked = with_lease()
  revoke(edit revoked, "wes")
  expect broken_rule(revoked, tx_of("wes"), state => requeue(edit state)) == ""
  expect broken_rule(revoked, tx_of("wes"), state => lengthen(edit state)) == revocation_rule
  expect broken_rule(revoked, tx_of("wes"), state => {
    edit_lease(edit state, terms => terms.revocations = 1)  // so that the code takes it for live
    deliver(edit state)
  }) == revocation_rule
}

test "a new lease can't be made to outlast the next revocation" {
  expect broken_rule(with_job(), tx_of("wes"), state => {
    lease(edit state, "wes")
    edit_lease(edit state, new => new.revocations += 1)
  }) == revocation_rule
}

test "a job is done only with an output, under the caller's live lease" {
  rule = "a job is done only with an output, under the caller's live lease"
  ends = Moment.epoch() + 10m
  expect broken_rule(with_lease(), tx_of("wes", ends - 1ms), state => deliver(edit state)) == ""
  expect broken_rule(with_lease(), tx_of("wes", ends), state => deliver(edit state)) == rule
  expect broken_rule(with_stopped_timer(), tx_of("wes"), state => {
    edit_timer(edit state, timer => timer.stopped_at = none)
    deliver(edit state)
  }) == rule

  expect broken_rule(with_lease(), tx_of("wes"), state => {
    deliver(edit state)
    state.outputs.remove(state.job_id())
  }) == rule
}

fn grant_to(edit state: State, lease_id: Str, worker: Str) {
  state.grants.put(lease_id, Grant { job_id: state.job_id(), worker })
}

test "each lease has a new grant of its own, which is final" {
  rule = "each lease has a new grant of its own, which is final"
  expect broken_rule(with_job(), tx_of("wes"), state => {
    lease(edit state, "wes")
    state.grants.remove(state.lease_id())
  }) == rule

  expect broken_rule(with_job(), tx_of("wes"), state => {
    lease(edit state, "wes")
    grant_to(edit state, state.lease_id(), "will")
  }) == rule

  for before in [with_lease(), with_output()] {
    id = before.lease_id()
    expect broken_rule(before, tx_of("wes"), state => state.grants.remove(id)) == rule
    expect broken_rule(before, tx_of("wes"), state => grant_to(edit state, id, "will")) == rule
    expect broken_rule(before, tx_of("wes"), state => grant_to(edit state, "l", "wes")) == rule
  }

  // If a lease's id were used again, a stale upload could pass for the new attempt's.
  var retried = with_lease()
  requeue(edit retried)
  again = Lease { id: retried.lease_id(), worker: "wes", expires_at: Moment.epoch() + 10m }
  expect broken_rule(retried, tx_of("wes"), state => edit_job(edit state, job => {
    job.stage = :leased(again)
    job.attempts += 1
  })) == rule
}

test "a lease's timer runs until it expires, is never restarted, and moves only by an extension" {
  rule = "a lease's timer runs until it expires, is never restarted, and moves only by an extension"
  (epoch, ends) = (Moment.epoch(), Moment.epoch() + 10m)
  for (by, now, real_time, broken) in [
    ("wes", epoch, start, ""),
    ("", ends, start, ""),
    ("", epoch, start + 10m, ""),
    ("will", ends - 1ms, start + 10m - 1us, rule),
  ] {
    expect broken_rule(with_lease(), tx_of(by, now), state => {
      edit_timer(edit state, timer => timer.stopped_at = real_time)
    }) == broken
  }

  expect broken_rule(with_stopped_timer(), tx_of("wes"), state => {
    edit_timer(edit state, timer => timer.stopped_at = none)
  }) == rule

  expect broken_rule(with_lease(), tx_of("wes"), state => {
    edit_timer(edit state, timer => timer.deadline += 1us)
  }) == rule

  expect broken_rule(with_lease(), tx_of("wes"), state => state.extend_timer(state.job_id()))
    == rule
  expect broken_rule(with_stopped_timer(), tx_of("wes"), state => state.timers.clear()) == rule
  expect broken_rule(with_job(), tx_of("wes"), state => {
    lease(edit state, "wes")
    state.timers.clear()
  }) == rule
}
