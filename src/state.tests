// These tests break each rule in `State.rules` on purpose. The routes never do, so nothing else
// would notice if a rule were weakened or removed.

// The real time at which these tests do everything, unless they say otherwise.
pub const start = MonotonicTime.distant_past() + 1h

pub fn tx_of(user_id: Str, now: Moment = Moment.epoch()) -> Tx {
  saved_state.fake_tx(user_id, now, role: if user_id == "root" { admin_rank } else { 0 })
}

// Returns the name of the first rule that the edit breaks, or "" if it breaks none.
fn broken_rule(before: State, take by: Tx, make_edit: fn(edit State)) -> Text {
  var after = copy before, tx = by
  make_edit(edit after)
  saved_state.run_rules(before, after, edit tx)
  tx.broken_rule?.text() else ""
}

fn add_account(edit state: State, id: Str, role: Role) {
  state.accounts.put(id, Account { name: "name of {id}", role, token_hash: none })
}

test "only an administrator changes accounts" {
  expect broken_rule(State {}, tx_of("root"), state => add_account(edit state, "ann", :worker))
    == ""
  expect broken_rule(State {}, tx_of("ann"), state => add_account(edit state, "ann", :worker))
    == "only an administrator changes accounts"
}

fn pay(edit state: State, reference: Str) {
  _ = state.top_up(reference, TopUp { publisher: "ann", credits: 10 }) catch e { panic("{e}") }
}

// Ann is a publisher with 10 credits, and Wes and Will are workers.
fn funded() -> State {
  var state = State {}
  add_account(edit state, "ann", :publisher)
  for worker in ["wes", "will"] { add_account(edit state, worker, :worker) }
  pay(edit state, "first")
  state
}

test "only an administrator adds credits" {
  expect broken_rule(funded(), tx_of("root"), state => pay(edit state, "second")) == ""
  expect broken_rule(funded(), tx_of("ann"), state => pay(edit state, "second"))
    == "only an administrator adds credits"
}

test "a top-up is final" {
  expect broken_rule(funded(), tx_of("root"), state => state.top_ups.remove("first"))
    == "a top-up is final"
}

test "purchased credits are the sum of top-ups" {
  richer = funded().balance_of("ann").topped_up(1) else panic("it's far from the limit")
  expect broken_rule(funded(), tx_of("root"), state => state.balances.put("ann", richer))
    == "purchased credits are the sum of top-ups"
}

fn document(pages: Int, words: Str = "page") -> (Examined, File) {
  text = "{words}\u{c}".repeat(pages)
  (documents.examine(text.bytes) catch e { panic("{e}") }, attachments.fake_file(text))
}

// Submits a job of 3 pages, and returns its id.
fn submit(edit state: State, publisher: Str, reference: Str) -> Text {
  (manuscript, file) = document(3)
  (state.submit(tx_of(publisher), reference, manuscript, file, ids.new_salt()) catch e {
    panic("{e}")
  }).0
}

test "only a publisher submits a job, and at their own expense" {
  expect broken_rule(funded(), tx_of("ann"), state => { _ = submit(edit state, "ann", "a") }) == ""
  expect broken_rule(funded(), tx_of("wes"), state => { _ = submit(edit state, "ann", "a") })
    == "only a publisher submits a job, and at their own expense"
}

test "reserved credits are the sum of unfinished jobs' estimates" {
  reserved = funded().balance_of("ann").reserving(1) else panic("she has 10")
  expect broken_rule(funded(), tx_of("ann"), state => state.balances.put("ann", reserved))
    == "reserved credits are the sum of unfinished jobs' estimates"
}

// Ann has one job, which is queued.
fn with_job() -> State {
  var state = funded()
  _ = submit(edit state, "ann", "a")
  state
}

fn lease(edit state: State, worker: Str) {
  var tx = tx_of(worker)
  expect state.lease_next(edit tx, start) is not none
}

// Wes has had the lease on Ann's job since the epoch.
fn with_lease() -> State {
  var state = with_job()
  lease(edit state, "wes")
  state
}

fn State.job_id(self) -> Text { @jobs.all().keys()[0] }

fn State.lease_id(self) -> Text { @grants.all().keys()[0] }

fn edit_job(edit state: State, make_edit: fn(edit Job)) {
  expect state.jobs.update(state.job_id(), make_edit)
}

test "a job is never removed, and its terms never change" {
  rule = "a job is never removed, and its terms never change"
  expect broken_rule(
    with_job(),
    tx_of("ann"),
    state => edit_job(edit state, job => job.reference = "b"),
  ) == rule
  expect broken_rule(with_job(), tx_of("ann"), state => {
    state.jobs.remove(state.job_id())
    state.balances.put("ann", funded().balance_of("ann"))
  }) == rule
}

test "only a queued job is leased, to the caller, for a limited time" {
  rule = "only a queued job is leased, to the caller, for a limited time"
  expect broken_rule(with_job(), tx_of("wes"), state => lease(edit state, "wes")) == ""
  expect broken_rule(with_job(), tx_of("will"), state => lease(edit state, "wes")) == rule

  for (before, length) in [(with_lease(), 10m), (with_job(), 11m)] {
    stolen = Lease { id: "l", worker: "will", expires_at: Moment.epoch() + length }
    expect broken_rule(
      before,
      tx_of("will"),
      state => edit_job(edit state, job => job.stage = :leased(stolen)),
    ) == rule
  }

  expect broken_rule(with_job(), tx_of("wes"), state => {
    lease(edit state, "wes")
    edit_lease(edit state, new => new.is_extended = true)
  }) == rule
}

fn edit_lease(edit state: State, make_edit: fn(edit Lease)) {
  edit_job(edit state, job => if edit job.stage is :leased(terms) { make_edit(edit terms) })
}

// Extends the lease, without asking whether it may be.
fn lengthen(edit state: State) {
  edit_lease(edit state, terms => {
    terms.expires_at += 50m
    terms.is_extended = true
  })

  state.extend_timer(state.job_id())
}

const extension_rule =
  "all that changes in a leased job is that its worker extends a live lease, once, to an hour"

test "only its worker extends a lease, while it's live, and once" {
  var extended = with_lease()
  lengthen(edit extended)
  for (before, by, waited, broken) in [
    (with_lease(), "wes", 10m - 1ms, ""),
    (with_lease(), "wes", 10m, extension_rule),
    (with_lease(), "will", 0s, extension_rule),
    (with_stopped_timer(), "wes", 0s, extension_rule),
    (extended, "wes", 0s, extension_rule),
  ] {
    expect broken_rule(before, tx_of(by, Moment.epoch() + waited), state => {
      lengthen(edit state)
      edit_timer(edit state, timer => timer.stopped_at = none)
    }) == broken
  }
}

test "an extension adds just 50 minutes, by the clock and in real time" {
  expect broken_rule(with_lease(), tx_of("wes"), state => {
    lengthen(edit state)
    match each("clock", "real time", "mark", "attempt") {
      "clock" => edit_lease(edit state, terms => terms.expires_at += 1ms)
      "real time" => edit_timer(edit state, timer => timer.deadline += 1us)
      "mark" => edit_lease(edit state, terms => terms.is_extended = false)
      else => edit_job(edit state, job => job.attempts += 1)
    }
  }) == extension_rule
}

test "only a worker takes a lease" {
  expect broken_rule(with_job(), tx_of("ann"), state => lease(edit state, "ann"))
    == "only a worker takes a lease"
}

fn requeue(edit state: State, now: Moment = Moment.epoch()) {
  state.tick(now)
  queue_for(edit state, state.clock.time + 30s)
  state.timers.clear()
}

fn queue_for(edit state: State, ready_at: Moment) {
  edit_job(edit state, job => job.stage = :queued(ready_at))
}

fn edit_timer(edit state: State, make_edit: fn(edit Timer)) {
  expect state.timers.update(state.job_id(), make_edit)
}

fn with_stopped_timer() -> State {
  var state = with_lease()
  edit_timer(edit state, timer => timer.stopped_at = start)
  state
}

test "until a lease expires, only its worker changes the job" {
  ends = Moment.epoch() + 10m
  expect broken_rule(with_lease(), tx_of("wes"), state => requeue(edit state)) == ""
  expect broken_rule(with_stopped_timer(), tx_of("", ends), state => requeue(edit state, ends))
    == ""
  expect broken_rule(with_lease(), tx_of("will", ends - 1ms), state => requeue(edit state))
    == "until a lease expires, only its worker changes the job"
}

test "a failed job never changes" {
  var failed = with_job()
  edit_job(edit failed, job => job.stage = :failed)
  expect broken_rule(failed, tx_of("root"), state => edit_job(edit state, job => job.attempts = 9))
    == "only a dispute changes a finished job"
}

// Has Wes deliver 2 pages, in time.
fn deliver(edit state: State) {
  (output, file) = document(2)
  _ = state.deliver(tx_of("wes"), state.lease_id(), output, file, start) catch e { panic("{e}") }
}

fn with_output() -> State {
  var state = with_lease()
  deliver(edit state)
  state
}

test "a job is done only with an output, under the caller's live lease" {
  rule = "a job is done only with an output, under the caller's live lease"
  ends = Moment.epoch() + 10m
  expect broken_rule(with_lease(), tx_of("wes", ends - 1ms), state => deliver(edit state)) == ""
  expect broken_rule(with_lease(), tx_of("wes", ends), state => deliver(edit state)) == rule
  expect broken_rule(with_stopped_timer(), tx_of("wes"), state => {
    edit_timer(edit state, timer => timer.stopped_at = none)
    deliver(edit state)
  }) == rule

  expect broken_rule(with_lease(), tx_of("wes"), state => {
    deliver(edit state)
    state.outputs.remove(state.job_id())
  }) == rule
}

test "an output is published under the caller's live lease, and only a ruling withdraws it" {
  other = attachments.fake_file("other")
  for before in [with_job(), with_lease(), with_output()] {
    expect broken_rule(before, tx_of("wes"), state => state.outputs.put(state.job_id(), other))
      == "an output is published under the caller's live lease, and only a ruling withdraws it"
  }
}

test "an output's size is limited by its job's estimate" {
  (size, broken) =
    each((160_000, ""), (160_001, "an output's size is limited by its job's estimate"))
  file = attachments.fake_file("a".repeat(size))
  expect broken_rule(with_lease(), tx_of("wes"), state => {
    deliver(edit state)
    state.outputs.put(state.job_id(), file)
    edit_job(edit state, job => if edit job.stage is :done(delivery) {
      delivery.output_sha256 = file.sha256
    })
  }) == broken
}

test "a done job can't be queued again" {
  expect broken_rule(with_output(), tx_of("wes"), state => {
    requeue(edit state)
    state.balances.put("ann", with_job().balance_of("ann"))
  }) == "only a dispute changes a finished job"
}

test "a job is charged for its verified pages, up to its estimate" {
  expect broken_rule(with_lease(), tx_of("wes"), state => {
    deliver(edit state)
    edit_job(edit state, job => if edit job.stage is :done(delivery) { delivery.pages = 1 })
  }) == "a job is charged for its verified pages, up to its estimate"
}

test "spent credits are the sum of jobs' charges" {
  charged_twice =
    with_output().balance_of("ann").reserving(2)?.settling(2, 2) else panic("she has 8")
  expect broken_rule(with_output(), tx_of("wes"), state => state.balances.put("ann", charged_twice))
    == "spent credits are the sum of jobs' charges"
}

test "each lease is one attempt, and nothing else is" {
  rule = "each lease is one attempt, and nothing else is"
  for attempts in [0, 2] {
    expect broken_rule(with_job(), tx_of("wes"), state => {
      lease(edit state, "wes")
      edit_job(edit state, job => job.attempts = attempts)
    }) == rule

    expect broken_rule(with_lease(), tx_of("wes"), state => {
      requeue(edit state)
      edit_job(edit state, job => job.attempts = attempts)
    }) == rule
  }
}

// Wes has the lease on Ann's job, and it's that attempt.
fn on_attempt(attempts: Size) -> State {
  var state = with_lease()
  edit_job(edit state, job => job.attempts = attempts)
  state
}

fn fail_job(edit state: State) {
  edit_job(edit state, job => job.stage = :failed)
  state.balances.put("ann", funded().balance_of("ann"))
  state.manuscripts.remove(state.job_id())
  state.timers.clear()
}

test "a job fails just when its third attempt has no output" {
  rule = "a job fails just when its third attempt has no output"
  expect broken_rule(on_attempt(2), tx_of("wes"), state => requeue(edit state)) == ""
  expect broken_rule(on_attempt(2), tx_of("wes"), state => fail_job(edit state)) == rule
  expect broken_rule(on_attempt(3), tx_of("wes"), state => requeue(edit state)) == rule
  expect broken_rule(on_attempt(3), tx_of("wes"), state => fail_job(edit state)) == ""
  expect broken_rule(with_job(), tx_of("ann"), state => fail_job(edit state)) == rule
}

test "the queue's clock keeps pace with the server's, and never goes back" {
  rule = "the queue's clock keeps pace with the server's, and never goes back"
  now = Moment.epoch() + each(-1h, 0s, 1h)
  expect broken_rule(with_job(), tx_of("wes", now), state => state.tick(now)) == ""
  expect broken_rule(with_job(), tx_of("wes", now), state => state.tick(now + 1ms)) == rule
  expect broken_rule(with_job(), tx_of("wes", now), state => state.clock = QueueClock.new()) == rule
  expect broken_rule(with_job(), tx_of("wes", now), state => state.clock.tick(now, 2h)) == rule
  expect broken_rule(with_job(), tx_of("wes", now), state => state.last_tick.put(0, start)) == rule
}

test "a new job is ready at once, and a retry after 30 seconds" {
  rule = "a new job is ready at once, and a retry after 30 seconds"
  for offset in [-1us, 1us] {
    expect broken_rule(funded(), tx_of("ann"), state => {
      _ = submit(edit state, "ann", "a")
      queue_for(edit state, state.clock.time + offset)
    }) == rule

    expect broken_rule(with_lease(), tx_of("wes"), state => {
      requeue(edit state)
      queue_for(edit state, state.clock.time + 30s + offset)
    }) == rule
  }

  // A retry's wait would be cut short if it began at the clock's last tick.
  expect broken_rule(with_lease(), tx_of("wes"), state => {
    queue_for(edit state, state.clock.time + 30s)
    state.timers.clear()
  }) == rule

  // Nor can a job that's waiting be moved in the queue.
  expect broken_rule(with_job(), tx_of("ann"), state => requeue(edit state)) == rule
}

fn issue_token(edit state: State, worker: Str) {
  state.accounts.put(worker, Account {
    name: "name of {worker}",
    role: :worker,
    token_hash: worker,
  })
}

pub fn ask(edit state: State, worker: Str, now: Moment) -> LeasedJob? {
  var tx = tx_of(worker, now)
  state.lease_next(edit tx, start)
}

pub fn drop(edit state: State, leased: LeasedJob, now: Moment) {
  state.give_up(tx_of(leased.lease.worker, now), leased.lease.id, "broken", start) catch e {
    panic("{e}")
  }
}

fn revoke(edit state: State, worker: Str) {
  state.revoke_token(worker) catch e { panic("{e}") }
}

test "each revocation is counted, and nothing else is" {
  rule = "each revocation is counted, and nothing else is"
  var before = funded()
  issue_token(edit before, "wes")
  revoke(edit before, "will")
  expect broken_rule(before, tx_of("root"), state => revoke(edit state, "wes")) == ""
  expect broken_rule(
    before,
    tx_of("root"),
    state => match each("missed", "extra", "reset", "gone") {
      "missed" => add_account(edit state, "wes", :worker)
      "extra" => expect state.accounts.update("wes", account => account.revocations += 1)
      "reset" => issue_token(edit state, "will")
      else => state.accounts.remove("will")
    },
  ) == rule
}

const revocation_rule =
  "a lease neither publishes nor is extended once its worker's token has been revoked"

test "a revoked lease can only end with no output" {
  var revoked = with_lease()
  revoke(edit revoked, "wes")
  expect broken_rule(revoked, tx_of("wes"), state => requeue(edit state)) == ""
  expect broken_rule(revoked, tx_of("wes"), state => lengthen(edit state)) == revocation_rule
  expect broken_rule(revoked, tx_of("wes"), state => {
    edit_lease(edit state, terms => terms.revocations = 1)  // so that the code takes it for live
    deliver(edit state)
  }) == revocation_rule
}

test "a new lease can't be made to outlast the next revocation" {
  expect broken_rule(with_job(), tx_of("wes"), state => {
    lease(edit state, "wes")
    edit_lease(edit state, new => new.revocations += 1)
  }) == revocation_rule
}

test "a worker gets a job again only once all have tried it, or after an hour all that are active" {
  rule =
    "a worker gets a job again only once all have tried it, or after an hour all that are active"
  var tried = with_job()
  drop(edit tried, ask(edit tried, "wes", Moment.epoch()) else panic("it's ready"), Moment.epoch())
  var awaited = copy tried
  issue_token(edit awaited, "will")
  var busy = copy awaited
  busy.activity.put("will", Activity { leased_at: busy.clock.time })

  for (before, worker, waited, broken) in [
    (copy tried, "wes", 30s, ""),
    (copy awaited, "will", 30s, ""),
    (copy awaited, "wes", 1h + 30s, ""),
    (copy awaited, "wes", 1h + 30s - 1ms, rule),
    (copy busy, "wes", 2h, ""),
    (copy busy, "wes", 2h - 1ms, rule),
  ] {
    now = Moment.epoch() + waited
    expect broken_rule(before, tx_of(worker, now), state => {
      add_account(edit state, "will", :worker)  // so that the code sees no reason to hold it back
      expect ask(edit state, worker, now) is not none
      if before.accounts.get("will")?.token_hash is not none { issue_token(edit state, "will") }
    }) == broken
  }
}

test "each lease makes its worker active from then on, and nothing else changes who is" {
  rule = "each lease makes its worker active from then on, and nothing else changes who is"
  expect broken_rule(with_job(), tx_of("wes"), state => {
    lease(edit state, "wes")
    match each("missing", "early", "another") {
      "missing" => state.activity.clear()
      "early" => state.activity.put("wes", Activity { leased_at: state.clock.time - 1us })
      else => state.activity.put("will", Activity { leased_at: state.clock.time })
    }
  }) == rule

  expect broken_rule(with_lease(), tx_of("wes"), state => state.activity.clear()) == rule
}

// Ann has that many jobs queued, and that many workers have tokens.
pub fn with_backlog(job_count: Size, worker_count: Size) -> State {
  var state = funded()
  _ = state.top_up("more", TopUp { publisher: "ann", credits: 99_999 }) catch e { panic("{e}") }
  for i in 0..job_count { _ = submit(edit state, "ann", "job{i}") }
  for i in 0..worker_count { issue_token(edit state, "w{i}") }
  state
}

// Makes each retry look like one from a release that didn't keep `tried_by`.
pub fn forget_tries(edit state: State) {
  for id in state.jobs.all().keys() { _ = state.jobs.update(id, job => job.tried_by = []) }
}

test "a manuscript is kept unchanged just while its job is unfinished or disputed" {
  rule = "a manuscript is kept unchanged just while its job is unfinished or disputed"
  (manuscript, other) = (document(3).1, attachments.fake_file("other"))
  for file in [none, some(other)] {
    expect broken_rule(funded(), tx_of("ann"), state => {
      _ = submit(edit state, "ann", "a")
      set_manuscript(edit state, file)
    }) == rule

    for before in [with_job(), with_lease()] {
      expect broken_rule(before, tx_of("ann"), state => set_manuscript(edit state, file)) == rule
    }
  }

  expect broken_rule(funded(), tx_of("ann"), state => state.manuscripts.put("a", other)) == rule
  expect broken_rule(with_output(), tx_of("ann"), state => set_manuscript(edit state, manuscript))
    == rule
  expect broken_rule(with_lease(), tx_of("wes"), state => {
    kept = state.manuscripts.get(state.job_id())
    deliver(edit state)
    set_manuscript(edit state, kept)
  }) == rule
}

fn set_manuscript(edit state: State, manuscript: File?) {
  match manuscript {
    some(file) => state.manuscripts.put(state.job_id(), file)
    none => state.manuscripts.remove(state.job_id())
  }
}

fn grant_to(edit state: State, lease_id: Str, worker: Str) {
  state.grants.put(lease_id, Grant { job_id: state.job_id(), worker })
}

test "each lease has a new grant of its own, which is final" {
  rule = "each lease has a new grant of its own, which is final"
  expect broken_rule(with_job(), tx_of("wes"), state => {
    lease(edit state, "wes")
    state.grants.remove(state.lease_id())
  }) == rule

  expect broken_rule(with_job(), tx_of("wes"), state => {
    lease(edit state, "wes")
    grant_to(edit state, state.lease_id(), "will")
  }) == rule

  for before in [with_lease(), with_output()] {
    id = before.lease_id()
    expect broken_rule(before, tx_of("wes"), state => state.grants.remove(id)) == rule
    expect broken_rule(before, tx_of("wes"), state => grant_to(edit state, id, "will")) == rule
    expect broken_rule(before, tx_of("wes"), state => grant_to(edit state, "l", "wes")) == rule
  }

  // If a lease's id were used again, a stale upload could pass for the new attempt's.
  var retried = with_lease()
  requeue(edit retried)
  again = Lease { id: retried.lease_id(), worker: "wes", expires_at: Moment.epoch() + 10m }
  expect broken_rule(retried, tx_of("wes"), state => edit_job(edit state, job => {
    job.stage = :leased(again)
    job.attempts += 1
  })) == rule
}

test "a lease's timer runs until it expires, is never restarted, and moves only by an extension" {
  rule = "a lease's timer runs until it expires, is never restarted, and moves only by an extension"
  (epoch, ends) = (Moment.epoch(), Moment.epoch() + 10m)
  for (by, now, real_time, broken) in [
    ("wes", epoch, start, ""),
    ("", ends, start, ""),
    ("", epoch, start + 10m, ""),
    ("will", ends - 1ms, start + 10m - 1us, rule),
  ] {
    expect broken_rule(with_lease(), tx_of(by, now), state => {
      edit_timer(edit state, timer => timer.stopped_at = real_time)
    }) == broken
  }

  expect broken_rule(with_stopped_timer(), tx_of("wes"), state => {
    edit_timer(edit state, timer => timer.stopped_at = none)
  }) == rule

  expect broken_rule(with_lease(), tx_of("wes"), state => {
    edit_timer(edit state, timer => timer.deadline += 1us)
  }) == rule

  expect broken_rule(with_lease(), tx_of("wes"), state => state.extend_timer(state.job_id()))
    == rule
  expect broken_rule(with_stopped_timer(), tx_of("wes"), state => state.timers.clear()) == rule
  expect broken_rule(with_job(), tx_of("wes"), state => {
    lease(edit state, "wes")
    state.timers.clear()
  }) == rule
}

// Has Ann dispute her job's output.
fn complain(edit state: State) {
  (manuscript, file) = document(3)
  complaint = Complaint {
    job_id: state.job_id(),
    attempt: state.jobs.all().values()[0].attempts,
    reason: "junk",
    manuscript_sha256: manuscript.sha256,
  }

  _ = state.open_dispute(tx_of("ann"), complaint, file, ids.new_salt()) catch e { panic("{e}") }
}

fn with_dispute() -> State {
  var state = with_output()
  issue_token(edit state, "will")  // so that it can be redone
  complain(edit state)
  state
}

fn State.dispute_id(self) -> Text { @disputes.all().keys()[0] }

fn edit_dispute(edit state: State, make_edit: fn(edit Dispute)) {
  expect state.disputes.update(state.dispute_id(), make_edit)
}

test "only its publisher disputes a done job's output" {
  rule = "only its publisher disputes a done job's output"
  expect broken_rule(with_output(), tx_of("ann"), state => complain(edit state)) == ""
  expect broken_rule(with_output(), tx_of("root"), state => complain(edit state)) == rule
  expect broken_rule(with_output(), tx_of("ann"), state => {
    complain(edit state)
    edit_dispute(edit state, dispute => match each("attempt", "lease", "ruling") {
      "attempt" => dispute.attempt = 2
      "lease" => dispute.delivery.lease_id = "other"
      else => dispute.ruling = Ruling { decision: :refund, note: "mine" }
    })
  }) == rule
}

test "opening a dispute changes nothing else about its job, and needs the manuscript" {
  expect broken_rule(with_output(), tx_of("ann"), state => {
    complain(edit state)
    edit_job(edit state, job => job.last_setback = :lease_expired)
  }) == "only a dispute changes a finished job"

  rule = "a manuscript is kept unchanged just while its job is unfinished or disputed"
  for file in [none, some(attachments.fake_file("other"))] {
    expect broken_rule(with_dispute(), tx_of("ann"), state => set_manuscript(edit state, file))
      == rule
    expect broken_rule(with_output(), tx_of("ann"), state => {
      complain(edit state)
      set_manuscript(edit state, file)
    }) == rule
  }
}

fn decide(edit state: State, decision: Decision) {
  _ = state.rule_on(state.dispute_id(), Ruling { decision, note: "so" }, Moment.epoch()) catch e {
    panic("{e}")
  }
}

fn with_ruling(decision: Decision) -> State {
  var state = with_dispute()
  decide(edit state, decision)
  state
}

test "only an administrator rules on a dispute" {
  decision = each(Decision.all)
  expect broken_rule(with_dispute(), tx_of("root"), state => decide(edit state, decision)) == ""
  expect broken_rule(with_dispute(), tx_of("ann"), state => decide(edit state, decision))
    == "only an administrator rules on a dispute"
}

test "nothing but a new ruling against an output withdraws it" {
  for before in [with_output(), with_dispute(), with_ruling(:reject)] {
    (id, job) = before.jobs.all().to_list()[0]
    expect broken_rule(before, tx_of("root"), state => state.refund(id, job))
      == "only a dispute changes a finished job"
    expect broken_rule(before, tx_of("root"), state => state.outputs.remove(id))
      == "an output is published under the caller's live lease, and only a ruling withdraws it"
  }
}

test "a refunded job never changes" {
  expect broken_rule(with_ruling(:refund), tx_of("root"), state => {
    edit_job(edit state, job => job.stage = :failed)
  }) == "only a dispute changes a finished job"
}

test "a dispute gets one ruling, which is carried out" {
  rule = "a dispute gets one ruling, which is carried out"
  for before in [with_dispute(), with_ruling(:reject)] {
    expect broken_rule(before, tx_of("root"), state => state.disputes.clear()) == rule
    expect broken_rule(before, tx_of("root"), state => {
      edit_dispute(edit state, dispute => dispute.ruling = Ruling { decision: :refund, note: "so" })
    }) == rule
  }

  for ruling in [none, some(Ruling { decision: :reject, note: "other" })] {
    expect broken_rule(with_ruling(:reject), tx_of("root"), state => {
      edit_dispute(edit state, dispute => dispute.ruling = ruling)
    }) == rule
  }

  expect broken_rule(with_dispute(), tx_of("root"), state => {
    decide(edit state, :reject)
    edit_dispute(edit state, dispute => dispute.reason = "other")
  }) == rule
}

fn edit_redo(edit state: State, make_edit: fn(edit Redo)) {
  edit_job(edit state, job => if edit job.redo is some(redo) { make_edit(edit redo) })
}

test "only a ruling sets the terms of a redo, which count on and bar the output's worker" {
  term = each("barred", "attempts")
  for (before, broken) in [
    (with_dispute(), "a dispute gets one ruling, which is carried out"),
    (with_ruling(:redo), "only a ruling sets the terms of a redo"),
  ] {
    expect broken_rule(before, tx_of("root"), state => {
      decide(edit state, :redo)
      edit_redo(edit state, redo => if term == "barred" {
        redo.barred = []
      } else {
        redo.earlier_attempts = 0
      })
    }) == broken
  }
}

test "a worker never gets a job once its output for it was withdrawn" {
  rule = "a worker never gets a job once its output for it was withdrawn"
  (worker, broken) = each(("will", ""), ("wes", rule))
  now = Moment.epoch() + 2h
  expect broken_rule(with_ruling(:redo), tx_of(worker, now), state => {
    edit_redo(edit state, redo => redo.barred = [])  // so that the code sees no reason to refuse
    expect ask(edit state, worker, now) is not none
    edit_redo(edit state, redo => redo.barred = ["wes"])
  }) == broken
}

test "a job's charge never rises after its first output" {
  var redoing = with_ruling(:redo)
  leased = ask(edit redoing, "will", Moment.epoch() + 1s) else panic("it's ready")
  for (charged, broken) in [(2, ""), (3, "a job's charge never rises after its first output")] {
    expect broken_rule(redoing, tx_of("will"), state => {
      (output, file) = document(3)
      _ = state.deliver(tx_of("will"), leased.lease.id, output, file, start) catch e {
        panic("{e}")
      }

      edit_job(edit state, job => if edit job.stage is :done(delivery) {
        delivery.charged = charged
      })
    }) == broken
  }
}

test "a withdrawn output is never published again for its job" {
  (pages, broken) = each((1, ""), (2, "a withdrawn output is never published again for its job"))
  var redoing = with_ruling(:redo)
  leased = ask(edit redoing, "will", Moment.epoch() + 1s) else panic("it's ready")
  expect broken_rule(redoing, tx_of("will"), state => {
    edit_dispute(edit state, dispute => dispute.job_id = "other")  // so that the code overlooks it
    (output, file) = document(pages)
    _ = state.deliver(tx_of("will"), leased.lease.id, output, file, start) catch e { panic("{e}") }
    edit_dispute(edit state, dispute => dispute.job_id = leased.job_id)
  }) == broken
}

// Has the worker publish an output for each job that it's offered, and has each of those redone.
pub fn spoil_all(edit state: State, worker: Str, now: Moment) {
  var tx = tx_of(worker, now)
  ((manuscript, manuscript_file), (output, output_file)) = (document(3), document(2, worker))
  while state.lease_next(edit tx, start) is some(leased) {
    complaint = Complaint {
      job_id: leased.job_id,
      attempt: leased.job.attempts,
      reason: "junk",
      manuscript_sha256: manuscript.sha256,
    }

    _ = state.deliver(tx, leased.lease.id, output, output_file, start)
    (id, _) = state.open_dispute(tx_of("ann"), complaint, manuscript_file, ids.new_salt())
    _ = state.rule_on(id, Ruling { decision: :redo, note: "so" }, now)
  }
}
