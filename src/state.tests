// These tests break each rule in `State.rules` on purpose. The routes never do, so nothing else
// would notice if a rule were weakened or removed.

// The real time at which these tests do everything, unless they say otherwise.
pub const start = MonotonicTime.distant_past() + 1h

pub fn tx_of(user_id: Str, now: Moment = Moment.epoch()) -> Tx {
  saved_state.fake_tx(user_id, now, role: if user_id == "root" { admin_rank } else { 0 })
}

// Returns the name of the first rule that the edit breaks, or "" if it breaks none.
fn broken_rule(before: State, take by: Tx, make_edit: fn(edit State)) -> Text {
  var after = copy before, tx = by
  make_edit(edit after)
  saved_state.run_rules(before, after, edit tx)
  tx.broken_rule?.text() else ""
}

fn add_account(edit state: State, id: Str, role: Role) {
  state.accounts.put(id, Account { name: "name of {id}", role, token_hash: none })
}

fn pay(edit state: State, reference: Str) {
  _ = state.top_up(reference, TopUp { publisher: "ann", credits: 10 }) catch e { panic("{e}") }
}

// Ann is a publisher with 10 credits, and Wes and Will are workers.
fn funded() -> State {
  var state = State {}
  add_account(edit state, "ann", :publisher)
  for worker in ["wes", "will"] { add_account(edit state, worker, :worker) }
  pay(edit state, "first")
  state
}

fn document(pages: Int, words: Str = "page") -> (Examined, File) {
  text = "{words}\u{c}".repeat(pages)
  (documents.examine(text.bytes) catch e { panic("{e}") }, attachments.fake_file(text))
}

// Submits a job of 3 pages, and returns its id.
fn submit(edit state: State, publisher: Str, reference: Str) -> Text {
  (manuscript, file) = document(3)
  (state.submit(tx_of(publisher), reference, manuscript, file, ids.new_salt()) catch e {
    panic("{e}")
  }).0
}

test "only a publisher submits a job, and at their own expense" {
  expect broken_rule(funded(), tx_of("ann"), state => { _ = submit(edit state, "ann", "a") }) == ""
  expect broken_rule(funded(), tx_of("wes"), state => { _ = submit(edit state, "ann", "a") })
    == "only a publisher submits a job, and at their own expense"
}

// Ann has one job, which is queued.
fn with_job() -> State {
  var state = funded()
  _ = submit(edit state, "ann", "a")
  state
}

fn lease(edit state: State, worker: Str) {
  var tx = tx_of(worker)
  expect state.lease_next(edit tx, start) is not none
}

// Wes has had the lease on Ann's job since the epoch.
fn with_lease() -> State {
  var state = with_job()
  lease(edit state, "wes")
  state
}

fn State.job_id(self) -> Text { @jobs.all().keys()[0] }

fn State.lease_id(self) -> Text { @grants.all().keys()[0] }

fn edit_job(edit state: State, make_edit: fn(edit Job)) {
  expect state.jobs.update(state.job_id(), make_edit)
}

test "a job is never removed, and its terms never change" {
  rule = "a job is never removed, and its terms never change"
  expect broken_rule(
    with_job(),
    tx_of("ann"),
    state => edit_job(edit state, job => job.reference = "b"),
  ) == rule
  expect broken_rule(with_job(), tx_of("ann"), state => {
    state.jobs.remove(state.job_id())
    state.balances.put("ann", funded().balance_of("ann"))
  }) == rule
}

fn requeue(edit state: State, now: Moment = Moment.epoch()) {
  state.tick(now)
  queue_for(edit state, state.clock.time + 30s)
  state.timers.clear()
}

fn queue_for(edit state: State, ready_at: Moment) {
  edit_job(edit state, job => job.stage = :queued(ready_at))
}

fn edit_timer(edit state: State, make_edit: fn(edit Timer)) {
  expect state.timers.update(state.job_id(), make_edit)
}

fn with_stopped_timer() -> State {
  var state = with_lease()
  edit_timer(edit state, timer => timer.stopped_at = start)
  state
}

test "a failed job never changes" {
  var failed = with_job()
  edit_job(edit failed, job => job.stage = :failed)
  expect broken_rule(failed, tx_of("root"), state => edit_job(edit state, job => job.attempts = 9))
    == "only a dispute changes a finished job"
}

// Has Wes deliver 2 pages, in time.
fn deliver(edit state: State) {
  (output, file) = document(2)
  _ = state.deliver(tx_of("wes"), state.lease_id(), output, file, start) catch e { panic("{e}") }
}

fn with_output() -> State {
  var state = with_lease()
  deliver(edit state)
  state
}

test "an output is published under the caller's live lease, and only a ruling withdraws it" {
  other = attachments.fake_file("other")
  for before in [with_job(), with_lease(), with_output()] {
    expect broken_rule(before, tx_of("wes"), state => state.outputs.put(state.job_id(), other))
      == "an output is published under the caller's live lease, and only a ruling withdraws it"
  }
}

test "an output's size is limited by its job's estimate" {
  (size, broken) =
    each((160_000, ""), (160_001, "an output's size is limited by its job's estimate"))
  file = attachments.fake_file("a".repeat(size))
  expect broken_rule(with_lease(), tx_of("wes"), state => {
    deliver(edit state)
    state.outputs.put(state.job_id(), file)
    edit_job(edit state, job => if edit job.stage is :done(delivery) {
      delivery.output_sha256 = file.sha256
    })
  }) == broken
}

test "a done job can't be queued again" {
  expect broken_rule(with_output(), tx_of("wes"), state => {
    requeue(edit state)
    state.balances.put("ann", with_job().balance_of("ann"))
  }) == "only a dispute changes a finished job"
}

test "each lease is one attempt, and nothing else is" {
  rule = "each lease is one attempt, and nothing else is"
  for attempts in [0, 2] {
    expect broken_rule(with_job(), tx_of("wes"), state => {
      lease(edit state, "wes")
      edit_job(edit state, job => job.attempts = attempts)
    }) == rule

    expect broken_rule(with_lease(), tx_of("wes"), state => {
      requeue(edit state)
      edit_job(edit state, job => job.attempts = attempts)
    }) == rule
  }
}

// Wes has the lease on Ann's job, and it's that attempt.
fn on_attempt(attempts: Size) -> State {
  var state = with_lease()
  edit_job(edit state, job => job.attempts = attempts)
  state
}

fn fail_job(edit state: State) {
  edit_job(edit state, job => job.stage = :failed)
  state.balances.put("ann", funded().balance_of("ann"))
  state.manuscripts.remove(state.job_id())
  state.timers.clear()
}

test "a job fails just when its third attempt has no output" {
  rule = "a job fails just when its third attempt has no output"
  expect broken_rule(on_attempt(2), tx_of("wes"), state => requeue(edit state)) == ""
  expect broken_rule(on_attempt(2), tx_of("wes"), state => fail_job(edit state)) == rule
  expect broken_rule(on_attempt(3), tx_of("wes"), state => requeue(edit state)) == rule
  expect broken_rule(on_attempt(3), tx_of("wes"), state => fail_job(edit state)) == ""
  expect broken_rule(with_job(), tx_of("ann"), state => fail_job(edit state)) == rule
}

test "the queue's clock keeps pace with the server's, and never goes back" {
  rule = "the queue's clock keeps pace with the server's, and never goes back"
  now = Moment.epoch() + each(-1h, 0s, 1h)
  expect broken_rule(with_job(), tx_of("wes", now), state => state.tick(now)) == ""
  expect broken_rule(with_job(), tx_of("wes", now), state => state.tick(now + 1ms)) == rule
  expect broken_rule(with_job(), tx_of("wes", now), state => state.clock = QueueClock.new()) == rule
  expect broken_rule(with_job(), tx_of("wes", now), state => state.clock.tick(now, 2h)) == rule
  expect broken_rule(with_job(), tx_of("wes", now), state => state.last_tick.put(0, start)) == rule
}

test "a new job is ready at once, and a retry after 30 seconds" {
  rule = "a new job is ready at once, and a retry after 30 seconds"
  for offset in [-1us, 1us] {
    expect broken_rule(funded(), tx_of("ann"), state => {
      _ = submit(edit state, "ann", "a")
      queue_for(edit state, state.clock.time + offset)
    }) == rule

    expect broken_rule(with_lease(), tx_of("wes"), state => {
      requeue(edit state)
      queue_for(edit state, state.clock.time + 30s + offset)
    }) == rule
  }

  // A retry's wait would be cut short if it began at the clock's last tick.
  expect broken_rule(with_lease(), tx_of("wes"), state => {
    queue_for(edit state, state.clock.time + 30s)
    state.timers.clear()
  }) == rule

  // Nor can a job that's waiting be moved in the queue.
  expect broken_rule(with_job(), tx_of("ann"), state => requeue(edit state)) == rule
}

fn issue_token(edit state: State, worker: Str) {
  state.accounts.put(worker, Account {
    name: "name of {worker}",
    role: :worker,
    token_hash: worker,
  })
}

pub fn ask(edit state: State, worker: Str, now: Moment) -> LeasedJob? {
  var tx = tx_of(worker, now)
  state.lease_next(edit tx, start)
}

pub fn drop(edit state: State, leased: LeasedJob, now: Moment) {
  state.give_up(tx_of(leased.lease.worker, now), leased.lease.id, "broken", start) catch e {
    panic("{e}")
  }
}

fn revoke(edit state: State, worker: Str) {
  state.revoke_token(worker) catch e { panic("{e}") }
}

test "a worker gets a job again only once all have tried it, or after an hour all that are active" {
  rule =
    "a worker gets a job again only once all have tried it, or after an hour all that are active"
  var tried = with_job()
  drop(edit tried, ask(edit tried, "wes", Moment.epoch()) else panic("it's ready"), Moment.epoch())
  var awaited = copy tried
  issue_token(edit awaited, "will")
  var busy = copy awaited
  busy.activity.put("will", Activity { leased_at: busy.clock.time })

  for (before, worker, waited, broken) in [
    (copy tried, "wes", 30s, ""),
    (copy awaited, "will", 30s, ""),
    (copy awaited, "wes", 1h + 30s, ""),
    (copy awaited, "wes", 1h + 30s - 1ms, rule),
    (copy busy, "wes", 2h, ""),
    (copy busy, "wes", 2h - 1ms, rule),
  ] {
    now = Moment.epoch() + waited
    expect broken_rule(before, tx_of(worker, now), state => {
      add_account(edit state, "will", :worker)  // so that the code sees no reason to hold it back
      expect ask(edit state, worker, now) is not none
      if before.accounts.get("will")?.token_hash is not none { issue_token(edit state, "will") }
    }) == broken
  }
}

test "each lease makes its worker active from then on, and nothing else changes who is" {
  rule = "each lease makes its worker active from then on, and nothing else changes who is"
  expect broken_rule(with_job(), tx_of("wes"), state => {
    lease(edit state, "wes")
    match each("missing", "early", "another") {
      "missing" => state.activity.clear()
      "early" => state.activity.put("wes", Activity { leased_at: state.clock.time - 1us })
      else => state.activity.put("will", Activity { leased_at: state.clock.time })
    }
  }) == rule

  expect broken_rule(with_lease(), tx_of("wes"), state => state.activity.clear()) == rule
}

// Ann has that many jobs queued, and that many workers have tokens.
pub fn with_backlog(job_count: Size, worker_count: Size) -> State {
  var state = funded()
  _ = state.top_up("more", TopUp { publisher: "ann", credits: 99_999 }) catch e { panic("{e}") }
  for i in 0..job_count { _ = submit(edit state, "ann", "job{i}") }
  for i in 0..worker_count { issue_token(edit state, "w{i}") }
  state
}

// Makes each retry look like one from a release that didn't keep `tried_by`.
pub fn forget_tries(edit state: State) {
  for id in state.jobs.all().keys() { _ = state.jobs.update(id, job => job.tried_by = []) }
}

test "a manuscript is kept unchanged just while its job is unfinished or disputed" {
  rule = "a manuscript is kept unchanged just while its job is unfinished or disputed"
  (manuscript, other) = (document(3).1, attachments.fake_file("other"))
  for file in [none, some(other)] {
    expect broken_rule(funded(), tx_of("ann"), state => {
      _ = submit(edit state, "ann", "a")
      set_manuscript(edit state, file)
    }) == rule

    for before in [with_job(), with_lease()] {
      expect broken_rule(before, tx_of("ann"), state => set_manuscript(edit state, file)) == rule
    }
  }

  expect broken_rule(funded(), tx_of("ann"), state => state.manuscripts.put("a", other)) == rule
  expect broken_rule(with_output(), tx_of("ann"), state => set_manuscript(edit state, manuscript))
    == rule
  expect broken_rule(with_lease(), tx_of("wes"), state => {
    kept = state.manuscripts.get(state.job_id())
    deliver(edit state)
    set_manuscript(edit state, kept)
  }) == rule
}

fn set_manuscript(edit state: State, manuscript: File?) {
  match manuscript {
    some(file) => state.manuscripts.put(state.job_id(), file)
    none => state.manuscripts.remove(state.job_id())
  }
}

// Has Ann dispute her job's output.
fn complain(edit state: State) {
  (manuscript, file) = document(3)
  complaint = Complaint {
    job_id: state.job_id(),
    attempt: state.jobs.all().values()[0].attempts,
    reason: "junk",
    manuscript_sha256: manuscript.sha256,
  }

  _ = state.open_dispute(tx_of("ann"), complaint, file, ids.new_salt()) catch e { panic("{e}") }
}

fn with_dispute() -> State {
  var state = with_output()
  issue_token(edit state, "will")  // so that it can be redone
  complain(edit state)
  state
}

fn State.dispute_id(self) -> Text { @disputes.all().keys()[0] }

fn edit_dispute(edit state: State, make_edit: fn(edit Dispute)) {
  expect state.disputes.update(state.dispute_id(), make_edit)
}

test "only its publisher disputes a done job's output" {
  rule = "only its publisher disputes a done job's output"
  expect broken_rule(with_output(), tx_of("ann"), state => complain(edit state)) == ""
  expect broken_rule(with_output(), tx_of("root"), state => complain(edit state)) == rule
  expect broken_rule(with_output(), tx_of("ann"), state => {
    complain(edit state)
    edit_dispute(edit state, dispute => match each("attempt", "lease", "ruling") {
      "attempt" => dispute.attempt = 2
      "lease" => dispute.delivery.lease_id = "other"
      else => dispute.ruling = Ruling { decision: :refund, note: "mine" }
    })
  }) == rule
}

test "opening a dispute changes nothing else about its job, and needs the manuscript" {
  expect broken_rule(with_output(), tx_of("ann"), state => {
    complain(edit state)
    edit_job(edit state, job => job.last_setback = :lease_expired)
  }) == "only a dispute changes a finished job"

  rule = "a manuscript is kept unchanged just while its job is unfinished or disputed"
  for file in [none, some(attachments.fake_file("other"))] {
    expect broken_rule(with_dispute(), tx_of("ann"), state => set_manuscript(edit state, file))
      == rule
    expect broken_rule(with_output(), tx_of("ann"), state => {
      complain(edit state)
      set_manuscript(edit state, file)
    }) == rule
  }
}

fn decide(edit state: State, decision: Decision) {
  _ = state.rule_on(state.dispute_id(), Ruling { decision, note: "so" }, Moment.epoch()) catch e {
    panic("{e}")
  }
}

fn with_ruling(decision: Decision) -> State {
  var state = with_dispute()
  decide(edit state, decision)
  state
}

test "only an administrator rules on a dispute" {
  decision = each(Decision.all)
  expect broken_rule(with_dispute(), tx_of("root"), state => decide(edit state, decision)) == ""
  expect broken_rule(with_dispute(), tx_of("ann"), state => decide(edit state, decision))
    == "only an administrator rules on a dispute"
}

test "nothing but a new ruling against an output withdraws it" {
  for before in [with_output(), with_dispute(), with_ruling(:reject)] {
    (id, job) = before.jobs.all().to_list()[0]
    expect broken_rule(before, tx_of("root"), state => state.refund(id, job))
      == "only a dispute changes a finished job"
    expect broken_rule(before, tx_of("root"), state => state.outputs.remove(id))
      == "an output is published under the caller's live lease, and only a ruling withdraws it"
  }
}

test "a refunded job never changes" {
  expect broken_rule(with_ruling(:refund), tx_of("root"), state => {
    edit_job(edit state, job => job.stage = :failed)
  }) == "only a dispute changes a finished job"
}

test "a dispute gets one ruling, which is carried out" {
  rule = "a dispute gets one ruling, which is carried out"
  for before in [with_dispute(), with_ruling(:reject)] {
    expect broken_rule(before, tx_of("root"), state => state.disputes.clear()) == rule
    expect broken_rule(before, tx_of("root"), state => {
      edit_dispute(edit state, dispute => dispute.ruling = Ruling { decision: :refund, note: "so" })
    }) == rule
  }

  for ruling in [none, some(Ruling { decision: :reject, note: "other" })] {
    expect broken_rule(with_ruling(:reject), tx_of("root"), state => {
      edit_dispute(edit state, dispute => dispute.ruling = ruling)
    }) == rule
  }

  expect broken_rule(with_dispute(), tx_of("root"), state => {
    decide(edit state, :reject)
    edit_dispute(edit state, dispute => dispute.reason = "other")
  }) == rule
}

fn edit_redo(edit state: State, make_edit: fn(edit Redo)) {
  edit_job(edit state, job => if edit job.redo is some(redo) { make_edit(edit redo) })
}

test "only a ruling sets the terms of a redo, which count on and bar the output's worker" {
  term = each("barred", "attempts")
  for (before, broken) in [
    (with_dispute(), "a dispute gets one ruling, which is carried out"),
    (with_ruling(:redo), "only a ruling sets the terms of a redo"),
  ] {
    expect broken_rule(before, tx_of("root"), state => {
      decide(edit state, :redo)
      edit_redo(edit state, redo => if term == "barred" {
        redo.barred = []
      } else {
        redo.earlier_attempts = 0
      })
    }) == broken
  }
}

test "a worker never gets a job once its output for it was withdrawn" {
  rule = "a worker never gets a job once its output for it was withdrawn"
  (worker, broken) = each(("will", ""), ("wes", rule))
  now = Moment.epoch() + 2h
  expect broken_rule(with_ruling(:redo), tx_of(worker, now), state => {
    edit_redo(edit state, redo => redo.barred = [])  // so that the code sees no reason to refuse
    expect ask(edit state, worker, now) is not none
    edit_redo(edit state, redo => redo.barred = ["wes"])
  }) == broken
}

test "a withdrawn output is never published again for its job" {
  (pages, broken) = each((1, ""), (2, "a withdrawn output is never published again for its job"))
  var redoing = with_ruling(:redo)
  leased = ask(edit redoing, "will", Moment.epoch() + 1s) else panic("it's ready")
  expect broken_rule(redoing, tx_of("will"), state => {
    edit_dispute(edit state, dispute => dispute.job_id = "other")  // so that the code overlooks it
    (output, file) = document(pages)
    _ = state.deliver(tx_of("will"), leased.lease.id, output, file, start) catch e { panic("{e}") }
    edit_dispute(edit state, dispute => dispute.job_id = leased.job_id)
  }) == broken
}

// Has the worker publish an output for each job that it's offered, and has each of those redone.
pub fn spoil_all(edit state: State, worker: Str, now: Moment) {
  var tx = tx_of(worker, now)
  ((manuscript, manuscript_file), (output, output_file)) = (document(3), document(2, worker))
  while state.lease_next(edit tx, start) is some(leased) {
    complaint = Complaint {
      job_id: leased.job_id,
      attempt: leased.job.attempts,
      reason: "junk",
      manuscript_sha256: manuscript.sha256,
    }

    _ = state.deliver(tx, leased.lease.id, output, output_file, start)
    (id, _) = state.open_dispute(tx_of("ann"), complaint, manuscript_file, ids.new_salt())
    _ = state.rule_on(id, Ruling { decision: :redo, note: "so" }, now)
  }
}
