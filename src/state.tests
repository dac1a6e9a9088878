// Helpers for the tests that work on a State directly, with no server. Those in rules/ break each
// rule on purpose. The routes never do, so nothing else would notice if one were weakened.

// The real time at which these tests do everything, unless they say otherwise.
pub const start = MonotonicTime.distant_past() + 1h

pub fn tx_of(user_id: Str, now: Moment = Moment.epoch()) -> Tx {
  saved_state.fake_tx(user_id, now, role: if user_id == "root" { admin_rank } else { 0 })
}

// Returns the name of the first rule that the edit breaks, or "" if it breaks none.
fn broken_rule(before: State, take by: Tx, make_edit: fn(edit State)) -> Text {
  var after = copy before, tx = by
  make_edit(edit after)
  saved_state.run_rules(before, after, edit tx)
  tx.broken_rule?.text() else ""
}

fn add_account(edit state: State, id: Str, role: Role) {
  state.accounts.put(id, Account { name: "name of {id}", role, token_hash: none })
}

fn pay(edit state: State, reference: Str) {
  _ = state.top_up(reference, TopUp { publisher: "ann", credits: 10 }) catch e { panic("{e}") }
}

// Ann is a publisher with 10 credits, and Wes and Will are workers.
fn funded() -> State {
  var state = State {}
  add_account(edit state, "ann", :publisher)
  for worker in ["wes", "will"] { add_account(edit state, worker, :worker) }
  pay(edit state, "first")
  state
}

fn document(pages: Int, words: Str = "page") -> (Examined, File) {
  text = "{words}\u{c}".repeat(pages)
  (documents.examine(text.bytes) catch e { panic("{e}") }, attachments.fake_file(text))
}

// Submits a job of 3 pages, and returns its id.
fn submit(edit state: State, publisher: Str, reference: Str) -> Text {
  (manuscript, file) = document(3)
  (state.submit(tx_of(publisher), reference, manuscript, file, ids.new_salt()) catch e {
    panic("{e}")
  }).0
}

// Ann has one job, which is queued.
fn with_job() -> State {
  var state = funded()
  _ = submit(edit state, "ann", "a")
  state
}

fn lease(edit state: State, worker: Str) {
  var tx = tx_of(worker)
  expect state.lease_next(edit tx, start) is not none
}

// Wes has had the lease on Ann's job since the epoch.
fn with_lease() -> State {
  var state = with_job()
  lease(edit state, "wes")
  state
}

fn State.job_id(self) -> Text { @jobs.all().keys()[0] }

fn State.lease_id(self) -> Text { @grants.all().keys()[0] }

fn edit_job(edit state: State, make_edit: fn(edit Job)) {
  expect state.jobs.update(state.job_id(), make_edit)
}

fn requeue(edit state: State, now: Moment = Moment.epoch()) {
  state.tick(now)
  queue_for(edit state, state.clock.time + 30s)
  state.timers.clear()
}

fn queue_for(edit state: State, ready_at: Moment) {
  edit_job(edit state, job => job.stage = :queued(ready_at))
}

fn edit_timer(edit state: State, make_edit: fn(edit Timer)) {
  expect state.timers.update(state.job_id(), make_edit)
}

fn with_stopped_timer() -> State {
  var state = with_lease()
  edit_timer(edit state, timer => timer.stopped_at = start)
  state
}

// Has Wes deliver 2 pages, in time.
fn deliver(edit state: State) {
  (output, file) = document(2)
  _ = state.deliver(tx_of("wes"), state.lease_id(), output, file, start) catch e { panic("{e}") }
}

fn with_output() -> State {
  var state = with_lease()
  deliver(edit state)
  state
}

fn issue_token(edit state: State, worker: Str) {
  state.accounts.put(worker, Account {
    name: "name of {worker}",
    role: :worker,
    token_hash: worker,
  })
}

pub fn ask(edit state: State, worker: Str, now: Moment) -> LeasedJob? {
  var tx = tx_of(worker, now)
  state.lease_next(edit tx, start)
}

pub fn drop(edit state: State, leased: LeasedJob, now: Moment) {
  state.give_up(tx_of(leased.lease.worker, now), leased.lease.id, "broken", start) catch e {
    panic("{e}")
  }
}

fn revoke(edit state: State, worker: Str) {
  state.revoke_token(worker) catch e { panic("{e}") }
}

// Ann has that many jobs queued, and that many workers have tokens.
pub fn with_backlog(job_count: Size, worker_count: Size) -> State {
  var state = funded()
  _ = state.top_up("more", TopUp { publisher: "ann", credits: 99_999 }) catch e { panic("{e}") }
  for i in 0..job_count { _ = submit(edit state, "ann", "job{i}") }
  for i in 0..worker_count { issue_token(edit state, "w{i}") }
  state
}

// Makes each retry look like one from a release that didn't keep `tried_by`.
pub fn forget_tries(edit state: State) {
  for id in state.jobs.all().keys() { _ = state.jobs.update(id, job => job.tried_by = []) }
}

fn set_manuscript(edit state: State, manuscript: File?) {
  match manuscript {
    some(file) => state.manuscripts.put(state.job_id(), file)
    none => state.manuscripts.remove(state.job_id())
  }
}

// Has Ann dispute her job's output.
fn complain(edit state: State) {
  (manuscript, file) = document(3)
  complaint = Complaint {
    job_id: state.job_id(),
    attempt: state.jobs.all().values()[0].attempts,
    reason: "junk",
    manuscript_sha256: manuscript.sha256,
  }

  _ = state.open_dispute(tx_of("ann"), complaint, file, ids.new_salt()) catch e { panic("{e}") }
}

fn with_dispute() -> State {
  var state = with_output()
  issue_token(edit state, "will")  // so that it can be redone
  complain(edit state)
  state
}

fn State.dispute_id(self) -> Text { @disputes.all().keys()[0] }

fn edit_dispute(edit state: State, make_edit: fn(edit Dispute)) {
  expect state.disputes.update(state.dispute_id(), make_edit)
}

fn decide(edit state: State, decision: Decision) {
  _ = state.rule_on(state.dispute_id(), Ruling { decision, note: "so" }, Moment.epoch()) catch e {
    panic("{e}")
  }
}

fn with_ruling(decision: Decision) -> State {
  var state = with_dispute()
  decide(edit state, decision)
  state
}

// Has the worker publish an output for each job that it's offered, and has each of those redone.
pub fn spoil_all(edit state: State, worker: Str, now: Moment) {
  var tx = tx_of(worker, now)
  ((manuscript, manuscript_file), (output, output_file)) = (document(3), document(2, worker))
  while state.lease_next(edit tx, start) is some(leased) {
    complaint = Complaint {
      job_id: leased.job_id,
      attempt: leased.job.attempts,
      reason: "junk",
      manuscript_sha256: manuscript.sha256,
    }

    _ = state.deliver(tx, leased.lease.id, output, output_file, start)
    (id, _) = state.open_dispute(tx_of("ann"), complaint, manuscript_file, ids.new_salt())
    _ = state.rule_on(id, Ruling { decision: :redo, note: "so" }, now)
  }
}
