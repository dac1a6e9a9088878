// Runs the two steps by which a lease expires, which ending_leases.stet describes. A `stop_`
// function takes the first, a `save_` function the second, and an `expire_` function takes both.
import error
import tasks
import server/http { Request }
import server/jobs
import server/rules
import ./access { Worker }
import ./state { State, database, save_expiry }

// Call this before serving, since a lease can't be used until it has a timer. It fails if memory is
// full, so run it in the background too, where it's tried until it works.
pub fn resume_timers() {
  database.change(rules.no_caller(), (state, tx) => {
    tx.allow_when_full()
    state.resume_clock()
  })

  leased = database.state().jobs.all_by(it => it.lease_ends).keys()
  for batch in leased.chunks(1_000) {
    database.change(rules.no_caller(), (state, tx) => {
      tx.allow_when_full()
      for job_id in batch { state.resume_timer(job_id, tx.now, Clock.monotonic()) }
    })
  }
}

pub fn stop_overdue_timers() {
  loop {
    overdue = database.state().overdue_timers(Clock.now(), Clock.monotonic())
    if overdue.is_empty() {
      if tasks.sleep(1s) is not :woke { return }
    } else {
      database.change(rules.no_caller(), (state, tx) => {
        tx.allow_when_full()
        for job_id in overdue {
          state.stop_timer_if_overdue(job_id, tx.now, Clock.monotonic())
        }
      })
    }
  }
}

// How many revoked leases are expired together. They fit easily in a full disk's reserve.
const revoked_batch = 100

// Call this once the worker's token is revoked. It works on a full disk, but only for one batch.
pub fn expire_first_revoked_leases(worker: Str) {
  expire_revoked_leases(database.state().revoked_jobs_of(worker, limit: revoked_batch)) catch _ {}
}

// The other batches wait while the disk is full. Thousands of expiries would use up the store's
// reserve, which the next revocation needs.
pub fn expire_other_revoked_leases() {
  while tasks.sleep(1s) is :woke {
    job_ids = database.state().revoked_timers()
    for batch in job_ids.chunks(revoked_batch) {
      if not has_room() { break }
      expire_revoked_leases(batch) catch _ { break }
    }
  }
}

// The store only says that it's full by refusing a change, and a tick is the smallest harmless one.
fn has_room() -> Bool {
  database.change(rules.no_caller(), (state, tx) => state.tick(tx.now)) catch _ { return false }
  true
}

fn expire_revoked_leases(job_ids: [Text]) {
  database.change(rules.no_caller(), (state, tx) => {
    tx.allow_when_full()
    for job_id in job_ids { state.stop_timer_if_revoked(job_id, Clock.monotonic()) }
  })

  _ = tasks.map(job_ids, job_id => try_to_save_expiry(job_id))
}

// Every route that takes a lease works inside this. No worker is told that its lease is over until
// that's so for good, since the clock may be set back before `stop_overdue_timers` next looks.
pub fn using_lease<T>(worker: Worker, lease_id: Str, work: fn() -> T fails error.Error) -> T {
  work() catch refusal {
    if refusal.code == "lease_over" { expire_refused_lease(worker, lease_id) }
    fail refusal
  }
}

fn expire_refused_lease(worker: Worker, lease_id: Str) {
  job_id = database.change(worker.caller, (state, tx) => {
    tx.allow_when_full()
    state.stop_timer_on_refusal(tx, lease_id, Clock.monotonic())
  }) else return

  try_to_save_expiry(job_id)  // so that the lease stays over after a restart
}

// Reads something that takes a live lease. A read sees only what's on disk, so before it calls the
// lease over, it waits for any extension that was accepted in time and is still being saved.
pub fn read_under_lease<T: Copy + Owned>(
  request: Request,
  look: pure fn(State, Moment, MonotonicTime) -> T fails error.Error,
) -> T {
  (now, real_time) = (Clock.now(), Clock.monotonic())
  database.read(request, state => look(state, now, real_time)) catch refusal {
    if refusal.code != "lease_over" { fail refusal }
    database.change(rules.no_caller(), (_, _) => {})  // This returns once earlier ones are saved.
    database.read(request, state => look(state, now, real_time))
  }
}

pub fn save_expiries() {
  jobs.when_due(database, state => state.timers.times(it => it.stopped), save_expiry)
}

// If it can't be saved now, `save_expiries` keeps trying.
fn try_to_save_expiry(job_id: Str) {
  database.change(
    rules.no_caller(),
    (state, tx) => save_expiry(edit state, edit tx, job_id),
  ) catch _ {}
}
