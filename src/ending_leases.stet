// How a lease ends with no output. It expires in two steps, which expiry.stet runs:
//
// 1. Its timer is stopped, for one of the three reasons below. That's only in memory, so it works
//    on a full disk, and from then on no setting of the clock can revive the lease.
// 2. Its expiry is saved, and its job is retried or failed.
//
// A worker that gives up skips the first step. A lease that publishes ends in `deliver` instead.
part of state

// Step 1, when a lease's time is up.

// Returns the ids of some jobs whose timers should stop, or of none if there are none.
pub fn State.overdue_timers(self, now: Moment, real_time: MonotonicTime) -> List<Text> {
  @timers.all_by(it => it.expires_at).through(now).limit(1_000).keys()
    + @timers.all_by(it => it.deadline).through(as_key(real_time)).limit(1_000).keys()
}

pub fn State.stop_timer_if_overdue(edit self, job_id: Str, now: Moment, real_time: MonotonicTime) {
  claim if (old @timers).row(job_id) is some(timer)
      and (now >= timer.expires_at or real_time >= timer.deadline) {
    @is_stopped(job_id)
  }

  timer = @timers.get(job_id) else return
  if not timer.has_time_left(now, real_time) { @stop_timer(job_id, timer, real_time) }
}

// Step 1, when a lease's worker has been revoked. `revoke_token` has already made the lease
// unusable, so these steps are only for its job's sake.

// Returns the ids of the jobs that still have one of this worker's revoked leases.
pub fn State.revoked_jobs_of(self, worker: Str, limit: Size) -> List<Text> {
  leased = @jobs.all_by(it => it.leased_to).under(worker)
  leased.before((worker, @revocations_of(worker))).limit(limit).keys()
}

// Returns the ids of the jobs whose leases are revoked, but whose timers still run.
pub fn State.revoked_timers(self) -> List<Text> {
  @workers_with_leases()
    .flat_map(worker => @revoked_jobs_of(worker, limit: @jobs.size()))
    .filter(job_id => @timers.has(job_id) and not @is_stopped(job_id))
}

// This runs every second, and one worker may have thousands of leases. So it reads just the first
// of each worker's, and skips the rest by asking the index for the next worker.
fn State.workers_with_leases(self) -> List<Text> {
  var workers = List<Text>(), previous = ""
  loop {
    next = @jobs.all_by(it => it.leased_to).after(previous).limit(1).values()
    some(:leased(lease)) = next.first()?.stage else return workers
    workers.push(lease.worker)
    previous = lease.worker
  }
}

pub fn State.stop_timer_if_revoked(edit self, job_id: Str, real_time: MonotonicTime) {
  claim if (old @timers).row(job_id) is not none and has_revoked_lease(self, @jobs.row(job_id)) {
    @is_stopped(job_id)
  }

  some(:leased(lease)) = @jobs.get(job_id)?.stage else return
  timer = @timers.get(job_id) else return
  if @is_revoked(lease) { @stop_timer(job_id, timer, real_time) }
}

// Step 1, when the caller is about to be told that their lease is over.

// Returns the job's id, if the lease is still on that job.
pub fn State.stop_timer_on_refusal(
  edit self,
  tx: Tx,
  lease_id: Str,
  real_time: MonotonicTime,
) -> Text? {
  claim if succeeds and result is some(job_id) { @is_stopped(job_id) }
  claim if succeeds {
    every now: Moment {
      every later: MonotonicTime { not @is_live(lease_id, tx.user_id, now, later) }
    }
  }

  (job_id, job) = @granted_job(lease_id, tx.user_id)
  :leased(lease) = job.stage else return none
  if lease.id != lease_id or lease.worker != tx.user_id { return none }
  timer = @timers.get(job_id) else fail error.new(503, "The lease's timer hasn't been resumed.")
  @stop_timer(job_id, timer, real_time)
  job_id
}

// Step 2.

// This may run late, so nothing relies on it to stop the worker.
pub fn save_expiry(edit state: State, edit tx: Tx, job_id: Str) {
  claim if (old state).jobs.row(job_id)?.stage is some(:leased(_))
      and (old state).is_stopped(job_id) {
    state.jobs.row(job_id)?.stage is some(:queued(_) | :failed)
  }

  job = state.jobs.get(job_id) else panic("a job is never removed")
  if job.stage is :leased(_) and state.is_stopped(job_id) {
    tx.allow_when_full()  // An expiry only outlasts a restart once it's saved.
    state.retry_or_fail(job_id, job, :lease_expired, tx.now)
  }
}

// Ends the caller's live lease, since they can't convert the manuscript.
pub fn State.give_up(edit self, tx: Tx, lease_id: Str, reason: Str, real_time: MonotonicTime) {
  claim succeeds == (old self).is_live(lease_id, tx.user_id, tx.now, real_time)
  claim if succeeds {
    @grants.row(lease_id) is some(grant)
      and @jobs.row(grant.job_id)?.stage is some(:queued(_) | :failed)
  }

  leased = @leased_job(lease_id, tx.user_id, tx.now, real_time)
  @retry_or_fail(leased.job_id, leased.job, :reported(reason), tx.now)
}

fn State.retry_or_fail(edit self, job_id: Str, leased: Job, take setback: Setback, now: Moment) {
  @tick(now)
  job = leased.after_setback(setback, @clock.time)
  if job.stage is :failed { @settle(job_id, job, charge: 0) }
  @jobs.put(job_id, Job { ..job, tried_by: @workers_of(job_id) })
  @timers.remove(job_id)
}
