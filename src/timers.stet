// Each lease has a timer, so that setting the clock back can't lengthen or revive it. A lease is
// over once its timer has stopped, and its expiry is saved after that. Timers are only in memory,
// since real time means nothing after a restart, and since stopping one has to work on a full disk.
part of state

// `deadline` and `stopped_at` are real time, as is every `real_time`.
pub data Timer { expires_at: Moment, deadline: MonotonicTime, stopped_at: MonotonicTime? = none }

pub data TimerIndexes {
  expires_at: store.Index<Moment>,
  deadline: store.Index<Int>,
  stopped: store.Due,
}

pub TimerIndexes is store.Indexes<Text, Timer> {
  fn add_keys(edit self, _job_id: Text, timer: Timer) {
    if timer.stopped_at is none {
      @expires_at.add(timer.expires_at)
      @deadline.add(as_key(timer.deadline))
    } else {
      @stopped.add(Moment.epoch())  // so that it's due whatever the clock says
    }
  }
}

fn as_key(time: MonotonicTime) -> Int { (time - MonotonicTime.distant_past()).micros() }

fn Timer.has_time_left(self, now: Moment, real_time: MonotonicTime) -> Bool {
  @stopped_at is none and now < @expires_at and real_time < @deadline
}

// Gives a lease from before a restart what the clock leaves it, up to its length.
pub fn State.resume_timer(edit self, job_id: Str, now: Moment, real_time: MonotonicTime) {
  claim if (old @timers).row(job_id) is none and @jobs.row(job_id)?.stage is some(:leased(lease)) {
    @timers.row(job_id) is some(timer)
      and timer.stopped_at is none
      and timer.deadline
        == real_time + min(lease.expires_at - now, if lease.is_extended { 1h } else { 10m })
  }

  some(:leased(lease)) = @jobs.get(job_id)?.stage else return
  if @timers.has(job_id) { return }
  deadline = real_time + min(lease.expires_at - now, lease.length())
  @timers.insert(job_id, Timer { expires_at: lease.expires_at, deadline })
}

fn State.extend_timer(edit self, job_id: Str) {
  var timer = @timers.get(job_id) else panic("a live lease has a timer")
  timer.expires_at += extra_time
  timer.deadline += extra_time
  @timers.put(job_id, timer)
}

// Returns the ids of some jobs whose timers should stop, or of none if there are none.
pub fn State.overdue_timers(self, now: Moment, real_time: MonotonicTime) -> List<Text> {
  @timers.all_by(it => it.expires_at).through(now).limit(1_000).keys()
    + @timers.all_by(it => it.deadline).through(as_key(real_time)).limit(1_000).keys()
}

pub fn State.stop_if_overdue(edit self, job_id: Str, now: Moment, real_time: MonotonicTime) {
  claim if (old @timers).row(job_id) is some(timer)
      and (now >= timer.expires_at or real_time >= timer.deadline) {
    @is_stopped(job_id)
  }

  timer = @timers.get(job_id) else return
  if not timer.has_time_left(now, real_time) { @stop_timer(job_id, timer, real_time) }
}

// Returns the ids of the jobs that still have one of this worker's revoked leases.
pub fn State.revoked_jobs_of(self, worker: Str, limit: Size) -> List<Text> {
  leased = @jobs.all_by(it => it.leased_to).under(worker)
  leased.before((worker, @revocations_of(worker))).limit(limit).keys()
}

// Returns the ids of the jobs whose leases are revoked, but whose timers still run.
pub fn State.revoked_timers(self) -> List<Text> {
  var found = List<Text>(), worker = ""
  while @jobs.all_by(it => it.leased_to).after(worker).limit(1).values().first()?.stage
      is some(:leased(lease)) {
    worker = lease.worker
    found += @revoked_jobs_of(worker, limit: @jobs.size())
  }

  found.filter(job_id => @timers.has(job_id) and not @is_stopped(job_id))
}

// A revoked lease is over already. Stopping its timer has its job retried or failed.
pub fn State.stop_if_revoked(edit self, job_id: Str, real_time: MonotonicTime) {
  claim if (old @timers).row(job_id) is not none and has_revoked_lease(self, @jobs.row(job_id)) {
    @is_stopped(job_id)
  }

  some(:leased(lease)) = @jobs.get(job_id)?.stage else return
  timer = @timers.get(job_id) else return
  if @is_revoked(lease) { @stop_timer(job_id, timer, real_time) }
}

// Ends the caller's lease for good, and returns its job's id if the lease is still on that job.
pub fn State.stop_lease(edit self, tx: Tx, lease_id: Str, real_time: MonotonicTime) -> Text? {
  claim if succeeds and result is some(job_id) { @is_stopped(job_id) }
  claim if succeeds {
    every now: Moment {
      every later: MonotonicTime { not @is_live(lease_id, tx.user_id, now, later) }
    }
  }

  (job_id, job) = @granted_job(lease_id, tx.user_id)
  :leased(lease) = job.stage else return none
  if lease.id != lease_id or lease.worker != tx.user_id { return none }
  timer = @timers.get(job_id) else fail error.new(503, "The lease's timer hasn't been resumed.")
  @stop_timer(job_id, timer, real_time)
  job_id
}

fn State.stop_timer(edit self, job_id: Str, timer: Timer, real_time: MonotonicTime) {
  if timer.stopped_at is none {
    @timers.put(job_id, Timer { ..timer, stopped_at: real_time })
  }
}

pub fn State.is_stopped(self, job_id: Str) -> Bool {
  @timers.get(job_id) is some(timer) and timer.stopped_at is not none
}
