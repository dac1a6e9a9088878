// What's true of all the stored rows together. The rules only look at the rows that a change edits.
// These proofs show what that adds up to: a new store is valid, `State.rules` ends by proving that
// every change keeps it so, and in a valid one no download reaches its panic. None of this runs.
part of state

spec fn State.is_valid(self) -> Bool {
  @has_right_documents()
    and @has_right_grants()
    and @has_right_attempts()
    and @has_right_waits()
    and @has_right_tries()
}

// An unfinished job has its manuscript, and a done one its output. No other document is stored.
spec fn State.has_right_documents(self) -> Bool {
  every id: Text {
    match @jobs.row(id)?.stage {
      some(:queued(_) | :leased(_)) => @outputs.row(id) is none
        and @manuscripts.row(id)?.sha256 == @jobs.row(id)?.manuscript_sha256
      some(:done(delivery)) =>
        @manuscripts.row(id) is none and @outputs.row(id)?.sha256 == some(delivery.output_sha256)
      some(:failed | :refunded) | none => @manuscripts.row(id) is none and @outputs.row(id) is none
    }
  }
}

// Every grant's job is stored, and a job's lease can be found by its grant.
spec fn State.has_right_grants(self) -> Bool {
  every id: Text {
    (if @grants.row(id) is some(grant) { @jobs.row(grant.job_id) is not none })
      and (if @jobs.row(id)?.stage is some(:leased(lease)) {
        @grants.row(lease.id) is some(grant) and grant.job_id == id and grant.worker == lease.worker
      })
  }
}

// No job is tried more than three times, and none has failed after fewer.
spec fn State.has_right_attempts(self) -> Bool {
  every id: Text {
    if @jobs.row(id) is some(job) {
      match job.stage {
        :queued(_) => job.attempts < 3
        :leased(_) | :done(_) | :refunded => 1 <= job.attempts <= 3
        :failed => job.attempts == 3
      }
    }
  }
}

// A job is ready for its first attempt already, and for a retry within 30 seconds.
spec fn State.has_right_waits(self) -> Bool {
  every id: Text {
    if @jobs.row(id) is some(job) and job.stage is :queued(ready_at) {
      ready_at <= if job.attempts == 0 { @clock.time } else { @clock.time + 30s }
    }
  }
}

// A queued job's `tried_by` agrees with the grants, unless it's a retry that has none yet.
pub spec fn State.has_right_tries(self) -> Bool {
  every id: Text {
    if @jobs.row(id) is some(job) and job.stage is :queued(_) {
      (job.attempts > 0 or job.tried_by.is_empty())
        and if job.attempts == 0 or not job.tried_by.is_empty() {
          every worker: Text { @has_tried(id, worker) == job.tried_by.has(worker) }
        }
    }
  }
}

pub proof fn new_state_is_valid() { claim State {}.is_valid() }

// Nothing calls this. It makes each lookup that would panic if a row or a document were missing.
pub fn lookups_find_their_rows(
  state: State,
  caller: Str,
  id: Str,
  now: Moment,
  real_time: MonotonicTime,
) {
  proved require state.is_valid()
  claim never panics

  _ = state.own_output(caller, id)
  _ = state.leased_manuscript(id, caller, now, real_time)
}

// Nothing calls this either. Whatever the time is, a worker who asks isn't turned away while a job
// waits for its first attempt. Nor is it once a job that it hasn't tried has waited 30 seconds
// since the last tick, or any job has been ready for an hour.
pub fn no_job_is_stranded(
  edit state: State,
  edit tx: Tx,
  id: Str,
  real_time: MonotonicTime,
) -> Held? {
  proved require state.is_valid()
  claim if (old state).jobs.row(id) is some(job) and job.stage is :queued(_) and job.attempts == 0 {
    result is not none
  }

  claim if (old state).ready_time(id) is not none
      and not (old state).has_tried(id, tx.user_id)
      and not (0s <= tx.now - (old state).clock.server_time < 30s) {
    result is not none
  }

  claim if (old state).ready_time(id) is some(time) and state.clock.time - time >= 1h {
    result is not none
  }

  state.lease_next(edit tx, real_time)
}
