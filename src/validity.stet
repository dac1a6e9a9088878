// What's true of all the stored rows together. The rules only look at the rows that a change edits.
// These proofs show what that adds up to: a new store is valid, `State.rules` ends by proving that
// every change keeps it so, and in a valid one no download reaches its panic. None of this runs.
part of state

spec fn State.is_valid(self) -> Bool {
  @has_right_documents()
    and @has_right_grants()
    and @has_right_attempts()
    and @has_right_waits()
    and @has_right_tries()
    and @has_right_disputes()
    and @has_right_bars()
    and @has_right_revocations()
}

// An unfinished or disputed job has its manuscript, and a done one its output. No other document is
// stored.
spec fn State.has_right_documents(self) -> Bool {
  every id: Text {
    match @jobs.row(id)?.stage {
      some(:queued(_) | :leased(_)) => @outputs.row(id) is none
        and @manuscripts.row(id)?.sha256 == @jobs.row(id)?.manuscript_sha256
      some(:done(delivery)) => @outputs.row(id)?.sha256 == some(delivery.output_sha256)
        and if @has_open_dispute(id) {
          @manuscripts.row(id)?.sha256 == @jobs.row(id)?.manuscript_sha256
        } else {
          @manuscripts.row(id) is none
        }
      some(:failed | :refunded) | none => @manuscripts.row(id) is none and @outputs.row(id) is none
    }
  }
}

spec fn State.has_open_dispute(self, job_id: Str) -> Bool {
  @jobs.row(job_id)?.dispute_id is some(id)
    and @disputes.row(id) is some(dispute)
    and dispute.ruling is none
}

// Every grant's job is stored, and a job's lease, output or barred worker has its grant.
spec fn State.has_right_grants(self) -> Bool {
  every id: Text {
    (if @grants.row(id) is some(grant) { @jobs.row(grant.job_id) is not none })
      and (if @jobs.row(id)?.stage is some(:leased(lease)) {
        @grants.row(lease.id) is some(grant) and grant.job_id == id and grant.worker == lease.worker
      })
      and (every worker: Text {
        if @is_barred(id, worker) { @has_tried(id, worker) }
      })
      and (if @jobs.row(id)?.stage is some(:done(delivery)) {
        @grants.row(delivery.lease_id)?.job_id == some(id)
      })
  }
}

// No job or redo is tried more than three times, and none has failed after fewer.
spec fn State.has_right_attempts(self) -> Bool {
  every id: Text {
    if @jobs.row(id) is some(job) {
      tries = job.attempts - (job.redo?.earlier_attempts else 0)
      match job.stage {
        :queued(_) => 0 <= tries < 3
        :leased(_) | :done(_) | :refunded => 1 <= tries <= 3
        :failed => tries == 3
      }
    }
  }
}

// A job is ready for its first attempt already, and for a retry within 30 seconds.
spec fn State.has_right_waits(self) -> Bool {
  every id: Text {
    if @jobs.row(id) is some(job) and job.stage is :queued(ready_at) {
      ready_at <= if job.attempts == 0 { @clock.time } else { @clock.time + 30s }
    }
  }
}

// A queued job's `tried_by` agrees with the grants, unless it's a retry that has none yet.
pub spec fn State.has_right_tries(self) -> Bool {
  every id: Text {
    if @jobs.row(id) is some(job) and job.stage is :queued(_) {
      (job.attempts > 0 or job.tried_by.is_empty())
        and if job.attempts == 0 or job.redo is not none or not job.tried_by.is_empty() {
          every worker: Text { @has_tried(id, worker) == job.tried_by.has(worker) }
        }
    }
  }
}

// A job's latest dispute is stored, and an open dispute is about its job's present output.
spec fn State.has_right_disputes(self) -> Bool {
  every id: Text {
    (if @jobs.row(id)?.dispute_id is some(latest) { @disputes.row(latest)?.job_id == some(id) })
      and if @disputes.row(id) is some(dispute) {
        @jobs.row(dispute.job_id) is some(job)
          and if dispute.ruling is none {
            job.dispute_id == some(id) and job.stage == :done(dispute.delivery)
          }
      }
  }
}

// However long ago an output was withdrawn, its job is refunded or bars the worker that made it. So
// that worker has no lease on it.
spec fn State.has_right_bars(self) -> Bool {
  every id: Text {
    if @disputes.row(id) is some(dispute) and dispute.ruling?.decision is some(:refund | :redo) {
      @grants.row(dispute.delivery.lease_id) is some(maker)
        and @jobs.row(dispute.job_id) is some(job)
        and (job.stage is :refunded or @is_barred(dispute.job_id, maker.worker))
        and if job.stage is :leased(lease) { lease.worker != maker.worker }
    }
  }
}

// No lease's count of revocations is ahead of its worker's, so the next one ends it.
spec fn State.has_right_revocations(self) -> Bool {
  every id: Text {
    if @jobs.row(id)?.stage is some(:leased(lease)) {
      lease.revocations <= (@accounts.row(lease.worker)?.revocations else 0)
    }
  }
}

pub proof fn new_state_is_valid() { claim State {}.is_valid() }

// Nothing calls this. It makes each lookup that would panic if a row or a document were missing.
pub fn lookups_find_their_rows(
  state: State,
  caller: Str,
  id: Str,
  now: Moment,
  real_time: MonotonicTime,
) {
  proved require state.is_valid()
  claim never panics

  _ = state.own_output(caller, id) catch _ {}
  _ = state.leased_manuscript(id, caller, now, real_time) catch _ {}
  _ = state.evidence(id) catch _ {}
  if state.jobs.get(id) is some(job) { _ = state.latest_dispute(job) }
}

// Nothing calls this either. Whatever the time is, a worker who asks isn't turned away while a job
// waits for its first attempt. Nor is it once a job that it hasn't tried has waited 30 seconds
// since the last tick, or once any job that doesn't bar it has been ready for an hour and every
// active worker with a token has tried that.
pub fn no_job_is_stranded(
  edit state: State,
  edit tx: Tx,
  id: Str,
  real_time: MonotonicTime,
) -> LeasedJob? {
  proved require state.is_valid()
  claim if (old state).jobs.row(id) is some(job) and job.stage is :queued(_) and job.attempts == 0 {
    result is not none
  }

  claim if (old state).ready_time(id) is not none
      and not (old state).has_tried(id, tx.user_id)
      and not (0s <= tx.now - (old state).clock.server_time < 30s) {
    result is not none
  }

  claim if (old state).ready_time(id) is some(time)
      and state.clock.time - time >= 1h
      and not (old state).is_barred(id, tx.user_id)
      and (every other: Text {
        if (old state).can_work(other) and (old state).is_active(other, state.clock.time) {
          (old state).has_tried(id, other)
        }
      }) {
    result is not none
  }

  state.lease_next(edit tx, real_time)
}

// Nor does anything call this. However often a new lease is extended, by whom and at whatever
// times, it isn't live an hour after it was given, by the clock or in real time.
pub fn no_lease_outlasts_an_hour(
  edit state: State,
  edit tx: Tx,
  given_at: MonotonicTime,
  requests: [(Tx, MonotonicTime)],
) -> LeasedJob? {
  claim if result is some(leased) {
    every now: Moment {
      every later: MonotonicTime {
        if state.is_live(leased.lease.id, tx.user_id, now, later) {
          now < tx.now + 1h and later < given_at + 1h
        }
      }
    }
  }

  leased = try state.lease_next(edit tx, given_at)
  for (request, real_time) in requests {
    invariant state.grants.row(leased.lease.id)?.job_id == some(leased.job_id)
    invariant state.jobs.row(leased.job_id)?.stage is some(:leased(lease))
      and state.timers.row(leased.job_id) is some(timer)
      and lease.expires_at <= tx.now + lease.length()
      and timer.deadline <= given_at + lease.length()

    _ = state.extend_lease(request, leased.lease.id, real_time) catch _ {}
  }

  leased
}
