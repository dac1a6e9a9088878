// The rules on leases: who is given one, what may happen to its job meanwhile, and how it's
// recorded and timed.
part of state

fn check_lease_rules(before: State, after: State, edit tx: Tx) {
  State { jobs, grants, outputs, timers, .. } = after

  leases_are_sole = jobs.all_changes(before.jobs, (_, was, job) => is_leased_fairly(was, job, tx))
  kept_leases_are_sole =
    tx.keeps_rule("only a queued job is leased, to the caller, for a limited time", leases_are_sole)
  proved require kept_leases_are_sole

  extensions_are_fair = jobs.all_changes(before.jobs, (id, was, job) => {
    lease_of(was) is none or lease_of(job) is none or is_extended_fairly(before, after, id, tx)
  })

  kept_extensions_are_fair = tx.keeps_rule(
    "all that changes in a leased job is that its worker extends a live lease, once, to an hour",
    extensions_are_fair,
  )
  proved require kept_extensions_are_fair

  only_workers = jobs.all_changes(before.jobs, (_, _, job) => {
    job?.stage is not some(:leased(_)) or before.has_role(tx.user_id, :worker)
  })

  tx.guard_rule("only a worker takes a lease", only_workers)

  leases_last =
    jobs.all_changes(before.jobs, (id, was, _) => respects_lease(was, before.timers.get(id), tx))
  kept_leases_last =
    tx.keeps_rule("until a lease expires, only its worker changes the job", leases_last)
  proved require kept_leases_last

  revocations_end_leases = jobs.all_changes(before.jobs, (_, was, job) => {
    if has_revoked_lease(before, was) { return job?.stage is some(:queued(_) | :failed) }
    lease = lease_of(job) else return true
    lease_of(was) is not none
      or lease.revocations == (before.accounts.get(lease.worker)?.revocations else 0)
  })

  kept_revocations_end_leases = tx.keeps_rule(
    "a lease neither publishes nor is extended once its worker's token has been revoked",
    revocations_end_leases,
  )
  proved require kept_revocations_end_leases

  done_in_time = jobs.all_changes(before.jobs, (id, was, job) => {
    job?.stage is not some(:done(_))
      or job?.stage == was?.stage
      or (is_callers_live_lease(was, before.timers.get(id), tx) and outputs.has(id))
  })

  kept_done_in_time =
    tx.keeps_rule("a job is done only with an output, under the caller's live lease", done_in_time)
  proved require kept_done_in_time

  grants_follow_leases = jobs.all_changes(before.jobs, (id, was, job) => {
    some(:leased(lease)) = job?.stage else return true
    lease_of(was)?.id == some(lease.id)
      or (grants.get(lease.id)?.job_id == id and not before.grants.has(lease.id))
  })
    and grants.all_changes(before.grants, (lease_id, was, grant) => {
      was is none and grant is some(new) and is_grant_of(lease_id, new, jobs.get(new.job_id))
    })

  kept_grants_follow_leases =
    tx.keeps_rule("each lease has a new grant of its own, which is final", grants_follow_leases)
  proved require kept_grants_follow_leases

  timers_follow_leases = jobs.all_changes(before.jobs, (id, was, job) => {
    (lease_of(was) is none and lease_of(job) is none)
      or timers.has(id) == (lease_of(job) is not none)
  })
    and timers.all_changes(before.timers, (id, was, timer) => {
      job = jobs.get(id)
      is_timed_fairly(was, timer, lease_of(job), has_revoked_lease(before, job), tx)
        or is_extended_fairly(before, after, id, tx)
    })

  kept_timers_follow_leases = tx.keeps_rule(
    "a lease's timer runs until it expires, is never restarted, and moves only by an extension",
    timers_follow_leases,
  )
  proved require kept_timers_follow_leases
}

fn is_leased_fairly(before: Job?, after: Job?, tx: Tx) -> Bool {
  some(:leased(lease)) = after?.stage else return true
  if lease_of(before)?.id == some(lease.id) { return true }  // The rule on extensions judges it.
  before?.stage is some(:queued(_))
    and lease.worker == tx.user_id
    and lease.expires_at - tx.now == 10m
    and not lease.is_extended
}

// Whether all that happened to the job and its timer is that the caller's live lease went from 10
// minutes to 60.
fn is_extended_fairly(before: State, after: State, job_id: Str, tx: Tx) -> Bool {
  was = before.jobs.get(job_id) else return false
  lease = lease_of(was) else return false
  timer = before.timers.get(job_id) else return false
  longer = Lease { ..lease, expires_at: lease.expires_at + 50m, is_extended: true }
  later = Timer { expires_at: timer.expires_at + 50m, deadline: timer.deadline + 50m }
  is_callers_live_lease(was, timer, tx)
    and not lease.is_extended
    and after.jobs.get(job_id) == some(Job { ..was, stage: :leased(longer) })
    and after.timers.get(job_id) == some(later)
}

fn respects_lease(before: Job?, timer: Timer?, tx: Tx) -> Bool {
  some(:leased(lease)) = before?.stage else return true
  lease.worker == tx.user_id or (timer is some(known) and known.stopped_at is not none)
}

fn has_revoked_lease(state: State, job: Job?) -> Bool {
  lease = lease_of(job) else return false
  state.accounts.get(lease.worker) is some(account) and account.revocations > lease.revocations
}

fn is_callers_live_lease(before: Job?, timer: Timer?, tx: Tx) -> Bool {
  some(:leased(lease)) = before?.stage else return false
  is_running = timer is some(known) and known.stopped_at is none
  lease.worker == tx.user_id and tx.now < lease.expires_at and is_running
}

fn is_grant_of(lease_id: Str, grant: Grant, after: Job?) -> Bool {
  after?.stage is some(:leased(lease)) and lease.id == lease_id and lease.worker == grant.worker
}

// `lease` is the one that the timer's job has after the change.
fn is_timed_fairly(before: Timer?, after: Timer?, lease: Lease?, is_revoked: Bool, tx: Tx) -> Bool {
  timer = after else return lease is none
  was = before else return lease?.expires_at == some(timer.expires_at) and timer.stopped_at is none
  stopped_at = timer.stopped_at else return false
  has_expired = tx.now >= was.expires_at or stopped_at >= was.deadline or is_revoked
  was == Timer { ..timer, stopped_at: none } and (has_expired or lease?.worker == some(tx.user_id))
}

fn lease_of(job: Job?) -> Lease? {
  if job?.stage is some(:leased(lease)) { lease } else { none }
}
