// The changes that move a job through the queue. Each edits the job, its publisher's balance and
// its documents together.
part of state

// Returns the job that this same submission made earlier, if it's a repeat.
pub fn State.earlier_submission(
  self,
  publisher: Str,
  reference: Str,
  manuscript: Examined,
) -> (Text, Job)? {
  (id, job) = try @jobs.find(it => it.reference, (publisher, reference))
  if job.manuscript_sha256 != manuscript.sha256 {
    fail error.conflict("Another manuscript has that reference.", code: "reference_taken")
  }

  (id, job)
}

// Queues a job for the caller, and reserves its estimate.
pub fn State.submit(
  edit self,
  edit tx: Tx,
  reference: Str,
  manuscript: Examined,
  take file: File,
) -> (Text, Job) {
  require file.sha256 == manuscript.sha256

  balance = @balance_of(tx.user_id)
  reserved = balance.reserving(manuscript.estimate) else fail error.new(
    402,
    "The job needs {manuscript.estimate} credits, and {balance.available()} are available.",
    code: "not_enough_credits",
  )

  id = tx.new_id()
  job = Job {
    publisher: tx.user_id,
    reference,
    manuscript_sha256: manuscript.sha256,
    estimate: manuscript.estimate,
    submitted_at: tx.now,
    stage: :queued(tx.now),
  }

  @balances.put(tx.user_id, reserved)
  @jobs.insert(id, job)
  @manuscripts.insert(id, file)
  (id, job)
}

// Another publisher's job gets 404, as if it didn't exist.
pub fn State.own_job(self, publisher: Str, id: Str) -> Job {
  claim if succeeds { result.publisher == publisher }

  job = error.found(@jobs.get(id))
  if job.publisher != publisher { fail error.not_found() }
  job
}

// A job, and the lease that's live on it.
pub data Held { job_id: Text, job: Job, lease: Lease }

// Leases the job that has been ready longest to the caller. Returns none if no job is ready.
pub fn State.lease_next(edit self, edit tx: Tx) -> Held? {
  ready = @jobs.all_by(it => it.ready_at).through(tx.now).limit(1).keys()
  job_id = try ready.first()
  var job = @jobs.get(job_id) else panic("an indexed job is stored")
  if job.stage is not :queued(_) { panic("only queued jobs are in the index") }

  lease = Lease { id: tx.new_id(), worker: tx.user_id, expires_at: tx.now + lease_length }
  job.stage = :leased(lease)
  job.attempts += 1
  @jobs.put(job_id, job)
  @grants.insert(lease.id, Grant { job_id, worker: tx.user_id })
  Held { job_id, job, lease }
}

// Another worker's lease gets 404, as if it didn't exist. One that's over gets 409.
fn State.held(self, lease_id: Str, worker: Str, now: Moment) -> Held {
  grant = error.found(@grants.get(lease_id))
  if grant.worker != worker { fail error.not_found() }
  job = @jobs.get(grant.job_id) else panic("a job is never removed")
  lease = job.live_lease(lease_id, worker, now)
    else fail error.conflict("The lease has expired or ended.", code: "lease_over")
  Held { job_id: grant.job_id, job, lease }
}

pub fn State.leased_manuscript(self, lease_id: Str, worker: Str, now: Moment) -> File {
  @manuscripts.get(@held(lease_id, worker, now).job_id)
    else panic("an unfinished job has its manuscript")
}

// Ends the caller's lease, since they can't convert the manuscript.
pub fn State.give_up(edit self, tx: Tx, lease_id: Str, reason: Str) {
  held = @held(lease_id, tx.user_id, tx.now)
  @end_attempt(held.job_id, held.job, :reported(reason), tx.now)
}

// The step that runs when a job's lease is due to end. It may run late, so nothing relies on it to
// stop the worker.
pub fn expire_lease(edit state: State, edit tx: Tx, job_id: Str) {
  job = state.jobs.get(job_id) else panic("a job is never removed")
  if job.stage is :leased(lease) and tx.now >= lease.expires_at {
    state.end_attempt(job_id, job, :lease_expired, tx.now)
  }
}

fn State.end_attempt(edit self, job_id: Str, leased: Job, take setback: Setback, now: Moment) {
  job = leased.after_setback(setback, now)
  if job.stage is :failed { @settle(job_id, job, charge: 0) }
  @jobs.put(job_id, job)
}

// Ends a finished job's reservation, and deletes its manuscript.
fn State.settle(edit self, job_id: Str, job: Job, charge: Credits) {
  @balances.put(job.publisher, @balance_of(job.publisher).settling(job.estimate, charge))
  @manuscripts.remove(job_id)
}
