// The changes that move a job through the queue. Each edits the job, its publisher's balance and
// its documents together.
part of state

// Returns the job that this same submission made earlier, if it's a repeat.
pub fn State.earlier_submission(
  self,
  publisher: Str,
  reference: Str,
  manuscript: Examined,
) -> (Text, Job)? {
  (id, job) = try @jobs.find(it => it.reference, (publisher, reference))
  if job.manuscript_sha256 != manuscript.sha256 {
    fail error.conflict("Another manuscript has that reference.", code: "reference_taken")
  }

  (id, job)
}

// Queues a job for the caller, and reserves its estimate.
pub fn State.submit(
  edit self,
  edit tx: Tx,
  reference: Str,
  manuscript: Examined,
  take file: File,
) -> (Text, Job) {
  require file.sha256 == manuscript.sha256

  balance = @balance_of(tx.user_id)
  reserved = balance.reserving(manuscript.estimate) else fail error.new(
    402,
    "The job needs {manuscript.estimate} credits, and {balance.available()} are available.",
    code: "not_enough_credits",
  )

  id = tx.new_id()
  job = Job {
    publisher: tx.user_id,
    reference,
    manuscript_sha256: manuscript.sha256,
    estimate: manuscript.estimate,
    submitted_at: tx.now,
    stage: :queued(tx.now),
  }

  @balances.put(tx.user_id, reserved)
  @jobs.insert(id, job)
  @manuscripts.insert(id, file)
  (id, job)
}

// Another publisher's job gets 404, as if it didn't exist.
pub fn State.own_job(self, publisher: Str, id: Str) -> Job {
  claim if succeeds { result.publisher == publisher }

  job = error.found(@jobs.get(id))
  if job.publisher != publisher { fail error.not_found() }
  job
}
