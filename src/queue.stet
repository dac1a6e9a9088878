// The changes that move a job through the queue. Each edits the job, its publisher's balance and
// its documents together. Those that end a lease with no output are in ending_leases.stet.
part of state

// Brings the queue's clock up to date. Real time keeps a hold to its hour if the server's is set
// back.
pub fn State.tick(edit self, now: Moment) {
  real_time = Clock.monotonic()
  @clock.tick(now, really_passed: real_time - (@last_tick.get(0) else real_time))
  @last_tick.put(0, real_time)
}

// After a restart, real time is counted from here.
pub fn State.resume_clock(edit self) {
  if not @last_tick.has(0) { @last_tick.put(0, Clock.monotonic()) }
}

// Returns the job that this same submission made earlier, if it's a repeat.
pub fn State.earlier_submission(self, publisher: Str, reference: Str, sha256: Str) -> (Text, Job)? {
  // A reference that the publisher hasn't used is free, whoever else has.
  claim if @is_unused(publisher, reference) { succeeds and result is none }

  claim every id: Text {
    if @is_named(id, publisher, reference) {
      if @jobs.row(id)?.manuscript_sha256 == some(sha256) {
        succeeds and result is some((found, job)) and found == id and @jobs.row(id) == some(job)
      } else {
        fails
      }
    }
  }

  (id, job) = try @jobs.find(it => it.reference, (publisher, reference))
  if job.manuscript_sha256 != sha256 {
    fail error.conflict("Another manuscript has that reference.", code: "reference_taken")
  }

  (id, job)
}

// Queues a job for the caller, and reserves its estimate. `salt` is for the job's id.
pub fn State.submit(
  edit self,
  tx: Tx,
  reference: Str,
  manuscript: Examined,
  take file: File,
  salt: Str,
) -> (Text, Job) {
  require file.sha256 == manuscript.sha256

  // It's refused only if it can't be paid for.
  claim succeeds == (manuscript.estimate <= (old self).available_to(tx.user_id))
  claim if succeeds {
    @available_to(tx.user_id) == (old self).available_to(tx.user_id) - manuscript.estimate
  }

  claim if succeeds {
    (id, job) = result
    @jobs.row(id) == some(job)
      and @ready_time(id) == some(@clock.time)
      and job.publisher == tx.user_id
      and job.reference == reference
      and job.estimate == manuscript.estimate
      and job.dispute_id is none
  }

  balance = @balance_of(tx.user_id)
  reserved = balance.reserving(manuscript.estimate) else fail error.new(
    402,
    "The job needs {manuscript.estimate} credits, and {balance.available()} are available.",
    code: "not_enough_credits",
  )

  @tick(tx.now)
  id = ids.after(@own_job_ids(tx.user_id, before: none, limit: 1).first(), tx.now, salt)
  job = Job {
    publisher: tx.user_id,
    reference,
    manuscript_sha256: manuscript.sha256,
    estimate: manuscript.estimate,
    submitted_at: tx.now,
    stage: :queued(@clock.time),
  }

  @balances.put(tx.user_id, reserved)
  @jobs.insert(id, job)
  @manuscripts.insert(id, file)
  (id, job)
}

// Another publisher's job gets 404, as if it didn't exist.
pub fn State.own_job(self, publisher: Str, id: Str) -> Job {
  claim succeeds == (@jobs.row(id)?.publisher == some(publisher))
  claim if succeeds { @jobs.row(id) == some(result) }

  job = error.found(@jobs.get(id))
  if job.publisher != publisher { fail error.not_found() }
  job
}

// A place in a list of jobs, which any id converts to.
pub type Place = store.Prefix<Text>

// Returns the ids of the publisher's newest jobs before that place, newest first.
pub fn State.own_job_ids(self, publisher: Str, before: Place?, limit: Size) -> List<Text> {
  claim result.size <= limit
  claim every id in result { @jobs.row(id)?.publisher == some(publisher) }
  claim every id in result {
    if before is some(place) { place.follows(id) }
  }

  claim every i in 0..result.size {
    every j in 0..i { result[i] < result[j] }
  }

  // A job is left out only if the list is full of newer ones.
  claim every id: Text {
    if @jobs.row(id)?.publisher == some(publisher)
        and (if before is some(place) { place.follows(id) })
        and not result.has(id) {
      result.size == limit and every listed in result { id < listed }
    }
  }

  @jobs.all_with_key(it => it.publisher, publisher).reversed().before(before).limit(limit).keys()
}

pub fn State.own_output(self, publisher: Str, id: Str) -> File {
  claim succeeds
    == (@jobs.row(id) is some(job) and job.publisher == publisher and job.stage is :done(_))
  claim if succeeds { @outputs.row(id) == some(result) }

  if @own_job(publisher, id).stage is not :done(_) {
    fail error.conflict("The job has no output.", code: "not_done")
  }

  @outputs.get(id) else panic("a job that's done has its output")
}

// A job, and the lease that's live on it.
pub data LeasedJob { job_id: Text, job: Job, lease: Lease }

// Leases the job that has been ready longest to the caller, of those that aren't held back from
// them. Returns none if there's no such job.
pub fn State.lease_next(edit self, edit tx: Tx, real_time: MonotonicTime) -> LeasedJob? {
  claim is_one_tick(old self, self, tx.now)

  // If any job is on offer, the caller gets one, and none has been ready for longer than that one.
  claim if (old self).has_right_tries() {
    every id: Text {
      if (old self).is_on_offer(id, tx.user_id, @clock.time) {
        result is some(leased) and (old self).is_ready_by(leased.job_id, id)
      }
    }
  }

  claim if result is some(leased) {
    (old self).is_on_offer(leased.job_id, tx.user_id, @clock.time)
  }

  @tick(tx.now)
  job_id = try @next_job_for(tx.user_id)
  var job = @jobs.get(job_id) else panic("an indexed job is stored")
  if job.stage is not :queued(_) { panic("only queued jobs are in the index") }

  lease = Lease {
    id: tx.new_id(),
    worker: tx.user_id,
    expires_at: tx.now + lease_length,
    revocations: @revocations_of(tx.user_id),
  }

  job.stage = :leased(lease)
  job.attempts += 1
  @jobs.put(job_id, job)
  @grants.insert(lease.id, Grant { job_id, worker: tx.user_id })
  @activity.put(tx.user_id, Activity { leased_at: @clock.time })
  @timers.insert(job_id, Timer { expires_at: lease.expires_at, deadline: real_time + lease_length })
  LeasedJob { job_id, job, lease }
}

// Makes the caller's lease last an hour from when it was given. The Bool is false, and nothing
// changes, if it has been extended already. One that has expired is refused, even if nobody has
// taken over, since it could then publish again.
pub fn State.extend_lease(
  edit self,
  tx: Tx,
  lease_id: Str,
  real_time: MonotonicTime,
) -> (LeasedJob, Bool) {
  claim succeeds == (old self).is_live(lease_id, tx.user_id, tx.now, real_time)
  claim if fails or not result.1 { identical(self, old self) }

  // It uses no attempt, and moves no credits.
  claim every id: Text { @jobs.row(id)?.attempts == (old @jobs).row(id)?.attempts }
  claim identical(@balances, old @balances)

  // The first request adds 50 minutes, by the clock and in real time, and it returns what's stored.
  claim if succeeds {
    (LeasedJob { job_id, job, lease }, is_new) = result
    (old @grants).row(lease_id)?.job_id == some(job_id)
      and (old @jobs).row(job_id)?.stage is some(:leased(was))
      and (old @timers).row(job_id) is some(timer)
      and is_new == not was.is_extended
      and @jobs.row(job_id) == some(job)
      and job.stage == :leased(lease)
      and lease.id == lease_id
      and lease.is_extended
      and if is_new {
        lease.expires_at == was.expires_at + 50m
          and @timers.row(job_id)
            == some(Timer { expires_at: timer.expires_at + 50m, deadline: timer.deadline + 50m })
      }
  }

  leased = @leased_job(lease_id, tx.user_id, tx.now, real_time)
  if leased.lease.is_extended { return (leased, false) }
  if leased.job.bars(tx.user_id) { panic("a barred worker has no lease") }

  lease = Lease {
    ..leased.lease,
    expires_at: leased.lease.expires_at + extra_time,
    is_extended: true,
  }

  job = Job { ..leased.job, stage: :leased(lease) }
  @jobs.put(leased.job_id, job)
  @extend_timer(leased.job_id)
  (LeasedJob { job_id: leased.job_id, job, lease }, true)
}

// Returns the job that a lease was given on. Another worker's lease gets 404, as if it didn't
// exist.
fn State.granted_job(self, lease_id: Str, worker: Str) -> (Text, Job) {
  grant = error.found(@grants.get(lease_id))
  if grant.worker != worker { fail error.not_found() }
  (grant.job_id, @jobs.get(grant.job_id) else panic("a job is never removed"))
}

// Returns the job that the lease is live on, or fails with 409 if the lease is over.
fn State.leased_job(
  self,
  lease_id: Str,
  worker: Str,
  now: Moment,
  real_time: MonotonicTime,
) -> LeasedJob {
  (job_id, job) = @granted_job(lease_id, worker)
  if job.live_lease(lease_id, worker, now) is some(lease)
      and not @is_revoked(lease)
      and @timers.get(job_id) is some(timer)
      and timer.has_time_left(now, real_time) {
    return LeasedJob { job_id, job, lease }
  }

  fail lease_over()
}

pub fn lease_over() -> error.Error {
  error.conflict("The lease has expired or ended.", code: "lease_over")
}

pub fn State.leased_manuscript(
  self,
  lease_id: Str,
  worker: Str,
  now: Moment,
  real_time: MonotonicTime,
) -> File {
  claim succeeds == @is_live(lease_id, worker, now, real_time)
  claim if succeeds {
    @grants.row(lease_id) is some(grant) and @manuscripts.row(grant.job_id) == some(result)
  }

  @manuscripts.get(@leased_job(lease_id, worker, now, real_time).job_id)
    else panic("an unfinished job has its manuscript")
}

// Returns what this same upload delivered earlier, if it's a repeat. Otherwise it fails unless the
// output may be published.
pub fn State.earlier_delivery(
  self,
  lease_id: Str,
  worker: Str,
  output: Examined,
  now: Moment,
  real_time: MonotonicTime,
) -> Delivery? {
  // Every upload gets here before `deliver`, so this mustn't turn a good one away.
  claim (succeeds and result is none) == @may_publish(lease_id, worker, output, now, real_time)
  claim if @published_by(lease_id, worker) is some(delivery)
      and delivery.output_sha256 == output.sha256 {
    succeeds and result == some(delivery)
  } else {
    fails or result is none
  }

  if @find_delivery(lease_id, worker, output.sha256) is some(delivery) { return delivery }
  @check_output(@leased_job(lease_id, worker, now, real_time), output)
  none
}

// Fails if the job mustn't have this output, whoever sends it.
fn State.check_output(self, leased: LeasedJob, output: Examined) {
  limit = leased.job.max_output_bytes()
  if output.size > limit {
    fail error.new(413, "This job's output may have {limit} bytes at most.", code: "too_large")
  }

  if @bars_output(leased.job_id, output.sha256) {
    fail error.new(422, "That output was withdrawn from the job.", code: "withdrawn_output")
  }
}

// Returns what this worker delivered under this lease, if that had this SHA-256.
pub fn State.find_delivery(self, lease_id: Str, worker: Str, sha256: Str) -> Delivery? {
  claim if @published_by(lease_id, worker) is some(delivery) and delivery.output_sha256 == sha256 {
    result == some(delivery)
  } else {
    result is none
  }

  (_, job) = @granted_job(lease_id, worker) catch _ { return none }
  :done(delivery) = job.stage else return none
  if delivery.lease_id == lease_id and delivery.output_sha256 == sha256 { delivery } else { none }
}

// Publishes the caller's output, charges for it and releases the rest of the reservation.
pub fn State.deliver(
  edit self,
  tx: Tx,
  lease_id: Str,
  output: Examined,
  take file: File,
  real_time: MonotonicTime,
) -> Delivery {
  require file.sha256 == output.sha256, file.blob.size == output.size

  claim succeeds == (old self).may_publish(lease_id, tx.user_id, output, tx.now, real_time)
  claim if succeeds {
    result.pages == output.pages and result.output_sha256 == output.sha256
  }

  claim if succeeds { @published_by(lease_id, tx.user_id) == some(result) }

  // Whatever a worker uploads, nobody has fewer credits available afterward.
  claim every publisher: Text {
    @available_to(publisher) >= (old self).available_to(publisher)
  }

  leased = @leased_job(lease_id, tx.user_id, tx.now, real_time)
  @check_output(leased, output)
  LeasedJob { job_id, job, lease } = leased
  delivery = job.price_output(lease, output)
  @settle(job_id, job, charge: delivery.charged)
  @jobs.put(job_id, Job { ..job, stage: :done(delivery) })
  @outputs.insert(job_id, file)
  @timers.remove(job_id)
  delivery
}

// Ends a finished job's reservation, or gives back what a redo doesn't cost, and deletes its
// manuscript.
fn State.settle(edit self, job_id: Str, job: Job, charge: Credits) {
  if @latest_dispute(job) is some((_, dispute)) and dispute.ruling is none {
    panic("only a done job has an open dispute")
  }

  balance = @balance_of(job.publisher)
  settled = match job.redo {
    none => balance.settling(job.estimate, charge)
    some(redo) => balance.giving_back(redo.charged - charge)
  }

  @balances.put(job.publisher, settled)
  @manuscripts.remove(job_id)
}

// Whether the lease is this worker's, is still the one on its job, hasn't been revoked, and hasn't
// expired by the clock or in real time.
pub spec fn State.is_live(
  self,
  lease_id: Str,
  worker: Str,
  now: Moment,
  real_time: MonotonicTime,
) -> Bool {
  @grants.row(lease_id) is some(grant)
    and grant.worker == worker
    and @jobs.row(grant.job_id)?.stage is some(:leased(lease))
    and lease.id == lease_id
    and lease.worker == worker
    and lease.revocations >= (@accounts.row(worker)?.revocations else 0)
    and now < lease.expires_at
    and @timers.row(grant.job_id) is some(timer)
    and timer.stopped_at is none
    and now < timer.expires_at
    and real_time < timer.deadline
}

// Whether the lease is live, and the output fits its job and was never withdrawn from it.
pub spec fn State.may_publish(
  self,
  lease_id: Str,
  worker: Str,
  output: Examined,
  now: Moment,
  real_time: MonotonicTime,
) -> Bool {
  @is_live(lease_id, worker, now, real_time)
    and @grants.row(lease_id) is some(grant)
    and @jobs.row(grant.job_id) is some(job)
    and output.size <= min(100_000 + 20_000 * job.estimate, 16_777_216)
    and not @has_withdrawn(grant.job_id, output.sha256)
}

// What this worker delivered under this lease, if that's what finished its job.
pub spec fn State.published_by(self, lease_id: Str, worker: Str) -> Delivery? {
  grant = try @grants.row(lease_id)
  some(:done(delivery)) = @jobs.row(grant.job_id)?.stage else return none
  if grant.worker == worker and delivery.lease_id == lease_id { delivery } else { none }
}

pub spec fn State.is_named(self, job_id: Str, publisher: Str, reference: Str) -> Bool {
  @jobs.row(job_id) is some(job) and job.publisher == publisher and job.reference == reference
}

pub spec fn State.is_unused(self, publisher: Str, reference: Str) -> Bool {
  every id: Text { not @is_named(id, publisher, reference) }
}

// When the job may be leased, by the queue's clock, if it's queued.
pub spec fn State.ready_time(self, job_id: Str) -> Moment? {
  if @jobs.row(job_id)?.stage is some(:queued(time)) { time } else { none }
}

pub spec fn State.available_to(self, publisher: Str) -> Int {
  balance = @balances.row(publisher) else return 0
  balance.purchased - balance.reserved - balance.spent
}

// Whether two stores have the same balance, jobs, outputs and disputes for this publisher.
pub spec fn State.has_same_rows_of(self, publisher: Str, other: State) -> Bool {
  identical(@balances.row(publisher), other.balances.row(publisher)) and every id: Text {
    if @jobs.row(id)?.publisher == some(publisher)
        or other.jobs.row(id)?.publisher == some(publisher) {
      identical(@jobs.row(id), other.jobs.row(id))
        and identical(@outputs.row(id), other.outputs.row(id))
        and @has_same_disputes_of(id, other)
    }
  }
}
