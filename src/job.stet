// One conversion job, and the stages that it goes through.
import ./documents { Examined, Pages }

pub const lease_length = 10m
const extended_length = 1h
pub const extra_time = extended_length - lease_length
const max_attempts = 3

// Without a pause, a passing fault could use up all of a job's attempts at once.
pub const retry_delay = 30s

pub data Lease {
  id: Text,
  worker: Text,
  expires_at: Moment,
  is_extended: Bool = false,
  revocations: Size = 0,  // Its worker's count when it was given. It's over once that has risen.
}

pub fn Lease.length(self) -> Duration {
  if @is_extended { extended_length } else { lease_length }
}

pub data Delivery { lease_id: Text, output_sha256: Text, pages: Pages, charged: Pages }

// `ready_at` is by the queue's own clock, and every other time by the server's.
pub type Stage = queued(ready_at: Moment) | leased(Lease) | done(Delivery) | failed | refunded

// Why an attempt ended with no output.
pub type Setback = lease_expired | reported(Text)

// The terms on which a job is done again, once a ruling has withdrawn its output.
pub data Redo {
  charged: Pages,  // for that output, which stands until the redo ends
  earlier_attempts: Size,
  barred: List<Text>,  // Each worker whose output for the job was ever withdrawn.
}

pub data Job {
  publisher: Text,
  reference: Text,  // The publisher's own name for it, by which a repeated submission is known.
  manuscript_sha256: Text,
  estimate: Pages,
  submitted_at: Moment,
  stage: Stage,
  attempts: Size = 0,  // How many leases have been given.
  last_setback: Setback? = none,

  // For a retry, a copy of who its grants name. It may be empty in old data (old_data.stet).
  tried_by: List<Text> = [],
  dispute_id: Text? = none,  // of its latest dispute
  redo: Redo? = none,        // its latest
}

// The credits that the job holds now.
pub fn Job.reserved(self) -> Int {
  // The rules on balances add up this and `charged`, so only their claims would notice a slip.
  claim result
    == if @stage is :done(_) | :failed | :refunded or @redo is not none { 0 } else { @estimate }

  match @stage {
    :queued(_) | :leased(_) => if @redo is none { @estimate } else { 0 }
    :done(_) | :failed | :refunded => 0
  }
}

// The credits that the job has cost.
pub fn Job.charged(self) -> Int {
  claim if @stage is :done(delivery) { result == delivery.charged }
  claim if @stage is :queued(_) | :leased(_) { result == (@redo?.charged else 0) }
  claim if @stage is :failed | :refunded { result == 0 }

  match @stage {
    :done(delivery) => delivery.charged
    :queued(_) | :leased(_) => @redo?.charged else 0
    :failed | :refunded => 0
  }
}

// Whether the worker may never have this job again.
pub fn Job.bars(self, worker: Str) -> Bool { @redo is some(redo) and redo.barred.has(worker) }

// Outputs are kept for good, so the disk that one may take goes by what was set aside for it.
pub fn Job.max_output_bytes(self) -> Int { min(100_000 + 20_000 * @estimate, documents.max_bytes) }

// Returns the lease with this id, if it gives `worker` the right to work on the job at this time.
pub fn Job.live_lease(self, lease_id: Str, worker: Str, now: Moment) -> Lease? {
  :leased(lease) = @stage else return none
  if lease.id == lease_id and lease.worker == worker and now < lease.expires_at {
    lease
  } else {
    none
  }
}

// Returns the job once its attempt has ended with no output. It's queued again, or has finally
// failed.
pub fn Job.after_setback(self, take setback: Setback, queue_time: Moment) -> Job {
  claim if @attempts >= (@redo?.earlier_attempts else 0) + 3 {
    result.stage is :failed
  } else {
    result.stage is :queued(_)
  }

  tries = @attempts - (@redo?.earlier_attempts else 0)
  stage: Stage = if tries < max_attempts { :queued(queue_time + retry_delay) } else { :failed }
  Job { ..self, stage, last_setback: setback }
}

// Pages beyond the estimate are free, since otherwise a worker could spend credits that the
// publisher never set aside. For a redo, so are those beyond the earlier charge.
pub fn Job.price_output(self, lease: Lease, output: Examined) -> Delivery {
  Delivery {
    lease_id: lease.id,
    output_sha256: output.sha256,
    pages: output.pages,
    charged: min(output.pages, @redo?.charged else @estimate),
  }
}
