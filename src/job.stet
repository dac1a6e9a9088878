// One conversion job, and the stages that it goes through.
import ./documents { Pages }

pub const lease_length = 10m

pub data Lease { id: Text, worker: Text, expires_at: Moment }

pub type Stage = queued(ready_at: Moment) | leased(Lease)

pub data Job {
  publisher: Text,
  reference: Text,  // The publisher's own name for it, by which a repeated submission is known.
  manuscript_sha256: Text,
  estimate: Pages,
  submitted_at: Moment,
  stage: Stage,
  attempts: Size = 0,  // How many leases have been given.
}

// The credits that the job holds now.
pub fn Job.reserved(self) -> Int {
  match @stage {
    :queued(_) | :leased(_) => @estimate
  }
}

// Returns the lease with this id, if it gives `worker` the right to work on the job at this time.
pub fn Job.live_lease(self, lease_id: Str, worker: Str, now: Moment) -> Lease? {
  :leased(lease) = @stage else return none
  if lease.id == lease_id and lease.worker == worker and now < lease.expires_at {
    lease
  } else {
    none
  }
}
