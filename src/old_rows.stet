// The lookups and changes that old_data.stet needs. It says which data each is for.
part of state

// Whether a queued job has been tried, but its row doesn't say by whom.
fn is_unsorted_retry(job: Job) -> Bool {
  job.attempts > 0 and job.tried_by.is_empty() and job.redo is none
}

// Each of these has a line to itself, so the rest of the queue isn't read.
pub fn State.unsorted_retries(self) -> List<Text> {
  alone = @jobs.all_by(it => it.line).with_prefix(own_line).to_list()
  alone.filter_map(((id, job)) => if is_unsorted_retry(job) { id } else { none })
}

pub fn State.sort_into_line(edit self, job_id: Str) {
  claim if (old self).has_right_tries() { @has_right_tries() }

  job = @jobs.get(job_id) else panic("a job is never removed")
  if job.stage is :queued(_) and job.attempts is 1 | 2 {
    @jobs.put(job_id, Job { ..job, tried_by: @workers_of(job_id) })
  }
}

// Whether this worker published these bytes under this lease, and a ruling has withdrawn them.
pub fn State.repeats_withdrawn_upload(self, lease_id: Str, worker: Str, sha256: Str) -> Bool {
  (job_id, _) = @granted_job(lease_id, worker) catch _ { return false }
  @disputes_of(job_id).any(dispute => {
    dispute.withdrew(sha256) and dispute.delivery.lease_id == lease_id
  })
}
