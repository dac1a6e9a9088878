// The changes that open a dispute about an output, and that close it.
part of state

pub type Decision = reject | refund | redo

pub data Ruling is Json { decision: Decision, note: Reason }

pub data Dispute {
  job_id: Text,
  attempt: Size,
  delivery: Delivery,  // of the disputed output
  reason: Reason,
  ruling: Ruling? = none,

  // How many disputes came before it. That counts every publisher's, so none of them is shown it.
  position: Size,
}

pub data DisputeIndexes {
  attempt: store.Index<(Text, Int)>,
  position: store.Index<Int>,
  open: store.Index<Int>,
}

pub DisputeIndexes is store.Indexes<Text, Dispute> {
  fn add_keys(edit self, _id: Text, dispute: Dispute) {
    @attempt.add_unique((dispute.job_id, dispute.attempt))
    @position.add(dispute.position)
    if dispute.ruling is none { @open.add(dispute.position) }
  }
}

// What a publisher sends to dispute an output.
pub data Complaint { job_id: Text, attempt: Int, reason: Reason, manuscript_sha256: Text }

// Returns the dispute that this same complaint opened earlier, if it's a repeat. Otherwise it fails
// unless the complaint can open one.
pub fn State.earlier_dispute(self, publisher: Str, complaint: Complaint) -> (Text, Dispute)? {
  // Every complaint gets here first, so this mustn't turn a good one away.
  claim (succeeds and result is none) == @may_dispute(publisher, complaint)
  claim every id: Text {
    if @is_about(id, complaint) {
      if @has_own_manuscript(publisher, complaint)
          and @disputes.row(id)?.reason == some(complaint.reason) {
        succeeds
          and result is some((found, dispute))
          and found == id
          and @disputes.row(id) == some(dispute)
      } else {
        fails
      }
    }
  }

  job = @own_job(publisher, complaint.job_id)
  if complaint.manuscript_sha256 != job.manuscript_sha256 {
    fail error.new(422, "That isn't the job's manuscript.", code: "wrong_manuscript")
  }

  if @disputes.find(it => it.attempt, (complaint.job_id, complaint.attempt))
      is some((id, dispute)) {
    if dispute.reason == complaint.reason { return (id, dispute) }
    fail error.conflict("That output was disputed for another reason.", code: "already_disputed")
  }

  if job.stage is not :done(_) or job.attempts != complaint.attempt {
    fail error.conflict("The job has no output from that attempt.", code: "not_done")
  }

  none
}

// Opens a dispute that `earlier_dispute` has let through. `salt` is for its id.
pub fn State.open_dispute(
  edit self,
  tx: Tx,
  complaint: Complaint,
  take manuscript: File,
  salt: Str,
) -> (Text, Dispute) {
  require manuscript.sha256 == complaint.manuscript_sha256

  job = @own_job(tx.user_id, complaint.job_id)
  :done(delivery) = job.stage else panic("only a done job is disputed")
  id = ids.after(none, tx.now, salt)
  dispute = Dispute {
    job_id: complaint.job_id,
    attempt: job.attempts,
    delivery,
    reason: complaint.reason,
    position: @disputes.size(),
  }

  @disputes.insert(id, dispute)
  @jobs.put(complaint.job_id, Job { ..job, dispute_id: id })
  @manuscripts.insert(complaint.job_id, manuscript)
  (id, dispute)
}

pub fn State.latest_dispute(self, job: Job) -> (Text, Dispute)? {
  id = try job.dispute_id
  (id, @disputes.get(id) else panic("a dispute is never removed"))
}

// Returns the worker that made an output.
pub fn State.maker_of(self, delivery: Delivery) -> Text {
  (@grants.get(delivery.lease_id) else panic("a grant is never removed")).worker
}

// Whether the job may never have an output with this SHA-256 again, since a ruling withdrew one.
fn State.bars_output(self, job_id: Str, sha256: Str) -> Bool {
  claim result == @has_withdrawn(job_id, sha256)

  @disputes_of(job_id).any(dispute => dispute.withdrew(sha256))
}

fn State.disputes_of(self, job_id: Str) -> List<Dispute> {
  @disputes.all_by(it => it.attempt).under(job_id).values()
}

fn Dispute.withdrew(self, sha256: Str) -> Bool {
  @ruling?.decision is some(:refund | :redo) and @delivery.output_sha256 == sha256
}

pub data Evidence { manuscript: File, output: File }

pub fn State.evidence(self, dispute_id: Str) -> Evidence {
  claim succeeds == (@disputes.row(dispute_id) is some(dispute) and dispute.ruling is none)
  claim if succeeds {
    @disputes.row(dispute_id) is some(dispute)
      and @manuscripts.row(dispute.job_id) == some(result.manuscript)
      and @outputs.row(dispute.job_id) == some(result.output)
  }

  dispute = error.found(@disputes.get(dispute_id))
  if dispute.ruling is not none { fail dispute_closed() }
  Evidence {
    manuscript: @manuscripts.get(dispute.job_id) else panic("an open dispute has its manuscript"),
    output: @outputs.get(dispute.job_id) else panic("an open dispute has its output"),
  }
}

// Closes a dispute, and carries out the decision. Returns the dispute, and false if it had that
// ruling already.
pub fn State.rule_on(edit self, id: Str, ruling: Ruling, now: Moment) -> (Dispute, Bool) {
  // A ruling is never confirmed unless it's the one that's recorded.
  claim if succeeds {
    @disputes.row(id) == some(result.0) and result.0.ruling == some(ruling)
  }

  claim if fails or not result.1 { identical(self, old self) }
  claim if (old @disputes).row(id)?.ruling is some(earlier) {
    if earlier == ruling { succeeds and not result.1 } else { fails }
  }

  // An open dispute's ruling is refused only if it would queue a job that nobody may have.
  claim if (old @disputes).row(id) is some(open) and open.ruling is none {
    if ruling.decision != :redo or (old self).can_be_redone(open) {
      succeeds and result.1
    } else {
      fails
    }
  }

  // A refund gives its own publisher just what the job had cost, and nobody else's credits move.
  claim every publisher: Text {
    @available_to(publisher) - (old self).available_to(publisher)
      == if succeeds
          and result.1
          and ruling.decision == :refund
          and (old @jobs).row(result.0.job_id) is some(job)
          and job.publisher == publisher {
            job.charged()
          } else {
            0
          }
  }

  var dispute = error.found(@disputes.get(id))
  if dispute.ruling is some(earlier) {
    if earlier == ruling { return (dispute, false) }
    fail dispute_closed()
  }

  job = @jobs.get(dispute.job_id) else panic("a job is never removed")
  if job.dispute_id != some(id) or job.stage != :done(dispute.delivery) {
    panic("an open dispute is about its job's present output")
  }

  match ruling.decision {
    :reject => @manuscripts.remove(dispute.job_id)
    :refund => @refund(dispute.job_id, job)
    :redo => @queue_redo(dispute.job_id, job, dispute.delivery, now)
  }

  dispute.ruling = ruling
  @disputes.put(id, dispute)
  (dispute, true)
}

fn State.refund(edit self, job_id: Str, job: Job) {
  @balances.put(job.publisher, @balance_of(job.publisher).giving_back(job.charged()))
  @jobs.put(job_id, Job { ..job, stage: :refunded })
  @manuscripts.remove(job_id)
  @outputs.remove(job_id)
}

fn State.queue_redo(edit self, job_id: Str, job: Job, withdrawn: Delivery, now: Moment) {
  barred = (job.redo?.barred else []) + [@maker_of(withdrawn)]
  if not @has_worker_besides(barred) {
    fail error.conflict("No worker with a token may redo the job.", code: "no_other_worker")
  }

  @tick(now)
  redo = Redo { charged: withdrawn.charged, earlier_attempts: job.attempts, barred }
  @jobs.put(job_id, Job { ..job, stage: :queued(@clock.time), tried_by: @workers_of(job_id), redo })
  @outputs.remove(job_id)
}

fn dispute_closed() -> error.Error {
  error.conflict("The dispute has been ruled on.", code: "dispute_closed")
}

// Whether that dispute is about the output that the complaint names.
pub spec fn State.is_about(self, dispute_id: Str, complaint: Complaint) -> Bool {
  @disputes.row(dispute_id) is some(dispute)
    and dispute.job_id == complaint.job_id
    and dispute.attempt == complaint.attempt
}

spec fn State.has_own_manuscript(self, publisher: Str, complaint: Complaint) -> Bool {
  @jobs.row(complaint.job_id) is some(job)
    and job.publisher == publisher
    and job.manuscript_sha256 == complaint.manuscript_sha256
}

pub spec fn State.may_dispute(self, publisher: Str, complaint: Complaint) -> Bool {
  @has_own_manuscript(publisher, complaint)
    and @jobs.row(complaint.job_id) is some(job)
    and job.stage is :done(_)
    and job.attempts == complaint.attempt
    and every id: Text { not @is_about(id, complaint) }
}

spec fn State.has_withdrawn(self, job_id: Str, sha256: Str) -> Bool {
  any id: Text {
    @disputes.row(id) is some(dispute)
      and dispute.job_id == job_id
      and dispute.delivery.output_sha256 == sha256
      and dispute.ruling?.decision is some(:refund | :redo)
  }
}

// Whether some worker with a token neither made the disputed output, nor is barred already.
spec fn State.can_be_redone(self, dispute: Dispute) -> Bool {
  any worker: Text {
    @can_work(worker)
      and @grants.row(dispute.delivery.lease_id)?.worker != some(worker)
      and not @is_barred(dispute.job_id, worker)
  }
}

// Whether two stores have the same disputes for this job, apart from their positions.
spec fn State.has_same_disputes_of(self, job_id: Str, other: State) -> Bool {
  (if @jobs.row(job_id)?.dispute_id is some(id) { @has_same_dispute(id, other) })
    and every id: Text {
      if @disputes.row(id)?.job_id == some(job_id)
          or other.disputes.row(id)?.job_id == some(job_id) {
        @has_same_dispute(id, other)
      }
    }
}

spec fn State.has_same_dispute(self, id: Str, other: State) -> Bool {
  @disputes.row(id) is some(ours)
    and other.disputes.row(id) is some(theirs)
    and identical(ours, Dispute { ..theirs, position: ours.position })
}
