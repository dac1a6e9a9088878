// The rules on disputes, their rulings, and the redos that those order.
part of state

fn check_dispute_rules(before: State, after: State, edit tx: Tx) {
  State { jobs, disputes, .. } = after

  disputes_are_fair = disputes.all_changes(before.disputes, (id, was, dispute) => {
    new = dispute else return true
    was is not none or is_opened_fairly(before, after, id, new, tx)
  })

  kept_disputes_are_fair =
    tx.keeps_rule("only its publisher disputes a done job's output", disputes_are_fair)
  proved require kept_disputes_are_fair

  rulings_by_admin = disputes.all_old_rows(before.disputes, _ => tx.role == admin_rank)
  tx.guard_rule("only an administrator rules on a dispute", rulings_by_admin)

  rulings_are_final = disputes.all_changes(before.disputes, (id, was, dispute) => {
    open = was else return true
    closed = dispute else return false
    open == Dispute { ..closed, ruling: none } and is_carried_out(before, after, id, closed)
  })

  kept_rulings_are_final =
    tx.keeps_rule("a dispute gets one ruling, which is carried out", rulings_are_final)
  proved require kept_rulings_are_final

  redos_by_ruling = jobs.all_changes(before.jobs, (id, was, job) => {
    job?.redo == was?.redo or is_newly_ruled_against(before, after, id)
  })

  kept_redos_by_ruling = tx.keeps_rule("only a ruling sets the terms of a redo", redos_by_ruling)
  proved require kept_redos_by_ruling

  bars_are_respected = jobs.all_changes(before.jobs, (_, _, job) => respects_bars(job))
  kept_bars_are_respected = tx.keeps_rule(
    "a worker never gets a job once its output for it was withdrawn",
    bars_are_respected,
  )
  proved require kept_bars_are_respected
}

fn is_opened_fairly(before: State, after: State, id: Str, dispute: Dispute, tx: Tx) -> Bool {
  job = before.jobs.get(dispute.job_id) else return false
  job.publisher == tx.user_id
    and job.stage == :done(dispute.delivery)
    and job.attempts == dispute.attempt
    and dispute.ruling is none
    and after.jobs.get(dispute.job_id)?.dispute_id == some(id)
}

// Whether all that happened to the job is that it was given a new dispute.
fn is_newly_disputed(before: State, after: State, job_id: Str) -> Bool {
  was = before.jobs.get(job_id) else return false
  job = after.jobs.get(job_id) else return false
  id = job.dispute_id else return false
  job == Job { ..was, dispute_id: id }
    and not before.disputes.has(id)
    and after.disputes.get(id)?.job_id == some(job_id)
}

// Whether the disputed job has changed just as the ruling says.
fn is_carried_out(before: State, after: State, id: Str, dispute: Dispute) -> Bool {
  was = before.jobs.get(dispute.job_id) else return false
  job = after.jobs.get(dispute.job_id) else return false
  ruling = dispute.ruling else return false
  if was.dispute_id != some(id) or was.stage != :done(dispute.delivery) { return false }
  match ruling.decision {
    :reject => job == was
    :refund => job == Job { ..was, stage: :refunded } and not after.outputs.has(dispute.job_id)
    :redo => job.stage is :queued(_)
      and not after.outputs.has(dispute.job_id)
      and before.grants.get(dispute.delivery.lease_id) is some(grant)
      and job.redo is some(redo)
      and redo.charged == dispute.delivery.charged
      and redo.earlier_attempts == was.attempts
      and redo.barred == (was.redo?.barred else []) + [grant.worker]
  }
}

// Whether the job's dispute has just been decided against its output.
fn is_newly_ruled_against(before: State, after: State, job_id: Str) -> Bool {
  id = before.jobs.get(job_id)?.dispute_id else return false
  was = before.disputes.get(id) else return false
  was.job_id == job_id
    and was.ruling is none
    and after.disputes.get(id)?.ruling is some(ruling)
    and ruling.decision != :reject
}

fn respects_bars(after: Job?) -> Bool {
  lease = lease_of(after) else return true
  redo = after?.redo else return true
  not redo.barred.has(lease.worker)
}
