// The rules on a job's life: who submits it, what never changes, and how many attempts it gets.
part of state

fn check_job_rules(before: State, after: State, edit tx: Tx) {
  State { jobs, .. } = after

  own_submissions = jobs.all_new_values(
    before.jobs,
    job => job.publisher,
    id => { id == tx.user_id and before.has_role(id, :publisher) },
  )
  tx.guard_rule("only a publisher submits a job, and at their own expense", own_submissions)

  terms_are_fixed = jobs.all_changes(before.jobs, (_, was, job) => keeps_terms(was, job))
  kept_terms_are_fixed =
    tx.keeps_rule("a job is never removed, and its terms never change", terms_are_fixed)
  proved require kept_terms_are_fixed

  ends_are_final = jobs.all_changes(before.jobs, (id, was, _) => {
    was is none
      or is_unfinished(was)
      or is_newly_disputed(before, after, id)
      or is_newly_ruled_against(before, after, id)
  })

  kept_ends_are_final = tx.keeps_rule("only a dispute changes a finished job", ends_are_final)
  proved require kept_ends_are_final

  attempts_are_counted = jobs.all_changes(before.jobs, (_, was, job) => counts_attempts(was, job))
  kept_attempts_are_counted =
    tx.keeps_rule("each lease is one attempt, and nothing else is", attempts_are_counted)
  proved require kept_attempts_are_counted

  gets_three_tries = jobs.all_changes(before.jobs, (_, was, job) => fails_on_third_try(was, job))
  kept_gets_three_tries =
    tx.keeps_rule("a job fails just when its third attempt has no output", gets_three_tries)
  proved require kept_gets_three_tries
}

fn keeps_terms(before: Job?, after: Job?) -> Bool {
  was = before else return true
  job = after else return false
  job.publisher == was.publisher
    and job.reference == was.reference
    and job.estimate == was.estimate
    and job.manuscript_sha256 == was.manuscript_sha256
}

fn is_unfinished(job: Job?) -> Bool { job?.stage is some(:queued(_) | :leased(_)) }

fn counts_attempts(before: Job?, after: Job?) -> Bool {
  job = after else return true
  added = job.attempts - (before?.attempts else 0)
  added == if job.stage is :leased(_) and lease_of(before) is none { 1 } else { 0 }
}

fn fails_on_third_try(before: Job?, after: Job?) -> Bool {
  job = after else return true
  last_attempt = if job.redo is some(redo) { redo.earlier_attempts + 3 } else { 3 }
  match job.stage {
    :queued(_) => job.attempts < last_attempt
    :failed => job.attempts >= last_attempt and before?.stage is some(:leased(_))
    :refunded => before?.stage is some(:done(_))
    :leased(_) | :done(_) => true
  }
}
