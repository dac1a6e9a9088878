// The rules on stored documents: first outputs, and then manuscripts.
part of state

fn check_document_rules(before: State, after: State, edit tx: Tx) {
  State { jobs, manuscripts, outputs, disputes, .. } = after

  published_once = outputs.all_changes(before.outputs, (id, was, file) => {
    if file is none { return is_newly_ruled_against(before, after, id) }
    was is none
      and is_callers_live_lease(before.jobs.get(id), before.timers.get(id), tx)
      and is_output_of(file, before.jobs.get(id), jobs.get(id))
  })

  kept_published_once = tx.keeps_rule(
    "an output is published under the caller's live lease, and only a ruling withdraws it",
    published_once,
  )
  proved require kept_published_once

  outputs_fit = outputs.all_changes(before.outputs, (id, _, file) => {
    size = file?.blob.size else return true
    jobs.get(id) is some(job) and size <= 100_000 + 20_000 * job.estimate and size <= 16_777_216
  })

  kept_outputs_fit = tx.keeps_rule("an output's size is limited by its job's estimate", outputs_fit)
  proved require kept_outputs_fit

  withdrawals_are_final = outputs.all_changes(before.outputs, (id, _, file) => {
    not before.bars_output(id, file?.sha256 else return true)
  })

  kept_withdrawals_are_final =
    tx.keeps_rule("a withdrawn output is never published again for its job", withdrawals_are_final)
  proved require kept_withdrawals_are_final

  // A change to any of these tables could part a job from its manuscript, so this looks at each.
  manuscripts_follow_jobs = jobs.all_changes(
    before.jobs,
    (id, _, _) => manuscript_follows(before, after, id),
  )
    and disputes.all_changes(before.disputes, (_, _, dispute) => {
      manuscript_follows(before, after, dispute?.job_id else return true)
    })
    and manuscripts.all_changes(before.manuscripts, (id, was, file) => {
      if file is none {
        not needs_manuscript(after, id)
      } else {
        was is none
          and needs_manuscript(after, id)
          and file?.sha256 == jobs.get(id)?.manuscript_sha256
      }
    })

  kept_manuscripts_follow_jobs = tx.keeps_rule(
    "a manuscript is kept unchanged just while its job is unfinished or disputed",
    manuscripts_follow_jobs,
  )
  proved require kept_manuscripts_follow_jobs
}

fn is_output_of(file: File?, before: Job?, after: Job?) -> Bool {
  after?.stage is some(:done(delivery))
    and file?.sha256 == delivery.output_sha256
    and lease_of(before)?.id == some(delivery.lease_id)
}

fn manuscript_follows(before: State, after: State, job_id: Str) -> Bool {
  is_needed = needs_manuscript(after, job_id)
  is_needed == needs_manuscript(before, job_id) or after.manuscripts.has(job_id) == is_needed
}

fn needs_manuscript(state: State, job_id: Str) -> Bool {
  job = state.jobs.get(job_id)
  is_unfinished(job)
    or (job?.dispute_id is some(id)
      and state.disputes.get(id) is some(dispute)
      and dispute.ruling is none)
}
