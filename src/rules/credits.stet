// The rules on credits: those that are purchased, then those that are reserved, and then those that
// are spent.
part of state

fn check_credit_rules(before: State, after: State, edit tx: Tx) {
  State { balances, top_ups, jobs, .. } = after

  top_ups_by_admin = top_ups.all_changes(before.top_ups, (_, _, _) => tx.role == admin_rank)
  tx.guard_rule("only an administrator adds credits", top_ups_by_admin)

  top_ups_are_final = top_ups.all_old_rows(before.top_ups, _ => false)
  kept_top_ups_are_final = tx.keeps_rule("a top-up is final", top_ups_are_final)
  proved require kept_top_ups_are_final

  purchases_add_up = top_ups.totals_match(
    before.top_ups,
    key: top_up => top_up.publisher,
    amount: top_up => top_up.credits,
    totals: balances,
    totals_before: before.balances,
    total: balance => balance.purchased,
  )
  kept_purchases_add_up =
    tx.keeps_rule("purchased credits are the sum of top-ups", purchases_add_up)
  proved require kept_purchases_add_up

  reservations_add_up = jobs.totals_match(
    before.jobs,
    key: job => job.publisher,
    amount: job => job.reserved(),
    totals: balances,
    totals_before: before.balances,
    total: balance => balance.reserved,
  )
  kept_reservations_add_up =
    tx.keeps_rule("reserved credits are the sum of unfinished jobs' estimates", reservations_add_up)
  proved require kept_reservations_add_up

  charges_only_fall = jobs.all_changes(before.jobs, (_, was, job) => {
    is_first_conversion = was?.stage is some(:leased(_)) and was?.redo is none
    is_first_conversion or (job?.charged() else 0) <= (was?.charged() else 0)
  })

  kept_charges_only_fall =
    tx.keeps_rule("a job's charge never rises after its first output", charges_only_fall)
  proved require kept_charges_only_fall

  charges_are_fair = jobs.all_changes(before.jobs, (_, was, job) => {
    job?.stage == was?.stage or is_charged_fairly(job)
  })

  kept_charges_are_fair =
    tx.keeps_rule("a job is charged for its verified pages, up to its estimate", charges_are_fair)
  proved require kept_charges_are_fair

  charges_add_up = jobs.totals_match(
    before.jobs,
    key: job => job.publisher,
    amount: job => job.charged(),
    totals: balances,
    totals_before: before.balances,
    total: balance => balance.spent,
  )
  kept_charges_add_up = tx.keeps_rule("spent credits are the sum of jobs' charges", charges_add_up)
  proved require kept_charges_add_up
}

fn is_charged_fairly(after: Job?) -> Bool {
  job = after else return true
  :done(delivery) = job.stage else return true
  limit = if job.redo is some(redo) { redo.charged } else { job.estimate }
  delivery.charged == if delivery.pages <= limit { delivery.pages } else { limit }
}
