// The rules on the queue: its clock, when a job is ready, and whom a retry is held back for.
part of state

fn check_queue_rules(before: State, after: State, edit tx: Tx) {
  State { jobs, grants, activity, clock, last_tick, .. } = after

  has_ticked = is_one_tick(before, after, tx.now)
  is_still =
    clock == before.clock and last_tick.all_changes(before.last_tick, (_, was, _) => was is none)
  kept_clock_keeps_pace = tx.keeps_rule(
    "the queue's clock keeps pace with the server's, and never goes back",
    has_ticked or is_still,
  )
  proved require kept_clock_keeps_pace

  waits_its_turn = jobs.all_changes(before.jobs, (_, was, job) => {
    is_ready_on_time(was, job, if has_ticked { clock.time } else { none })
  })

  kept_waits_its_turn =
    tx.keeps_rule("a new job is ready at once, and a retry after 30 seconds", waits_its_turn)
  proved require kept_waits_its_turn

  others_go_first = jobs.all_changes(before.jobs, (id, _, job) => {
    lease = lease_of(job) else return true
    not before.is_held_back(id, lease.worker, clock.time)
  })

  kept_others_go_first = tx.keeps_rule(
    "a worker gets a job again only once all have tried it, or after an hour all that are active",
    others_go_first,
  )
  proved require kept_others_go_first

  activity_follows_leases = grants.all_changes(before.grants, (_, _, grant) => {
    worker = grant?.worker else return true
    has_ticked and activity.get(worker)?.leased_at == some(clock.time)
  })
    and activity.all_changes(before.activity, (worker, _, _) => {
      not grants.all_changes(before.grants, (_, _, grant) => grant?.worker != some(worker))
    })

  kept_activity_follows_leases = tx.keeps_rule(
    "each lease makes its worker active from then on, and nothing else changes who is",
    activity_follows_leases,
  )
  proved require kept_activity_follows_leases
}

fn is_one_tick(before: State, after: State, now: Moment) -> Bool {
  passed = now - before.clock.server_time
  by_clock = if passed < 0s { 30s } else { max(passed, 1us) }
  real_time = after.last_tick.get(0) else return false
  really = real_time - (before.last_tick.get(0) else real_time)
  after.clock.server_time == now
    and after.clock.time
      == before.clock.time + if really > by_clock + 1s { really } else { by_clock }
}

// `queue_time` is none unless the change brought the queue's clock up to date.
fn is_ready_on_time(before: Job?, after: Job?, queue_time: Moment?) -> Bool {
  some(:queued(ready_at)) = after?.stage else return true
  match before?.stage {
    none | some(:done(_)) => queue_time is some(now) and ready_at == now
    some(:queued(was_ready_at)) => ready_at == was_ready_at
    some(_) => queue_time is some(now) and ready_at == now + 30s
  }
}
