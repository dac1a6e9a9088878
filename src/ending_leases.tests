// Tests of how a lease ends that a scene can't make. The first two look between its steps. The
// others run a real store, since a scene's full disk refuses even the store's reserve.
import system { FakeDisk }
import tasks
import server/http
import server/rules
import ./expiry

// Its timer isn't stopped until a later change.
test "a lease is over from the very change that revokes its worker's token" {
  var state = with_lease()
  revoke(edit state, "wes")
  expect state.extend_lease(tx_of("wes"), state.lease_id(), start) fails error.Error {
    status: 409,
    ..,
  }
}

test "a lease whose timer hasn't been resumed is neither used nor called over" {
  var state = with_lease()
  state.timers.clear()
  id = state.lease_id()
  expect state.leased_manuscript(id, "wes", Moment.epoch(), start) fails error.Error { .. }
  expect state.stop_timer_on_refusal(tx_of("wes"), id, start) fails error.Error { status: 503, .. }
}

fn change_as(user_id: Str, make_edit: fn(edit State, edit Tx) fails error.Error) {
  database.change(rules.no_caller(), (state, tx) => {
    saved_state.act_as(edit tx, user_id)
    make_edit(edit state, edit tx)
  })
}

fn run_expiries_for(duration: Duration) {
  tasks.race(
    () => expiry.stop_overdue_timers(),
    () => expiry.expire_other_revoked_leases(),
    () => expiry.save_expiries(),
    () => { _ = tasks.sleep(duration) },
  )
}

test "a lease's expiry is saved even when the disk is full"
    with Fs, Disk, FileInfo, FileControl = FakeDisk.new() {
  (attempt, reserved) = each((1, 3), (3, 0))
  with saved_state.Store = database.open_in("data") {
    http.as_staff(admin_rank, root => database.change(root, (state, _) => {
      add_account(edit state, "ann", :publisher)
      add_account(edit state, "wes", :worker)
      pay(edit state, "first")
    }))

    (manuscript, file) = document(3)
    change_as("ann", (state, tx) => { _ = state.submit(tx, "a", manuscript, file, ids.new_salt()) })
    for i in 1..=attempt {
      change_as("wes", (state, tx) => { _ = state.lease_next(edit tx, Clock.monotonic()) })
      if i == attempt { Fs.free_bytes = 0 }
      run_expiries_for(11m)
    }

    job = database.state().jobs.all().values()[0]
    expect job.attempts == attempt and job.stage is :queued(_) | :failed
    expect database.state().balance_of("ann").reserved == reserved

    // Other changes are still refused.
    expect change_as("ann", (state, tx) => {
      _ = state.submit(tx, "b", manuscript, file, ids.new_salt())
    }) fails error.Error { status: 507, .. }
  }
}

fn revoke_as_root(worker: Str) {
  http.as_staff(admin_rank, root => database.change(root, (state, tx) => {
    tx.allow_when_full()
    state.revoke_token(worker)
  }))

  expiry.expire_first_revoked_leases(worker)
  run_expiries_for(10s)
}

test "on a full disk, thousands of revoked leases leave room to revoke the next worker"
    with Fs, Disk, FileInfo, FileControl = FakeDisk.new() {
  set_time_limit(120s)
  with saved_state.Store = database.open_in("data") {
    http.as_staff(admin_rank, root => database.change(root, (state, _) => {
      add_account(edit state, "ann", :publisher)
      for worker in ["wes", "will"] { issue_token(edit state, worker) }
      _ = state.top_up("first", TopUp { publisher: "ann", credits: 99_999 })
    }))

    (manuscript, file) = document(3)
    for i in 0..=6_000 {
      change_as("ann", (state, tx) => {
        _ = state.submit(tx, "job{i}", manuscript, file, ids.new_salt())
      })

      change_as(if i == 0 { "will" } else { "wes" }, (state, tx) => {
        _ = state.lease_next(edit tx, Clock.monotonic())
      })
    }

    Fs.free_bytes = 0
    for worker in ["wes", "will"] { revoke_as_root(worker) }
    expect database.state().jobs.count_by(it => it.leased_to, ("will", 0)) == 0

    Fs.free_bytes = 1 << 30
    run_expiries_for(30s)
    expect database.state().jobs.all().values().all(job => job.stage is :queued(_))
  }
}
