// Tests that asking for work stays quick, however many jobs are held back. Each would run far past
// a test's time limit if a request looked at every job.
import server/saved_state
import ./state { ask, drop, forget_tries, spoil_all, start, tx_of, with_backlog }

test "asking stays quick when thousands of jobs are held back" {
  var state = with_backlog(5_000, 2)
  var tx = tx_of("w0")  // Only the ids of one fake `Tx` are sure to differ.
  while state.lease_next(edit tx, start) is some(leased) {
    drop(edit state, leased, Moment.epoch())
  }

  if each(true, false) {
    forget_tries(edit state)
    for id in state.unsorted_retries() { state.sort_into_line(id) }
  }

  later = Moment.epoch() + 1m
  for _ in 0..20_000 { expect ask(edit state, "w0", later) is none }
  expect ask(edit state, "w1", later)?.job.attempts == some(2)
}

// Nor may a request look at every worker.
test "asking stays quick when thousands are held back for one active worker among thousands" {
  var state = with_backlog(5_001, 5_000), tx = tx_of("w999")
  expect state.lease_next(edit tx, start) is not none
  saved_state.act_as(edit tx, "w0")
  while state.lease_next(edit tx, start) is some(leased) {
    drop(edit state, leased, Moment.epoch())
  }

  for _ in 0..20_000 { expect ask(edit state, "w0", Moment.epoch() + 90m) is none }
  expect ask(edit state, "w0", Moment.epoch() + 2h + 1s)?.job.attempts == some(2)
}

test "asking stays quick for a worker that thousands of redos bar" {
  var state = with_backlog(3_000, 4), now = Moment.epoch()
  for round in 0..3 {
    now += 2h
    spoil_all(edit state, "w{round}", now)
    expect state.disputes.size() == 3_000 * (round + 1) and state.unsorted_retries().is_empty()
    for _ in 0..10_000 { expect ask(edit state, "w0", now) is none }
  }

  expect ask(edit state, "w3", now + 1s)?.job.attempts == some(4)
}
