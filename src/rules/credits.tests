// Breaks each rule on credits on purpose.

test "only an administrator adds credits" {
  expect broken_rule(funded(), tx_of("root"), state => pay(edit state, "second")) == ""
  expect broken_rule(funded(), tx_of("ann"), state => pay(edit state, "second"))
    == "only an administrator adds credits"
}

test "a top-up is final" {
  expect broken_rule(funded(), tx_of("root"), state => state.top_ups.remove("first"))
    == "a top-up is final"
}

test "purchased credits are the sum of top-ups" {
  richer = funded().balance_of("ann").topped_up(1) else panic("it's far from the limit")
  expect broken_rule(funded(), tx_of("root"), state => state.balances.put("ann", richer))
    == "purchased credits are the sum of top-ups"
}

test "reserved credits are the sum of unfinished jobs' estimates" {
  reserved = funded().balance_of("ann").reserving(1) else panic("she has 10")
  expect broken_rule(funded(), tx_of("ann"), state => state.balances.put("ann", reserved))
    == "reserved credits are the sum of unfinished jobs' estimates"
}

test "a job's charge never rises after its first output" {
  var redoing = with_ruling(:redo)
  leased = ask(edit redoing, "will", Moment.epoch() + 1s) else panic("it's ready")
  for (charged, broken) in [(2, ""), (3, "a job's charge never rises after its first output")] {
    expect broken_rule(redoing, tx_of("will"), state => {
      (output, file) = document(3)
      _ = state.deliver(tx_of("will"), leased.lease.id, output, file, start) catch e {
        panic("{e}")
      }

      edit_job(edit state, job => if edit job.stage is :done(delivery) {
        delivery.charged = charged
      })
    }) == broken
  }
}

test "a job is charged for its verified pages, up to its estimate" {
  expect broken_rule(with_lease(), tx_of("wes"), state => {
    deliver(edit state)
    edit_job(edit state, job => if edit job.stage is :done(delivery) { delivery.pages = 1 })
  }) == "a job is charged for its verified pages, up to its estimate"
}

test "spent credits are the sum of jobs' charges" {
  charged_twice =
    with_output().balance_of("ann").reserving(2)?.settling(2, 2) else panic("she has 8")
  expect broken_rule(with_output(), tx_of("wes"), state => state.balances.put("ann", charged_twice))
    == "spent credits are the sum of jobs' charges"
}
