// Breaks each rule on disputes on purpose.

test "only its publisher disputes a done job's output" {
  rule = "only its publisher disputes a done job's output"
  expect broken_rule(with_output(), tx_of("ann"), state => complain(edit state)) == ""
  expect broken_rule(with_output(), tx_of("root"), state => complain(edit state)) == rule
  expect broken_rule(with_output(), tx_of("ann"), state => {
    complain(edit state)
    edit_dispute(edit state, dispute => match each("attempt", "lease", "ruling") {
      "attempt" => dispute.attempt = 2
      "lease" => dispute.delivery.lease_id = "other"
      else => dispute.ruling = Ruling { decision: :refund, note: "mine" }
    })
  }) == rule
}

test "opening a dispute changes nothing else about its job, and needs the manuscript" {
  expect broken_rule(with_output(), tx_of("ann"), state => {
    complain(edit state)
    edit_job(edit state, job => job.last_setback = :lease_expired)
  }) == "only a dispute changes a finished job"

  rule = "a manuscript is kept unchanged just while its job is unfinished or disputed"
  for file in [none, some(attachments.fake_file("other"))] {
    expect broken_rule(with_dispute(), tx_of("ann"), state => set_manuscript(edit state, file))
      == rule
    expect broken_rule(with_output(), tx_of("ann"), state => {
      complain(edit state)
      set_manuscript(edit state, file)
    }) == rule
  }
}

test "only an administrator rules on a dispute" {
  decision = each(Decision.all)
  expect broken_rule(with_dispute(), tx_of("root"), state => decide(edit state, decision)) == ""
  expect broken_rule(with_dispute(), tx_of("ann"), state => decide(edit state, decision))
    == "only an administrator rules on a dispute"
}

test "nothing but a new ruling against an output withdraws it" {
  for before in [with_output(), with_dispute(), with_ruling(:reject)] {
    (id, job) = before.jobs.all().to_list()[0]
    expect broken_rule(before, tx_of("root"), state => state.refund(id, job))
      == "only a dispute changes a finished job"
    expect broken_rule(before, tx_of("root"), state => state.outputs.remove(id))
      == "an output is published under the caller's live lease, and only a ruling withdraws it"
  }
}

test "a dispute gets one ruling, which is carried out" {
  rule = "a dispute gets one ruling, which is carried out"
  for before in [with_dispute(), with_ruling(:reject)] {
    expect broken_rule(before, tx_of("root"), state => state.disputes.clear()) == rule
    expect broken_rule(before, tx_of("root"), state => {
      edit_dispute(edit state, dispute => dispute.ruling = Ruling { decision: :refund, note: "so" })
    }) == rule
  }

  for ruling in [none, some(Ruling { decision: :reject, note: "other" })] {
    expect broken_rule(with_ruling(:reject), tx_of("root"), state => {
      edit_dispute(edit state, dispute => dispute.ruling = ruling)
    }) == rule
  }

  expect broken_rule(with_dispute(), tx_of("root"), state => {
    decide(edit state, :reject)
    edit_dispute(edit state, dispute => dispute.reason = "other")
  }) == rule
}

fn edit_redo(edit state: State, make_edit: fn(edit Redo)) {
  edit_job(edit state, job => if edit job.redo is some(redo) { make_edit(edit redo) })
}

test "only a ruling sets the terms of a redo, which count on and bar the output's worker" {
  term = each("barred", "attempts")
  for (before, broken) in [
    (with_dispute(), "a dispute gets one ruling, which is carried out"),
    (with_ruling(:redo), "only a ruling sets the terms of a redo"),
  ] {
    expect broken_rule(before, tx_of("root"), state => {
      decide(edit state, :redo)
      edit_redo(edit state, redo => if term == "barred" {
        redo.barred = []
      } else {
        redo.earlier_attempts = 0
      })
    }) == broken
  }
}

test "a worker never gets a job once its output for it was withdrawn" {
  rule = "a worker never gets a job once its output for it was withdrawn"
  (worker, broken) = each(("will", ""), ("wes", rule))
  now = Moment.epoch() + 2h
  expect broken_rule(with_ruling(:redo), tx_of(worker, now), state => {
    edit_redo(edit state, redo => redo.barred = [])  // so that the code sees no reason to refuse
    expect ask(edit state, worker, now) is not none
    edit_redo(edit state, redo => redo.barred = ["wes"])
  }) == broken
}
