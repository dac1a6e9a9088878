// Breaks each rule on documents on purpose.

test "an output is published under the caller's live lease, and only a ruling withdraws it" {
  other = attachments.fake_file("other")
  for before in [with_job(), with_lease(), with_output()] {
    expect broken_rule(before, tx_of("wes"), state => state.outputs.put(state.job_id(), other))
      == "an output is published under the caller's live lease, and only a ruling withdraws it"
  }
}

test "an output's size is limited by its job's estimate" {
  (size, broken) =
    each((160_000, ""), (160_001, "an output's size is limited by its job's estimate"))
  file = attachments.fake_file("a".repeat(size))
  expect broken_rule(with_lease(), tx_of("wes"), state => {
    deliver(edit state)
    state.outputs.put(state.job_id(), file)
    edit_job(edit state, job => if edit job.stage is :done(delivery) {
      delivery.output_sha256 = file.sha256
    })
  }) == broken
}

test "a withdrawn output is never published again for its job" {
  (pages, broken) = each((1, ""), (2, "a withdrawn output is never published again for its job"))
  var redoing = with_ruling(:redo)
  leased = ask(edit redoing, "will", Moment.epoch() + 1s) else panic("it's ready")
  expect broken_rule(redoing, tx_of("will"), state => {
    edit_dispute(edit state, dispute => dispute.job_id = "other")  // so that the code overlooks it
    (output, file) = document(pages)
    _ = state.deliver(tx_of("will"), leased.lease.id, output, file, start) catch e { panic("{e}") }
    edit_dispute(edit state, dispute => dispute.job_id = leased.job_id)
  }) == broken
}

test "a manuscript is kept unchanged just while its job is unfinished or disputed" {
  rule = "a manuscript is kept unchanged just while its job is unfinished or disputed"
  (manuscript, other) = (document(3).1, attachments.fake_file("other"))
  for file in [none, some(other)] {
    expect broken_rule(funded(), tx_of("ann"), state => {
      _ = submit(edit state, "ann", "a")
      set_manuscript(edit state, file)
    }) == rule

    for before in [with_job(), with_lease()] {
      expect broken_rule(before, tx_of("ann"), state => set_manuscript(edit state, file)) == rule
    }
  }

  expect broken_rule(funded(), tx_of("ann"), state => state.manuscripts.put("a", other)) == rule
  expect broken_rule(with_output(), tx_of("ann"), state => set_manuscript(edit state, manuscript))
    == rule
  expect broken_rule(with_lease(), tx_of("wes"), state => {
    kept = state.manuscripts.get(state.job_id())
    deliver(edit state)
    set_manuscript(edit state, kept)
  }) == rule
}
