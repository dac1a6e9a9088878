// Breaks each rule on accounts on purpose.

test "only an administrator changes accounts" {
  expect broken_rule(State {}, tx_of("root"), state => add_account(edit state, "ann", :worker))
    == ""
  expect broken_rule(State {}, tx_of("ann"), state => add_account(edit state, "ann", :worker))
    == "only an administrator changes accounts"
}

test "each revocation is counted, and nothing else is" {
  rule = "each revocation is counted, and nothing else is"
  var before = funded()
  issue_token(edit before, "wes")
  revoke(edit before, "will")
  expect broken_rule(before, tx_of("root"), state => revoke(edit state, "wes")) == ""
  expect broken_rule(
    before,
    tx_of("root"),
    state => match each("missed", "extra", "reset", "gone") {
      "missed" => add_account(edit state, "wes", :worker)
      "extra" => expect state.accounts.update("wes", account => account.revocations += 1)
      "reset" => issue_token(edit state, "will")
      else => state.accounts.remove("will")
    },
  ) == rule
}
