// The rules on accounts and their tokens.
part of state

fn check_account_rules(before: State, after: State, edit tx: Tx) {
  State { accounts, .. } = after

  accounts_by_admin = accounts.all_changes(before.accounts, (_, _, _) => tx.role == admin_rank)
  tx.guard_rule("only an administrator changes accounts", accounts_by_admin)

  revocations_are_counted =
    accounts.all_changes(before.accounts, (_, was, account) => counts_revocations(was, account))
  kept_revocations_are_counted =
    tx.keeps_rule("each revocation is counted, and nothing else is", revocations_are_counted)
  proved require kept_revocations_are_counted
}

fn counts_revocations(before: Account?, after: Account?) -> Bool {
  account = after else return false
  added = account.revocations - (before?.revocations else 0)
  if account.token_hash is not none { return added == 0 }
  added == 1 or (added == 0 and before?.token_hash is none)
}
