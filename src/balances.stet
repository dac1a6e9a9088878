// Finding a publisher's balance, and adding a payment to it. Jobs move credits in queue.stet.
part of state

pub fn State.balance_of(self, publisher: Str) -> Balance {
  @balances.get(publisher) else Balance.empty()
}

// Credits a payment. Returns false, and changes nothing, if it has been credited already.
pub fn State.top_up(edit self, reference: Str, take top_up: TopUp) -> Bool {
  claim if (old self).has_role(top_up.publisher, :publisher)
      and (old @top_ups).row(reference) is none
      and (old self).balance_of(top_up.publisher).purchased + top_up.credits <= 1_000_000_000_000 {
    succeeds
      and result
      and @available_to(top_up.publisher)
        == (old self).available_to(top_up.publisher) + top_up.credits
  }

  claim if (old @top_ups).row(reference) is not none { identical(self, old self) }

  // A payment is never confirmed unless it's the one that's recorded under its reference.
  claim if succeeds { @top_ups.row(reference) == some(old top_up) }

  if not @has_role(top_up.publisher, :publisher) { fail error.not_found() }
  if @top_ups.get(reference) is some(earlier) {
    if earlier == top_up { return false }
    fail error.conflict("Another payment has that reference.", code: "reference_taken")
  }

  balance = @balance_of(top_up.publisher).topped_up(top_up.credits)
    else fail error.conflict("The account can't hold that many credits.", code: "too_many_credits")
  @balances.put(top_up.publisher, balance)
  @top_ups.insert(reference, top_up)
  true
}
