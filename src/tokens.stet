// Finding an account by its token, and revoking that.
part of state

// Returns the id and the account that a token with this hash signs in to.
pub fn State.account_by_token(self, hash: Str) -> (Text, Account)? {
  @accounts.find(it => it.token_hash, hash)
}

// Takes the account's token away, and so ends its leases. It edits one row however many those are,
// which a full disk has room for.
pub fn State.revoke_token(edit self, id: Str) {
  claim succeeds == ((old @accounts).row(id) is not none)
  claim if succeeds and (old self).has_right_revocations() {
    every lease_id: Text {
      every now: Moment {
        every real_time: MonotonicTime { not @is_live(lease_id, id, now, real_time) }
      }
    }
  }

  var account = error.found(@accounts.get(id))
  account.token_hash = none
  account.revocations += 1
  @accounts.put(id, account)
}

fn State.revocations_of(self, id: Str) -> Size { @accounts.get(id)?.revocations else 0 }

// Whether the lease's worker has had its token revoked since the lease was given.
fn State.is_revoked(self, lease: Lease) -> Bool {
  lease.revocations < @revocations_of(lease.worker)
}
