// The stored data. This file has the tables. Its parts have the changes that can be made to them,
// and those in rules/ have the rules that every change has to follow.
part balances, disputes, ending_leases, holds, old_rows, queue, timers, tokens, validity
part rules/accounts
part rules/credits
part rules/leases
part rules/jobs
part rules/disputes
part rules/queue
part rules/documents

import error
import json { Json }
import server/attachments { File }
import server/saved_state { Tx }
import server/store
import ./credits { Balance, Credits }
import ./documents { Examined }
import ./ids
import ./job { Delivery, Job, Lease, Redo, Setback, extra_time, lease_length }
import ./queue_clock { QueueClock }

// `rank` is the number that the server library knows a role by.
pub table Role | rank: Int {
  publisher    | 1
  worker       | 2
}

// Administrators have no accounts. Their tokens are in a setting.
pub const admin_rank = 3

// A name or a reference that a client chooses.
pub type Label = Text where not it.is_blank() and it.size <= 200, "must have 1 to 200 bytes"

// What a client writes to explain itself.
pub type Reason = Text where not it.is_blank() and it.size <= 1_000, "must have 1 to 1,000 bytes"

pub data Account {
  name: Label,
  role: Role,
  token_hash: Text?,
  revocations: Size = 0,  // How many times its token has been revoked.
}

pub data AccountIndexes {
  name: store.Index<Text>,
  token_hash: store.Index<Text>,
  role_with_token: store.Index<Text>,
}

pub AccountIndexes is store.Indexes<Text, Account> {
  fn add_keys(edit self, _id: Text, account: Account) {
    @name.add_unique(account.name)
    if account.token_hash is some(hash) {
      @token_hash.add_unique(hash)
      @role_with_token.add(account.role.name)
    }
  }
}

pub type Purchase = Credits where it > 0

pub data TopUp { publisher: Text, credits: Purchase }

pub data JobIndexes {
  publisher: store.Index<Text>,
  reference: store.Index<(Text, Text)>,
  ready_at: store.Index<Moment>,
  line: store.Index<(Text, Moment)>,
  lease_ends: store.Index<Moment>,
  leased_to: store.Index<(Text, Int)>,
}

pub JobIndexes is store.Indexes<Text, Job> {
  fn add_keys(edit self, id: Text, job: Job) {
    @publisher.add(job.publisher)
    @reference.add_unique((job.publisher, job.reference))
    if job.stage is :queued(ready_at) {
      @ready_at.add(ready_at)
      @line.add((line_of(id, job), ready_at))
    }

    if job.stage is :leased(lease) {
      @lease_ends.add(lease.expires_at)
      @leased_to.add((lease.worker, lease.revocations))
    }
  }
}

// A record of who was given a lease, which outlasts it. Only the job says whether it still holds.
pub data Grant { job_id: Text, worker: Text }

pub data GrantIndexes { job: store.Index<Text> }

pub GrantIndexes is store.Indexes<Text, Grant> {
  fn add_keys(edit self, _lease_id: Text, grant: Grant) { @job.add(grant.job_id) }
}

pub type State {
  pub accounts: store.Table<Text, Account, store.InMemory, AccountIndexes> = store.Table(),
  balances: store.Table<Text, Balance> = store.Table(),  // by publisher
  top_ups: store.Table<Text, TopUp> = store.Table(),     // by the payment's reference
  pub readonly jobs: store.Table<Text, Job, store.InMemory, JobIndexes> = store.Table(),
  grants: store.Table<Text, Grant, store.InMemory, GrantIndexes> = store.Table(),  // by lease
  manuscripts: store.Table<Text, File> = store.Table(),                            // by job
  outputs: store.Table<Text, File> = store.Table(),                                // by job
  pub readonly disputes: store.Table<Text, Dispute, store.InMemory, DisputeIndexes> = store.Table(),
  // by worker
  activity: store.Table<Text, Activity, store.InMemory, ActivityIndexes> = store.Table(),
  pub readonly clock: QueueClock = QueueClock.new(),
  last_tick: store.Table<Int, MonotonicTime, store.Unsaved> = store.Table(),  // one row, at 0
  // by job
  pub readonly timers: store.Table<Text, Timer, store.Unsaved, TimerIndexes> = store.Table(),
}

pub State is store.Tables

pub const database = saved_state.Database<State>.new()

pub fn State.has_role(self, id: Str, role: Role) -> Bool {
  @accounts.get(id) is some(account) and account.role == role
}

pub State is saved_state.Stored {
  keeps_files = true

  // A token may be revoked while a request that used it is still running.
  fn check_caller(self, user: saved_state.AppUser, _now: Moment) {
    hash = user.key_hash else return
    if @account_by_token(hash) is none { fail error.new(401, code: "token_revoked") }
  }

  // Each subject's rules are in a file in rules/. The helpers there repeat some of the code's work
  // on purpose, so that one slip can't change both a rule and the code that it checks.
  fn rules(before: State, after: State, edit tx: Tx) {
    // A new table won't compile until it's listed here, as a reminder to give it rules.
    State {
      accounts: _,
      balances: _,
      top_ups: _,
      jobs: _,
      grants: _,
      manuscripts: _,
      outputs: _,
      disputes: _,
      activity: _,
      clock: _,
      last_tick: _,
      timers: _,
    } = after

    check_account_rules(before, after, edit tx)
    check_credit_rules(before, after, edit tx)
    check_lease_rules(before, after, edit tx)
    check_job_rules(before, after, edit tx)
    check_dispute_rules(before, after, edit tx)
    check_queue_rules(before, after, edit tx)
    check_document_rules(before, after, edit tx)

    // Only the tests that break a rule on purpose skip this. package.stet lets nothing else.
    if not tx.skips_proof {
      proved require if before.is_valid() { after.is_valid() }
    }
  }
}
