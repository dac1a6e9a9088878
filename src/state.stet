// The stored data, and the rules that every change to it has to follow.
part disputes, holds, queue, timers, validity
part rules/accounts, rules/credits, rules/leases, rules/jobs

import error
import json { Json }
import server/attachments { File }
import server/saved_state { Tx }
import server/store
import ./credits { Balance, Credits }
import ./documents { Examined }
import ./ids
import ./job { Delivery, Job, Lease, Redo, Setback, extra_time, lease_length }
import ./queue_clock { QueueClock }

// `rank` is the number that the server library knows a role by.
pub table Role | rank: Int {
  publisher    | 1
  worker       | 2
}

// Administrators have no accounts. Their tokens are in a setting.
pub const admin_rank = 3

// A name or a reference that a client chooses.
pub type Label = Text where not it.is_blank() and it.size <= 200, "must have 1 to 200 bytes"

// What a client writes to explain itself.
pub type Reason = Text where not it.is_blank() and it.size <= 1_000, "must have 1 to 1,000 bytes"

pub data Account {
  name: Label,
  role: Role,
  token_hash: Text?,
  revocations: Size = 0,  // How many times its token has been revoked.
}

pub data AccountIndexes {
  name: store.Index<Text>,
  token_hash: store.Index<Text>,
  role_with_token: store.Index<Text>,
}

pub AccountIndexes is store.Indexes<Text, Account> {
  fn add_keys(edit self, _id: Text, account: Account) {
    @name.add_unique(account.name)
    if account.token_hash is some(hash) {
      @token_hash.add_unique(hash)
      @role_with_token.add(account.role.name)
    }
  }
}

pub type Purchase = Credits where it > 0

pub data TopUp { publisher: Text, credits: Purchase }

pub data JobIndexes {
  publisher: store.Index<Text>,
  reference: store.Index<(Text, Text)>,
  ready_at: store.Index<Moment>,
  line: store.Index<(Text, Moment)>,
  lease_ends: store.Index<Moment>,
  leased_to: store.Index<(Text, Int)>,
}

pub JobIndexes is store.Indexes<Text, Job> {
  fn add_keys(edit self, id: Text, job: Job) {
    @publisher.add(job.publisher)
    @reference.add_unique((job.publisher, job.reference))
    if job.stage is :queued(ready_at) {
      @ready_at.add(ready_at)
      @line.add((line_of(id, job), ready_at))
    }

    if job.stage is :leased(lease) {
      @lease_ends.add(lease.expires_at)
      @leased_to.add((lease.worker, lease.revocations))
    }
  }
}

// A record of who was given a lease, which outlasts it. Only the job says whether it still holds.
pub data Grant { job_id: Text, worker: Text }

pub data GrantIndexes { job: store.Index<Text> }

pub GrantIndexes is store.Indexes<Text, Grant> {
  fn add_keys(edit self, _lease_id: Text, grant: Grant) { @job.add(grant.job_id) }
}

pub type State {
  pub accounts: store.Table<Text, Account, store.InMemory, AccountIndexes> = store.Table(),
  balances: store.Table<Text, Balance> = store.Table(),  // by publisher
  top_ups: store.Table<Text, TopUp> = store.Table(),     // by the payment's reference
  pub readonly jobs: store.Table<Text, Job, store.InMemory, JobIndexes> = store.Table(),
  grants: store.Table<Text, Grant, store.InMemory, GrantIndexes> = store.Table(),  // by lease
  manuscripts: store.Table<Text, File> = store.Table(),                            // by job
  outputs: store.Table<Text, File> = store.Table(),                                // by job
  pub readonly disputes: store.Table<Text, Dispute, store.InMemory, DisputeIndexes> = store.Table(),
  // by worker
  activity: store.Table<Text, Activity, store.InMemory, ActivityIndexes> = store.Table(),
  pub readonly clock: QueueClock = QueueClock.new(),
  last_tick: store.Table<Int, MonotonicTime, store.Unsaved> = store.Table(),  // one row, at 0
  // by job
  pub readonly timers: store.Table<Text, Timer, store.Unsaved, TimerIndexes> = store.Table(),
}

pub State is store.Tables

pub const database = saved_state.Database<State>.new()

// Returns the id and the account that a token with this hash signs in to.
pub fn State.account_by_token(self, hash: Str) -> (Text, Account)? {
  @accounts.find(it => it.token_hash, hash)
}

pub fn State.has_role(self, id: Str, role: Role) -> Bool {
  @accounts.get(id) is some(account) and account.role == role
}

// Takes the account's token away, and so ends its leases. It edits one row however many those are,
// which a full disk has room for.
pub fn State.revoke_token(edit self, id: Str) {
  claim succeeds == ((old @accounts).row(id) is not none)
  claim if succeeds and (old self).has_right_revocations() {
    every lease_id: Text {
      every now: Moment {
        every real_time: MonotonicTime { not @is_live(lease_id, id, now, real_time) }
      }
    }
  }

  var account = error.found(@accounts.get(id))
  account.token_hash = none
  account.revocations += 1
  @accounts.put(id, account)
}

fn State.revocations_of(self, id: Str) -> Size { @accounts.get(id)?.revocations else 0 }

// Whether the lease's worker has had its token revoked since the lease was given.
fn State.is_revoked(self, lease: Lease) -> Bool {
  lease.revocations < @revocations_of(lease.worker)
}

pub fn State.balance_of(self, publisher: Str) -> Balance {
  @balances.get(publisher) else Balance.empty()
}

// Credits a payment. Returns false, and changes nothing, if it has been credited already.
pub fn State.top_up(edit self, reference: Str, take top_up: TopUp) -> Bool {
  claim if (old self).has_role(top_up.publisher, :publisher)
      and (old @top_ups).row(reference) is none
      and (old self).balance_of(top_up.publisher).purchased + top_up.credits <= 1_000_000_000_000 {
    succeeds
      and result
      and @available_to(top_up.publisher)
        == (old self).available_to(top_up.publisher) + top_up.credits
  }

  claim if (old @top_ups).row(reference) is not none { identical(self, old self) }

  // A payment is never confirmed unless it's the one that's recorded under its reference.
  claim if succeeds { @top_ups.row(reference) == some(old top_up) }

  if not @has_role(top_up.publisher, :publisher) { fail error.not_found() }
  if @top_ups.get(reference) is some(earlier) {
    if earlier == top_up { return false }
    fail error.conflict("Another payment has that reference.", code: "reference_taken")
  }

  balance = @balance_of(top_up.publisher).topped_up(top_up.credits)
    else fail error.conflict("The account can't hold that many credits.", code: "too_many_credits")
  @balances.put(top_up.publisher, balance)
  @top_ups.insert(reference, top_up)
  true
}

pub State is saved_state.Stored {
  keeps_files = true

  // A token may be revoked while a request that used it is still running.
  fn check_caller(self, user: saved_state.AppUser, _now: Moment) {
    hash = user.key_hash else return
    if @account_by_token(hash) is none { fail error.new(401, code: "token_revoked") }
  }

  // Each subject's rules are in a file in rules/. They work things out for themselves, or call a
  // function whose claim says just what it returns, so that one slip can't change both a rule and
  // the code that it checks. Don't merge their helpers with that code.
  fn rules(before: State, after: State, edit tx: Tx) {
    // A new table won't compile until it's listed here.
    State {
      accounts: _,
      balances: _,
      top_ups: _,
      jobs,
      grants,
      manuscripts,
      outputs,
      disputes,
      activity,
      clock,
      last_tick,
      timers: _,
    } = after

    check_account_rules(before, after, edit tx)
    check_credit_rules(before, after, edit tx)
    check_lease_rules(before, after, edit tx)
    check_job_rules(before, after, edit tx)

    is_admin = tx.role == admin_rank

    published_once = outputs.all_changes(before.outputs, (id, was, file) => {
      if file is none { return is_withdrawn(before, after, id) }
      was is none
        and is_callers_live_lease(before.jobs.get(id), before.timers.get(id), tx)
        and is_output_of(file, before.jobs.get(id), jobs.get(id))
    })

    kept_published_once = tx.keeps_rule(
      "an output is published under the caller's live lease, and only a ruling withdraws it",
      published_once,
    )
    proved require kept_published_once

    outputs_fit = outputs.all_changes(before.outputs, (id, _, file) => {
      size = file?.blob.size else return true
      jobs.get(id) is some(job) and size <= 100_000 + 20_000 * job.estimate and size <= 16_777_216
    })

    kept_outputs_fit =
      tx.keeps_rule("an output's size is limited by its job's estimate", outputs_fit)
    proved require kept_outputs_fit

    withdrawals_hold = outputs.all_changes(before.outputs, (id, _, file) => {
      not before.is_withdrawn_output(id, file?.sha256 else return true)
    })

    kept_withdrawals_hold =
      tx.keeps_rule("a withdrawn output is never published again for its job", withdrawals_hold)
    proved require kept_withdrawals_hold

    has_ticked = is_one_tick(before, after, tx.now)
    is_still =
      clock == before.clock and last_tick.all_changes(before.last_tick, (_, was, _) => was is none)
    kept_clock_keeps_pace = tx.keeps_rule(
      "the queue's clock keeps pace with the server's, and never goes back",
      has_ticked or is_still,
    )
    proved require kept_clock_keeps_pace

    waits_its_turn = jobs.all_changes(before.jobs, (_, was, job) => {
      is_ready_on_time(was, job, if has_ticked { clock.time } else { none })
    })

    kept_waits_its_turn =
      tx.keeps_rule("a new job is ready at once, and a retry after 30 seconds", waits_its_turn)
    proved require kept_waits_its_turn

    redos_by_ruling = jobs.all_changes(before.jobs, (id, was, job) => {
      job?.redo == was?.redo or is_withdrawn(before, after, id)
    })

    kept_redos_by_ruling = tx.keeps_rule("only a ruling sets the terms of a redo", redos_by_ruling)
    proved require kept_redos_by_ruling

    bars_hold = jobs.all_changes(before.jobs, (_, _, job) => respects_bars(job))
    kept_bars_hold =
      tx.keeps_rule("a worker never gets a job once its output for it was withdrawn", bars_hold)
    proved require kept_bars_hold

    others_go_first = jobs.all_changes(before.jobs, (id, _, job) => {
      lease = lease_of(job) else return true
      not before.is_held_back(id, lease.worker, clock.time)
    })

    kept_others_go_first = tx.keeps_rule(
      "a worker gets a job again only once all have tried it, or after an hour all that are active",
      others_go_first,
    )
    proved require kept_others_go_first

    disputes_are_fair = disputes.all_changes(before.disputes, (id, was, dispute) => {
      new = dispute else return true
      was is not none or is_opened_fairly(before, after, id, new, tx)
    })

    kept_disputes_are_fair =
      tx.keeps_rule("only its publisher disputes a done job's output", disputes_are_fair)
    proved require kept_disputes_are_fair

    rulings_by_admin = disputes.all_old_rows(before.disputes, _ => is_admin)
    tx.guard_rule("only an administrator rules on a dispute", rulings_by_admin)

    rulings_hold = disputes.all_changes(before.disputes, (id, was, dispute) => {
      open = was else return true
      closed = dispute else return false
      open == Dispute { ..closed, ruling: none } and is_carried_out(before, after, id, closed)
    })

    kept_rulings_hold =
      tx.keeps_rule("a dispute gets one ruling, which is carried out", rulings_hold)
    proved require kept_rulings_hold

    // A change to any of these tables could part a job from its manuscript, so this looks at each.
    manuscripts_follow_jobs = jobs.all_changes(
      before.jobs,
      (id, _, _) => manuscript_follows(before, after, id),
    )
      and disputes.all_changes(before.disputes, (_, _, dispute) => {
        manuscript_follows(before, after, dispute?.job_id else return true)
      })
      and manuscripts.all_changes(before.manuscripts, (id, was, file) => {
        if file is none {
          not needs_manuscript(after, id)
        } else {
          was is none
            and needs_manuscript(after, id)
            and file?.sha256 == jobs.get(id)?.manuscript_sha256
        }
      })

    kept_manuscripts_follow_jobs = tx.keeps_rule(
      "a manuscript is kept unchanged just while its job is unfinished or disputed",
      manuscripts_follow_jobs,
    )
    proved require kept_manuscripts_follow_jobs

    activity_follows_leases = grants.all_changes(before.grants, (_, _, grant) => {
      worker = grant?.worker else return true
      has_ticked and activity.get(worker)?.leased_at == some(clock.time)
    })
      and activity.all_changes(before.activity, (worker, _, _) => {
        not grants.all_changes(before.grants, (_, _, grant) => grant?.worker != some(worker))
      })

    kept_activity_follows_leases = tx.keeps_rule(
      "each lease makes its worker active from then on, and nothing else changes who is",
      activity_follows_leases,
    )
    proved require kept_activity_follows_leases

    // Only the tests that break a rule on purpose skip this. package.stet lets nothing else.
    if not tx.skips_proof {
      proved require if before.is_valid() { after.is_valid() }
    }
  }
}

fn is_one_tick(before: State, after: State, now: Moment) -> Bool {
  passed = now - before.clock.server_time
  by_clock = if passed < 0s { 30s } else { max(passed, 1us) }
  real_time = after.last_tick.get(0) else return false
  really = real_time - (before.last_tick.get(0) else real_time)
  after.clock.server_time == now
    and after.clock.time
      == before.clock.time + if really > by_clock + 1s { really } else { by_clock }
}

// Whether all that happened to the job is that it was given a new dispute.
fn is_newly_disputed(before: State, after: State, job_id: Str) -> Bool {
  was = before.jobs.get(job_id) else return false
  job = after.jobs.get(job_id) else return false
  id = job.dispute_id else return false
  job == Job { ..was, dispute_id: id }
    and not before.disputes.has(id)
    and after.disputes.get(id)?.job_id == some(job_id)
}

fn is_opened_fairly(before: State, after: State, id: Str, dispute: Dispute, tx: Tx) -> Bool {
  job = before.jobs.get(dispute.job_id) else return false
  job.publisher == tx.user_id
    and job.stage == :done(dispute.delivery)
    and job.attempts == dispute.attempt
    and dispute.ruling is none
    and after.jobs.get(dispute.job_id)?.dispute_id == some(id)
}

// Whether the job's dispute has just been decided against its output.
fn is_withdrawn(before: State, after: State, job_id: Str) -> Bool {
  id = before.jobs.get(job_id)?.dispute_id else return false
  was = before.disputes.get(id) else return false
  was.job_id == job_id
    and was.ruling is none
    and after.disputes.get(id)?.ruling is some(ruling)
    and ruling.decision != :reject
}

// Whether the disputed job has changed just as the ruling says.
fn is_carried_out(before: State, after: State, id: Str, dispute: Dispute) -> Bool {
  was = before.jobs.get(dispute.job_id) else return false
  job = after.jobs.get(dispute.job_id) else return false
  ruling = dispute.ruling else return false
  if was.dispute_id != some(id) or was.stage != :done(dispute.delivery) { return false }
  match ruling.decision {
    :reject => job == was
    :refund => job == Job { ..was, stage: :refunded } and not after.outputs.has(dispute.job_id)
    :redo => job.stage is :queued(_)
      and not after.outputs.has(dispute.job_id)
      and before.grants.get(dispute.delivery.lease_id) is some(grant)
      and job.redo is some(redo)
      and redo.charged == dispute.delivery.charged
      and redo.earlier_attempts == was.attempts
      and redo.barred == (was.redo?.barred else []) + [grant.worker]
  }
}

fn needs_manuscript(state: State, job_id: Str) -> Bool {
  job = state.jobs.get(job_id)
  is_unfinished(job)
    or (job?.dispute_id is some(id)
      and state.disputes.get(id) is some(dispute)
      and dispute.ruling is none)
}

fn manuscript_follows(before: State, after: State, job_id: Str) -> Bool {
  is_needed = needs_manuscript(after, job_id)
  is_needed == needs_manuscript(before, job_id) or after.manuscripts.has(job_id) == is_needed
}

fn respects_bars(after: Job?) -> Bool {
  lease = lease_of(after) else return true
  redo = after?.redo else return true
  not redo.barred.has(lease.worker)
}

fn is_output_of(file: File?, before: Job?, after: Job?) -> Bool {
  after?.stage is some(:done(delivery))
    and file?.sha256 == delivery.output_sha256
    and lease_of(before)?.id == some(delivery.lease_id)
}

// `queue_time` is none unless the change brought the queue's clock up to date.
fn is_ready_on_time(before: Job?, after: Job?, queue_time: Moment?) -> Bool {
  some(:queued(ready_at)) = after?.stage else return true
  match before?.stage {
    none | some(:done(_)) => queue_time is some(now) and ready_at == now
    some(:queued(was_ready_at)) => ready_at == was_ready_at
    some(_) => queue_time is some(now) and ready_at == now + 30s
  }
}
