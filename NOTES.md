# Notes

## Rules that must always hold
"I" is a publisher.

1. I'm charged once at most for a job, however often a request is repeated or the work is retried
   or redone. I pay for the pages that the service counted in the output, never for a blank one, and
   never more than was reserved. The charge never rises.
2. A job that finally fails or is refunded costs me nothing, and I get its reserved credits back. I
   never get back more than I paid.
3. My balance never goes negative, and each credit that I bought is available, reserved for an
   unfinished job or spent on one that's done or being redone.
4. Only an administrator makes accounts or adds credits, and a payment is credited once.
5. Only one worker at a time has the right to work on a job. Once its lease has expired or its token has
   been revoked, that lease can never publish or be extended, even if nobody has taken over. While the
   service runs, however the clock is set and however often its worker asks, a lease lasts at most 10
   real minutes (60 if it was extended), and stays over once it has been refused as over.
6. If I can pay for a job and am within my quota, it's accepted. It gets three attempts before it
   fails, and so does each redo. Extending a lease uses no attempt, and moves none of my credits.
7. No job that became ready later is leased ahead of mine, except to a worker that mine is held back
   from, or whose output for it was withdrawn.
8. A worker never gets a job a second time while an active worker with a token hasn't tried it. Until
   the job has been ready for an hour, that goes for every worker with a token.
9. My manuscript is kept unchanged just while its job is unfinished, is being redone or has an open
   dispute. A done job always has its output, and a new output never has more bytes than its job's
   estimate allows.
10. Only an administrator's one ruling on my own dispute withdraws my output. That output is never
    published for the job again, and its worker never gets the job again.
11. No other publisher sees my jobs, my outputs or my balance, or gets a reply that depends on them.
    A worker can start to fetch my manuscript only while it holds the lease. I never see which worker
    made an output.

## Other rules that a user would notice

### Leases and uploads
- An upload has to be received, examined and accepted before `expires_at`, so one that only started in
  time is refused. An extension has to be accepted in time too.
- A manuscript's download that began under a live lease goes on after the lease has ended.
- An upload that's refused with 400, 413, 415 or 422 stores nothing, and doesn't end the lease or use an
  attempt. The document is checked first, then the lease, then the size that its job allows, and last
  whether it was withdrawn.
- Once a lease has published, other bytes get 409 `lease_over`. So does a repeated report of failure.
- A repeat of a submission or an upload that an earlier release accepted gets 200, even if it would now
  be refused as blank, too large or withdrawn. Once that output is withdrawn, it gets 409 `lease_over`.

### Holds and tokens
- Only being given a lease makes a worker active. Extending one, publishing or asking in vain doesn't,
  and nor does a lease from a release that didn't record activity. A revoked worker that gets a new
  token within its two hours is still active.
- A hold is judged at each request, by who has a token then. So a new worker can put a job on hold
  again, and replacing a worker's token doesn't make it forget what it tried.
- Revoking a worker's token uses an attempt of each job that it held, whose `last_failure` says that the
  lease expired. Revoking a publisher's doesn't withdraw its jobs.

### Jobs and disputes
- Someone else's job or lease gets 404, as if it didn't exist.
- A job's reference is its publisher's own, and stays used even if the job fails or is refunded. To
  try that manuscript again, submit it under a new reference.
- A job can't be canceled, a dispute can't be taken back, and a payment can't be refunded or
  corrected. A job that no worker takes keeps its credits reserved.
- `no_other_worker` is judged at the ruling. If the other workers' tokens are revoked afterward, the
  redo stays queued, and its charge stands, until a worker who may have it asks.
- A dispute's `attempt` may be any integer, so 0 gets 409 `not_done`. A malformed dispute gets its 400
  or 415 even if the job is someone else's.
- `GET /admin/disputes?open=false` lists all disputes. Only that list shows a dispute's `publisher`
  and `worker`, and the reply to a ruling doesn't.
- With their own token, an administrator can read a manuscript or an output only while it's disputed,
  but can issue a token for any account.

### Limits
- A payment's reference is unique across all publishers, and an account's name across all accounts.
  Names and references have 1 to 200 bytes and are compared exactly. A reason or a note has up to
  1,000. None of them may be only white space.
- A publisher may have 1 GiB or 100,000 manuscripts stored, and then a new submission or dispute gets
  403 `over_quota`. Outputs don't count against that.
- A publisher may purchase 1,000,000,000,000 credits in all, and then gets 409 `too_many_credits`.
- A caller may use 100,000 idempotency keys in a day, and then a new one gets 429. A request for
  work that gets none doesn't use one, and nor does an extension, a repeat or a refusal.

### Clocks, and a full disk or memory
- The server looks at the clock every second, and at each use of a lease. A lease ends once the clock
  is seen at its `expires_at`, even if it's then set back.
- New jobs are leased in the order that they were accepted, whatever the clock does. Setting it back
  may cut a retry's 30 seconds short, or add up to a minute to them or to a hold's hour. A hold can
  last longer if the server also restarts.
- Setting the clock can also end a hold early. A step ahead counts as time that has passed, and each
  step back as up to 30 seconds. A worker's two hours of being active are counted in the same way.
- The administrator's list of jobs goes by the clock, so it's out of order if that was set back. A
  publisher's own list is always in the order of submission, and disputes in the order of opening.
- An extension that a full disk can't save gets 507, and the lease keeps its 10 minutes.
- If memory is full when the server starts, a lease from before gets 503 and doesn't expire until
  there's room to time it.
