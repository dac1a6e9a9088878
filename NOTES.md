# Notes

## Rules that must always hold
1. I'm charged once at most for a job, however often a request is repeated or the work is retried
   or redone. Its charge never rises, and I never get back more than I paid.
2. A job that finally fails or is refunded costs me nothing, and I get its reserved credits back.
3. I pay for the pages that the service counted in the output, and never more than was reserved.
   I'm never charged for a blank page.
4. My balance never goes negative, and each credit that I bought is available, reserved for an
   unfinished job or spent on one that's done or being redone.
5. Only one worker at a time has the right to work on a job. Once its lease has expired it can never
   publish output, even if nobody has taken over. While the service runs, no setting of the clock
   lets a lease publish after 10 real minutes (60 if it was extended), or after it was refused as over.
6. No other publisher sees my jobs, my outputs or my balance, or gets a reply that depends on them.
   A worker can start to fetch my manuscript only while it holds the lease.
7. Only an administrator makes accounts or adds credits, and a payment is credited once.
8. If I can pay for a job and am within my quota, it's accepted. It gets three attempts before it
   fails, and so does each redo. No job that became ready later is leased ahead of it, except to a
   worker that it's held back from, or whose output for it was withdrawn.
9. My manuscript is kept unchanged just while its job is unfinished, is being redone or has an open
   dispute. A done job always has its output.
10. A worker never gets a job a second time while an active worker with a token hasn't tried it. Until
    the job has been ready for an hour, that goes for every worker with a token.
11. Only an administrator's one ruling on my own dispute withdraws my output.
12. A worker never gets a job again once its output for it was withdrawn.
13. A publisher never sees which worker made an output.
14. However often a worker asks, its lease never lasts more than an hour while the service runs.
15. Extending a lease uses no attempt, and moves none of a publisher's credits.
16. Once a worker's token is revoked, no lease that it held then can publish or be extended.
17. An output that was withdrawn is never published again for that job.
18. A new output never has more bytes than its job's estimate allows.

## Other rules that a user would notice
- A lease is over at the instant of `expires_at`. An upload has to be received, examined and accepted
  before then, so one that only started in time is refused. An extension has to be accepted in time too.
- An expired lease can't be extended, even if nobody has taken over, and asking again after the hour
  gets 409 `lease_over`.
- An extension that a full disk can't save gets 507, and the lease keeps its 10 minutes.
- Repeating the idempotency key of a request for work gets its first reply, with the first
  `expires_at`, even if the lease has been extended or has ended since.
- The server looks at the clock every second, and at each use of a lease. A lease ends once the clock
  is seen at its `expires_at`, even if it's then set back.
- If memory is full when the server starts, a lease from before gets 503 and doesn't expire until
  there's room to time it.
- New jobs are leased in the order that they were accepted, whatever the clock does. Setting it back
  may cut a retry's 30 seconds short, or add up to a minute to them or to a hold's hour. A hold can
  last longer if the server also restarts.
- Setting the clock can also end a hold early. A step ahead counts as time that has passed, and each
  step back as up to 30 seconds. A worker's two hours of being active are counted in the same way.
- Only being given a lease makes a worker active. Extending one, publishing or asking in vain doesn't,
  and nor does a lease from a release that didn't record activity. A revoked worker that gets a new
  token within its two hours is still active.
- A hold is judged at each request, by who has a token then. So a new worker can put a job on hold
  again, and replacing a worker's token doesn't make it forget what it tried.
- The administrator's list of jobs goes by the clock, so it's out of order if that was set back. A
  publisher's own list is always in the order of submission, and disputes in the order of opening.
- A manuscript's download that began under a live lease goes on after the lease has ended.
- An upload that's refused with 400, 413, 415 or 422 stores nothing, and doesn't end the lease or use an
  attempt. The document is checked first, then the lease, then the size that its job allows, and last
  whether it was withdrawn.
- An output that an earlier release accepted stands, and repeating its upload gets 200, even if it
  would now be refused as too large or withdrawn.
- Once a lease has published, the same bytes get their receipt again even after `expires_at`. Other
  bytes get 409 `lease_over`, and so does a repeated report of failure.
- A job from when invisible pages counted keeps its estimate and its charge, and a repeat of its
  submission or its upload still gets 200. It can be disputed like any other, and once its output is
  withdrawn, repeating that upload gets 409 `lease_over`.
- Someone else's job or lease gets 404, as if it didn't exist.
- A job's reference is its publisher's own, and stays used even if the job fails or is refunded. To
  try that manuscript again, submit it under a new reference.
- A payment's reference is unique across all publishers, and an account's name across all accounts.
  Names and references have 1 to 200 bytes and are compared exactly. A reason or a note has up to
  1,000. None of them may be only white space.
- A job can't be canceled, a dispute can't be taken back, and a payment can't be refunded or
  corrected. A job that no worker takes keeps its credits reserved.
- `no_other_worker` is judged at the ruling. If the other workers' tokens are revoked afterward, the
  redo stays queued, and its charge stands, until a worker who may have it asks.
- A dispute's `attempt` may be any integer, so 0 gets 409 `not_done`. A malformed dispute gets its 400
  or 415 even if the job is someone else's.
- `GET /admin/disputes?open=false` lists all disputes. Only that list shows a dispute's `publisher`
  and `worker`, and the reply to a ruling doesn't.
- A publisher may have 1 GiB or 100,000 manuscripts stored, and then a new submission or dispute gets
  403 `over_quota`. Outputs don't count against that.
- A publisher may purchase 1,000,000,000,000 credits in all, and then gets 409 `too_many_credits`.
- A caller may use 100,000 idempotency keys in a day, and then a new one gets 429. A request for
  work that gets none doesn't use one, and nor does an extension, a repeat or a refusal.
- Revoking a publisher's token doesn't withdraw its jobs. Revoking a worker's uses an attempt of each job
  that it held, whose `last_failure` says that the lease expired. Its published outputs stand.
- If a release that didn't end leases revoked a worker, those run out, unless it's revoked again.
- With their own token, an administrator can read a manuscript or an output only while it's disputed,
  but can issue a token for any account.
