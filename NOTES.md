# Notes

## Open questions
- **Should a hold's hour be real time only?** Like a retry's 30 seconds, it counts the clock being set
  ahead as time that has passed, and each step back as up to 30 seconds. So setting the clock can end
  a hold early. Counting only real time would stop that, except across a restart.

## Rules that must always hold
1. I'm charged once at most for a job, however often a request is repeated or the work is retried.
2. A job that finally fails costs me nothing, and I get its reserved credits back.
3. I pay for the pages that the service counted in the output, and never more than was reserved.
   I'm never charged for a blank page.
4. My balance never goes negative, and each credit that I bought is available, reserved for an
   unfinished job or spent on a finished one.
5. Only one worker at a time has the right to work on a job. Once its lease has expired it can never
   publish output, even if nobody has taken over. While the service runs, no setting of the clock
   lets a lease publish after 10 real minutes, or after it was refused as over.
6. No other publisher sees my jobs, my outputs or my balance, or gets a reply that depends on them.
   A worker can start to fetch my manuscript only while it holds the lease.
7. Only an administrator makes accounts or adds credits, and a payment is credited once.
8. If I can pay for a job and am within my quota, it's accepted. It gets three attempts before it
   fails. No job that became ready later is leased ahead of it, except to a worker that it's held back
   from.
9. My manuscript is kept unchanged until its job is finished, and a done job always has its output.
10. A worker gets a job a second time only if every worker with a token has tried it, or it has been
    ready for an hour.

## Other rules that a user would notice
- A lease is over at the instant of `expires_at`. An upload has to be received, examined and accepted
  before then, so one that only started in time is refused.
- The server looks at the clock every second, and at each use of a lease. A lease ends once the clock
  is seen at its `expires_at`, even if it's then set back.
- If memory is full when the server starts, a lease from before gets 503 and doesn't expire until
  there's room to time it.
- New jobs are leased in the order that they were accepted, whatever the clock does. Setting it back
  may cut a retry's 30 seconds short, or add up to a minute to them or to a hold's hour. A hold can
  last longer if the server also restarts.
- A hold is judged at each request, by who has a token then. So a new worker can put a job on hold
  again, and replacing a worker's token doesn't make it forget what it tried.
- The administrator's list goes by the clock, so it's out of order if that was set back. A
  publisher's own list is always in the order of submission.
- A manuscript's download that began under a live lease goes on after the lease has ended.
- An upload that's refused with 400, 415 or 422 doesn't end the lease or use an attempt.
- Once a lease has published, the same bytes get their receipt again even after `expires_at`. Other
  bytes get 409 `lease_over`, and so does a repeated report of failure.
- A job from when invisible pages counted keeps its estimate and its charge, and a repeat of its
  submission or its upload still gets 200.
- Someone else's job or lease gets 404, as if it didn't exist.
- A job's reference is its publisher's own, and stays used even if the job fails. To try that
  manuscript again, submit it under a new reference.
- A payment's reference is unique across all publishers, and an account's name across all accounts.
  Names and references have 1 to 200 bytes and are compared exactly. A reason has up to 1,000.
- A job can't be canceled, an output can't be deleted, and a payment can't be refunded or corrected. A
  job that no worker takes keeps its credits reserved.
- A manuscript is deleted once its job is done or has failed.
- A publisher may have 1 GiB or 100,000 manuscripts unfinished, and then gets 403 `over_quota`.
  Outputs don't count against that.
- A publisher may purchase 1,000,000,000,000 credits in all, and then gets 409 `too_many_credits`.
- A caller may use 100,000 idempotency keys in a day, and then a new one gets 429. A request for
  work that gets none doesn't use one, and nor does a repeat or a refusal.
- Revoking a token doesn't end the account's leases or withdraw its jobs. The leases run out, and the
  jobs go on.
- An administrator can't read manuscripts or outputs with their own token, but can issue a token for
  any account.
