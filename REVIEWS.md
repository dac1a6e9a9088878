# Reviews

## 2027-01-07, after lease extensions (b339cf1)
**No bug was found.**

### What was tried
On the built server:
- 600 leases in real time, each with an extension racing a download or an upload at minute 10. Then a
  crash, and uploads just before and just after minute 60. Every reply and balance was right.
- 18 callers submitting, leasing, extending, publishing, disputing and ruling through 25 kills and
  restarts. No job was lost or doubled, balances and outputs matched, and no document was left over.
- Strangers and other roles, reused idempotency keys, odd ids, references, cursors and amounts, requests
  cut short, and resuming a download after a redo.
- Documents of 16 MiB, over slow links and 70 at once. Stored documents that were changed, cut short or
  deleted (503). A second server on the same data, full memory, and 20,000 leases expiring together.

In simulated scenes: extensions on a slow, full or failing disk, across an outage, and with the clock
set ahead and back.

### For the owner to decide
Each of these was seen. README.md or NOTES.md allows it, but it could hurt a user.
1. **A broken worker still fails jobs when the healthy one is busy with long books.** With 10 jobs, one
   worker that takes 40 minutes each and one that gives up at once, 6 had failed in under two and a half
   hours, none of them tried by the healthy worker. A hold lasts an hour, and one lease now can too.
2. **A worker that asks late loses its work.** With the server down from minute 9 to minute 11, the
   extension got 409 `lease_over` and the attempt was used, though nobody else had the job. This is the
   open question in NOTES.md. Refusing agrees with SPEC.md.
3. **Revoking a token doesn't free that worker's jobs, and they can now be stuck for an hour.** Another
   worker still got 204 at 59 minutes. Nothing limits how many leases one worker holds: one took 20,000
   in 5 seconds.
4. **One publisher, within its quota, can fill memory and stop the queue.** With `STET_MEMORY=64M`, that
   took about 39,000 one-byte jobs. `POST /leases` then got 507, so the queue couldn't drain, and the
   credits stayed reserved. After a restart it gave a lease again.
5. **A restart with the clock set back revives an expired lease, which can now be extended too.** The
   clock was set back 2 hours, and the disk filled. At 11 real minutes the lease got 409 `lease_over`.
   After a restart with room on the disk, its extension and its upload both got 201. With no disk fault,
   a server that was down for 3 hours, and whose clock lost those, let a lease publish after nearly 4.
6. **An extension that repeats its `Idempotency-Key` gets 201 even after another worker has the job.** The
   ticket gives 409 there. The reply has the first `expires_at`, and the upload is still refused.

Also seen: with 400 workers and 80,000 jobs that had each been given up twice, a request for work took up
to 0.2 seconds. Holds are quick to pass over only while few different workers have tried those jobs.
