# Reviews

## 2027-01-07, after lease extensions (b339cf1)
**No bug was found.**

### What was tried
On the built server:
- 600 leases in real time, each with an extension racing a download or an upload at minute 10. Then a
  crash, and uploads just before and just after minute 60. Every reply and balance was right.
- 18 callers submitting, leasing, extending, publishing, disputing and ruling through 25 kills and
  restarts. No job was lost or doubled, balances and outputs matched, and no document was left over.
- Strangers and other roles, reused idempotency keys, odd ids, references, cursors and amounts, requests
  cut short, and resuming a download after a redo.
- Documents of 16 MiB, over slow links and 70 at once. Stored documents that were changed, cut short or
  deleted (503). A second server on the same data, full memory, and 20,000 leases expiring together.

In simulated scenes: extensions on a slow, full or failing disk, across an outage, and with the clock
set ahead and back.

### For the owner to decide
Each of these was seen. README.md or NOTES.md allows it, but it could hurt a user.
1. **A broken worker still fails jobs when the healthy one is busy with long books.** With 10 jobs, one
   worker that takes 40 minutes each and one that gives up at once, 6 had failed in under two and a half
   hours, none of them tried by the healthy worker. A hold lasts an hour, and one lease now can too.
2. **A worker that asks late loses its work.** With the server down from minute 9 to minute 11, the
   extension got 409 `lease_over` and the attempt was used, though nobody else had the job. This is the
   open question in NOTES.md. Refusing agrees with SPEC.md.
3. **Revoking a token doesn't free that worker's jobs, and they can now be stuck for an hour.** Another
   worker still got 204 at 59 minutes. Nothing limits how many leases one worker holds: one took 20,000
   in 5 seconds.
4. **One publisher, within its quota, can fill memory and stop the queue.** With `STET_MEMORY=64M`, that
   took about 39,000 one-byte jobs. `POST /leases` then got 507, so the queue couldn't drain, and the
   credits stayed reserved. After a restart it gave a lease again.
5. **A restart with the clock set back revives an expired lease, which can now be extended too.** The
   clock was set back 2 hours, and the disk filled. At 11 real minutes the lease got 409 `lease_over`.
   After a restart with room on the disk, its extension and its upload both got 201. With no disk fault,
   a server that was down for 3 hours, and whose clock lost those, let a lease publish after nearly 4.
6. **An extension that repeats its `Idempotency-Key` gets 201 even after another worker has the job.** The
   ticket gives 409 there. The reply has the first `expires_at`, and the upload is still refused.

Also seen: with 400 workers and 80,000 jobs that had each been given up twice, a request for work took up
to 0.2 seconds. Holds are quick to pass over only while few different workers have tried those jobs.

## 2027-01-07, a second look (75bdbcd)
**No bug was found.**

### What was tried
All on the built server, and where the review above didn't look:
- Upgrades from builds of the four earlier releases, directly and one after another, with queued, leased,
  retried and finished jobs. Those were then extended, disputed and redone. Nothing was lost or changed.
  The last release refuses today's data, and leaves it usable.
- Both quotas at their real size, with twins and rivals racing for the last 16 MiB. 100,000 jobs run to
  the end and listed, in the memory that README.md gives. One job redone by 230 workers.
- Real failed writes, and running out of file descriptors, switched on and off under load. Each of about
  3,700 jobs was made, leased and charged once.
- A retry's 30 seconds while 36 callers kept all cores busy, and restarts with full memory and 3,000 leases.
- 100 of the costliest documents at once, 40 stalled uploads beside a good one, chunked and wrapped bodies,
  a slow download whose file was deleted, odd `attempt`s and rulings, and 4,000 made-up cursors.
- A data folder that was linked, copied or replaced while in use, and a journal that was cut short.

### For the owner to decide
Each of these was seen. README.md or NOTES.md allows it, or it's the library's way, but it could hurt a user.
1. **Pages that show nothing can still be charged.** An output of 300 pages, each just U+2800, U+202A or
   U+FE0F, cost the whole estimate of 300 credits. They aren't in README.md's list of blanks. After a
   dispute, a redo with the very bytes that were withdrawn got 201, and the charge stood.
2. **Outputs have no quota, and are kept for good.** A worker answered 80 one-byte manuscripts with 16 MiB
   each, which took 1.3 GB of disk for 80 credits. A full disk refuses everyone's outputs.
3. **Full memory also refuses finished books, on a small server.** With `STET_MEMORY=64M` filled by one
   publisher, an output for another's job got 500 `unsure` at 500 KB, and 503 from 1 MiB, under a live
   lease. Nothing was charged, and both were accepted after a restart with 128M.
4. **README.md doesn't say how to back up, and a damaged copy can start as if it were whole.** A plain copy
   of a busy server's folder started, and 35 of its newest 200 jobs then got 503 for their outputs. A
   journal cut by 3,000 bytes after a crash started too, without two accepted jobs and a charge, and only
   the log mentioned the cut. After a clean stop, the same cut was refused.
