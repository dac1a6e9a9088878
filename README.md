# Conversion Credit Queue

This HTTP service lets publishers have ebooks converted by outside workers, and pay only for the pages
that come back. It keeps the jobs, the documents and the credits. The workers do the conversion.

A **publisher** prepays in credits, one for each page, and submits a manuscript. That reserves credits
for its estimated length. A **worker** asks for a job and gets a *lease*, which is the sole right to work
on it for a limited time. When the worker uploads its output, the service counts the pages, charges for
them once and releases the rest of the credits. An **administrator** makes the accounts, records
payments and rules on any output that a publisher disputes.

## A job from start to finish
Run these in bash, in the project's folder. They need `stet`, `curl` 7.82 or later, `openssl` and
`python3`. First build the server, and start it on an empty folder:

    stet build
    ADMIN_TOKEN=$(openssl rand -hex 24)
    ADMIN_TOKENS=root:$ADMIN_TOKEN DATA=$(mktemp -d) tmp/main > server.log 2>&1 &
    SERVER=$!
    curl -s -o /dev/null --retry 5 --retry-connrefused 127.0.0.1:8080/healthz

    call() { curl -s -w '\n' -H "Authorization: Bearer $1" "127.0.0.1:8080$2" "${@:3}"; }
    field() { python3 -c "import json, sys; print(json.load(sys.stdin)['$1'])"; }

The administrator makes a publisher and a worker, and records a payment for 100 credits:

    ACCOUNT=$(call $ADMIN_TOKEN /admin/accounts --json '{"name": "Acme", "role": "publisher"}')
    PUBLISHER=$(echo "$ACCOUNT" | field token)
    WORKER=$(call $ADMIN_TOKEN /admin/accounts --json '{"name": "w1", "role": "worker"}' | field token)
    call $ADMIN_TOKEN /admin/accounts/$(echo "$ACCOUNT" | field id)/top-ups \
      --json '{"reference": "invoice 1", "credits": 100}'

The publisher submits three pages, with a form feed between each two:

    JOB=$(printf 'one\ftwo\fthree' | call $PUBLISHER '/jobs?reference=novel' --data-binary @- | field id)
    call $PUBLISHER /balance    # {"available":97,"reserved":3,"spent":0,"purchased":100}

The worker leases the job, fetches the manuscript and uploads an output of two pages:

    LEASE=$(call $WORKER /leases -X POST | field id)
    call $WORKER /leases/$LEASE/manuscript
    printf 'one two\fthree' | call $WORKER /leases/$LEASE/output -X PUT --data-binary @-

The publisher downloads the output, and has paid for those two. The last line stops the server.

    call $PUBLISHER /jobs/$JOB/output
    call $PUBLISHER /balance    # {"available":98,"reserved":0,"spent":2,"purchased":100}
    kill $SERVER

## Everyday use

### Documents and their price
A document is UTF-8 text of up to 16 MiB, with a form feed between pages, and it's stored unchanged. Send
all of it as the request's body. A part of one (`Content-Range`) gets 400, and a multipart form or a
`Content-Encoding` gets 415.

A job's *estimate* is one credit for each 2,000 bytes, or part of that, of each page of its manuscript.
The *charge* is one credit for each page of the output, up to the estimate, and further pages are free.

A blank page is neither estimated nor charged, but every byte of any other page counts. A page is blank
if it has only these characters: U+0000 to U+0020, U+007F to U+00A0, U+00AD, U+1680, U+2000 to U+200F,
U+2028, U+2029, U+202F, U+205F, U+2060, U+3000 and U+FEFF.

An output may have 100,000 bytes, plus 20,000 for each credit of its job's estimate, and never more than
16 MiB. A larger one gets 413 `too_large`.

### Leases and retries
A worker gets the job that has been ready longest, of those that it may have. The lease lasts 10 minutes,
and is over at the instant of its `expires_at`. Before then, its worker can extend it to 60 minutes from
when it was given. That uses no attempt and no credits, and asking again adds no time. Leases and their
extensions outlast a restart.

If a lease expires or its worker gives up, the job is offered again 30 seconds later. After three such
attempts it has failed, and costs nothing.

So that one broken worker can't use up those attempts, a job is *held back* from a worker that has ever
had a lease on it, as long as some worker with a token hasn't. Once the job has been ready for an hour
since its last attempt, it waits only for *active* workers. A worker is active for two hours after each
lease that it's given, even across a restart. So revoke the token of a worker that's gone, or retries
will wait up to two hours for it.

Revoking a worker's token ends its leases at once, as if they had expired, and neither a new token nor a
restart brings them back. Replacing a token that wasn't revoked ends no lease.

### Disputes
A publisher can dispute a done job's output at any time, by sending the manuscript again with a reason.
The request's `attempt` is the job's `attempts`, and says which output is meant. The first of these
applies:
- A body that isn't the job's manuscript, byte for byte, gets 422 `wrong_manuscript`.
- If that attempt was ever disputed, the same reason gets 200 with the dispute as it now is, and another
  gets 409 `already_disputed`.
- If the job isn't done, or that isn't its `attempts`, it gets 409 `not_done`.
- Otherwise it gets 201 with `{"id", "job", "attempt", "reason", "decision", "note"}`. The last two are
  null while the dispute is open.

Each job shows its latest dispute as `dispute`, or null. Opening one changes no status, output or
credits. The manuscript counts against the quota while the dispute is open or the job is being redone.

An administrator rules on a dispute once. A different ruling after that gets 409 `dispute_closed`.

| `decision` | The output | The charge | The job |
|-|-|-|-|
| `reject` | stands | stands | stays `done` |
| `refund` | is withdrawn | is given back | is `refunded`, for good |
| `redo` | is withdrawn | stands meanwhile | is `queued`, and ready at once |

A withdrawn output is deleted, `verified_pages` becomes null, and repeating its upload gets 409
`lease_over`. Credits that are given back leave `charged` and `spent`, and become `available`.

A redo reserves nothing and is never charged. It gets three attempts of its own, while `attempts`
counts on, and earlier leases still count for holds. If its output has fewer pages than the job's
`charged`, the difference is given back, and if it fails, all of it is. The new output can be disputed
too. A worker whose output for a job was withdrawn never gets that job again. If that would leave no
worker with a token, the ruling gets 409 `no_other_worker`, and the dispute stays open. An upload
that matches, byte for byte, any output ever withdrawn from its job gets 422 `withdrawn_output`.

### Routes
Send the token as `Authorization: Bearer TOKEN`. Each role may call only its own routes, and gets 403
from the others. Anyone may call `GET /healthz`.

| Role | Route | What it does |
|-|-|-|
| Publisher | `GET /balance` | Shows the credits that are `available`, `reserved`, `spent` and `purchased` |
| | `POST /jobs?reference=NAME` | Submits the body as a manuscript. 402 `not_enough_credits` if it can't be reserved |
| | `GET /jobs`, `GET /jobs/:id` | Shows jobs, newest first. A `status` is `queued`, `leased`, `done`, `failed` or `refunded` |
| | `GET /jobs/:id/output` | Downloads the output. 409 `not_done` if there's none |
| | `POST /jobs/:id/disputes?attempt=N&reason=TEXT` | Disputes the output. The body is the manuscript |
| Worker | `POST /leases` | Leases a job, and gives the lease's `id` and `expires_at`. 204 if there's none for this worker |
| | `POST /leases/:id/extension` | Extends a live lease to an hour, and gives it with its new `expires_at` |
| | `GET /leases/:id/manuscript` | Downloads the manuscript |
| | `PUT /leases/:id/output` | Publishes the body as the output, and gives its `verified_pages` |
| | `POST /leases/:id/failure` | Gives up, with `{"reason"}`, which the publisher sees |
| Administrator | `POST /admin/accounts` | Creates `{"name", "role"}`, a `publisher` or a `worker`, and shows its `token` once |
| | `GET /admin/accounts`, `GET /admin/jobs` | Lists all accounts, or all jobs |
| | `POST` or `DELETE /admin/accounts/:id/token` | Replaces or revokes a token |
| | `POST /admin/accounts/:id/top-ups` | Credits the payment `{"reference", "credits"}` |
| | `GET /admin/accounts/:id/balance` | Shows a publisher's balance |
| | `GET /admin/disputes` | Lists disputes oldest first, with the ids of each one's `publisher` and `worker`. `?open=true` lists only open ones |
| | `GET /admin/disputes/:id/manuscript`, `GET /admin/disputes/:id/output` | Downloads an open dispute's documents. 409 `dispute_closed` afterward |
| | `POST /admin/disputes/:id/ruling` | Closes a dispute with `{"decision", "note"}` |

An error is `{"error": CODE, "message": TEXT}`. A lease that has expired or ended gets 409
`lease_over`, and a document that can't be counted gets 422 `not_text` or `no_pages`. A list is
`{"items", "next"}`, and takes `?limit=` (up to 200, and 50 without it) and `?from=`, which is the
last page's `next`.

### Repeating a request
It's safe to repeat a request whose reply was lost. A submission, an upload, a top-up, a dispute or a
ruling gets 201 the first time, and 200 with no further effect however much later it's repeated. So does
an extension, for as long as its lease is live, with or without an `Idempotency-Key`. The same
`reference` with other contents gets 409 `reference_taken`.

`POST /leases` takes another job each time, so send it with an `Idempotency-Key` header. For a day, a
key that got a lease gets that first reply again, with the first `expires_at`, even if the lease has been
extended or has ended since. A key that got 204 is still unused. A key that made a top-up or a ruling
also gets the same 201 for a day.

[NOTES.md](NOTES.md) has the quotas and the finer rules.

## Running a server
`ADMIN_TOKENS` lists the administrators, as `name:token` pairs with commas between them. The server
listens on `HOST` and `PORT`, which default to 127.0.0.1 and 8080. It keeps its data in the folder
`DATA`, which defaults to `data`.

Documents are kept on disk, but jobs are kept in memory too, for good. A finished one takes about 1.6 KB.
That's nearer 2 KB after retries, and more with a long reference or reason, so allow 2 GB for a million.
A dispute and its redo add about 1.6 KB, plus the reason and the note.

### Backing up
**Stop the server, and then copy its data folder.** To stop it, send it SIGTERM, as `kill` does, and wait
for it to exit. To restore a backup, start a server with `DATA` set to a copy of it.

A server that starts isn't a sign that its data is whole. A copy of a running server's folder can start,
and yet give 503 for recent outputs. A journal that's cut short after a crash can start without its last
changes.

**Back up before an upgrade,** since an older release may not open what a newer one wrote.

## What's proved, and what's only tested
The compiler proves these promises to a publisher:
- **You're charged once at most for a job.** Its first output costs its pages or the estimate, whichever
  is less, and the charge never rises after that.
- **A job that fails or is refunded costs nothing,** and keeps no credits reserved.
- **Your credits add up.** Each one that you bought is available, reserved for an unfinished job or
  spent on a job's charge, and your balance is never negative.
- **Only the worker with a job's lease can publish its output.** It can't once the lease has expired or
  its token has been revoked, even if nobody has taken over.
- **Your output stays until a ruling on your own dispute withdraws it.** An output with the same SHA-256
  is then never published for the job again, and its worker never gets the job again.
- **No reply to another publisher depends on your jobs, disputes, documents or balance.** That leaves out
  how long a reply takes, how long a job waits in the shared queue, and what the server library answers,
  such as a quota's refusal or a download's headers.

These are proved too:
- Pages are counted and estimated as described above, and a new output keeps to its size limit.
- A new submission that can be paid for is accepted, and so is an output that meets the rules above,
  unless a quota, an idempotency key, the disk or memory stands in the way. Repeating either changes
  nothing, and nor does repeating a payment, an extension, a dispute or a ruling.
- A worker gets the job that has been ready longest, of those that it may have. A retry waits its 30
  seconds and is held back as described, both by the queue's own clock. A job or a redo fails only when
  its third attempt ends with no output.
- A lease is live for at most 10 minutes, or 60 if it's extended, by the clock and in real time. An
  extension uses no attempt and moves no credits.
- A dispute gets one ruling, which is carried out in the same change.
- A job that's unfinished or has an open dispute has its manuscript on record, and a done job its output.
  A worker is given a manuscript only under its live lease.

**The proofs have limits.** They trust the library that stores the rows. They assume that data from an
earlier release follows today's rules, which nothing checks, and they leave out the revocations and the
workers' activity of releases that didn't record those. They count real time only while the server runs
(see [Clocks](#clocks)). They don't rule out a panic, though a change that panics saves nothing.

**These are checked on every change,** and tested. Only an administrator changes accounts, adds credits
or rules on a dispute. Only a publisher submits a job, at their own expense and under a reference that
they haven't used. Only a worker takes a lease. A stored document is the one that was counted.

**The rest is only tested,** and that includes:
- Sign-in, and which role may call each route.
- That each route gives the proved code the true caller, time and request, and that its reply has the
  right status, error and numbers. That covers idempotency keys, quotas and the order of lists.
- Which characters are blank, though that's tested with every one in Unicode.
- That expired and revoked leases are found on time, so that their jobs are retried, and that a lease is
  ended for good before it's refused as over.
- That the documents' files survive a crash, and are deleted with their records.
- That a publisher isn't shown an output's worker, and that asking for work stays quick.

The tests include requests that race, crashes, disk faults, changes of the clock, data from four earlier
releases and a plain model of the rules. They also send the built server the largest documents, and have
it revoke 20,000 leases. Run `stet prove` for the proofs, or `stet prove --list-claims` to see exactly
what they say, and `stet test --scripts` for the tests.

## Rare matters

### Clocks
A lease ends when the server's clock reaches its `expires_at`, or when its length has passed in real
time, whichever is first. So setting the clock back doesn't lengthen it, and once it has been refused as
over, it stays over.

Real time can't be known across a restart, though. A lease whose end wasn't saved then has whatever the
clock leaves it, up to 10 real minutes, or 60 if it's extended. So if the clock was set back, a restart
can lengthen a lease, or revive one whose expiry wasn't saved, even if it was refused as over.

Retries and holds go by the queue's own clock, which follows the server's but never goes back. Setting
the server's can shorten or lengthen those waits, as NOTES.md describes.

### A full disk or memory
Once the disk is full, or memory is three quarters full, submissions, disputes and requests for work get
507. A full disk refuses new outputs too.

A full disk saves only so many expiries. They use the store's reserve of about 1 MB, which revoking a
token also needs. When 5,000 leases expired at once, about 3,700 were saved. The other leases are over
too, but their jobs aren't retried or failed until there's room. A revocation on a full disk ends any
number of leases, and frees up to 100 of their jobs. The rest wait for room, or for their time to be up.

### Workers that an earlier release revoked
Earlier releases didn't end a worker's leases when its token was revoked. Such leases run until they
expire, unless the worker is revoked again.
