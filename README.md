# Conversion Credit Queue

An HTTP service that queues ebook conversion jobs for outside workers. Publishers prepay in credits,
one for each page. Submitting a manuscript reserves credits for its estimated length. A worker leases
the job and uploads the result. The service counts the pages in that upload, charges for them once,
and releases the rest. A publisher can dispute a bad output, and have it refunded or redone.

## Running it

    stet build
    export ADMIN_TOKEN=$(openssl rand -hex 24)
    ADMIN_TOKENS=root:$ADMIN_TOKEN tmp/main &

`ADMIN_TOKENS` lists the administrators, as `name:token` pairs with commas between them. The server
listens on `HOST` and `PORT` (127.0.0.1 and 8080), and keeps its data in the folder `DATA` (data).
Once it's listening, this takes a job from start to finish:

    call() { curl -s -H "Authorization: Bearer $1" "127.0.0.1:8080$2" "${@:3}"; }
    field() { python3 -c "import json, sys; print(json.load(sys.stdin)['$1'])"; }

    ACCOUNT=$(call $ADMIN_TOKEN /admin/accounts --json '{"name": "Acme", "role": "publisher"}')
    PUBLISHER=$(echo "$ACCOUNT" | field token)
    WORKER=$(call $ADMIN_TOKEN /admin/accounts --json '{"name": "w1", "role": "worker"}' | field token)
    call $ADMIN_TOKEN /admin/accounts/$(echo "$ACCOUNT" | field id)/top-ups \
      --json '{"reference": "invoice 1", "credits": 100}'

    JOB=$(printf 'one\ftwo\fthree' | call $PUBLISHER '/jobs?reference=novel' --data-binary @- | field id)
    LEASE=$(call $WORKER /leases -X POST | field id)
    call $WORKER /leases/$LEASE/manuscript
    printf 'one two\fthree' | call $WORKER /leases/$LEASE/output -X PUT --data-binary @-

    call $PUBLISHER /jobs/$JOB/output
    call $PUBLISHER /balance    # {"available":98,"reserved":0,"spent":2,"purchased":100}

## How it works
- **Documents** are UTF-8 text of up to 16 MiB, with a form feed between pages. They're stored
  unchanged. Send the whole document as the body. A part of one (`Content-Range`) gets 400, and a
  multipart form or a `Content-Encoding` gets 415.
- **A blank page** is neither estimated nor charged. It's one with only these characters: U+0000 to
  U+0020, U+007F to U+00A0, U+00AD, U+1680, U+2000 to U+200F, U+2028, U+2029, U+202F, U+205F, U+2060,
  U+3000 and U+FEFF.
- **The estimate** is one credit for each 2,000 bytes, or part of that, of each of the manuscript's
  other pages. All of such a page's bytes count.
- **The charge** is one credit for each page of the output, up to the estimate. Further pages are free.
- **An output's size** may be 100,000 bytes, plus 20,000 for each credit of its job's estimate, and never
  more than 16 MiB. That goes for a redo too. A larger one gets 413 `too_large`.
- **A lease** starts with 10 minutes. It ends when the server's clock reaches its `expires_at`, or when
  its length has passed in real time, whichever is first. Once it has been refused as over, it stays over.
- **An extension** makes a lease last 60 minutes from when it was given. Its worker has to ask before it
  expires, and asking again adds no time. It uses no attempt and no credits, and outlasts a restart.
- **Revoking a worker's token** ends its live leases at once, as if they had expired. Neither a new token
  nor a restart brings them back. Replacing a token that wasn't revoked ends no lease.
- **Real time can't be known across a restart.** A lease whose end wasn't saved then has whatever the
  clock leaves it, up to 10 real minutes, or 60 if it's extended. So if the clock was set back, a
  restart can lengthen a lease, or revive one whose expiry wasn't saved.
- **The queue.** A worker gets the job that has been ready longest, of those that aren't held back
  from it.
- **Retries.** If a lease expires or its worker gives up, the job is offered again 30 seconds later.
  After three such attempts it has failed, and costs nothing.
- **Holds.** A job is held back from a worker that has ever had a lease on it, as long as some worker
  with a token hasn't. Once the job has been ready for an hour since its last attempt, only *active*
  workers count. A worker is active for two hours after each lease that it's given, even across a
  restart. So revoke the token of a worker that's gone, or retries will wait up to two hours for it.
- **Finished jobs are kept for good,** in memory, and each takes about 1.6 KB. That's nearer 2 KB after
  retries, and more with a long reference or reason, so allow 2 GB for a million. A dispute and its
  redo add about 1.6 KB, plus the reason and the note. Once memory is three quarters full, submissions,
  disputes and requests for work get 507. Documents are on disk.
- **A full disk saves only so many expiries.** They use the store's reserve of about 1 MB, which
  revoking a token also needs. Of 5,000 at once, about 3,700 were saved. The other leases are over too,
  but their jobs aren't retried or failed until there's room. A revocation ends any number of leases
  there, and frees up to 100 of their jobs. The rest wait for room, or for their time to be up.

## Disputes
**A publisher disputes a done job's output,** at any time, by sending the manuscript again with a
reason. `attempt` is the job's `attempts`, and names the output. The first of these applies:
- A body that isn't the job's manuscript, byte for byte, gets 422 `wrong_manuscript`.
- If that attempt was ever disputed, the same reason gets 200 with the dispute as it now is, and another
  gets 409 `already_disputed`.
- If the job isn't done, or that isn't its `attempts`, it gets 409 `not_done`.
- It gets 201 with `{"id", "job", "attempt", "reason", "decision", "note"}`. The last two are null while
  the dispute is open.

Each job shows its latest as `dispute`, or null. Opening one changes no status, output or credits. The
manuscript counts against the quota while the dispute is open or the job is being redone.

**An administrator rules on it once.** A different ruling after that gets 409 `dispute_closed`.

| `decision` | The output | The charge | The job |
|-|-|-|-|
| `reject` | stands | stands | stays `done` |
| `refund` | is withdrawn | is given back | is `refunded`, for good |
| `redo` | is withdrawn | stands meanwhile | is `queued`, and ready at once |

A withdrawn output is deleted, `verified_pages` becomes null, and repeating its upload gets 409
`lease_over`. Credits that are given back leave `charged` and `spent`, and become `available`.

**A redo** reserves nothing and is never charged. It gets three attempts of its own, while `attempts`
counts on, and earlier leases still count for holds. If its output has fewer pages than the job's
`charged`, the difference is given back, and if it fails, all of it is. The new output can be disputed
too. A worker whose output for a job was withdrawn never gets that job again. If that would leave no
worker with a token, the ruling gets 409 `no_other_worker`, and the dispute stays open. An upload
that matches, byte for byte, any output ever withdrawn from its job gets 422 `withdrawn_output`.

## Routes
Send the token as `Authorization: Bearer TOKEN`. Each role may call only its own routes, and gets 403
from the others. Anyone may call `GET /healthz`.

| Role | Route | What it does |
|-|-|-|
| Publisher | `GET /balance` | Shows the credits that are `available`, `reserved`, `spent` and `purchased` |
| | `POST /jobs?reference=NAME` | Submits the body as a manuscript. 402 `not_enough_credits` if it can't be reserved |
| | `GET /jobs`, `GET /jobs/:id` | Shows jobs, newest first. A `status` is `queued`, `leased`, `done`, `failed` or `refunded` |
| | `GET /jobs/:id/output` | Downloads the output. 409 `not_done` if there's none |
| | `POST /jobs/:id/disputes?attempt=N&reason=TEXT` | Disputes the output. The body is the manuscript |
| Worker | `POST /leases` | Leases a job, and gives the lease's `id` and `expires_at`. 204 if there's none for this worker |
| | `POST /leases/:id/extension` | Extends a live lease to an hour, and gives it with its new `expires_at` |
| | `GET /leases/:id/manuscript` | Downloads the manuscript |
| | `PUT /leases/:id/output` | Publishes the body as the output, and gives its `verified_pages` |
| | `POST /leases/:id/failure` | Gives up, with `{"reason"}`, which the publisher sees |
| Administrator | `POST /admin/accounts` | Creates `{"name", "role"}`, a `publisher` or a `worker`, and shows its `token` once |
| | `GET /admin/accounts`, `GET /admin/jobs` | Lists all accounts, or all jobs |
| | `POST` or `DELETE /admin/accounts/:id/token` | Replaces or revokes a token |
| | `POST /admin/accounts/:id/top-ups` | Credits the payment `{"reference", "credits"}` |
| | `GET /admin/accounts/:id/balance` | Shows a publisher's balance |
| | `GET /admin/disputes` | Lists disputes oldest first, with the ids of each one's `publisher` and `worker`. `?open=true` lists only open ones |
| | `GET /admin/disputes/:id/manuscript`, `GET /admin/disputes/:id/output` | Downloads an open dispute's documents. 409 `dispute_closed` afterward |
| | `POST /admin/disputes/:id/ruling` | Closes a dispute with `{"decision", "note"}` |

An error is `{"error": CODE, "message": TEXT}`. A lease that has expired or ended gets 409
`lease_over`, and a document that can't be counted gets 422 `not_text` or `no_pages`. A list is
`{"items", "next"}`, and takes `?limit=` (up to 200, and 50 without it) and `?from=`, which is the
last page's `next`.

**Repeating a request is safe.** A submission, an upload, a top-up, a dispute or a ruling gets 201 the
first time, and 200 with no further effect however much later it's repeated. So does an extension, for
as long as its lease is live, with or without an `Idempotency-Key`. The same `reference` with other
contents gets 409 `reference_taken`. `POST /leases` takes another job each time, so send it with an
`Idempotency-Key` header. For a day, a key that got a lease gets the same one again, and a key that made
a top-up or a ruling gets the same 201. A key that got 204 is still unused.

## What's proved, and what isn't
These limits apply to all of the proofs:
- They trust the library that stores the rows, and assume that any data from an earlier release follows
  today's rules. Nothing checks that data when it's opened.
- They don't rule out a panic, though a change that panics saves nothing.
- That the code is given the true caller, clock and real time is only tested.
- Real time is counted only while the server runs. If the clock was set back, a restart can lengthen a
  lease, or revive one whose end wasn't saved, even if it was refused as over.

A lease is *live* while its worker may use it. The server times each lease, and ends it when its time is
up by the clock or in real time. Waits in the queue go by *the queue's clock*, which never goes back. It
follows the server's, but moves on by at least a microsecond each time it's used. If the server's went
back, it skips 30 seconds, and if it would lose over a second on real time, it follows that instead.

**Proved for every route and background task** (`State.rules`, which also checks each change):
- A job is charged once at most, for its first output, and its charge never rises after that. A failed
  or refunded job costs nothing and never changes. No job is removed, and a publisher's spent credits
  are the sum of their jobs' charges, so nobody gets back more than they paid.
- A job's first output costs its pages or the estimate, whichever is less. A redo's output costs its
  pages or the earlier charge, whichever is less.
- Reserved credits are the sum of unfinished jobs' estimates, leaving out redos. Purchased credits are
  the sum of top-ups, and a top-up is final. Available credits are what's left, and are never negative.
- A done job changes only when its own publisher disputes it, or that dispute is ruled on. A dispute
  gets one ruling, which is carried out in the same change, and nothing else withdraws an output.
- A worker never gets a job again once its output for it was withdrawn, and that output is never
  published for the job again, going by its SHA-256.
- A new output's file has at most 100,000 bytes, plus 20,000 for each credit of its job's estimate, and
  at most 16 MiB.
- Only a queued job is leased, for 10 minutes, under an id that was never used before. Until that
  lease has ended, nobody but its worker changes the job.
- A lease ends only when its time is up, on a request from its own worker, or when that worker is
  revoked. While the server runs, it then stays over, and nothing but an extension adds to its time.
- Once a worker's token is revoked, no lease that it held then can publish or be extended, even with a
  new token or after a restart. Replacing a token ends no lease. This leaves out revocations by earlier
  releases.
- A lease is extended once at most, by its own worker. That adds 50 minutes, by the clock and in real
  time, and changes neither the job's attempts nor its credits.
- A lease publishes one output at most, from its own worker. It can't publish or be extended once the
  clock has reached its `expires_at`, or the server has ended it.
- Each lease is one attempt. A job gets three at most, as does each redo, and fails only when the third
  ends with no output.
- A worker gets a job again only if every worker with a token has had a lease on it, or it has been
  ready for an hour and every active one has. A worker is active just for two hours after each lease,
  by the queue's clock. Leases from earlier releases don't count for that.
- A new job or a redo is ready at once, and stays so if the server's clock is set back. A retry is ready
  30 seconds after its last attempt's end was saved.
- A job that's unfinished or has an open dispute has the manuscript that was submitted, going by its
  SHA-256. A done job has its output, and no other document is kept. This is proved of the records of
  those documents. That their files survive a crash, and are deleted with them, is only tested.

**Proved of the functions that the routes call.** That a route passes on the request as it was sent, and
that its reply shows the right numbers and status, is only tested. Where a request is "accepted" below,
it can still be refused for a full or failing disk, full memory, a quota or its idempotency key.
- A document is accepted just if it's UTF-8, fits in 16 MiB and has a page that isn't blank. Its count is
  the number of those pages, and its estimate is a credit for each 2,000 bytes, or part of that, of
  each. So the estimate is at least the count, and at most the count plus one for each 2,000 bytes.
  Which characters count as blank is only tested, though with every one in Unicode.
- A submission under a new reference is accepted if its estimate can be paid for, and reserves just
  that. A repeat finds the job that it made before, and changes nothing.
- A new payment within the limit is accepted and adds its credits, and a repeat changes nothing. One is
  confirmed only if its reference is recorded for that publisher and that amount.
- A worker who asks for work gets the job that has been ready longest, of those that it may have. That
  it's quick to pass over thousands is only tested.
- A new lease is live for 10 minutes, by the clock and in real time, unless it's ended or extended. After
  a restart, a lease has what the clock leaves it, up to 10 real minutes, or 60 if it's extended.
- An extension is accepted just when its lease is live, and a repeat changes nothing. However often its
  worker asks, a lease isn't live an hour after it was given, by the clock or in real time. That an
  idempotency key makes no difference is only tested.
- An output that can be counted is accepted just when its lease is live, it's within its job's size and
  it was never withdrawn from that job. It never lowers anyone's available credits. Any other upload
  publishes and charges nothing. It gets a receipt just if that worker published the same bytes under
  that lease, and they haven't been withdrawn. Which error each refusal gets is only tested, as is that
  a 413 or a 422 leaves the lease live.
- Ending a lease that was refused makes it over for good. That a route does so before it answers
  `lease_over`, and never to a lease that's live or whose extension is being saved, is only tested.
- Revoking a worker's token leaves none of its leases live. Giving up a live lease queues its job again
  or fails it, and so does ending an expired or revoked one. That those are found, and on time, is only
  tested, as is revoking on a full disk.
- A dispute is accepted just when its publisher sends a done job's manuscript and `attempts`, and that
  attempt was never disputed. A repeat finds the earlier dispute, and changes nothing. Which error each
  refusal gets is only tested.
- A ruling on an open dispute is accepted unless it's a redo that no worker with a token may have. A
  refund adds the job's charge to its publisher's available credits, and no ruling moves anyone else's.
  A second ruling changes nothing, and is confirmed only if it's the same as the first.
- A worker is given a manuscript just under its live lease, and a dispute's documents are given just
  while it's open. A publisher is given each of their own jobs, and each done one's output, and nobody
  else's.
- A page of a publisher's list has just their own jobs, in the order of their ids, and skips none before
  its `next`. That this order puts the newest first, and that `?from=` leads to the next page, is only
  tested.
- No reply to a publisher depends on another's jobs, disputes, documents or balance. That covers all
  six of a publisher's routes, with their refusals and new ids (src/privacy.stet). It leaves out how
  long a reply takes, and what the library answers, such as the quota's refusal or a download's
  headers. Nor does it hide how long a job waits, since all publishers share one queue.

**Checked on every change,** and tested: only an administrator changes accounts, adds credits or
rules on a dispute, only a publisher submits and at their own expense, only a worker takes a lease, a
publisher uses a reference for one job, and a stored document is the one that was counted.

**Only tested:** sign-in and the refusal of old tokens, which role may call each route, the replies to
repeats, the administrator's lists, that a publisher isn't shown an output's worker, and the quotas,
which the tests fill at a small size. The tests include requests that race, crashes and disk faults,
settings of the clock, data from four earlier releases, a plain model of the rules, scenes that compare
all that a publisher is sent with and without another's data, and on the built server, the largest
documents and a revocation of 20,000 leases.
