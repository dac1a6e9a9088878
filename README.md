# Conversion Credit Queue

An HTTP service that queues ebook conversion jobs for outside workers. Publishers prepay in credits,
one for each page. Submitting a manuscript reserves credits for its estimated length. A worker leases
the job and uploads the result. The service counts the pages in that upload, charges for them once,
and releases the rest.

## Running it

    stet build
    export ADMIN_TOKEN=$(openssl rand -hex 24)
    ADMIN_TOKENS=root:$ADMIN_TOKEN tmp/main &

`ADMIN_TOKENS` lists the administrators, as `name:token` pairs with commas between them. The server
listens on `HOST` and `PORT` (127.0.0.1 and 8080), and keeps its data in the folder `DATA` (data).
Once it's listening, this takes a job from start to finish:

    call() { curl -s -H "Authorization: Bearer $1" "127.0.0.1:8080$2" "${@:3}"; }
    field() { python3 -c "import json, sys; print(json.load(sys.stdin)['$1'])"; }

    ACCOUNT=$(call $ADMIN_TOKEN /admin/accounts --json '{"name": "Acme", "role": "publisher"}')
    PUBLISHER=$(echo "$ACCOUNT" | field token)
    WORKER=$(call $ADMIN_TOKEN /admin/accounts --json '{"name": "w1", "role": "worker"}' | field token)
    call $ADMIN_TOKEN /admin/accounts/$(echo "$ACCOUNT" | field id)/top-ups \
      --json '{"reference": "invoice 1", "credits": 100}'

    JOB=$(printf 'one\ftwo\fthree' | call $PUBLISHER '/jobs?reference=novel' --data-binary @- | field id)
    LEASE=$(call $WORKER /leases -X POST | field id)
    call $WORKER /leases/$LEASE/manuscript
    printf 'one two\fthree' | call $WORKER /leases/$LEASE/output -X PUT --data-binary @-

    call $PUBLISHER /jobs/$JOB/output
    call $PUBLISHER /balance    # {"available":98,"reserved":0,"spent":2,"purchased":100}

## How it works
- **Documents** are UTF-8 text of up to 16 MiB, with a form feed between pages. A page with only
  ASCII white space isn't counted.
- **The estimate** is one credit for each 2,000 bytes, or part of that, of each page of the manuscript.
- **The charge** is one credit for each page of the output, up to the estimate. Further pages are free.
- **A lease** lasts 10 minutes, and can't be renewed. The job that has been ready longest goes first.
- **Retries.** If a lease expires or its worker gives up, the job is offered again 30 seconds later.
  After three such attempts it has failed, and costs nothing.

## Routes
Send the token as `Authorization: Bearer TOKEN`. Each role may call only its own routes, and gets 403
from the others. Anyone may call `GET /healthz`.

| Role | Route | What it does |
|-|-|-|
| Publisher | `GET /balance` | Shows the credits that are `available`, `reserved`, `spent` and `purchased` |
| | `POST /jobs?reference=NAME` | Submits the body as a manuscript. 402 `not_enough_credits` if it can't be reserved |
| | `GET /jobs`, `GET /jobs/:id` | Shows jobs, newest first. A `status` is `queued`, `leased`, `done` or `failed` |
| | `GET /jobs/:id/output` | Downloads the output. 409 `not_done` if there's none |
| Worker | `POST /leases` | Leases a job, and gives the lease's `id` and `expires_at`. 204 if no job is ready |
| | `GET /leases/:id/manuscript` | Downloads the manuscript |
| | `PUT /leases/:id/output` | Publishes the body as the output, and gives its `verified_pages` |
| | `POST /leases/:id/failure` | Gives up, with `{"reason"}`, which the publisher sees |
| Administrator | `POST /admin/accounts` | Creates `{"name", "role"}`, a `publisher` or a `worker`, and shows its `token` once |
| | `GET /admin/accounts`, `GET /admin/jobs` | Lists all accounts, or all jobs |
| | `POST` or `DELETE /admin/accounts/:id/token` | Replaces or revokes a token |
| | `POST /admin/accounts/:id/top-ups` | Credits the payment `{"reference", "credits"}` |
| | `GET /admin/accounts/:id/balance` | Shows a publisher's balance |

An error is `{"error": CODE, "message": TEXT}`. A lease that has expired or ended gets 409
`lease_over`, and a document that can't be counted gets 422 `not_text` or `no_pages`. A list is
`{"items", "next"}`, and takes `?limit=` (up to 200) and `?from=`, which is the last page's `next`.

**Repeating a request is safe.** A submission, an upload or a top-up gets 201 the first time, and 200
with no further effect however much later it's repeated. The same `reference` with other contents
gets 409 `reference_taken`. `POST /leases` takes another job each time, unless it repeats an
`Idempotency-Key` header from the last day.

## What's proved, and what isn't
**Proved,** trusting the library that stores the rows. Those about stored data hold for every route
and background task:
- A job that's done or has failed never changes and is never removed, and a publisher's spent credits
  are the sum of their done jobs' charges. So a job is charged once at most, and a failed one is free.
- Reserved credits are the sum of unfinished jobs' estimates, purchased credits are the sum of
  top-ups, and a top-up is final. Available credits are what's left, and are never negative.
- A document's count is its number of pages that aren't blank. Accepting an output charges its count,
  or the job's estimate if that's less, and never lowers anyone's available credits.
- Only a queued job is leased. Until that lease expires, nobody but its worker changes the job.
- An output is published once, by the job's current leaseholder, before the lease expires by the
  server's clock.
- The lookups behind the downloads give a manuscript only to a live lease's worker, and an output only
  to its publisher. That the routes pass them the real caller and time is only tested.

**Checked on every change,** and tested: only an administrator changes accounts or adds credits, only
a publisher submits and at their own expense, only a worker takes a lease, a publisher uses a
reference for one job, and a stored document is the one that was counted.

**Only tested:** sign-in and revocation, who sees which job or balance, the estimate, the replies to
repeats, the order of the queue, and that expired jobs are retried and then failed. The tests include
requests that race, crashes and disk faults, a plain model of the rules, and the largest documents on
the built server.
