// The routes by which workers take jobs and work on them.
import json { Json }
import server/attachments { File }
import server/http { Request, Response }
import server/jobs
import server/saved_state { Tx }
import server/verbs { Verbs }
import ./access { Worker }
import ./documents { Examined }
import ./job { Delivery }
import ./state { State, database, expire_lease }
import ./uploads

pub fn add_routes(edit router: http.Router<Text>) {
  router.write("POST /leases", take_job)
  router.stream("GET /leases/:id/manuscript", download_manuscript)
  router.with(uploads.options, group => group.write("PUT /leases/:id/output", upload_output))
  router.write("POST /leases/:id/failure", report_failure)
  router.background(
    () => jobs.when_due(database, state => state.jobs.times(it => it.lease_ends), expire_lease)
  )
}

data LeaseView is Json {
  id: Text,
  job: Text,
  attempt: Int,
  estimated_pages: Int,
  expires_at: Moment,
}

fn take_job(worker: Worker, request: Request) -> Response {
  database.write(request, worker.caller, (state, tx) => {
    lease = offer_job(edit state, edit tx) else {
      tx.rollback()  // so that an idle worker doesn't use up its day's idempotency keys
      return http.empty(204)
    }

    http.json_of(201, lease)
  })
}

fn offer_job(edit state: State, edit tx: Tx) -> LeaseView? {
  claim state.clock.server_time == tx.now
  claim every id: Text {
    if (old state).ready_time(id) is some(time) and time <= state.clock.time { result is not none }
  }

  // A worker can trust `expires_at`: its lease is live before that time, and never from then on.
  claim if result is some(lease) {
    every now: Moment {
      state.is_live(lease.id, tx.user_id, now) == (now < lease.expires_at)
    }
  }

  claim if result is some(lease) { lease.expires_at - tx.now == 10m }

  held = try state.lease_next(edit tx)
  LeaseView {
    id: held.lease.id,
    job: held.job_id,
    attempt: held.job.attempts,
    estimated_pages: held.job.estimate,
    expires_at: held.lease.expires_at,
  }
}

fn download_manuscript(worker: Worker, edit out: http.Stream, request: Request, id: Str) {
  now = Clock.now()
  file = database.read(request, state => state.leased_manuscript(id, worker.caller.id, now))
  attachments.send(
    request,
    database.upload_folder(),
    file,
    documents.media_type,
    "manuscript.txt",
    edit out,
  )
}

data Receipt is Json { verified_pages: Int, sha256: Text }

fn receipt(status: http.Success, delivery: Delivery) -> Response {
  http.json_of(status, Receipt { verified_pages: delivery.pages, sha256: delivery.output_sha256 })
}

fn upload_output(worker: Worker, request: Request, id: Str, body: http.Body) -> Response {
  output = uploads.examine(request, body) catch refusal {
    return uploads.answer_refused(request, body, refusal, (state, sha256) => {
      receipt(200, try state.delivery_of(id, worker.caller.id, sha256))
    })
  }

  // This saves writing a file for a repeat, or for a lease that's over.
  now = Clock.now()
  earlier =
    database.read(request, state => state.earlier_delivery(id, worker.caller.id, output, now))
  if earlier is some(delivery) { return receipt(200, delivery) }

  // Each output has a quota of its own, so that finished work is never refused for a full one.
  uploads.save(worker.caller, "output:{id}", body, (state, tx, file) => {
    publish(edit state, tx, id, output, file)
  })
}

fn publish(edit state: State, tx: Tx, id: Str, output: Examined, take file: File) -> Response {
  claim (succeeds and result.status == 201) == (old state).is_live(id, tx.user_id, tx.now)
  claim if not (old state).is_live(id, tx.user_id, tx.now) { identical(state, old state) }

  // A worker is never told that its output was taken unless that's the one that was published.
  claim if succeeds {
    state.published_by(id, tx.user_id)?.output_sha256 == some(output.sha256)
  }

  // While the file was written, its twin may have been saved, or the lease may have expired.
  if state.earlier_delivery(id, tx.user_id, output, tx.now) is some(delivery) {
    return receipt(200, delivery)
  }

  receipt(201, state.deliver(tx, id, output, file))
}

type Reason = Text where not it.is_blank() and it.size <= 1_000, "must have 1 to 1,000 bytes"
data Failure is Json { reason: Reason }

fn report_failure(worker: Worker, request: Request, id: Str, failure: Failure) -> Response {
  database.write(request, worker.caller, (state, tx) => {
    state.give_up(tx, id, failure.reason)
    http.empty(204)
  })
}
