// The routes by which workers take jobs and work on them.
import json { Json }
import server/attachments
import server/http { Request, Response }
import server/jobs
import server/verbs { Verbs }
import ./access { Worker }
import ./documents
import ./state { database, expire_lease }

pub fn add_routes(edit router: http.Router<Text>) {
  router.write("POST /leases", take_job)
  router.stream("GET /leases/:id/manuscript", download_manuscript)
  router.write("POST /leases/:id/failure", report_failure)
  router.background(
    () => jobs.when_due(database, state => state.jobs.times(it => it.lease_ends), expire_lease)
  )
}

data LeaseView is Json {
  id: Text,
  job: Text,
  attempt: Int,
  estimated_pages: Int,
  expires_at: Moment,
}

fn take_job(worker: Worker, request: Request) -> Response {
  database.write(request, worker.caller, (state, tx) => {
    held = state.lease_next(edit tx) else return http.empty(204)
    http.json_of(201, LeaseView {
      id: held.lease.id,
      job: held.job_id,
      attempt: held.job.attempts,
      estimated_pages: held.job.estimate,
      expires_at: held.lease.expires_at,
    })
  })
}

fn download_manuscript(worker: Worker, edit out: http.Stream, request: Request, id: Str) {
  now = Clock.now()
  file = database.read(request, state => state.leased_manuscript(id, worker.caller.id, now))
  attachments.send(
    request,
    database.upload_folder(),
    file,
    documents.media_type,
    "manuscript.txt",
    edit out,
  )
}

type Reason = Text where not it.is_blank() and it.size <= 1_000, "must have 1 to 1,000 bytes"
data Failure is Json { reason: Reason }

fn report_failure(worker: Worker, request: Request, id: Str, failure: Failure) -> Response {
  database.write(request, worker.caller, (state, tx) => {
    state.give_up(tx, id, failure.reason)
    http.empty(204)
  })
}
