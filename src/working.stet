// The routes by which workers take jobs and work on them.
import error
import json { Json }
import server/attachments { File }
import server/http { Request, Response }
import server/rules
import server/saved_state { Tx }
import server/verbs { Verbs }
import ./access { Worker }
import ./documents { Examined }
import ./expiry { read_under_lease, using_lease }
import ./job { Delivery }
import ./old_data
import ./state { LeasedJob, Reason, State, database }
import ./uploads

pub fn add_routes(edit router: http.Router<Text>) {
  router.write("POST /leases", take_job)
  router.write("POST /leases/:id/extension", extend_lease)
  router.stream_with_access("GET /leases/:id/manuscript", download_manuscript)
  router.with(uploads.options, group => group.write("PUT /leases/:id/output", upload_output))
  router.write("POST /leases/:id/failure", report_failure)
}

data LeaseView is Json {
  id: Text,
  job: Text,
  attempt: Int,
  estimated_pages: Int,
  expires_at: Moment,
}

fn view(leased: LeasedJob) -> LeaseView {
  LeaseView {
    id: leased.lease.id,
    job: leased.job_id,
    attempt: leased.job.attempts,
    estimated_pages: leased.job.estimate,
    expires_at: leased.lease.expires_at,
  }
}

fn take_job(worker: Worker, request: Request) -> Response {
  database.write(request, worker.caller, (state, tx) => {
    lease = offer_job(edit state, edit tx, Clock.monotonic()) else {
      tx.rollback()  // so that an idle worker doesn't use up its day's idempotency keys
      return http.empty(204)
    }

    http.json_of(201, lease)
  })
}

fn offer_job(edit state: State, edit tx: Tx, real_time: MonotonicTime) -> LeaseView? {
  claim state.clock.server_time == tx.now
  claim if (old state).has_right_tries() {
    every id: Text {
      if (old state).is_on_offer(id, tx.user_id, state.clock.time) { result is not none }
    }
  }

  // The lease is live until `expires_at` or for 10 real minutes, and never after either.
  claim if result is some(lease) {
    every now: Moment {
      every later: MonotonicTime {
        state.is_live(lease.id, tx.user_id, now, later)
          == (now < lease.expires_at and later < real_time + 10m)
      }
    }
  }

  claim if result is some(lease) { lease.expires_at - tx.now == 10m }

  view(try state.lease_next(edit tx, real_time))
}

fn extend_lease(worker: Worker, request: Request, id: Str) -> Response {
  // A key would get its first reply again, though the lease may have ended since.
  caller = rules.caller(worker.caller).ignore_idempotency_key()
  using_lease(worker, id, () => {
    database.write(request, caller, (state, tx) => {
      (leased, is_new) = state.extend_lease(tx, id, Clock.monotonic())
      http.json_of(if is_new { 201 } else { 200 }, view(leased))
    })
  })
}

fn download_manuscript(worker: Worker, edit out: http.Stream, request: Request, id: Str) {
  // A refusal ends the lease for good. No link can set that off, since nobody signs in by cookie.
  file = http.any_write_in_read(edit out, _ => {
    using_lease(worker, id, () => {
      read_under_lease(request, (state, now, real_time) => {
        state.leased_manuscript(id, worker.caller.id, now, real_time)
      })
    })
  })

  uploads.send(request, file, "manuscript.txt", edit out)
}

data Receipt is Json { verified_pages: Int, sha256: Text }

pub fn receipt(status: http.Success, delivery: Delivery) -> Response {
  http.json_of(status, Receipt { verified_pages: delivery.pages, sha256: delivery.output_sha256 })
}

fn upload_output(worker: Worker, request: Request, id: Str, body: http.Body) -> Response {
  {
    output = uploads.examine(request, body)
    using_lease(worker, id, () => {
      // This saves writing a file for a repeat or a refusal.
      earlier = read_under_lease(request, (state, now, real_time) => {
        state.earlier_delivery(id, worker.caller.id, output, now, real_time)
      })

      if earlier is some(delivery) { return receipt(200, delivery) }

      // Each output has its own quota, so that finished work is never refused for a full one.
      uploads.save(worker.caller, "output:{id}", body, (state, tx, file) => {
        publish(edit state, tx, id, output, file, Clock.monotonic())
      })
    })
  } catch error.Error { code: "no_pages", .. } {
    old_data.answer_blank_output(request, body, id, worker.caller.id)
  }
}

fn publish(
  edit state: State,
  tx: Tx,
  id: Str,
  output: Examined,
  take file: File,
  real_time: MonotonicTime,
) -> Response {
  claim (succeeds and result.status == 201)
    == (old state).may_publish(id, tx.user_id, output, tx.now, real_time)
  claim if not (old state).may_publish(id, tx.user_id, output, tx.now, real_time) {
    identical(state, old state)
  }

  // A worker is never told that its output was taken unless that's the one that was published.
  claim if succeeds {
    state.published_by(id, tx.user_id)?.output_sha256 == some(output.sha256)
  }

  // While the file was written, its twin may have been saved, or the lease may have expired.
  if state.earlier_delivery(id, tx.user_id, output, tx.now, real_time) is some(delivery) {
    return receipt(200, delivery)
  }

  receipt(201, state.deliver(tx, id, output, file, real_time))
}

data Failure is Json { reason: Reason }

fn report_failure(worker: Worker, request: Request, id: Str, failure: Failure) -> Response {
  using_lease(worker, id, () => {
    database.write(request, worker.caller, (state, tx) => {
      state.give_up(tx, id, failure.reason, Clock.monotonic())
      http.empty(204)
    })
  })
}
