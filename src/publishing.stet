// The routes by which publishers submit, follow and dispute jobs, and administrators oversee them.
// A publisher's replies are made by the `pub` functions here, which privacy.stet's proofs cover. So
// put any new logic in those, and not in a handler.
import error
import json { Json }
import server/attachments { File }
import server/http { Request, Response }
import server/saved_state { Tx }
import server/verbs { Verbs }
import ./access { Admin, Publisher }
import ./documents { Examined }
import ./ids
import ./job { Job }
import ./old_data
import ./paging { Page, PageSize, Wanted }
import ./state { Complaint, Decision, Dispute, Label, Place, Reason, State, database }
import ./uploads

pub fn add_routes(edit router: http.Router<Text>) {
  router.with(uploads.options, group => group.write("POST /jobs", create))
  router.read("GET /jobs", list_own)
  router.read("GET /jobs/:id", show)
  router.stream("GET /jobs/:id/output", download_output)
  router.with(uploads.options, group => group.write("POST /jobs/:id/disputes", dispute_output))
  router.read("GET /admin/jobs", list_all)
}

pub type Status = queued | leased | done | failed | refunded

pub data JobView {
  id: Text,
  publisher: Text,
  reference: Text,
  submitted_at: Moment,
  status: Status,
  attempts: Int,
  last_failure: Text?,
  estimated_pages: Int,
  verified_pages: Int?,
  reserved: Int,
  charged: Int,
  dispute: DisputeView?,
}

JobView is Json { writes_null = true }

fn view(state: State, id: Str, job: Job) -> JobView {
  (dispute_id, dispute) = state.latest_dispute(job) else return job_view(id, job, none)
  job_view(id, job, dispute_view(dispute_id, dispute))
}

fn job_view(id: Str, job: Job, take dispute: DisputeView?) -> JobView {
  JobView {
    id,
    publisher: job.publisher,
    reference: job.reference,
    submitted_at: job.submitted_at,
    status: match job.stage {
      :queued(_) => :queued
      :leased(_) => :leased
      :done(_) => :done
      :failed => :failed
      :refunded => :refunded
    },
    attempts: job.attempts,
    last_failure: match job.last_setback {
      none => none
      some(:lease_expired) => "The lease expired."
      some(:reported(reason)) => "The worker gave up: {reason}"
    },
    estimated_pages: job.estimate,
    verified_pages: if job.stage is :done(delivery) { delivery.pages } else { none },
    reserved: job.reserved(),
    charged: job.charged(),
    dispute,
  }
}

pub data DisputeView {
  id: Text,
  job: Text,
  attempt: Int,
  reason: Text,
  decision: Decision?,
  note: Text?,
}

pub DisputeView is Json { writes_null = true }

pub fn dispute_view(id: Str, dispute: Dispute) -> DisputeView {
  DisputeView {
    id,
    job: dispute.job_id,
    attempt: dispute.attempt,
    reason: dispute.reason,
    decision: dispute.ruling?.decision,
    note: dispute.ruling?.note,
  }
}

data Submission is http.Query { reference: Label }

fn create(publisher: Publisher, request: Request, sent: Submission, body: http.Body) -> Response {
  owner = publisher.caller.id
  {
    manuscript = uploads.examine(request, body)

    // A repeat is answered before its file is written, so that it works even when there's no room.
    earlier = database.read(
      request,
      state => reply_to_repeat(state, owner, sent.reference, manuscript.sha256),
    )
    if earlier is some(reply) { return reply }

    uploads.save(publisher.caller, owner, body, (state, tx, file) => {
      accept(edit state, tx, sent.reference, manuscript, file, ids.new_salt())
    })
  } catch error.Error { code: "no_pages", .. } {
    old_data.answer_blank_manuscript(request, body, owner, sent.reference)
  }
}

pub fn reply_to_repeat(state: State, publisher: Str, reference: Str, sha256: Str) -> Response? {
  (id, job) = try state.earlier_submission(publisher, reference, sha256)
  http.json_of(200, view(state, id, job))
}

pub fn accept(
  edit state: State,
  tx: Tx,
  reference: Str,
  manuscript: Examined,
  take file: File,
  salt: Str,
) -> Response {
  // A new reference is accepted just if it can be paid for.
  claim if (old state).is_unused(tx.user_id, reference) {
    if manuscript.estimate <= (old state).available_to(tx.user_id) {
      succeeds and result.status == 201
    } else {
      fails
    }
  }

  // One that's accepted is queued under its reference, and reserves its estimate.
  claim if succeeds and result.status == 201 {
    state.available_to(tx.user_id) == (old state).available_to(tx.user_id) - manuscript.estimate
      and not state.is_unused(tx.user_id, reference)
      and every id: Text {
        if state.is_named(id, tx.user_id, reference) { state.ready_time(id) is not none }
      }
  }

  // So however often it's sent again, nothing more is queued or reserved.
  claim if not (old state).is_unused(tx.user_id, reference) { identical(state, old state) }

  // Its twin may have been saved while its file was written.
  if reply_to_repeat(state, tx.user_id, reference, manuscript.sha256) is some(reply) {
    return reply
  }

  (id, job) = state.submit(tx, reference, manuscript, file, salt)
  http.json_of(201, view(state, id, job))
}

fn show(publisher: Publisher, request: Request, id: Str) -> JobView {
  database.read(request, state => own_view(state, publisher.caller.id, id))
}

pub fn own_view(state: State, publisher: Str, id: Str) -> JobView {
  view(state, id, state.own_job(publisher, id))
}

fn download_output(publisher: Publisher, edit out: http.Stream, request: Request, id: Str) {
  uploads.find_and_send(
    request,
    "output.txt",
    edit out,
    state => state.own_output(publisher.caller.id, id),
  )
}

data Objection is http.Query { attempt: Int, reason: Reason }

fn dispute_output(
  publisher: Publisher,
  request: Request,
  id: Str,
  sent: Objection,
  body: http.Body,
) -> Response {
  owner = publisher.caller.id
  complaint = Complaint {
    job_id: id,
    attempt: sent.attempt,
    reason: sent.reason,
    manuscript_sha256: uploads.hash(request, body),
  }

  // As with a submission, a repeat or a refusal needs no room for the file.
  earlier = database.read(request, state => reply_to_repeated_dispute(state, owner, complaint))
  if earlier is some(reply) { return reply }

  uploads.save(publisher.caller, owner, body, (state, tx, file) => {
    accept_dispute(edit state, tx, complaint, file, ids.new_salt())
  })
}

fn reply_to_repeated_dispute(state: State, publisher: Str, complaint: Complaint) -> Response? {
  (id, dispute) = try state.earlier_dispute(publisher, complaint)
  http.json_of(200, dispute_view(id, dispute))
}

pub fn accept_dispute(
  edit state: State,
  tx: Tx,
  complaint: Complaint,
  take file: File,
  salt: Str,
) -> Response {
  claim (succeeds and result.status == 201) == (old state).may_dispute(tx.user_id, complaint)
  claim if not (old state).may_dispute(tx.user_id, complaint) { identical(state, old state) }
  claim if succeeds and result.status == 201 {
    state.jobs.row(complaint.job_id)?.dispute_id is some(id)
      and state.is_about(id, complaint)
      and state.disputes.row(id)?.reason == some(complaint.reason)
  }

  // Its twin may have been saved while its file was written.
  if reply_to_repeated_dispute(state, tx.user_id, complaint) is some(reply) { return reply }

  (id, dispute) = state.open_dispute(tx, complaint, file, salt)
  http.json_of(201, dispute_view(id, dispute))
}

fn list_own(publisher: Publisher, request: Request, wanted: Wanted) -> Page<JobView> {
  // As in the library's lists, text that can't be a cursor gets the first page.
  before: Place? = if wanted.from.size == ids.size { wanted.from } else { none }
  database.read(request, state => own_page(state, publisher.caller.id, before, wanted.limit))
}

// This doesn't use the library's `page`, since a proof can't tell which rows that gives.
pub fn own_page(state: State, publisher: Str, before: Place?, limit: PageSize) -> Page<JobView> {
  claim result.items.size <= limit
  claim every item in result.items {
    state.jobs.row(item.id)?.publisher == some(publisher)
      and (if before is some(place) { place.follows(item.id) })
  }

  claim every i in 0..result.items.size {
    every j in 0..i { result.items[i].id < result.items[j].id }
  }

  claim if result.next is some(next) {
    result.items.size == limit and next == result.items[limit - 1].id
  }

  // A job is left out only if it belongs on a later page.
  claim every id: Text {
    if state.jobs.row(id)?.publisher == some(publisher)
        and (if before is some(place) { place.follows(id) }) {
      result.items.any(item => item.id == id) or (result.next is some(next) and id < next)
    }
  }

  found = state.own_job_ids(publisher, before, limit + 1)
  Page {
    items: found.first_items(limit)
      .map(id => view(state, id, state.jobs.get(id) else panic("it's listed"))),
    next: if found.size > limit { found[limit - 1] } else { none },
  }
}

fn list_all(_: Admin, request: Request, wanted: Wanted) -> Page<JobView> {
  database.read(request, state => {
    page =
      state.jobs.all().reversed().page(wanted.from, wanted.limit, (id, job) => view(state, id, job))
    Page { items: page.items, next: page.next }
  })
}
