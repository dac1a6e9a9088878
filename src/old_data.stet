// Allowances for data that earlier releases wrote. A store that began with this release needs none
// of them. old_rows.stet has their lookups, and old_data.tests runs them on real stores.
import server/http { Request, Response }
import server/rules
import ./documents
import ./publishing
import ./state { State, database, lease_over }
import ./uploads
import ./working

// For retries that were queued before there were holds.

// Those releases didn't fill in `tried_by`, so each such retry is unsorted, and waits in a line of
// its own. This moves them into the shared lines. It only makes asking for work quick, and the
// answers are the same before it has run.
pub fn sort_old_retries() {
  unsorted = database.state().unsorted_retries()
  for batch in unsorted.chunks(1_000) {
    database.change(rules.no_caller(), (state, _) => {
      for job_id in batch { state.sort_into_line(job_id) }
    })
  }
}

// For blank documents that were accepted while invisible pages counted. One that has no pages today
// may be a repeat of one of those, and a repeat gets its reply however late it is.

pub fn answer_blank_manuscript(
  request: Request,
  body: http.Body,
  publisher: Str,
  reference: Str,
) -> Response {
  sha256 = uploads.hash(request, body)
  database.read(request, state => reply_to_blank(state, publisher, reference, sha256))
    else fail documents.no_pages()
}

// Unless it's a repeat, a blank manuscript is refused as blank, even if its reference is taken.
// privacy.stet's proofs cover this reply.
pub fn reply_to_blank(state: State, publisher: Str, reference: Str, sha256: Str) -> Response? {
  publishing.reply_to_repeat(state, publisher, reference, sha256) catch _ { none }
}

pub fn answer_blank_output(
  request: Request,
  body: http.Body,
  lease_id: Str,
  worker: Str,
) -> Response {
  sha256 = uploads.hash(request, body)
  database.read(request, state => {
    if state.repeats_withdrawn_upload(lease_id, worker, sha256) { fail lease_over() }
    delivery = state.find_delivery(lease_id, worker, sha256) else fail documents.no_pages()
    working.receipt(200, delivery)
  })
}
