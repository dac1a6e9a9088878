// The routes by which administrators judge disputes.
import format
import json { Json }
import server/http { Request, Response }
import server/verbs { Verbs }
import ./access { Admin }
import ./paging { Page, Wanted }
import ./publishing { DisputeView, dispute_view }
import ./state { Dispute, Ruling, State, database }
import ./uploads

pub fn add_routes(edit router: http.Router<Text>) {
  router.read("GET /admin/disputes", list)
  router.stream("GET /admin/disputes/:id/manuscript", download_manuscript)
  router.stream("GET /admin/disputes/:id/output", download_output)
  router.write("POST /admin/disputes/:id/ruling", rule)
}

data ListedDispute { dispute: format.Flat<DisputeView>, publisher: Text, worker: Text }

ListedDispute is Json { writes_null = true }

fn listed(state: State, id: Str, dispute: Dispute) -> ListedDispute {
  ListedDispute {
    dispute: format.Flat(dispute_view(id, dispute)),
    publisher: (state.jobs.get(dispute.job_id) else panic("a job is never removed")).publisher,
    worker: state.maker_of(dispute.delivery),
  }
}

data Filter is http.Query { open: Bool = false }

fn list(_: Admin, request: Request, wanted: Wanted, filter: Filter) -> Page<ListedDispute> {
  database.read(request, state => {
    disputes = if filter.open {
      state.disputes.all_by(it => it.open)
    } else {
      state.disputes.all_by(it => it.position)
    }

    page = disputes.page(wanted.from, wanted.limit, (id, dispute) => listed(state, id, dispute))
    Page { items: page.items, next: page.next }
  })
}

fn download_manuscript(_: Admin, edit out: http.Stream, request: Request, id: Str) {
  uploads.find_and_send(request, "manuscript.txt", edit out, state => state.evidence(id).manuscript)
}

fn download_output(_: Admin, edit out: http.Stream, request: Request, id: Str) {
  uploads.find_and_send(request, "output.txt", edit out, state => state.evidence(id).output)
}

fn rule(admin: Admin, request: Request, id: Str, ruling: Ruling) -> Response {
  database.write(request, admin, (state, tx) => {
    (dispute, is_new) = state.rule_on(id, ruling, tx.now)
    if not is_new { tx.rollback() }  // so that a repeat doesn't use up an idempotency key
    http.json_of(if is_new { 201 } else { 200 }, dispute_view(id, dispute))
  })
}
