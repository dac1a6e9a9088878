// Proves that no reply to a publisher depends on another's jobs, disputes, documents or balance.
// Each proof makes one reply in two stores, which may differ in everything but that publisher's own
// rows. Nothing calls this code. Add to it for each new route that a publisher may call.
import error
import server/attachments { File }
import server/saved_state { Tx }
import ./billing
import ./documents { Examined }
import ./old_data
import ./paging { PageSize }
import ./publishing
import ./state { Complaint, Place, State }

// A refusal could give something away too, so those are compared as well.
type Outcome<T> = replied(T) | refused(error.Error)

fn outcome<T>(reply: fn() -> T fails error.Error) -> Outcome<T> {
  :replied(reply() catch refusal { return :refused(refusal) })
}

// GET /balance
pub fn balance_is_private(a: State, b: State, publisher: Str) -> ProofOnly<Bool> fails nothing {
  proved require a.has_same_rows_of(publisher, b)
  claim result

  proof_only(identical(billing.view(a, publisher), billing.view(b, publisher)))
}

// GET /jobs/:id
pub fn job_is_private(a: State, b: State, publisher: Str, id: Str) -> ProofOnly<Bool>
    fails nothing {
  proved require a.has_same_rows_of(publisher, b)
  claim result

  first = outcome(() => publishing.own_view(a, publisher, id))
  second = outcome(() => publishing.own_view(b, publisher, id))
  proof_only(identical(first, second))
}

// GET /jobs/:id/output
pub fn output_is_private(a: State, b: State, publisher: Str, id: Str) -> ProofOnly<Bool>
    fails nothing {
  proved require a.has_same_rows_of(publisher, b)
  claim result

  first = outcome(() => a.own_output(publisher, id))
  second = outcome(() => b.own_output(publisher, id))
  proof_only(identical(first, second))
}

// GET /jobs
pub fn list_is_private(
  a: State,
  b: State,
  publisher: Str,
  before: Place?,
  limit: PageSize,
) -> ProofOnly<Bool> fails nothing {
  proved require a.has_same_rows_of(publisher, b)
  claim result

  // Both stores list the same ids, since only one list can have the newest of them in order.
  spec ids_a = a.own_job_ids(publisher, before, limit + 1)
  spec ids_b = b.own_job_ids(publisher, before, limit + 1)
  proof newest_agree(ids_a, ids_b, limit + 1)
  first = publishing.own_page(a, publisher, before, limit)
  second = publishing.own_page(b, publisher, before, limit)
  proof_only(identical(first, second))
}

// POST /jobs
pub fn submission_is_private(
  edit a: State,
  edit b: State,
  tx: Tx,
  reference: Str,
  manuscript: Examined,
  file: File,
  salt: Str,
) -> ProofOnly<Bool> fails nothing {
  proved require a.has_same_rows_of(tx.user_id, b)
  claim result

  // Both stores find the same earlier job, if any. Without these steps, the proof is much slower.
  spec is_new = a.is_unused(tx.user_id, reference)
  prove is_new == b.is_unused(tx.user_id, reference)
  prove identical(
    outcome(() => a.earlier_submission(tx.user_id, reference, manuscript.sha256)),
    outcome(() => b.earlier_submission(tx.user_id, reference, manuscript.sha256)),
  )

  // A new id follows the same one in both stores. Refusals and repeats are compared separately.
  proof newest_agree(a.own_job_ids(tx.user_id, none, 1), b.own_job_ids(tx.user_id, none, 1), 1)
  first = outcome(() => publishing.accept(edit a, tx, reference, manuscript, file, salt))
  second = outcome(() => publishing.accept(edit b, tx, reference, manuscript, file, salt))
  prove (first is :refused(_)) == (second is :refused(_))
  prove if is_new and first is :refused(_) { identical(first, second) }
  prove if not is_new and first is :refused(_) { identical(first, second) }
  prove if not is_new { identical(first, second) }
  proof_only(identical(first, second))
}

// POST /jobs, with a manuscript that has no pages
pub fn blank_submission_is_private(
  a: State,
  b: State,
  publisher: Str,
  reference: Str,
  sha256: Str,
) -> ProofOnly<Bool> fails nothing {
  proved require a.has_same_rows_of(publisher, b)
  claim result

  first = old_data.reply_to_blank(a, publisher, reference, sha256)
  second = old_data.reply_to_blank(b, publisher, reference, sha256)
  proof_only(identical(first, second))
}

// POST /jobs/:id/disputes
pub fn dispute_is_private(
  edit a: State,
  edit b: State,
  tx: Tx,
  complaint: Complaint,
  file: File,
  salt: Str,
) -> ProofOnly<Bool> fails nothing {
  proved require a.has_same_rows_of(tx.user_id, b)
  claim result

  first = outcome(() => publishing.accept_dispute(edit a, tx, complaint, file, salt))
  second = outcome(() => publishing.accept_dispute(edit b, tx, complaint, file, salt))
  proof_only(identical(first, second))
}

// Whether `ids` is in descending order, and leaves out one of `others` only if it's full of newer
// ids.
spec fn has_newest_of(ids: [Text], others: [Text], limit: Int) -> Bool {
  ids.size <= limit
    and (every i in 0..ids.size {
      every j in i + 1..ids.size { ids[j] < ids[i] }
    })
    and every id in others {
      ids.has(id) or (ids.size == limit and every listed in ids { id < listed })
    }
}

proof fn newest_agree(a: [Text], b: [Text], limit: Int) {
  require has_newest_of(a, b, limit), has_newest_of(b, a, limit)
  claim identical(a, b)

  if a.size > 0 and b.size > 0 {
    // Each starts with the newest id of all, and the rest follows by induction.
    prove a[0] == b[0]
    newest_agree(a[1..], b[1..], limit - 1)
  }
}
