// Allowances for data that earlier releases wrote. A store that began with this release needs none.
import server/rules
import ./state { database }

// Releases before holds didn't fill in a retry's `tried_by`, so each one that they queued is
// unsorted, and waits in a line of its own. This moves those into the shared lines. It only makes
// asking for work quick, and the answers are the same before it has run.
pub fn sort_old_retries() {
  unsorted = database.state().unsorted_retries()
  for batch in unsorted.chunks(1_000) {
    database.change(rules.no_caller(), (state, _) => {
      for job_id in batch { state.sort_into_line(job_id) }
    })
  }
}
