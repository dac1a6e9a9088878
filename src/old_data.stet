// Allowances for data that earlier releases wrote. A store that began with this release needs none.
import server/rules
import ./state { database }

// This only makes asking for work quick. The answers are the same before it has run.
pub fn sort_old_retries() {
  unsorted = database.state().unsorted_retries()
  for batch in unsorted.chunks(1_000) {
    database.change(rules.no_caller(), (state, _) => {
      for job_id in batch { state.sort_into_line(job_id) }
    })
  }
}
