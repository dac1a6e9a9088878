// One conversion job, and the stages that it goes through.
import ./documents { Pages }

pub type Stage = queued(ready_at: Moment)

pub data Job {
  publisher: Text,
  reference: Text,  // The publisher's own name for it, by which a repeated submission is known.
  manuscript_sha256: Text,
  estimate: Pages,
  submitted_at: Moment,
  stage: Stage,
}

// The credits that the job holds now.
pub fn Job.reserved(self) -> Int {
  match @stage {
    :queued(_) => @estimate
  }
}
