// Which job a worker gets. A retry is held back from a worker that has tried it, so that one broken
// worker can't use up its attempts. A redo is held back for good from the workers that it bars.
part of state

// Once a job has been ready for this long, it waits only for active workers, since the others may
// be dead.
const hold_for_any_worker = 1h

// A worker is active for this long after each lease that it's given, which outlasts the longest.
const active_time = 2h

// When a worker was last given a lease, by the queue's clock.
pub data Activity { leased_at: Moment }

pub data ActivityIndexes { leased_at: store.Index<Moment> }

pub ActivityIndexes is store.Indexes<Text, Activity> {
  fn add_keys(edit self, _worker: Text, activity: Activity) { @leased_at.add(activity.leased_at) }
}

// An index's keys are limited in size, so a job that has had hundreds of leases waits alone.
const max_workers_in_name = 200

// With a job's id, this names a line that the job has to itself.
const own_line = "alone "

// Names the line that a queued job waits in. The jobs in one line have been tried by the same
// workers, and bar the same ones. So if its first job is held back from a worker, all are, and a
// search can skip the rest.
fn line_of(job_id: Str, job: Job) -> Text {
  if waits_alone(job) { return "{own_line}{job_id}" }
  match job.redo {
    none => "{job.tried_by.size} {listing(job.tried_by)}"
    some(redo) => "redo {redo.barred.size} {listing(redo.barred + job.tried_by)}"
  }
}

// Whether the job's workers are too many to name, or aren't known from its row.
fn waits_alone(job: Job) -> Bool {
  job.tried_by.size + (job.redo?.barred.size else 0) > max_workers_in_name or is_unsorted_retry(job)
}

// Spells out a list, in a way that no other list is.
fn listing(workers: [Text]) -> Text {
  claim terminates

  first = workers.first() else return ""

  // allow(deep-input): It's given `max_workers_in_name` at most.
  "{first.size} {first}{listing(workers[1..])}"
}

proof fn listings_differ(a: [Text], b: [Text]) {
  claim if listing(a) == listing(b) { a == b }

  if a.size > 0 and b.size > 0 { listings_differ(a[1..], b[1..]) }
}

proof fn line_has_same_workers(a_id: Str, a: Job, b_id: Str, b: Job) {
  claim if line_of(a_id, a) == line_of(b_id, b) and a_id != b_id {
    a.tried_by == b.tried_by and a.redo?.barred == b.redo?.barred
  }

  if not waits_alone(a) and not waits_alone(b) {
    if a.redo is some(first) and b.redo is some(second) {
      listings_differ(first.barred + a.tried_by, second.barred + b.tried_by)
    } else {
      listings_differ(a.tried_by, b.tried_by)
    }
  }
}

// Returns the job that has been ready longest among those that aren't held back from the worker.
fn State.next_job_for(self, worker: Str) -> Text? {
  claim if result is some(id) { @is_on_offer(id, worker, @clock.time) }
  claim if @has_right_tries() {
    every id: Text {
      if @is_on_offer(id, worker, @clock.time) {
        result is some(chosen) and @is_ready_by(chosen, id)
      }
    }
  }

  oldest = try @longest_ready()
  if not @is_held_back(oldest, worker, @clock.time) { return oldest }

  var best: Waiting? = none, line = ""
  while @head_of_line_after(line) is some(head) {
    invariant if best is some(found) {
      @ready_time(found.job_id) == some(found.ready_at)
        and @is_on_offer(found.job_id, worker, @clock.time)
    }

    invariant if @has_right_tries() {
      every id: Text {
        if @jobs.row(id) is some(job)
            and line_of(id, job) <= line
            and @is_on_offer(id, worker, @clock.time) {
          best is some(found) and @is_ready_by(found.job_id, id)
        }
      }
    }

    proof head_is_offered_first(self, head.job_id, worker)
    is_earliest = if best is some(found) {
      head.ready_at < found.ready_at
    } else {
      head.ready_at <= @clock.time
    }

    line = head.line
    if is_earliest and not @is_held_back(head.job_id, worker, @clock.time) { best = head }
  }

  best?.job_id
}

fn State.longest_ready(self) -> Text? {
  claim if result is some(id) { @ready_time(id) is some(time) and time <= @clock.time }
  claim every id: Text {
    if @ready_time(id) is some(time) and time <= @clock.time {
      result is some(oldest) and @is_ready_by(oldest, id)
    }
  }

  @jobs.all_by(it => it.ready_at).through(@clock.time).limit(1).keys().first()
}

data Waiting { job_id: Text, ready_at: Moment, line: Text }

// Returns the first job of the next line that has any.
fn State.head_of_line_after(self, line: Str) -> Waiting? {
  claim if result is some(head) {
    @ready_time(head.job_id) == some(head.ready_at)
      and @jobs.row(head.job_id) is some(job)
      and line_of(head.job_id, job) == head.line
  }

  claim every id: Text {
    if @jobs.row(id) is some(job) and job.stage is :queued(time) and line_of(id, job) > line {
      result is some(head)
        and (head.line < line_of(id, job)
          or (head.line == line_of(id, job) and head.ready_at <= time))
    }
  }

  job_id = try @jobs.all_by(it => it.line).after(line).limit(1).keys().first()
  job = @jobs.get(job_id) else panic("an indexed job is stored")
  :queued(ready_at) = job.stage else panic("only queued jobs are in the index")
  Waiting { job_id, ready_at, line: line_of(job_id, job) }
}

// If a job is on offer to a worker, so is any job that's ahead of it in its line.
proof fn head_is_offered_first(state: State, head_id: Text, worker: Str) {
  claim every id: Text {
    if state.has_right_tries()
        and state.jobs.row(head_id) is some(head)
        and state.jobs.row(id) is some(job)
        and line_of(head_id, head) == line_of(id, job)
        and state.is_ready_by(head_id, id)
        and state.is_on_offer(id, worker, state.clock.time) {
      state.is_on_offer(head_id, worker, state.clock.time)
    }
  } by {
    if state.jobs.row(head_id) is some(head) and state.jobs.row(id) is some(job) {
      line_has_same_workers(head_id, head, id, job)
    }
  }
}

// This goes by the grants, and not by `tried_by`, so it's right for an unsorted retry too.
fn State.is_held_back(self, job_id: Str, worker: Str, queue_time: Moment) -> Bool {
  claim result == (@is_barred(job_id, worker) or @must_leave_to_others(job_id, worker, queue_time))

  job = @jobs.get(job_id) else return false
  if job.bars(worker) { return true }
  :queued(ready_at) = job.stage else return false
  tried_by = @workers_of(job_id)
  if not tried_by.has(worker) { return false }
  if queue_time - ready_at < hold_for_any_worker { return @has_worker_besides(tried_by) }
  @has_active_worker_besides(tried_by, queue_time)
}

// Whether any other worker has a token. It stops at the first, so it's quick however many there
// are.
fn State.has_worker_besides(self, workers: [Text]) -> Bool {
  claim result == any other: Text { @can_work(other) and not workers.has(other) }

  @accounts
    .all_with_key(it => it.role_with_token, "worker")
    .any(other => not workers.has(other.key()))
}

// Whether any other active worker has a token. It never looks at those that aren't active.
fn State.has_active_worker_besides(self, workers: [Text], queue_time: Moment) -> Bool {
  claim result == any other: Text {
    @can_work(other) and @is_active(other, queue_time) and not workers.has(other)
  }

  @activity.all_by(it => it.leased_at).from(queue_time - active_time).any(other => {
    queue_time - other.value().leased_at < active_time
      and not workers.has(other.key())
      and @accounts.get(other.key()) is some(account)
      and account.role == :worker
      and account.token_hash is not none
  })
}

// Returns the worker of each lease that the job has had.
fn State.workers_of(self, job_id: Str) -> List<Text> {
  claim every worker: Text { result.has(worker) == @has_tried(job_id, worker) }

  @grants
    .all_with_key(it => it.job, job_id)
    .keys()
    .map(lease_id => (@grants.get(lease_id) else panic("an indexed grant is stored")).worker)
}

// Whether the worker has ever held a lease on the job.
spec fn State.has_tried(self, job_id: Str, worker: Str) -> Bool {
  any lease_id: Text {
    @grants.row(lease_id) is some(grant) and grant.job_id == job_id and grant.worker == worker
  }
}

spec fn State.must_leave_to_others(self, job_id: Str, worker: Str, queue_time: Moment) -> Bool {
  @ready_time(job_id) is some(time) and @has_tried(job_id, worker) and any other: Text {
    @can_work(other)
      and not @has_tried(job_id, other)
      and (queue_time - time < 1h or @is_active(other, queue_time))
  }
}

spec fn State.is_active(self, worker: Str, queue_time: Moment) -> Bool {
  @activity.row(worker) is some(activity) and queue_time - activity.leased_at < 2h
}

spec fn State.can_work(self, id: Str) -> Bool {
  @accounts.row(id) is some(account) and account.role == :worker and account.token_hash is not none
}

spec fn State.is_barred(self, job_id: Str, worker: Str) -> Bool {
  @jobs.row(job_id)?.redo is some(redo) and redo.barred.has(worker)
}

// Whether the job is ready, and isn't held back from the worker.
pub spec fn State.is_on_offer(self, job_id: Str, worker: Str, queue_time: Moment) -> Bool {
  @ready_time(job_id) is some(time)
    and time <= queue_time
    and not @is_barred(job_id, worker)
    and not @must_leave_to_others(job_id, worker, queue_time)
}

// Whether both jobs are queued, and the first is ready no later than the other.
spec fn State.is_ready_by(self, job_id: Str, other_id: Str) -> Bool {
  @ready_time(job_id) is some(time) and @ready_time(other_id) is some(other) and time <= other
}
