// Compares the server with a plain model of README.md's rules, over random steps. The model keeps
// no balances, and works each one out from the jobs.
import server/scenarios { move_clock, wait }
import ./cast { with_server }
import ./clients {
  User, ask_for_job, balance, book, dispute, extend, give_up, kill_and_restart, new_publisher,
  new_user, revoke, rule, show_job, submit, upload, with_new_token,
}

type Who = Int where 0 <= it <= 1
type Whose = Int where 0 <= it <= 2  // a worker
type Title = Int where 0 <= it <= 3
type Length = Int where 1 <= it <= 4
type Recency = Int where 0 <= it <= 2  // Chooses among the latest leases or disputes.
type Verdict = reject | refund | redo

// A tick is four minutes, so a lease lasts through two, and a retry is ready after one. A long
// one is 28 minutes, so two of those and a tick are just short of a hold's first hour. They do
// end an extended lease, and each has a second more so that the server has noticed by then.
type Step =
  | send(Who, Title, Length)
  | ask(Whose)
  | deliver(Recency, Length)
  | drop(Recency)
  | prolong(Recency)
  | complain(Recency)
  | judge(Recency, Verdict)
  | tick
  | long_tick
  | switch_token(Whose)
  | replace_token(Whose)
  | restart

const credits = 8

data ModelJob {
  id: Text,
  publisher: Who,
  title: Title,
  length: Length,
  ready_at: Duration,
  attempts: Int = 0,
  lease: Text? = none,
  delivered: (Text, Int)? = none,  // the lease, and the pages
  last_attempt: Int = 3,
  page_counts: List<Int> = [],  // of every output that it has had
  withdrawn: List<Int> = [],    // the pages of each output that a ruling withdrew
  is_refunded: Bool = false,
}

fn ModelJob.status(self) -> Str {
  if @is_refunded { return "refunded" }
  if @delivered is not none { return "done" }
  if @lease is not none { return "leased" }
  if @attempts == @last_attempt { "failed" } else { "queued" }
}

fn ModelJob.reserved(self) -> Int {
  if @status() is "queued" | "leased" and @page_counts.is_empty() { @length } else { 0 }
}

fn ModelJob.cost(self) -> Int {
  if @status() is "failed" | "refunded" { 0 } else { min(@page_counts.min() else 0, @length) }
}

data ModelLease {
  id: Text,
  worker: Whose,
  job: Int,
  attempt: Int,
  given_at: Duration,
  length: Duration = 10m,
}

data ModelDispute { id: Text, lease: ModelLease, verdict: Verdict? = none }

data Model {
  publishers: List<User>,
  workers: List<User>,
  has_token: List<Bool> = [true, true, true],
  jobs: List<ModelJob> = [],
  leases: List<ModelLease> = [],
  disputes: List<ModelDispute> = [],
  now: Duration = 0s,  // Each step takes a millisecond, so that later ones have later times.
}

fn Model.balance(self, who: Who) -> (Int, Int, Int) {
  own = @jobs.filter(job => job.publisher == who)
  (reserved, cost) = (own.sum(job => job.reserved()), own.sum(job => job.cost()))
  (credits - reserved - cost, reserved, cost)
}

fn Model.recent(self, recency: Recency) -> ModelLease? { @leases.get(@leases.size - 1 - recency) }

// Returns whether the lease was live.
fn Model.end_lease(edit self, lease: ModelLease) -> Bool {
  edit job = @jobs[lease.job]
  if job.lease != some(lease.id) { return false }
  job.lease = none
  job.ready_at = @now + 30s
  true
}

fn Model.send(edit self, who: Who, title: Title, length: Length) {
  reply = submit(@publishers[who], "title{title}", book(length))
  if @jobs.first_where(job => job.publisher == who and job.title == title) is some(job) {
    expect reply.status() == if job.length == length { 200 } else { 409 }
  } else if length > @balance(who).0 {
    expect reply.status() == 402
  } else {
    expect reply.status() == 201
    @jobs.push(ModelJob { id: reply.text_at("id"), publisher: who, title, length, ready_at: @now })
  }
}

fn Model.has_tried(self, worker: Int, job: ModelJob) -> Bool {
  @leases.any(lease => lease.worker == worker and @jobs[lease.job].id == job.id)
}

fn Model.is_active(self, worker: Int) -> Bool {
  @leases.any(lease => lease.worker == worker and @now - lease.given_at < 2h)
}

fn Model.is_held_back(self, job: ModelJob, worker: Whose) -> Bool {
  awaited = [0, 1, 2].filter(other => @has_token[other] and not @has_tried(other, job))
  @has_tried(worker, job) and awaited.any(other => @now - job.ready_at < 1h or @is_active(other))
}

fn Model.is_barred(self, job: ModelJob, worker: Int) -> Bool {
  @disputes.any(disputed => {
    disputed.lease.worker == worker
      and @jobs[disputed.lease.job].id == job.id
      and disputed.verdict is some(:refund | :redo)
  })
}

fn Model.ask(edit self, worker: Whose) {
  reply = ask_for_job(@workers[worker])
  if not @has_token[worker] {
    expect reply.status() == 401
    return
  }

  ready = @jobs
    .filter(job => job.status() == "queued" and job.ready_at <= @now)
    .filter(job => not @is_held_back(job, worker) and not @is_barred(job, worker))
  expect reply.status() == if ready.is_empty() { 204 } else { 201 }
  if ready.is_empty() { return }

  expect ready.any(job => job.id == reply.text_at("job"))
  job = @jobs.find_where(job => job.id == reply.text_at("job")) else panic("it's among the ready")
  expect ready.all(other => @jobs[job].ready_at <= other.ready_at)
  @jobs[job].lease = reply.text_at("id")
  @jobs[job].attempts += 1
  expect reply.int_at("attempt") == @jobs[job].attempts
  @leases.push(ModelLease {
    id: reply.text_at("id"),
    worker,
    job,
    attempt: @jobs[job].attempts,
    given_at: @now,
  })
}

fn Model.prolong(edit self, recency: Recency) {
  lease = @recent(recency) else return
  reply = extend(@workers[lease.worker], lease.id)
  if not @has_token[lease.worker] {
    expect reply.status() == 401
  } else if @jobs[lease.job].lease != some(lease.id) {
    expect reply.text_at("error") == "lease_over"
  } else {
    expect reply.status() == if lease.length == 60m { 200 } else { 201 }
    expect reply.text_at("id") == lease.id and reply.int_at("attempt") == lease.attempt
    @leases[@leases.size - 1 - recency].length = 60m
  }
}

// Disputes whatever came of that lease.
fn Model.complain(edit self, lease: ModelLease) {
  job = @jobs[lease.job]
  reply = dispute(@publishers[job.publisher], job.id, book(job.length), lease.attempt)
  if @disputes.first_where(earlier => earlier.lease.id == lease.id) is some(earlier) {
    expect reply.status() == 200 and reply.text_at("id") == earlier.id
  } else if job.status() != "done" or job.attempts != lease.attempt {
    expect reply.text_at("error") == "not_done"
  } else {
    expect reply.status() == 201
    @disputes.push(ModelDispute { id: reply.text_at("id"), lease })
  }
}

fn Model.judge(edit self, recency: Recency, verdict: Verdict) {
  at = @disputes.size - 1 - recency
  disputed = @disputes.get(at) else return
  (reply, lease) = (rule(disputed.id, verdict.name), disputed.lease)
  has_other_worker = [0, 1, 2].any(other => {
    @has_token[other] and other != lease.worker and not @is_barred(@jobs[lease.job], other)
  })

  if disputed.verdict == some(verdict) {
    expect reply.status() == 200
  } else if disputed.verdict is not none {
    expect reply.text_at("error") == "dispute_closed"
  } else if verdict == :redo and not has_other_worker {
    expect reply.text_at("error") == "no_other_worker"
  } else {
    expect reply.status() == 201
    @disputes[at].verdict = verdict
    if verdict == :reject { return }
    edit job = @jobs[lease.job]
    job.withdrawn.push(job.delivered?.1 else panic("a disputed job is done"))
    job.delivered = none
    job.is_refunded = verdict == :refund
    job.last_attempt = job.attempts + 3
    job.ready_at = @now
  }
}

fn Model.pass(edit self, time: Duration) {
  move_clock(time - 3s)
  wait(3s)
  @now += time
  for lease in @leases.filter(lease => @now - lease.given_at >= lease.length) {
    _ = @end_lease(lease)
  }
}

fn Model.revoke(edit self, worker: Whose) {
  expect revoke(@workers[worker]).status() == 204
  @has_token[worker] = false
  for lease in @leases.filter(lease => lease.worker == worker) { _ = @end_lease(lease) }
}

fn Model.issue_token(edit self, worker: Whose) {
  @workers[worker] = with_new_token(@workers[worker])
  @has_token[worker] = true
}

fn Model.take_step(edit self, step: Step) {
  @now += 1ms
  match step {
    :send(who, title, length) => @send(who, title, length)
    :ask(worker) => @ask(worker)
    :deliver(recency, pages) => {
      lease = @recent(recency) else return
      status = upload(@workers[lease.worker], lease.id, book(pages)).status()
      if not @has_token[lease.worker] {
        expect status == 401
      } else if @jobs[lease.job].lease == some(lease.id) and @jobs[lease.job].withdrawn.has(pages) {
        expect status == 422
      } else if @end_lease(lease) {
        expect status == 201
        @jobs[lease.job].delivered = (lease.id, pages)
        @jobs[lease.job].page_counts.push(pages)
      } else {
        expect status
          == if @jobs[lease.job].delivered == some((lease.id, pages)) { 200 } else { 409 }
      }
    }
    :drop(recency) => {
      lease = @recent(recency) else return
      status = give_up(@workers[lease.worker], lease.id).status()
      expect status
        == if not @has_token[lease.worker] { 401 } else if @end_lease(lease) { 204 } else { 409 }
    }
    :prolong(recency) => @prolong(recency)
    :complain(recency) => @complain(@recent(recency) else return)
    :judge(recency, verdict) => @judge(recency, verdict)
    :tick => @pass(4m + 1s)
    :long_tick => @pass(28m + 1s)
    :switch_token(worker) if @has_token[worker] => @revoke(worker)
    :switch_token(worker) | :replace_token(worker) => @issue_token(worker)
    :restart => { kill_and_restart() }
  }
}

// One job is on its last attempt and another on its first, so a few steps can end either.
const opening: List<Step> = [
  :send(0, 0, 3),
  :ask(0),
  :drop(0),
  :tick,
  :ask(1),
  :drop(0),
  :tick,
  :ask(2),
  :tick,
  :send(1, 0, 2),
  :ask(1),
]

// Three jobs have waited for 56 minutes. Workers 0 and 1 have each tried one, and both the third.
const opening_with_retries: List<Step> = [
  :send(0, 0, 1),
  :ask(1),
  :drop(0),
  :tick,
  :ask(0),
  :send(0, 1, 1),
  :ask(0),
  :send(1, 0, 1),
  :ask(1),
  :drop(2),
  :drop(1),
  :drop(0),
  :long_tick,
  :long_tick,
]

// One job has been redone once, and another not yet, and both are disputed. A third is on its
// redo's second attempt.
const opening_with_disputes: List<Step> = [
  :send(0, 0, 4),
  :ask(0),
  :deliver(0, 3),
  :complain(0),
  :judge(0, :redo),
  :ask(1),
  :deliver(0, 4),
  :complain(0),
  :send(1, 0, 3),
  :ask(1),
  :deliver(0, 3),
  :complain(0),
  :judge(0, :redo),
  :ask(0),
  :drop(0),
  :tick,
  :ask(2),
  :send(0, 1, 2),
  :ask(2),
  :deliver(0, 4),
  :complain(0),
]

// Three jobs are leased. One lease was extended and has four minutes left, one was extended just
// now, and the third hasn't been.
const opening_with_extensions: List<Step> = [
  :send(0, 0, 3),
  :ask(0),
  :prolong(0),
  :long_tick,
  :long_tick,
  :send(1, 0, 2),
  :ask(1),
  :prolong(0),
  :send(0, 1, 2),
  :ask(2),
]

test "the server agrees with a plain model" (steps: List<Step>) with scenarios {
  set_time_limit(120s)
  play(opening + steps)
}

test "it agrees on which worker gets which retry" (steps: List<Step>) with scenarios {
  set_time_limit(120s)
  play(opening_with_retries + steps + [:ask(0), :ask(1), :ask(2)])
}

test "it agrees on holds after their first hour" (steps: List<Step>) with scenarios {
  set_time_limit(120s)
  play(opening_with_retries + [:long_tick] + steps + [:ask(0), :ask(0), :ask(1), :ask(2)])
}

test "it agrees on disputes, refunds and redos" (steps: List<Step>, pages: Length) with scenarios {
  set_time_limit(120s)
  ending: List<Step> = [
    :judge(0, :redo),
    :judge(2, :redo),
    :ask(0),
    :ask(1),
    :ask(2),
    :deliver(0, pages),
  ]
  play(opening_with_disputes + steps + ending)
}

test "it agrees on which leases are extended, and when they end" (steps: List<Step>)
    with scenarios {
  set_time_limit(120s)
  play(opening_with_extensions + steps + [:tick, :prolong(2), :long_tick, :deliver(1, 1)])
}

fn play(steps: [Step]) {
  with_server(() => {
    var model = Model {
      publishers: ["ann", "bo"].map(name => new_publisher(name, credits)),
      workers: ["wes", "will", "wyn"].map(name => new_user(name, "worker")),
    }

    for step in steps {
      model.take_step(step)
      for who in 0..2 { expect balance(model.publishers[who]) == model.balance(who) }
      for job in model.jobs {
        shown = show_job(model.publishers[job.publisher], job.id)
        expect shown.text_at("status") == job.status() and shown.int_at("charged") == job.cost()
      }
    }
  })
}
