// Each lease has a timer, so that setting the clock back can't lengthen or revive it. Timers are
// only in memory, since real time means nothing after a restart, and since stopping one has to work
// on a full disk. ending_leases.stet says when one is stopped, and what follows.
part of state

// `deadline` and `stopped_at` are real time, as is every `real_time`.
pub data Timer { expires_at: Moment, deadline: MonotonicTime, stopped_at: MonotonicTime? = none }

pub data TimerIndexes {
  expires_at: store.Index<Moment>,
  deadline: store.Index<Int>,
  stopped: store.Due,
}

pub TimerIndexes is store.Indexes<Text, Timer> {
  fn add_keys(edit self, _job_id: Text, timer: Timer) {
    if timer.stopped_at is none {
      @expires_at.add(timer.expires_at)
      @deadline.add(as_key(timer.deadline))
    } else {
      @stopped.add(Moment.epoch())  // so that it's due whatever the clock says
    }
  }
}

fn as_key(time: MonotonicTime) -> Int { (time - MonotonicTime.distant_past()).micros() }

fn Timer.has_time_left(self, now: Moment, real_time: MonotonicTime) -> Bool {
  @stopped_at is none and now < @expires_at and real_time < @deadline
}

// Gives a lease from before a restart what the clock leaves it, up to its length.
pub fn State.resume_timer(edit self, job_id: Str, now: Moment, real_time: MonotonicTime) {
  claim if (old @timers).row(job_id) is none and @jobs.row(job_id)?.stage is some(:leased(lease)) {
    @timers.row(job_id) is some(timer)
      and timer.stopped_at is none
      and timer.deadline
        == real_time + min(lease.expires_at - now, if lease.is_extended { 1h } else { 10m })
  }

  some(:leased(lease)) = @jobs.get(job_id)?.stage else return
  if @timers.has(job_id) { return }
  deadline = real_time + min(lease.expires_at - now, lease.length())
  @timers.insert(job_id, Timer { expires_at: lease.expires_at, deadline })
}

fn State.extend_timer(edit self, job_id: Str) {
  var timer = @timers.get(job_id) else panic("a live lease has a timer")
  timer.expires_at += extra_time
  timer.deadline += extra_time
  @timers.put(job_id, timer)
}

fn State.stop_timer(edit self, job_id: Str, timer: Timer, real_time: MonotonicTime) {
  if timer.stopped_at is none {
    @timers.put(job_id, Timer { ..timer, stopped_at: real_time })
  }
}

pub fn State.is_stopped(self, job_id: Str) -> Bool {
  @timers.get(job_id) is some(timer) and timer.stopped_at is not none
}
