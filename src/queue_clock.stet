// The clock that queued jobs are stamped and made ready by. It keeps pace with the server's, but
// never goes back, since that would strand the jobs that are waiting. Nobody is shown its time.
import server/store
import ./job { retry_delay }

// `server_time` is what the server's clock said at the last tick.
pub type QueueClock {
  pub readonly time: Moment = Moment.epoch(),
  pub readonly server_time: Moment = Moment.epoch(),
}

pub QueueClock is store.Row
pub QueueClock is Equal

pub fn QueueClock.new() -> QueueClock { QueueClock {} }

// Moves on by at least a microsecond, so that no two submissions tie. If the server's clock was set
// back, perhaps before a restart, every retry is taken to have waited its time. `really_passed` is
// the real time that's known to have passed. It only counts where the clock has lost over a second,
// or the rounding of each tick would add up.
pub fn QueueClock.tick(edit self, now: Moment, really_passed: Duration) {
  by_clock = if now < @server_time { retry_delay } else { max(now - @server_time, 1us) }
  @time += if really_passed > by_clock + 1s { really_passed } else { by_clock }
  @server_time = now
}
