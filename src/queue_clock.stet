// The clock that queued jobs are stamped and made ready by. It keeps pace with the server's, but
// never goes back, since that would strand the jobs that are waiting. Nobody is shown its time.
import server/store
import ./job { retry_delay }

// `server_time` is what the server's clock said at the last tick.
pub type QueueClock {
  pub readonly time: Moment = Moment.epoch(),
  pub readonly server_time: Moment = Moment.epoch(),
}

pub QueueClock is store.Row
pub QueueClock is Equal

pub fn QueueClock.new() -> QueueClock { QueueClock {} }

// Moves on by at least a microsecond, so that no two submissions tie. If the server's clock was set
// back, there's no telling how long it has been, so every retry is taken to have waited its time.
pub fn QueueClock.tick(edit self, now: Moment) {
  @time += if now < @server_time { retry_delay } else { max(now - @server_time, 1us) }
  @server_time = now
}
