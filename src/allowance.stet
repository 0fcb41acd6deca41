// How much one connection may make the rest of its pod read. It's more than anyone can type, but
// seven at once can't overflow another player's outbox.
import rate_limit
import tasks
import server/listener

const limit = rate_limit.BucketLimit { n: 1, per: 1s, burst: 10 }

// A longer message counts as several.
const bytes_per_message = 400

pub type Allowance { bucket: rate_limit.Bucket }

// Everyone hears of an arrival, so it counts as a message.
pub fn Allowance.after_arrival(now: MonotonicTime) -> Allowance {
  var bucket = rate_limit.Bucket.full(limit, now)
  _ = bucket.try_take(limit, now)
  Allowance { bucket }
}

pub fn Allowance.try_spend(edit self, message: Str, now: MonotonicTime) -> Bool {
  cost = message.size.ceil_div(bytes_per_message)
  decision = @bucket.try_take_many(limit, now, cost) catch _ { panic("a line is never that long") }
  decision is :allowed
}

// Waits until all that was spent has come back, unless the server is shutting down.
pub fn Allowance.wait_until_full(self) {
  while not listener.is_draining() {
    pause = @bucket.time_until_refill(limit, Clock.monotonic())
    if pause == 0s or tasks.sleep(pause) is not :woke { return }
  }
}
