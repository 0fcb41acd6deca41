// How much one player may make the rest of its pod read. It's more than anyone can type, but
// seven at once can't overflow another player's outbox. A place has one allowance for chat and
// arrivals, and another for changes of bet.
import rate_limit

const limit = rate_limit.BucketLimit { n: 1, per: 1s, burst: 10 }

// A longer message counts as several.
const bytes_per_message = 400

pub type Allowance { bucket: rate_limit.Bucket }

pub fn Allowance.full(now: MonotonicTime) -> Allowance {
  Allowance { bucket: rate_limit.Bucket.full(limit, now) }
}

// For something that makes everyone read one short line, such as an arrival.
pub fn Allowance.try_spend_one(edit self, now: MonotonicTime) -> Bool {
  @bucket.try_take(limit, now) is :allowed
}

pub fn Allowance.try_spend(edit self, message: Str, now: MonotonicTime) -> Bool {
  cost = message.size.ceil_div(bytes_per_message)
  decision = @bucket.try_take_many(limit, now, cost) catch _ { panic("a line is never that long") }
  decision is :allowed
}

// How long until one more message comes back, or 0s if none is spent.
pub fn Allowance.time_until_refill(self, now: MonotonicTime) -> Duration {
  @bucket.time_until_refill(limit, now)
}
