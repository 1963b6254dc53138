// A line's token bucket. Each interrupt takes a token, and tokens come back at a steady rate.
import server/store

// A rate, a capacity, a threshold or a number of seconds. A billion is far more than any processor
// can be sent in a second, and as seconds it's over 30 years.
pub type Amount = Int where 1 <= it <= 1_000_000_000

// The interrupts that a line raised in one second. A broken device can report any number.
pub type Count = Int where it >= 0

pub type Bucket { pub readonly capacity: Amount, pub readonly level: Int }
  where 0 <= level <= capacity

pub Bucket is store.Row

pub fn Bucket.full(capacity: Amount) -> Bucket {
  claim never panics
  claim result.capacity == capacity and result.level == capacity

  Bucket { capacity, level: capacity }
}

// A smaller bucket spills what no longer fits, and a larger one has to fill up.
pub fn Bucket.resized(self, capacity: Amount) -> Bucket {
  claim never panics
  claim result.capacity == capacity and result.level == min(@level, capacity)

  Bucket { capacity, level: min(@level, capacity) }
}

// The bucket after some seconds in which nothing was taken.
pub fn Bucket.after_idling(self, rate: Amount, seconds: Size) -> Bucket {
  claim never panics
  claim result.capacity == @capacity and result.level == min(@level + rate * seconds, @capacity)

  // Even the slowest rate fills it in `capacity` seconds, and stopping there avoids an overflow.
  gained = rate * min(seconds, @capacity)
  Bucket { capacity: @capacity, level: min(@level + gained, @capacity) }
}

// The bucket after a second with `count` interrupts. Tokens come in while they're being taken, so
// only the difference matters, and the bucket of a line that keeps to its rate stays full.
pub fn Bucket.after_second(self, rate: Amount, count: Count) -> Bucket {
  claim never panics
  claim result.capacity == @capacity
  claim result.level == max(0, min(@level + rate - count, @capacity))
  claim if count <= rate { result.level >= @level }

  Bucket { capacity: @capacity, level: (@level + rate - count).clamp(0, @capacity) }
}

pub fn Bucket.is_drained(self) -> Bool { @level == 0 }
