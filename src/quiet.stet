// How long a line has been quiet. Only reported seconds count, since a line may well have been
// storming in a second that nobody reported.
import ./bucket { Amount, Count }

// A Unix time by a host's clock, up to the end of the year 9999.
pub type Second = Int where 0 <= it <= 253_402_300_799

// What a line raised in the second that ended at `second`.
pub data Sample { second: Second, count: Count }

// An unbroken run of quiet seconds. It keeps its highest count, so that a threshold which is
// lowered partway applies to the seconds that are already in it.
pub data QuietRun { first: Second, last: Second, peak: Count } where first <= last

pub fn QuietRun.seconds(self) -> Int { @last - @first + 1 }

// Whether the run is true to `counts`, which is what the line really raised in each second.
pub spec fn QuietRun.is_true_to(self, counts: Map<Int, Int>) -> Bool {
  every second in @first..=@last { counts.get(second) is some(count) and count <= @peak }
}

// The run that ends with `sample`, or none if that isn't quiet.
pub fn run_after(run: QuietRun?, sample: Sample, threshold: Amount) -> QuietRun? {
  claim never panics
  claim (result is none) == (sample.count >= threshold)
  claim if result is some(next) { next.last == sample.second and next.peak < threshold }

  // A quiet second adds to the run that it follows, and otherwise begins one.
  claim if result is some(next) {
    if run is some(earlier) and earlier.last == sample.second - 1 and earlier.peak < threshold {
      next.first == earlier.first and next.peak == max(earlier.peak, sample.count)
    } else {
      next.first == sample.second and next.peak == sample.count
    }
  }

  Sample { second, count } = sample
  if count >= threshold { return none }
  if run is some(earlier) and earlier.last + 1 == second and earlier.peak < threshold {
    return QuietRun { first: earlier.first, last: second, peak: max(earlier.peak, count) }
  }

  QuietRun { first: second, last: second, peak: count }
}
