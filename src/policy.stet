// The numbers that engineers tune, and the length of a hold that follows from them.
import json { Json }
import ./bucket { Amount }

pub data Policy {
  rate: Amount,  // the tokens that the bucket gains each second
  capacity: Amount,
  base_hold_seconds: Amount,
  max_hold_seconds: Amount,  // the ceiling
  quiet_threshold: Amount,   // A second is quiet if it has fewer interrupts than this.
  quiet_seconds: Amount,     // the quiet period
}

pub Policy is Json

// What a fleet starts with.
pub const first_policy = Policy {
  rate: 50_000,
  capacity: 250_000,
  base_hold_seconds: 30,
  max_hold_seconds: 3600,
  quiet_threshold: 1000,
  quiet_seconds: 10,
}

// The hold for a line that has been quarantined `repeats` times before.
pub fn Policy.hold_seconds(self, repeats: Size) -> Amount {
  claim never panics
  claim result == min(@base_hold_seconds * 2.power(repeats), @max_hold_seconds)

  // A hold that's too large for an Int is over any ceiling.
  factor = 2.checked_pow(repeats) else return @max_hold_seconds
  hold = factor.checked_mul(@base_hold_seconds) else return @max_hold_seconds
  min(hold, @max_hold_seconds)
}

// The harm of an overflow would be that the worst offenders get the shortest holds.
pub proof fn offending_again_never_pays(policy: Policy, repeats: Size, next: Size) {
  require next == repeats + 1

  claim policy.hold_seconds(next) >= policy.hold_seconds(repeats)
}
