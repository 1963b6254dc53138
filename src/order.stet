// A standing order, by which an engineer overrules the desk on one line.
import json { Json }

// `mask` keeps a line masked, whether or not it's quarantined. `watch` keeps it from being
// quarantined.
pub type Action = mask | watch

pub type Reason = Text where 1 <= it.char_count() <= 200, "must be 1 to 200 characters"

// The count stops at the largest Size, which is two billion years of storms.
const max_storm_seconds = 1 << 56

pub data Order {
  action: Action,
  reason: Reason,
  by: Text,    // the engineer's address, which outlasts their account
  at: Moment,  // by the service's clock, as `until` is
  until: Moment? = none,
  storm_seconds: Size = 0,  // the reports that have drained the line's bucket since then
}

pub Order is Json { writes_null = true }

// The order after a report that's counted at `now`, or none if that report ends it.
pub fn Order.after_report(self, is_storm: Bool, now: Moment) -> Order? {
  if @until is some(end) and now >= end { return none }
  if not is_storm { return self }
  Order { ..self, storm_seconds: min(@storm_seconds + 1, max_storm_seconds) }
}
