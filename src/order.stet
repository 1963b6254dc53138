// A standing order, by which an engineer overrules the desk on one line.
import json { Json }

// `mask` keeps a line masked, whether or not it's quarantined.
pub type Action = mask

pub type Reason = Text where 1 <= it.char_count() <= 200, "must be 1 to 200 characters"

// `by` is the engineer's address, which outlasts their account. `at` is by the service's clock.
pub data Order { action: Action, reason: Reason, by: Text, at: Moment }

pub Order is Json { writes_null = true }
