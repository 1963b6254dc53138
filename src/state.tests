// These tests break each rule in `State.rules` on purpose. The routes never do, so nothing else
// would notice if a rule were weakened or removed.
import server/members
import ./bucket { Count }
import ./quiet { Sample }

const disk: LineKey = ("db1", "disk")

// The host's clock is `fast` seconds ahead of the service's.
fn held_since(second: Second, fast: Int = 0) -> Line {
  storm = Sample { second: Second(second + fast), count: 1_000_000 }
  Line.new(first_policy).after_report(first_policy, storm, 0, Moment.from_seconds(second))
}

const now = Moment.from_seconds(140)

// The line after these seconds were reported with this count, each as soon as it ended.
fn reported(
  line: Line,
  seconds: [Second],
  count: Count = 0,
  policy: Policy = first_policy,
) -> Line {
  var next = copy line
  for second in seconds {
    next = next.after_report(policy, Sample { second, count }, 0, Moment.from_seconds(second))
  }

  next
}

// A line whose hold ended at 130, and which has been quiet for some seconds up to `last`.
fn quiet_for(seconds: Size, last: Second = 139) -> Line {
  reported(held_since(100), List.filled_by(seconds, i => Second(last - seconds + 1 + i)), 7)
}

// Returns the first rule that an edit breaks at 140, if `line` is stored and 139 was reported last.
fn first_broken(take tx: Tx, line: Line, make_edit: fn(edit State)) -> Text? {
  var before = State {}
  before.hosts.put("db1", Host { added_at: Moment.epoch(), last_second: 139 })
  before.lines.put(disk, line)
  var after = copy before, change = take tx
  make_edit(edit after)
  saved_state.run_rules(before, after, edit change)
  change.broken_rule.map(broken => "{broken.text()}")
}

// The same for another host's agent, ten seconds into a hold.
fn broken_by(make_edit: fn(edit State)) -> Text? {
  first_broken(saved_state.fake_tx("key:other", now), held_since(130), make_edit)
}

// The same for an engineer, whom only the rules on lines can stop.
fn broken_by_ann(line: Line, make_edit: fn(edit State)) -> Text? {
  var tx = saved_state.fake_tx("", now)
  ann = members.add_account(edit tx, "ann", members.no_password(), database).to_member()
  saved_state.act_as(edit tx, ann.id)
  first_broken(tx, line, make_edit)
}

// The same for a change that takes `line` to `next`, and says that `second` was reported.
fn broken_by_report(line: Line, next: Line, second: Second = 140) -> Text? {
  broken_by_ann(line, state => {
    _ = state.hosts.update("db1", host => { host.last_second = second })
    state.lines.put(disk, next)
  })
}

fn by_hand(line: Line, engineer: Str, at: Moment, policy: Policy = first_policy) -> Line {
  line.released_by_hand(policy, engineer, at) else panic("it's held")
}

test "a change that does nothing breaks no rule" {
  expect broken_by(_ => {}) is none
}

test "a hold is only cut short by hand" {
  rule = "a hold is only cut short by hand"
  held = held_since(130)
  expect broken_by(state => state.lines.put(disk, by_hand(held, "ann", now))) == rule
  expect broken_by(state => state.lines.put(disk, held_since(129))) == rule
  expect broken_by(state => state.lines.put(disk, held_since(130, fast: -1))) == rule
  expect broken_by(state => state.lines.put(disk, Line.new(first_policy))) == rule
  expect broken_by(state => state.lines.remove(disk)) == rule

  // The release has to be recorded now, and under the engineer's own name.
  expect broken_by_ann(held, state => state.lines.put(disk, by_hand(held, "ann", now))) is none
  expect broken_by_ann(held, state => state.lines.put(disk, by_hand(held, "bo", now))) == rule
  expect broken_by_ann(held, state => state.lines.put(disk, by_hand(held, "ann", now - 1s))) == rule
}

test "a line is quiet before it's released" {
  rule = "a line is quiet before it's released"
  freed = reported(quiet_for(9), [140])
  expect not freed.is_held() and broken_by_report(quiet_for(9), freed) is none

  expect broken_by_report(held_since(100), freed) == rule
  expect broken_by_report(quiet_for(8), freed) == rule
  expect broken_by_report(quiet_for(9, last: 138), freed) == rule

  // No second is reported, or only one from before the hold's end.
  expect broken_by_report(quiet_for(9, last: 138), freed, second: 139) == rule
  expect broken_by_report(quiet_for(9, last: 128), freed, second: 129) == rule

  // The hold has passed by the service's clock, but not by the host's.
  expect broken_by_report(
    reported(held_since(100, fast: 11), List.filled_by(9, i => Second(131 + i))),
    freed,
  ) == rule
}

test "the quiet period is the one in the line's own policy" {
  var line = quiet_for(9), freed = reported(line, [140])
  line.own_policy = each(
    Policy { ..first_policy, quiet_seconds: 11 },
    Policy { ..first_policy, quiet_threshold: 7 },
  )
  freed.own_policy = line.own_policy
  expect broken_by_report(line, freed) == "a line is quiet before it's released"
}

test "a quiet run grows by one reported second" {
  rule = "a quiet run grows by one reported second"
  line = quiet_for(2)
  expect broken_by_report(line, reported(line, [140])) is none
  expect broken_by_report(line, reported(line, [142]), second: 142) is none

  expect broken_by_report(line, reported(line, [140]), second: 139) == rule
  expect broken_by_report(line, reported(line, [140, 141]), second: 141) == rule
  expect broken_by_report(line, quiet_for(4, last: 140)) == rule
  expect broken_by_report(held_since(100), quiet_for(2, last: 140)) == rule

  // This one forgets the run's highest count.
  expect broken_by_report(line, reported(held_since(100), [138, 139, 140])) == rule
}

test "a released line starts with a full bucket" {
  own = Policy { ..first_policy, capacity: each(20, 1_000_000) }
  var held = held_since(130)
  held.own_policy = own
  expect broken_by_ann(held, state => state.lines.put(disk, by_hand(held, "ann", now, own))) is none
  expect broken_by_ann(held, state => state.lines.put(disk, by_hand(held, "ann", now)))
    == "a released line starts with a full bucket"
}

test "a hold fits its offense" {
  rule = "a hold fits its offense"
  free = by_hand(held_since(100), "ann", now)
  again = reported(free, [140], 1_000_000)
  expect broken_by_report(free, again) is none

  // It isn't reported, is backdated, or is a first offense's or another policy's.
  expect broken_by_report(free, again, second: 139) == rule
  expect broken_by_report(free, reported(free, [139], 1_000_000)) == rule
  expect broken_by_report(free, held_since(140)) == rule
  lax = Policy { ..first_policy, max_hold_seconds: 59 }
  expect broken_by_report(free, reported(free, [140], 1_000_000, lax)) == rule

  // It isn't counted from the second that was reported.
  expect broken_by_report(free, again, second: 141) == rule

  // The bucket isn't empty.
  expect broken_by_report(free, reported(again, [141], 1000)) == rule

  // The offense is forgotten.
  expect broken_by_ann(free, state => state.lines.put(disk, Line.new(first_policy))) == rule
  expect broken_by_ann(free, state => state.lines.remove(disk)) == rule
}

test "only a report replaces a line, and its repeat count then starts again" {
  rule = "a hold fits its offense"
  free = by_hand(held_since(100), "ann", now)
  fresh = free.replaced(first_policy, now)
  expect broken_by_report(free, fresh) is none
  expect broken_by_report(free, reported(fresh, [140], 1_000_000)) is none

  // It isn't reported, is backdated, is of a line that's new, or is forgotten.
  expect broken_by_report(free, fresh, second: 139) == rule
  expect broken_by_report(free, free.replaced(first_policy, now - 1s)) == rule
  expect broken_by_ann(free, state => {
    _ = state.hosts.update("db1", host => { host.last_second = 140 })
    state.lines.put(("db1", "nic"), fresh)
  }) == rule

  expect broken_by_report(fresh, Line.new(first_policy)) == rule

  // The old device's offense still counts.
  again = reported(free, [140], 1_000_000)
  expect broken_by_report(free, reported(again.replaced(first_policy, now), [140], 1_000_000))
    == rule
}

test "replacing a line doesn't end its hold" {
  held = held_since(130)
  expect broken_by_report(held, held.replaced(first_policy, now)) is none
  expect broken_by_report(held, Line.new(first_policy).replaced(first_policy, now))
    == "a hold is only cut short by hand"
}

const anns_order = Order { action: :mask, reason: "broken", by: "ann", at: now }

fn ordered(order: Order, line: Line = Line.new(first_policy)) -> Line {
  line.with_order(first_policy, order)
}

test "only a person gives an order, under their own name" {
  rule = "only a person gives an order, or cuts it short"
  free = Line.new(first_policy)
  expect broken_by_ann(free, state => state.lines.put(disk, ordered(anns_order))) is none
  expect broken_by(state => state.lines.put(disk, ordered(anns_order, held_since(130)))) == rule
  for forged in [
    Order { ..anns_order, by: "bo" },
    Order { ..anns_order, at: now - 1s },
    Order { ..anns_order, storm_seconds: 1 },
  ] {
    expect broken_by_ann(free, state => state.lines.put(disk, ordered(forged))) == rule
  }
}

test "an order stands until it's lifted, or a report finds that its time has passed" {
  rule = "only a person gives an order, or cuts it short"
  until = each(none, some(now + 1ms), some(now))
  order = Order { ..anns_order, at: now - 9s, until, storm_seconds: 3 }
  (line, lifted) = (ordered(order), Line.new(first_policy))
  expect broken_by_ann(line, state => state.lines.put(disk, lifted)) is none
  expect broken_by_report(line, lifted) == if until == some(now) { none } else { some(rule) }
  expect broken_by_forgetting(line) == rule
  agent = saved_state.fake_tx("key:other", now)
  expect first_broken(agent, line, state => state.lines.put(disk, lifted)) == rule

  // A report can count one more storm, and do nothing else to it.
  expect broken_by_report(line, ordered(Order { ..order, storm_seconds: 4 })) is none
  expect broken_by_report(line, ordered(Order { ..order, storm_seconds: 4 }), second: 139) == rule
  for next in [
    Order { ..order, storm_seconds: 0 },
    Order { ..order, storm_seconds: 5 },
    Order { ..order, storm_seconds: 4, action: :watch },
    Order { ..order, storm_seconds: 4, until: now - 1s },
  ] {
    expect broken_by_report(line, ordered(next)) == rule
  }
}

test "only a person tunes a policy" {
  rule = "only a person tunes a policy"
  expect broken_by(state => { state.policy.rate = 1 }) == rule
  expect broken_by(state => {
    _ = state.lines.update(disk, line => { line.own_policy = first_policy })
  }) == rule
}

test "only a lead adds or removes a host" {
  expect broken_by(state => state.hosts.put("db2", Host { added_at: Moment.epoch() }))
    == "only a lead adds or removes a host"
}

test "a host has at most 10,000 lines" {
  (added, is_report) = (each(9_999, 10_000), each(false, true))
  broken = broken_by_ann(held_since(130), state => {
    if is_report {
      _ = state.hosts.update("db1", host => { host.last_second = 140 })
    }

    for index in 0..added {
      state.lines.put(("db1", "line {index}"), Line.new(first_policy))
    }
  })

  expect broken == if added == 10_000 { some("a host has at most 10,000 lines") } else { none }
}

fn broken_by_forgetting(line: Line) -> Text? {
  broken_by_ann(line, state => state.lines.remove(disk))
}

test "only a spare line is forgotten" {
  rule = "only a spare line is forgotten"
  spare = Line.new(first_policy)
  expect broken_by_forgetting(spare) is none

  var tuned = copy spare
  tuned.own_policy = first_policy
  expect broken_by_forgetting(tuned) == rule
  expect broken_by_forgetting(reported(spare, [139], 50_001)) == rule
  expect broken_by_forgetting(held_since(100)) == "a hold is only cut short by hand"
  expect broken_by_forgetting(by_hand(held_since(100), "ann", now)) == "a hold fits its offense"
}

test "an agent changes only its own host" {
  rule = "an agent changes only its own host"
  expect broken_by(state => state.lines.put(("db1", "nic"), Line.new(first_policy))) == rule
  expect broken_by(state => {
    _ = state.hosts.update("db1", host => { host.last_second = 140 })
  }) == rule
}
