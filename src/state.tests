// These tests break each rule in `State.rules` on purpose. The routes never do, so nothing else
// would notice if a rule were weakened or removed.
import ./quiet { Sample }

const disk: LineKey = ("db1", "disk")

fn held_since(second: Second) -> Line {
  storm = Sample { second, count: 1_000_000 }
  Line.new(first_policy).after_report(first_policy, storm, 0, Moment.from_seconds(second))
}

// Returns the first rule that another host's agent breaks with this edit, ten seconds into a hold.
fn broken_by(make_edit: fn(edit State)) -> Text? {
  var before = State {}
  before.hosts.put("db1", Host { added_at: Moment.epoch() })
  before.lines.put(disk, held_since(100))
  var after = copy before, tx = saved_state.fake_tx("key:other", Moment.from_seconds(110))
  make_edit(edit after)
  saved_state.run_rules(before, after, edit tx)
  tx.broken_rule.map(broken => "{broken.text()}")
}

test "a change that does nothing breaks no rule" {
  expect broken_by(_ => {}) is none
}

test "a hold is only cut short by hand" {
  rule = "a hold is only cut short by hand"
  forged =
    held_since(100).released_by_hand(first_policy, "ann", Moment.epoch()) else panic("it's held")
  expect broken_by(state => state.lines.put(disk, forged)) == rule
  expect broken_by(state => state.lines.put(disk, held_since(99))) == rule
  expect broken_by(state => state.lines.put(disk, Line.new(first_policy))) == rule
  expect broken_by(state => state.lines.remove(disk)) == rule
}

test "only a person tunes a policy" {
  rule = "only a person tunes a policy"
  expect broken_by(state => { state.policy.rate = 1 }) == rule
  expect broken_by(state => {
    _ = state.lines.update(disk, line => { line.own_policy = first_policy })
  }) == rule
}

test "only a lead adds or removes a host" {
  expect broken_by(state => state.hosts.put("db2", Host { added_at: Moment.epoch() }))
    == "only a lead adds or removes a host"
}

test "an agent changes only its own host" {
  rule = "an agent changes only its own host"
  expect broken_by(state => state.lines.put(("db1", "nic"), held_since(110))) == rule
  expect broken_by(state => {
    _ = state.hosts.update("db1", host => { host.last_second = 110 })
  }) == rule
}
