import ./bucket { Count }
import ./quiet { Second }

const small = Policy {
  rate: 10,
  capacity: 20,
  base_hold_seconds: 4,
  max_hold_seconds: 10,
  quiet_threshold: 5,
  quiet_seconds: 3,
}

// Reports one count for each second, and draws the line after each: # if it's held, and . if not.
// The line is replaced just before each of the seconds in `swaps` is counted.
fn timeline(counts: [Count], swaps: List<Int> = []) -> Text {
  var line = Line.new(small), drawn = ""
  for index, count in counts {
    second = Second(index)
    if swaps.has(second) { line = line.replaced(small, Moment.from_seconds(second)) }
    line = line.after_report(small, Sample { second, count }, 0, Moment.from_seconds(second))
    drawn.push(if line.is_held() { '#' } else { '.' })
  }

  drawn
}

test "a line is quarantined in the second that drains its bucket" {
  expect timeline([29, 10, 10]) == "..."
  expect timeline([20, 19, 11]) == "..#"
}

test "a line that goes quiet at once still serves its hold" {
  expect timeline([30, 0, 0, 0, 0, 0]) == "####.."
}

test "a line that stays loud is held past its hold, until it has been quiet for the whole period" {
  expect timeline([30, 99, 99, 99, 99, 4, 4, 5, 4, 4, 4]) == "##########."
}

test "each offense doubles the hold, up to the ceiling" {
  var counts = List<Count>()
  for hold in [4, 8, 10] { counts.extend([30] + List.filled(hold, Count(0))) }
  expect timeline(counts) == "####.########.##########."
}

test "a replaced line has a full bucket, and its holds start again from the base" {
  expect timeline([29, 29], swaps: [1]) == ".."
  expect timeline([30, 0, 0, 0, 0, 30, 0, 0, 0, 0], swaps: [5]) == "####.####."
}

test "a line that's replaced during a hold serves just that hold, and the next is a first one" {
  counts: List<Count> = [30, 0, 0, 0, 0, 30, 0, 0, 0, 0, 0, 0, 0, 0, 30, 0, 0, 0, 0]
  expect timeline(counts, swaps: [each(6..=14)]) == "####.########.####."
}

test "a line with the largest repeat count is still quarantined, for the ceiling" {
  worst = Line { ..Line.new(small), offenses: max_offenses }
  line = worst.after_report(small, Sample { second: 0, count: 30 }, 0, Moment.epoch())
  expect line.hold?.until == Moment.from_seconds(10) and line.offenses == max_offenses
}

test "old reports that arrive after the hold don't release a line" {
  var line = Line.new(small).after_report(small, Sample { second: 0, count: 30 }, 0, Moment.epoch())
  for second in 1..=4 {
    expect line.is_held()
    line = line.after_report(small, Sample { second, count: 0 }, 0, Moment.from_seconds(50))
  }

  expect not line.is_held()
}

test "a report that drains the bucket is a storm, even if it's quiet enough to release the line" {
  lax = Policy { ..small, base_hold_seconds: 1, quiet_threshold: 99, quiet_seconds: 1 }
  order = Order { action: :mask, reason: "broken", by: "ann", at: Moment.epoch() }
  var line = Line.new(lax).with_order(lax, order)
  for second in 0..2 {
    line = line.after_report(lax, Sample { second, count: 30 }, 0, Moment.from_seconds(second))
  }

  expect not line.is_held() and line.bucket.level == 20 and line.order?.storm_seconds == 2
}

test "an order ends at its very moment, by the service's clock and not the host's" {
  until = Moment.from_seconds(50)
  order = Order { action: :watch, reason: "busy", by: "ann", at: Moment.epoch(), until }
  line = Line.new(small).with_order(small, order)
  early = line.after_report(small, Sample { second: 99, count: 30 }, 0, until - 1ms)
  expect early.is_watched() and not early.is_held()
  due = line.after_report(small, Sample { second: 0, count: 30 }, 0, until)
  expect due.order is none and due.is_held()
}

type Tick = skipped | raised(Few)
type Few = Int where 0 <= it <= 40

// The model keeps every second, and works from the spec's words.
test "a line follows a plain model" (ticks: List<(Tick, Few)>) {
  // Each tick is followed by a few silent seconds, so that some holds come to an end.
  var seconds = List<Tick>()
  for (tick, pause) in ticks {
    seconds.extend([tick] + List.filled(pause % 8, Tick.raised(0)))
  }

  var line = Line.new(small), missed = 0
  var level = 20, next_hold = 4, held_until: Int? = none
  for index, tick in seconds {
    :raised(count) = tick else {
      level = min(level + 10, 20)
      missed += 1
      continue
    }

    level = (level + 10 - count).clamp(0, 20)
    if held_until is some(until) {
      is_quiet = seconds[..index + 1].last_items(3).all(past => past is :raised(n) and n < 5)
      if index >= until and is_quiet { (held_until, level) = (none, 20) }
    } else if level == 0 {
      held_until = index + next_hold
      next_hold = min(next_hold * 2, 10)
    }

    second = Second(index)
    line = line.after_report(small, Sample { second, count }, missed, Moment.from_seconds(second))
    missed = 0
    expect line.bucket.level == level and line.hold?.until.seconds() == held_until
  }
}
