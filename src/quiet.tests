// How many quiet seconds these pairs of a second and a count end with, under a threshold of 10.
fn quiet_for(samples: [(Second, Count)]) -> Int {
  var run: QuietRun? = none
  for (second, count) in samples { run = run_after(run, Sample { second, count }, 10) }
  run?.seconds() else 0
}

test "seconds under the threshold add up" { expect quiet_for([(1, 0), (2, 9), (3, 0)]) == 3 }

test "a second at the threshold starts the run again" {
  expect quiet_for([(1, 0), (2, 10)]) == 0
  expect quiet_for([(1, 0), (2, 10), (3, 0)]) == 1
}

test "a second that's missing, repeated or out of order starts the run again" {
  expect quiet_for([(1, 0), (2, 0), (each(4, 2, 1), 0)]) == 1
}

test "a lowered threshold applies to the seconds that were already counted" {
  run = QuietRun { first: 1, last: 5, peak: 7 }
  expect run_after(run, Sample { second: 6, count: 0 }, 8)?.seconds() == 6
  expect run_after(run, Sample { second: 6, count: 0 }, 7)?.seconds() == 1
}
