test "each repeat doubles the hold, up to the ceiling" {
  holds = List.filled_by(9, repeats => Int(first_policy.hold_seconds(repeats)))
  expect holds == [30, 60, 120, 240, 480, 960, 1920, 3600, 3600]
}

test "a repeat count that would overflow gets the ceiling" {
  base_hold_seconds: Amount = each(1, 3, 1_000_000_000)
  policy = Policy { ..first_policy, base_hold_seconds, max_hold_seconds: 1_000_000_000 }
  expect policy.hold_seconds(each(30, 34, 62, 63, 64, 1 << 56)) == 1_000_000_000
}

test "the ceiling wins over a base hold that's above it" {
  expect Policy { ..first_policy, max_hold_seconds: 7 }.hold_seconds(0) == 7
}
