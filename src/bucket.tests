test "a line that's over its rate drains the bucket by the difference" {
  bucket = Bucket.full(100).after_second(10, 70)
  expect bucket.level == 40
  expect not bucket.after_second(10, 49).is_drained()
  expect bucket.after_second(10, 50).is_drained()
}

test "a line that keeps to its rate stays full, even if that's more than the capacity" {
  expect Bucket.full(5).after_second(1000, 1000).level == 5
}

test "the largest count empties the bucket, and the longest pause fills it" {
  empty = Bucket.full(1_000_000_000).after_second(1, Int.max_value())
  expect empty.level == 0
  expect empty.after_idling(7, 3).level == 21
  expect empty.after_idling(1_000_000_000, 1 << 56).level == 1_000_000_000
}

test "resizing a bucket never adds tokens" {
  expect Bucket.full(100).resized(30).level == 30
  expect Bucket.full(100).resized(500).level == 100
}
