test "the catch holds one drop short of the mark, and releases at the mark" {
  var bucket = Bucket(3)
  bucket.catch_drop(10)
  bucket.catch_drop(11)
  expect bucket.pour() == 0
  expect bucket.water() == 2 and not bucket.is_released()
  bucket.catch_drop(12)
  expect bucket.released_at == 12
}

test "a bucket that empties and fills to the mark again doesn't release again" {
  var bucket = Bucket(20)
  for tick in 1..=20 { bucket.catch_drop(tick) }
  expect bucket.pour() == 3
  while bucket.water() > 0 { expect bucket.pour() > 0 }
  for tick in 101..=120 { bucket.catch_drop(tick) }
  expect bucket.water() == 20 and bucket.released_at == 20
}
