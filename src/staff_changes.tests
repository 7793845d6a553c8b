test "a correction may leave 1,000 live buckets but no more, and a used-up one doesn't count" {
  now = Moment.from_seconds(0)
  var buckets = Map<Int, Bucket>()
  for id in 0..=1_001 { buckets[id] = Bucket { size: 10, expires_at: now + 1h } }
  for id in [0, 1] { buckets[id].consumed = 10 }

  expect correct_bucket(edit buckets, 0, 10, now) == 10
  expect correct_bucket(edit buckets, 2, 20, now) == 10
  buckets[2].consumed = 5
  expect correct_bucket(edit buckets, 2, 5, now) == 20  // This makes room for one.
  expect correct_bucket(edit buckets, 0, 11, now) == 10
  expect correct_bucket(edit buckets, 1, 11, now) fails :too_many_buckets
}
