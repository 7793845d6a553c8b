pub fn day(number: Int) -> Moment { Moment.epoch() + 24h * number }

// Each purchase is a size and the day on which it expires. Their ids count from 1.
pub fn quota_of(purchases: [(PositiveUnits, Int)]) -> Quota {
  var quota = Quota {}
  for at, (size, expiry) in purchases {
    quota.buckets[at + 1] = Bucket { size, expires_at: day(expiry) }
  }

  quota
}

pub fn reserved_in_each(quota: Quota) -> List<Int> {
  quota.buckets.map((_, bucket) => Int(bucket.reserved))
}

test "a slice comes from the buckets that expire soonest, and the older of a tie" {
  var quota = quota_of([(100, 9), (30, 5), (30, 5), (10, 3)])
  expect quota.reserve(50, day(1)) == 50
  expect reserved_in_each(quota) == [0, 30, 10, 10]
}

test "a slice is cut to the unreserved balance" {
  var quota = quota_of([(100, 9)])
  expect quota.reserve(70, day(1)) == 70
  expect quota.reserve(70, day(1)) == 30
  expect quota.reserve(70, day(1)) == 0
}

test "a bucket gives nothing from the moment that it expires" {
  var quota = quota_of([(10, 5)])
  expect quota.reserve(1, day(5) - 1us) == 1
  expect quota.reserve(1, day(5)) == 0
}

test "no buckets give nothing, and the largest ones don't overflow" {
  var empty = Quota {}
  expect empty.reserve(max_units, day(1)) == 0

  var rich = quota_of([(max_units, 2_000_000), (max_units, 2)])
  expect rich.reserve(max_units, day(1)) == max_units
  expect reserved_in_each(rich) == [0, max_units]
}
