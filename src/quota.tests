pub fn day(number: Int) -> Moment { Moment.epoch() + 24h * number }

// Each purchase is a size and the day on which it expires. Their ids count from 1.
pub fn quota_of(purchases: [(PositiveUnits, Int)]) -> Quota {
  var quota = Quota {}
  for at, (size, expiry) in purchases {
    quota.buckets[at + 1] = Bucket { size, expires_at: day(expiry) }
  }

  quota
}

pub fn reserved_in_each(quota: Quota) -> List<Int> {
  quota.buckets.map((_, bucket) => Int(bucket.reserved))
}

test "a slice comes from the buckets that expire soonest, and the older of a tie" {
  var quota = quota_of([(100, 9), (30, 5), (30, 5), (10, 3)])
  expect quota.reserve(50, day(1)) == 50
  expect reserved_in_each(quota) == [0, 30, 10, 10]
}

test "a slice is cut to the unreserved balance" {
  var quota = quota_of([(100, 9)])
  expect quota.reserve(70, day(1)) == 70
  expect quota.reserve(70, day(1)) == 30
  expect quota.reserve(70, day(1)) == 0
}

test "a bucket gives nothing from the moment that it expires" {
  var quota = quota_of([(10, 5)])
  expect quota.reserve(1, day(5) - 1us) == 1
  expect quota.reserve(1, day(5)) == 0
}

test "no buckets give nothing, and the largest ones don't overflow" {
  var empty = Quota {}
  expect empty.reserve(max_units, day(1)) == 0

  var rich = quota_of([(max_units, 2_000_000), (max_units, 2)])
  expect rich.reserve(max_units, day(1)) == max_units
  expect reserved_in_each(rich) == [0, max_units]
}

test "usage is taken from the held units that expire soonest, whenever they were reserved" {
  var quota = quota_of([(40, 9)])
  _ = quota.reserve(40, day(1))
  quota.buckets[2] = Bucket { size: 30, expires_at: day(5) }
  _ = quota.reserve(30, day(1))

  expect quota.consume(35) == 35
  expect quota.buckets.map((_, bucket) => Int(bucket.consumed)) == [5, 30]
  expect quota.consume(50) == 35
}

test "extra units are taken as a slice would be, and never from another session" {
  var quota = quota_of([(100, 9), (30, 5), (30, 5), (10, 3)])
  quota.buckets[2].reserved = 7
  expect quota.consume_extra(40, day(3)) == 40
  expect [1, 2, 3, 4].map(id => Int(quota.reservation(id).extra)) == [0, 23, 17, 0]
  expect quota.consume_extra(max_units, day(3)) == 113
  expect reserved_in_each(quota) == [0, 7, 0, 0]
}

test "a refund goes to the buckets that it came from, and leaves another session's units" {
  var quota = quota_of([(30, 5), (100, 9)])
  quota.buckets[2].reserved = 7
  _ = quota.reserve(50, day(1))
  _ = quota.consume(10)

  quota.refund(bucket => bucket.is_expired(day(5)))
  expect reserved_in_each(quota) == [0, 27]
  quota.refund(_ => true)
  expect reserved_in_each(quota) == [0, 7]
  expect quota.reservation(1) == Reservation { consumed: 10, refunded: 20 }
  expect quota.reservation(2) == Reservation { refunded: 20 }
}
