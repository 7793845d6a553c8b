import ./quota { day, max_units, quota_of }

// The session has used all of each bucket.
fn used_up(purchases: [(PositiveUnits, Int)]) -> Quota {
  var quota = quota_of(purchases)
  _ = quota.consume_extra(max_units, day(0))
  quota
}

fn credited_in_each(quota: Quota) -> List<Int> {
  quota.reservations.keys().sorted().map(id => Int(quota.reservation(id).credited))
}

fn try_on_copy(take quota: Quota, credit: Credit, now: Moment) -> Bool {
  apply(edit quota, credit, 9_999, now)
}

test "a credit undoes the charges that expire latest first, and the newer of a tie" {
  var quota = used_up([(30, 5), (100, 9), (30, 5), (10, 3)])
  expect not apply(edit quota, Credit { units: 110 }, 5, day(1))
  expect credited_in_each(quota) == [0, 100, 10, 0]
  expect not apply(edit quota, Credit { units: 25, expires_at: day(3) }, 5, day(1))
  expect credited_in_each(quota) == [5, 100, 30, 0] and quota.available(day(1)) == 135
  expect try_on_copy(quota, Credit { units: 36 }, day(1)) fails :too_much_credit
}

test "units from buckets that have expired, even just now, become one new bucket" {
  var quota = used_up([(10, 3), (30, 5), (100, 9)])
  expect not try_on_copy(quota, Credit { units: 101 }, day(5) - 1us)
  expect not try_on_copy(quota, Credit { units: 100 }, day(5))
  expect try_on_copy(quota, Credit { units: 101 }, day(5)) fails :expiry_needed

  expect apply(edit quota, Credit { units: 135, expires_at: day(7) }, 4, day(5))
  expect quota.buckets[4] == Bucket { size: 35, expires_at: day(7) }
  expect quota.buckets.map((_, bucket) => Int(bucket.consumed)) == [10, 30, 0, 0]
  expect credited_in_each(quota) == [5, 30, 100]
}

test "units from buckets that expire before the credit does, even just before, join the new one" {
  var quota = used_up([(10, 3), (30, 5), (100, 9)])
  expect not try_on_copy(quota, Credit { units: 130, expires_at: day(5) }, day(4))
  expect apply(edit quota, Credit { units: 135, expires_at: day(5) + 1us }, 4, day(4))
  expect quota.buckets[4] == Bucket { size: 35, expires_at: day(5) + 1us }
  expect quota.buckets.map((_, bucket) => Int(bucket.consumed)) == [10, 30, 0, 0]
}

test "charges to a withdrawn bucket are passed over, even if the clock has been set back" {
  var quota = used_up([(10, 5), (100, 9)])
  quota.buckets[2].withdrawn_at = day(6)
  credit = Credit { units: 11, expires_at: day(20) }
  expect try_on_copy(quota, credit, day(each(1, 7))) fails :too_much_credit
  expect not apply(edit quota, Credit { units: 10 }, 3, day(1))
  expect credited_in_each(quota) == [10, 0]
}

test "a credit's refusals come in order, and it may leave 1,000 live buckets but no more" {
  var quota = used_up([(5, 2), (5, 9), (5, 9)])
  for id in 4..1_003 { quota.buckets[id] = Bucket { size: 1, expires_at: day(9) } }
  now = day(3)
  expect try_on_copy(quota, Credit { units: 16, expires_at: now }, now) fails :past_expiry
  expect try_on_copy(quota, Credit { units: 1, expires_at: now }, now) fails :past_expiry
  expect try_on_copy(quota, Credit { units: 16 }, now) fails :too_much_credit
  expect try_on_copy(quota, Credit { units: 15 }, now) fails :expiry_needed
  expect try_on_copy(quota, Credit { units: 6 }, now) fails :too_many_buckets
  expect not try_on_copy(quota, Credit { units: 5 }, now)

  // A new bucket counts too.
  _ = quota.buckets.swap_remove(4)
  expect not try_on_copy(quota, Credit { units: 10 }, now)
  expect try_on_copy(quota, Credit { units: 11, expires_at: day(9) }, now) fails :too_many_buckets
}

test "a session can be charged a bucket's units again once they've been credited" {
  var quota = used_up([(10, 9)])
  for _ in 0..3 {
    _ = apply(edit quota, Credit { units: 10 }, 2, day(1))
    expect quota.reserve(99, day(1)) == 10 and quota.consume(10) == 10
  }

  expect quota.is_sound() and quota.consumed() == 40 and credited_in_each(quota) == [30]
}
