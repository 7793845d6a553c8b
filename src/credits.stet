// Gives back units that a session was wrongly charged. Nothing here reads a clock or a database.
must only panic explicitly

import ./quota {
  Bucket, PositiveUnits, Quota, Reservation, Units, goes_before, is_live, is_unexpired,
  soonest_first, unreserved,
}
import ./staff_changes { Refusal, check_live_limit }

// Units whose buckets expire before `expires_at` go in a new bucket, which expires then.
pub data Credit { units: PositiveUnits, expires_at: Moment? = none }

// Credits the session. Returns whether that made a new bucket, whose id is `new_id`. After a
// refusal, the quota mustn't be saved.
pub fn apply(edit quota: Quota, credit: Credit, new_id: Int, now: Moment) -> Bool {
  proved require quota.is_sound()
  proved require not quota.buckets.has(new_id) and not quota.reservations.has(new_id)
  claim quota.is_sound()
  claim if credit.expires_at is some(time) and time <= now {
    fails Refusal.past_expiry
  } else if credit.units > total_creditable(old quota) {
    fails Refusal.too_much_credit
  } else if credit.expires_at is none and total_replaced(quota) > total_replaced(old quota) {
    fails Refusal.expiry_needed
  } else if quota.buckets.values().count(bucket => is_live(bucket, now)) > 1_000 {
    fails Refusal.too_many_buckets
  } else {
    succeeds
  }

  claim is_latest_first(old quota, quota)
  claim every id: Int {
    if id != new_id { is_undone(old quota, quota, id, credit, now) }
  }

  claim if succeeds {
    total_credited(quota) == total_credited(old quota) + credit.units
  }

  // The new bucket is unused, and has just the units that didn't go back to their own.
  claim if succeeds {
    result == quota.buckets.has(new_id) and not quota.reservations.has(new_id)
  }

  claim if succeeds and quota.buckets.get(new_id) is some(made) {
    made.size == total_replaced(quota) - total_replaced(old quota)
      and credit.expires_at == some(made.expires_at)
      and made.reserved == 0
      and made.consumed == 0
      and made.withdrawn_at is none
  }

  // The subscriber can use all that they were credited, and no more.
  claim if succeeds {
    unreserved(quota.buckets, now) == unreserved((old quota).buckets, now) + credit.units
  }

  // None of those units expires before the credit says.
  claim every id, bucket in quota.buckets {
    if succeeds and credit.expires_at is some(time) and bucket.expires_at < time {
      (old quota).buckets.get(id) == some(bucket)
    }
  }

  // No unit is credited twice, and none that wasn't charged.
  claim every id: Int {
    (before, after) = ((old quota).reservation(id), quota.reservation(id))
    before.credited <= after.credited <= before.consumed
  }

  // A withdrawn bucket gets nothing back, and nothing is given in its place.
  claim every id, bucket in (old quota).buckets {
    if bucket.withdrawn_at is not none {
      quota.buckets.get(id) == some(bucket) and quota.reservation(id) == (old quota).reservation(id)
    }
  }

  if credit.expires_at is some(time) and time <= now { fail Refusal.past_expiry }
  (undone, replaced) = undo_charges(edit quota, credit, now)
  if undone < credit.units { fail Refusal.too_much_credit }
  if replaced > 0 {
    expires_at = credit.expires_at else fail Refusal.expiry_needed
    quota.buckets[new_id] = Bucket { size: replaced, expires_at }
  }

  check_live_limit(quota.buckets, now)
  replaced > 0
}

// Credits as many of the units as it can. Returns how many that is, and how many of those couldn't
// go back to their buckets, which have expired or will too soon.
fn undo_charges(edit quota: Quota, credit: Credit, now: Moment) -> (Units, Units) {
  proved require quota.is_sound()
  claim quota.is_sound() and is_latest_first(old quota, quota)
  claim every id: Int { is_undone(old quota, quota, id, credit, now) }
  claim result.0 == min(credit.units, total_creditable(old quota))
  claim total_credited(quota) == total_credited(old quota) + result.0
  claim total_replaced(quota) == total_replaced(old quota) + result.1
  claim unreserved(quota.buckets, now) == unreserved((old quota).buckets, now) + result.0 - result.1

  ids = soonest_first(quota.buckets)
  wanted = credit.units
  var left: Units = wanted, replaced: Units = 0
  for at, id in reverse ids {
    invariant quota.is_sound() and left + replaced <= wanted
    invariant every each: Int { is_undone(old quota, quota, each, credit, now) }
    invariant every i in 0..at { quota.reservation(ids[i]) == (old quota).reservation(ids[i]) }
    invariant every i in at..ids.size { left == 0 or creditable(quota, ids[i]) == 0 }
    invariant every i in at..ids.size {
      if quota.reservation(ids[i]).credited > (old quota).reservation(ids[i]).credited {
        every j in i + 1..ids.size { creditable(quota, ids[j]) == 0 }
      }
    }

    invariant total_credited(quota) == total_credited(old quota) + wanted - left
    invariant total_replaced(quota) == total_replaced(old quota) + replaced
    invariant wanted - left == min(wanted, ids[at..].sum(each => creditable(old quota, each)))
    invariant unreserved(quota.buckets, now)
      == unreserved((old quota).buckets, now) + wanted - left - replaced

    edit bucket = quota.buckets[id]
    edit reservation = quota.reservations.get(id) else continue
    if bucket.withdrawn_at is not none { continue }
    units = min(left, reservation.consumed - reservation.credited)
    reservation.credited += units
    left -= units
    if bucket.is_expired(now) or (credit.expires_at is some(time) and bucket.expires_at < time) {
      replaced += units
    } else {
      reservation.restored += units
      bucket.consumed -= units
    }
  }

  (wanted - left, replaced)
}

// ## Definitions for the claims
// What the session was charged to a bucket that hasn't been withdrawn, and hasn't been credited.
spec fn creditable(quota: Quota, id: Int) -> Int {
  if quota.buckets.get(id) is some(bucket) and bucket.withdrawn_at is none {
    quota.reservation(id).consumed - quota.reservation(id).credited
  } else {
    0
  }
}

spec fn total_creditable(quota: Quota) -> Int {
  quota.buckets.keys().sum(id => creditable(quota, id))
}

spec fn total_credited(quota: Quota) -> Int {
  quota.reservations.values().sum(each => each.credited)
}

// The credited units that were put in new buckets.
spec fn total_replaced(quota: Quota) -> Int {
  quota.reservations.values().sum(each => each.credited - each.restored)
}

// A bucket's charges were credited only if so were all of those to the buckets that go after it.
spec fn is_latest_first(was: Quota, now: Quota) -> Bool {
  every id, bucket in was.buckets {
    if now.reservation(id).credited > was.reservation(id).credited {
      every other_id, other in was.buckets {
        if goes_before(id, bucket, other_id, other) { creditable(now, other_id) == 0 }
      }
    }
  }
}

// It's unexpired, and if the credit has an expiry, it expires then or later.
spec fn takes_back(bucket: Bucket, credit: Credit, now: Moment) -> Bool {
  is_unexpired(bucket, now) and if credit.expires_at is some(time) { bucket.expires_at >= time }
}

// What was credited for this bucket went back to it if it takes units back. Nothing else changed in
// it, or in the session's row for it.
spec fn is_undone(was: Quota, quota: Quota, id: Int, credit: Credit, now: Moment) -> Bool {
  (before, after) = (was.reservation(id), quota.reservation(id))
  (credited, restored) = (after.credited - before.credited, after.restored - before.restored)
  0 <= credited <= creditable(was, id)
    and quota.reservations.has(id) == was.reservations.has(id)
    and after == Reservation { ..before, credited: after.credited, restored: after.restored }
    and if was.buckets.get(id) is some(bucket) {
      quota.buckets.get(id) is some(changed)
        and changed == Bucket { ..bucket, consumed: changed.consumed }
        and changed.consumed == bucket.consumed - restored
        and restored == if takes_back(bucket, credit, now) { credited } else { 0 }
    } else {
      not quota.buckets.has(id) and restored == 0
    }
}
