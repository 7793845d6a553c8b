// Moves units between a subscriber's buckets and one session. Nothing here reads a clock or a
// database.
must only panic explicitly

import maps
import sql { Row }

// If a unit is a byte, this is 100 TB.
pub const max_units = 100_000_000_000_000

pub type Units = Int where 0 <= it <= max_units
pub type PositiveUnits = Int where 1 <= it <= max_units

const start_of_year_10000 = Moment.from_seconds(253_402_300_800)

// An expiry that staff give, which has to be listed as an RFC 3339 time. A stored one may be later.
pub type Expiry = Moment
  where it < start_of_year_10000, "must be no later than the year 9999, in UTC"

// Units that expire together, which a purchase or a credit added. `reserved` and `consumed` count
// every session's units.
pub data Bucket {
  size: PositiveUnits,
  expires_at: Moment,
  reserved: Units = 0,
  consumed: Units = 0,
  withdrawn_at: Moment? = none,
}

pub Bucket is Row

// This can pass the bucket's size. Units that were refunded at their expiry can be granted and
// refunded again if the clock is set back.
pub type Refunded = Int where 0 <= it

// What has become of the units that one session has had from one bucket.
pub data Reservation {
  reserved: Units = 0,
  consumed: Units = 0,
  extra: Units = 0,  // The part of `consumed` that was charged without a grant.
  refunded: Refunded = 0,
  credited: Units = 0,  // The part of `consumed` that staff have given back.
  // The part of `credited` that went back to this bucket, and not to a new one.
  restored: Units = 0,
}

pub Reservation is Row

// A subscriber's buckets, and one session's reservations in them. Both are keyed by the bucket's
// id.
pub data Quota { buckets: Map<Int, Bucket> = Map(), reservations: Map<Int, Reservation> = Map() }

// A bucket that was withdrawn counts as having expired then.
pub fn Bucket.ends_at(self) -> Moment { @withdrawn_at else @expires_at }

// Setting the clock back doesn't undo a withdrawal.
pub fn Bucket.is_expired(self, now: Moment) -> Bool {
  @withdrawn_at is not none or now >= @expires_at
}

// The units that a new slice could take.
pub fn Bucket.available(self, now: Moment) -> Int {
  if @is_expired(now) { 0 } else { @size - @reserved - @consumed }
}

// A session holds units in it, or it has some to grant. One that isn't live can become so again,
// through a credit or a correction, or when the clock is set back.
pub fn Bucket.is_live(self, now: Moment) -> Bool { @reserved > 0 or @available(now) != 0 }

pub fn none_is_overdrawn(buckets: Map<Int, Bucket>) -> Bool {
  buckets.all((_, bucket) => bucket.reserved + bucket.consumed <= bucket.size)
}

// The buckets that aren't live, which later changes needn't load.
pub fn ids_to_retire(buckets: Map<Int, Bucket>, now: Moment) -> List<Int> {
  claim every id: Int {
    result.has(id) == (buckets.has(id) and not is_live(buckets[id], now))
  }

  // They have nothing that a session holds, or that can be granted unless the clock is set back.
  claim every id: Int {
    if result.has(id) {
      bucket = buckets[id]
      bucket.reserved == 0 and every later: Moment {
        if now <= later and is_unexpired(bucket, later) { bucket.size - bucket.consumed == 0 }
      }
    }
  }

  buckets.keys().filter(id => not buckets[id].is_live(now))
}

// The subscriber's unreserved balance.
pub fn Quota.available(self, now: Moment) -> i128 {
  maps.sum(@buckets, bucket => bucket.available(now))
}

// The units that the session holds.
pub fn Quota.reserved(self) -> i128 { maps.sum(@reservations, each => each.reserved) }

// The units that the session has been charged.
pub fn Quota.consumed(self) -> i128 { maps.sum(@reservations, each => each.consumed) }

pub fn Quota.reservation(self, id: Int) -> Reservation { @reservations.get(id) else Reservation {} }

pub fn Quota.holds_expired(self, now: Moment) -> Bool {
  @buckets.any((id, bucket) => bucket.is_expired(now) and @reservation(id).reserved > 0)
}

// No bucket is overdrawn, and each of the session's units is counted in its bucket, unless a credit
// put it back. A bucket may be missing only if the session holds nothing in it.
pub fn Quota.is_sound(self) -> Bool {
  @buckets.all((_, bucket) => bucket.reserved + bucket.consumed <= bucket.size)
    and @reservations.all((id, reservation) => {
      if not (reservation.restored <= reservation.credited <= reservation.consumed) { return false }
      bucket = @buckets.get(id) else return reservation.reserved == 0
      reservation.reserved <= bucket.reserved
        and reservation.extra <= reservation.consumed
        and reservation.consumed - reservation.restored <= bucket.consumed
    })
}

// These three are for claims, which shouldn't share a slip with Bucket's methods.
pub spec fn is_unexpired(bucket: Bucket, now: Moment) -> Bool {
  bucket.withdrawn_at is none and now < bucket.expires_at
}

pub spec fn expiry(bucket: Bucket) -> Moment {
  if bucket.withdrawn_at is some(time) { time } else { bucket.expires_at }
}

// It isn't used up, and hasn't expired with nothing reserved in it.
pub spec fn is_live(bucket: Bucket, now: Moment) -> Bool {
  bucket.reserved > 0 or (is_unexpired(bucket, now) and bucket.consumed != bucket.size)
}

// The unreserved balance, in the spec's words.
pub spec fn unreserved(buckets: Map<Int, Bucket>, now: Moment) -> Int {
  buckets.values().sum(bucket => {
    if is_unexpired(bucket, now) { bucket.size - bucket.reserved - bucket.consumed } else { 0 }
  })
}

// The buckets differ by just what the session's reservations do. So no unit is made or lost, or
// moved to another bucket, or taken from another session.
pub spec fn moved_together(was: Quota, now: Quota) -> Bool {
  every id: Int {
    (before, after) = (was.reservation(id), now.reservation(id))
    if was.buckets.get(id) is some(bucket) {
      now.buckets.get(id) is some(changed)
        and changed.size == bucket.size
        and changed.expires_at == bucket.expires_at
        and changed.withdrawn_at == bucket.withdrawn_at
        and changed.reserved - bucket.reserved == after.reserved - before.reserved
        and changed.consumed - bucket.consumed == after.consumed - before.consumed
        and after.credited == before.credited
        and after.restored == before.restored
    } else {
      not now.buckets.has(id) and after == before
    }
  }
}

// The first bucket expires sooner, or is the older of two that expire together.
pub spec fn goes_before(id: Int, bucket: Bucket, other_id: Int, other: Bucket) -> Bool {
  expiry(bucket) < expiry(other) or (expiry(bucket) == expiry(other) and id < other_id)
}

// A bucket gave units, as a grant or as extra, only if it hadn't expired, and no unexpired one that
// goes before it has any left.
pub spec fn is_soonest_first(before: Quota, after: Quota, now: Moment) -> Bool {
  every id, bucket in after.buckets {
    if after.reservation(id).reserved > before.reservation(id).reserved
        or after.reservation(id).extra > before.reservation(id).extra {
      is_unexpired(bucket, now) and every other_id, other in after.buckets {
        if is_unexpired(other, now) and goes_before(other_id, other, id, bucket) {
          other.reserved + other.consumed == other.size
        }
      }
    }
  }
}

// Nothing that the session held was taken away, consumed or refunded.
pub spec fn only_adds(was: Quota, now: Quota) -> Bool {
  every id: Int {
    (before, after) = (was.reservation(id), now.reservation(id))
    after.reserved >= before.reserved
      and after.consumed == before.consumed
      and after.extra == before.extra
      and after.refunded == before.refunded
  }
}

// The units that were granted, and then consumed.
pub spec fn used_of_grants(reservation: Reservation) -> Int {
  reservation.consumed - reservation.extra
}

// Units that it held in a bucket were consumed only if so were all that it held in those before it.
pub spec fn is_consumed_in_order(was: Quota, now: Quota) -> Bool {
  every id, bucket in was.buckets {
    if used_of_grants(now.reservation(id)) > used_of_grants(was.reservation(id)) {
      every other_id, other in was.buckets {
        (before, after) = (was.reservation(other_id), now.reservation(other_id))
        if goes_before(other_id, other, id, bucket) {
          used_of_grants(after) == used_of_grants(before) + before.reserved
        }
      }
    }
  }
}

// Every unexpired unit is reserved or consumed.
pub spec fn is_drained(quota: Quota, now: Moment) -> Bool {
  every _, bucket in quota.buckets {
    if is_unexpired(bucket, now) { bucket.reserved + bucket.consumed == bucket.size }
  }
}

// The buckets' ids, soonest to expire first. A tie goes to the older bucket.
pub fn soonest_first(buckets: Map<Int, Bucket>) -> List<Int> {
  claim every id: Int { result.has(id) == buckets.has(id) }
  claim every i in 0..result.size {
    every j in i..result.size {
      not goes_before(result[j], buckets[result[j]], result[i], buckets[result[i]])
    }
  }

  buckets.keys().sorted_by(id => (buckets[id].ends_at(), id))
}

// Reserves as many of the wanted units as there are, and returns how many that is.
pub fn Quota.reserve(edit self, wanted: Units, now: Moment) -> Units {
  proved require @is_sound()
  claim @is_sound() and moved_together(old self, self)
  claim result == min(wanted, (old self).available(now))
  claim @reserved() == (old self).reserved() + result and @consumed() == (old self).consumed()
  claim is_soonest_first(old self, self, now)
  claim only_adds(old self, self)

  var left: Units = wanted
  ids = soonest_first(@buckets)
  for at, id in ids {
    invariant left <= wanted and @available(now) == (old self).available(now) - (wanted - left)
    invariant @is_sound() and moved_together(old self, self)
    invariant is_soonest_first(old self, self, now)
    invariant every i in 0..at { left == 0 or @buckets[ids[i]].available(now) == 0 }

    edit bucket = @buckets[id]
    units = min(left, bucket.available(now))
    if units == 0 { continue }
    bucket.reserved += units
    @reservations.get_or_insert(id, Reservation {}).reserved += units
    left -= units
  }

  wanted - left
}

// Consumes as many of the used units as the session holds, and returns how many that is.
pub fn Quota.consume(edit self, used: Units) -> Units {
  proved require @is_sound() and @consumed() + used <= max_units
  claim @is_sound() and moved_together(old self, self)
  claim result == min(used, (old self).reserved())
  claim @consumed() == (old self).consumed() + result
  claim @reserved() == (old self).reserved() - result
  claim is_consumed_in_order(old self, self)
  claim every now: Moment { @available(now) == (old self).available(now) }
  claim every id: Int {
    if result < used { @reservation(id).reserved == 0 }
  }

  // Units only go from reserved to consumed.
  claim every id: Int {
    (before, after) = ((old self).reservation(id), @reservation(id))
    after.reserved <= before.reserved
      and after.reserved + after.consumed == before.reserved + before.consumed
      and after.extra == before.extra
      and after.refunded == before.refunded
  }

  var left: Units = used
  ids = soonest_first(@buckets)
  for at, id in ids {
    invariant every i in 0..at { left == 0 or @reservation(ids[i]).reserved == 0 }
    invariant left <= used and @reserved() == (old self).reserved() - (used - left)
    invariant @consumed() == (old self).consumed() + (used - left)
    invariant every now: Moment { @available(now) == (old self).available(now) }
    invariant moved_together(old self, self)
    invariant every id: Int {
      (before, after) = ((old self).reservation(id), @reservation(id))
      after.reserved + used_of_grants(after) == before.reserved + used_of_grants(before)
    }

    invariant every id, bucket in @buckets {
      if @reservation(id).reserved < (old self).reservation(id).reserved {
        every other_id, other in @buckets {
          if goes_before(other_id, other, id, bucket) { @reservation(other_id).reserved == 0 }
        }
      }
    }

    units = min(left, @reservation(id).reserved)
    if units == 0 { continue }
    prove @reservation(id).consumed <= @consumed()
    edit reservation = @reservations[id]
    edit bucket = @buckets[id]
    reservation.reserved -= units
    reservation.consumed += units
    bucket.reserved -= units
    bucket.consumed += units
    left -= units
  }

  used - left
}

// Consumes as many of the used units as the unreserved balance has, and returns how many that is.
pub fn Quota.consume_extra(edit self, used: Units, now: Moment) -> Units {
  proved require @is_sound() and @consumed() + min(used, @available(now)) <= max_units
  claim @is_sound() and moved_together(old self, self)
  claim result == min(used, (old self).available(now))
  claim if result < used { is_drained(self, now) }
  claim @consumed() == (old self).consumed() + result and @reserved() == (old self).reserved()
  claim is_soonest_first(old self, self, now)
  claim if used == 0 { identical(self, old self) }

  // They're all counted as extra, and what was granted is left alone.
  claim every id: Int {
    (before, after) = ((old self).reservation(id), @reservation(id))
    after.extra >= before.extra
      and used_of_grants(after) == used_of_grants(before)
      and after.reserved == before.reserved
      and after.refunded == before.refunded
  }

  var left: Units = used
  ids = soonest_first(@buckets)
  for at, id in ids {
    invariant @is_sound() and moved_together(old self, self)
    invariant is_soonest_first(old self, self, now)
    invariant every i in 0..at { left == 0 or @buckets[ids[i]].available(now) == 0 }
    invariant left <= used and @available(now) == (old self).available(now) - (used - left)
    invariant @consumed() == (old self).consumed() + (used - left)

    units = min(left, @buckets[id].available(now))
    if units == 0 { continue }
    prove @buckets[id].available(now) <= @available(now)
    prove @reservation(id).consumed <= @consumed()
    edit reservation = @reservations.get_or_insert(id, Reservation {})
    edit bucket = @buckets[id]
    bucket.consumed += units
    reservation.consumed += units
    reservation.extra += units
    left -= units
  }

  used - left
}

// Gives back all that the session holds in each of the chosen buckets.
pub fn Quota.refund(edit self, is_chosen: fn(Bucket) -> Bool) {
  proved require @is_sound()
  claim @is_sound() and moved_together(old self, self)
  claim @consumed() == (old self).consumed()
  claim every id: Int {
    (before, after) = ((old self).reservation(id), @reservation(id))
    if (old @buckets).get(id) is some(bucket) and is_chosen(bucket) {
      is_refunded(before, after)
    } else {
      after == before
    }
  }

  for id, edit reservation in @reservations {
    if reservation.reserved == 0 { continue }
    edit bucket = @buckets[id]
    if not is_chosen(bucket) { continue }
    bucket.reserved -= reservation.reserved
    reservation.refunded = reservation.refunded.checked_add(reservation.reserved)
      else panic("the clock isn't set back past one expiry 90,000 times in a session")
    reservation.reserved = 0
  }
}

// Exactly the reserved units were given back.
pub spec fn is_refunded(before: Reservation, after: Reservation) -> Bool {
  after.reserved == 0
    and after.consumed == before.consumed
    and after.extra == before.extra
    and after.refunded == before.refunded + before.reserved
}
