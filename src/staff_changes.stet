// The rules of the changes that staff make to a subscriber's buckets. A credit's are longer, and
// are in credits.stet. Nothing here reads a clock or a database.
must only panic explicitly

import ./quota { Bucket, PositiveUnits, is_live, is_unexpired, none_is_overdrawn, unreserved }

// Why a purchase, a withdrawal, a correction or a credit is refused.
pub type Refusal =
  | past_expiry
  | too_many_buckets
  | duplicate_reference  // The database finds this one.
  | id_taken             // The database gave out a bucket's id twice.
  | unknown_bucket
  | bucket_closed
  | size_too_small(least: Int)
  | too_much_credit
  | expiry_needed

// Every change loads all of the subscriber's live buckets. Setting the clock back can leave more.
const max_live_buckets = 1_000

// Refuses a change that would leave too many live buckets. `to_add` are those it has yet to add.
pub fn check_live_limit(buckets: Map<Int, Bucket>, now: Moment, to_add: Size = 0) {
  live = buckets.count((_, bucket) => bucket.is_live(now))
  if live + to_add > max_live_buckets { fail Refusal.too_many_buckets }
}

// Adds a bucket to the subscriber's others.
pub fn add_purchase(
  edit buckets: Map<Int, Bucket>,
  id: Int,
  size: PositiveUnits,
  expires_at: Moment,
  now: Moment,
) {
  claim fails
    == (expires_at <= now
      or (old buckets).has(id)
      or (old buckets).values().count(bucket => is_live(bucket, now)) >= 1_000)

  claim if succeeds {
    buckets.get(id)
      == some(Bucket { size, expires_at, reserved: 0, consumed: 0, withdrawn_at: none })
  }

  claim every other: Int {
    if fails or other != id { buckets.get(other) == (old buckets).get(other) }
  }

  if expires_at <= now { fail Refusal.past_expiry }
  check_live_limit(buckets, now, to_add: 1)
  if buckets.has(id) { fail Refusal.id_taken }
  buckets[id] = Bucket { size, expires_at }
}

// Ends a bucket early, and returns the units that this takes from the available balance.
pub fn withdraw_bucket(edit buckets: Map<Int, Bucket>, id: Int, now: Moment) -> Int {
  claim succeeds == ((old buckets).get(id) is some(was) and is_unexpired(was, now))
  claim if succeeds {
    buckets.get(id) == some(Bucket { ..(old buckets)[id], withdrawn_at: now })
      and result == unreserved(old buckets, now) - unreserved(buckets, now)
  }

  claim every other: Int {
    if fails or other != id { buckets.get(other) == (old buckets).get(other) }
  }

  edit bucket = buckets.get(id) else fail Refusal.unknown_bucket
  if bucket.is_expired(now) { fail Refusal.bucket_closed }
  units = bucket.available(now)
  bucket.withdrawn_at = now
  units
}

// Gives a bucket the size that it should have been loaded with, and returns the size that it had.
// After a refusal, the buckets mustn't be saved.
pub fn correct_bucket(
  edit buckets: Map<Int, Bucket>,
  id: Int,
  size: PositiveUnits,
  now: Moment,
) -> Int {
  claim succeeds
    == ((old buckets).get(id) is some(was)
      and is_unexpired(was, now)
      and was.reserved + was.consumed <= size
      and live_count_with(old buckets, id, size, now) <= 1_000)

  claim if succeeds {
    buckets.get(id) == some(Bucket { ..(old buckets)[id], size })
      and result == (old buckets)[id].size
  }

  claim every other: Int {
    if other != id { buckets.get(other) == (old buckets).get(other) }
  }

  // Nobody is left holding, or having used, more than a bucket has.
  claim if succeeds and none_is_overdrawn(old buckets) {
    every _, each in buckets { each.reserved + each.consumed <= each.size }
  }

  // The subscriber gains or loses just the difference.
  claim if succeeds {
    unreserved(buckets, now) == unreserved(old buckets, now) + size - result
  }

  claim if succeeds { buckets.values().count(each => is_live(each, now)) <= 1_000 }

  edit bucket = buckets.get(id) else fail Refusal.unknown_bucket
  if bucket.is_expired(now) { fail Refusal.bucket_closed }

  // Sessions keep what they hold and were charged, so a smaller size would overdraw it.
  least = bucket.reserved + bucket.consumed
  if size < least { fail Refusal.size_too_small(least) }

  old_size = replace(edit bucket.size, size)
  check_live_limit(buckets, now)
  old_size
}

// How many buckets would be live if this one had that size.
spec fn live_count_with(
  buckets: Map<Int, Bucket>,
  id: Int,
  size: PositiveUnits,
  now: Moment,
) -> Int {
  buckets.values().count(bucket => is_live(bucket, now))
    - (if is_live(buckets[id], now) { 1 } else { 0 })
    + (if is_live(Bucket { ..buckets[id], size }, now) { 1 } else { 0 })
}
