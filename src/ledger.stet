// Makes every change to a subscriber's units. Each takes the subscriber's lock, so their changes
// take turns across all copies of the server.
import error
import maps
import server/db { Tx }
import server/db_group
import server/row
import ./access { Billing }
import ./quota { Bucket, PositiveUnits }

// Every change loads all of the subscriber's live buckets.
pub const max_live_buckets = 1_000

// The database's clock is the one that all copies of the server share.
pub fn current_time(edit tx: Tx) -> Moment { row.required(tx.one<Moment>("select now()")) }

// A retired bucket is kept for the record, but isn't loaded, so old purchases slow nothing down.
fn buckets_key(subscriber: Str) -> db_group.Key { db_group.key(["{subscriber}", "false"]) }

fn bucket_tables(edit buckets: Map<Int, Bucket>, edit tables: db_group.Tables) {
  tables.rows("bucket (subscriber_id, is_retired, id)", edit buckets)
  tables.lock_by(["subscriber_id"])
}

fn none_is_overdrawn(buckets: Map<Int, Bucket>) -> Bool {
  buckets.all((_, bucket) => bucket.reserved + bucket.consumed <= bucket.size)
}

// Adds a purchase, and returns its id.
pub fn add_bucket(
  edit tx: Tx,
  billing: Billing,
  subscriber: Str,
  size: PositiveUnits,
  expires_at: Moment,
) -> Int {
  now = current_time(edit tx)
  if expires_at <= now {
    fail error.bad_request("That expiry has passed.", code: "past_expiry")
  }

  id = db_group.next_id(edit tx, "bucket (id)")
  key = buckets_key(subscriber)
  empty = Map<Int, Bucket>()
  (_, saved) = db_group.update(edit tx, key, empty, bucket_tables, none_is_overdrawn, buckets => {
    if buckets.count((_, bucket) => not bucket.is_spent(now)) >= max_live_buckets {
      fail error.conflict("That subscriber has too many live buckets.", code: "too_many_buckets")
    }

    maps.insert(edit buckets, id, Bucket { size, expires_at })
  })

  // This has to follow the update, which takes the lock.
  spent = saved.keys().filter(each => saved[each].is_spent(now))
  rows = access.buckets_to_edit(billing)
  tx.execute("update {rows} set is_retired = true where id = any({spent})")
  id
}
