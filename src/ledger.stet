// Makes every change to a subscriber's units. Each takes the subscriber's lock, so their changes
// take turns across all copies of the server. This file has the locks, the clock and the groups of
// rows, which its parts share.
part ledger/retirement, ledger/sessions, ledger/staff

import error
import sql
import server/db { Tx }
import server/db_group
import server/row
import ./access { Billing, Gateway }
import ./credits { Credit }
import ./history { Entry, NewEntry, Reason }
import ./meter { Meter, Refusal, Session }
import ./quota {
  Bucket, PositiveUnits, Quota, Reservation, ids_to_retire, is_live, is_unexpired, moved_together,
  none_is_overdrawn,
}
import ./refusals
import ./staff_changes { add_purchase, correct_bucket, withdraw_bucket }

// None of the subscriber's columns are loaded, since billing staff change them without the lock.
data Subscriber is sql.Row {}

fn subscriber_tables(edit subscriber: Subscriber, edit tables: db_group.Tables) {
  tables.required_row("subscriber (id)", edit subscriber)
}

// Waits for the lock that all of the subscriber's groups share, by making an empty change to their
// parent. The wait may be long, so read the time and the cap after it.
fn lock_subscriber(edit tx: Tx, id: Str) {
  _ = db_group.update(
    edit tx,
    db_group.key([id]),
    Subscriber {},
    subscriber_tables,
    _ => true,
    _ => {},
  )
}

// The database's clock is the one that all copies of the server share.
fn current_time(edit tx: Tx) -> Moment { row.required(tx.one<Moment>("select clock_timestamp()")) }

// The key of the group that has all of the subscriber's buckets but the retired ones.
fn bucket_key(subscriber: Str) -> db_group.Key { db_group.key(["{subscriber}", "false"]) }

fn bucket_tables(edit buckets: Map<Int, Bucket>, edit tables: db_group.Tables) {
  tables.rows("bucket (subscriber_id, is_retired, id)", edit buckets)
  tables.lock_by(["subscriber_id"])
}

// A session whose row and subscriber this transaction has locked. Every change takes the locks in
// that order, so they can't deadlock.
pub type LockedSession { pub readonly id: Int, pub readonly subscriber_id: Text }
LockedSession is sql.Row

fn LockedSession.key(self) -> db_group.Key { db_group.key([copy @subscriber_id, "{@id}"]) }

fn session_tables(edit session: Session, edit tables: db_group.Tables) {
  tables.required_row("data_session (subscriber_id, id)", edit session)
  tables.lock_by(["subscriber_id"])
}

fn reservation_tables(edit reservations: Map<Int, Reservation>, edit tables: db_group.Tables) {
  tables.rows("reservation (subscriber_id, session_id, bucket_id)", edit reservations)
  tables.lock_by(["subscriber_id"])
}
