// Makes every change to a subscriber's units. Each takes the subscriber's lock, so their changes
// take turns across all copies of the server.
import error
import sql
import server/db { Tx }
import server/db_group
import server/row
import ./access { Billing, Gateway }
import ./credits { Credit }
import ./history { Entry, NewEntry, Reason }
import ./meter { Meter, Refusal, Session }
import ./quota {
  Bucket, PositiveUnits, Quota, Reservation, ids_to_retire, is_live, is_unexpired, moved_together,
  none_is_overdrawn,
}
import ./refusals
import ./staff_changes { add_purchase, correct_bucket, withdraw_bucket }

// None of the subscriber's columns are loaded, since billing staff change them without the lock.
data Subscriber is sql.Row {}

fn subscriber_tables(edit subscriber: Subscriber, edit tables: db_group.Tables) {
  tables.required_row("subscriber (id)", edit subscriber)
}

// Waits for the lock that all of the subscriber's groups share, by making an empty change to their
// parent. The wait may be long, so read the time and the cap after it.
fn lock_subscriber(edit tx: Tx, id: Str) {
  _ = db_group.update(
    edit tx,
    db_group.key([id]),
    Subscriber {},
    subscriber_tables,
    _ => true,
    _ => {},
  )
}

// The database's clock is the one that all copies of the server share.
fn current_time(edit tx: Tx) -> Moment { row.required(tx.one<Moment>("select clock_timestamp()")) }

// The key of the group that has all of the subscriber's buckets but the retired ones.
fn bucket_key(subscriber: Str) -> db_group.Key { db_group.key(["{subscriber}", "false"]) }

fn bucket_tables(edit buckets: Map<Int, Bucket>, edit tables: db_group.Tables) {
  tables.rows("bucket (subscriber_id, is_retired, id)", edit buckets)
  tables.lock_by(["subscriber_id"])
}

fn retire(edit tx: Tx, billing: Billing, ids: List<Int>) {
  tx.execute("update {access.buckets_to_edit(billing)} set is_retired = true where id = any({ids})")
}

fn unretire(edit tx: Tx, which: sql.Where<access.Buckets>) {
  tx.execute("""
    update {access.buckets_to_unretire()} set is_retired = false where is_retired and {which}
    """)
}

// Brings back the buckets that have units to give at `now`. They were retired by a clock that has
// since been set back.
fn unretire_live(edit tx: Tx, subscriber: Str, now: Moment) {
  // The index retired_bucket_with_units has to match this condition.
  unretire(edit tx, """
    subscriber_id = {subscriber} and expires_at > {now} and withdrawn_at is null and consumed < size
    """)
}

// Brings back the buckets that staff's change is about, which may be used up or expired.
fn unretire_subject(edit tx: Tx, billing: Billing, subscriber: Str, subject: Subject) {
  match subject {
    :new_bucket => {}
    :bucket(id) => unretire(edit tx, "subscriber_id = {subscriber} and id = {id}")
    :session(session) => unretire(edit tx, """
      id in (
        select reservation.bucket_id from {access.reservations(billing.staff)}
        where reservation.session_id = {session.id} and reservation.consumed > reservation.credited)
      """)
  }
}

// A session whose row and subscriber this transaction has locked. Every change takes the locks in
// that order, so they can't deadlock.
pub type LockedSession { pub readonly id: Int, pub readonly subscriber_id: Text }
LockedSession is sql.Row

fn LockedSession.key(self) -> db_group.Key { db_group.key([copy @subscriber_id, "{@id}"]) }

// Adds a session that holds nothing yet. Its first grant sets its real timeout.
pub fn add_session(edit tx: Tx, gateway: Gateway, subscriber: Str) -> LockedSession {
  session = row.required(tx.execute_one<LockedSession>("""
    insert into {access.own_sessions(gateway)} (subscriber_id, gateway_id, times_out_at)
    values ({subscriber}, {gateway.id}, now()) returning *
    """))

  lock_subscriber(edit tx, session.subscriber_id)
  session
}

// Another gateway's session gets 404, as if it didn't exist.
pub fn lock_session(edit tx: Tx, gateway: Gateway, id: Int) -> LockedSession {
  session = error.found(tx.find_for_update<LockedSession>(access.own_sessions(gateway), id))
  lock_subscriber(edit tx, session.subscriber_id)
  session
}

pub fn lock_for_timeout(edit tx: Tx, id: Int) -> LockedSession {
  session = row.required(tx.find_for_update<LockedSession>(access.sessions_for_job(), id))
  lock_subscriber(edit tx, session.subscriber_id)
  session
}

fn session_tables(edit session: Session, edit tables: db_group.Tables) {
  tables.required_row("data_session (subscriber_id, id)", edit session)
  tables.lock_by(["subscriber_id"])
}

fn reservation_tables(edit reservations: Map<Int, Reservation>, edit tables: db_group.Tables) {
  tables.rows("reservation (subscriber_id, session_id, bucket_id)", edit reservations)
  tables.lock_by(["subscriber_id"])
}

// Changes a session and its subscriber's buckets as one value. `change` is given the time. Returns
// what it returns, and that value as it's now stored.
pub fn update<T: Owned>(
  edit tx: Tx,
  session: LockedSession,
  change: pure fn(edit Meter, Moment) -> T fails Refusal,
) -> (T, Meter) {
  now = current_time(edit tx)
  unretire_live(edit tx, session.subscriber_id, now)
  (buckets, key) = (bucket_key(session.subscriber_id), session.key())
  db_group.update_several(
    edit tx,
    Meter {},
    (meter, groups) => {
      groups.add(buckets, edit meter.quota.buckets, bucket_tables, none_is_overdrawn)
      groups.add(key, edit meter.session, session_tables, _ => true)
      groups.add(key, edit meter.quota.reservations, reservation_tables, _ => true)
    },
    meter => keep_rules(edit meter, now, change),
  ) catch Refusal(refusal) {
    fail refusals.for_gateway(refusal)
  }
}

// These claims are proved for every change that `update` is given, including any added later.
fn keep_rules<T: Owned>(
  edit meter: Meter,
  now: Moment,
  change: pure fn(edit Meter, Moment) -> T fails Refusal,
) -> T {
  claim if succeeds {
    meter.is_sound() and moved_together((old meter).quota, meter.quota)
  }

  // At any time, reserved plus consumed units are within those purchased in unexpired buckets.
  claim every time: Moment {
    if succeeds {
      unexpired(meter, time).sum(bucket => bucket.reserved + bucket.consumed)
        <= unexpired(meter, time).sum(bucket => bucket.size)
    }
  }

  // The subscriber never pays for more than the gateway reported.
  claim if succeeds {
    meter.quota.reservations.values().sum(each => each.consumed) <= meter.session.used
  }

  // Usage goes unpaid only when there's nothing left to pay with.
  claim if succeeds and meter.session.overrun > (old meter).session.overrun {
    meter.quota.reservations.values().sum(each => each.reserved) == 0
      and every _, bucket in meter.quota.buckets {
        if is_unexpired(bucket, now) { bucket.reserved + bucket.consumed == bucket.size }
      }
  }

  // What went unpaid is never charged later.
  claim if succeeds { meter.session.overrun >= (old meter).session.overrun }

  // Once it's closed, none of their units are left tied up in it.
  claim if succeeds and meter.session.state != :open {
    every _, reservation in meter.quota.reservations { reservation.reserved == 0 }
  }

  // No change reserves units that have expired.
  claim every id, bucket in (old meter).quota.buckets {
    if succeeds and not is_unexpired(bucket, now) {
      meter.quota.buckets[id].reserved <= bucket.reserved
    }
  }

  // Nor does one leave the session holding any, so it can't put off its timeout and keep them.
  claim every id, bucket in meter.quota.buckets {
    if succeeds and not is_unexpired(bucket, now) { meter.quota.reservation(id).reserved == 0 }
  }

  // Whatever the clock says, a withdrawn bucket stays so, and gives only what the session held.
  claim every id, bucket in (old meter).quota.buckets {
    if succeeds and bucket.withdrawn_at is not none {
      changed = meter.quota.buckets[id]
      changed.withdrawn_at == bucket.withdrawn_at
        and changed.reserved + changed.consumed <= bucket.reserved + bucket.consumed
        and meter.quota.reservation(id).extra == (old meter).quota.reservation(id).extra
    }
  }

  // A closed session accepts nothing.
  claim if (old meter).session.state != :open { fails }

  if not meter.is_sound() { fail refusals.mismatched_rows() }
  change(edit meter, now)
}

spec fn unexpired(meter: Meter, now: Moment) -> [Bucket] {
  meter.quota.buckets.values().filter(bucket => is_unexpired(bucket, now))
}

// What staff's change is about.
type Subject = new_bucket | bucket(Int) | session(LockedSession)

// Makes one of staff's changes, and enters it in the history. The subscriber has to be locked.
// `change` is given their buckets, the reservations of a subject that's a session, and the time.
fn update_as_staff(
  edit tx: Tx,
  billing: Billing,
  subscriber: Str,
  subject: Subject,
  change: pure fn(edit Quota, Moment) -> NewEntry fails staff_changes.Refusal | error.Error,
) -> Entry {
  claim before retire(_, _, ids) {
    last change_and_pick(_, time, _) returned (_, ids) and last current_time returned time
  }

  now = current_time(edit tx)
  unretire_subject(edit tx, billing, subscriber, subject)
  unretire_live(edit tx, subscriber, now)
  buckets = bucket_key(subscriber)
  reservations = if subject is :session(session) { some(session.key()) } else { none }
  ((entry, to_retire), _) = db_group.update_several(
    edit tx,
    Quota {},
    (quota, groups) => {
      groups.add(buckets, edit quota.buckets, bucket_tables, none_is_overdrawn)
      if reservations is some(key) {
        groups.add(key, edit quota.reservations, reservation_tables, _ => true)
      }
    },
    quota => change_and_pick(edit quota, now, change),
  ) catch staff_changes.Refusal(refusal) {
    fail refusals.for_staff(refusal)
  }

  if entry.kind is :purchase { label_purchase(edit tx, billing, entry) }
  retire(edit tx, billing, to_retire)
  history.add(edit tx, billing, subscriber, entry)
}

// Returns the change's entry, and the buckets to retire after it.
fn change_and_pick(
  edit quota: Quota,
  now: Moment,
  change: pure fn(edit Quota, Moment) -> NewEntry fails staff_changes.Refusal | error.Error,
) -> (NewEntry, List<Int>) {
  claim every id: Int {
    if succeeds {
      result.1.has(id) == (quota.buckets.has(id) and not is_live(quota.buckets[id], now))
    }
  }

  entry = change(edit quota, now)
  (entry, ids_to_retire(quota.buckets, now))
}

// A subscriber's lock doesn't keep out a purchase for another, so an index refuses the duplicate.
fn label_purchase(edit tx: Tx, billing: Billing, entry: NewEntry) {
  buckets = access.buckets_to_edit(billing)
  tx.savepoint(same => same.must_change("""
    update {buckets} set loaded_at = {entry.at}, reference = {entry.reference}
    where id = {entry.bucket_id}
    """)) catch error.Error { cause: :duplicate("bucket_by_reference"), .. } {
    fail refusals.for_staff(:duplicate_reference)
  }
}

// Adds a purchase, and returns its id.
pub fn add_bucket(
  edit tx: Tx,
  billing: Billing,
  subscriber: Str,
  size: PositiveUnits,
  expires_at: Moment,
  reference: Text?,
) -> Int {
  claim before add_purchase(_, _, units, expiry, time) {
    units == size
      and expiry == expires_at
      and lock_subscriber(id: subscriber) returned _
      and last current_time returned time
  }

  claim if succeeds { history.add.calls.size == 1 }
  claim before history.add(_, _, whose, entry) {
    whose == subscriber
      and entry.kind is :purchase
      and entry.units == size
      and last add_purchase(_, made, _, _, time) returned _
      and entry.bucket_id == some(made)
      and entry.at == time
  }

  lock_subscriber(edit tx, subscriber)
  id = next_bucket_id(edit tx)
  _ = update_as_staff(edit tx, billing, subscriber, :new_bucket, (quota, now) => {
    add_purchase(edit quota.buckets, id, size, expires_at, now)
    NewEntry { kind: :purchase, at: now, units: size, bucket_id: id, reference }
  })

  id
}

// Ends a bucket early.
pub fn withdraw(edit tx: Tx, billing: Billing, subscriber: Str, id: Int, reason: Reason) -> Entry {
  claim before withdraw_bucket(_, chosen, time) {
    chosen == id and lock_subscriber(id: subscriber) returned _ and last current_time returned time
  }

  claim if succeeds { history.add.calls.size == 1 }
  claim before history.add(_, _, whose, entry) {
    whose == subscriber
      and entry.kind is :withdrawal
      and last withdraw_bucket(_, chosen, time) returned taken
      and entry.units == taken
      and entry.bucket_id == some(chosen)
      and entry.at == time
  }

  lock_subscriber(edit tx, subscriber)
  update_as_staff(edit tx, billing, subscriber, :bucket(id), (quota, now) => {
    units = withdraw_bucket(edit quota.buckets, id, now)
    NewEntry { kind: :withdrawal, at: now, units, bucket_id: id, reason }
  })
}

// Gives a bucket the size that it should have been loaded with.
pub fn correct(
  edit tx: Tx,
  billing: Billing,
  subscriber: Str,
  id: Int,
  size: PositiveUnits,
  reason: Reason,
) -> Entry {
  claim before correct_bucket(_, chosen, units, time) {
    chosen == id
      and units == size
      and lock_subscriber(id: subscriber) returned _
      and last current_time returned time
  }

  claim if succeeds { history.add.calls.size == 1 }
  claim before history.add(_, _, whose, entry) {
    whose == subscriber
      and entry.kind is :correction
      and last correct_bucket(_, chosen, units, time) returned was
      and entry.units == units
      and entry.old_size == some(was)
      and entry.bucket_id == some(chosen)
      and entry.at == time
  }

  lock_subscriber(edit tx, subscriber)
  update_as_staff(edit tx, billing, subscriber, :bucket(id), (quota, now) => {
    old_size = correct_bucket(edit quota.buckets, id, size, now)
    NewEntry { kind: :correction, at: now, units: size, old_size, bucket_id: id, reason }
  })
}

// Gives back units that a session was charged. It may be open or closed, and its own row is left
// alone.
pub fn credit(edit tx: Tx, billing: Billing, id: Int, wanted: Credit, reason: Reason) -> Entry {
  claim before credits.apply(_, given, _, time) {
    given == wanted and lock_subscriber returned _ and last current_time returned time
  }

  claim if succeeds { history.add.calls.size == 1 }
  claim before history.add(_, _, whose, entry) {
    lock_subscriber(id: whose) returned _
      and entry.kind is :credit
      and entry.units == wanted.units
      and last credits.apply(_, _, new_id, time) returned is_made
      and entry.bucket_id == (if is_made { some(new_id) } else { none })
      and entry.at == time
  }

  session = error.found(tx.find_for_update<LockedSession>(access.sessions_to_credit(billing), id))
  lock_subscriber(edit tx, session.subscriber_id)
  new_id = next_bucket_id(edit tx)
  update_as_staff(edit tx, billing, session.subscriber_id, :session(session), (quota, now) => {
    if not quota.is_sound() or quota.buckets.has(new_id) or quota.reservations.has(new_id) {
      fail refusals.mismatched_rows()
    }

    bucket_id = if credits.apply(edit quota, wanted, new_id, now) { some(new_id) } else { none }
    NewEntry { kind: :credit, at: now, units: wanted.units, bucket_id, session_id: id, reason }
  })
}

// Call this under the subscriber's lock, so that their older buckets have lower ids.
fn next_bucket_id(edit tx: Tx) -> Int { db_group.next_id(edit tx, "bucket (id)") }
