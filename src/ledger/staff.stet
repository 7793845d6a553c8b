// Saves the changes that staff make. Their rules are in staff_changes.stet and credits.stet.
part of ledger

// ## The steps that they share
// What staff's change is about.
type Subject = new_bucket | bucket(Int) | session(LockedSession)

// Makes one of staff's changes, and enters it in the history. The subscriber has to be locked.
// `change` is given their buckets, the reservations of a subject that's a session, and the time.
fn update_as_staff(
  edit tx: Tx,
  billing: Billing,
  subscriber: Str,
  subject: Subject,
  change: pure fn(edit Quota, Moment) -> NewEntry fails staff_changes.Refusal | error.Error,
) -> Entry {
  now = current_time(edit tx)
  unretire_subject(edit tx, billing, subscriber, subject)
  unretire_live(edit tx, subscriber, now)
  buckets = bucket_key(subscriber)
  reservations = if subject is :session(session) { some(session.key()) } else { none }
  ((entry, to_retire), _) = db_group.update_several(
    edit tx,
    Quota {},
    (quota, groups) => {
      groups.add(buckets, edit quota.buckets, bucket_tables, none_is_overdrawn)
      if reservations is some(key) {
        groups.add(key, edit quota.reservations, reservation_tables, _ => true)
      }
    },
    quota => change_and_pick(edit quota, now, change),
  ) catch staff_changes.Refusal(refusal) {
    fail refusals.for_staff(refusal)
  }

  if entry.kind is :purchase { label_purchase(edit tx, billing, entry) }
  retire(edit tx, billing, to_retire)
  history.add(edit tx, billing, subscriber, entry)
}

// Returns the change's entry, and the buckets to retire after it.
fn change_and_pick(
  edit quota: Quota,
  now: Moment,
  change: pure fn(edit Quota, Moment) -> NewEntry fails staff_changes.Refusal | error.Error,
) -> (NewEntry, List<Int>) {
  claim every id: Int {
    if succeeds {
      result.1.has(id) == (quota.buckets.has(id) and not is_live(quota.buckets[id], now))
    }
  }

  entry = change(edit quota, now)
  (entry, ids_to_retire(quota.buckets, now))
}

// A subscriber's lock doesn't keep out a purchase for another, so an index refuses the duplicate.
fn label_purchase(edit tx: Tx, billing: Billing, entry: NewEntry) {
  buckets = access.buckets_to_edit(billing)
  tx.savepoint(same => same.must_change("""
    update {buckets} set loaded_at = {entry.at}, reference = {entry.reference}
    where id = {entry.bucket_id}
    """)) catch error.Error { cause: :duplicate("bucket_by_reference"), .. } {
    fail refusals.for_staff(:duplicate_reference)
  }
}

// ## The four changes
// Adds a purchase, and returns its id.
pub fn add_bucket(
  edit tx: Tx,
  billing: Billing,
  subscriber: Str,
  size: PositiveUnits,
  expires_at: Moment,
  reference: Text?,
) -> Int {
  claim before add_purchase(_, _, units, expiry, time) {
    units == size
      and expiry == expires_at
      and lock_subscriber(id: subscriber) returned _
      and last current_time returned time
  }

  claim if succeeds { history.add.calls.size == 1 }
  claim before history.add(_, _, whose, entry) {
    whose == subscriber
      and entry.kind is :purchase
      and entry.units == size
      and last add_purchase(_, made, _, _, time) returned _
      and entry.bucket_id == some(made)
      and entry.at == time
  }

  lock_subscriber(edit tx, subscriber)
  id = next_bucket_id(edit tx)
  _ = update_as_staff(edit tx, billing, subscriber, :new_bucket, (quota, now) => {
    add_purchase(edit quota.buckets, id, size, expires_at, now)
    NewEntry { kind: :purchase, at: now, units: size, bucket_id: id, reference }
  })

  id
}

// Ends a bucket early.
pub fn withdraw(edit tx: Tx, billing: Billing, subscriber: Str, id: Int, reason: Reason) -> Entry {
  claim before withdraw_bucket(_, chosen, time) {
    chosen == id and lock_subscriber(id: subscriber) returned _ and last current_time returned time
  }

  claim if succeeds { history.add.calls.size == 1 }
  claim before history.add(_, _, whose, entry) {
    whose == subscriber
      and entry.kind is :withdrawal
      and last withdraw_bucket(_, chosen, time) returned taken
      and entry.units == taken
      and entry.bucket_id == some(chosen)
      and entry.at == time
  }

  lock_subscriber(edit tx, subscriber)
  update_as_staff(edit tx, billing, subscriber, :bucket(id), (quota, now) => {
    units = withdraw_bucket(edit quota.buckets, id, now)
    NewEntry { kind: :withdrawal, at: now, units, bucket_id: id, reason }
  })
}

// Gives a bucket the size that it should have been loaded with.
pub fn correct(
  edit tx: Tx,
  billing: Billing,
  subscriber: Str,
  id: Int,
  size: PositiveUnits,
  reason: Reason,
) -> Entry {
  claim before correct_bucket(_, chosen, units, time) {
    chosen == id
      and units == size
      and lock_subscriber(id: subscriber) returned _
      and last current_time returned time
  }

  claim if succeeds { history.add.calls.size == 1 }
  claim before history.add(_, _, whose, entry) {
    whose == subscriber
      and entry.kind is :correction
      and last correct_bucket(_, chosen, units, time) returned was
      and entry.units == units
      and entry.old_size == some(was)
      and entry.bucket_id == some(chosen)
      and entry.at == time
  }

  lock_subscriber(edit tx, subscriber)
  update_as_staff(edit tx, billing, subscriber, :bucket(id), (quota, now) => {
    old_size = correct_bucket(edit quota.buckets, id, size, now)
    NewEntry { kind: :correction, at: now, units: size, old_size, bucket_id: id, reason }
  })
}

// Gives back units that a session was charged. It may be open or closed, and its own row is left
// alone.
pub fn credit(edit tx: Tx, billing: Billing, id: Int, wanted: Credit, reason: Reason) -> Entry {
  claim before credits.apply(_, given, _, time) {
    given == wanted and lock_subscriber returned _ and last current_time returned time
  }

  claim if succeeds { history.add.calls.size == 1 }
  claim before history.add(_, _, whose, entry) {
    lock_subscriber(id: whose) returned _
      and entry.kind is :credit
      and entry.units == wanted.units
      and last credits.apply(_, _, new_id, time) returned is_made
      and entry.bucket_id == (if is_made { some(new_id) } else { none })
      and entry.at == time
  }

  session = error.found(tx.find_for_update<LockedSession>(access.sessions_to_credit(billing), id))
  lock_subscriber(edit tx, session.subscriber_id)
  new_id = next_bucket_id(edit tx)
  update_as_staff(edit tx, billing, session.subscriber_id, :session(session), (quota, now) => {
    if not quota.is_sound() or quota.buckets.has(new_id) or quota.reservations.has(new_id) {
      fail refusals.mismatched_rows()
    }

    bucket_id = if credits.apply(edit quota, wanted, new_id, now) { some(new_id) } else { none }
    NewEntry { kind: :credit, at: now, units: wanted.units, bucket_id, session_id: id, reason }
  })
}

// Call this under the subscriber's lock, so that their older buckets have lower ids.
fn next_bucket_id(edit tx: Tx) -> Int { db_group.next_id(edit tx, "bucket (id)") }
