// Saves a session's grants, reports, end and timeout. Their rules are in meter.stet.
part of ledger

// Adds a session that holds nothing yet. Its first grant sets its real timeout.
pub fn add_session(edit tx: Tx, gateway: Gateway, subscriber: Str) -> LockedSession {
  session = row.required(tx.execute_one<LockedSession>("""
    insert into {access.own_sessions(gateway)} (subscriber_id, gateway_id, times_out_at)
    values ({subscriber}, {gateway.id}, now()) returning *
    """))

  lock_subscriber(edit tx, session.subscriber_id)
  session
}

// Another gateway's session gets 404, as if it didn't exist.
pub fn lock_session(edit tx: Tx, gateway: Gateway, id: Int) -> LockedSession {
  session = error.found(tx.find_for_update<LockedSession>(access.own_sessions(gateway), id))
  lock_subscriber(edit tx, session.subscriber_id)
  session
}

pub fn lock_for_timeout(edit tx: Tx, id: Int) -> LockedSession {
  session = row.required(tx.find_for_update<LockedSession>(access.sessions_for_job(), id))
  lock_subscriber(edit tx, session.subscriber_id)
  session
}

// Changes a session and its subscriber's buckets as one value. `change` is given the time. Returns
// what it returns, and that value as it's now stored.
pub fn update<T: Owned>(
  edit tx: Tx,
  session: LockedSession,
  change: pure fn(edit Meter, Moment) -> T fails Refusal,
) -> (T, Meter) {
  now = current_time(edit tx)
  unretire_live(edit tx, session.subscriber_id, now)
  (buckets, key) = (bucket_key(session.subscriber_id), session.key())
  db_group.update_several(
    edit tx,
    Meter {},
    (meter, groups) => {
      groups.add(buckets, edit meter.quota.buckets, bucket_tables, none_is_overdrawn)
      groups.add(key, edit meter.session, session_tables, _ => true)
      groups.add(key, edit meter.quota.reservations, reservation_tables, _ => true)
    },
    meter => keep_rules(edit meter, now, change),
  ) catch Refusal(refusal) {
    fail refusals.for_gateway(refusal)
  }
}

// These claims are proved for every change that `update` is given, including any added later.
fn keep_rules<T: Owned>(
  edit meter: Meter,
  now: Moment,
  change: pure fn(edit Meter, Moment) -> T fails Refusal,
) -> T {
  claim if succeeds {
    meter.is_sound() and moved_together((old meter).quota, meter.quota)
  }

  // At any time, reserved plus consumed units are within those purchased in unexpired buckets.
  claim every time: Moment {
    if succeeds {
      unexpired(meter, time).sum(bucket => bucket.reserved + bucket.consumed)
        <= unexpired(meter, time).sum(bucket => bucket.size)
    }
  }

  // The subscriber never pays for more than the gateway reported.
  claim if succeeds {
    meter.quota.reservations.values().sum(each => each.consumed) <= meter.session.used
  }

  // Usage goes unpaid only when there's nothing left to pay with.
  claim if succeeds and meter.session.overrun > (old meter).session.overrun {
    meter.quota.reservations.values().sum(each => each.reserved) == 0
      and every _, bucket in meter.quota.buckets {
        if is_unexpired(bucket, now) { bucket.reserved + bucket.consumed == bucket.size }
      }
  }

  // What went unpaid is never charged later.
  claim if succeeds { meter.session.overrun >= (old meter).session.overrun }

  // Once it's closed, none of their units are left tied up in it.
  claim if succeeds and meter.session.state != :open {
    every _, reservation in meter.quota.reservations { reservation.reserved == 0 }
  }

  // No change reserves units that have expired.
  claim every id, bucket in (old meter).quota.buckets {
    if succeeds and not is_unexpired(bucket, now) {
      meter.quota.buckets[id].reserved <= bucket.reserved
    }
  }

  // Nor does one leave the session holding any, so it can't put off its timeout and keep them.
  claim every id, bucket in meter.quota.buckets {
    if succeeds and not is_unexpired(bucket, now) { meter.quota.reservation(id).reserved == 0 }
  }

  // Whatever the clock says, a withdrawn bucket stays so, and gives only what the session held.
  claim every id, bucket in (old meter).quota.buckets {
    if succeeds and bucket.withdrawn_at is not none {
      changed = meter.quota.buckets[id]
      changed.withdrawn_at == bucket.withdrawn_at
        and changed.reserved + changed.consumed <= bucket.reserved + bucket.consumed
        and meter.quota.reservation(id).extra == (old meter).quota.reservation(id).extra
    }
  }

  // A closed session accepts nothing.
  claim if (old meter).session.state != :open { fails }

  if not meter.is_sound() { fail refusals.mismatched_rows() }
  change(edit meter, now)
}

spec fn unexpired(meter: Meter, now: Moment) -> [Bucket] {
  meter.quota.buckets.values().filter(bucket => is_unexpired(bucket, now))
}
