// A bucket that isn't live is retired by staff's next change, so that old purchases slow nothing
// down. It's still listed, but no change loads it unless it's brought back first.
part of ledger

fn retire(edit tx: Tx, billing: Billing, ids: List<Int>) {
  tx.execute("update {access.buckets_to_edit(billing)} set is_retired = true where id = any({ids})")
}

fn unretire(edit tx: Tx, which: sql.Where<access.Buckets>) {
  tx.execute("""
    update {access.buckets_to_unretire()} set is_retired = false where is_retired and {which}
    """)
}

// Brings back the buckets that have units to give at `now`. They were retired by a clock that has
// since been set back.
fn unretire_live(edit tx: Tx, subscriber: Str, now: Moment) {
  // The index retired_bucket_with_units has to match this condition.
  unretire(edit tx, """
    subscriber_id = {subscriber} and expires_at > {now} and withdrawn_at is null and consumed < size
    """)
}

// Brings back the buckets that staff's change is about, which may be used up or expired.
fn unretire_subject(edit tx: Tx, billing: Billing, subscriber: Str, subject: Subject) {
  match subject {
    :new_bucket => {}
    :bucket(id) => unretire(edit tx, "subscriber_id = {subscriber} and id = {id}")
    :session(session) => unretire(edit tx, """
      id in (
        select reservation.bucket_id from {access.reservations(billing.staff)}
        where reservation.session_id = {session.id} and reservation.consumed > reservation.credited)
      """)
  }
}
