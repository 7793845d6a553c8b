// Who loaded, credited, withdrew or corrected a subscriber's units, and when.
import json { Json }
import sql { Row }
import server/db { Page, Tx }
import server/http
import server/owned
import server/row
import server/row_ids { Id }
import server/verbs { Verbs }
import ./access { Billing, Support }
import ./subscribers { SubscriberId }

pub fn add_routes(edit router: http.Router<Text>) {
  router.query("GET /subscribers/:id/history", list_entries)
}

pub type Kind = purchase | credit | withdrawal | correction
pub Kind is Json, Row

// Postgres can't store a NUL.
pub type Reason = Text
  where it.char_count() <= 500 and not it.is_blank() and not it.has(0),
    "must have 1 to 500 characters, and can't be blank or have a NUL"

pub data Entry {
  id: Id<access.History>,
  kind: Kind,
  at: Moment,
  by: Text?,  // A purchase from before there was a history has none.
  units: Int,
  old_size: Int?,
  bucket_id: Int?,
  session_id: Int?,
  reference: Text?,
  reason: Text?,
}

pub Entry is Json, Row

pub data NewEntry {
  kind: Kind,
  at: Moment,
  units: Int,
  old_size: Int? = none,
  bucket_id: Int?,
  session_id: Int? = none,
  reference: Text? = none,
  reason: Text? = none,
}

// Call this under the subscriber's lock, so that the ids follow the order of the changes.
pub fn add(edit tx: Tx, billing: Billing, subscriber: Str, new: NewEntry) -> Entry {
  row.required(tx.execute_one<Entry>("""
    insert into {access.history_to_add_to(billing)}
      (subscriber_id, kind, at, by, units, old_size, bucket_id, session_id, reference, reason)
    values ({subscriber}, {new.kind}, {new.at}, {access.name_of(edit tx, billing)}, {new.units},
      {new.old_size}, {new.bucket_id}, {new.session_id}, {new.reference}, {new.reason})
    returning *
    """))
}

fn list_entries(
  staff: Support,
  edit tx: Tx,
  id: SubscriberId,
  paging: owned.Wanted<100>,
) -> Page<Entry> {
  subscribers.check_exists(edit tx, access.subscribers(staff), id)
  tx.page<Entry>(access.history(staff).where("subscriber_id = {id}"), "id desc", paging.page())
}
