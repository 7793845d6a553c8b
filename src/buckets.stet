// The routes that load, withdraw, correct, credit and show a subscriber's prepaid balance.
import json { Json }
import sql { Row }
import server/db { Page, Tx }
import server/http { Created }
import server/owned
import server/row
import server/verbs { Verbs }
import ./access { Billing, Support }
import ./credits { Credit }
import ./history { Entry, Reason }
import ./ledger
import ./quota { Expiry, PositiveUnits }
import ./subscribers { SubscriberId, check_exists }

pub fn add_routes(edit router: http.Router<Text>) {
  // Without a key, a retry would make the change twice.
  router.change("POST /subscribers/:id/buckets", load_bucket, key: :required)
  router.change("POST /subscribers/:id/buckets/:bucket_id/withdrawal", withdraw, key: :required)
  router.change("POST /subscribers/:id/buckets/:bucket_id/correction", correct, key: :required)
  router.change("POST /sessions/:id/credits", credit, key: :required)
  router.query("GET /subscribers/:id/buckets", list_buckets)
  router.query("GET /subscribers/:id/balance", show_balance)
}

// Names the payment, so that it can't be entered twice.
type Reference = Text
  where 1 <= it.size <= 64
      and it.bytes.all(byte => byte is 'a'..='z' | 'A'..='Z' | '0'..='9' | '-' | '_'),
    "must be 1 to 64 ASCII letters, digits, hyphens and underscores"

data Purchase is Json { size: PositiveUnits, expires_at: Expiry, reference: Reference? }
data Loaded is Json { id: Int }

fn load_bucket(billing: Billing, edit tx: Tx, id: SubscriberId, new: Purchase) -> Created<Loaded> {
  check_exists(edit tx, access.subscribers_to_edit(billing).read_only(), id)
  bucket_id = ledger.add_bucket(edit tx, billing, id, new.size, new.expires_at, new.reference)
  Created(Loaded { id: bucket_id })
}

data Withdrawal is Json { reason: Reason }

fn withdraw(
  billing: Billing,
  edit tx: Tx,
  id: SubscriberId,
  bucket_id: Int,
  withdrawal: Withdrawal,
) -> Created<Entry> {
  Created(ledger.withdraw(edit tx, billing, id, bucket_id, withdrawal.reason))
}

data Correction is Json { size: PositiveUnits, reason: Reason }

fn correct(
  billing: Billing,
  edit tx: Tx,
  id: SubscriberId,
  bucket_id: Int,
  correction: Correction,
) -> Created<Entry> {
  Created(ledger.correct(edit tx, billing, id, bucket_id, correction.size, correction.reason))
}

data NewCredit is Json { units: PositiveUnits, reason: Reason, expires_at: Expiry? }

fn credit(billing: Billing, edit tx: Tx, id: Int, new: NewCredit) -> Created<Entry> {
  wanted = Credit { units: new.units, expires_at: new.expires_at }
  Created(ledger.credit(edit tx, billing, id, wanted, new.reason))
}

data BucketView is Json, Row {
  id: Int,
  size: Int,
  reserved: Int,
  consumed: Int,
  loaded_at: Moment,
  expires_at: Moment,
  withdrawn_at: Moment?,
  reference: Text?,
}

// Every bucket, oldest first, even those that have expired or been withdrawn.
fn list_buckets(
  staff: Support,
  edit tx: Tx,
  id: SubscriberId,
  paging: owned.Wanted<100>,
) -> Page<BucketView> {
  check_exists(edit tx, access.subscribers(staff), id)
  tx.page<BucketView>(access.buckets(staff).where("subscriber_id = {id}"), "id", paging.page())
}

// Totals over the unexpired buckets.
data Balance is Json, Row { purchased: Int, reserved: Int, consumed: Int, available: Int }

fn show_balance(staff: Support, edit tx: Tx, id: SubscriberId) -> Balance {
  check_exists(edit tx, access.subscribers(staff), id)
  row.required(tx.one<Balance>("""
    select coalesce(sum(size), 0)::bigint as purchased,
      coalesce(sum(reserved), 0)::bigint as reserved,
      coalesce(sum(consumed), 0)::bigint as consumed,
      coalesce(sum(size - reserved - consumed), 0)::bigint as available
    from {access.buckets(staff)}
    where subscriber_id = {id} and expires_at > now() and withdrawn_at is null
    """))
}
