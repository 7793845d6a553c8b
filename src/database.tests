// The database refuses a write that doesn't add up, whoever sends it.
import error
import sql
import server/db
import server/scenarios
import server/test_db
import ./helpers {
  Totals, all_charging_rows, ann, balance, connect_gateway, load, logged_in, open, open_and_end,
  send_report, set_up, try_withdrawing,
}
import ./main { with_first_release, with_server }

with scenarios

type BadWrite =
  | overdraw
  | go_negative
  | drop_hold
  | leak_hold
  | retire_held
  | consume_without_usage
  | charge_no_bucket
  | charge_unreported_usage
  | leave_usage_uncharged
  | count_usage_twice
  | count_extra_uncharged
  | erase_charge
  | close_while_holding
  | load_without_entry
  | load_with_only_a_correction
  | enter_purchase_twice
  | enter_withdrawal_twice
  | enter_correction_without_old_size
  | change_entry
  | erase_entry
  | credit_uncharged
  | restore_to_no_bucket
  | enter_unmade_credit

// There's one bucket. Session 1 holds 40 of its units, and session 2 used 10 and has ended.
fn send(bad: BadWrite, edit tx: db.Tx) {
  match bad {
    :overdraw => charge(edit tx, bucket: 61, reservation: 61, reported: 61)
    :go_negative => tx.execute("update bucket set consumed = -1")
    :drop_hold => tx.execute("update bucket set reserved = 0")
    :leak_hold => tx.execute("update reservation set reserved = 0")
    :retire_held => tx.execute("update bucket set is_retired = true")
    :consume_without_usage => charge(edit tx, bucket: 60, reservation: 0, reported: 0)
    :charge_no_bucket => charge(edit tx, bucket: 0, reservation: 5, reported: 5)
    :charge_unreported_usage => charge(edit tx, bucket: 5, reservation: 5, reported: 0)
    :leave_usage_uncharged => charge(edit tx, bucket: 0, reservation: 0, reported: 5)
    :count_usage_twice => tx.execute("update data_session set overrun = 1 where id = 2")
    :count_extra_uncharged => tx.execute("update reservation set extra = 11 where session_id = 2")
    :erase_charge => {
      tx.execute("delete from reservation where session_id = 2")
      tx.execute("update data_session set used = 0 where id = 2")
    }
    :close_while_holding => tx.execute(
      "update data_session set state = 'ended', times_out_at = null, closed_at = now() where id = 1"
    )
    :load_without_entry => tx.execute("""
      insert into bucket (subscriber_id, size, reserved, consumed, expires_at)
      values ({ann}, 5, 0, 0, '2028-01-01')
      """)
    :load_with_only_a_correction => {
      send(:load_without_entry, edit tx)
      enter_correction(edit tx, old_size: 5)
    }
    :enter_purchase_twice => tx.execute("""
      insert into history (subscriber_id, kind, at, units, bucket_id)
      values ({ann}, 'purchase', now(), 110, 1)
      """)
    :enter_withdrawal_twice => tx.execute("""
      insert into history (subscriber_id, kind, at, units, bucket_id, reason)
      select {ann}, 'withdrawal', now(), 0, 1, 'a mistake' from generate_series(1, 2)
      """)
    :enter_correction_without_old_size => enter_correction(edit tx, old_size: none)
    :credit_uncharged => tx.execute("update reservation set credited = 11 where session_id = 2")
    :restore_to_no_bucket =>
      tx.execute("update reservation set credited = 5, restored = 5 where session_id = 2")
    :enter_unmade_credit => tx.execute("""
      insert into history (subscriber_id, kind, at, units, session_id, reason)
      values ({ann}, 'credit', now(), 5, 2, 'a mistake')
      """)
    :change_entry => tx.execute("update history set by = 'sue'")
    :erase_entry => tx.execute("delete from history")
  }
}

// Enters a correction for the newest bucket.
fn enter_correction(edit tx: db.Tx, old_size: Int?) {
  tx.execute("""
    insert into history (subscriber_id, kind, at, units, old_size, bucket_id, reason)
    select {ann}, 'correction', now(), size, {old_size}, id, 'a typo' from bucket
    order by id desc limit 1
    """)
}

// Adds usage for session 1, in each of the three places that count it.
fn charge(edit tx: db.Tx, bucket: Int, reservation: Int, reported: Int) {
  tx.execute("update bucket set consumed = consumed + {bucket}")
  tx.execute("update reservation set consumed = consumed + {reservation} where session_id = 1")
  tx.execute("update data_session set used = used + {reported} where id = 1")
}

test "the database itself refuses units that don't add up" {
  with_server(() => {
    (root, gateway) = set_up()
    load(root, ann, 110)
    _ = open(gateway, "a", 40)
    open_and_end(gateway, "b", 30, used: 10)

    before = all_charging_rows()
    with db.Pool = db.new_pool(), db.Db = test_db.of_scene() {
      for bad in BadWrite.all {
        expect db.transaction(tx => send(bad, edit tx)) fails error.Error { .. }
      }

      expect all_charging_rows() == before

      // These fit.
      for _ in 0..2 {
        db.transaction(tx => enter_correction(edit tx, old_size: 110))
      }

      db.transaction(tx => charge(edit tx, bucket: 60, reservation: 60, reported: 60))
    }

    expect balance(root) == Totals { purchased: 110, reserved: 40, consumed: 70 }
  })
}

test "the database itself refuses to take more from a withdrawn bucket, or to reopen it" {
  with_server(() => {
    (root, gateway) = set_up()
    load(root, ann, 110)
    _ = open(gateway, "a", 40)
    _ = try_withdrawing(root, 1, "w")
    with db.Pool = db.new_pool(), db.Db = test_db.of_scene() {
      expect db.transaction(
        tx => charge(edit tx, bucket: 5, reservation: 5, reported: 5)
      ) fails error.Error { .. }
      expect db.transaction(
        tx => tx.execute("update bucket set withdrawn_at = null")
      ) fails error.Error { .. }
    }
  })
}

const rows_of_first_release: Sql = """
  insert into bucket (subscriber_id, size, reserved, consumed, expires_at)
    values ('447700900001', 100, 0, 25, '2028-01-01');
  insert into data_session (subscriber_id, gateway_id, state, used, overrun, closed_at)
    values ('447700900001', 1, 'ended', 12, 2, now()), ('447700900001', 1, 'timed_out', 15, 0, now());
  insert into reservation values ('447700900001', 1, 1, 0, 10, 0), ('447700900001', 2, 1, 0, 15, 5)
  """

test "usage from before the database counted charges is carried over" {
  with_first_release(rows_of_first_release, () => {
    root = logged_in("root")
    gateway = connect_gateway(root, "pgw-1")
    expect send_report(gateway, open(gateway, "a", 40).int_at("id"), 5).status() == 200
    expect balance(root) == Totals { purchased: 100, reserved: 35, consumed: 30, available: 35 }
  })
}

test "an older release's sessions have no extra units, and their overrun stays uncharged" {
  with_first_release(rows_of_first_release, () => {
    root = logged_in("root")
    shown = root.get("/sessions/1")
    expect shown.int_at("overrun") == 2
      and shown.json_at("reservations.0")
        == `{"bucket_id":1,"granted":10,"extra":0,"reserved":0,"consumed":10,"refunded":0,"credited":0}`
    expect balance(root) == Totals { purchased: 100, consumed: 25, available: 75 }
  })
}
