import sql
import server/scenarios { move_clock }
import server/test_db
import ./helpers {
  Totals, ask_for_more, balance, is_refused, logged_in, open, send_end, send_report, with_new_key,
}
import ./main { with_first_release }

with scenarios

// An open session, and the replies that an older build kept for its opening of 40 under "open", and
// its report of 10 under "report".
const rows_of_older_build: Sql = """
  insert into data_session (subscriber_id, gateway_id, used, times_out_at)
    values ('447700900001', 1, 10, '2027-03-01 09:05Z');
  with held as (insert into reservation values ('447700900001', 1, 1, 30, 10, 0))
  insert into bucket (subscriber_id, size, reserved, consumed, expires_at)
    values ('447700900001', 100, 30, 10, '2028-01-01');
  insert into acted_once (who, status, rank, key, sum, response) values
    ('key:0123456789abcdef', 201, 0,
      repeat(chr(10), 2) || 'f4f2fc4e92a2f695db2b8f4d7870038d22523737833adb01cfab24ab75bbac8a',
      decode('fe70f8a0ccbd04fac285bfb7d155d8aa7b7a7f85b0955cb4f9f72d86ebef1503', 'hex'),
      decode('
      6b6570743135a5dce4abfc0da77d6f5f9e78426b9d71ccd810789c1500f59d28ff5a22c660ce22079a1da0d0
      4b74056ad63ccdd82c6e8fda0f25d344668f0058caaa0edf2e1eaa1dc1c15dcd830e5dfbb95929970b4f8a25
      06b0da6b4e0a84212fc1c5b8760714843af6ef82f0931abb04bb18f2488a3b12feeaf679afc634143f9bf92e
      306fef3480115ff7b6f9cfdd95d92f956d4a0d5f785ea67f17f11b20b15f04b818f8a4c5191b0f355b', 'hex')),
    ('key:0123456789abcdef', 200, 0,
      repeat(chr(10), 2) || 'b67fe242cb632cce34802c75c3c8f870e12a2a83acc4e59918893f0cb28a61b7',
      decode('1d338c7457d18bd59be1474481f197e3bd27525643769406a84dc1bd2e730f88', 'hex'),
      decode('
      6b6570743126831e7bda6757998a65901b78cc55be925f3ec5be9d8d698b239f0c222addbef6626fc6aeb18a
      6c2fdf14c2cf68d35d7ff04969f83c73ff0a1c97ad88b14bd2a4ca05d269f94916b6f1180ab3ec29a79674df
      30ac731b96dc0ac164caae37c8f34ea5cf67724876d5da2100795531c2a81899215d91c551fb02d2ff4866aa
      ef4409286072dec2d43e94698095ccaa1eec77d4875e6528e30fbce3a2', 'hex'))
  """

test "a call that an older build answered is still a repeat after an upgrade" {
  with_first_release(rows_of_older_build, () => {
    gateway = with_new_key(logged_in("root"), 1, "pgw-0")

    // This makes it a replacement of the key that got those replies.
    with db.Pool = db.new_pool(), db.Db = test_db.of_scene() {
      db.transaction(tx => tx.execute("update st_key set original_id = '0123456789abcdef'"))
    }

    opened = open(gateway, "open", 40)
    expect (opened.status(), opened.int_at("id"), opened.int_at("granted")) == (201, 1, 40)
    expect is_refused(open(gateway, "open", 41), "key_reused")
    for _ in 0..2 {
      expect ask_for_more(gateway, 1, "new", 5).int_at("reserved") == 35
    }

    _ = send_end(gateway, 1, 15)
    move_clock(22h)
    expect is_refused(open(gateway, "open", 40), "session_closed")
    reported = send_report(gateway.with_header("idempotency-key", "report"), 1, 10)
    expect reported.status() == 200 and reported.int_at("reserved") == 30
    expect balance(logged_in("root")) == Totals { purchased: 100, consumed: 15, available: 85 }
  })
}
