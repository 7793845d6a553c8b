// The database's clock runs ahead while staff make a change, and is then put right.
import sql
import server/scenarios { TestClient, day, move_clock, start }
import ./helpers {
  Totals, ann, april, balance, bucket_row, connect_gateway, in_each_bucket, is_refused, load,
  logged_in, open, open_and_end, send_end, set_up_large_cap, try_correcting, try_crediting,
  try_loading, try_paying, try_withdrawing,
}
import ./main { with_first_release, with_rows, with_server }

with scenarios

const tonight: Str = "2027-03-01T21:00:00Z"
const june: Str = "2027-06-01T00:00:00Z"

// Has the first admin act while the clock is a day ahead, and returns a new login of theirs.
fn a_day_ahead(act: fn(TestClient)) -> TestClient {
  move_clock(day)
  act(logged_in("root"))
  move_clock(-day)
  logged_in("root")
}

// Ann has a bucket of 1,000 that expires tonight, and then one of 10.
fn check_first_bucket_gives(root: TestClient, gateway: TestClient) {
  expect balance(root) == Totals { purchased: 1_010, available: 1_010 }
  opened = open(gateway, "a", 500)
  expect opened.int_at("granted") == 500 and in_each_bucket(root, "reserved") == [500, 0]
  expect send_end(gateway, opened.int_at("id"), 300).int_at("overrun") == 0
  expect balance(root) == Totals { purchased: 1_010, consumed: 300, available: 710 }
  expect open(gateway, "b", 500).int_at("granted") == 500
}

test "a bucket gives its units after a purchase that was made with the clock ahead" {
  with_server(() => {
    (root, gateway) = set_up_large_cap()
    load(root, ann, 1_000, tonight)
    check_first_bucket_gives(a_day_ahead(staff => load(staff, ann, 10, june)), gateway)
  })
}

const rows_with_bucket_retired_early: Sql = """
  insert into bucket (subscriber_id, size, reserved, consumed, expires_at, is_retired)
    values ('447700900001', 1000, 0, 0, '2027-03-01 21:00Z', true),
      ('447700900001', 10, 0, 0, '2027-06-01 00:00Z', false)
  """

test "a bucket that an older build retired with the clock ahead gives its units" {
  with_first_release(rows_with_bucket_retired_early, () => {
    root = logged_in("root")
    check_first_bucket_gives(root, connect_gateway(root, "pgw-1"))
  })
}

table Dispute | leaves: Int {
  credit      | 1_015
  correction  | 1_020
  withdrawal  | 1_000
}

test "a bucket gives its units after a dispute that was settled with the clock ahead" {
  with_server(() => {
    (first_login, gateway) = set_up_large_cap()
    load(first_login, ann, 20, june)
    open_and_end(gateway, "a", 10, used: 10)
    load(first_login, ann, 1_000, tonight)

    dispute = each(Dispute.all)
    root = a_day_ahead(staff => {
      reply = match dispute {
        :credit => try_crediting(staff, 1, 5, "K")
        :correction => try_correcting(staff, 1, 30, "K")
        :withdrawal => try_withdrawing(staff, 1, "K")
      }

      expect reply.status() == 201
    })

    expect balance(root).available == dispute.leaves
    expect open(gateway, "b", 500).int_at("granted") == 500
    expect in_each_bucket(root, "reserved") == [0, 500]
  })
}

// Ann has 1,000 buckets of 10, which expire tonight.
const rows_with_most_buckets: Sql = """
  with loaded as (
    insert into bucket (subscriber_id, size, reserved, consumed, expires_at)
    select '447700900001', 10, 0, 0, '2027-03-01 21:00Z' from generate_series(1, 1000) returning *)
  insert into history (subscriber_id, kind, at, units, bucket_id)
    select subscriber_id, 'purchase', loaded_at, size, id from loaded
  """

test "more than 1,000 buckets can be live once the clock is put right, and they all count" {
  with_rows(rows_with_most_buckets, () => {
    root = a_day_ahead(staff => load(staff, ann, 10, june))
    expect balance(root) == Totals { purchased: 10_010, available: 10_010 }
    expect is_refused(try_loading(root, ann, 10, april, "a"), "too_many_buckets")
    expect open(connect_gateway(root, "pgw-1"), "a", 500).int_at("granted") == 500
  })
}

test "with over 1,000 live buckets, a credit or a correction is refused until one is withdrawn" {
  with_rows(rows_with_most_buckets, () => {
    open_and_end(connect_gateway(logged_in("root"), "pgw-1"), "a", 5, used: 5)
    root = a_day_ahead(staff => {
      expect try_paying(staff, ann, "pay-2", "a", 10, june).status() == 201
    })

    expect balance(root).available == 10_005
    expect is_refused(try_crediting(root, 1, 5, "K"), "too_many_buckets")
    expect is_refused(try_correcting(root, 1, 20, "c"), "too_many_buckets")
    expect is_refused(try_correcting(root, 1, 4, "c"), "size_too_small")

    withdrawn = try_withdrawing(root, 2, "w")
    expect withdrawn.status() == 201 and withdrawn.int_at("units") == 10
    expect try_crediting(root, 1, 5, "K").status() == 201
    expect try_correcting(root, 1, 20, "c").status() == 201
    expect balance(root).available == 10_010
    expect is_refused(try_paying(root, ann, "pay-2", "b"), "too_many_buckets")
  })
}

test "usage beyond a grant is charged to a bucket that came back when the clock was put right" {
  with_server(() => {
    start(["SESSION_TIMEOUT_SECONDS=604800"])
    (first_login, gateway) = set_up_large_cap()
    load(first_login, ann, 100, june)
    id = open(gateway, "a", 100).int_at("id")
    load(first_login, ann, 1_000, tonight)
    root = a_day_ahead(staff => load(staff, ann, 10, "2027-07-01T00:00:00Z"))

    expect send_end(gateway, id, 400).int_at("overrun") == 0
    expect bucket_row(root, id, 0) == [100, 0, 100, 0]
      and bucket_row(root, id, 1) == [0, 300, 300, 0]
    expect balance(root) == Totals { purchased: 1_110, consumed: 400, available: 710 }
  })
}
