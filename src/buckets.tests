import tasks
import server/scenarios { Reply, TestClient, day, move_clock }
import server/test_db
import ./helpers {
  Totals, all_charging_rows, ann, april, ask_for_more, balance, hire, history_of_ann,
  in_each_bucket, is_refused, load, logged_in, next_week, open, open_and_end, rows_before_history,
  send_end, send_report, set_up, set_up_large_cap, subscribe, tomorrow, try_correcting,
  try_crediting, try_loading, try_paying, try_withdrawing,
}
import ./main { with_first_release, with_server }

with scenarios

// ## Purchases
test "a purchase is loaded once, even if it's sent again" {
  with_server(() => {
    root = logged_in("root")
    subscribe(root, ann, 50)
    expect balance(root) == Totals {}
    for key in ["a", "a", "b"] {
      expect try_loading(root, ann, 100, april, key).status() == 201
    }

    purchase = `{"size":1,"expires_at":"2028-01-01T00:00:00Z"}`
    expect root.post("/subscribers/{ann}/buckets", purchase).status() == 400  // It has no key.
    expect balance(root) == Totals { purchased: 200, available: 200 }
  })
}

test "a purchase needs billing staff, a subscriber, a size in range and a future expiry" {
  with_server(() => {
    root = logged_in("root")
    subscribe(root, ann, 50)
    expect try_loading(hire(root, "sue", :support), ann, 100, april, "a").status() == 403
    expect try_loading(root, "1", 100, april, "b").status() == 404
    expect try_loading(root, ann, 0, april, "c").status() == 400
    expect try_loading(root, ann, quota.max_units + 1, april, "d").status() == 400
    expect try_loading(root, ann, 1, "2027-03-01T08:00:00Z", "e").text_at("code") == "past_expiry"
    expect balance(root) == Totals {}

    load(root, ann, quota.max_units, "9999-12-31T23:59:59.999999999Z")
    expect balance(root) == Totals { purchased: quota.max_units, available: quota.max_units }
  })
}

test "an expired bucket leaves the balance, is retired at the next purchase, and stays listed" {
  with_server(() => {
    subscribe(logged_in("root"), ann, 50)
    load(logged_in("root"), ann, 30, "2027-03-02T00:00:00Z")
    move_clock(day)

    root = logged_in("root")
    expect balance(root) == Totals {}
    load(root, ann, 100)
    expect test_db.rows("select size from bucket where is_retired") == [[some("30")]]
    expect root.get("/subscribers/{ann}/buckets").int_at("items.size") == 2
  })
}

test "a purchase retires just that subscriber's buckets that aren't live, and the rest are granted" {
  with_server(() => {
    (root, gateway) = set_up()
    subscribe(root, "2", 50)
    load(root, "2", 1, "2027-03-01T09:02:00Z")
    for size in [10, 20, 30, 40] { load(root, ann, size) }
    id = open(gateway, "a", 50).int_at("id")
    _ = send_report(gateway, id, 15)
    move_clock(3m)

    // The first is used up, the second is all held or used, and the third is partly held.
    load(root, ann, 5)
    expect test_db.rows("select size from bucket where is_retired") == [[some("10")]]
    _ = send_end(gateway, id, 15)
    load(root, ann, 6)
    expect test_db.rows("select size from bucket where is_retired") == [[some("10")]]

    expect balance(root) == Totals { purchased: 111, consumed: 15, available: 96 }
    expect [open(gateway, "b", 50), open(gateway, "c", 50)].map(reply => reply.int_at("granted"))
      == [50, 46]
  })
}

test "a reference is refused for any subscriber once it's loaded, but a retry gets its reply" {
  with_server(() => {
    root = logged_in("root")
    bill = hire(root, "bill", :billing)
    for id in [ann, "2"] { subscribe(root, id, 50) }
    first = try_paying(root, ann, "pay-1", "a")
    expect root.get("/subscribers/{ann}/buckets").text_at("items.0.reference") == "pay-1"
    expect root.get("/subscribers/{ann}/history").text_at("items.0.reference") == "pay-1"

    before = all_charging_rows()
    for id in [ann, "2"] {
      expect is_refused(try_paying(bill, id, "pay-1", "a"), "duplicate_reference")
    }

    again = try_paying(root, ann, "pay-1", "a")
    expect (again.status(), again.body) == (201, first.body)
    expect all_charging_rows() == before
    expect try_paying(bill, "2", "PAY-1", "a").status() == 201
  })
}

test "a reference stays taken after its bucket has expired and been retired" {
  with_server(() => {
    subscribe(logged_in("root"), ann, 50)
    body = `{"size":1,"expires_at":"2027-03-02T00:00:00Z","reference":"pay-1"}`
    client = logged_in("root").with_header("idempotency-key", "a")
    expect client.post("/subscribers/{ann}/buckets", body).status() == 201
    move_clock(day * 2)

    root = logged_in("root")
    load(root, ann, 5)
    expect is_refused(try_paying(root, ann, "pay-1", "a"), "duplicate_reference")
  })
}

test "a reference is 1 to 64 letters, digits, hyphens and underscores" {
  with_server(() => {
    root = logged_in("root")
    subscribe(root, ann, 50)
    bad: List<Text> = ["", "a b", "a.b", "é", "a\n", "a".repeat(65)]
    expect bad.all(reference => try_paying(root, ann, reference, "a").status() == 400)
    for reference in ["0", "aZ-_".repeat(16)] {
      expect try_paying(root, ann, reference, reference).status() == 201
    }
  })
}

test "of ten purchases with one reference that are sent at once, exactly one is accepted" {
  set_time_limit(5m)
  with_server(() => {
    root = logged_in("root")
    for id in 0..10 { subscribe(root, "{id}", 50) }
    simulate(only: [], () => {
      replies = tasks.map_index(10, id => try_paying(root, "{id}", "pay-2", "{id}"))
      expect replies.count(reply => reply.status() == 201) == 1
      expect replies.count(reply => is_refused(reply, "duplicate_reference")) == 9
    })

    expect test_db.rows("select id from bucket").size == 1
    expect test_db.rows("select id from history").size == 1
  })
}

// ## Withdrawals
test "a withdrawn bucket counts as having expired then, even for a session that holds its units" {
  with_server(() => {
    (root, gateway) = set_up_large_cap()
    load(root, ann, 100, "2027-03-05T00:00:00Z")
    load(root, ann, 1_000)
    id = open(gateway, "a", 150).int_at("id")

    entry = try_withdrawing(root, 2, "w")
    expect entry.status() == 201 and entry.int_at("units") == 950 and entry.int_at("bucket_id") == 2
    expect entry.text_at("reason") == "loaded by mistake"
    expect entry.body == root.get("/subscribers/{ann}/history").json_at("items.0")
    expect balance(root) == Totals { purchased: 100, reserved: 100 }

    listed = root.get("/subscribers/{ann}/buckets")
    expect listed.text_at("items.1.expires_at") == "2027-04-01T00:00:00.000Z"
    expect listed.text_at("items.1.withdrawn_at") == entry.text_at("at")
    expect not listed.json_at("items.0").contains("withdrawn_at")

    move_clock(each(0s, -1m))  // Setting the clock back doesn't undo it.
    expect is_refused(ask_for_more(gateway, id, "b", 1), "report_due")
    expect send_report(gateway, id, 70).int_at("reserved") == 80
    expect in_each_bucket(root, "consumed") == [20, 50]
    expect open(gateway, "c", 1).status() == 402
    expect send_end(gateway, id, 200).int_at("overrun") == 50

    expect is_refused(try_withdrawing(root, 2, "again"), "bucket_closed")
    expect history_of_ann(root)
      == ["withdrawal of 950 by root", "purchase of 1000 by root", "purchase of 100 by root"]
  })
}

test "a used-up bucket can be withdrawn, but not an expired one or another subscriber's" {
  with_server(() => {
    (root, gateway) = set_up()
    subscribe(root, "2", 50)
    load(root, ann, 10, "2027-03-01T09:02:00Z")
    move_clock(3m)
    load(root, ann, 20)
    open_and_end(gateway, "a", 20, used: 20)
    load(root, ann, 30)  // This retires the others.

    before = all_charging_rows()
    expect is_refused(try_withdrawing(root, 1, "w"), "bucket_closed")
    for bucket in 1..=4 {
      for other in ["2", "3"] {
        expect try_withdrawing(root, bucket, "w", other).status() == 404
      }
    }

    expect try_withdrawing(root, 4, "w").status() == 404
    expect all_charging_rows() == before

    expect try_withdrawing(root, 2, "w").int_at("units") == 0
    expect test_db.rows("select size from bucket where not is_retired") == [[some("30")]]
    expect is_refused(try_withdrawing(root, 2, "again"), "bucket_closed")
    expect balance(root) == Totals { purchased: 30, available: 30 }
  })
}

test "a withdrawal needs a key, and a reason of up to 500 characters that isn't blank" {
  with_server(() => {
    root = logged_in("root")
    subscribe(root, ann, 50)
    load(root, ann, 100)
    expect try_withdrawing(root, 1, "").text_at("code") == "key_required"
    bad: List<Text> = ["", "   ", "\t\n\u{3000}", "a\u{0}", "é".repeat(501)]
    for reason in bad {
      expect try_withdrawing(root, 1, "w", reason: reason).status() == 400
    }

    longest = " " + "😀".repeat(499)
    expect try_withdrawing(root, 1, "w", reason: longest).text_at("reason") == longest
  })
}

test "withdrawing a bucket frees its reference for one more purchase" {
  with_server(() => {
    root = logged_in("root")
    for id in [ann, "2"] { subscribe(root, id, 50) }
    bucket = try_paying(root, ann, "pay-1", "a").int_at("id")
    expect try_withdrawing(root, bucket, "w").status() == 201
    expect try_paying(root, "2", "pay-1", "b").status() == 201
    expect is_refused(try_paying(root, ann, "pay-1", "c"), "duplicate_reference")
    expect root.get("/subscribers/{ann}/buckets").text_at("items.0.reference") == "pay-1"
    expect root.get("/subscribers/{ann}/history").text_at("items.1.reference") == "pay-1"
  })
}

test "a past expiry is refused before a duplicate reference, which even a used-up bucket frees" {
  with_server(() => {
    (root, gateway) = set_up_large_cap()
    subscribe(root, "2", 500)
    expect try_paying(root, ann, "pay-1", "a").status() == 201
    open_and_end(gateway, "a", 100, used: 100)

    late = try_paying(root, "2", "pay-1", "b", expires_at: "2027-03-01T08:00:00Z")
    expect late.status() == 400 and late.text_at("code") == "past_expiry"
    expect is_refused(try_paying(root, "2", "pay-1", "b"), "duplicate_reference")

    expect try_withdrawing(root, 1, "w").int_at("units") == 0
    paid = try_paying(root, "2", "pay-1", "b")
    listed = root.get("/subscribers/2/history")
    expect paid.status() == 201 and listed.int_at("items.size") == 1
    expect listed.int_at("items.0.bucket_id") == paid.int_at("id")
  })
}

// ## Corrections
test "a corrected bucket keeps its reference and its earlier entry, and can still be credited" {
  with_server(() => {
    (root, gateway) = set_up_large_cap()
    body = json.object().put("size", 10_000).put("expires_at", april).put("reference", "pay-1")
    _ = root.with_header("idempotency-key", "a").post("/subscribers/{ann}/buckets", body.finish())
    open_and_end(gateway, "a", 300, used: 300)
    loaded = root.get("/subscribers/{ann}/buckets").body
    purchase = root.get("/subscribers/{ann}/history").json_at("items.0")

    entry = try_correcting(hire(root, "bill", :billing), 1, 1_000, "c")
    expect entry.status() == 201 and entry.is_time_near("at", 0s)
    expect entry.body.replace(entry.text_at("at"), "now")
      == `{"id":2,"kind":"correction","at":"now","by":"bill","units":1000,"old_size":10000,"bucket_id":1,"reason":"a typo"}`
    expect balance(root) == Totals { purchased: 1_000, consumed: 300, available: 700 }
    expect root.get("/subscribers/{ann}/buckets").body
      == loaded.replace(`"size":10000`, `"size":1000`)

    listed = root.get("/subscribers/{ann}/history")
    expect listed.json_at("items.0") == entry.body and listed.json_at("items.1") == purchase
    expect history_of_ann(root) == ["correction of 1000 by bill", "purchase of 10000 by root"]

    expect is_refused(try_paying(root, ann, "pay-1", "b"), "duplicate_reference")
    expect try_crediting(root, 1, 100, "K").status() == 201
    expect balance(root) == Totals { purchased: 1_000, consumed: 200, available: 800 }
  })
}

test "a correction leaves an open session and the other buckets alone, and keeps their order" {
  with_server(() => {
    (root, gateway) = set_up_large_cap()
    load(root, ann, 1_000, next_week)
    load(root, ann, 1_000)
    id = open(gateway, "a", 200).int_at("id")
    _ = send_report(gateway, id, 50)

    before = all_but_first_bucket()
    expect try_correcting(root, 1, 400, "c").status() == 201
    expect all_but_first_bucket() == before
    expect balance(root)
      == Totals { purchased: 1_400, reserved: 150, consumed: 50, available: 1_200 }

    expect ask_for_more(gateway, id, "b", 500).int_at("granted") == 500
    expect in_each_bucket(root, "reserved") == [150 + 200, 300]
  })
}

fn all_but_first_bucket() -> List<List<Text?>> {
  test_db.rows("select * from bucket where id <> 1")
    + test_db.rows("select * from data_session")
    + test_db.rows("select * from reservation")
}

test "a bucket that was used up and retired can grow, and goes first again" {
  with_server(() => {
    (root, gateway) = set_up_large_cap()
    load(root, ann, 100, each(next_week, april))
    open_and_end(gateway, "a", 100, used: 100)
    load(root, ann, 50)

    expect try_correcting(root, 1, 1_000, "c").status() == 201 and balance(root).available == 950
    expect open(gateway, "b", 30).int_at("granted") == 30
    expect in_each_bucket(root, "reserved") == [30, 0]
  })
}

test "a bucket can be corrected again, even to the same size, but a retry changes nothing" {
  with_server(() => {
    (root, _) = set_up_large_cap()
    load(root, ann, 100)
    first = try_correcting(root, 1, 300, "K")
    expect try_correcting(root, 1, 200, "L").int_at("old_size") == 300
    again = try_correcting(root, 1, 300, "K")
    expect (again.status(), again.body) == (201, first.body)
    expect balance(root) == Totals { purchased: 200, available: 200 }

    expect try_correcting(root, 1, 200, "M").int_at("old_size") == 200
    expect history_of_ann(root) == [
      "correction of 200 by root",
      "correction of 200 by root",
      "correction of 300 by root",
      "purchase of 100 by root",
    ]
  })
}

test "a bucket that a credit made can be corrected, but not an expired or a withdrawn one" {
  with_server(() => {
    (root, gateway) = set_up_large_cap()
    load(root, ann, 100, "2027-03-01T09:02:00Z")
    open_and_end(gateway, "a", 100, used: 100)
    move_clock(3m)
    made = try_crediting(root, 1, 30, "K", next_week).int_at("bucket_id")

    before = all_charging_rows()
    for size in [500, 1] {
      expect is_refused(try_correcting(root, 1, size, "c"), "bucket_closed")
    }

    expect all_charging_rows() == before
    expect try_correcting(root, made, 20, "c").status() == 201
    expect balance(root) == Totals { purchased: 20, available: 20 }

    expect try_withdrawing(root, made, "w").int_at("units") == 20
    move_clock(each(0s, -30s))  // Setting the clock back doesn't undo the withdrawal.
    expect is_refused(try_correcting(root, made, 500, "d"), "bucket_closed")
    expect balance(root) == Totals {}
  })
}

test "a size below what's reserved and consumed is refused, until those units come back" {
  with_server(() => {
    (root, gateway) = set_up_large_cap()
    load(root, ann, 10_000, next_week)
    load(root, ann, 1_000)  // This doesn't make up for the other.
    id = open(gateway, "a", 300).int_at("id")
    _ = send_report(gateway, id, 100)

    before = all_charging_rows()
    for size in [1, 99, 100, 200, 299] {
      refused = try_correcting(root, 1, size, "c")
      expect is_refused(refused, "size_too_small") and refused.text_at("error").contains("300")
    }

    expect all_charging_rows() == before
    expect try_correcting(root, 1, 300, "c").status() == 201
    expect balance(root)
      == Totals { purchased: 1_300, reserved: 200, consumed: 100, available: 1_000 }

    _ = send_end(gateway, id, 150)
    expect is_refused(try_correcting(root, 1, 149, "d"), "size_too_small")
    expect try_correcting(root, 1, 150, "d").status() == 201
    expect test_db.rows("select id from bucket where is_retired") == [[some("1")]]

    _ = try_crediting(root, id, 50, "K")
    expect try_correcting(root, 1, 100, "e").status() == 201
    expect balance(root) == Totals { purchased: 1_100, consumed: 100, available: 1_000 }
  })
}

test "a correction needs billing staff, a key, a size, a reason and that subscriber's bucket" {
  with_server(() => {
    (root, gateway) = set_up_large_cap()
    subscribe(root, "2", 500)
    load(root, ann, 100)

    before = all_charging_rows()
    for size in [0, -1, quota.max_units + 1] {
      expect try_correcting(root, 1, size, "c").status() == 400
    }

    bad: List<Text> = ["", "   ", "x".repeat(501)]
    for reason in bad {
      expect try_correcting(root, 1, 50, "c", reason: reason).status() == 400
    }

    keyless = try_correcting(root, 1, 50, "")
    expect keyless.status() == 400 and keyless.text_at("code") == "key_required"
    expect try_correcting(hire(root, "sue", :support), 1, 50, "c").status() == 403
    expect try_correcting(gateway, 1, 50, "c").status() == 401
    for other in ["2", "3"] {
      expect try_correcting(root, 1, 50, "c", other).status() == 404
    }

    expect try_correcting(root, 2, 50, "c").status() == 404

    expect all_charging_rows() == before
    expect balance(root) == Totals { purchased: 100, available: 100 }
    expect history_of_ann(root) == ["purchase of 100 by root"]
    expect try_correcting(root, 1, quota.max_units, "c").int_at("units") == quota.max_units
  })
}

test "a bucket from before there was a history can be corrected" {
  with_first_release(rows_before_history, () => {
    root = logged_in("root")
    expect try_correcting(root, 1, 130, "c").int_at("old_size") == 100
    expect balance(root) == Totals { purchased: 140, consumed: 100, available: 40 }
    expect root.get("/subscribers/{ann}/history").int_at("items.2.units") == 100
  })
}

// ## Credits
test "a credit gives back what was charged, granted or extra, once, and never the overrun" {
  with_server(() => {
    (root, gateway) = set_up_large_cap()
    load(root, ann, 1_000)
    id = open(gateway, "a", 1).int_at("id")
    _ = send_end(gateway, id, 1_200)
    expect is_refused(try_crediting(root, id, 1_001, "K"), "too_much_credit")

    first = try_crediting(root, id, 900, "K")
    expect first.status() == 201 and balance(root).available == 900
    expect first.body == root.get("/subscribers/{ann}/history").json_at("items.0")
    expect first.int_at("session_id") == id and first.text_at("reason") == "a wrong report"
    expect not first.contains("bucket_id")
    again = try_crediting(root, id, 900, "K")
    expect (again.status(), again.body) == (201, first.body) and balance(root).available == 900

    shown = root.get("/sessions/{id}")
    expect (shown.int_at("used"), shown.int_at("overrun"), shown.int_at("credited"))
      == (1_200, 200, 900)
    expect shown.json_at("reservations.0")
      == `{"bucket_id":1,"granted":1,"extra":999,"reserved":0,"consumed":1000,"refunded":0,"credited":900}`
    expect root.get("/sessions").int_at("items.0.credited") == 900
    expect in_each_bucket(root, "consumed") == [100]

    expect is_refused(try_crediting(root, id, 101, "L"), "too_much_credit")
    expect try_crediting(root, id, 100, "L").status() == 201 and balance(root).available == 1_000
  })
}

test "a credit refills a bucket that was used up and retired, which can be granted again" {
  with_server(() => {
    (root, gateway) = set_up_large_cap()
    load(root, ann, 100, next_week)
    load(root, ann, 100)
    open_and_end(gateway, "a", 150, used: 150)
    load(root, ann, 10, "2027-05-01T00:00:00Z")

    expect try_crediting(root, 1, 70, "K").status() == 201
    expect in_each_bucket(root, "consumed") == [80, 0, 0] and balance(root).available == 130
    expect open(gateway, "b", 30).int_at("granted") == 30
    expect in_each_bucket(root, "reserved") == [20, 10, 0]
  })
}

test "units that are credited from an expired bucket become a new one, which needs an expiry" {
  with_server(() => {
    (root, gateway) = set_up_large_cap()
    load(root, ann, 100, "2027-03-01T09:02:00Z")
    load(root, ann, 100)
    open_and_end(gateway, "a", 150, used: 150)
    move_clock(3m)

    before = all_charging_rows()
    expect is_refused(try_crediting(root, 1, 80, "K"), "expiry_needed")
      and balance(root).available == 50
    expect all_charging_rows() == before

    made = try_crediting(root, 1, 80, "K", next_week).int_at("bucket_id")
    expect in_each_bucket(root, "consumed") == [100, 0, 0]
    listed = root.get("/subscribers/{ann}/buckets")
    expect (listed.int_at("items.2.id"), listed.int_at("items.2.size")) == (made, 30)
    expect listed.text_at("items.2.expires_at") == "2027-03-08T00:00:00.000Z"
    expect balance(root) == Totals { purchased: 130, available: 130 }
    expect [0, 1].map(at => root.get("/sessions/1").int_at("reservations.{at}.credited"))
      == [30, 50]
    expect history_of_ann(root)
      == ["credit of 80 by root", "purchase of 100 by root", "purchase of 100 by root"]
    expect test_db.rows("select id from bucket where is_retired") == [[some("1")]]
  })
}

test "a credit lasts until its expiry, though the bucket that was charged is about to expire" {
  with_server(() => {
    (root, gateway) = set_up_large_cap()
    load(root, ann, 100, "2027-03-01T09:01:00Z")
    open_and_end(gateway, "a", 100, used: 100)

    expect try_crediting(root, 1, 100, "K", next_week).int_at("bucket_id") == 2
    expect root.get("/subscribers/{ann}/buckets").text_at("items.1.expires_at")
      == "2027-03-08T00:00:00.000Z"
    expect balance(root) == Totals { purchased: 200, consumed: 100, available: 100 }

    move_clock(1m)
    expect balance(root) == Totals { purchased: 100, available: 100 }
    expect is_refused(try_crediting(root, 1, 1, "L", next_week), "too_much_credit")
  })
}

test "a credit goes back only to buckets that last until its expiry, if it has one" {
  with_server(() => {
    (root, gateway) = set_up_large_cap()
    load(root, ann, 100, tomorrow)
    load(root, ann, 100)
    open_and_end(gateway, "a", 150, used: 150)

    expect try_crediting(root, 1, 80, "K", next_week).int_at("bucket_id") == 3
    expect in_each_bucket(root, "size") == [100, 100, 30]
    expect in_each_bucket(root, "consumed") == [100, 0, 0]
    expect balance(root) == Totals { purchased: 230, consumed: 100, available: 130 }

    for entry in [try_crediting(root, 1, 20, "L"), try_crediting(root, 1, 10, "M", tomorrow)] {
      expect entry.status() == 201 and not entry.contains("bucket_id")
    }

    expect in_each_bucket(root, "consumed") == [70, 0, 0] and balance(root).available == 160
  })
}

test "a credit's new bucket outlasts the withdrawal of the one that was charged" {
  with_server(() => {
    (root, gateway) = set_up_large_cap()
    load(root, ann, 100, tomorrow)
    open_and_end(gateway, "a", 60, used: 60)
    expect try_crediting(root, 1, 40, "K", next_week).int_at("bucket_id") == 2
    expect balance(root) == Totals { purchased: 140, consumed: 60, available: 80 }

    expect try_withdrawing(root, 1, "w").int_at("units") == 40
    expect balance(root) == Totals { purchased: 40, available: 40 }
    expect is_refused(try_crediting(root, 1, 1, "L"), "too_much_credit")
    expect open(gateway, "b", 500).int_at("granted") == 40
  })
}

test "a credit leaves an open session as it was, and no later report charges that usage again" {
  with_server(() => {
    (root, gateway) = set_up_large_cap()
    load(root, ann, 100)
    id = open(gateway, "a", 60).int_at("id")
    _ = send_report(gateway, id, 40)
    move_clock(1m)

    before = test_db.rows("select * from data_session")
    expect try_crediting(root, id, 40, "K").status() == 201
    expect balance(root) == Totals { purchased: 100, reserved: 20, available: 80 }
    expect test_db.rows("select * from data_session") == before  // This has its timeout.
    reported = send_report(gateway, id, 40)
    expect reported.int_at("used") == 40 and not reported.contains("credited")
    expect balance(root).available == 80
    expect send_end(gateway, id, 50).status() == 200 and balance(root).available == 90
  })
}

test "charges to a withdrawn bucket can't be credited" {
  with_server(() => {
    (root, gateway) = set_up_large_cap()
    load(root, ann, 100, next_week)
    load(root, ann, 1_000)
    id = open(gateway, "a", 150).int_at("id")
    expect try_withdrawing(root, 2, "w").int_at("units") == 950
    expect is_refused(ask_for_more(gateway, id, "b", 1), "report_due")
    expect send_report(gateway, id, 70).int_at("reserved") == 80

    expect is_refused(try_crediting(root, id, 21, "K", april), "too_much_credit")
    expect try_crediting(root, id, 20, "K").status() == 201 and balance(root).available == 20
    expect is_refused(try_withdrawing(root, 2, "again"), "bucket_closed")
    expect history_of_ann(root) == [
      "credit of 20 by root",
      "withdrawal of 950 by root",
      "purchase of 1000 by root",
      "purchase of 100 by root",
    ]
  })
}

test "a credit needs billing staff, a session, a key, units, a reason and no past expiry" {
  with_server(() => {
    (root, gateway) = set_up()
    load(root, ann, 100)
    open_and_end(gateway, "a", 50, used: 100)

    before = all_charging_rows()
    expect try_crediting(hire(root, "sue", :support), 1, 5, "K").status() == 403
    expect try_crediting(gateway, 1, 5, "K").status() == 401
    expect try_crediting(root, 2, 5, "K").status() == 404
    expect try_crediting(root, 1, 5, "").text_at("code") == "key_required"
    for units in [0, -1] { expect try_crediting(root, 1, units, "K").status() == 400 }
    bad: List<Text> = ["", "   ", "x".repeat(501)]
    for reason in bad {
      expect try_crediting(root, 1, 5, "K", reason: reason).status() == 400
    }

    for units in [5, 101] {
      late = try_crediting(root, 1, units, "K", "2027-03-01T08:00:00Z")
      expect late.status() == 400 and late.text_at("code") == "past_expiry"
    }

    expect all_charging_rows() == before
  })
}

test "a session from before there were credits has none, and can be given one" {
  with_first_release(rows_before_history, () => {
    root = logged_in("root")
    expect root.get("/sessions/1").int_at("credited") == 0
    expect try_crediting(root, 1, 100, "K").status() == 201 and balance(root).available == 110
  })
}
