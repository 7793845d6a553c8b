import server/scenarios { Reply, TestClient, day, move_clock }
import server/test_db
import ./charging { open, send_end, send_report, set_up }
import ./main { with_server }
import ./staff { hire, logged_in }
import ./subscribers { ann, subscribe }

with scenarios

// A scene begins on 2027-03-01, just after 09:00.
pub const april: Str = "2027-04-01T00:00:00Z"

pub fn try_loading(staff: TestClient, id: Str, size: Int, expires_at: Str, key: Str) -> Reply {
  body = json.object().put("size", size).put("expires_at", expires_at).finish()
  staff.with_header("idempotency-key", key).post("/subscribers/{id}/buckets", body)
}

pub fn load(staff: TestClient, id: Str, size: Int, expires_at: Str = april, key: Str = "") {
  expect try_loading(staff, id, size, expires_at, "{id}/{size}/{expires_at}/{key}").status() == 201
}

// What's reserved, consumed and available.
pub fn balance(staff: TestClient, id: Str) -> (Int, Int, Int) {
  shown = staff.get("/subscribers/{id}/balance")
  (shown.int_at("reserved"), shown.int_at("consumed"), shown.int_at("available"))
}

test "a purchase is credited once, even if it's sent again" {
  with_server(() => {
    root = logged_in("root")
    subscribe(root, ann, 50)
    expect balance(root, ann) == (0, 0, 0)
    for key in ["a", "a", "b"] {
      expect try_loading(root, ann, 100, april, key).status() == 201
    }

    purchase = `{"size":1,"expires_at":"2028-01-01T00:00:00Z"}`
    expect root.post("/subscribers/{ann}/buckets", purchase).status() == 400  // It has no key.
    expect balance(root, ann) == (0, 0, 200)
  })
}

test "a purchase needs billing staff, a subscriber, a size in range and a future expiry" {
  with_server(() => {
    root = logged_in("root")
    subscribe(root, ann, 50)
    expect try_loading(hire(root, "sue", :support), ann, 100, april, "a").status() == 403
    expect try_loading(root, "1", 100, april, "b").status() == 404
    expect try_loading(root, ann, 0, april, "c").status() == 400
    expect try_loading(root, ann, quota.max_units + 1, april, "d").status() == 400
    expect try_loading(root, ann, 1, "2027-03-01T08:00:00Z", "e").text_at("code") == "past_expiry"
    expect balance(root, ann) == (0, 0, 0)

    load(root, ann, quota.max_units, "9999-12-31T23:59:59.999999999Z")
    expect balance(root, ann) == (0, 0, quota.max_units)
  })
}

test "an expired bucket leaves the balance, is retired at the next purchase, and stays listed" {
  with_server(() => {
    subscribe(logged_in("root"), ann, 50)
    load(logged_in("root"), ann, 30, "2027-03-02T00:00:00Z")
    move_clock(day)

    root = logged_in("root")
    expect balance(root, ann) == (0, 0, 0)
    load(root, ann, 100)
    expect test_db.rows("select size from bucket where is_retired") == [[some("30")]]
    expect root.get("/subscribers/{ann}/buckets").int_at("items.size") == 2
  })
}

test "a purchase retires just that subscriber's spent buckets, and the rest can still be granted" {
  with_server(() => {
    (root, gateway) = set_up()
    subscribe(root, "2", 50)
    load(root, "2", 1, "2027-03-01T09:02:00Z")
    for size in [10, 20, 30, 40] { load(root, ann, size) }
    id = open(gateway, "a", 50).int_at("id")
    _ = send_report(gateway, id, 15)
    move_clock(3m)

    // The first is used up, the second is all held or used, and the third is partly held.
    load(root, ann, 5)
    expect test_db.rows("select size from bucket where is_retired") == [[some("10")]]
    _ = send_end(gateway, id, 15)
    load(root, ann, 6)
    expect test_db.rows("select size from bucket where is_retired") == [[some("10")]]

    expect balance(root, ann) == (0, 15, 96)
    expect [open(gateway, "b", 50), open(gateway, "c", 50)].map(reply => reply.int_at("granted"))
      == [50, 46]
  })
}
