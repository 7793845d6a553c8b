import server/scenarios { Reply, TestClient }
import server/test_db
import ./buckets { balance, load }
import ./gateways { connect_gateway }
import ./main { with_server }
import ./staff { logged_in }
import ./subscribers { ann, subscribe }

with scenarios

// Gives ann a plan with a cap of 50, and returns the first admin and a gateway.
pub fn set_up() -> (TestClient, TestClient) {
  root = logged_in("root")
  subscribe(root, ann, 50)
  (copy root, connect_gateway(root, "pgw-1"))
}

pub fn open(gateway: TestClient, key: Str, requested: Int, subscriber: Str = ann) -> Reply {
  body = json.object().put("subscriber", subscriber).put("requested", requested).finish()
  gateway.with_header("idempotency-key", key).post("/sessions", body)
}

// One field of each of ann's buckets, in the order that they were loaded.
pub fn in_each_bucket(staff: TestClient, field: Str) -> List<Int> {
  listed = staff.get("/subscribers/{ann}/buckets")
  List.filled_by(listed.int_at("items.size"), at => listed.int_at("items.{at}.{field}"))
}

test "a session is granted the least of its request, the cap and the balance, soonest first" {
  with_server(() => {
    (root, gateway) = set_up()
    load(root, ann, 70)
    load(root, ann, 30, "2027-03-05T00:00:00Z")

    first = open(gateway, "a", 20)
    expect first.status() == 201 and first.int_at("granted") == 20
    expect first.is_time_near("report_by", 5m)
    expect open(gateway, "b", 80).int_at("granted") == 50
    expect in_each_bucket(root, "reserved") == [40, 30]
    expect open(gateway, "c", 80).int_at("granted") == 30

    refused = open(gateway, "d", 1)
    expect refused.status() == 402 and refused.text_at("code") == "no_balance"
    expect balance(root, ann) == (100, 0, 0)
    expect test_db.rows("select id from data_session").size == 3
  })
}

test "a repeated opening gets the same session, and a bad one gets none" {
  with_server(() => {
    (root, gateway) = set_up()
    load(root, ann, 100)
    expect open(gateway, "a", 20).body == open(gateway, "a", 20).body
    expect open(gateway, "b", 0).status() == 400
    expect open(gateway, "c", 5, subscriber: "1").text_at("code") == "unknown_subscriber"
    expect open(root, "d", 5).status() == 401
    expect balance(root, ann) == (20, 0, 80)
  })
}
