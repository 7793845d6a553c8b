import server/scenarios { Reply, TestClient, as_user, move_clock }
import ./helpers {
  Totals, ann, ask_for_more, balance, connect_gateway, hire, holder_of, is_refused, load, logged_in,
  open, password_of, send_end, send_report, set_up, set_up_large_cap, try_issuing, with_key_issued,
}
import ./main { with_server }

with scenarios

fn is_live(gateway: TestClient) -> Bool {
  status = gateway.get("/gateways/me").status()
  expect status is 200 | 401
  status == 200
}

test "a key isn't staff, and staff aren't a gateway" {
  with_server(() => {
    root = logged_in("root")
    gateway = connect_gateway(root, "pgw-1")
    expect gateway.get("/gateways/me").int_at("id") == 1
    expect gateway.get("/plans").status() == 401 and not is_live(root)
  })
}

test "only an admin who gives their password issues a key, for a gateway that exists" {
  with_server(() => {
    root = logged_in("root")
    bill = hire(root, "bill", :billing)
    expect is_live(connect_gateway(root, "pgw-1"))
    expect root.post("/gateways", `{"name":"pgw-1"}`).text_at("code") == "name_taken"
    expect bill.post("/gateways", `{"name":"pgw-2"}`).status() == 403
    expect bill.get("/gateways").int_at("items.size") == 1

    expect try_issuing(bill, 1, password_of("bill")).status() == 403
    expect try_issuing(root, 1, "a guess at the password").status() == 403
    expect try_issuing(root, 9, password_of("root")).status() == 404
    expect root.get("/gateways/1/keys").int_at("size") == 1
  })
}

test "a revoked key stops at once, and a replaced one after an hour" {
  with_server(() => {
    root = logged_in("root")
    first = connect_gateway(root, "pgw-1")
    first_id = root.get("/gateways/1/keys").text_at("0.id")
    issued = try_issuing(root, 1, password_of("root"), replaces: first_id)
    second = holder_of("pgw-1", issued)
    expect is_live(first) and is_live(second)
    move_clock(59m)
    expect is_live(first)
    move_clock(2m)
    expect not is_live(first) and is_live(second)

    expect root.delete("/gateways/2/keys/{issued.text_at("id")}").status() == 404
    expect root.delete("/gateways/1/keys/{issued.text_at("id")}").status() == 204
    expect not is_live(second)
  })
}

test "a revocation that's repeated under its idempotency key gets its first reply" {
  with_server(() => {
    (root, _) = set_up()
    path = "/gateways/1/keys/{root.get("/gateways/1/keys").text_at("0.id")}"
    for _ in 0..2 {
      expect root.with_header("idempotency-key", "a").delete(path).status() == 204
    }

    expect root.with_header("idempotency-key", "b").delete(path).status() == 404
  })
}

test "a replaced key shares its idempotency keys with the new one" {
  with_server(() => {
    (root, first) = set_up()
    load(root, ann, 100)
    opened = open(first, "a", 40)
    first_id = root.get("/gateways/1/keys").text_at("0.id")
    second = holder_of("pgw-1", try_issuing(root, 1, password_of("root"), replaces: first_id))
    expect open(second, "a", 40).body == opened.body

    more = ask_for_more(second, opened.int_at("id"), "b", 5)
    expect ask_for_more(first, opened.int_at("id"), "b", 5).body == more.body
    expect balance(root) == Totals { purchased: 100, reserved: 45, available: 55 }

    move_clock(61m)
    expect not is_live(first) and open(second, "a", 40).body == opened.body
  })
}

test "keys that were issued separately share their idempotency keys, and gateways don't" {
  with_server(() => {
    (root, first) = set_up_large_cap()
    load(root, ann, 1_000)
    id = open(first, "K", 100).int_at("id")
    expect open(with_key_issued(root, :separately), "K", 100).int_at("id") == id
    expect balance(root) == Totals { purchased: 1_000, reserved: 100, available: 900 }

    expect open(connect_gateway(root, "pgw-2"), "K", 100).int_at("id") != id
    expect balance(root) == Totals { purchased: 1_000, reserved: 200, available: 800 }
  })
}

test "a revoked key's sessions go on under the gateway's other key" {
  with_server(() => {
    (root, first) = set_up()
    load(root, ann, 100)
    id = open(first, "a", 40).int_at("id")
    first_id = root.get("/gateways/1/keys").text_at("0.id")
    second = holder_of("pgw-1", try_issuing(root, 1, password_of("root")))
    expect root.delete("/gateways/1/keys/{first_id}").status() == 204

    tries = [
      open(first, "a", 40),
      ask_for_more(first, id, "b", 5),
      send_report(first, id, 9),
      send_end(first, id, 9),
    ]
    expect tries.all(reply => reply.status() == 401)
    expect balance(root) == Totals { purchased: 100, reserved: 40, available: 60 }

    expect send_report(second, id, 10).int_at("reserved") == 30
    expect ask_for_more(second, id, "c", 5).int_at("reserved") == 35
    expect send_end(second, id, 20).text_at("state") == "ended"
    expect balance(root) == Totals { purchased: 100, consumed: 20, available: 80 }

    expect is_refused(open(second, "a", 40), "session_closed")
  })
}

test "a key outlasts the account of the admin who issued it" {
  with_server(() => {
    (root, _) = set_up()
    load(root, ann, 100)
    gateway = holder_of("pgw-1", try_issuing(hire(root, "ada", :admin), 1, password_of("ada")))
    expect root.post("/staff/{root.get("/staff").text_at("1.id")}/disable", "").status() == 204
    expect open(gateway, "a", 40).status() == 201
  })
}
