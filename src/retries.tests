// A caller who loses a reply sends the same request again, under the same idempotency key.
import tasks
import server/scenarios { TestClient, move_clock, served_routes, wait }
import server/test_db
import ./helpers {
  Issue, Totals, all_charging_rows, ann, ask_for_more, balance, connect_gateway, hire,
  history_of_ann, in_each_bucket, is_refused, load, open, open_and_end, password_of, send_end,
  send_report, set_up, set_up_large_cap, try_crediting, try_withdrawing, with_key_issued,
}
import ./main { with_server }

with scenarios

// What a repeat gets. A request with a password has no stored reply, and one that ends the caller's
// login leaves them no way to ask for it.
type Repeat = first_reply | already_done | logged_out

data Write { path: Text, body: Text = "", repeat: Repeat = :first_reply }

// A request that succeeds. Every write is listed, so a new one fails the test until it's added.
fn write_for(route: Str, root: TestClient) -> Write {
  password = json.quote(password_of("root"))
  match route {
    "POST /sessions" => Write {
      path: "/sessions",
      body: `{"subscriber":"447700900001","requested":5}`,
    }
    "POST /sessions/:id/slices" => Write { path: "/sessions/1/slices", body: `{"requested":5}` }
    "POST /sessions/:id/reports" => Write { path: "/sessions/1/reports", body: `{"used":5}` }
    "POST /sessions/:id/end" => Write { path: "/sessions/1/end", body: `{"used":5}` }
    "POST /sessions/:id/credits" => Write {
      path: "/sessions/1/credits",
      body: `{"units":1,"reason":"a mistake"}`,
    }
    "PUT /plans/:name" => Write { path: "/plans/gold", body: `{"slice_cap":5}` }
    "PUT /subscribers/:id" => Write { path: "/subscribers/2", body: `{"plan":"plan-447700900001"}` }
    "POST /subscribers/:id/buckets" => Write {
      path: "/subscribers/{ann}/buckets",
      body: `{"size":5,"expires_at":"2028-01-01T00:00:00Z"}`,
    }
    "POST /subscribers/:id/buckets/:bucket_id/withdrawal" => Write {
      path: "/subscribers/{ann}/buckets/1/withdrawal",
      body: `{"reason":"a mistake"}`,
    }
    "POST /subscribers/:id/buckets/:bucket_id/correction" => Write {
      path: "/subscribers/{ann}/buckets/1/correction",
      body: `{"size":50,"reason":"a typo"}`,
    }
    "POST /gateways" => Write { path: "/gateways", body: `{"name":"pgw-2"}` }
    "POST /gateways/:id/keys" => Write {
      path: "/gateways/1/keys",
      body: "\{\"label\":\"spare\",\"password\":{password}}",
      repeat: :already_done,
    }
    "DELETE /gateways/:id/keys/:key_id" => Write {
      path: "/gateways/1/keys/{root.get("/gateways/1/keys").text_at("0.id")}",
    }
    "POST /staff" => Write {
      path: "/staff",
      body: `{"name":"bill","password":"quite new","role":"billing"}`,
      repeat: :already_done,
    }
    "POST /staff/:id/disable" => Write {
      path: "/staff/{root.get("/staff").text_at("1.id")}/disable",
    }
    "POST /password" => Write {
      path: "/password",
      body: "\{\"old_password\":{password},\"new_password\":\"quite new\"}",
      repeat: :logged_out,
    }
    "POST /logout" => Write { path: "/logout", repeat: :logged_out }
    else => panic("no request is listed for {route}")
  }
}

fn is_for_gateways(pattern: Str) -> Bool {
  pattern.starts_with("/sessions") and pattern != "/sessions/:id/credits"
}

fn all_rows() -> List<List<Text?>> {
  all_charging_rows()
    + test_db.rows("select * from plan order by name")
    + test_db.rows("select * from subscriber order by id")
    + test_db.rows("select * from gateway order by id")
    + test_db.rows("select id, until from st_key order by id")
    + test_db.rows("select * from st_member order by id")
}

test "a signed-in caller's write that's repeated is done once, and isn't reported as failed" {
  with_server(() => {
    (root, gateway) = set_up()
    _ = hire(root, "sue", :support)
    load(root, ann, 100)
    _ = send_report(gateway, open(gateway, "a", 40).int_at("id"), 3)

    writes = served_routes().filter(((method, pattern)) => method != "GET" and pattern != "/login")
    expect writes.size >= 17
    (method, pattern) = writes[each(0..writes.size)]
    write = write_for("{method} {pattern}", root)
    caller = if is_for_gateways(pattern) { gateway } else { root }
    client = caller.with_header("idempotency-key", "lost")

    untouched = all_rows()
    first = client.call(method, write.path, write.body)
    expect first.status() is 200..=204
    done = all_rows()
    expect done != untouched or pattern == "/logout"

    again = client.call(method, write.path, write.body)
    expect all_rows() == done
    match write.repeat {
      :first_reply => {
        expect (pattern, again.status(), again.body) == (pattern, first.status(), first.body)
      }
      :already_done => expect again.status() == 409 and again.text_at("code") == "already_done"
      :logged_out => expect again.status() == 401
    }
  })
}

test "a gateway's write is done once whichever of its keys repeats it, and apart from another's" {
  with_server(() => {
    (root, gateway) = set_up()
    load(root, ann, 100)
    _ = open(gateway, "a", 40)

    writes =
      served_routes().filter(((method, pattern)) => method != "GET" and is_for_gateways(pattern))
    expect writes.size >= 4
    (method, pattern) = writes[each(0..writes.size)]
    write = write_for("{method} {pattern}", root)
    first = gateway.with_header("idempotency-key", "lost").call(method, write.path, write.body)
    expect first.status() is 200 | 201

    same = with_key_issued(root, each(Issue.all)).with_header("idempotency-key", "lost")
    done = all_charging_rows()
    again = same.call(method, write.path, write.body)
    expect (again.status(), again.body) == (first.status(), first.body)
    expect again.header("x-already-done") == "1"
    expect is_refused(same.call(method, write.path, write.body.replace("5}", "6}")), "key_reused")
    expect all_charging_rows() == done

    other = connect_gateway(root, "pgw-2").with_header("idempotency-key", "lost")
    apart = other.call(method, write.path, write.body)
    if pattern == "/sessions" {
      expect apart.status() == 201 and apart.int_at("id") != first.int_at("id")
    } else {
      expect apart.status() == 404
    }
  })
}

test "an opening that races its repeat under the gateway's other key reserves once" {
  set_time_limit(5m)
  with_server(() => {
    (root, first) = set_up()
    keys = [first, with_key_issued(root, :separately)]
    load(root, ann, 100)
    simulate(only: [], () => {
      replies = tasks.map_index(2, i => open(keys[i], "a", 30))
      expect replies.all(reply => reply.status() == 201) and replies[0].body == replies[1].body
    })

    expect balance(root) == Totals { purchased: 100, reserved: 30, available: 70 }
  })
}

test "an opening that's repeated after its timeout isn't granted units that another session holds" {
  with_server(() => {
    (root, gateway) = set_up_large_cap()
    load(root, ann, 50)
    expect open(gateway, "K", 50).int_at("granted") == 50
    move_clock(5m)
    wait(3s)
    expect open(gateway, "second", 50).int_at("granted") == 50

    before = all_rows()
    expect is_refused(open(gateway, "K", 50), "session_closed")
    expect all_rows() == before
    expect root.get("/sessions").int_at("items.size") == 2
    expect balance(root) == Totals { purchased: 50, reserved: 50 }
  })
}

test "a repeated slice gets its first reply until the session ends, and a repeated end after that" {
  with_server(() => {
    (root, gateway) = set_up_large_cap()
    load(root, ann, 100)
    id = open(gateway, "K", 10).int_at("id")
    for _ in 0..2 {
      more = ask_for_more(gateway, id, "S", 20)
      expect more.int_at("granted") == 20 and more.int_at("reserved") == 30
    }

    ending = gateway.with_header("idempotency-key", "E")
    ended = send_end(ending, id, 5)
    expect is_refused(ask_for_more(gateway, id, "S", 20), "session_closed")
    again = send_end(ending, id, 5)
    expect (again.status(), again.body) == (200, ended.body)
    expect balance(root) == Totals { purchased: 100, consumed: 5, available: 95 }
  })
}

test "two staff who send one credit under one key each make their own, and get their own reply" {
  with_server(() => {
    (root, gateway) = set_up_large_cap()
    staff = [hire(root, "bill", :billing), hire(root, "bea", :billing)]
    load(root, ann, 1_000)
    open_and_end(gateway, "a", 300, used: 300)

    first = staff.map(person => try_crediting(person, 1, 100, "K"))
    expect first.all(reply => reply.status() == 201)
    expect first.map(reply => reply.text_at("by")) == ["bill", "bea"]
    for at, person in staff {
      again = try_crediting(person, 1, 100, "K")
      expect (again.status(), again.body) == (201, first[at].body)
    }

    expect history_of_ann(root)
      == ["credit of 100 by bea", "credit of 100 by bill", "purchase of 1000 by root"]
    expect balance(root).available == 900
  })
}

test "a refused opening isn't kept, and an accepted one is, even once its units are withdrawn" {
  with_server(() => {
    (root, gateway) = set_up_large_cap()
    refused = open(gateway, "O", 500)
    expect refused.status() == 402 and refused.text_at("code") == "no_balance"
    load(root, ann, 1_000)
    first = open(gateway, "O", 500)
    expect first.int_at("granted") == 500

    id = first.int_at("id")
    expect try_withdrawing(root, 1, "w").int_at("units") == 500
    expect send_report(gateway, id, 0).int_at("reserved") == 0
    again = open(gateway, "O", 500)
    expect (again.status(), again.body) == (201, first.body)
    expect in_each_bucket(root, "reserved") == [0]

    expect send_end(gateway, id, 30).int_at("overrun") == 30
    expect is_refused(open(gateway, "O", 500), "session_closed")
  })
}

test "reports with an empty idempotency key aren't taken for repeats" {
  with_server(() => {
    (root, gateway) = set_up()
    load(root, ann, 100)
    id = open(gateway, "a", 40).int_at("id")
    for used in [5, 6] {
      expect send_report(gateway.with_header("idempotency-key", ""), id, used).int_at("used")
        == used
    }
  })
}
