import server/scenarios { Reply, TestClient, anonymous, move_clock, wait }
import server/test_db
import server/two_worlds
import ./helpers {
  Totals, all_charging_rows, ann, ask_for_more, balance, bucket_row, connect_gateway,
  in_each_bucket, is_refused, load, open, send_end, send_report, set_up, set_up_large_cap,
  subscribe,
}
import ./main { with_server }

with scenarios

test "a session is granted the least of its request, the cap and the balance, soonest first" {
  with_server(() => {
    (root, gateway) = set_up()
    load(root, ann, 70)
    load(root, ann, 30, "2027-03-05T00:00:00Z")

    first = open(gateway, "a", 20)
    expect first.status() == 201 and first.int_at("granted") == 20
    expect first.is_time_near("report_by", 5m)
    expect open(gateway, "b", 80).int_at("granted") == 50
    expect in_each_bucket(root, "reserved") == [40, 30]
    expect open(gateway, "c", 80).int_at("granted") == 30

    refused = open(gateway, "d", 1)
    expect refused.status() == 402 and refused.text_at("code") == "no_balance"
    expect balance(root) == Totals { purchased: 100, reserved: 100 }
    expect test_db.rows("select id from data_session").size == 3
  })
}

test "a repeated opening gets the same session, and a bad one gets none" {
  with_server(() => {
    (root, gateway) = set_up()
    load(root, ann, 100)
    expect open(gateway, "a", 20).body == open(gateway, "a", 20).body
    expect open(gateway, "b", 0).status() == 400
    expect open(gateway, "c", 5, subscriber: "1").text_at("code") == "unknown_subscriber"
    expect open(root, "d", 5).status() == 401
    expect balance(root) == Totals { purchased: 100, reserved: 20, available: 80 }
  })
}

test "a session reports, asks for more and ends, and its unused units go back to their buckets" {
  with_server(() => {
    (root, gateway) = set_up()
    load(root, ann, 100)
    load(root, ann, 30, "2027-03-05T00:00:00Z")
    id = open(gateway, "a", 40).int_at("id")

    for _ in 0..2 { expect send_report(gateway, id, 15).int_at("reserved") == 25 }
    expect send_report(gateway, id, 14).text_at("code") == "usage_went_back"
    expect send_report(gateway, id, -1).status() == 400
    for _ in 0..2 {
      more = ask_for_more(gateway, id, "b", 99)
      expect more.int_at("granted") == 50 and more.int_at("reserved") == 75
    }

    expect in_each_bucket(root, "reserved") == [60, 15]
    expect send_end(gateway, id, 20).text_at("state") == "ended"
    expect in_each_bucket(root, "reserved") == [0, 0]
    expect in_each_bucket(root, "consumed") == [0, 20]
  })
}

test "a closed session refuses reports and slices, and nothing changes" {
  with_server(() => {
    (root, gateway) = set_up()
    load(root, ann, 100)
    id = open(gateway, "a", 40).int_at("id")
    _ = send_end(gateway, id, 10)

    before = all_charging_rows()
    late = [
      send_report(gateway, id, 20),
      send_end(gateway, id, 20),
      ask_for_more(gateway, id, "b", 5),
    ]
    expect late.all(reply => is_refused(reply, "session_closed"))
    expect all_charging_rows() == before
  })
}

test "a gateway can't reach another's session" {
  with_server(() => {
    (root, gateway) = set_up()
    load(root, ann, 100)
    id = open(gateway, "a", 40).int_at("id")
    other = connect_gateway(root, "pgw-2")

    before = all_charging_rows()
    tries = [send_report(other, id, 20), send_end(other, id, 20), ask_for_more(other, id, "b", 5)]
    expect tries.all(reply => reply.status() == 404)
    expect all_charging_rows() == before
    expect open(other, "a", 40).int_at("id") != id  // Nor do they share idempotency keys.
  })
}

test "usage beyond a grant takes the balance, and nothing from another session" {
  with_server(() => {
    (root, gateway) = set_up()
    load(root, ann, 100)
    id = open(gateway, "a", 40).int_at("id")
    _ = open(gateway, "b", 50)
    expect send_end(gateway, id, quota.max_units).int_at("overrun") == quota.max_units - 50
    expect balance(root) == Totals { purchased: 100, reserved: 50, consumed: 50 }
  })
}

test "usage beyond a grant is charged to the balance, whatever the cap" {
  with_server(() => {
    (root, gateway) = set_up_large_cap()
    load(root, ann, 1_000)
    id = open(gateway, "a", 1).int_at("id")
    expect send_end(gateway, id, 900).int_at("overrun") == 0
    expect balance(root) == Totals { purchased: 1_000, consumed: 900, available: 100 }
    expect bucket_row(root, id, 0) == [1, 899, 900, 0]
  })
}

test "overrun is what the balance couldn't cover, and a top-up pays only for later usage" {
  with_server(() => {
    (root, gateway) = set_up_large_cap()
    load(root, ann, 100)
    id = open(gateway, "x", 20).int_at("id")
    other = open(gateway, "y", 50).int_at("id")
    expect send_report(gateway, id, 70).int_at("overrun") == 20
    expect balance(root) == Totals { purchased: 100, reserved: 50, consumed: 50 }
    expect root.get("/sessions/{other}").int_at("reservations.0.reserved") == 50

    load(root, ann, 100, "2027-05-01T00:00:00Z")
    expect send_report(gateway, id, 70).int_at("overrun") == 20
    expect balance(root) == Totals { purchased: 200, reserved: 50, consumed: 50, available: 100 }
    expect send_report(gateway, id, 75).int_at("overrun") == 20
    expect balance(root) == Totals { purchased: 200, reserved: 50, consumed: 55, available: 95 }
    expect bucket_row(root, id, 1) == [0, 5, 5, 0]
  })
}

test "usage beyond a grant skips an expired bucket, and takes the others soonest first" {
  with_server(() => {
    (root, gateway) = set_up_large_cap()
    load(root, ann, 100, "2027-03-01T09:02:00Z")
    load(root, ann, 30, "2027-03-05T00:00:00Z")
    load(root, ann, 100)
    id = open(gateway, "a", 60).int_at("id")
    move_clock(3m)
    expect send_report(gateway, id, 100).int_at("overrun") == 0
    expect List.filled_by(3, at => bucket_row(root, id, at))
      == [[60, 0, 60, 0], [0, 30, 30, 0], [0, 10, 10, 0]]
    expect balance(root) == Totals { purchased: 130, consumed: 40, available: 90 }
  })
}

test "a bucket that expires in a session pays for one more report, and can then be retired" {
  with_server(() => {
    (root, gateway) = set_up()
    load(root, ann, 30, "2027-03-01T09:02:00Z")
    load(root, ann, 100)
    opened = open(gateway, "a", 50)
    id = opened.int_at("id")
    expect opened.text_at("report_by") == "2027-03-01T09:02:00.000Z"

    move_clock(3m)
    load(root, ann, 1)  // The expired bucket is still held, so this doesn't retire it.
    expect balance(root) == Totals { purchased: 101, reserved: 20, available: 81 }
    expect send_report(gateway, id, 10).int_at("reserved") == 20

    load(root, ann, 2)
    expect test_db.rows("select size from bucket where is_retired") == [[some("30")]]
    expect send_end(gateway, id, 15).int_at("overrun") == 0
    expect in_each_bucket(root, "consumed") == [10, 5, 0, 0]
  })
}

test "a session that holds expired units gets no slice until it reports" {
  with_server(() => {
    (root, gateway) = set_up_large_cap()
    load(root, ann, 100, "2027-03-01T09:02:00Z")
    load(root, ann, 100)
    id = open(gateway, "a", 100).int_at("id")
    move_clock(3m)

    before = all_charging_rows()  // These have the time at which it times out.
    expect is_refused(ask_for_more(gateway, id, "b", 100), "report_due")
    expect all_charging_rows() == before
    expect balance(root) == Totals { purchased: 100, available: 100 }

    expect send_report(gateway, id, 30).status() == 200
    expect bucket_row(root, id, 0) == [100, 0, 30, 70]
    more = ask_for_more(gateway, id, "b", 100)
    expect more.int_at("granted") == 100 and more.int_at("reserved") == 100
  })
}

test "a session can end after the clock is set back past an expiry" {
  with_server(() => {
    (root, gateway) = set_up()
    subscribe(root, ann, quota.max_units)
    load(root, ann, quota.max_units, "2027-03-01T09:02:00Z")
    load(root, ann, 100)
    id = open(gateway, "a", quota.max_units).int_at("id")
    move_clock(2m)
    expect send_report(gateway, id, 10).int_at("reserved") == 0

    move_clock(-5s)
    expect ask_for_more(gateway, id, "b", quota.max_units).int_at("granted") == quota.max_units
    expect send_end(gateway, id, 10).text_at("state") == "ended"
    expect in_each_bucket(root, "reserved") == [0, 0]
    expect root.get("/sessions/{id}").int_at("reservations.0.refunded")
      == 2 * (quota.max_units - 10)
  })
}

test "a new cap or plan applies to an open session's next slice, and takes back nothing" {
  with_server(() => {
    (root, gateway) = set_up()
    load(root, ann, 500)
    id = open(gateway, "a", 99).int_at("id")

    subscribe(root, ann, 20)
    lowered = ask_for_more(gateway, id, "b", 99)
    expect lowered.int_at("granted") == 20 and lowered.int_at("reserved") == 70

    expect root.put("/plans/gold", `{"slice_cap":80}`).status() == 204
    expect root.put("/subscribers/{ann}", `{"plan":"gold"}`).status() == 204
    expect ask_for_more(gateway, id, "c", 99).int_at("granted") == 80
  })
}

test "for a day after a session closes, a repeated report or end gets its first reply, but no grant" {
  with_server(() => {
    (root, gateway) = set_up()
    load(root, ann, 100)
    is_ended = each(true, false)
    first = run_session(gateway, is_ended)
    expect first.map(reply => reply.status()) == [201, 200, 200, 200][..first.size]
    move_clock(23h + 59m)
    wait(3s)
    expect test_db.rows("select state from data_session")
      == [[some(if is_ended { "ended" } else { "timed_out" })]]

    before = all_charging_rows()
    again = run_session(gateway, is_ended)
    expect again[..2].all(reply => is_refused(reply, "session_closed"))
    expect again[2..].map(reply => (reply.status(), copy reply.body))
      == first[2..].map(reply => (200, copy reply.body))
    expect open(gateway, "open", 41).text_at("code") == "key_reused"
    expect all_charging_rows() == before
  })
}

// Makes each call under a key of its own, and returns the replies.
fn run_session(gateway: TestClient, is_ended: Bool) -> List<Reply> {
  var replies: List<Reply> = [
    open(gateway, "open", 40),
    ask_for_more(gateway, 1, "more", 5),
    send_report(gateway.with_header("idempotency-key", "report"), 1, 10),
  ]

  if is_ended {
    replies.push(send_end(gateway.with_header("idempotency-key", "end"), 1, 20))
  }

  replies
}

test "an opening or a slice is refused without an idempotency key" {
  with_server(() => {
    (root, gateway) = set_up()
    load(root, ann, 100)
    id = open(gateway, "a", 10).int_at("id")
    for client in [copy gateway, gateway.with_header("idempotency-key", "")] {
      tries = [
        client.post("/sessions", `{"subscriber":"447700900001","requested":5}`),
        client.post("/sessions/{id}/slices", `{"requested":5}`),
      ]
      expect tries.all(reply => reply.status() == 400 and reply.text_at("code") == "key_required")
    }

    expect balance(root) == Totals { purchased: 100, reserved: 10, available: 90 }
  })
}

// Both uses leave the subscriber's unreserved balance, which any gateway can learn, the same.
test "a gateway can't tell what another's session has used, or whether it's open" {
  set_time_limit(5m)
  two_worlds.run(with_server, worlds => {
    (root, gateway) = set_up()
    other = connect_gateway(root, "pgw-2")
    load(root, ann, 100)
    id = open(gateway, "a", 40).int_at("id")
    _ = worlds.secretly_either(
      owner: root,
      outsiders: [other, anonymous()],
      () => send_report(gateway, id, 10),
      () => send_end(gateway, id, 40),
    )

    for used in [5, 20, 50] {
      _ = (send_report(other, id, used), send_end(other, id, used))
    }

    _ = ask_for_more(other, id, "b", 5)
    _ = open(other, "a", 99)
  })
}
