import server/scenarios { becomes_true, kill, move_clock, start, wait }
import server/test_db
import ./helpers {
  Totals, all_charging_rows, ann, ask_for_more, balance, connect_gateway, in_each_bucket, load,
  open, send_end, send_report, set_up,
}
import ./main { with_server }

with scenarios

test "a silent session is refunded to its own buckets, and a late report is refused" {
  with_server(() => {
    (root, gateway) = set_up()
    load(root, ann, 100)
    load(root, ann, 30, "2027-03-05T00:00:00Z")
    id = open(gateway, "a", 50).int_at("id")
    _ = send_report(gateway, id, 10)

    move_clock(290s)
    wait(5s)
    expect in_each_bucket(root, "reserved") == [20, 20]
    expect becomes_true(10s, () => in_each_bucket(root, "reserved") == [0, 0])
    expect in_each_bucket(root, "consumed") == [0, 10]
    expect test_db.rows("select state from data_session") == [[some("timed_out")]]

    before = all_charging_rows()
    expect send_report(gateway, id, 30).text_at("code") == "session_closed"
    expect all_charging_rows() == before
  })
}

test "each report or slice puts the timeout off" {
  with_server(() => {
    (root, gateway) = set_up()
    load(root, ann, 100)
    id = open(gateway, "a", 10).int_at("id")
    for turn in 0..3 {
      move_clock(4m)
      wait(3s)
      reply = if turn == 1 {
        ask_for_more(gateway, id, "b", 5)
      } else {
        send_report(gateway, id, 0)
      }

      expect reply.status() == 200
    }
  })
}

test "the timeout is a setting, and one that passes while the server is down still happens" {
  with_server(() => {
    (root, gateway) = set_up()
    load(root, ann, 100)
    kill()
    start(["SESSION_TIMEOUT_SECONDS=20"])
    expect open(gateway, "a", 50).is_time_near("report_by", 20s)

    kill()
    wait(30s)
    start([])
    expect becomes_true(5s, () => balance(root) == Totals { purchased: 100, available: 100 })
  })
}

test "a refused report or slice doesn't put the timeout off, and nor does a repeat under its key" {
  with_server(() => {
    (root, gateway) = set_up()
    other = connect_gateway(root, "pgw-2")
    load(root, ann, 40)
    id = open(gateway, "a", 40).int_at("id")
    _ = send_report(gateway.with_header("idempotency-key", "b"), id, 10)

    move_clock(4m)
    before = all_charging_rows()
    expect send_report(gateway, id, 9).text_at("code") == "usage_went_back"
    expect send_end(gateway, id, 9).text_at("code") == "usage_went_back"
    expect ask_for_more(gateway, id, "c", 5).text_at("code") == "no_balance"
    expect send_report(other, id, 20).status() == 404
    expect send_report(gateway.with_header("idempotency-key", "b"), id, 10).status() == 200
    expect all_charging_rows() == before

    move_clock(1m)
    wait(3s)
    expect root.get("/sessions/{id}").text_at("state") == "timed_out"
    expect balance(root) == Totals { purchased: 40, consumed: 10, available: 30 }
  })
}
