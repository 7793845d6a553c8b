import server/scenarios { Reply, TestClient, move_clock, wait }
import server/test_db
import ./helpers {
  Totals, all_charging_rows, ann, april, ask_for_more, balance, hire, history_of_ann,
  in_each_bucket, is_refused, load, logged_in, next_week, open, open_and_end, rows_before_history,
  send_end, send_report, set_up, set_up_large_cap, subscribe, tomorrow, try_crediting,
  try_withdrawing,
}
import ./main { with_first_release, with_server }

with scenarios

fn found(staff: TestClient, query: Str) -> List<Int> {
  page = staff.get("/sessions?{query}")
  List.filled_by(page.int_at("items.size"), at => page.int_at("items.{at}.id"))
}

test "support staff find sessions by subscriber, state and date, newest first" {
  with_server(() => {
    (root, gateway) = set_up()
    subscribe(root, "2", 50)
    for id in [ann, "2"] { load(root, id, 100) }

    open_and_end(gateway, "a", 10, used: 5)
    move_clock(14h + 59m)
    _ = open(gateway, "b", 10)  // This is in the last minute of March 1.
    move_clock(6m)
    wait(3s)
    _ = open(gateway, "c", 10, subscriber: "2")
    _ = open(gateway, "d", 10)

    sue = hire(logged_in("root"), "sue", :support)
    expect found(sue, "") == [4, 3, 2, 1]
    expect found(sue, "subscriber={ann}") == [4, 2, 1] and found(sue, "subscriber=9") == []
    expect found(sue, "state=ended") == [1] and found(sue, "state=timed_out") == [2]
    expect found(sue, "to=2027-03-01") == [2, 1] and found(sue, "from=2027-03-02") == [4, 3]
    expect found(sue, "subscriber={ann}&state=open&from=2027-03-02&to=2027-03-02") == [4]
    expect found(sue, "from=0001-01-01&to=9999-12-31").size == 4
    expect found(sue, "after={sue.get("/sessions?limit=3").text_at("next")}") == [1]

    for bad in ["state=lost", "from=2027-02-30", "subscriber=x", "after=x"] {
      expect sue.get("/sessions?{bad}").status() == 400
    }

    expect gateway.get("/sessions").status() == 401
  })
}

fn is_refused_for(staff: TestClient, query: Str, name: Str) -> Bool {
  reply = staff.get("/sessions?{query}")
  reply.status() == 400 and reply.text_at("field") == name and reply.text_at("error").contains(name)
}

// Sessions 1 and 3 are ann's, and session 2 is another subscriber's. Returns the first admin.
fn set_up_sessions() -> TestClient {
  (root, gateway) = set_up()
  subscribe(root, "2", 50)
  for id in [ann, "2"] { load(root, id, 100) }
  for at, id in [ann, "2", ann] { _ = open(gateway, "{at}", 10, subscriber: id) }
  root
}

test "a misspelled or blank filter is refused by name, and the paging parameters aren't" {
  with_server(() => {
    root = set_up_sessions()
    expect is_refused_for(root, "subscriber_id=3", "subscriber_id")
    expect is_refused_for(root, "subscriber=", "subscriber")
    expect is_refused_for(root, "state=", "state")

    expect root.get("/sessions").int_at("items.size") == 3
    next = root.get("/sessions?subscriber={ann}&limit=1").text_at("next")
    expect found(root, "subscriber={ann}&limit=1&after={next}") == [1]
    expect found(root, "subscriber={ann}&limit=1&after=") == [3]
  })
}

// Each of these matches none of the sessions.
table Unmatched | parameter: Str | value: Str {
  subscriber    | "subscriber"   | "9"
  state         | "state"        | "ended"
  first_day     | "from"         | "2027-03-02"
  last_day      | "to"           | "2027-02-28"
}

test "however a filter is written, it's either applied or refused by name, and never skipped" {
  with_server(() => {
    root = set_up_sessions()
    for filter in Unmatched.all {
      (name, value) = (filter.parameter, filter.value)
      for others in ["", "limit=5&", "after=&"] {
        for spelled in ["{name}", "%{Int(name[0]).hex(2)}{name[1..]}"] {
          expect found(root, "{others}{spelled}={value}") == []
          for blank in ["", "=", "=+", "=%20"] {
            expect is_refused_for(root, "{others}{spelled}{blank}", name)
          }
        }

        expect root.get("/sessions?{others}={value}").status() == 400  // It has no name to give.
        typos: List<Text> = ["{name}_id", "{name}[]", "{name} ", name[1..], name.upper_ascii()]
        for typo in typos {
          for rest in ["={value}", "=", "={value}&{name}={value}"] {
            expect is_refused_for(root, "{others}{typo.percent_encode()}{rest}", typo)
          }
        }
      }
    }
  })
}

test "a session shows what became of each bucket's units" {
  with_server(() => {
    (root, gateway) = set_up()
    load(root, ann, 100)
    load(root, ann, 30, "2027-03-05T00:00:00Z")
    open_and_end(gateway, "a", 50, used: 35)

    shown = root.get("/sessions/1")
    expect shown.text_at("subscriber") == ann and shown.int_at("used") == 35
    expect shown.json_at("reservations.0")
      == `{"bucket_id":1,"granted":20,"extra":0,"reserved":0,"consumed":5,"refunded":15,"credited":0}`
    expect shown.json_at("reservations.1")
      == `{"bucket_id":2,"granted":30,"extra":0,"reserved":0,"consumed":30,"refunded":0,"credited":0}`
    expect root.get("/sessions/2").status() == 404
  })
}

test "a credit gives back what was charged, granted or extra, once, and never the overrun" {
  with_server(() => {
    (root, gateway) = set_up_large_cap()
    load(root, ann, 1_000)
    id = open(gateway, "a", 1).int_at("id")
    _ = send_end(gateway, id, 1_200)
    expect is_refused(try_crediting(root, id, 1_001, "K"), "too_much_credit")

    first = try_crediting(root, id, 900, "K")
    expect first.status() == 201 and balance(root).available == 900
    expect first.body == root.get("/subscribers/{ann}/history").json_at("items.0")
    expect first.int_at("session_id") == id and first.text_at("reason") == "a wrong report"
    expect not first.contains("bucket_id")
    again = try_crediting(root, id, 900, "K")
    expect (again.status(), again.body) == (201, first.body) and balance(root).available == 900

    shown = root.get("/sessions/{id}")
    expect (shown.int_at("used"), shown.int_at("overrun"), shown.int_at("credited"))
      == (1_200, 200, 900)
    expect shown.json_at("reservations.0")
      == `{"bucket_id":1,"granted":1,"extra":999,"reserved":0,"consumed":1000,"refunded":0,"credited":900}`
    expect root.get("/sessions").int_at("items.0.credited") == 900
    expect in_each_bucket(root, "consumed") == [100]

    expect is_refused(try_crediting(root, id, 101, "L"), "too_much_credit")
    expect try_crediting(root, id, 100, "L").status() == 201 and balance(root).available == 1_000
  })
}

test "a credit refills a bucket that was used up and retired, which can be granted again" {
  with_server(() => {
    (root, gateway) = set_up_large_cap()
    load(root, ann, 100, next_week)
    load(root, ann, 100)
    open_and_end(gateway, "a", 150, used: 150)
    load(root, ann, 10, "2027-05-01T00:00:00Z")

    expect try_crediting(root, 1, 70, "K").status() == 201
    expect in_each_bucket(root, "consumed") == [80, 0, 0] and balance(root).available == 130
    expect open(gateway, "b", 30).int_at("granted") == 30
    expect in_each_bucket(root, "reserved") == [20, 10, 0]
  })
}

test "units that are credited from an expired bucket become a new one, which needs an expiry" {
  with_server(() => {
    (root, gateway) = set_up_large_cap()
    load(root, ann, 100, "2027-03-01T09:02:00Z")
    load(root, ann, 100)
    open_and_end(gateway, "a", 150, used: 150)
    move_clock(3m)

    before = all_charging_rows()
    expect is_refused(try_crediting(root, 1, 80, "K"), "expiry_needed")
      and balance(root).available == 50
    expect all_charging_rows() == before

    made = try_crediting(root, 1, 80, "K", next_week).int_at("bucket_id")
    expect in_each_bucket(root, "consumed") == [100, 0, 0]
    listed = root.get("/subscribers/{ann}/buckets")
    expect (listed.int_at("items.2.id"), listed.int_at("items.2.size")) == (made, 30)
    expect listed.text_at("items.2.expires_at") == "2027-03-08T00:00:00.000Z"
    expect balance(root) == Totals { purchased: 130, available: 130 }
    expect [0, 1].map(at => root.get("/sessions/1").int_at("reservations.{at}.credited"))
      == [30, 50]
    expect history_of_ann(root)
      == ["credit of 80 by root", "purchase of 100 by root", "purchase of 100 by root"]
    expect test_db.rows("select id from bucket where is_retired") == [[some("1")]]
  })
}

test "a credit lasts until its expiry, though the bucket that was charged is about to expire" {
  with_server(() => {
    (root, gateway) = set_up_large_cap()
    load(root, ann, 100, "2027-03-01T09:01:00Z")
    open_and_end(gateway, "a", 100, used: 100)

    expect try_crediting(root, 1, 100, "K", next_week).int_at("bucket_id") == 2
    expect root.get("/subscribers/{ann}/buckets").text_at("items.1.expires_at")
      == "2027-03-08T00:00:00.000Z"
    expect balance(root) == Totals { purchased: 200, consumed: 100, available: 100 }

    move_clock(1m)
    expect balance(root) == Totals { purchased: 100, available: 100 }
    expect is_refused(try_crediting(root, 1, 1, "L", next_week), "too_much_credit")
  })
}

test "a credit goes back only to buckets that last until its expiry, if it has one" {
  with_server(() => {
    (root, gateway) = set_up_large_cap()
    load(root, ann, 100, tomorrow)
    load(root, ann, 100)
    open_and_end(gateway, "a", 150, used: 150)

    expect try_crediting(root, 1, 80, "K", next_week).int_at("bucket_id") == 3
    expect in_each_bucket(root, "size") == [100, 100, 30]
    expect in_each_bucket(root, "consumed") == [100, 0, 0]
    expect balance(root) == Totals { purchased: 230, consumed: 100, available: 130 }

    for entry in [try_crediting(root, 1, 20, "L"), try_crediting(root, 1, 10, "M", tomorrow)] {
      expect entry.status() == 201 and not entry.contains("bucket_id")
    }

    expect in_each_bucket(root, "consumed") == [70, 0, 0] and balance(root).available == 160
  })
}

test "a credit's new bucket outlasts the withdrawal of the one that was charged" {
  with_server(() => {
    (root, gateway) = set_up_large_cap()
    load(root, ann, 100, tomorrow)
    open_and_end(gateway, "a", 60, used: 60)
    expect try_crediting(root, 1, 40, "K", next_week).int_at("bucket_id") == 2
    expect balance(root) == Totals { purchased: 140, consumed: 60, available: 80 }

    expect try_withdrawing(root, 1, "w").int_at("units") == 40
    expect balance(root) == Totals { purchased: 40, available: 40 }
    expect is_refused(try_crediting(root, 1, 1, "L"), "too_much_credit")
    expect open(gateway, "b", 500).int_at("granted") == 40
  })
}

test "a credit leaves an open session as it was, and no later report charges that usage again" {
  with_server(() => {
    (root, gateway) = set_up_large_cap()
    load(root, ann, 100)
    id = open(gateway, "a", 60).int_at("id")
    _ = send_report(gateway, id, 40)
    move_clock(1m)

    before = test_db.rows("select * from data_session")
    expect try_crediting(root, id, 40, "K").status() == 201
    expect balance(root) == Totals { purchased: 100, reserved: 20, available: 80 }
    expect test_db.rows("select * from data_session") == before  // This has its timeout.
    reported = send_report(gateway, id, 40)
    expect reported.int_at("used") == 40 and not reported.contains("credited")
    expect balance(root).available == 80
    expect send_end(gateway, id, 50).status() == 200 and balance(root).available == 90
  })
}

test "charges to a withdrawn bucket can't be credited" {
  with_server(() => {
    (root, gateway) = set_up_large_cap()
    load(root, ann, 100, next_week)
    load(root, ann, 1_000)
    id = open(gateway, "a", 150).int_at("id")
    expect try_withdrawing(root, 2, "w").int_at("units") == 950
    expect is_refused(ask_for_more(gateway, id, "b", 1), "report_due")
    expect send_report(gateway, id, 70).int_at("reserved") == 80

    expect is_refused(try_crediting(root, id, 21, "K", april), "too_much_credit")
    expect try_crediting(root, id, 20, "K").status() == 201 and balance(root).available == 20
    expect is_refused(try_withdrawing(root, 2, "again"), "bucket_closed")
    expect history_of_ann(root) == [
      "credit of 20 by root",
      "withdrawal of 950 by root",
      "purchase of 1000 by root",
      "purchase of 100 by root",
    ]
  })
}

test "a credit needs billing staff, a session, a key, units, a reason and no past expiry" {
  with_server(() => {
    (root, gateway) = set_up()
    load(root, ann, 100)
    open_and_end(gateway, "a", 50, used: 100)

    before = all_charging_rows()
    expect try_crediting(hire(root, "sue", :support), 1, 5, "K").status() == 403
    expect try_crediting(gateway, 1, 5, "K").status() == 401
    expect try_crediting(root, 2, 5, "K").status() == 404
    expect try_crediting(root, 1, 5, "").text_at("code") == "key_required"
    for units in [0, -1] { expect try_crediting(root, 1, units, "K").status() == 400 }
    bad: List<Text> = ["", "   ", "x".repeat(501)]
    for reason in bad {
      expect try_crediting(root, 1, 5, "K", reason: reason).status() == 400
    }

    for units in [5, 101] {
      late = try_crediting(root, 1, units, "K", "2027-03-01T08:00:00Z")
      expect late.status() == 400 and late.text_at("code") == "past_expiry"
    }

    expect all_charging_rows() == before
  })
}

test "a session from before there were credits has none, and can be given one" {
  with_first_release(rows_before_history, () => {
    root = logged_in("root")
    expect root.get("/sessions/1").int_at("credited") == 0
    expect try_crediting(root, 1, 100, "K").status() == 201 and balance(root).available == 110
  })
}
