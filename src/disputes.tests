import server/scenarios { Reply, TestClient, move_clock, wait }
import ./helpers { ann, hire, load, logged_in, open, open_and_end, set_up, subscribe }
import ./main { with_server }

with scenarios

fn found(staff: TestClient, query: Str) -> List<Int> {
  page = staff.get("/sessions?{query}")
  List.filled_by(page.int_at("items.size"), at => page.int_at("items.{at}.id"))
}

test "support staff find sessions by subscriber, state and date, newest first" {
  with_server(() => {
    (root, gateway) = set_up()
    subscribe(root, "2", 50)
    for id in [ann, "2"] { load(root, id, 100) }

    open_and_end(gateway, "a", 10, used: 5)
    move_clock(14h + 59m)
    _ = open(gateway, "b", 10)  // This is in the last minute of March 1.
    move_clock(6m)
    wait(3s)
    _ = open(gateway, "c", 10, subscriber: "2")
    _ = open(gateway, "d", 10)

    sue = hire(logged_in("root"), "sue", :support)
    expect found(sue, "") == [4, 3, 2, 1]
    expect found(sue, "subscriber={ann}") == [4, 2, 1] and found(sue, "subscriber=9") == []
    expect found(sue, "state=ended") == [1] and found(sue, "state=timed_out") == [2]
    expect found(sue, "to=2027-03-01") == [2, 1] and found(sue, "from=2027-03-02") == [4, 3]
    expect found(sue, "subscriber={ann}&state=open&from=2027-03-02&to=2027-03-02") == [4]
    expect found(sue, "from=0001-01-01&to=9999-12-31").size == 4
    expect found(sue, "after={sue.get("/sessions?limit=3").text_at("next")}") == [1]

    for bad in ["state=lost", "from=2027-02-30", "subscriber=x", "after=x"] {
      expect sue.get("/sessions?{bad}").status() == 400
    }

    expect gateway.get("/sessions").status() == 401
  })
}

fn is_refused_for(staff: TestClient, query: Str, name: Str) -> Bool {
  reply = staff.get("/sessions?{query}")
  reply.status() == 400 and reply.text_at("field") == name and reply.text_at("error").contains(name)
}

// Sessions 1 and 3 are ann's, and session 2 is another subscriber's. Returns the first admin.
fn set_up_sessions() -> TestClient {
  (root, gateway) = set_up()
  subscribe(root, "2", 50)
  for id in [ann, "2"] { load(root, id, 100) }
  for at, id in [ann, "2", ann] { _ = open(gateway, "{at}", 10, subscriber: id) }
  root
}

test "a misspelled or blank filter is refused by name, and the paging parameters aren't" {
  with_server(() => {
    root = set_up_sessions()
    expect is_refused_for(root, "subscriber_id=3", "subscriber_id")
    expect is_refused_for(root, "subscriber=", "subscriber")
    expect is_refused_for(root, "state=", "state")

    expect root.get("/sessions").int_at("items.size") == 3
    next = root.get("/sessions?subscriber={ann}&limit=1").text_at("next")
    expect found(root, "subscriber={ann}&limit=1&after={next}") == [1]
    expect found(root, "subscriber={ann}&limit=1&after=") == [3]
  })
}

// Each of these matches none of the sessions.
table Unmatched | parameter: Str | value: Str {
  subscriber    | "subscriber"   | "9"
  state         | "state"        | "ended"
  first_day     | "from"         | "2027-03-02"
  last_day      | "to"           | "2027-02-28"
}

test "however a filter is written, it's either applied or refused by name, and never skipped" {
  with_server(() => {
    root = set_up_sessions()
    for filter in Unmatched.all {
      (name, value) = (filter.parameter, filter.value)
      for others in ["", "limit=5&", "after=&"] {
        for spelled in ["{name}", "%{Int(name[0]).hex(2)}{name[1..]}"] {
          expect found(root, "{others}{spelled}={value}") == []
          for blank in ["", "=", "=+", "=%20"] {
            expect is_refused_for(root, "{others}{spelled}{blank}", name)
          }
        }

        expect root.get("/sessions?{others}={value}").status() == 400  // It has no name to give.
        typos: List<Text> = ["{name}_id", "{name}[]", "{name} ", name[1..], name.upper_ascii()]
        for typo in typos {
          for rest in ["={value}", "=", "={value}&{name}={value}"] {
            expect is_refused_for(root, "{others}{typo.percent_encode()}{rest}", typo)
          }
        }
      }
    }
  })
}

test "a session shows what became of each bucket's units" {
  with_server(() => {
    (root, gateway) = set_up()
    load(root, ann, 100)
    load(root, ann, 30, "2027-03-05T00:00:00Z")
    open_and_end(gateway, "a", 50, used: 35)

    shown = root.get("/sessions/1")
    expect shown.text_at("subscriber") == ann and shown.int_at("used") == 35
    expect shown.json_at("reservations.0")
      == `{"bucket_id":1,"granted":20,"extra":0,"reserved":0,"consumed":5,"refunded":15,"credited":0}`
    expect shown.json_at("reservations.1")
      == `{"bucket_id":2,"granted":30,"extra":0,"reserved":0,"consumed":30,"refunded":0,"credited":0}`
    expect root.get("/sessions/2").status() == 404
  })
}
