// Compares the whole server with a model that follows each unit by itself. The model is written
// from the spec, README.md and NOTES.md, and calls none of the program's code.
import json
import server/scenarios { Reply, TestClient, move_clock, wait }
import ./helpers {
  connect_gateway, logged_in, open, subscribe, try_correcting, try_crediting, try_loading,
  try_withdrawing, with_new_key,
}
import ./main { with_server }

with scenarios

// There are two subscribers, two gateways and two plans.
type Which = Int where 0 <= it <= 1
type Few = Int where 1 <= it <= 9

// How far a session's total has moved since its last report.
type Usage = Int where -1 <= it <= 9

// Time passes in ticks of two minutes, so a session times out at its third silent one.
type Lifetime = Int where 1 <= it <= 4

// When a credit says that a new bucket should expire. At 0, that has passed.
type NewLifetime = Int where 0 <= it <= 4

type Call = slice(Few) | report(Usage) | end(Usage)

type Action =
  | buy(subscriber: Which, size: Few, lifetime: Lifetime)
  | set_plan(subscriber: Which, plan: Which, cap: Few)
  | open_session(subscriber: Which, gateway: Which, requested: Few)
  | more(pick: Few, requested: Few)
  | report(pick: Few, usage: Usage)
  | end(pick: Few, usage: Usage)
  | intrude(pick: Few, call: Call)
  | repeat(pick: Few, api_key: Which)
  | credit(pick: Few, units: Few, lifetime: NewLifetime?)
  | withdraw(pick: Few, is_own: Bool)
  | correct(pick: Few, size: Few, is_own: Bool)
  | tick
  | set_clock_back(ticks: Lifetime)

// A generated list is seldom long enough for a bucket to expire while a session holds it.
type Actions = [Action; 32]

// ## The model
// A unit that's held or used names its visit, which is a session's place in `visits`.
type Fate = free | held(Int) | used(Int)

data Unit {
  subscriber: Int,
  bucket: Int,
  expiry: Int,
  fate: Fate = :free,
  withdrawal: Int? = none,    // Its place in the history, which orders those within a tick.
  is_replaced: Bool = false,  // It was credited, and a unit in a new bucket took its place.
}

data Visit {
  subscriber: Int,
  gateway: Int,
  heard_at: Int,
  state: Text = "open",
  used: Int = 0,
  overrun: Int = 0,
  refunds: List<Int> = [],   // The bucket of each unit that it gave back.
  extras: List<Int> = [],    // The bucket of each unit that it used without a grant.
  credits: List<Int> = [],   // The bucket of each unit that it was credited.
  restored: List<Int> = [],  // Those of the credits that went back to their buckets.
}

data Event { subscriber: Int, kind: Text, units: Int, old_size: Int? = none }

data Model {
  now: Int = 0,
  caps: [Int; 2] = [0, 0],
  plans: [Int; 2] = [0, 0],
  owners: List<Int> = [],  // The subscriber of each bucket.
  units: List<Unit> = [],
  visits: List<Visit> = [],
  history: List<Event> = [],
}

// A withdrawn unit stays expired, whatever the clock says.
fn Unit.is_expired(self, now: Int) -> Bool { @withdrawal is not none or @expiry <= now }

fn Model.add_bucket(edit self, subscriber: Int, size: Int, lifetime: Int) {
  (bucket, expiry) = (@owners.size, @now + lifetime)
  for _ in 0..size { @units.push(Unit { subscriber, bucket, expiry }) }
  @owners.push(subscriber)
}

fn Model.sort(edit self) {
  @units.sort_by(unit => (unit.expiry, unit.withdrawal else 0, unit.bucket))
}

// Changes the fate of up to `most` units, soonest to expire first, and returns the bucket of each.
fn Model.shift(
  edit self,
  most: Int,
  was: Fate,
  becomes: Fate,
  is_fit: fn(Unit) -> Bool,
) -> List<Int> {
  @sort()
  var buckets = List<Int>()
  for edit unit in @units {
    if buckets.size < most and unit.fate == was and is_fit(unit) {
      unit.fate = becomes
      buckets.push(unit.bucket)
    }
  }

  buckets
}

fn Model.grant(edit self, visit: Int, requested: Int) -> Int {
  (now, subscriber) = (@now, @visits[visit].subscriber)
  most = min(requested, @caps[@plans[subscriber]])
  @shift(
    most,
    :free,
    :held(visit),
    unit => unit.subscriber == subscriber and not unit.is_expired(now),
  ).size
}

fn Model.refund(edit self, visit: Int, is_fit: fn(Unit) -> Bool) {
  buckets = @shift(999, :held(visit), :free, is_fit)
  @visits[visit].refunds += buckets
}

fn Model.charge(edit self, visit: Int, usage: Int) {
  (now, subscriber) = (@now, @visits[visit].subscriber)
  held = @shift(usage, :held(visit), :used(visit), _ => true).size
  extras = @shift(
    usage - held,
    :free,
    :used(visit),
    unit => unit.subscriber == subscriber and not unit.is_expired(now),
  )
  @refund(visit, unit => unit.is_expired(now))
  @visits[visit].used += usage
  @visits[visit].overrun += usage - held - extras.size
  @visits[visit].extras += extras
}

fn Model.close(edit self, visit: Int, state: Str) {
  @refund(visit, _ => true)
  @visits[visit].state = state
}

type Answer = granted(Int) | accepted | refused(status: Int, code: Text)

fn Model.answer(edit self, visit: Int, call: Call) -> Answer {
  if @visits[visit].state != "open" { return :refused(409, "session_closed") }
  answer: Answer = match call {
    :slice(requested) => {
      if @units.any(unit => unit.fate == :held(visit) and unit.is_expired(@now)) {
        return :refused(409, "report_due")
      }

      units = @grant(visit, requested)
      if units == 0 { return :refused(402, "no_balance") }
      :granted(units)
    }
    :report(usage) | :end(usage) => {
      if usage < 0 and @visits[visit].used > 0 { return :refused(409, "usage_went_back") }
      @charge(visit, max(usage, 0))
      if call is :end(_) { @close(visit, "ended") }
      :accepted
    }
  }

  @visits[visit].heard_at = @now
  answer
}

fn Model.credit(edit self, visit: Int, units: Int, lifetime: Int?) -> Answer {
  if lifetime == 0 { return :refused(400, "past_expiry") }
  @sort()
  var chosen = List<Int>()
  for at, unit in reverse @units {
    if unit.fate == :used(visit) and not unit.is_replaced and unit.withdrawal is none {
      chosen.push(at)
    }
  }

  if chosen.size < units { return :refused(409, "too_much_credit") }
  chosen.truncate(units)
  lasts_until = @now + (lifetime else 0)
  replaced = chosen.filter(at => @units[at].is_expired(@now) or @units[at].expiry < lasts_until)
  subscriber = @visits[visit].subscriber
  if not replaced.is_empty() {
    @add_bucket(subscriber, replaced.size, lifetime else return :refused(409, "expiry_needed"))
  }

  for at in chosen {
    @visits[visit].credits.push(@units[at].bucket)
    if replaced.has(at) {
      @units[at].is_replaced = true
    } else {
      @units[at].fate = :free
      @visits[visit].restored.push(@units[at].bucket)
    }
  }

  @history.push(Event { subscriber, kind: "credit", units })
  :accepted
}

fn Model.withdraw(edit self, bucket: Int) -> Answer {
  var units = 0
  for edit unit in @units {
    if unit.bucket != bucket { continue }
    if unit.is_expired(@now) { return :refused(409, "bucket_closed") }
    unit.expiry = @now
    unit.withdrawal = @history.size
    if unit.fate is :free { units += 1 }
  }

  @history.push(Event { subscriber: @owners[bucket], kind: "withdrawal", units })
  :accepted
}

// Only free units are added or taken away.
fn Model.correct(edit self, bucket: Int, size: Int) -> Answer {
  own = @units.filter(unit => unit.bucket == bucket)
  (subscriber, expiry) = (own[0].subscriber, own[0].expiry)
  if own[0].is_expired(@now) { return :refused(409, "bucket_closed") }
  taken = own.count(unit => unit.fate is not :free)
  if taken > size { return :refused(409, "size_too_small") }

  @units.retain(unit => unit.bucket != bucket or unit.fate is not :free)
  for _ in taken..size { @units.push(Unit { subscriber, bucket, expiry }) }
  @history.push(Event { subscriber, kind: "correction", units: size, old_size: own.size })
  :accepted
}

fn Model.tick(edit self) {
  @now += 1
  for visit in 0..@visits.size {
    if @visits[visit].state == "open" and @now - @visits[visit].heard_at >= 3 {
      @close(visit, "timed_out")
    }
  }
}

// ## The comparison
// A call that was accepted under an idempotency key.
data Accepted { visit: Int, path: Text, body: Text, key: Text, is_grant: Bool, reply: Reply }

// `ids` has the session of each visit, and `bucket_ids` the id of each bucket in `owners`.
data Scene {
  root: TestClient,
  gateways: [[TestClient; 2]; 2],  // Each has two keys, which were issued separately.
  model: Model = Model {},
  ids: List<Int> = [],
  bucket_ids: List<Int> = [],
  accepted: List<Accepted> = [],
}

// A bucket expires a minute before its tick.
fn expiry_time(tick: Int) -> Text {
  minutes = 9 * 60 + tick * 2 - 1
  "2027-03-01T{(minutes / 60).zero_pad(2)}:{(minutes % 60).zero_pad(2)}:00.000Z"
}

// A call's path and body.
fn Scene.request(self, visit: Int, call: Call) -> (Text, Text) {
  (action, field, units) = match call {
    :slice(requested) => ("slices", "requested", Int(requested))
    :report(usage) => ("reports", "used", max(@model.visits[visit].used + usage, 0))
    :end(usage) => ("end", "used", max(@model.visits[visit].used + usage, 0))
  }

  ("/sessions/{@ids[visit]}/{action}", json.object().put(field, units).finish())
}

fn Scene.send(self, gateway: Int, path: Str, body: Str, key: Str, api_key: Int = 0) -> Reply {
  @gateways[gateway][api_key].with_header("idempotency-key", key).post(path, body)
}

fn Scene.call(edit self, pick: Int, call: Call, key: Str) {
  visit = pick % @ids.size
  (path, body) = @request(visit, call)
  reply = @send(@model.visits[visit].gateway, path, body, key)
  answer = @model.answer(visit, call)
  @check_reply(reply, visit, answer, 200)
  if answer is not :refused(_, _) {
    @accepted.push(Accepted { visit, path, body, key, is_grant: call is :slice(_), reply })
  }
}

// The model doesn't change, and a session that has closed is never told of a grant.
fn Scene.repeat(self, first: Accepted, api_key: Int) {
  visit = @model.visits[first.visit]
  again = @send(visit.gateway, first.path, first.body, first.key, api_key)
  if first.is_grant and visit.state != "open" {
    expect again.status() == 409 and again.text_at("code") == "session_closed"
  } else {
    expect (again.status(), again.body) == (first.reply.status(), first.reply.body)
  }
}

fn Scene.act(edit self, action: Action, key: Str) {
  match action {
    :buy(subscriber, size, lifetime) => {
      reply = try_loading(@root, "{subscriber}", size, expiry_time(@model.now + lifetime), key)
      check_status(reply, :accepted, 201)
      @bucket_ids.push(reply.int_at("id"))
      @model.add_bucket(subscriber, size, lifetime)
      @model.history.push(Event { subscriber, kind: "purchase", units: size })
    }
    :set_plan(subscriber, plan, cap) => {
      terms = json.object().put("slice_cap", cap).finish()
      expect @root.put("/plans/{plan}", terms).status() == 204
      subscription = json.object().put("plan", "{plan}").finish()
      expect @root.put("/subscribers/{subscriber}", subscription).status() == 204
      @model.caps[plan] = cap
      @model.plans[subscriber] = plan
    }
    :open_session(subscriber, gateway, requested) => {
      body = json.object().put("subscriber", "{subscriber}").put("requested", requested).finish()
      reply = @send(gateway, "/sessions", body, key)
      visit = @ids.size
      @model.visits.push(Visit { subscriber, gateway, heard_at: @model.now })
      answer = @model.answer(visit, :slice(requested))
      @check_reply(reply, visit, answer, 201)
      if answer is :granted(_) {
        @ids.push(reply.int_at("id"))
        @accepted.push(Accepted { visit, path: "/sessions", body, key, is_grant: true, reply })
      } else {
        _ = @model.visits.pop()
      }
    }
    :more(pick, requested) => @call(pick, :slice(requested), key)
    :report(pick, usage) => @call(pick, :report(usage), key)
    :end(pick, usage) => @call(pick, :end(usage), key)
    :intrude(pick, call) => {
      visit = pick % @ids.size
      (path, body) = @request(visit, call)
      expect @send(1 - @model.visits[visit].gateway, path, body, key).status() == 404
    }
    :repeat(pick, api_key) => {
      @repeat(@accepted[(@accepted.size - pick).floor_mod(@accepted.size)], api_key)
    }
    :credit(pick, units, lifetime) => {
      visit = pick % @ids.size
      expires_at = lifetime.map(ticks => expiry_time(@model.now + ticks))
      reply = try_crediting(@root, @ids[visit], units, key, expires_at)
      check_status(reply, @model.credit(visit, units, lifetime.map(ticks => Int(ticks))), 201)
      if @model.owners.size > @bucket_ids.size {
        @bucket_ids.push(reply.int_at("bucket_id"))
      } else {
        expect not reply.contains("bucket_id")
      }
    }
    :withdraw(pick, is_own) => {
      bucket = pick % @bucket_ids.size
      subscriber = if is_own { @model.owners[bucket] } else { 1 - @model.owners[bucket] }
      reply = try_withdrawing(@root, @bucket_ids[bucket], key, "{subscriber}")
      if is_own {
        check_status(reply, @model.withdraw(bucket), 201)
      } else {
        expect reply.status() == 404
      }
    }
    :correct(pick, size, is_own) => {
      bucket = pick % @bucket_ids.size
      subscriber = if is_own { @model.owners[bucket] } else { 1 - @model.owners[bucket] }
      reply = try_correcting(@root, @bucket_ids[bucket], size, key, "{subscriber}")
      if is_own {
        check_status(reply, @model.correct(bucket, size), 201)
      } else {
        expect reply.status() == 404
      }
    }
    :tick => {
      move_clock(117s)
      wait(3s)
      @model.tick()
    }
    :set_clock_back(ticks) => {
      move_clock(-2m * ticks)
      @model.now -= ticks
    }
  }
}

fn check_status(reply: Reply, answer: Answer, success: Int) {
  if answer is :refused(status, code) {
    expect reply.status() == status and reply.text_at("code") == code
  } else {
    expect reply.status() == success
  }
}

fn Scene.check_reply(self, reply: Reply, visit: Int, answer: Answer, success: Int) {
  check_status(reply, answer, success)
  if answer is :refused(_, _) { return }
  if answer is :granted(units) {
    expect reply.int_at("granted") == units
  } else {
    expect not reply.contains("granted")
  }

  @check_totals(reply, visit)
  held = @model.units.filter(unit => unit.fate == :held(visit))
  expect reply.int_at("reserved") == held.size

  // The timeout comes just after an expiry at the third tick from now.
  if @model.visits[visit].state != "open" {
    expect not reply.contains("report_by")
  } else if held.map(unit => unit.expiry).min() is some(expiry) and expiry <= @model.now + 3 {
    expect reply.text_at("report_by") == expiry_time(expiry)
  } else {
    expect reply.is_time_near("report_by", 5m)
  }
}

fn Scene.check_totals(self, shown: Reply, visit: Int) {
  expected = @model.visits[visit]
  expect shown.text_at("state") == expected.state
  expect (shown.int_at("used"), shown.int_at("overrun")) == (expected.used, expected.overrun)
}

// Some fields of each item in a reply's list.
fn columns(shown: Reply, list: Str, fields: [Str]) -> List<List<Int>> {
  List.filled_by(
    shown.int_at("{list}.size"),
    at => fields.map(field => shown.int_at("{list}.{at}.{field}")),
  )
}

// How many of the units there are, and how many are reserved, consumed and free.
fn tally(units: [Unit]) -> List<Int> {
  [
    units.size,
    units.count(unit => unit.fate is :held(_)),
    units.count(unit => unit.fate is :used(_)),
    units.count(unit => unit.fate is :free),
  ]
}

fn Scene.check_subscriber(self, subscriber: Int) {
  var buckets = List<List<Int>>()
  for bucket, owner in @model.owners {
    if owner != subscriber { continue }
    buckets.push(copy tally(@model.units.filter(unit => unit.bucket == bucket))[..3])
  }

  listed = @root.get("/subscribers/{subscriber}/buckets")
  expect columns(listed, "items", ["size", "reserved", "consumed"]) == buckets

  shown = @root.get("/subscribers/{subscriber}/balance")
  fields: [Str] = ["purchased", "reserved", "consumed", "available"]
  unexpired =
    @model.units.filter(unit => unit.subscriber == subscriber and not unit.is_expired(@model.now))
  expect fields.map(field => shown.int_at(field)) == tally(unexpired)

  history = @root.get("/subscribers/{subscriber}/history")
  events = List.filled_by(history.int_at("items.size"), at => Event {
    subscriber,
    kind: history.text_at("items.{at}.kind"),
    units: history.int_at("items.{at}.units"),
    old_size: if history.json_at("items.{at}").contains("old_size") {
      history.int_at("items.{at}.old_size")
    } else {
      none
    },
  })

  expect events == @model.history.filter(event => event.subscriber == subscriber).reversed()
}

fn Scene.check_session(self, visit: Int) {
  var reservations = List<List<Int>>()
  for bucket in 0..@model.owners.size {
    reserved = @model.units.count(unit => unit.bucket == bucket and unit.fate == :held(visit))
    consumed = @model.units.count(unit => unit.bucket == bucket and unit.fate == :used(visit))
      + @model.visits[visit].restored.count(each => each == bucket)
    credited = @model.visits[visit].credits.count(each => each == bucket)
    refunded = @model.visits[visit].refunds.count(each => each == bucket)
    extra = @model.visits[visit].extras.count(each => each == bucket)
    granted = reserved + consumed - extra + refunded
    if granted + extra > 0 {
      reservations.push([
        @bucket_ids[bucket],
        granted,
        extra,
        reserved,
        consumed,
        refunded,
        credited,
      ])
    }
  }

  shown = @root.get("/sessions/{@ids[visit]}")
  @check_totals(shown, visit)
  expect shown.text_at("subscriber") == "{@model.visits[visit].subscriber}"
  expect shown.int_at("gateway_id") == @model.visits[visit].gateway + 1
  expect shown.int_at("credited") == @model.visits[visit].credits.size
  fields: [Str] = ["bucket_id", "granted", "extra", "reserved", "consumed", "refunded", "credited"]
  expect columns(shown, "reservations", fields) == reservations
}

fn Scene.check_all(self) {
  for subscriber in 0..2 { @check_subscriber(subscriber) }
  for visit in 0..@ids.size { @check_session(visit) }
}

// One opening gets all that staff see as available. This doesn't ask the model, or update it.
fn Scene.check_available_is_granted(self, subscriber: Int) {
  available = @root.get("/subscribers/{subscriber}/balance").int_at("available")
  subscribe(@root, "{subscriber}", 999)
  reply = open(@gateways[0][0], "all of {subscriber}", 999, "{subscriber}")
  expect available == if reply.status() == 402 { 0 } else { reply.int_at("granted") }
}

fn compare_with_model(actions: [Action]) {
  with_server(() => {
    root = logged_in("root")
    var scene = Scene {
      root,
      gateways: [
        [connect_gateway(root, "pgw-1"), with_new_key(root, 1, "pgw-1")],
        [connect_gateway(root, "pgw-2"), with_new_key(root, 2, "pgw-2")],
      ],
    }

    opening: [Action] = [
      :set_plan(0, 0, 6),
      :set_plan(1, 1, 3),
      :buy(0, 7, 4),
      :buy(1, 9, 4),
      :buy(0, 4, 1),
      :open_session(0, 0, 5),
    ]

    for step, action in opening { scene.act(action, "opening-{step}") }
    for step, action in actions {
      scene.act(action, "{step}")
      scene.check_all()
    }

    for first in scene.accepted { scene.repeat(first, 1) }
    scene.check_all()

    // A refused opening left no session.
    expect root.get("/sessions").int_at("items.size") == scene.ids.size
    for subscriber in 0..2 { scene.check_available_is_granted(subscriber) }
  })
}

test "the server agrees with a model of each unit" (actions: Actions) {
  set_time_limit(10m)
  compare_with_model(actions)
}

// In the test above, the clock seldom goes past an expiry and then back.
test "the server agrees with the model after any calls that are made with the clock ahead" (
  meanwhile: [Action; 12],
  afterward: [Action; 12],
) {
  set_time_limit(10m)
  var actions: List<Action> = [:tick, :tick, :tick, :tick]  // Now every bucket has expired.
  actions.extend(meanwhile)
  actions.push(:set_clock_back(4))
  actions.extend(afterward)
  compare_with_model(actions)
}

test "the server agrees with the model on a tie, an expiry, an overrun and a timeout" {
  compare_with_model([
    :buy(0, 5, 4),
    :open_session(1, 1, 9),
    :set_plan(1, 0, 8),
    :more(1, 9),
    :more(1, 1),
    :tick,
    :more(2, 9),
    :report(2, 2),
    :more(2, 9),
    :report(2, -1),
    :report(2, 7),
    :intrude(2, :end(1)),
    :tick,
    :report(2, 9),
    :tick,
    :report(1, 1),
    :end(2, 0),
  ])
}

test "the server agrees with the model on credits around an expiry and two withdrawals" {
  compare_with_model([
    :buy(0, 6, 3),
    :report(1, 9),
    :credit(1, 2, none),
    :more(1, 9),
    :tick,
    :credit(1, 5, none),
    :credit(1, 5, some(0)),
    :credit(1, 5, some(2)),
    :more(1, 9),
    :withdraw(5, true),
    :withdraw(3, true),
    :withdraw(3, true),
    :credit(1, 1, some(1)),
    :more(1, 1),
    :report(1, 8),
    :end(1, 4),
    :credit(1, 9, some(1)),
    :credit(1, 4, some(1)),
  ])
}

test "the server agrees with the model on corrections around an overrun, a credit and an expiry" {
  compare_with_model([
    :correct(2, 3, true),
    :correct(2, 6, true),
    :correct(3, 1, true),
    :report(1, 9),
    :buy(0, 1, 2),
    :correct(4, 9, true),
    :correct(4, 9, false),
    :report(1, 0),
    :more(1, 4),
    :credit(1, 2, none),
    :correct(4, 2, true),
    :correct(4, 3, true),
    :tick,
    :correct(2, 9, true),
    :credit(1, 4, some(2)),
    :correct(4, 9, true),
    :withdraw(5, true),
    :correct(5, 9, true),
    :end(1, 9),
  ])
}
