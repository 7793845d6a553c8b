// Compares the whole server with a model that follows each unit by itself. The model is written
// from the spec and NOTES.md, and calls none of the program's code.
import server/scenarios { Reply, move_clock, wait }
import ./buckets { load }
import ./charging { ask_for_more, in_each_bucket, open, send_end, send_report, set_up }
import ./main { with_server }
import ./subscribers { ann, subscribe }

with scenarios

// Time passes in ticks of two minutes, so a session times out at its third silent one.
type Few = Int where 1 <= it <= 9
type Lifetime = Int where 1 <= it <= 4

type Action =
  | buy(Few, Lifetime)
  | open_session(Few)
  | more(Few, Few)
  | report(Few, Few)
  | end(Few, Few)
  | tick

// A generated list is seldom long enough for a bucket to expire while a session holds it.
type Actions = [Action; 24]

const cap = 6

type Fate = free | held(Int) | used
data Unit { bucket: Int, expiry: Int, fate: Fate = :free }
data Visit { is_open: Bool = true, used: Int = 0, heard_at: Int }
data Model { now: Int = 0, buckets: Int = 0, units: List<Unit> = [], visits: List<Visit> = [] }

// Changes the fate of up to `most` units, soonest to expire first, and returns how many it changed.
fn Model.shift(edit self, most: Int, was: Fate, becomes: Fate, is_fit: fn(Unit) -> Bool) -> Int {
  @units.sort_by(unit => (unit.expiry, unit.bucket))
  var count = 0
  for edit unit in @units {
    if count < most and unit.fate == was and is_fit(unit) {
      unit.fate = becomes
      count += 1
    }
  }

  count
}

fn Model.grant(edit self, visit: Int, requested: Int) -> Int {
  now = @now
  @shift(min(requested, cap), :free, :held(visit), unit => unit.expiry > now)
}

fn Model.charge(edit self, visit: Int, more: Int) {
  now = @now
  _ = @shift(more, :held(visit), :used, _ => true)
  _ = @shift(999, :held(visit), :free, unit => unit.expiry <= now)
  @visits[visit].used += more
  @visits[visit].heard_at = now
}

fn Model.close(edit self, visit: Int) {
  _ = @shift(999, :held(visit), :free, _ => true)
  @visits[visit].is_open = false
}

fn Model.in_each(self, is_counted: fn(Fate) -> Bool) -> List<Int> {
  List.filled_by(@buckets, at => @units.count(unit => unit.bucket == at and is_counted(unit.fate)))
}

fn expect_grant(reply: Reply, units: Int) {
  if units == 0 { expect reply.status() == 402 } else { expect reply.int_at("granted") == units }
}

test "the server agrees with a model of each unit" (actions: Actions) {
  set_time_limit(10m)
  with_server(() => {
    (root, gateway) = set_up()
    subscribe(root, ann, cap)
    var model = Model {}, ids = List<Int>()
    opening: List<Action> = [:buy(7, 4), :buy(4, 1), :open_session(5)]
    for step, action in opening + copy actions[..] {
      match action {
        :buy(size, lifetime) => {
          expiry = model.now + lifetime
          load(root, ann, size, "2027-03-01T09:{(expiry * 2 - 1).zero_pad(2)}:00Z", key: "{step}")
          for _ in 0..size { model.units.push(Unit { bucket: model.buckets, expiry }) }
          model.buckets += 1
        }
        :open_session(requested) => {
          (reply, units) = (open(gateway, "{step}", requested), model.grant(ids.size, requested))
          expect_grant(reply, units)
          if units > 0 {
            ids.push(reply.int_at("id"))
            model.visits.push(Visit { heard_at: model.now })
          }
        }
        :more(pick, requested) => {
          visit = pick % ids.size
          reply = ask_for_more(gateway, ids[visit], "{step}", requested)
          if model.visits[visit].is_open {
            units = model.grant(visit, requested)
            expect_grant(reply, units)
            if units > 0 { model.visits[visit].heard_at = model.now }
          } else {
            expect reply.status() == 409
          }
        }
        :report(pick, more) | :end(pick, more) => {
          visit = pick % ids.size
          (id, total) = (ids[visit], model.visits[visit].used + more)
          is_end = action is :end(_, _)
          reply = if is_end {
            send_end(gateway, id, total)
          } else {
            send_report(gateway, id, total)
          }

          expect reply.status() == if model.visits[visit].is_open { 200 } else { 409 }
          if model.visits[visit].is_open { model.charge(visit, more) }
          if is_end { model.close(visit) }
        }
        :tick => {
          move_clock(117s)
          wait(3s)
          model.now += 1
          for visit in 0..ids.size {
            if model.now - model.visits[visit].heard_at >= 3 { model.close(visit) }
          }
        }
      }

      expect in_each_bucket(root, "reserved") == model.in_each(fate => fate is :held(_))
      expect in_each_bucket(root, "consumed") == model.in_each(fate => fate is :used)
    }
  })
}
