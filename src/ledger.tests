// Whatever races or fails, the stored units add up.
import error
import tasks
import server/db
import server/scenarios { becomes_true, move_clock, wait }
import server/test_db
import ./buckets { balance, load }
import ./charging { open, send_end, send_report, set_up }
import ./gateways { connect_gateway }
import ./main { with_server }
import ./subscribers { ann }

with scenarios

test "gateways that open sessions at once share the balance, and get no more" {
  set_time_limit(5m)
  with_server(() => {
    (root, first) = set_up()
    gateways = [first, connect_gateway(root, "pgw-2")]
    load(root, ann, 100)
    simulate(only: [], () => {
      replies = tasks.map_index(5, i => open(gateways[i % 2], "{i}", 30))
      granted = replies.filter(reply => reply.status() == 201).map(reply => reply.int_at("granted"))
      expect granted.sorted() == [10, 30, 30, 30]
      expect replies.count(reply => reply.status() == 402) == 1
    })

    expect balance(root, ann) == (100, 0, 0)
  })
}

test "reports, an end, a purchase and the timeout race, and only accepted usage is charged" {
  set_time_limit(5m)
  with_server(() => {
    (root, gateway) = set_up()
    load(root, ann, 100)
    id = open(gateway, "a", 50).int_at("id")
    move_clock(297s)
    wait(each(2s, 3s, 3200ms, 3400ms, 3500ms, 4s))  // The timeout is due at 3s, and polled for.

    simulate(only: [], () => {
      (low, high, ended, _) = tasks.all(
        () => send_report(gateway, id, 10).status(),
        () => send_report(gateway, id, 20).status(),
        () => send_end(gateway, id, 30).status(),
        () => load(root, ann, 7),
      )

      expect [low, high, ended].all(status => status is 200 | 409)
      charged = if ended == 200 { 30 } else { 0 }
      if ended != 200 { expect low == 409 and high == 409 }  // It had timed out.
      expect balance(root, ann) == (0, charged, 107 - charged)
    })
  })
}

test "whatever fails, a gateway that retries reserves once and is charged once" {
  set_time_limit(10m)
  with_server(() => {
    (root, gateway) = set_up()
    load(root, ann, 100)
    first = open(gateway, "a", 40).int_at("id")
    simulate(() => {
      _ = open(gateway, "b", 30)
      _ = send_end(gateway, first, 15)
    })

    expect becomes_true(1m, () => open(gateway, "b", 30).end is :status(201))
    expect send_end(gateway, first, 15).status() is 200 | 409
    expect balance(root, ann) == (30, 15, 55)
  })
}

type BadWrite = overdraw | go_negative | drop_hold | leak_hold | retire_held

fn send(bad: BadWrite, edit tx: db.Tx) {
  match bad {
    :overdraw => tx.execute("update bucket set consumed = 61")
    :go_negative => tx.execute("update bucket set consumed = -1")
    :drop_hold => tx.execute("update bucket set reserved = 0")
    :leak_hold => tx.execute("update reservation set reserved = 0")
    :retire_held => tx.execute("update bucket set is_retired = true")
  }
}

test "the database itself refuses units that don't add up" {
  with_server(() => {
    (root, gateway) = set_up()
    load(root, ann, 100)
    _ = open(gateway, "a", 40)
    with db.Pool = db.new_pool(), db.Db = test_db.of_scene() {
      for bad in BadWrite.all {
        expect db.transaction(tx => send(bad, edit tx)) fails error.Error { .. }
      }

      db.transaction(tx => tx.execute("update bucket set consumed = 60"))  // This one fits.
    }

    expect balance(root, ann) == (40, 60, 0)
  })
}
