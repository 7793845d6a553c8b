// Whatever races or fails, the stored units add up.
import sql
import tasks
import server/db
import server/scenarios { Reply, becomes_true, move_clock, wait }
import server/test_db
import ./helpers {
  Totals, ann, ask_for_more, balance, connect_gateway, hire, history_of_ann, in_each_bucket,
  is_refused, load, open, open_and_end, send_end, send_report, set_up, subscribe, try_correcting,
  try_crediting, try_loading, try_withdrawing,
}
import ./main { with_rows, with_server }

with scenarios

test "gateways that open sessions at once share the balance, and get no more" {
  set_time_limit(5m)
  with_server(() => {
    (root, first) = set_up()
    gateways = [first, connect_gateway(root, "pgw-2")]
    load(root, ann, 100)
    simulate(only: [], () => {
      replies = tasks.map_index(5, i => open(gateways[i % 2], "{i}", 30))
      granted = replies.filter(reply => reply.status() == 201).map(reply => reply.int_at("granted"))
      expect granted.sorted() == [10, 30, 30, 30]
      expect replies.count(reply => reply.status() == 402) == 1
    })

    expect balance(root) == Totals { purchased: 100, reserved: 100 }
  })
}

test "reports, an end, a purchase and the timeout race, and only accepted usage is charged" {
  set_time_limit(5m)
  with_server(() => {
    (root, gateway) = set_up()
    load(root, ann, 100)
    id = open(gateway, "a", 50).int_at("id")
    move_clock(297s)
    wait(each(2s, 3s, 3200ms, 3400ms, 3500ms, 4s))  // The timeout is due at 3s, and polled for.

    simulate(only: [], () => {
      (low, high, ended, _) = tasks.all(
        () => send_report(gateway, id, 10).status(),
        () => send_report(gateway, id, 20).status(),
        () => send_end(gateway, id, 30).status(),
        () => load(root, ann, 7),
      )

      expect [low, high, ended].all(status => status is 200 | 409)
      charged = if ended == 200 { 30 } else { 0 }
      if ended != 200 { expect low == 409 and high == 409 }  // It had timed out.
      expect balance(root) == Totals { purchased: 107, consumed: charged, available: 107 - charged }
    })
  })
}

test "sessions that overshoot at once share the balance, and leave what another holds" {
  set_time_limit(5m)
  with_server(() => {
    (root, gateway) = set_up()
    load(root, ann, 100)
    ids = ["a", "b", "c"].map(key => open(gateway, key, 20).int_at("id"))
    simulate(only: [], () => {
      (reported, ended) =
        tasks.all(() => send_report(gateway, ids[0], 50), () => send_end(gateway, ids[1], 50))

      expect [reported.int_at("overrun"), ended.int_at("overrun")].sorted() == [0, 20]
    })

    expect balance(root) == Totals { purchased: 100, reserved: 20, consumed: 80 }
  })
}

test "a slice and a report that race their own repeats each count once" {
  set_time_limit(5m)
  with_server(() => {
    (root, gateway) = set_up()
    load(root, ann, 100)
    id = open(gateway, "a", 40).int_at("id")
    simulate(only: [], () => {
      replies = tasks.map_index(4, i => {
        if i < 2 { ask_for_more(gateway, id, "b", 30) } else { send_report(gateway, id, 15) }
      })

      expect replies.all(reply => reply.status() == 200) and replies[0].body == replies[1].body
    })

    expect balance(root) == Totals { purchased: 100, reserved: 55, consumed: 15, available: 30 }
  })
}

test "two withdrawals race an opening, and each unit is either granted or withdrawn" {
  set_time_limit(5m)
  with_server(() => {
    (root, gateway) = set_up()
    load(root, ann, 100)
    simulate(only: [], () => {
      (first, second, opened) = tasks.all(
        () => try_withdrawing(root, 1, "a"),
        () => try_withdrawing(root, 1, "b"),
        () => open(gateway, "a", 30),
      )

      (accepted, refused) = if first.status() == 201 { (first, second) } else { (second, first) }
      expect is_refused(refused, "bucket_closed")
      expect (opened.status(), accepted.int_at("units")) is (201, 70) | (402, 100)
    })
  })
}

test "two staff credit one charge at once, while its gateway reports, and only one is accepted" {
  set_time_limit(5m)
  with_server(() => {
    (root, gateway) = set_up()
    staff = [hire(root, "bill", :billing), hire(root, "bea", :billing)]
    load(root, ann, 100)
    id = open(gateway, "a", 50).int_at("id")
    _ = send_report(gateway, id, 100)
    simulate(only: [], () => {
      (replies, reported) = tasks.all(
        () => tasks.map_index(2, i => try_crediting(staff[i], id, 60, "K")),
        () => send_report(gateway, id, 100),
      )

      expect replies.count(reply => reply.status() == 201) == 1 and reported.status() == 200
      expect replies.count(reply => is_refused(reply, "too_much_credit")) == 1
    })

    expect balance(root) == Totals { purchased: 100, consumed: 40, available: 60 }
  })
}

test "a credit that races its bucket's withdrawal is either withdrawn with it or refused" {
  set_time_limit(5m)
  with_server(() => {
    (root, gateway) = set_up()
    load(root, ann, 100)
    open_and_end(gateway, "a", 50, used: 100)
    load(root, ann, 7)
    simulate(only: [], () => {
      (credited, withdrawn) =
        tasks.all(() => try_crediting(root, 1, 60, "K"), () => try_withdrawing(root, 1, "w"))

      expect (credited.status(), withdrawn.int_at("units")) is (201, 60) | (409, 0)
    })

    expect balance(root) == Totals { purchased: 7, available: 7 }
  })
}

test "a correction races an opening and an overshoot, and never leaves its bucket overdrawn" {
  set_time_limit(5m)
  with_server(() => {
    (root, gateway) = set_up()
    load(root, ann, 1_000)
    id = open(gateway, "a", 10).int_at("id")
    delay = each(0s, 50ms)  // Without one, the correction nearly always comes first.
    simulate(only: [], () => {
      (corrected, opened, ended) = tasks.all(
        () => {
          wait(delay)
          try_correcting(root, 1, 40, "c")
        },
        () => open(gateway, "b", 50),
        () => send_end(gateway, id, 30),
      )

      (granted, used) = (opened.int_at("granted"), 30 - ended.int_at("overrun"))
      if corrected.status() == 201 {
        expect granted + used == 40
        expect balance(root) == Totals { purchased: 40, reserved: granted, consumed: used }
      } else {
        expect is_refused(corrected, "size_too_small")
        expect balance(root)
          == Totals { purchased: 1_000, reserved: 50, consumed: 30, available: 920 }
      }
    })
  })
}

test "two corrections race a withdrawal, and each entry starts from the size that the last left" {
  set_time_limit(5m)
  with_server(() => {
    (root, _) = set_up()
    load(root, ann, 100)
    simulate(only: [], () => {
      (replies, withdrawn) = tasks.all(
        () => tasks.map_index(2, i => try_correcting(root, 1, 200 + i, "{i}")),
        () => try_withdrawing(root, 1, "w"),
      )

      expect replies.all(reply => reply.status() == 201 or is_refused(reply, "bucket_closed"))
      accepted = replies.filter(reply => reply.status() == 201)
      var size = 100
      for entry in accepted.sorted_by(reply => reply.int_at("id")) {
        expect entry.int_at("old_size") == size
        size = entry.int_at("units")
      }

      expect withdrawn.int_at("units") == size and in_each_bucket(root, "size") == [size]
      expect history_of_ann(root).size == accepted.size + 2
    })
  })
}

test "whatever fails, staff who retry correct once" {
  set_time_limit(10m)
  with_server(() => {
    (root, _) = set_up()
    load(root, ann, 100)
    simulate(() => { _ = try_correcting(root, 1, 70, "c") })

    expect becomes_true(1m, () => try_correcting(root, 1, 70, "c").end is :status(201))
    expect balance(root) == Totals { purchased: 70, available: 70 }
    expect history_of_ann(root) == ["correction of 70 by root", "purchase of 100 by root"]
  })
}

test "whatever fails, staff who retry credit once and withdraw once" {
  set_time_limit(10m)
  with_server(() => {
    (root, gateway) = set_up()
    load(root, ann, 100)
    load(root, ann, 7)
    open_and_end(gateway, "a", 50, used: 50)
    simulate(() => {
      _ = try_crediting(root, 1, 20, "K")
      _ = try_withdrawing(root, 2, "w")
    })

    expect becomes_true(1m, () => try_crediting(root, 1, 20, "K").end is :status(201))
    expect becomes_true(1m, () => try_withdrawing(root, 2, "w").end is :status(201))
    expect balance(root) == Totals { purchased: 100, consumed: 30, available: 70 }
    expect history_of_ann(root).sorted() == [
      "credit of 20 by root",
      "purchase of 100 by root",
      "purchase of 7 by root",
      "withdrawal of 7 by root",
    ]
  })
}

test "whatever fails, a gateway that retries reserves once and is charged once" {
  set_time_limit(10m)
  with_server(() => {
    (root, gateway) = set_up()
    load(root, ann, 100)
    first = open(gateway, "a", 40).int_at("id")
    simulate(() => {
      _ = open(gateway, "b", 30)
      _ = send_end(gateway, first, 15)
    })

    expect becomes_true(1m, () => open(gateway, "b", 30).end is :status(201))
    expect send_end(gateway, first, 15).status() is 200 | 409
    expect balance(root) == Totals { purchased: 100, reserved: 30, consumed: 15, available: 55 }
  })
}

// Makes a call while another change holds ann's lock, and runs `meanwhile` as the call waits.
fn held_up(call: concurrent fn() -> Reply, meanwhile: concurrent fn()) -> Reply {
  with db.Pool = db.new_pool(), db.Db = test_db.of_scene() {
    (_, reply, _) = tasks.all(
      () => db.transaction(tx => {
        (key, empty) = (bucket_key(ann), Map<Int, Bucket>())
        _ = db_group.update(edit tx, key, empty, bucket_tables, none_is_overdrawn, _ => {})

        // A transaction may not sleep, so it keeps busy.
        until = Clock.monotonic() + 2s
        while Clock.monotonic() < until { _ = tx.one<Int>("select 1") }
      }),
      () => {
        wait(300ms)
        call()
      },
      () => {
        wait(1500ms)
        meanwhile()
      },
    )

    reply
  }
}

// Makes a call at 09:01, and holds it up on ann's lock until after 09:02.
fn held_past_expiry(call: concurrent fn() -> Reply) -> Reply {
  move_clock(1m)
  held_up(call, () => move_clock(1m))
}

const soon: Str = "2027-03-01T09:02:00Z"

test "an opening that waits for the lock gets nothing from a bucket that expires meanwhile" {
  with_server(() => {
    (root, gateway) = set_up()
    load(root, ann, 100, soon)
    expect held_past_expiry(() => open(gateway, "a", 50)).status() == 402
    expect in_each_bucket(root, "reserved") == [0]
  })
}

test "a slice or a report that waits for the lock goes by the time when it gets it" {
  with_server(() => {
    (root, gateway) = set_up()
    load(root, ann, 100, soon)
    load(root, ann, 100)
    id = open(gateway, "a", 30).int_at("id")
    if each(true, false) {
      expect is_refused(held_past_expiry(() => ask_for_more(gateway, id, "b", 20)), "report_due")
      expect in_each_bucket(root, "reserved") == [30, 0]
    } else {
      expect held_past_expiry(() => send_report(gateway, id, 10)).is_time_near("report_by", 5m)
      expect in_each_bucket(root, "reserved") == [0, 0]
    }
  })
}

test "a slice or an overshoot that waits for the lock skips a bucket that expires meanwhile" {
  with_server(() => {
    (root, gateway) = set_up()
    load(root, ann, 100)
    id = open(gateway, "a", 30).int_at("id")
    load(root, ann, 100, soon)
    if each(true, false) {
      expect held_past_expiry(() => ask_for_more(gateway, id, "b", 20)).int_at("granted") == 20
      expect in_each_bucket(root, "reserved") == [50, 0]
    } else {
      expect held_past_expiry(() => send_end(gateway, id, 50)).int_at("overrun") == 0
      expect in_each_bucket(root, "consumed") == [50, 0]
    }
  })
}

test "a purchase is refused if it expires while it waits for the lock" {
  with_server(() => {
    (root, _) = set_up()
    expect held_past_expiry(() => try_loading(root, ann, 100, soon, "a")).status() == 400
    expect in_each_bucket(root, "size") == []
  })
}

test "a withdrawal is refused if the bucket expires while it waits for the lock" {
  with_server(() => {
    (root, _) = set_up()
    load(root, ann, 100, soon)
    expect is_refused(held_past_expiry(() => try_withdrawing(root, 1, "w")), "bucket_closed")
  })
}

test "a correction is refused if the bucket expires while it waits for the lock" {
  with_server(() => {
    (root, _) = set_up()
    load(root, ann, 100, soon)
    expect is_refused(held_past_expiry(() => try_correcting(root, 1, 70, "c")), "bucket_closed")
  })
}

test "a credit that waits for the lock puts nothing back in a bucket that expires meanwhile" {
  with_server(() => {
    (root, gateway) = set_up()
    load(root, ann, 100, soon)
    open_and_end(gateway, "a", 50, used: 50)
    expect is_refused(held_past_expiry(() => try_crediting(root, 1, 20, "K")), "expiry_needed")
  })
}

test "a grant that waits for the lock keeps to a cap that's lowered meanwhile" {
  with_server(() => {
    (root, gateway) = set_up()
    load(root, ann, 100)
    id = open(gateway, "a", 10).int_at("id")
    is_opening = each(true, false)
    reply = held_up(
      () => if is_opening { open(gateway, "b", 50) } else { ask_for_more(gateway, id, "b", 50) },
      () => subscribe(root, ann, 5),
    )

    expect reply.int_at("granted") == 5
  })
}

// Of ann's retired buckets, half are used up and the rest expired unused. It's one statement, since
// the database checks at each commit that the tables agree.
const rows_with_old_buckets: Sql = """
  with loaded as (
    insert into bucket (subscriber_id, size, reserved, consumed, expires_at, is_retired)
    select '447700900001', 10, 0, used, expiry::timestamptz, true from generate_series(1, 500),
      (values (10, '2028-01-01'), (0, '2027-01-01')) as kind (used, expiry) returning *),
  entered as (
    insert into history (subscriber_id, kind, at, units, bucket_id)
    select subscriber_id, 'purchase', loaded_at, size, id from loaded),
  ended as (
    insert into data_session (subscriber_id, gateway_id, state, used, closed_at)
    values ('447700900001', 1, 'ended', 5000, now()))
  insert into reservation select subscriber_id, 1, id, 0, 10, 0 from loaded where consumed > 0
  """

fn bucket_rows_read(edit tx: Tx) -> Int {
  row.required(tx.one<Int>("""
    select seq_tup_read + idx_tup_fetch from pg_stat_xact_user_tables where relname = 'bucket'
    """))
}

test "looking for buckets to bring back reads none of a subscriber's old ones" {
  with_rows(rows_with_old_buckets, () => {
    with db.Pool = db.new_pool(), db.Db = test_db.of_scene() {
      rows_read = db.transaction(tx => {
        before = bucket_rows_read(edit tx)
        unretire_live(edit tx, ann, current_time(edit tx))
        bucket_rows_read(edit tx) - before
      })

      expect rows_read == 0
    }
  })
}
