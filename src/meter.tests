import ./quota { day, quota_of, reserved_in_each }

const timeout = 240h

test "a grant is the least of the request, the cap and the balance" {
  var meter = Meter { quota: quota_of([(100, 9)]) }
  expect meter.grant(20, 50, day(1), timeout) == 20
  expect meter.grant(70, 50, day(1), timeout) == 50
  expect meter.grant(70, 50, day(1), timeout) == 30
  expect meter.grant(1, 50, day(1), timeout) fails :no_balance
}

test "a report charges what's new since the last, and can't go back" {
  var meter = Meter { quota: quota_of([(100, 9)]) }
  _ = meter.grant(50, 50, day(1), timeout)
  for used in [10, 10, 25] { meter.report(used, day(1), timeout) }
  expect meter.report(24, day(1), timeout) fails :usage_went_back
  expect meter.quota.consumed() == 25 and meter.quota.reserved() == 25
}

test "usage beyond the balance is recorded, and isn't charged to a refund or a later slice" {
  var meter = Meter { quota: quota_of([(110, 9)]) }
  meter.quota.buckets[1].reserved = 55  // Another session holds these, and then gives them back.
  _ = meter.grant(50, 50, day(1), timeout)
  meter.report(65, day(1), timeout)
  meter.quota.buckets[1].reserved = 0
  meter.report(65, day(1), timeout)
  _ = meter.grant(50, 50, day(1), timeout)
  meter.end(70, day(1))
  expect meter.session.overrun == 10 and meter.quota.available(day(1)) == 50
  expect meter.quota.reservation(1).extra == 5
}

test "units that expire in a session pay for the next report, and no later one" {
  var meter = Meter { quota: quota_of([(30, 5), (100, 20)]) }
  _ = meter.grant(50, 50, day(1), timeout)
  expect meter.report_by() == day(5)

  meter.report(10, day(5), timeout)
  expect reserved_in_each(meter.quota) == [0, 20] and meter.report_by() == day(15)
  meter.end(15, day(6))
  expect meter.quota.buckets.map((_, bucket) => Int(bucket.consumed)) == [10, 5]
  expect meter.quota.available(day(6)) == 95 and meter.report_by() is none
}

test "from the moment that held units expire, a slice needs a report, even with no balance" {
  var meter = Meter { quota: quota_of([(30, 5)]) }
  _ = meter.grant(20, 50, day(1), timeout)
  expect meter.grant(1, 50, day(5) - 1us, timeout) == 1
  expect meter.grant(1, 50, day(5), timeout) fails :report_due
  meter.report(0, day(5), timeout)
  expect meter.grant(1, 50, day(5), timeout) fails :no_balance
}

test "a closed session refuses everything" {
  var meter = Meter { quota: quota_of([(100, 9)]) }
  _ = meter.grant(50, 50, day(1), timeout)
  if each(true, false) { meter.end(0, day(2)) } else { meter.time_out(day(2)) }

  expect meter.report(5, day(3), timeout) fails :session_closed
  expect meter.end(5, day(3)) fails :session_closed
  expect meter.grant(5, 50, day(3), timeout) fails :session_closed
  expect meter.time_out(day(3)) fails :session_closed
  expect meter.quota.available(day(3)) == 100 and meter.session.closed_at == day(2)
}

// A bucket, a request or a report's new usage.
table Amount | units: PositiveUnits {
  few        | 7
  over_half  | 60_000_000_000_000
  most       | 100_000_000_000_000
}

type Day = Int where 1 <= it <= 4
type Call = slice(Amount, Day) | report(Amount?, Day)

test "whatever the clock has done, a session can close, and all that it didn't use is free again" (
  sizes: [Amount; 2],
  calls: [Call; 12],
  is_silent: Bool,
) {
  var meter = Meter { quota: quota_of([(sizes[0].units, 2), (sizes[1].units, 4)]) }
  for call in calls {
    match call {
      :slice(amount, on) => {
        _ = meter.grant(amount.units, Amount.most.units, day(on), timeout) catch :no_balance
            | :report_due {
          0
        }
      }
      :report(amount, on) => {
        used = min(meter.session.used + (amount?.units else 0), Amount.most.units)
        meter.report(used, day(on), timeout)
      }
    }
  }

  if is_silent { meter.time_out(day(1)) } else { meter.end(meter.session.used, day(1)) }
  charged = meter.session.used - meter.session.overrun
  expect meter.quota.available(day(1)) == sizes[0].units + sizes[1].units - charged
}
