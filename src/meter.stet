// The life of a session: it's granted slices and reports usage, until it ends or times out.
must only panic explicitly

import json { Json }
import sql { Row }
import ./quota {
  Bucket, PositiveUnits, Quota, Units, expiry, is_consumed_in_order, is_drained, is_refunded,
  is_soonest_first, is_unexpired, moved_together, only_adds, unreserved, used_of_grants,
}

pub type State = open | ended | timed_out
pub State is Json, Row

pub data Session {
  state: State = :open,
  used: Units = 0,     // The total that the gateway last reported.
  overrun: Units = 0,  // The part of `used` that neither its grants nor the balance covered.
  times_out_at: Moment? = none,
  closed_at: Moment? = none,
}

pub Session is Row

// One session, with the buckets that it draws on.
pub data Meter { session: Session = Session {}, quota: Quota = Quota {} }

pub type Refusal = session_closed | report_due | no_balance | usage_went_back

// The session has been charged for just what it reported, less its overrun, and if it's closed it
// holds nothing.
pub fn Meter.is_sound(self) -> Bool {
  @quota.is_sound()
    and @quota.consumed() + @session.overrun == @session.used
    and (@session.state is :open or @quota.reservations.all((_, each) => each.reserved == 0))
}

// The session holds units in a bucket that has expired.
spec fn is_report_due(quota: Quota, now: Moment) -> Bool {
  any id, bucket in quota.buckets {
    not is_unexpired(bucket, now) and quota.reservation(id).reserved > 0
  }
}

// Reserves a slice, on top of what the session holds, and returns its size.
pub fn Meter.grant(
  edit self,
  requested: PositiveUnits,
  cap: PositiveUnits,
  now: Moment,
  timeout: Duration,
) -> Units {
  proved require @is_sound()
  claim @is_sound() and moved_together(old @quota, @quota)
  claim if old @session.state != :open {
    fails Refusal.session_closed
  } else if is_report_due(old @quota, now) {
    fails Refusal.report_due
  } else if unreserved(old @quota.buckets, now) == 0 {
    fails Refusal.no_balance
  } else {
    succeeds
  }

  claim if succeeds {
    result == min(min(requested, cap), unreserved(old @quota.buckets, now))
  }

  claim if succeeds { @quota.reserved() == (old @quota).reserved() + result }
  claim if fails { identical(self, old self) }
  claim only_adds(old @quota, @quota)
  claim if succeeds { is_soonest_first(old @quota, @quota, now) }
  claim if succeeds {
    @session == Session { ..old @session, times_out_at: now + timeout }
  }

  if @session.state != :open { fail Refusal.session_closed }
  if @quota.holds_expired(now) { fail Refusal.report_due }
  if @quota.available(now) == 0 { fail Refusal.no_balance }
  @session.times_out_at = now + timeout
  @quota.reserve(min(requested, cap), now)
}

// Records an interim report. `used` is the session's total so far, so a repeat charges nothing.
pub fn Meter.report(edit self, used: Units, now: Moment, timeout: Duration) {
  proved require @is_sound()
  claim @is_sound() and moved_together(old @quota, @quota)
  claim fails == (old @session.state != :open or used < old @session.used)
  claim if fails { identical(self, old self) }
  claim if succeeds { is_charged(old self, self, used, now) }
  claim if succeeds {
    @session.state is :open and @session.times_out_at == now + timeout
  }

  // Afterward it holds no expired units, and no others have been taken from it.
  claim every id, bucket in old @quota.buckets {
    if succeeds {
      (before, after) = ((old @quota).reservation(id), @quota.reservation(id))
      if is_unexpired(bucket, now) {
        after.refunded == before.refunded
      } else {
        after.reserved == 0
      }
    }
  }

  @charge(used, now)

  // Units that have expired paid for this report, but mustn't pay for a later one.
  @quota.refund(bucket => bucket.is_expired(now))
  @session.times_out_at = now + timeout
}

// Records the final report, and refunds the rest.
pub fn Meter.end(edit self, used: Units, now: Moment) {
  proved require @is_sound()
  claim @is_sound() and moved_together(old @quota, @quota)
  claim fails == (old @session.state != :open or used < old @session.used)
  claim if fails { identical(self, old self) }
  claim if succeeds {
    is_charged(old self, self, used, now) and @session.state is :ended
  }

  @charge(used, now)
  @close(:ended, now)
}

// Refunds all that a silent session holds.
pub fn Meter.time_out(edit self, now: Moment) {
  proved require @is_sound()
  claim @is_sound() and moved_together(old @quota, @quota)
  claim fails == (old @session.state != :open)
  claim if succeeds {
    @session.state is :timed_out and every id: Int {
      is_refunded((old @quota).reservation(id), @quota.reservation(id))
    }
  }

  if @session.state != :open { fail Refusal.session_closed }
  @close(:timed_out, now)
}

// The new usage was charged to the units that the session held, and then to the balance, each in
// order and as far as it went. Each bucket's part of what it held is still held, or was consumed or
// refunded.
spec fn is_charged(was: Meter, meter: Meter, used: Int, now: Moment) -> Bool {
  meter.session.used == used
    and meter.quota.consumed() - was.quota.consumed()
      == min(used - was.session.used, was.quota.reserved() + unreserved(was.quota.buckets, now))
    and is_consumed_in_order(was.quota, meter.quota)
    and is_extra_last(was.quota, meter.quota)
    and is_soonest_first(was.quota, meter.quota, now)
    and (meter.session.overrun == was.session.overrun
      or (meter.quota.reserved() == 0 and is_drained(meter.quota, now)))
    and every id: Int {
      (before, after) = (was.quota.reservation(id), meter.quota.reservation(id))
      after.reserved <= before.reserved
        and used_of_grants(after) >= used_of_grants(before)
        and after.extra >= before.extra
        and after.refunded >= before.refunded
        and after.reserved + used_of_grants(after) + after.refunded
          == before.reserved + used_of_grants(before) + before.refunded
    }
}

// Extra units were charged only if all that the session held was consumed.
spec fn is_extra_last(was: Quota, now: Quota) -> Bool {
  every id: Int {
    if now.reservation(id).extra > was.reservation(id).extra {
      every other: Int {
        (before, after) = (was.reservation(other), now.reservation(other))
        used_of_grants(after) == used_of_grants(before) + before.reserved
      }
    }
  }
}

fn Meter.charge(edit self, used: Units, now: Moment) {
  proved require @is_sound()
  claim @is_sound() and moved_together(old @quota, @quota)
  claim fails == (old @session.state != :open or used < old @session.used)
  claim if fails { identical(self, old self) }
  claim if succeeds {
    is_charged(old self, self, used, now) and @session.state is :open
  }

  claim every id: Int {
    @quota.reservation(id).refunded == (old @quota).reservation(id).refunded
  }

  if @session.state != :open { fail Refusal.session_closed }
  if used < @session.used { fail Refusal.usage_went_back }
  new_usage = used - @session.used
  ungranted = new_usage - @quota.consume(new_usage)
  unpaid = ungranted - @quota.consume_extra(ungranted, now)
  @session.overrun += unpaid
  @session.used = used
}

inline fn Meter.close(edit self, state: State, now: Moment) {
  @quota.refund(_ => true)
  @session = Session { ..@session, state, times_out_at: none, closed_at: now }
}

// When the gateway has to report next: before the session times out, and when any unit that it
// holds expires. A closed session has no such time.
pub fn Meter.report_by(self) -> Moment? {
  claim (result is none) == (@session.times_out_at is none)
  claim if result is some(time) and @session.times_out_at is some(timeout) {
    time <= timeout and every id, bucket in @quota.buckets {
      if @quota.reservation(id).reserved > 0 { time <= expiry(bucket) }
    }
  }

  // It's no earlier than it has to be.
  claim if result is some(time) and result != @session.times_out_at {
    any id, bucket in @quota.buckets {
      @quota.reservation(id).reserved > 0 and time == expiry(bucket)
    }
  }

  var earliest = try @session.times_out_at
  for id, bucket in @quota.buckets {
    if @quota.reservation(id).reserved > 0 { earliest = min(earliest, bucket.ends_at()) }
  }

  earliest
}
