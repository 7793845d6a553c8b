// The routes that a charging gateway calls.
import error
import json { Json }
import settings
import server/db { Tx }
import server/http { Body, Request, Response, SignedIn }
import server/repeats
import server/verbs { Verbs }
import ./access { Gateway }
import ./ledger { LockedSession }
import ./meter { Meter, State }
import ./quota { PositiveUnits, Units }
import ./retries
import ./subscribers { SubscriberId }

// How long a session may be silent before it's refunded.
pub data Timeout { duration: Duration }

fn timeout() -> Duration { settings.Given<Timeout>.get().duration }

pub fn add_routes(edit router: http.Router<Text>) {
  router.with(access.for_gateways, group => {
    // These require an idempotency key, since a retry without one would reserve a second slice.
    group.write("POST /sessions", open_session)
    group.write("POST /sessions/:id/slices", add_slice)

    // These carry the total so far, so a retry charges nothing even without a key.
    group.write("POST /sessions/:id/reports", report)
    group.write("POST /sessions/:id/end", end)
  })
}

// Where a session stands after a call. `granted` is that call's slice, if it asked for one.
data Standing is Json {
  id: Int,
  state: State,
  granted: Int?,
  reserved: Int,
  used: Int,
  overrun: Int,
  report_by: Moment?,
}

fn Standing.reply(self, status: u16) -> Response { http.json(status, json.encode(self)) }

fn standing(session: LockedSession, saved: Meter, granted: Int? = none) -> Standing {
  Standing {
    id: session.id,
    state: saved.session.state,
    granted,
    reserved: Int(saved.quota.reserved()),
    used: saved.session.used,
    overrun: saved.session.overrun,
    report_by: saved.report_by(),
  }
}

fn grant(
  edit tx: Tx,
  gateway: Gateway,
  session: LockedSession,
  requested: PositiveUnits,
) -> Standing {
  // The cap is read here, where the subscriber is already locked.
  claim before Meter.grant(_, asked, limit, time, _) {
    asked == requested
      and last access.slice_cap(subscriber: session.subscriber_id) returned some(limit)
      and last ledger.current_time returned time
  }

  cap = access.slice_cap(edit tx, gateway, session.subscriber_id)
    else panic("a session has a subscriber, who has a plan")
  wait = timeout()
  (granted, saved) =
    ledger.update(edit tx, session, (meter, now) => meter.grant(requested, cap, now, wait))
  standing(session, saved, granted)
}

data NewSession is Json { subscriber: SubscriberId, requested: PositiveUnits }

// If there's nothing to grant, no session is kept.
fn open_session(caller: SignedIn<Text>, request: Request, body: Body, new: NewSession) -> Response {
  repeats.require_key(request)
  retries.once(caller, request, body, (tx, gateway) => {
    if access.slice_cap(edit tx, gateway, new.subscriber) is none {
      fail error.new(404, "There's no such subscriber.", code: "unknown_subscriber")
    }

    session = ledger.add_session(edit tx, gateway, new.subscriber)
    grant(edit tx, gateway, session, new.requested).reply(201)
  })
}

data SliceRequest is Json { requested: PositiveUnits }

fn add_slice(
  caller: SignedIn<Text>,
  request: Request,
  body: Body,
  id: Int,
  slice: SliceRequest,
) -> Response {
  repeats.require_key(request)
  retries.once(caller, request, body, (tx, gateway) => {
    session = ledger.lock_session(edit tx, gateway, id)
    grant(edit tx, gateway, session, slice.requested).reply(200)
  })
}

// `used` counts from the start of the session.
data Usage is Json { used: Units }

fn report(caller: SignedIn<Text>, request: Request, body: Body, id: Int, usage: Usage) -> Response {
  retries.once(caller, request, body, (tx, gateway) => {
    session = ledger.lock_session(edit tx, gateway, id)
    wait = timeout()
    (_, saved) =
      ledger.update(edit tx, session, (meter, now) => meter.report(usage.used, now, wait))
    standing(session, saved).reply(200)
  })
}

fn end(caller: SignedIn<Text>, request: Request, body: Body, id: Int, usage: Usage) -> Response {
  retries.once(caller, request, body, (tx, gateway) => {
    session = ledger.lock_session(edit tx, gateway, id)
    (_, saved) = ledger.update(edit tx, session, (meter, now) => meter.end(usage.used, now))
    standing(session, saved).reply(200)
  })
}
