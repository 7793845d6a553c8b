// What a gateway gets when it sends a call again, under the same idempotency key. The library's own
// keys belong to one API key, and these belong to the gateway.
import error
import json { Json }
import server/db { Tx }
import server/http { Body, Request, Response, SignedIn }
import server/marks
import server/repeats { SavedResponse }
import ./access { Gateway }
import ./older_replies
import ./refusals

// In one transaction, either makes the change and keeps its reply, or finds the reply that was
// kept.
fn change_or_replay(
  caller: SignedIn<Text>,
  request: Request,
  body: Body,
  change: pure fn(edit Tx, Gateway) -> Response fails error.Error allowing marks.InTx,
) -> Response {
  sent = request.header("idempotency-key") else ""
  db.change(tx => {
    gateway = access.admit_gateway(edit tx, caller)
    key = if sent.is_empty() {
      none
    } else {
      some(repeats.key(request, "gateway:{gateway.id}", sent, (request.target(), body.bytes)))
    }

    match tx.claim_key(key) {
      :first | :lapsed => {}
      :same(kept) => return json.decode<SavedResponse>(kept.text()).replay()
      :different(conflict) => fail conflict
      :running => fail repeats.still_running()
      :unsettled => fail repeats.unsettled()
    }

    first = change(edit tx, gateway)
    tx.remember(json.encode(SavedResponse.of(first)))
    tx.record(())  // A change has to record a note, and this program keeps none.
    first
  })
}

// Makes a gateway's change. A repeat changes nothing and gets the first reply, unless that was a
// grant to a session that has since closed.
pub fn once(
  caller: SignedIn<Text>,
  request: Request,
  body: Body,
  change: pure fn(edit Tx, Gateway) -> Response fails error.Error allowing marks.InTx,
) -> Response {
  response =
    older_replies.find(caller, request) else change_or_replay(caller, request, body, change)
  if response.is_repeat { refuse_stale_grant(caller, response) }
  response
}

// The part of a reply that says whether it granted units, and to which session.
data Kept is Json { id: Int, granted: Int? }

// A closed session's units have gone back, and another session may hold them.
fn refuse_stale_grant(caller: SignedIn<Text>, first: Response) {
  kept = json.decode<Kept>(first.bytes() else panic("a kept reply has its body"))
  if kept.granted is not none and not access.is_open(caller, kept.id) {
    fail refusals.for_gateway(:session_closed)
  }
}
