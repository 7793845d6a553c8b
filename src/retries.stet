// What a gateway gets when it sends a call again, under the same idempotency key.
import error
import json { Json }
import server/db { Tx }
import server/http { Request, Response, SignedIn }
import server/idempotency_sql
import server/marks
import ./access { Gateway }
import ./ledger

// Makes a gateway's change in one transaction. A repeat changes nothing and gets the first reply,
// unless that was a grant to a session that has since closed.
pub fn once(
  caller: SignedIn<Text>,
  request: Request,
  change: pure fn(edit Tx, Gateway) -> Response fails error.Error allowing marks.InTx,
) -> Response {
  response = idempotency_sql.write(request, caller, tx => {
    gateway = access.admit_gateway(edit tx, caller)
    change(edit tx, gateway).any_repeat()
  })

  if response.is_repeat { refuse_stale_grant(caller, response) }
  response
}

// The part of a reply that says whether it granted units, and to which session.
data Kept is Json { id: Int, granted: Int? }

// A closed session's units have gone back, and another session may hold them.
fn refuse_stale_grant(caller: SignedIn<Text>, first: Response) {
  kept = json.decode<Kept>(first.bytes() else panic("a kept reply has its body"))
  if kept.granted is not none and not access.is_open(caller, kept.id) {
    fail ledger.explain(:session_closed)
  }
}
