// Refunds the sessions whose gateways have gone quiet.
import server/db { Tx }
import ./access
import ./ledger

pub fn run() { access.session_timeouts().when_due(time_out) }

// The library has locked the session's row, and seen that it's still due. So a report either comes
// first and puts this off, or finds the session closed.
fn time_out(_: Text, edit tx: Tx, key: Str) {
  id = key.to_int() else panic("a session's id is an integer")
  session = ledger.lock_for_timeout(edit tx, id)
  _ = ledger.update(edit tx, session, (meter, now) => meter.time_out(now))
}
