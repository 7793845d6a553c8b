// Honors the replies that gateways got from a build that kept them under each API key, before
// retries.stet kept them under the gateway. Those keys are hashed, so the replies can't be moved.
//
// This does nothing once a day has passed since the migration create_older_replies. When that's so
// of every database, delete this file and its tests, and the call in each of `main` and `once`.
import settings
import server/db
import server/http { Request, Response, SignedIn }
import server/idempotency_sql

// When the last of those replies lapses. It's none if no such build ever answered a gateway.
pub data Deadline { until: Moment? }

// Main reads this once, and gives it to the routes, so that a later call needn't ask the database.
pub fn read_deadline() -> Deadline {
  Deadline { until: db.one<Moment>("select until from older_replies") }
}

data NotKept {}

// This only looks. If there's no such reply, its transaction is rolled back and the key stays free.
pub fn find(caller: SignedIn<Text>, request: Request) -> Response? {
  key = try request.header("idempotency-key")
  until = try settings.Given<Deadline>.get().until
  if key.is_empty() or Clock.now() >= until { return none }
  idempotency_sql.write(request, caller, _ => fail NotKept {}) catch NotKept(_) { return none }
}
