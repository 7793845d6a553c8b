// Grants prepaid data to mobile sessions in slices. Any number of copies can share the database.
// NOTES.md has the rules that must always hold, and README.md says what checks each of them.

import cores
import settings
import system
import server/config
import server/db { Db }
import server/http
import server/session
import server/session_sql
import ./access { Role }
import ./buckets
import ./charging
import ./database
import ./disputes
import ./gateways
import ./history
import ./ledger
import ./older_replies
import ./staff
import ./subscribers
import ./timeouts

// Every change to a subscriber's units is made under their lock, and goes by a time that was read
// once that lock was held.
claim before ledger.current_time(_) inside db.change, timeouts.time_out {
  ledger.lock_subscriber returned _
}

claim before ledger.update(_, session, _) inside db.change, timeouts.time_out {
  last ledger.lock_subscriber(_, id) returned _ and id == session.subscriber_id
}

claim before ledger.keep_rules(_, now, _) inside ledger.update {
  last ledger.current_time returned now
}

// The buckets that it's given are those that are live at that time.
claim before ledger.unretire_live(_, subscriber, now) inside db.change, timeouts.time_out {
  last ledger.lock_subscriber(_, id) returned _
    and id == subscriber
    and last ledger.current_time returned now
}

claim before ledger.bucket_key(subscriber) inside db.change, timeouts.time_out {
  last ledger.unretire_live(_, id, now) returned _
    and id == subscriber
    and last ledger.current_time returned now
}

// It retires exactly the buckets that aren't live afterward, by that same time.
claim before ledger.retire(_, _, ids) inside db.change {
  last ledger.change_and_pick(_, now, _) returned (_, ids) and last ledger.current_time returned now
}

fn add_routes(edit router: http.Router<Text>) {
  staff.add_routes(edit router)
  subscribers.add_routes(edit router)
  buckets.add_routes(edit router)
  gateways.add_routes(edit router)
  charging.add_routes(edit router)
  disputes.add_routes(edit router)
  history.add_routes(edit router)
  router.background(timeouts.run)
  router.health("/healthz", () => true)
}

fn main() {
  system.private_file_modes()
  session.bearer_only()
  host = settings.host("HOST") else "127.0.0.1"
  port = settings.port("PORT") else 8080
  timeout_seconds = settings.int("SESSION_TIMEOUT_SECONDS", min: 1, max: 31_536_000) else 300
  timeout = charging.Timeout { duration: Duration.from_seconds(timeout_seconds) }
  http_config = http.Config { max_body: 65_536, staff_role: Role.support.rank }

  // Check the settings first, since a migration can't be undone.
  http_config.validate(host)

  // ledger.stet locks a subscriber for each change to their units. Under serializable, a busy
  // subscriber's requests would conflict and run again, instead of waiting their turn.
  var opened = db.open_from_settings(db.all_read_committed())
  opened.migrate<database.Migrations>()
  with Db = opened { staff.add_admin_from_settings() }
  older_replies_deadline = with Db = opened { older_replies.read_deadline() }

  cores.each(config.core_count(port), _ => {
    with Db = opened,
        session.Sessions = session_sql.in_db(),
        settings.Given = settings.give(timeout),
        settings.Given = settings.give(older_replies_deadline) {
      http.serve(host, port, http_config, access.sign_in, http.json_errors, add_routes)
    }
  })
}
