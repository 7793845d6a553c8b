// What staff use to look into a billing dispute: a search over sessions, and where each one's units
// came from and went.
import error
import filters { Filter, Sort }
import format
import json { Json }
import sql { Row }
import time { Date }
import url
import server/db { Page, Tx }
import server/db_query
import server/http
import server/owned
import server/verbs { Verbs }
import ./access { Support }
import ./meter { State }
import ./subscribers { SubscriberId }

pub fn add_routes(edit router: http.Router<Text>) {
  router.read("GET /sessions", search_sessions)
  router.query("GET /sessions/:id", show_session)
}

data SessionView is Json, Row {
  id: Int,
  subscriber: Text,
  gateway_id: Int,
  state: State,
  used: Int,
  overrun: Int,
  credited: Int,
  opened_at: Moment,
  closed_at: Moment?,
}

fn session_views(staff: Support) -> sql.Rows<SessionView> {
  """
    select id, subscriber_id as subscriber, gateway_id, state, used, overrun, opened_at, closed_at,
      (select coalesce(sum(credited), 0)::bigint from {access.reservations(staff)}
        where session_id = data_session.id and credited > 0) as credited
    from {access.sessions(staff)}
    """
}

fn session_table(staff: Support) -> db_query.Table {
  from constants

  db_query.table(
    session_views(staff),
    fields: [
      db_query.column("id", :int),
      db_query.column("subscriber", :text),
      db_query.column("gateway_id", :int),
      db_query.column("state", :text),
      db_query.column("used", :int),
      db_query.column("overrun", :int),
      db_query.column("credited", :int),
      db_query.column("opened_at", :time),
      db_query.column("closed_at", :time),
    ],
    rule: filters.everything(),
  )
}

// `from` and `to` are the first and last days, in UTC, on which a session was opened.
data Search { subscriber: SubscriberId?, state: State?, from: Date?, to: Date? }
Search is http.Query { null_is_none = false }  // A blank filter is refused.

// Search's fields, and those of a page.
const search_parameters: [Str] = ["subscriber", "state", "from", "to", "limit", "after"]

// The library would skip a misspelled filter, and the search would show everyone's sessions.
fn refuse_unknown_parameters(request: http.Request) {
  (_, query) = request.target().cut('?')
  for parameter in url.parse_query(query else "") {
    if not search_parameters.has(parameter.name) {
      fail error.with_field(error.bad_request("a search has no such parameter"), parameter.name)
    }
  }
}

fn Search.filter(self) -> Filter {
  var tests = List<Filter>()
  if @subscriber is some(id) { tests.push(filters.compare("subscriber", :equal, :text(id))) }
  if @state is some(state) {
    tests.push(filters.compare("state", :equal, :text(state.name)))
  }

  if @from is some(day) {
    tests.push(filters.compare("opened_at", :at_least, :time(day.start_of_day())))
  }

  if @to is some(day) {
    tests.push(filters.compare("opened_at", :at_most, :time(day.start_of_day() + 24h - 1us)))
  }

  :all_of(tests)
}

fn search_sessions(
  staff: Support,
  request: http.Request,
  search: Search,
  paging: owned.Wanted<100>,
) -> Page<SessionView> {
  refuse_unknown_parameters(request)
  newest_first = [
    Sort { path: ["opened_at"], descending: true },
    Sort { path: ["id"], descending: true },
  ]
  query = db_query.build("sessions", search.filter(), newest_first, _ => session_table(staff))
  query.page<SessionView>(paging.page())
}

data ReservationView is Json, Row {
  bucket_id: Int,
  granted: Int,
  extra: Int,
  reserved: Int,
  consumed: Int,
  refunded: Int,
  credited: Int,
}

data SessionDetail is Json {
  session: format.Flat<SessionView>,
  reservations: List<ReservationView>,
}

fn show_session(staff: Support, edit tx: Tx, id: Int) -> SessionDetail {
  session = error.found(tx.find<SessionView>(session_views(staff), id))
  reservations = tx.all<ReservationView>("""
    select *, reserved + consumed - extra + refunded as granted from {access.reservations(staff)}
    where session_id = {id} order by bucket_id
    """)

  SessionDetail { session: format.Flat(session), reservations }
}
