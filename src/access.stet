// Who is calling, and which rows they may reach.
import json { Json }
import sql
import server/api_keys_sql
import server/auth
import server/db { Tx }
import server/http
import server/jobs_sql
import server/members
import server/members_sql
import server/row
import server/row_ids
import server/tables
import server/verbs
import ./quota { PositiveUnits }

// A login lasts for a working day at most.
pub const accounts = members_sql.Accounts {
  options: members.Options { lifetime: 12h, idle_timeout: 12h },
}

// Each role may do all that the ones before it may. Ranks are saved, so don't renumber them.
pub table Role | rank: Int {
  support      | 10
  billing      | 20
  admin        | 30
}

pub Role is Json

pub fn role_with_rank(rank: Int) -> Role? { Role.all.last_where(role => role.rank <= rank) }

pub fn sign_in(request: http.SignInRequest) -> auth.SignIn<Text> {
  staff = members_sql.identify_caller(request, accounts)
  if staff is not :unknown { return staff }
  api_keys_sql.by_api_key(request.bearer(), members_sql.account_of)
}

// ## Callers
pub type Support = http.Staff<Text>

pub check Billing { pub readonly staff: http.Staff<Text> }

pub Billing is verbs.Caller<Text> {
  checks = ["billing"]
  role = Role.billing.rank
  fn admit(take by: http.Staff<Text>, _given: (), edit _tx: verbs.NoDatabase) -> Billing {
    Billing { staff: by }
  }
}

pub check Admin { pub readonly staff: http.Staff<Text> }

pub Admin is verbs.Caller<Text> {
  checks = ["admin"]
  role = Role.admin.rank
  fn admit(take by: http.Staff<Text>, _given: (), edit _tx: verbs.NoDatabase) -> Admin {
    Admin { staff: by }
  }
}

// A gateway's key works only on the routes that have these options, and a staff login doesn't.
pub const for_gateways = http.Options { caller_kinds: ["device"] }

pub fn gateway_id(device: Str) -> Int {
  device.to_int() else panic("a key's device is a gateway's id")
}

// A network element that has signed in with one of its keys.
pub check Gateway { pub readonly id: Int }

// Revoking the key then waits for this transaction to end.
pub fn admit_gateway(edit tx: Tx, caller: http.SignedIn<Text>) -> Gateway {
  Gateway { id: gateway_id(api_keys_sql.lock_device(edit tx, caller)) }
}

// ## Tables
// A statement gets its tables from these functions. Most of them ask for a caller, whose type says
// who may reach those rows. Each of the others says what it's for.
pub type Table<T> = sql.Writable<T, sql.Everyone>

pub type Plans {}
Plans is tables.Shared { name = "plan" }

pub type Subscribers {}
Subscribers is tables.Shared { name = "subscriber" }

pub type Buckets {}
Buckets is tables.Shared { name = "bucket" }

pub type Gateways {}
Gateways is tables.Shared { name = "gateway" }

pub type Sessions {}
Sessions is tables.Shared { name = "data_session" }

pub type Reservations {}
Reservations is tables.Shared { name = "reservation" }

pub type History {}
History is tables.Shared { name = "history" }

pub History is row_ids.Table {
  Key = Int
  fn column() -> row_ids.Column { History.whole().ids_in("id") }
}

pub fn plans(_: Support) -> sql.Rows<Plans> { Plans.rows().read_only() }
pub fn plans_to_edit(_: Billing) -> Table<Plans> { Plans.rows() }

pub fn subscribers(_: Support) -> sql.Rows<Subscribers> { Subscribers.rows().read_only() }
pub fn subscribers_to_edit(_: Billing) -> Table<Subscribers> { Subscribers.rows() }

pub fn buckets(_: Support) -> sql.Rows<Buckets> { Buckets.rows().read_only() }
pub fn buckets_to_edit(_: Billing) -> Table<Buckets> { Buckets.rows() }

// A gateway's calls and the job need this too, so it has no caller. Only the ledger may use it.
pub fn buckets_to_unretire() -> Table<Buckets> { Buckets.rows() }

pub fn gateways(_: Support) -> sql.Rows<Gateways> { Gateways.rows().read_only() }
pub fn gateways_to_edit(_: Admin) -> Table<Gateways> { Gateways.rows() }

pub fn sessions(_: Support) -> sql.Rows<Sessions> { Sessions.rows().read_only() }
pub fn reservations(_: Support) -> sql.Rows<Reservations> { Reservations.rows().read_only() }

pub fn sessions_to_credit(_: Billing) -> Table<Sessions> { Sessions.rows() }

pub fn history(_: Support) -> sql.Rows<History> { History.rows().read_only() }
pub fn history_to_add_to(_: Billing) -> Table<History> { History.rows() }

pub fn name_of(edit tx: Tx, billing: Billing) -> Text {
  names = members_sql.member_names()
  row.required(tx.one<Text>("select name from {names} member where id = {billing.staff.id}"))
}

pub fn own_sessions(gateway: Gateway) -> Table<Sessions> {
  Sessions.rows().restrict_to("gateway_id = {gateway.id}")
}

// Whether the calling gateway has this session, and it's open. It takes no lock.
pub fn is_open(caller: http.SignedIn<Text>, id: Int) -> Bool {
  sessions = own_sessions(Gateway { id: gateway_id(api_keys_sql.device_of(caller)) })
  db.one<Int>("select id from {sessions} where id = {id} and state = 'open'") is not none
}

// Any gateway may serve any subscriber. Returns none if there's no such subscriber.
pub fn slice_cap(edit tx: Tx, _: Gateway, subscriber: Str) -> PositiveUnits? {
  tx.one<PositiveUnits>("""
    select slice_cap from {Subscribers.rows()} join {Plans.rows()} on plan.name = subscriber.plan
    where subscriber.id = {subscriber}
    """)
}

// These two are for the job, which has no caller. package.stet says who may use them.
pub fn session_timeouts() -> jobs_sql.Times<Sessions, tables.Nobody> {
  jobs_sql.times(Sessions.whole(), "times_out_at", key: "id")
}

pub fn sessions_for_job() -> Table<Sessions> { Sessions.rows() }
