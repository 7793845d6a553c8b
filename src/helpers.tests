// The steps that scenes share. main.tests has the ways to start one.
import json
import sql
import server/scenarios { Reply, TestClient, anonymous, as_user }
import server/test_db
import ./access { Role }

// ## Dates
// A scene begins on 2027-03-01, just after 09:00.
pub const tomorrow: Str = "2027-03-02T09:00:00Z"
pub const next_week: Str = "2027-03-08T00:00:00Z"
pub const april: Str = "2027-04-01T00:00:00Z"

// ## Staff
pub fn password_of(name: Str) -> Text { "a long secret for {name}" }

pub fn try_password(name: Str, password: Str) -> Reply {
  anonymous().post("/login", json.object().put("name", name).put("password", password).finish())
}

pub fn logged_in(name: Str) -> TestClient {
  as_user(name).with_login(try_password(name, password_of(name)))
}

pub fn try_hiring(admin: TestClient, name: Str, role: Role) -> Reply {
  body = json.object().put("name", name).put("password", password_of(name)).put("role", role.name)
  admin.post("/staff", body.finish())
}

pub fn hire(admin: TestClient, name: Str, role: Role) -> TestClient {
  expect try_hiring(admin, name, role).status() == 201
  logged_in(name)
}

// ## Gateways and their keys
pub fn try_issuing(admin: TestClient, id: Int, password: Str, replaces: Str? = none) -> Reply {
  var body = json.object().put("label", "primary").put("password", password)
  if replaces is some(old_id) { body = body.put("replaces", old_id) }
  admin.post("/gateways/{id}/keys", body.finish())
}

pub fn holder_of(name: Str, issued: Reply) -> TestClient {
  as_user(name).with_header("authorization", "Bearer {issued.text_at("key")}")
}

// Returns a new gateway that's signed in.
pub fn connect_gateway(root: TestClient, name: Str) -> TestClient {
  id = root.post("/gateways", json.object().put("name", name).finish()).int_at("id")
  with_new_key(root, id, name)
}

pub fn with_new_key(root: TestClient, id: Int, name: Str) -> TestClient {
  holder_of(name, try_issuing(root, id, password_of("root")))
}

// How gateway 1 came by another key than its first.
pub type Issue =
  | separately
  | by_another_admin
  | as_replacement
  | as_spares_replacement
  | after_revocation

pub fn with_key_issued(root: TestClient, how: Issue) -> TestClient {
  password = password_of("root")
  first_id = root.get("/gateways/1/keys").text_at("0.id")
  holder_of("pgw-1", match how {
    :separately => try_issuing(root, 1, password)
    :by_another_admin => try_issuing(hire(root, "ada", :admin), 1, password_of("ada"))
    :as_replacement => try_issuing(root, 1, password, replaces: first_id)
    :as_spares_replacement => {
      spare_id = try_issuing(root, 1, password).text_at("id")
      try_issuing(root, 1, password, replaces: spare_id)
    }
    :after_revocation => {
      expect root.delete("/gateways/1/keys/{first_id}").status() == 204
      try_issuing(root, 1, password)
    }
  })
}

// ## Subscribers
pub const ann: Str = "447700900001"

// Each subscriber gets a plan of their own.
pub fn subscribe(staff: TestClient, id: Str, slice_cap: Int) {
  terms = json.object().put("slice_cap", slice_cap).finish()
  expect staff.put("/plans/plan-{id}", terms).status() == 204
  subscription = json.object().put("plan", "plan-{id}").finish()
  expect staff.put("/subscribers/{id}", subscription).status() == 204
}

// Gives ann a plan with a cap of 50, and returns the first admin and a gateway.
pub fn set_up() -> (TestClient, TestClient) {
  root = logged_in("root")
  subscribe(root, ann, 50)
  (copy root, connect_gateway(root, "pgw-1"))
}

// The first admin and a gateway, for a plan with a cap of 500.
pub fn set_up_large_cap() -> (TestClient, TestClient) {
  (root, gateway) = set_up()
  subscribe(root, ann, 500)
  (root, gateway)
}

// ## A gateway's calls
pub fn open(gateway: TestClient, key: Str, requested: Int, subscriber: Str = ann) -> Reply {
  body = json.object().put("subscriber", subscriber).put("requested", requested).finish()
  gateway.with_header("idempotency-key", key).post("/sessions", body)
}

pub fn ask_for_more(gateway: TestClient, id: Int, key: Str, requested: Int) -> Reply {
  body = json.object().put("requested", requested).finish()
  gateway.with_header("idempotency-key", key).post("/sessions/{id}/slices", body)
}

pub fn send_report(gateway: TestClient, id: Int, used: Int) -> Reply {
  gateway.post("/sessions/{id}/reports", json.object().put("used", used).finish())
}

pub fn send_end(gateway: TestClient, id: Int, used: Int) -> Reply {
  gateway.post("/sessions/{id}/end", json.object().put("used", used).finish())
}

pub fn open_and_end(gateway: TestClient, key: Str, requested: Int, used: Int) {
  expect send_end(gateway, open(gateway, key, requested).int_at("id"), used).status() == 200
}

// ## Staff's changes
pub fn try_loading(staff: TestClient, id: Str, size: Int, expires_at: Str, key: Str) -> Reply {
  body = json.object().put("size", size).put("expires_at", expires_at).finish()
  staff.with_header("idempotency-key", key).post("/subscribers/{id}/buckets", body)
}

pub fn load(staff: TestClient, id: Str, size: Int, expires_at: Str = april, key: Str = "") {
  expect try_loading(staff, id, size, expires_at, "{id}/{size}/{expires_at}/{key}").status() == 201
}

// Loads a purchase that has a reference.
pub fn try_paying(
  staff: TestClient,
  id: Str,
  reference: Str,
  key: Str,
  size: Int = 100,
  expires_at: Str = april,
) -> Reply {
  body = json.object().put("size", size).put("expires_at", expires_at).put("reference", reference)
  staff.with_header("idempotency-key", key).post("/subscribers/{id}/buckets", body.finish())
}

pub fn try_withdrawing(
  staff: TestClient,
  bucket: Int,
  key: Str,
  subscriber: Str = ann,
  reason: Str = "loaded by mistake",
) -> Reply {
  path = "/subscribers/{subscriber}/buckets/{bucket}/withdrawal"
  staff.with_header("idempotency-key", key).post(path, json.object().put("reason", reason).finish())
}

pub fn try_correcting(
  staff: TestClient,
  bucket: Int,
  size: Int,
  key: Str,
  subscriber: Str = ann,
  reason: Str = "a typo",
) -> Reply {
  path = "/subscribers/{subscriber}/buckets/{bucket}/correction"
  body = json.object().put("size", size).put("reason", reason).finish()
  staff.with_header("idempotency-key", key).post(path, body)
}

pub fn try_crediting(
  staff: TestClient,
  id: Int,
  units: Int,
  key: Str,
  expires_at: Str? = none,
  reason: Str = "a wrong report",
) -> Reply {
  var body = json.object().put("units", units).put("reason", reason)
  if expires_at is some(time) { body = body.put("expires_at", time) }
  staff.with_header("idempotency-key", key).post("/sessions/{id}/credits", body.finish())
}

// ## Reading the results
pub fn is_refused(reply: Reply, code: Str) -> Bool {
  reply.status() == 409 and reply.text_at("code") == code
}

pub data Totals { purchased: Int = 0, reserved: Int = 0, consumed: Int = 0, available: Int = 0 }

// Ann's balance, as staff see it.
pub fn balance(staff: TestClient) -> Totals {
  shown = staff.get("/subscribers/{ann}/balance")
  Totals {
    purchased: shown.int_at("purchased"),
    reserved: shown.int_at("reserved"),
    consumed: shown.int_at("consumed"),
    available: shown.int_at("available"),
  }
}

// One field of each of ann's buckets, in the order that they were loaded.
pub fn in_each_bucket(staff: TestClient, field: Str) -> List<Int> {
  listed = staff.get("/subscribers/{ann}/buckets")
  List.filled_by(listed.int_at("items.size"), at => listed.int_at("items.{at}.{field}"))
}

// What one of a session's buckets granted, gave as extra, was charged and got back.
pub fn bucket_row(staff: TestClient, id: Int, at: Int) -> List<Int> {
  shown = staff.get("/sessions/{id}")
  fields: [Str] = ["granted", "extra", "consumed", "refunded"]
  fields.map(field => shown.int_at("reservations.{at}.{field}"))
}

// Each of ann's entries, as in "purchase of 100 by root".
pub fn history_of_ann(staff: TestClient) -> List<Text> {
  listed = staff.get("/subscribers/{ann}/history")
  List.filled_by(listed.int_at("items.size"), at => {
    (kind, units) = (listed.text_at("items.{at}.kind"), listed.int_at("items.{at}.units"))
    "{kind} of {units} by {listed.text_at("items.{at}.by")}"
  })
}

pub fn all_charging_rows() -> List<List<Text?>> {
  test_db.rows("select * from bucket order by id")
    + test_db.rows("select * from data_session order by id")
    + test_db.rows("select * from reservation order by session_id, bucket_id")
    + test_db.rows("select * from history order by id")
}

// ## Rows for with_first_release
// A bucket of 100 was loaded and used up, and was retired when one of 10 was loaded.
pub const rows_before_history: Sql = """
  insert into bucket (subscriber_id, size, reserved, consumed, loaded_at, expires_at, is_retired)
    values ('447700900001', 100, 0, 100, '2027-01-05 10:00Z', '2028-01-01', true),
      ('447700900001', 10, 0, 0, '2027-02-06 11:00Z', '2028-02-01', false);
  insert into data_session (subscriber_id, gateway_id, state, used, closed_at)
    values ('447700900001', 1, 'ended', 100, now());
  insert into reservation values ('447700900001', 1, 1, 0, 100, 0)
  """
