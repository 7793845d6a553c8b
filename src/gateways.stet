// The charging gateways, and the keys that they sign in with.
import error
import json { Json }
import sql { Row }
import server/account
import server/api_keys_sql
import server/auth
import server/db { Page, Tx }
import server/http { Created, Request, Response }
import server/idempotency_sql
import server/members
import server/owned
import server/verbs { Verbs }
import ./access { Admin, accounts }

pub fn add_routes(edit router: http.Router<Text>) {
  router.read("GET /gateways", list_gateways)
  router.change("POST /gateways", add_gateway)
  router.read("GET /gateways/:id/keys", list_keys)
  router.with(members.slow, group => group.write("POST /gateways/:id/keys", issue_key))
  router.write("DELETE /gateways/:id/keys/:key_id", revoke_key)
  router.with(access.for_gateways, group => group.read("GET /gateways/me", show_caller))
}

data GatewayId is Json, Row { id: Int }

// This lets a gateway try its key.
fn show_caller(caller: http.SignedIn<Text>) -> GatewayId {
  GatewayId { id: access.gateway_id(api_keys_sql.device_of(caller)) }
}

data GatewayView is Json, Row { id: Int, name: Text }

fn list_gateways(staff: access.Support, paging: owned.Wanted<100>) -> Page<GatewayView> {
  db.page<GatewayView>(access.gateways(staff), "id", paging.page())
}

// Postgres can't store a NUL.
type Storable = Text where not it.has(0), "must not have a NUL"

type GatewayName = Storable where 1 <= it.char_count() <= 255
data NewGateway is Json { name: GatewayName }

fn add_gateway(admin: Admin, edit tx: Tx, new: NewGateway) -> Created<GatewayId> {
  added = tx.execute_one<GatewayId>("""
    insert into {access.gateways_to_edit(admin)} (name) values ({new.name})
    on conflict (name) do nothing returning *
    """)

  Created(added else fail error.conflict(code: "name_taken"))
}

fn id_query(admin: Admin, id: Int) -> sql.Statement<Int> {
  "select id from {access.gateways(admin.staff)} where id = {id}"
}

fn list_keys(admin: Admin, id: Int) -> List<api_keys_sql.Key> {
  _ = error.found(db.one<Int>(id_query(admin, id)))
  api_keys_sql.list_device_keys("{id}")
}

// A key outlasts the login that made it, so the admin confirms their own password.
data NewKey is Json { label: Storable, password: account.Password, replaces: Storable? = none }

// How long a replaced key goes on working, while the new one is deployed.
const key_overlap = 1h

fn issue_key(admin: Admin, request: Request, id: Int, new: NewKey) -> Response {
  caller = http.caller_of_staff(admin.staff)
  members.confirm_caller(request, caller, new.password, accounts)
  idempotency_sql.write(request, caller, tx => {
    _ = error.found(tx.one<Int>(id_query(admin, id)))
    token = auth.new_prefixed_token("key_")
    key = api_keys_sql.add(
      edit tx,
      caller,
      new.label,
      token,
      api_keys_sql.Options { sessions: accounts.sessions() },
      api_keys_sql.device_key_rights("{id}"),
      replaces: new.replaces.map(old_id => auth.Replaces { id: old_id, overlap: key_overlap }),
    )

    http.json(201, json.encode(key)).with_token("key", token)
  })
}

// A mistyped id gets 404, so that a leaked key isn't taken to be revoked when it still works.
fn revoke_key(admin: Admin, request: Request, id: Int, key_id: Str) -> Response {
  is_listed = api_keys_sql.list_device_keys("{id}").any(key => key.id == key_id)
  idempotency_sql.write(request, http.caller_of_staff(admin.staff), tx => {
    // A repeat skips this, and gets its first reply even though the key has gone.
    if not is_listed { fail error.not_found() }
    api_keys_sql.revoke_device_keys(edit tx, "{id}", key_id)
    http.empty(204)
  })
}
