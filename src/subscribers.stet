// Subscribers, and the plans that cap their slices.
import error
import json { Json }
import sql { Row }
import server/db { Page, Tx }
import server/http
import server/owned
import server/verbs { Verbs }
import ./access { Billing, Support }
import ./quota { PositiveUnits }

pub fn add_routes(edit router: http.Router<Text>) {
  router.read("GET /plans", list_plans)
  router.change("PUT /plans/:name", put_plan)
  router.query("GET /subscribers/:id", show_subscriber)
  router.change("PUT /subscribers/:id", put_subscriber)
}

// An MSISDN or an IMSI, in digits alone, so that each has one spelling.
pub type SubscriberId = Text
  where 1 <= it.size <= 15 and it.bytes.all(byte => byte.is_digit()), "must be 1 to 15 digits"

pub fn check_exists(edit tx: Tx, rows: sql.Rows<access.Subscribers>, id: SubscriberId) {
  _ = error.found(tx.one<Text>("select id from {rows} where id = {id}"))
}

type PlanName = Text
  where 1 <= it.size <= 64 and it.bytes.all(byte => byte is 'a'..='z' | '0'..='9' | '-'),
    "must be 1 to 64 lower-case ASCII letters, digits and hyphens"

data Plan is Json, Row { name: Text, slice_cap: Int }

fn list_plans(staff: Support, paging: owned.Wanted<100>) -> Page<Plan> {
  db.page<Plan>(access.plans(staff), "name", paging.page())
}

data PlanTerms is Json { slice_cap: PositiveUnits }

fn put_plan(billing: Billing, edit tx: Tx, name: PlanName, terms: PlanTerms) {
  tx.execute("""
    insert into {access.plans_to_edit(billing)} (name, slice_cap) values ({name}, {terms.slice_cap})
    on conflict (name) do update set slice_cap = excluded.slice_cap
    """)
}

data Subscriber is Json, Row { id: Text, plan: Text }

fn show_subscriber(staff: Support, edit tx: Tx, id: SubscriberId) -> Subscriber {
  error.found(tx.find<Subscriber>(access.subscribers(staff), id))
}

data Subscription is Json { plan: PlanName }

fn put_subscriber(billing: Billing, edit tx: Tx, id: SubscriberId, new: Subscription) {
  plans = access.plans_to_edit(billing)
  if tx.one<Text>("select name from {plans} where name = {new.plan}") is none {
    fail error.bad_request("There's no such plan.", code: "unknown_plan")
  }

  tx.execute("""
    insert into {access.subscribers_to_edit(billing)} (id, plan) values ({id}, {new.plan})
    on conflict (id) do update set plan = excluded.plan
    """)
}
