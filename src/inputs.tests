// A body with a bad field is refused by that field's name, and told what's allowed.
import json
import sql
import server/scenarios { Reply, TestClient }
import ./helpers {
  all_charging_rows, ann, april, connect_gateway, in_each_bucket, load, logged_in, open,
  open_and_end, password_of, set_up, try_correcting, try_crediting, try_loading, try_paying,
  try_withdrawing,
}
import ./main { with_first_release, with_server }

with scenarios

fn check_refusal(reply: Reply, field: Str, rule: Str) {
  expect reply.status() == 400 and reply.text_at("field") == field
  expect reply.text_at("error") == "{field}: {rule}"
}

test "a bad reference, reason, subscriber or plan is told its rule, and changes nothing" {
  with_server(() => {
    (root, gateway) = set_up()
    load(root, ann, 100)
    before = all_charging_rows()

    check_refusal(
      try_paying(root, ann, "INV 2027/01", "a"),
      "reference",
      "must be 1 to 64 ASCII letters, digits, hyphens and underscores",
    )

    reasons: List<Text> = [" ", "x".repeat(501), "a\u{0}b"]
    for reason in reasons {
      check_refusal(
        try_withdrawing(root, 1, "w", reason: reason),
        "reason",
        "must have 1 to 500 characters, and can't be blank or have a NUL",
      )
    }

    check_refusal(open(gateway, "a", 5, subscriber: "+44"), "subscriber", "must be 1 to 15 digits")
    check_refusal(
      root.put("/subscribers/{ann}", `{"plan":"Big"}`),
      "plan",
      "must be 1 to 64 lower-case ASCII letters, digits and hyphens",
    )

    check_refusal(root.post("/gateways", `{"name":""}`), "name", "must have 1 to 255 characters")
    expect all_charging_rows() == before
    expect root.get("/subscribers/{ann}").text_at("plan") == "plan-{ann}"
  })
}

// Each text in a body, apart from a staff member's name and password, which the library checks.
table TextField | member: Str  | path: Str {
  reference     | "reference"  | "/subscribers/:id/buckets"
  correction    | "reason"     | "/subscribers/:id/buckets/1/correction"
  credit        | "reason"     | "/sessions/1/credits"
  withdrawal    | "reason"     | "/subscribers/:id/buckets/1/withdrawal"
  subscriber    | "subscriber" | "/sessions"
  plan          | "plan"       | "/subscribers/:id"
  gateway       | "name"       | "/gateways"
  label         | "label"      | "/gateways/1/keys"
  replaces      | "replaces"   | "/gateways/1/keys"
}

// Sends a body that has this text in the field, and nothing else wrong with it.
fn TextField.send(self, client: TestClient, text: Str) -> Reply {
  body = json.object().put(@member, text)
  whole = match self {
    :reference => body.put("size", 1).put("expires_at", april)
    :correction => body.put("size", 90)
    :credit => body.put("units", 1)
    :subscriber => body.put("requested", 1)
    :label => body.put("password", password_of("root"))
    :replaces => body.put("label", "a").put("password", password_of("root"))
    :withdrawal | :plan | :gateway => body
  }

  client.call(if self is :plan { "PUT" } else { "POST" }, @path.replace(":id", ann), whole.finish())
}

test "whatever text is in a field, a refusal has a code, or names the field and what it must be" (
  drawn: Text,
) {
  with_server(() => {
    (root, gateway) = set_up()
    load(root, ann, 100)
    open_and_end(gateway, "a", 50, used: 50)

    texts: List<Text> = [drawn, "{drawn}\u{0}", "", " ", drawn + "x".repeat(501)]
    for field in TextField.all {
      client = if field is :subscriber { gateway } else { root }
      for at, text in texts {
        reply = field.send(client.with_header("idempotency-key", "{field}-{at}"), text)
        expect reply.status() is 201 | 204 | 400 | 404 | 409
        if reply.status() == 400 and not reply.body.contains(`"code":`) {
          expect reply.text_at("field") == field.member
          expect reply.text_at("error").starts_with("{field.member}: must ")
        }
      }
    }
  })
}

// Sets up a session that can be credited, and returns the first admin.
fn set_up_charge() -> TestClient {
  (root, gateway) = set_up()
  load(root, ann, 100)
  open_and_end(gateway, "a", 50, used: 50)
  root
}

const expiry_rule: Str = "must be no later than the year 9999, in UTC"

test "an expiry can be at the end of the year 9999, but no later" {
  with_server(() => {
    root = set_up_charge()
    before = all_charging_rows()
    late: [Str] = ["9999-12-31T23:59:59-12:00", "+010000-01-01T00:00:00Z", "9999-12-31T23:59:60Z"]
    for expiry in late {
      check_refusal(try_loading(root, ann, 1, expiry, "a"), "expires_at", expiry_rule)
      check_refusal(try_crediting(root, 1, 1, "K", expiry), "expires_at", expiry_rule)
    }

    expect all_charging_rows() == before

    load(root, ann, 1, "9999-12-31T23:59:59Z")
    load(root, ann, 1, "9999-12-31T23:59:59.9999999Z")
    listed = root.get("/subscribers/{ann}/buckets")
    expect listed.text_at("items.1.expires_at") == "9999-12-31T23:59:59.000Z"
    expect listed.text_at("items.2.expires_at") == "9999-12-31T23:59:59.999999Z"
  })
}

const rows_with_far_expiry: Sql = """
  insert into bucket (subscriber_id, size, reserved, consumed, expires_at)
    values ('447700900001', 100, 0, 0, '10000-01-01 11:59:59Z')
  """

test "a bucket that was loaded with an expiry after the year 9999 goes on working" {
  with_first_release(rows_with_far_expiry, () => {
    root = logged_in("root")
    gateway = connect_gateway(root, "pgw-1")
    open_and_end(gateway, "a", 50, used: 30)
    expect try_crediting(root, 1, 10, "K", april).status() == 201
    expect try_correcting(root, 1, 70, "c").status() == 201
    expect in_each_bucket(root, "consumed") == [20]
    expect try_withdrawing(root, 1, "w").int_at("units") == 50
  })
}

type Hour = Int where 0 <= it <= 23

// How many hours a time zone is ahead of UTC.
type Offset = Int where -23 <= it <= 23

test "in any time zone, an expiry is either listed in the year 9999 or refused for being later" (
  times: [(Hour, Offset); 8],
) {
  with_server(() => {
    root = set_up_charge()
    for at, (hour, offset) in times {
      zone = "{if offset < 0 { "-" } else { "+" }}{offset.abs().zero_pad(2)}:00"
      days: [(Str, Int)] = [("9999-12-31", 0), ("+010000-01-01", 24)]
      for (day, hours_on) in days {
        (expiry, key) = ("{day}T{hour.zero_pad(2)}:00:00{zone}", "{at}-{hours_on}")
        replies = [
          try_loading(root, ann, 1, expiry, "a{key}"),
          try_crediting(root, 1, 1, "K{key}", expiry),
        ]
        for reply in replies {
          if hours_on + hour - offset < 24 {
            expect reply.status() == 201
          } else {
            check_refusal(reply, "expires_at", expiry_rule)
          }
        }
      }
    }

    listed = root.get("/subscribers/{ann}/buckets")
    for at in 1..listed.int_at("items.size") {
      expect listed.text_at("items.{at}.expires_at").starts_with("9999-")
    }
  })
}
