// A body with a bad field is refused by that field's name, and told what's allowed.
import json
import server/scenarios { Reply, TestClient }
import ./buckets { april, load, try_paying, try_withdrawing }
import ./charging { all_charging_rows, open, send_end, set_up }
import ./main { with_server }
import ./staff { password_of }
import ./subscribers { ann }

with scenarios

fn check_refusal(reply: Reply, field: Str, rule: Str) {
  expect reply.status() == 400 and reply.text_at("field") == field
  expect reply.text_at("error") == "{field}: {rule}"
}

test "a bad reference, reason, subscriber or plan is told its rule, and changes nothing" {
  with_server(() => {
    (root, gateway) = set_up()
    load(root, ann, 100)
    before = all_charging_rows()

    check_refusal(
      try_paying(root, ann, "INV 2027/01", "a"),
      "reference",
      "must be 1 to 64 ASCII letters, digits, hyphens and underscores",
    )

    reasons: List<Text> = [" ", "x".repeat(501), "a\u{0}b"]
    for reason in reasons {
      check_refusal(
        try_withdrawing(root, 1, "w", reason: reason),
        "reason",
        "must have 1 to 500 characters, and can't be blank or have a NUL",
      )
    }

    check_refusal(open(gateway, "a", 5, subscriber: "+44"), "subscriber", "must be 1 to 15 digits")
    check_refusal(
      root.put("/subscribers/{ann}", `{"plan":"Big"}`),
      "plan",
      "must be 1 to 64 lower-case ASCII letters, digits and hyphens",
    )

    check_refusal(root.post("/gateways", `{"name":""}`), "name", "must have 1 to 255 characters")
    expect all_charging_rows() == before
    expect root.get("/subscribers/{ann}").text_at("plan") == "plan-{ann}"
  })
}

// Each text in a body, apart from a staff member's name and password, which the library checks.
table TextField | member: Str  | path: Str {
  reference     | "reference"  | "/subscribers/:id/buckets"
  correction    | "reason"     | "/subscribers/:id/buckets/1/correction"
  credit        | "reason"     | "/sessions/1/credits"
  withdrawal    | "reason"     | "/subscribers/:id/buckets/1/withdrawal"
  subscriber    | "subscriber" | "/sessions"
  plan          | "plan"       | "/subscribers/:id"
  gateway       | "name"       | "/gateways"
  label         | "label"      | "/gateways/1/keys"
  replaces      | "replaces"   | "/gateways/1/keys"
}

// Sends a body that has this text in the field, and nothing else wrong with it.
fn TextField.send(self, client: TestClient, text: Str) -> Reply {
  body = json.object().put(@member, text)
  whole = match self {
    :reference => body.put("size", 1).put("expires_at", april)
    :correction => body.put("size", 90)
    :credit => body.put("units", 1)
    :subscriber => body.put("requested", 1)
    :label => body.put("password", password_of("root"))
    :replaces => body.put("label", "a").put("password", password_of("root"))
    :withdrawal | :plan | :gateway => body
  }

  client.call(if self is :plan { "PUT" } else { "POST" }, @path.replace(":id", ann), whole.finish())
}

test "whatever text is in a field, a refusal has a code, or names the field and what it must be" (
  drawn: Text,
) {
  with_server(() => {
    (root, gateway) = set_up()
    load(root, ann, 100)
    _ = send_end(gateway, open(gateway, "a", 50).int_at("id"), 50)

    texts: List<Text> = [drawn, "{drawn}\u{0}", "", " ", drawn + "x".repeat(501)]
    for field in TextField.all {
      client = if field is :subscriber { gateway } else { root }
      for at, text in texts {
        reply = field.send(client.with_header("idempotency-key", "{field}-{at}"), text)
        expect reply.status() is 201 | 204 | 400 | 404 | 409
        if reply.status() == 400 and not reply.body.contains(`"code":`) {
          expect reply.text_at("field") == field.member
          expect reply.text_at("error").starts_with("{field.member}: must ")
        }
      }
    }
  })
}
