// A body with a bad field is refused by that field's name, and told what's allowed.
import json
import server/scenarios { Reply }
import ./buckets { load, try_paying, try_withdrawing }
import ./charging { all_charging_rows, open, set_up }
import ./main { with_server }
import ./subscribers { ann }

with scenarios

fn check_refusal(reply: Reply, field: Str, rule: Str) {
  expect reply.status() == 400 and reply.text_at("field") == field
  expect reply.text_at("error") == "{field}: {rule}"
}

test "a bad reference, reason, subscriber or plan is told its rule, and changes nothing" {
  with_server(() => {
    (root, gateway) = set_up()
    load(root, ann, 100)
    before = all_charging_rows()

    check_refusal(
      try_paying(root, ann, "INV 2027/01", "a"),
      "reference",
      "must be 1 to 64 ASCII letters, digits, hyphens and underscores",
    )

    reasons: List<Text> = [" ", "x".repeat(501), "a\u{0}b"]
    for reason in reasons {
      check_refusal(
        try_withdrawing(root, 1, "w", reason: reason),
        "reason",
        "must have 1 to 500 characters, and can't be blank or have a NUL",
      )
    }

    check_refusal(open(gateway, "a", 5, subscriber: "+44"), "subscriber", "must be 1 to 15 digits")
    check_refusal(
      root.put("/subscribers/{ann}", `{"plan":"Big"}`),
      "plan",
      "must be 1 to 64 lower-case ASCII letters, digits and hyphens",
    )

    expect all_charging_rows() == before
    expect root.get("/subscribers/{ann}").text_at("plan") == "plan-{ann}"
  })
}
