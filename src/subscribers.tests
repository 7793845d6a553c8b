import server/scenarios { TestClient }
import ./helpers { ann, hire, logged_in, subscribe }
import ./main { with_server }

with scenarios

test "billing staff set up plans and subscribers, and support staff only read them" {
  with_server(() => {
    root = logged_in("root")
    (bill, sue) = (hire(root, "bill", :billing), hire(root, "sue", :support))
    subscribe(bill, ann, 50)
    expect bill.put("/plans/gold", `{"slice_cap":500}`).status() == 204
    expect bill.put("/plans/gold", `{"slice_cap":900}`).status() == 204
    expect bill.put("/subscribers/{ann}", `{"plan":"gold"}`).status() == 204

    expect sue.put("/plans/gold", `{"slice_cap":1}`).status() == 403
    expect sue.put("/subscribers/{ann}", `{"plan":"gold"}`).status() == 403
    expect sue.get("/plans").json_at("items.0") == `{"name":"gold","slice_cap":900}`
    expect sue.get("/subscribers/{ann}").text_at("plan") == "gold"
  })
}

test "a bad cap, plan or number is refused" {
  with_server(() => {
    root = logged_in("root")
    expect root.put("/plans/gold", `{"slice_cap":0}`).status() == 400
    expect root.put("/subscribers/{ann}", `{"plan":"gold"}`).text_at("code") == "unknown_plan"
    expect root.put("/subscribers/+{ann}", `{"plan":"gold"}`).status() == 404
    expect root.get("/subscribers/{ann}").status() == 404
  })
}

test "an id has up to 15 digits, a plan's name up to 64 characters, and a cap is up to 10^14" {
  with_server(() => {
    root = logged_in("root")
    terms = `{"slice_cap":100000000000000}`
    for name in ["gold", "a-1".repeat(21) + "z"] {
      expect root.put("/plans/{name}", terms).status() == 204
    }

    for name in ["Gold", "a_1", "a".repeat(65)] {
      expect root.put("/plans/{name}", terms).status() == 404
    }

    expect root.put("/plans/gold", `{"slice_cap":100000000000001}`).status() == 400
    expect root.put("/subscribers/{"9".repeat(15)}", `{"plan":"gold"}`).status() == 204
    expect root.put("/subscribers/{"9".repeat(16)}", `{"plan":"gold"}`).status() == 404
  })
}
